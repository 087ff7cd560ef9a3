// The pause after a dialog closes.
import test_tabs { css, wait }
import ./helpers { moves_made, news, open_table, skirmish_after }

with test_tabs

test "a second tap on a dialog's button doesn't bid" {
  set_time_limit(120s)
  tab = open_table(skirmish_after(16))
  tab.resize(375, 667)
  for label in each<List<Text>>(
    ["New game", "Cancel"],
    ["New game", "Start the game", "Keep playing"],
    ["How to play", "Back to the market"],
    ["How to play"],
  ) {
    tab.tap(label)
  }

  if tab.is_visible(css(".help")) { tab.press("escape") }
  wait(600ms)
  tab.finger_down(css("#bid"), 20.0, 20.0)
  tab.finger_up()
  for key in ["b", "p"] { tab.press(key) }
  expect moves_made(tab) == 16
  wait(300ms)
  tab.tap("Bid 12")
  expect news(tab) == "You bid 12 at Camel."
}
