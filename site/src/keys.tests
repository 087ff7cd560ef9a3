import test_tabs { css, wait }
import ./helpers { open_game, saved_game, skirmish_after }

with test_tabs

test "the arrows choose a stall and a price, B bids and P passes" {
  tab = open_game(skirmish_after(16))
  for key in ["right", "right", "right", "left", "up", "up", "down", "b"] { tab.press(key) }
  expect tab.texts(css(".news")) == ["You bid 5 at Owl."]
  wait(6s)
  tab.press("p")
  expect tab.texts(css(".news")) == ["You pass."]
}

test "the keys do nothing behind the help, which lists them" {
  tab = open_game(skirmish_after(16))
  tab.click("How to play")
  expect tab.has_text(css(".help .shortcuts"), "Previous stall")
  tab.press("b")
  expect saved_game(tab).market.moves_made == 16
}
