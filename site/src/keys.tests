import test_tabs { BrowserTab, css, wait }
import ./helpers { open_game, saved_game, skirmish_after }

with test_tabs

test "the arrows choose a stall and a price, B bids and P passes" {
  tab = open_game(skirmish_after(16))
  for key in ["right", "right", "right", "left", "up", "up", "down", "b"] { tab.press(key) }
  expect tab.texts(css(".news")) == ["You bid 5 at Owl."]
  wait(6s)
  tab.press("p")
  expect tab.texts(css(".news")) == ["You pass."]
}

test "the keys do nothing behind the help, which lists them" {
  tab = open_game(skirmish_after(16))
  tab.click("How to play")
  expect tab.has_text(css(".help .shortcuts"), "Previous stall")
  tab.press("b")
  expect saved_game(tab).market.moves_made == 16
}

// Lets a key that's down go on repeating, and then lifts it.
fn keep_holding(tab: BrowserTab, key: Str, seconds: Int) {
  for _ in 0..4 * seconds {
    wait(250ms)
    tab.key_repeat(key)
  }

  tab.key_up(key)
}

test "a key that's held for ten seconds bids or passes once" {
  (key, move) =
    each(("b", "Bid 12 at Camel"), ("enter", "Bid 12 at Camel"), ("p", "Passed on turn 5"))
  tab = open_game(skirmish_after(16))
  expect tab.is_focused("Bid 12")
  tab.key_down(key)
  keep_holding(tab, key, 10)
  expect tab.texts(css(".latest"))[0] == move
  expect tab.is_visible("Turn 6 of 12") and tab.texts(css(".speaking")) == ["You"]
}

test "a held arrow repeats" {
  tab = open_game(skirmish_after(16))
  tab.key_down("up")
  for _ in 0..5 { tab.key_repeat("up") }
  expect tab.texts(css("#bid")) == ["Bid 18"]
}
