import test_tabs { css, wait }
import ./helpers {
  keep_holding, moves_made, news, open_game, open_table, saved_game, skirmish_after, skirmish_won,
  three_markets,
}

with test_tabs

test "the arrows choose a stall and a price, B bids and P passes" {
  tab = open_game(skirmish_after(16))
  for key in ["right", "right", "right", "left", "up", "up", "down", "b"] { tab.press(key) }
  expect news(tab) == "You bid 5 at Owl."
  wait(6s)
  tab.press("p")
  expect news(tab) == "You pass."
}

test "the keys do nothing behind the help, which lists them" {
  tab = open_game(skirmish_after(16))
  tab.click("How to play")
  expect tab.has_text(css(".help .shortcuts"), "Previous stall")
  tab.press("b")
  expect moves_made(tab) == 16
}

test "a key that's held for ten seconds bids or passes once" {
  (key, move) =
    each(("b", "Bid 12 at Camel"), ("enter", "Bid 12 at Camel"), ("p", "Passed on turn 5"))
  tab = open_game(skirmish_after(16))
  expect tab.is_focused("Bid 12")
  tab.key_down(key)
  keep_holding(tab, key, 10)
  expect tab.texts(css(".latest"))[0] == move
  expect tab.is_visible("Turn 6 of 12") and tab.texts(css(".speaking")) == ["You"]
}

test "a held arrow repeats" {
  tab = open_game(skirmish_after(16))
  tab.key_down("up")
  for _ in 0..5 { tab.key_repeat("up") }
  expect tab.texts(css("#bid")) == ["Bid 18"]
}

// Each key that makes a move, with the button that has the focus.
const move_keys: List<(Text, Text)> = [
  ("b", "Pass"),
  ("p", "Bid 12"),
  ("enter", "Bid 12"),
  ("space", "Bid 12"),
  ("enter", "Pass"),
  ("space", "Pass"),
]

test "a key makes its move as it goes down, and no other however long it's held" {
  (key, button) = move_keys[each(0..6)]

  // After the move in turn 12, the focus goes to the button that rolls the dice.
  (moves, next_wait) = each((16, 23), (45, 48))
  tab = open_table(skirmish_after(moves))
  tab.focus(button)
  tab.key_down(key)
  expect moves_made(tab) == moves + 1
  keep_holding(tab, key, 8)
  wait(2s)
  market = saved_game(tab).market
  expect market.moves_made == next_wait and market.stalls[0].closed_at is none
}

test "a key that goes down before the player's move makes none when that comes" {
  (key, button) = move_keys[each(0..6)]
  tab = open_table(skirmish_after(22))
  tab.focus(button)
  tab.key_down(key)
  keep_holding(tab, key, 3)
  expect moves_made(tab) == 23
}

test "after the bidding, a key takes one step as it goes down, and no other however long it's held" {
  key = each("enter", "space")
  (game, next_button) = each(
    (skirmish_after(48), "Next market"),
    (skirmish_won(), "Bid 1"),
    (three_markets([]), "Play again"),
  )

  tab = open_table(game)
  tab.key_down(key)
  expect tab.is_disabled(css(".moves .primary"))
  keep_holding(tab, key, 12)
  expect tab.texts(css(".moves .primary")) == [next_button] and tab.is_enabled(next_button)
}

test "a held key takes one step from the standings to the seats, and one from those to the market" {
  key = each("enter", "space")
  tab = open_table(three_markets([]))
  tab.click("Count the fortunes")
  wait(2s)
  for next_button in ["Start the game", "Bid 1"] {
    tab.key_down(key)
    keep_holding(tab, key, 12)
    expect tab.is_focused(next_button) and tab.is_enabled(next_button)
  }

  expect moves_made(tab) == 0
}
