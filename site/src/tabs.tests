// A tab only acts on the game that it showed, whatever other tabs have saved.
import json
import test_tabs { BrowserTab, css, open_tab, wait }
import ./helpers {
  Raise, dice_landed, four_friends, news, open_table, play_until, saved_game, sit, skirmish_after,
  skirmish_closed,
}
import ./rules/game { Game }

with test_tabs

fn ask_to_leave(tab: BrowserTab) {
  tab.click("New game")
  tab.click("Start the game")
  expect tab.is_visible("Leave this game?")
}

test "a yes doesn't throw away a game that another tab has begun since the question" {
  (first, second) = (open_table(skirmish_after(16)), open_tab("/"))
  ask_to_leave(first)
  second.click("New game")
  sit(second, 2, :person)
  second.click("Start the game")
  second.click("Start a new game")
  wait(3s)
  second.click("Bid 1")
  begun = saved_game(second)
  first.click("Start a new game")
  wait(3s)
  expect saved_game(first) == begun and news(first) == "Tariq bids 1 at Camel."
}

test "a yes still counts after another tab has played on in the same game" {
  (first, second) = (open_table(skirmish_after(16)), open_tab("/"))
  ask_to_leave(first)
  second.click("Pass")
  wait(6s)
  expect second.is_visible("Turn 6 of 12")
  first.click("Start a new game")
  wait(3s)
  expect saved_game(first).market.moves_made == 0 and first.is_visible("Turn 1 of 12")
}

// The Dusk Market, whose last move is to be Kit's 30 at Owl.
fn dusk_after(moves: Int) -> Game {
  var game = skirmish_closed([2, 3, 12, 2, 7], four_friends())
  game.open_next_market(1)
  play_until(edit game, moves, [Raise { turn: 12, trader: :basim, stall: 3, coins: 30 }])
  game
}

test "a tab that offers one market's dice doesn't roll the next one's" {
  tab = open_table(skirmish_after(48, four_friends()))
  tab.store(:local, "game", json.encode(dusk_after(48)), is_heard: false)
  tab.click("Roll the dice")
  wait(15s)
  expect tab.texts(css(".where")) == ["The Dusk Market 2 of 3"] and dice_landed(tab) == 0
  expect news(tab) == "Kit bids 30 at Owl."
  tab.click("Take back")
  expect saved_game(tab) == dusk_after(47)
}
