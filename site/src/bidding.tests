import test_tabs { BrowserTab, css, role, wait }
import ./helpers {
  Raise, Way, amira_and_jo, bid_button, game_after, moves_made, open_game, open_new_game,
  open_table, play_until, press_anyway, save_elsewhere, saved_game, skirmish, skirmish_after,
  stall_on_show, untouched_market,
}
import ./rules/game { Game }
import ./rules/seats { Seats }

with test_tabs

fn speaking(tab: BrowserTab) -> List<Text> { tab.texts(css(".order .speaking")) }

test "after the player's bid the rivals speak in order, and the next turn starts one seat along" {
  tab = open_new_game()
  expect tab.texts(css(".order li")) == ["You", "Nadira", "Basim", "Zuri"]
  tab.click("Owl stall")
  tab.click("Offer more")
  tab.click("Bid 2")
  expect tab.texts(css(".choice > *")) == ["Owl stall", "You lead at 2"]
  expect speaking(tab) == ["Nadira"]
  wait(800ms)
  expect speaking(tab) == ["Basim"]
  wait(5s)
  expect tab.is_visible("Turn 2 of 12") and speaking(tab) == ["You"]
  expect tab.texts(css(".order li")) == ["Nadira", "Basim", "Zuri", "You"]
}

test "a double click makes one bid, and Pass does nothing out of turn" {
  tab = open_new_game()
  tab.double_click("Bid 1")
  tab.press_in("Pass", "enter")
  expect tab.is_visible("You lead at 1") and speaking(tab) == ["Nadira"]
}

test "the offer stays between the lowest raise and the purse, and starts over at another stall" {
  tab = open_new_game()
  tab.press_in("Offer less", "enter")
  expect tab.is_visible("Bid 1")
  for _ in 0..35 { tab.press_in("Offer more", "enter") }
  expect tab.is_visible("Bid 30")
  tab.click("Offer less")
  tab.click("Camel stall")
  expect tab.is_visible("Bid 29")
  tab.click("Fox stall")
  expect tab.is_visible("Bid 1")
}

test "a bid that the dice could make too dear is refused, and the page says how" {
  tab = open_new_game()
  for _ in 1..29 { tab.click("Offer more") }
  expect tab.is_visible("With this bid, the dice could cost you up to 29 of your 30 coins.")
  tab.click("Bid 29")
  wait(6s)
  tab.click("Gecko stall")
  tab.click("Offer more")
  expect tab.has_text(css(".refused"), "Too dear. If Camel closed on turn 1 and Gecko on turn 2,")
  tab.press_in(css("#bid"), "enter")
  expect speaking(tab) == ["You"]
}

test "each move is announced" {
  expect open_game(skirmish_after(0)).texts(role(:status))
    == ["Choose a stall, and open the bidding."]
  expect open_game(skirmish_after(8)).texts(role(:status)) == ["You bid 11 at Camel."]
  expect open_game(skirmish_after(12)).texts(role(:status)) == ["Nadira bids 6 at Fox."]
  expect open_game(skirmish_after(15)).texts(role(:status)) == ["Nadira passes."]
}

test "several people's moves, leads and places in the order go by their names" {
  tab = open_game(skirmish_after(8, amira_and_jo()))
  expect tab.texts(role(:status)) == ["Amira bids 11 at Camel."]
  expect tab.texts(css(".choice > *")) == ["Camel stall", "Amira leads at 11"]
  expect tab.texts(css(".order li")) == ["Basim", "Zuri", "Amira", "Jo"]
}

test "the note counts lost leads, but not a bid beaten in its own turn or one at the same stall" {
  tab = open_game(skirmish_after(16))
  expect tab.texts(css(".note"))
    == ["With this bid, the dice could cost you up to 16 of your 30 coins."]
  tab.click("Owl stall")
  for _ in 4..15 { tab.click("Offer more") }
  expect tab.texts(css(".note"))
    == ["With this bid, the dice could cost you up to 30 of your 30 coins."]
  expect tab.count(css(".refused")) == 0
  tab.click("Offer more")
  expect tab.texts(css(".refused")) == [
    "Too dear. If Fox closed on turn 1, Camel on turn 2 and Owl on turn 5, you'd owe 31 and have only 30.",
  ]

  tab.press("b")
  expect moves_made(tab) == 16
  tab.click("Offer less")
  tab.click("Bid 15")
  expect tab.is_visible("30 at stake")
}

test "an offer that was lined up is dropped once the player has passed" {
  tab = open_game(skirmish_after(16))
  tab.click("Offer more")
  expect tab.is_visible("Bid 13")
  tab.click("Pass")
  expect tab.is_visible("Bid 12")
}

test "a bid that's lined up after the player has spoken is judged for the next turn" {
  tab = open_game(skirmish_after(16))
  tab.click("Bid 12")
  tab.click("Gecko stall")
  for _ in 1..15 { tab.click("Offer more") }
  expect tab.texts(css(".refused")) == [
    "Too dear. If Fox closed on turn 1, Camel on turn 5 and Gecko on turn 6, you'd owe 31 and have only 30.",
  ]
}

test "no bid is judged once the player has spoken in the last turn" {
  expect open_game(skirmish_after(46)).texts(css(".note"))
    == ["You've had your last word in this market."]
}

test "a purse that has grown past 30 can be bid whole" {
  tab = open_game(untouched_market(2))
  tab.click("Fox stall")
  for _ in 1..35 { tab.click("Offer more") }
  tab.click("Bid 35")
  expect tab.texts(role(:status)) == ["You bid 35 at Fox."]
  expect saved_game(tab).market.stalls[0].bids.map(bid => bid.coins) == [35]
}

// Presses Bid in this game, and expects the stall and the price that the page showed to be saved.
// If it showed a refusal, nothing is.
fn expect_bid_as_shown(tab: BrowserTab, take game: Game, way: Way) {
  at = stall_on_show(tab)
  coins = tab.texts(css("#bid"))[0].replace("Bid ", "").to_int() else panic("no price is on show")
  expect tab.attribute("{stall_names[at]} stall", "aria-pressed") == "true"
  if not tab.is_visible(css(".refused")) { game.play(:you, :raise(at, coins)) }
  press_anyway(tab, way, bid_button)
  expect saved_game(tab) == game
}

test "every price that a purse can hold is bid as it's shown, at every stall" {
  set_time_limit(120s)
  game = untouched_market(3)
  tab = open_table(game)
  tab.click("{stall_names[each(0..5)]} stall")
  for coins in 1..=40 {
    for _ in 1..coins { tab.press("up") }
    expect tab.texts(css("#bid")) == ["Bid {coins}"]
    expect_bid_as_shown(tab, game, :b)
    save_elsewhere(tab, game)
    wait(1s)
  }
}

test "in any turn, each way of pressing Bid bids what's shown, or nothing if that's too dear" {
  set_time_limit(120s)
  way = Way.all[each(0..5)]
  var game = untouched_market(2)
  tab = open_table(game)
  for moves in 0..48 {
    play_until(edit game, moves, skirmish)
    if game.market.speaker() != Trader.you { continue }
    save_elsewhere(tab, game)
    wait(1s)
    turn = game.market.turn()
    tab.click("{stall_names[(turn + Int(way)) % 5]} stall")
    for _ in 0..(7 * turn) % 25 { tab.press("up") }
    expect_bid_as_shown(tab, game, way)
  }
}

test "a stall whose top bid is the whole purse can only be passed" {
  game = game_after(7, [Raise { turn: 1, trader: :nadira, stall: 2, coins: 30 }], Seats())
  tab = open_table(game)
  for key in ["up", "down", "b"] {
    tab.press(key)
    for label in ["Bid 31", "Offer less", "Offer more"] { expect tab.is_disabled(label) }
    expect tab.texts(css(".note"))
      == ["Too dear. If Camel closed on turn 2, you'd owe 31 and have only 30."]
    expect saved_game(tab) == game
  }

  tab.press("p")
  expect tab.texts(role(:status)) == ["You pass."]
}
