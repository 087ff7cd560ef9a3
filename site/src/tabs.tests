// A tab only acts on the game that it showed, whatever other tabs have saved.
import json
import test_tabs { BrowserTab, css, open_tab, wait }
import ./helpers {
  Raise, amira_and_jo, dusk_market, four_friends, moves_made, news, open_table, play_until,
  save_elsewhere, save_text, saved_dice, saved_game, sit, skirmish, skirmish_after, skirmish_won,
  take_turns,
}
import ./rules/game { Game }
import ./wording { news_text }

with test_tabs

fn ask_to_leave(tab: BrowserTab) {
  tab.click("New game")
  tab.click("Start the game")
  expect tab.is_visible("Leave this game?")
}

test "a yes doesn't throw away a game that another tab has begun since the question" {
  (first, second) = (open_table(skirmish_after(16)), open_tab("/"))
  ask_to_leave(first)
  second.click("New game")
  sit(second, 2, :person)
  second.click("Start the game")
  second.click("Start a new game")
  wait(3s)
  second.click("Bid 1")
  begun = saved_game(second)
  first.click("Start a new game")
  wait(3s)
  expect saved_game(first) == begun and news(first) == "Tariq bids 1 at Camel."
}

test "a yes still counts after another tab has played on in the same game" {
  (first, second) = (open_table(skirmish_after(16)), open_tab("/"))
  ask_to_leave(first)
  second.click("Pass")
  wait(6s)
  expect second.is_visible("Turn 6 of 12")
  first.click("Start a new game")
  wait(3s)
  expect moves_made(first) == 0 and first.is_visible("Turn 1 of 12")
}

// The Dusk Market, whose last move is to be Kit's 30 at Owl.
fn dusk_after(moves: Int) -> Game {
  var game = dusk_market(four_friends())
  play_until(edit game, moves, [Raise { turn: 12, trader: :basim, stall: 3, coins: 30 }])
  game
}

test "a tab that offers one market's dice doesn't roll the next one's" {
  tab = open_table(skirmish_after(48, four_friends()))
  save_elsewhere(tab, dusk_after(48), is_heard: false)
  tab.click("Roll the dice")
  wait(15s)
  expect tab.texts(css(".where")) == ["The Dusk Market 2 of 3"] and saved_dice(tab).is_empty()
  expect news(tab) == "Kit bids 30 at Owl."
  tab.click("Take back")
  expect saved_game(tab) == dusk_after(47)
}

// What other tabs can have made of a game whose Dawn Market is ready for its dice.
table Since       | has_same_bids: Bool | is_same_game: Bool {
  one_die         | true                | true
  take_back       | false               | true
  other_last_move | false               | true
  next_market     | false               | true
  other_seats     | false               | false
  other_deal      | false               | false
  look_alike      | false               | false
}

fn dawn() -> Game { skirmish_after(48, four_friends()) }

fn dawn_after(since: Since) -> Game {
  var game = dawn()
  match since {
    :one_die => game.apply(:die(0, 5))
    :take_back | :other_last_move => game.apply(:take_back)
    :next_market => game = dusk_after(48)
    :other_seats => game.apply(:new_game(1, amira_and_jo()))
    :other_deal => game.apply(:new_game(2, four_friends()))
    :look_alike => game.apply(:new_game(1, four_friends()))
  }

  if since == :other_last_move { game.apply(:move(:basim, :raise(4, 1))) }
  if not since.is_same_game { play_until(edit game, 48, skirmish) }
  game
}

test "a yes leaves just the game that it was asked about, whenever that changes" {
  set_time_limit(120s)
  since = Since.all[each(0..7)]
  (moment, is_heard) = each((0, false), (1, false), (1, true), (2, false), (2, true))
  (tab, newer) = (open_table(dawn()), dawn_after(since))
  for step in 0..3 {
    if step == moment { save_elsewhere(tab, newer, is_heard) }
    if step == 0 { ask_to_leave(tab) }
    if step == 1 { tab.click("Start a new game") }
    wait(1s)
  }

  wait(1s)
  if since.is_same_game {
    expect saved_game(tab).past.is_empty() and moves_made(tab) == 0
    expect tab.is_visible("Turn 1 of 12")
  } else {
    expect saved_game(tab) == newer and tab.is_enabled("Roll the dice")
  }
}

test "a roll is just for the bids that were on show at the press, whenever those change" {
  set_time_limit(120s)
  since = Since.all[each(0..7)]
  is_heard = each(false, true)
  (tab, newer) = (open_table(dawn()), dawn_after(since))

  // The change comes before the press, as the first die tumbles, or between two dice.
  delay = each(0ms, 400ms, 1s)
  if delay == 0ms and not is_heard { save_elsewhere(tab, newer, is_heard) }
  tab.click("Roll the dice")
  wait(delay)
  save_elsewhere(tab, newer, is_heard)
  wait(15s)
  if since.has_same_bids {
    expect saved_dice(tab).size == 5 and saved_game(tab).market.stalls[0].closed_at == 5
  } else {
    expect saved_game(tab) == newer and news(tab) == news_text(newer.seats, newer.market)
  }
}

test "a second press doesn't act on whatever the first one caught up with" {
  var settled = dusk_after(48)
  for _ in 0..5 { settled.close_next(12) }
  (tab, newer) = (open_table(dawn()), each(dusk_after(47), dusk_after(48), settled))
  save_elsewhere(tab, newer, is_heard: false)
  for pause in [700ms, 5s] {
    tab.press("enter")
    wait(pause)
  }

  expect saved_game(tab) == newer
}

test "Next market only leaves the market that was on show at the press" {
  var settled = dusk_after(48)
  for _ in 0..5 { settled.close_next(12) }
  tab = open_table(skirmish_won(four_friends()))
  tab.click("Next market")
  save_elsewhere(tab, settled, is_heard: each(false, true))
  wait(3s)
  expect saved_game(tab) == settled and tab.texts(css(".where")) == ["The Dusk Market 2 of 3"]
}

test "moves that couldn't be saved aren't lost by catching up, for a roll or for a yes" {
  tab = open_table(skirmish_after(47, four_friends()))
  tab.set_storage_full(true)
  take_turns(tab, ["b"])
  tab.click("Roll the dice")
  wait(11s)
  expect tab.is_visible("Next market")
  for _ in 0..2 {
    ask_to_leave(tab)
    tab.click("Start a new game")
    wait(3s)
    expect news(tab) == "Choose a stall, and open the bidding."
    take_turns(tab, ["p"])
  }
}

test "games from before there were serials are told apart by their seats and their deals" {
  (tab, newer) = (open_table(dawn()), each(Game(2, four_friends()), Game(1, amira_and_jo())))
  ask_to_leave(tab)
  save_text(tab, json.encode(newer).replace(`,"serial":0`, ""))
  expect not (tab.stored(:local, "game") else "serial").contains("serial")
  tab.click("Start a new game")
  wait(3s)
  expect saved_game(tab) == newer
}
