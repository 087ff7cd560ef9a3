// Every test of two tabs. They play one game, and each only acts on the game that it showed.
import json
import random
import test_tabs { BrowserTab, css, open_tab, wait }
import ./helpers {
  Raise, amira_and_jo, amira_at_fox, bid_button, controls, dusk_market, four_friends, game_after,
  jo_holds_on, kits_slip, lead, line_up, moves_made, news, open_game, open_save, open_table,
  play_until, save_elsewhere, save_text, saved_dice, saved_game, seats_of, sit, skirmish,
  skirmish_after, skirmish_won, stall_on_show, take_turns, three_markets, turn_on_show,
}
import ./rules/game { Game }
import ./rules/market { Move, StallIndex }
import ./rules/seats { Seats }
import ./wording { news_text }

with test_tabs

fn ask_to_leave(tab: BrowserTab) {
  tab.click("New game")
  tab.click("Start the game")
  expect tab.is_visible("Leave this game?")
}

// The Dusk Market, whose last move is to be Kit's 30 at Owl.
fn dusk_after(moves: Int) -> Game {
  var game = dusk_market(four_friends())
  play_until(edit game, moves, [Raise { turn: 12, trader: :basim, stall: 3, coins: 30 }])
  game
}

// What other tabs can have made of a game whose Dawn Market is ready for its dice.
table Since       | has_same_bids: Bool | is_same_game: Bool {
  one_die         | true                | true
  take_back       | false               | true
  other_last_move | false               | true
  next_market     | false               | true
  other_seats     | false               | false
  other_deal      | false               | false
  look_alike      | false               | false
}

fn dawn() -> Game { skirmish_after(48, four_friends()) }

fn dawn_after(since: Since) -> Game {
  var game = dawn()
  match since {
    :one_die => game.apply(:die(0, 5))
    :take_back | :other_last_move => game.apply(:take_back)
    :next_market => game = dusk_after(48)
    :other_seats => game.apply(:new_game(1, amira_and_jo()))
    :other_deal => game.apply(:new_game(2, four_friends()))
    :look_alike => game.apply(:new_game(1, four_friends()))
  }

  if since == :other_last_move { game.apply(:move(:basim, :raise(4, 1))) }
  if not since.is_same_game { play_until(edit game, 48, skirmish) }
  game
}

// Moves

test "two tabs play one game, and nobody moves twice" {
  first = open_game(skirmish_after(16))
  second = open_tab("/")
  first.click("Bid 12")
  second.press_in("Pass", "enter")
  wait(10s)
  expect moves_made(first) == 23
  expect first.is_visible("Turn 6 of 12") and second.is_visible("Turn 6 of 12")
}

test "a tab that has missed another's moves catches up, and bids on nothing that it didn't show" {
  tab = open_game(skirmish_after(16))
  save_elsewhere(tab, Game(7), is_heard: false)
  tab.click("Bid 12")
  tab.press("b")
  expect saved_game(tab) == Game(7) and tab.is_visible("Turn 1 of 12")
  wait(1s)
  tab.click("Bid 1")
  expect tab.is_visible("You lead at 1")
}

test "a rival's move isn't made in a game that it wasn't chosen for, and the rivals carry on" {
  // It's Nadira's move in both games, after as many moves.
  var newer = Game(7)
  play_until(edit newer, 17, [])
  tab = open_game(skirmish_after(17))
  save_elsewhere(tab, newer, is_heard: false)
  wait(800ms)
  expect saved_game(tab) == newer
  wait(6s)
  expect tab.is_visible("Turn 6 of 12") and tab.texts(css(".speaking")) == ["You"]
}

test "a tab that still shows the last person's name moves for nobody, and catches up" {
  tab = open_game(skirmish_after(0, amira_and_jo()))
  newer = skirmish_after(1, amira_and_jo())
  save_elsewhere(tab, newer, is_heard: false)
  expect tab.texts(css(".holder")) == ["Amira"]
  key = each("b", "p")
  for _ in 0..2 { tab.press(key) }
  expect saved_game(tab) == newer
  expect news(tab) == "Amira bids 4 at Fox." and tab.texts(css(".holder")) == ["Jo"]
}

// Take-backs

const jo_outbids = [amira_at_fox(4), Raise { turn: 1, trader: :nadira, stall: 0, coins: 5 }]

test "a take-back shows in every tab, and each keeps its choices back to the first move" {
  (first, second) = (open_table(Game(1, four_friends())), open_tab("/"))
  for coins in [4, 5] {
    for tab in [first, second] { line_up(tab, "Fox", coins) }
    take_turns(first, ["b"])
  }

  first.click("Take back")
  for tab in [first, second] {
    expect lead(tab) == "Amira leads at 4" and turn_on_show(tab) == "Turn 1 of 12, Jo, Jo"
  }

  wait(1s)
  second.click("Take back")
  for tab in [first, second] { expect controls(tab) == "Amira, Fox stall, Bid 4" }
}

test "a tab that has missed a take-back or a move takes back nothing, and catches up" {
  tab = open_table(game_after(2, jo_outbids, four_friends()))
  tab.click("Fox stall")
  expect lead(tab) == "Jo leads at 5"
  (moves, name) = each((1, "Jo"), (3, "Lee"))
  newer = game_after(moves, jo_outbids, four_friends())
  save_elsewhere(tab, newer, is_heard: false)
  for _ in 0..2 {
    tab.press_in("Take back", "enter")
    wait(500ms)
  }

  expect saved_game(tab) == newer and turn_on_show(tab) == "Turn 1 of 12, {name}, {name}"
  tab.click("Take back")
  expect moves_made(tab) == moves - 1
}

test "a take-back while the first die tumbles stops the roll, whichever tab is rolling" {
  tabs = [open_table(game_after(48, kits_slip, four_friends())), open_tab("/")]
  tabs[each(0, 1)].click("Roll the dice")
  wait(each(100ms, 700ms))
  tabs[0].click("Take back")
  wait(810ms)
  tabs[0].click("Pass")
  wait(12s)
  expect saved_game(tabs[0]) == game_after(48, [], four_friends())
  for tab in tabs { expect tab.is_enabled("Roll the dice") }
}

test "in any seats and two tabs, only a press takes back, and just one person's move" {
  set_time_limit(120s)
  seats = seats_of(["Amira", each("Jo", "rival"), each("Kit", "shrewd"), "Lee"])
  tabs = [open_table(Game(1, seats)), open_tab("/")]
  tabs[1].set_frame_rate(1)
  var rng = random.new(1), history = List<Game>(), rested_for = 1m, taken_back = 0
  while taken_back < 8 {
    (tab, before) = (tabs[rng.below(2)], saved_game(tabs[0]))
    match rng.below(8) {
      0 => {
        for both in tabs { both.press_in("Take back", "enter") }
        if rested_for >= 800ms and history.pop() is some(earlier) {
          expect saved_game(tab) == earlier
          (rested_for, taken_back) = (0s, taken_back + 1)
        } else {
          expect saved_game(tab) == before
        }
      }
      1..=3 => {
        tab.press(["b", "p"][rng.below(2)])
        if saved_game(tab) != before {
          expect rested_for >= 800ms
          history.push(before)
        }
      }
      else => {
        wait(450ms)
        rested_for += 450ms
        expect saved_game(tab) == before or moves_made(tab) == before.market.moves_made + 1
      }
    }
  }
}

test "no move or take-back in another tab takes the focus from Take back" {
  tabs = [open_table(skirmish_after(47, four_friends())), open_tab("/")]
  tabs[0].focus("Take back")
  for label in ["Pass", "Take back", "Bid 12"] {
    tabs[1].click(label)
    wait(1s)
    expect tabs[0].is_focused("Take back")
  }
}

// Pauses

// Another tab makes the next rival's move, as a small raise, or a pass if that would be refused.
fn move_in_other_tab(tab: BrowserTab, at: StallIndex, is_heard: Bool) {
  var newer = saved_game(tab)
  rival = newer.market.speaker() else return
  if rival == :you { return }
  raise = Move.raise(at, newer.market.stalls[at].top_price() + 1)
  newer.play(rival, if newer.market.refusal(rival, raise) is none { raise } else { :pass })
  save_elsewhere(tab, newer, is_heard)
}

test "Bid is paused for just 0.8 seconds after the rivals change its price, from whichever tab" {
  set_time_limit(120s)
  seed = each(0..8)
  tab = open_table(Game(seed))
  var rng = random.new(seed), steady_for = 1m, dropped = 0
  while not tab.is_visible("Turn 12 of 12") {
    // The player does nothing in this part, so any change of price is a rival's doing.
    price = tab.texts(css("#bid"))
    if rng.below(6) == 0 {
      at = if rng.below(3) == 0 { rng.below(5) } else { stall_on_show(tab) }
      move_in_other_tab(tab, at, rng.below(2) == 0)
    } else {
      wait(50ms)
      steady_for += 50ms
    }

    if tab.texts(css("#bid")) != price { steady_for = 0s }
    if rng.below(4) == 0 { tab.press(["left", "right", "up", "down"][rng.below(4)]) }
    is_yours = tab.texts(css(".speaking")) == ["You"]
    is_refused = tab.is_visible(css(".refused"))
    can_bid = is_yours and not is_refused and steady_for >= 800ms
    expect tab.is_enabled(css(bid_button)) == can_bid
    moves = moves_made(tab)
    tab.press("b")
    expect moves_made(tab) == moves + if can_bid { 1 } else { 0 }
    if is_yours and is_refused { tab.press("p") } else if is_yours and not can_bid { dropped += 1 }
  }

  expect dropped > 0
}

test "another tab's new game only pauses Bid for its price if one person is playing" {
  seats = each(four_friends(), Seats())
  tab = open_table(skirmish_after(16, seats))
  expect tab.is_enabled("Bid 12")
  save_elsewhere(tab, Game(2, seats))
  expect tab.is_disabled("Bid 1") == seats.is_solo()
}

test "the controls pass in every tab, and each pauses" {
  first = open_game(Game(1, amira_and_jo()))
  second = open_tab("/")
  first.click("Bid 1")
  expect news(second) == "Amira bids 1 at Camel." and second.texts(css(".holder")) == ["Jo"]
  wait(100ms)
  for key in ["b", "p"] { second.press(key) }
  expect moves_made(second) == 1
  wait(700ms)
  second.press("b")
  expect news(first) == "Jo bids 2 at Camel."
}

test "Bid, Pass and Take back rest for just 0.8 seconds in every tab, even with no handover" {
  tabs = [open_table(jo_holds_on()), open_tab("/")]
  tabs[0].click("Take back")
  wait(790ms)
  for tab in tabs {
    for label in ["Bid 1", "Pass", "Take back"] {
      expect tab.is_disabled(label)
      tab.press_in(label, "enter")
    }

    for key in ["b", "p"] { tab.press(key) }
    expect moves_made(tab) == 1
  }

  wait(20ms)
  for tab in tabs {
    for label in ["Bid 1", "Pass", "Take back"] { expect tab.is_enabled(label) }
  }
}

test "a dialog's pause leaves Take back, the choice of bid and the other tabs alone" {
  (tab, other) = (open_table(skirmish_after(16, four_friends())), open_tab("/"))
  tab.click("How to play")
  tab.press("escape")
  for key in ["right", "up"] { tab.press(key) }
  expect tab.is_disabled("Bid 5") and other.is_enabled("Bid 12")
  tab.click("Take back")
  expect moves_made(tab) == 15
}

// How a tab comes to offer the dice.
type Tab = mover | onlooker | reloaded | opened_since

test "in any seats and any tab, the dice are only rolled by a press 0.8 seconds after the last move" {
  set_time_limit(120s)
  seats = each(four_friends(), amira_and_jo(), seats_of(["You", "rival", "shrewd", "rival"]))
  (which, key) = (Tab.all[each(0..4)], each("enter", "space"))
  mover = open_table(skirmish_after(47, seats))
  var tab = if which == :onlooker { open_tab("/") } else { mover }
  if seats.is_person(:basim) { mover.press(key) } else { wait(750ms) }
  wait(100ms)
  if which == :reloaded { tab.reload() }
  if which == :opened_since { tab = open_tab("/") }
  for pause in [0ms, 300ms, 390ms] {
    wait(pause)
    expect tab.is_disabled("Roll the dice")
    tab.press(key)
  }

  wait(20ms)
  expect tab.is_enabled("Roll the dice")
  wait(1s)
  expect saved_dice(tab).is_empty()
  tab.press(key)
  wait(1s)
  expect saved_dice(tab).size == 1
}

test "a tab that has missed a take-back and the same move again doesn't roll just after that" {
  set_time_limit(120s)
  (asleep, awake) =
    (open_table(skirmish_after(48, four_friends())), open_tab("/", browser: "awake"))
  save_elsewhere(awake, skirmish_after(47, four_friends()))
  wait(1s)
  awake.press("p")
  for key in awake.stored_keys(:local) {
    asleep.store(:local, key, awake.stored(:local, key), is_heard: false)
  }

  (pressed_at, dice) = each((700ms, 0), (900ms, 1))
  wait(pressed_at)
  asleep.press("enter")
  wait(1s)
  expect saved_dice(asleep).size == dice
}

test "after a press has caught up, every button rests for just 0.8 seconds" {
  tab = open_table(skirmish_after(16, four_friends()))

  // After 23 moves it's Amira's move again, at the same price, so no other pause starts.
  (newer, labels) = each<(Game, List<Text>)>(
    (skirmish_after(23, four_friends()), ["Bid 12", "Pass", "Take back"]),
    (skirmish_won(four_friends()), ["Next market"]),
  )

  save_elsewhere(tab, newer, is_heard: false)
  tab.press("p")
  wait(790ms)
  for label in labels { expect tab.is_disabled(label) }
  wait(20ms)
  for label in labels { expect tab.is_enabled(label) }
}

test "a second press doesn't act on whatever the first one caught up with" {
  var settled = dusk_after(48)
  for _ in 0..5 { settled.close_next(12) }
  (tab, newer) = (open_table(dawn()), each(dusk_after(47), dusk_after(48), settled))
  save_elsewhere(tab, newer, is_heard: false)
  for pause in [700ms, 5s] {
    tab.press("enter")
    wait(pause)
  }

  expect saved_game(tab) == newer
}

// The dice and the next market

test "when two tabs roll for one stall, the later die doesn't close the next" {
  first = open_game(skirmish_after(48))
  second = open_tab("/")
  first.click("Roll the dice")
  wait(300ms)
  second.click("Roll the dice")
  wait(600ms)
  landed = saved_dice(first)
  wait(600ms)
  expect landed.size == 1 and saved_dice(first) == landed
  wait(12s)
  expect saved_dice(first).size == 5 and saved_dice(first)[0] == landed[0]
  expect first.texts(css(".caption")) == second.texts(css(".caption"))
}

test "a die that lands after another tab has begun a new game changes nothing" {
  tab = open_game(skirmish_after(48))
  tab.click("Roll the dice")
  wait(400ms)
  save_elsewhere(tab, skirmish_after(0))
  wait(5s)
  expect saved_game(tab) == skirmish_after(0) and tab.is_visible("Turn 1 of 12")
}

test "a tab doesn't roll for a last move that it hasn't seen" {
  tab = open_table(game_after(48, kits_slip, four_friends()))
  save_elsewhere(tab, game_after(48, [], four_friends()), is_heard: false)
  tab.click("Roll the dice")
  wait(12s)
  expect saved_game(tab) == game_after(48, [], four_friends()) and tab.is_enabled("Roll the dice")
}

test "a tab that offers one market's dice doesn't roll the next one's" {
  tab = open_table(skirmish_after(48, four_friends()))
  save_elsewhere(tab, dusk_after(48), is_heard: false)
  tab.click("Roll the dice")
  wait(15s)
  expect tab.texts(css(".where")) == ["The Dusk Market 2 of 3"] and saved_dice(tab).is_empty()
  expect news(tab) == "Kit bids 30 at Owl."
  tab.click("Take back")
  expect saved_game(tab) == dusk_after(47)
}

test "a roll is just for the bids that were on show at the press, whenever those change" {
  set_time_limit(120s)
  since = Since.all[each(0..7)]
  is_heard = each(false, true)
  (tab, newer) = (open_table(dawn()), dawn_after(since))

  // The change comes before the press, as the first die tumbles, or between two dice.
  delay = each(0ms, 400ms, 1s)
  if delay == 0ms and not is_heard { save_elsewhere(tab, newer, is_heard) }
  tab.click("Roll the dice")
  wait(delay)
  save_elsewhere(tab, newer, is_heard)
  wait(15s)
  if since.has_same_bids {
    expect saved_dice(tab).size == 5 and saved_game(tab).market.stalls[0].closed_at == 5
  } else {
    expect saved_game(tab) == newer and news(tab) == news_text(newer.seats, newer.market)
  }
}

test "Next market only leaves the market that was on show at the press" {
  var settled = dusk_after(48)
  for _ in 0..5 { settled.close_next(12) }
  tab = open_table(skirmish_won(four_friends()))
  tab.click("Next market")
  save_elsewhere(tab, settled, is_heard: each(false, true))
  wait(3s)
  expect saved_game(tab) == settled and tab.texts(css(".where")) == ["The Dusk Market 2 of 3"]
}

// New games

test "a title that tells of a lost game doesn't save over the one that another tab has since begun" {
  tab = open_save(`{"past":[`)
  save_elsewhere(tab, skirmish_after(16), is_heard: false)
  tab.click("Enter the market")
  expect saved_game(tab) == skirmish_after(16) and tab.is_visible("Turn 5 of 12")
}

test "a game that another tab begins while the seats are being chosen isn't left without a yes" {
  is_first_visit = each(false, true)
  tab = if is_first_visit { open_tab("/") } else { open_game(three_markets([])) }
  tab.click(if is_first_visit { "Choose seats" } else { "New game" })
  sit(tab, 3, :shrewd)
  (begun, is_heard) = (skirmish_after(0, amira_and_jo()), each(false, true))
  save_elsewhere(tab, begun, is_heard)
  tab.click("Start the game")
  wait(3s)
  expect saved_game(tab) == begun and tab.is_visible("Leave this game?") == is_heard
}

test "playing again in a second tab doesn't throw away the game that the first has begun" {
  first = open_game(three_markets([]))
  second = open_tab("/")
  second.click("Count the fortunes")
  wait(2s)
  first.click("New game")
  first.click("Start the game")
  wait(1200ms)
  second.click(each("Play again", "New game"))
  second.click("Start the game")
  wait(1100ms)
  first.click("Bid 1")
  wait(500ms)
  expect moves_made(first) == 1 and second.is_visible("You lead at 1")
}

test "a tab that still shows a finished game doesn't throw away a newer one" {
  tab = open_game(three_markets([]))
  save_elsewhere(tab, skirmish_after(16), is_heard: false)
  tab.click("New game")
  tab.click("Start the game")
  wait(3s)
  expect saved_game(tab) == skirmish_after(16) and tab.is_visible("Turn 5 of 12")
}

test "a yes doesn't throw away a game that another tab has begun since the question" {
  (first, second) = (open_table(skirmish_after(16)), open_tab("/"))
  ask_to_leave(first)
  second.click("New game")
  sit(second, 2, :person)
  second.click("Start the game")
  second.click("Start a new game")
  wait(3s)
  second.click("Bid 1")
  begun = saved_game(second)
  first.click("Start a new game")
  wait(3s)
  expect saved_game(first) == begun and news(first) == "Tariq bids 1 at Camel."
}

test "a yes still counts after another tab has played on in the same game" {
  (first, second) = (open_table(skirmish_after(16)), open_tab("/"))
  ask_to_leave(first)
  second.click("Pass")
  wait(6s)
  expect second.is_visible("Turn 6 of 12")
  first.click("Start a new game")
  wait(3s)
  expect moves_made(first) == 0 and first.is_visible("Turn 1 of 12")
}

test "a yes leaves just the game that it was asked about, whenever that changes" {
  set_time_limit(120s)
  since = Since.all[each(0..7)]
  (moment, is_heard) = each((0, false), (1, false), (1, true), (2, false), (2, true))
  (tab, newer) = (open_table(dawn()), dawn_after(since))
  for step in 0..3 {
    if step == moment { save_elsewhere(tab, newer, is_heard) }
    if step == 0 { ask_to_leave(tab) }
    if step == 1 { tab.click("Start a new game") }
    wait(1s)
  }

  wait(1s)
  if since.is_same_game {
    expect saved_game(tab).past.is_empty() and moves_made(tab) == 0
    expect tab.is_visible("Turn 1 of 12")
  } else {
    expect saved_game(tab) == newer and tab.is_enabled("Roll the dice")
  }
}

test "games from before there were serials are told apart by their seats and their deals" {
  (tab, newer) = (open_table(dawn()), each(Game(2, four_friends()), Game(1, amira_and_jo())))
  ask_to_leave(tab)
  save_text(tab, json.encode(newer).replace(`,"serial":0`, ""))
  expect not (tab.stored(:local, "game") else "serial").contains("serial")
  tab.click("Start a new game")
  wait(3s)
  expect saved_game(tab) == newer
}

test "moves that couldn't be saved aren't lost by catching up, for a roll or for a yes" {
  tab = open_table(skirmish_after(47, four_friends()))
  tab.set_storage_full(true)
  take_turns(tab, ["b"])
  tab.click("Roll the dice")
  wait(11s)
  expect tab.is_visible("Next market")
  for _ in 0..2 {
    ask_to_leave(tab)
    tab.click("Start a new game")
    wait(3s)
    expect news(tab) == "Choose a stall, and open the bidding."
    take_turns(tab, ["p"])
  }
}
