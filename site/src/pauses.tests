// The pauses in which buttons rest, in one tab. tabs.tests has them in two.
import json
import test_tabs { BrowserTab, css, open_tab, wait }
import ./helpers {
  Raise, Way, amira_and_jo, bid_button, controls, end_press, four_friends, jo_holds_on, line_up,
  moves_made, news, open_game, open_table, pass_button, play_until, press_anyway, roll_button,
  saved_dice, saved_game, skirmish_after, skirmish_won, start_press, take_back_button,
}
import ./rules/game { Game }

with test_tabs

// On arriving at a market

test "pressing Enter twice at the title doesn't place a bid" {
  tab = open_tab("/")
  tab.press("enter")
  tab.press("enter")
  expect moves_made(tab) == 0
  wait(1s)
  tab.press("enter")
  expect tab.is_visible("You lead at 1")
}

test "no bid is taken while the next market is still under the dune" {
  tab = open_game(skirmish_won())
  tab.click("Next market")
  wait(1500ms)
  tab.press("enter")
  expect tab.is_visible("Turn 1 of 12") and moves_made(tab) == 0
  wait(1s)
  tab.press("enter")
  expect tab.is_visible("You lead at 1")
}

test "on arriving, Bid and Pass rest for just 0.8 seconds, but a press that's held past that counts" {
  set_time_limit(120s)
  button = each(bid_button, pass_button)
  tab = open_table(skirmish_won())
  tab.click("Next market")

  // The crossing takes 1.4 seconds.
  wait(1400ms + 790ms)
  expect tab.is_disabled(css(button))
  start_press(tab, :pointer, button)
  wait(20ms)
  expect tab.is_enabled(css(button)) and moves_made(tab) == 0
  end_press(tab, :pointer)
  expect moves_made(tab) == 1
}

// After a handover

test "a second press doesn't move for a friend, and nor does the computer" {
  set_time_limit(120s)
  tab = open_table(Game(1, amira_and_jo()))
  line_up(tab, "Fox", 4)
  tab.press("b")
  expect news(tab) == "Amira bids 4 at Fox." and controls(tab) == "Jo, Camel stall, Bid 1"
  wait(100ms)
  tab.press("b")
  wait(600ms)
  press_anyway(tab, :pointer, pass_button)
  expect tab.is_disabled("Bid 1") and tab.is_disabled("Pass")
  wait(1m)
  expect tab.is_enabled("Bid 1") and tab.is_enabled("Pass")
  tab.reload()
  expect moves_made(tab) == 1 and tab.texts(css(".holder, .speaking")) == ["Jo", "Jo"]

  // Jo opens turn 2, and Amira closes it.
  for holder in ["Jo", "Amira"] {
    tab.click("Pass")
    for speaker in ["Basim", "Zuri"] {
      expect tab.texts(css(".holder, .speaking")) == [holder, speaker]
      wait(760ms)
    }

    expect tab.texts(css(".holder, .speaking")) == [holder, holder]
  }
}

test "a press that's down at any time in the handover is dropped, on Bid or on Pass" {
  set_time_limit(120s)
  (way, button) = (Way.all[each(0..5)], each(bid_button, pass_button))
  tab = open_table(Game(1, four_friends()))
  tab.press("p")
  wait(700ms)
  start_press(tab, way, button)
  wait(200ms)
  end_press(tab, way)
  expect moves_made(tab) == 1

  // A key moves for Jo as it goes down. A pointer is still down when Jo passes by key.
  start_press(tab, way, button)
  tab.press("p")
  wait(900ms)
  end_press(tab, way)
  expect moves_made(tab) == 2

  // Neither takes Kit's own press with it.
  press_anyway(tab, way, button)
  expect moves_made(tab) == 3
}

// After a take-back

test "a press that goes down in the pause after a take-back is dropped, and doesn't take the next with it" {
  set_time_limit(120s)
  way = each(Way.pointer, Way.finger)
  (target, moves_after) = each((take_back_button, 0), (bid_button, 2), (pass_button, 2))
  tab = open_table(jo_holds_on())
  tab.click("Take back")
  wait(700ms)
  start_press(tab, way, target)
  wait(200ms)
  end_press(tab, way)
  expect moves_made(tab) == 1
  press_anyway(tab, way, target)
  expect moves_made(tab) == moves_after
}

// After a new price

// In turn 6, Zuri is speaking and the player is next. She has one coin to spare, so she can only
// bid at Owl or Gecko, and one of those has three goods to the other's one.
fn before_zuri_bids(wants_gecko: Bool = true) -> Game {
  var played = Game(if wants_gecko { 0 } else { 27 })
  play_until(edit played, 22, [
    Raise { turn: 1, trader: :nadira, stall: 1, coins: 1 },
    Raise { turn: 1, trader: :basim, stall: 2, coins: 1 },
    Raise { turn: 1, trader: :zuri, stall: 0, coins: 29 },
  ])

  played
}

// A rival takes 750 ms to move.
const just_after_her_bid = 850ms

test "a press that comes just after a rival has changed the price is dropped" {
  tab = open_game(before_zuri_bids())
  line_up(tab, "Gecko", 1)
  wait(just_after_her_bid)
  expect news(tab) == "Zuri bids 1 at Gecko." and tab.is_visible("Bid 2")
  tab.press("b")
  wait(600ms)
  press_anyway(tab, :pointer, bid_button)
  expect news(tab) == "Zuri bids 1 at Gecko." and tab.is_disabled(css(bid_button))
  wait(1300ms)
  expect tab.texts(css(".speaking")) == ["You"] and tab.is_enabled(css(bid_button))
  tab.press("b")
  expect news(tab) == "You bid 2 at Gecko."
}

test "while Bid is paused, the player can change the price and pass" {
  tab = open_game(before_zuri_bids())
  line_up(tab, "Gecko", 1)
  wait(just_after_her_bid)
  tab.press("up")
  tab.press("b")
  expect tab.texts(css("#bid")) == ["Bid 3"] and news(tab) == "Zuri bids 1 at Gecko."
  tab.press("p")
  expect news(tab) == "You pass."
}

test "a rival's bid that leaves the price as it was causes no pause" {
  (coins, her_stall) = each((5, "Gecko"), (1, "Owl"))
  tab = open_game(before_zuri_bids(wants_gecko: her_stall == "Gecko"))
  line_up(tab, "Gecko", coins)
  wait(just_after_her_bid)
  expect news(tab) == "Zuri bids 1 at {her_stall}." and tab.is_visible("Bid {coins}")
  tab.press("b")
  expect news(tab) == "You bid {coins} at Gecko."
}

test "a pointer or a finger that's down at any time in the pause bids nothing when it's lifted" {
  set_time_limit(120s)
  way = each(Way.pointer, Way.finger)

  // Zuri bids at 750 ms, so a pause lasts until 1550 ms.
  (lined_up, down_at, up_at, said) = each(
    (1, 700ms, 1600ms, "Zuri bids 1 at Gecko."),
    (1, 1500ms, 1600ms, "Zuri bids 1 at Gecko."),
    (1, 1600ms, 1700ms, "You bid 2 at Gecko."),
    (3, 700ms, 800ms, "You bid 3 at Gecko."),
  )

  tab = open_game(before_zuri_bids(), frame_rate: 2)
  line_up(tab, "Gecko", lined_up)
  wait(down_at)
  start_press(tab, way, bid_button)
  wait(up_at - down_at)
  end_press(tab, way)
  expect news(tab) == said

  // A press that was dropped doesn't take the next one with it.
  press_anyway(tab, way, bid_button)
  expect moves_made(tab) == 24
}

// After a dialog

test "a second tap on a dialog's button doesn't bid" {
  set_time_limit(120s)
  tab = open_table(skirmish_after(16))
  tab.resize(375, 667)
  for label in each<List<Text>>(
    ["New game", "Cancel"],
    ["New game", "Start the game", "Keep playing"],
    ["How to play", "Back to the market"],
    ["How to play"],
  ) {
    tab.tap(label)
  }

  if tab.is_visible(css(".help")) { tab.press("escape") }
  wait(600ms)
  tab.finger_down(css("#bid"), 20.0, 20.0)
  tab.finger_up()
  for key in ["b", "p"] { tab.press(key) }
  expect moves_made(tab) == 16
  wait(300ms)
  tab.tap("Bid 12")
  expect news(tab) == "You bid 12 at Camel."
}

// The presses that open each dialog, and the button that leaves it for the same game.
const visits: List<(List<Text>, Text)> = [
  (["How to play"], "Back to the market"),
  (["New game"], "Cancel"),
  (["New game", "Start the game"], "Keep playing"),
]

// Each button that makes a move or rolls, and the number of moves after which it's offered.
const buttons: List<(Text, Int)> = [(bid_button, 16), (pass_button, 16), (roll_button, 48)]

// Whether the press makes a move or rolls a die.
fn is_changed_by(tab: BrowserTab, press: fn()) -> Bool {
  before = saved_game(tab)
  press()
  wait(1s)
  saved_game(tab) != before
}

test "after any dialog, however it's closed, Bid, Pass and Roll rest for just 0.8 seconds" {
  set_time_limit(120s)
  ((path, way_out), (button, moves)) = (visits[each(0..3)], buttons[each(0..3)])
  (by_escape, delay) = (each(false, true), each(0ms, 790ms, 810ms))
  tab = open_table(skirmish_after(moves))
  for label in path { tab.click(label) }
  wait(2s)
  if by_escape { tab.press("escape") } else { tab.click(way_out) }
  wait(delay)
  expect tab.is_enabled(css(button)) == (delay > 800ms)
  expect is_changed_by(tab, () => {
    for key in ["enter", "space", "b", "p"] { tab.press_in(css(button), key) }
  }) == (delay > 800ms)
}

test "a press that's held past the pause is dropped, and doesn't take the next with it" {
  set_time_limit(120s)
  (way, (button, moves)) = (each(Way.pointer, Way.finger), buttons[each(0..3)])
  tab = open_table(skirmish_after(moves))
  tab.click("How to play")

  // This is a click outside the help.
  tab.point_at(css(".help"), -20.0, 20.0)
  tab.pointer_down()
  tab.pointer_up()
  for (held_for, counts) in [(900ms, false), (0ms, true)] {
    expect is_changed_by(tab, () => {
      start_press(tab, way, button)
      wait(held_for)
      end_press(tab, way)
    }) == counts
  }
}

test "a press that goes down on a dialog does nothing to the button that it's lifted from" {
  set_time_limit(120s)
  (way, (button, moves)) = (each(Way.pointer, Way.finger), buttons[each(0..3)])
  tab = open_table(skirmish_after(moves))
  tab.click("New game")
  (under, seats) = (tab.bounding_box(css(button)), tab.bounding_box(css(".seating")))
  (x, y) = (under.x + 20.0 - seats.x, under.y + 20.0 - seats.y)
  if way == :finger {
    tab.finger_down(css(".seating"), x, y)
  } else {
    tab.point_at(css(".seating"), x, y)
    tab.pointer_down()
  }

  tab.press("escape")
  wait(900ms)
  expect not is_changed_by(tab, () => end_press(tab, way))
}

test "the dice land behind the help, and Next market doesn't rest once that's closed" {
  tab = open_table(skirmish_after(48))
  tab.click("Roll the dice")
  tab.click("How to play")
  wait(12s)
  expect saved_game(tab).market.is_settled()
  tab.press("escape")
  expect not tab.is_visible(css(".help"))
  tab.click("Next market")
  wait(2s)
  expect tab.texts(css(".where")) == ["The Dusk Market 2 of 3"]
}

// After a market's last move

test "a second Enter on the market's last bid doesn't roll, so the bid can be taken back" {
  tab = open_table(skirmish_after(47, four_friends()))
  tab.press("enter")
  wait(150ms)
  tab.press("enter")
  wait(3s)
  expect moves_made(tab) == 48 and saved_dice(tab).is_empty()
  tab.click("Take back")
  expect controls(tab) == "Kit, Camel stall, Bid 12"
}

// The last move is Kit's own among friends, and a rival's for someone alone.
fn just_after_last_move(is_alone: Bool) -> BrowserTab {
  tab = open_table(if is_alone { skirmish_after(47) } else { skirmish_after(47, four_friends()) })
  if is_alone { wait(750ms) } else { tab.press("enter") }
  expect moves_made(tab) == 48
  tab
}

test "a press on Roll the dice does nothing at 0.7 seconds, and rolls all five at 0.9" {
  set_time_limit(120s)
  tab = just_after_last_move(each(false, true))
  (pressed_at, dice) = each((700ms, 0), (900ms, 5))
  wait(pressed_at)
  expect tab.is_enabled("Roll the dice") == (dice == 5)
  press_anyway(tab, :pointer, roll_button)
  wait(11s)
  expect saved_dice(tab).size == dice
}

test "a press that's held past the pause rolls nothing, and doesn't take the next with it" {
  set_time_limit(120s)
  (tab, way) = (just_after_last_move(each(false, true)), each(Way.pointer, Way.finger))
  wait(500ms)
  start_press(tab, way, roll_button)
  wait(700ms)
  end_press(tab, way)
  wait(1s)
  expect saved_dice(tab).is_empty()
  press_anyway(tab, way, roll_button)
  wait(1s)
  expect saved_dice(tab).size == 1
}

test "Take back keeps the focus as a rival makes the last move, and works in the pause or after" {
  tab = open_table(skirmish_after(46, amira_and_jo()))
  tab.click("Pass")
  tab.focus("Take back")
  wait(750ms)
  expect moves_made(tab) == 48
  wait(each(0s, 1s))
  tab.press("enter")
  wait(3s)
  expect saved_game(tab) == skirmish_after(46, amira_and_jo())
  expect tab.texts(css(".holder, .speaking")) == ["Jo", "Jo"]
}

test "a press that goes down before the last move doesn't roll, on whichever button it began" {
  set_time_limit(120s)
  (way, button) = (Way.all[each(1..5)], each(bid_button, pass_button))
  tab = open_table(skirmish_after(47))
  start_press(tab, way, button)
  wait(2s)
  end_press(tab, way)
  wait(1s)
  expect moves_made(tab) == 48 and saved_dice(tab).is_empty()
}

test "a last move's saved time that's in the future, or can't be read, causes no pause" {
  tab = just_after_last_move(true)
  moved_at = json.decode<Moment>(tab.stored(:local, "last-move-at") else "")
  tab.reload()
  expect tab.is_disabled("Roll the dice")
  tab.store(:local, "last-move-at", each<Text>(json.encode(moved_at + 1h), "soon"))
  tab.reload()
  expect tab.is_enabled("Roll the dice")
  tab.click("Roll the dice")
  wait(11s)
  expect saved_dice(tab).size == 5
}
