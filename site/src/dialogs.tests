// The pause after a dialog closes.
import test_tabs { BrowserTab, css, open_tab, wait }
import ./helpers {
  Way, bid_button, end_press, moves_made, news, open_table, pass_button, roll_button, saved_game,
  skirmish_after, start_press,
}

with test_tabs

test "a second tap on a dialog's button doesn't bid" {
  set_time_limit(120s)
  tab = open_table(skirmish_after(16))
  tab.resize(375, 667)
  for label in each<List<Text>>(
    ["New game", "Cancel"],
    ["New game", "Start the game", "Keep playing"],
    ["How to play", "Back to the market"],
    ["How to play"],
  ) {
    tab.tap(label)
  }

  if tab.is_visible(css(".help")) { tab.press("escape") }
  wait(600ms)
  tab.finger_down(css("#bid"), 20.0, 20.0)
  tab.finger_up()
  for key in ["b", "p"] { tab.press(key) }
  expect moves_made(tab) == 16
  wait(300ms)
  tab.tap("Bid 12")
  expect news(tab) == "You bid 12 at Camel."
}

// The presses that open each dialog, and the button that leaves it for the same game.
const visits: List<(List<Text>, Text)> = [
  (["How to play"], "Back to the market"),
  (["New game"], "Cancel"),
  (["New game", "Start the game"], "Keep playing"),
]

// Each button that makes a move or rolls, and the number of moves after which it's offered.
const buttons: List<(Text, Int)> = [(bid_button, 16), (pass_button, 16), (roll_button, 48)]

// Whether the press makes a move or rolls a die.
fn is_changed_by(tab: BrowserTab, press: fn()) -> Bool {
  before = saved_game(tab)
  press()
  wait(1s)
  saved_game(tab) != before
}

test "after any dialog, however it's closed, Bid, Pass and Roll rest for just 0.8 seconds" {
  set_time_limit(120s)
  ((path, way_out), (button, moves)) = (visits[each(0..3)], buttons[each(0..3)])
  (by_escape, delay) = (each(false, true), each(0ms, 790ms, 810ms))
  tab = open_table(skirmish_after(moves))
  for label in path { tab.click(label) }
  wait(2s)
  if by_escape { tab.press("escape") } else { tab.click(way_out) }
  wait(delay)
  expect tab.is_enabled(css(button)) == (delay > 800ms)
  expect is_changed_by(tab, () => {
    for key in ["enter", "space", "b", "p"] { tab.press_in(css(button), key) }
  }) == (delay > 800ms)
}

test "a press that's held past the pause is dropped, and doesn't take the next with it" {
  set_time_limit(120s)
  (way, (button, moves)) = (each(Way.pointer, Way.finger), buttons[each(0..3)])
  tab = open_table(skirmish_after(moves))
  tab.click("How to play")

  // This is a click outside the help.
  tab.point_at(css(".help"), -20.0, 20.0)
  tab.pointer_down()
  tab.pointer_up()
  for (held_for, counts) in [(900ms, false), (0ms, true)] {
    expect is_changed_by(tab, () => {
      start_press(tab, way, button)
      wait(held_for)
      end_press(tab, way)
    }) == counts
  }
}

test "a press that goes down on a dialog does nothing to the button that it's lifted from" {
  set_time_limit(120s)
  (way, (button, moves)) = (each(Way.pointer, Way.finger), buttons[each(0..3)])
  tab = open_table(skirmish_after(moves))
  tab.click("New game")
  (under, seats) = (tab.bounding_box(css(button)), tab.bounding_box(css(".seating")))
  (x, y) = (under.x + 20.0 - seats.x, under.y + 20.0 - seats.y)
  if way == :finger {
    tab.finger_down(css(".seating"), x, y)
  } else {
    tab.point_at(css(".seating"), x, y)
    tab.pointer_down()
  }

  tab.press("escape")
  wait(900ms)
  expect not is_changed_by(tab, () => end_press(tab, way))
}

test "the dice land behind the help, and Next market doesn't rest once that's closed" {
  tab = open_table(skirmish_after(48))
  tab.click("Roll the dice")
  tab.click("How to play")
  wait(12s)
  expect saved_game(tab).market.is_settled()
  tab.press("escape")
  expect not tab.is_visible(css(".help"))
  tab.click("Next market")
  wait(2s)
  expect tab.texts(css(".where")) == ["The Dusk Market 2 of 3"]
}
