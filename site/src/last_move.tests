// The pause between a market's last move and its dice.
import json
import test_tabs { BrowserTab, css, open_tab, wait }
import ./helpers {
  Way, amira_and_jo, bid_button, controls, end_press, four_friends, moves_made, open_table,
  pass_button, press_anyway, roll_button, save_elsewhere, saved_dice, saved_game, seats_of,
  skirmish_after, start_press,
}

with test_tabs

test "a second Enter on the market's last bid doesn't roll, so the bid can be taken back" {
  tab = open_table(skirmish_after(47, four_friends()))
  tab.press("enter")
  wait(150ms)
  tab.press("enter")
  wait(3s)
  expect moves_made(tab) == 48 and saved_dice(tab).is_empty()
  tab.click("Take back")
  expect controls(tab) == "Kit, Camel stall, Bid 12"
}

// The last move is Kit's own among friends, and a rival's for someone alone.
fn just_after_last_move(is_alone: Bool) -> BrowserTab {
  tab = open_table(if is_alone { skirmish_after(47) } else { skirmish_after(47, four_friends()) })
  if is_alone { wait(750ms) } else { tab.press("enter") }
  expect moves_made(tab) == 48
  tab
}

test "a press on Roll the dice does nothing at 0.7 seconds, and rolls all five at 0.9" {
  set_time_limit(120s)
  tab = just_after_last_move(each(false, true))
  (pressed_at, dice) = each((700ms, 0), (900ms, 5))
  wait(pressed_at)
  expect tab.is_enabled("Roll the dice") == (dice == 5)
  press_anyway(tab, :pointer, roll_button)
  wait(11s)
  expect saved_dice(tab).size == dice
}

test "a press that's held past the pause rolls nothing, and doesn't take the next with it" {
  set_time_limit(120s)
  (tab, way) = (just_after_last_move(each(false, true)), each(Way.pointer, Way.finger))
  wait(500ms)
  start_press(tab, way, roll_button)
  wait(700ms)
  end_press(tab, way)
  wait(1s)
  expect saved_dice(tab).is_empty()
  press_anyway(tab, way, roll_button)
  wait(1s)
  expect saved_dice(tab).size == 1
}

test "Take back keeps the focus as a rival makes the last move, and works in the pause or after" {
  tab = open_table(skirmish_after(46, amira_and_jo()))
  tab.click("Pass")
  tab.focus("Take back")
  wait(750ms)
  expect moves_made(tab) == 48
  wait(each(0s, 1s))
  tab.press("enter")
  wait(3s)
  expect saved_game(tab) == skirmish_after(46, amira_and_jo())
  expect tab.texts(css(".holder, .speaking")) == ["Jo", "Jo"]
}

// How a tab comes to offer the dice.
type Tab = mover | onlooker | reloaded | opened_since

test "in any seats and any tab, the dice are only rolled by a press 0.8 seconds after the last move" {
  set_time_limit(120s)
  seats = each(four_friends(), amira_and_jo(), seats_of(["You", "rival", "shrewd", "rival"]))
  (which, key) = (Tab.all[each(0..4)], each("enter", "space"))
  mover = open_table(skirmish_after(47, seats))
  var tab = if which == :onlooker { open_tab("/") } else { mover }
  if seats.is_person(:basim) { mover.press(key) } else { wait(750ms) }
  wait(100ms)
  if which == :reloaded { tab.reload() }
  if which == :opened_since { tab = open_tab("/") }
  for pause in [0ms, 300ms, 390ms] {
    wait(pause)
    expect tab.is_disabled("Roll the dice")
    tab.press(key)
  }

  wait(20ms)
  expect tab.is_enabled("Roll the dice")
  wait(1s)
  expect saved_dice(tab).is_empty()
  tab.press(key)
  wait(1s)
  expect saved_dice(tab).size == 1
}

test "a tab that has missed a take-back and the same move again doesn't roll just after that" {
  set_time_limit(120s)
  (asleep, awake) =
    (open_table(skirmish_after(48, four_friends())), open_tab("/", browser: "awake"))
  save_elsewhere(awake, skirmish_after(47, four_friends()))
  wait(1s)
  awake.press("p")
  for key in awake.stored_keys(:local) {
    asleep.store(:local, key, awake.stored(:local, key), is_heard: false)
  }

  (pressed_at, dice) = each((700ms, 0), (900ms, 1))
  wait(pressed_at)
  asleep.press("enter")
  wait(1s)
  expect saved_dice(asleep).size == dice
}

test "a press that goes down before the last move doesn't roll, on whichever button it began" {
  set_time_limit(120s)
  (way, button) = (Way.all[each(1..5)], each(bid_button, pass_button))
  tab = open_table(skirmish_after(47))
  start_press(tab, way, button)
  wait(2s)
  end_press(tab, way)
  wait(1s)
  expect moves_made(tab) == 48 and saved_dice(tab).is_empty()
}

test "no move or take-back in another tab takes the focus from Take back" {
  tabs = [open_table(skirmish_after(47, four_friends())), open_tab("/")]
  tabs[0].focus("Take back")
  for label in ["Pass", "Take back", "Bid 12"] {
    tabs[1].click(label)
    wait(1s)
    expect tabs[0].is_focused("Take back")
  }
}

test "a last move's saved time that's in the future, or can't be read, causes no pause" {
  tab = just_after_last_move(true)
  moved_at = json.decode<Moment>(tab.stored(:local, "last-move-at") else "")
  tab.reload()
  expect tab.is_disabled("Roll the dice")
  tab.store(:local, "last-move-at", each<Text>(json.encode(moved_at + 1h), "soon"))
  tab.reload()
  expect tab.is_enabled("Roll the dice")
  tab.click("Roll the dice")
  wait(11s)
  expect saved_dice(tab).size == 5
}
