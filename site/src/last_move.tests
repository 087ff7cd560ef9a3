// The pause between a market's last move and its dice.
import json
import test_tabs { BrowserTab, css, open_tab, wait }
import ./helpers {
  Way, amira_and_jo, bid_button, controls, end_press, four_friends, moves_made, open_table,
  pass_button, press_anyway, roll_button, saved_dice, saved_game, skirmish_after, start_press,
}

with test_tabs

test "a second Enter on the market's last bid doesn't roll, so the bid can be taken back" {
  tab = open_table(skirmish_after(47, four_friends()))
  tab.press("enter")
  wait(150ms)
  tab.press("enter")
  wait(3s)
  expect moves_made(tab) == 48 and saved_dice(tab).is_empty()
  tab.click("Take back")
  expect controls(tab) == "Kit, Camel stall, Bid 12"
}

// The last move is Kit's own among friends, and a rival's for someone alone.
fn just_after_last_move(is_alone: Bool) -> BrowserTab {
  tab = open_table(if is_alone { skirmish_after(47) } else { skirmish_after(47, four_friends()) })
  if is_alone { wait(750ms) } else { tab.press("enter") }
  expect moves_made(tab) == 48
  tab
}

test "a press on Roll the dice does nothing at 0.7 seconds, and rolls all five at 0.9" {
  set_time_limit(120s)
  tab = just_after_last_move(each(false, true))
  (pressed_at, dice) = each((700ms, 0), (900ms, 5))
  wait(pressed_at)
  expect tab.is_enabled("Roll the dice") == (dice == 5)
  press_anyway(tab, :pointer, roll_button)
  wait(11s)
  expect saved_dice(tab).size == dice
}

test "a press that's held past the pause rolls nothing, and doesn't take the next with it" {
  set_time_limit(120s)
  (tab, way) = (just_after_last_move(each(false, true)), each(Way.pointer, Way.finger))
  wait(500ms)
  start_press(tab, way, roll_button)
  wait(700ms)
  end_press(tab, way)
  wait(1s)
  expect saved_dice(tab).is_empty()
  press_anyway(tab, way, roll_button)
  wait(1s)
  expect saved_dice(tab).size == 1
}

test "Take back keeps the focus as a rival makes the last move, and works in the pause or after" {
  tab = open_table(skirmish_after(46, amira_and_jo()))
  tab.click("Pass")
  tab.focus("Take back")
  wait(750ms)
  expect moves_made(tab) == 48
  wait(each(0s, 1s))
  tab.press("enter")
  wait(3s)
  expect saved_game(tab) == skirmish_after(46, amira_and_jo())
  expect tab.texts(css(".holder, .speaking")) == ["Jo", "Jo"]
}

test "a press that goes down before the last move doesn't roll, on whichever button it began" {
  set_time_limit(120s)
  (way, button) = (Way.all[each(1..5)], each(bid_button, pass_button))
  tab = open_table(skirmish_after(47))
  start_press(tab, way, button)
  wait(2s)
  end_press(tab, way)
  wait(1s)
  expect moves_made(tab) == 48 and saved_dice(tab).is_empty()
}

test "a last move's saved time that's in the future, or can't be read, causes no pause" {
  tab = just_after_last_move(true)
  moved_at = json.decode<Moment>(tab.stored(:local, "last-move-at") else "")
  tab.reload()
  expect tab.is_disabled("Roll the dice")
  tab.store(:local, "last-move-at", each<Text>(json.encode(moved_at + 1h), "soon"))
  tab.reload()
  expect tab.is_enabled("Roll the dice")
  tab.click("Roll the dice")
  wait(11s)
  expect saved_dice(tab).size == 5
}
