// The pause between a market's last move and its dice.
import test_tabs { BrowserTab, css, wait }
import ./helpers {
  Way, amira_and_jo, click_anyway, controls, dice_landed, end_press, four_friends, moves_made,
  open_table, roll_button, saved_game, skirmish_after, start_press,
}

with test_tabs

test "a second Enter on the market's last bid doesn't roll, so the bid can be taken back" {
  tab = open_table(skirmish_after(47, four_friends()))
  tab.press("enter")
  wait(150ms)
  tab.press("enter")
  wait(3s)
  expect moves_made(tab) == 48 and dice_landed(tab) == 0
  tab.click("Take back")
  expect controls(tab) == "Kit, Camel stall, Bid 12"
}

// The last move is Kit's own among friends, and a rival's for someone alone.
fn just_after_last_move(is_alone: Bool) -> BrowserTab {
  tab = open_table(if is_alone { skirmish_after(47) } else { skirmish_after(47, four_friends()) })
  if is_alone { wait(750ms) } else { tab.press("enter") }
  expect moves_made(tab) == 48
  tab
}

test "a press on Roll the dice does nothing at 0.7 seconds, and rolls all five at 0.9" {
  set_time_limit(120s)
  tab = just_after_last_move(each(false, true))
  (pressed_at, dice) = each((700ms, 0), (900ms, 5))
  wait(pressed_at)
  expect tab.is_enabled("Roll the dice") == (dice == 5)
  click_anyway(tab, roll_button)
  wait(11s)
  expect dice_landed(tab) == dice
}

test "a press that's held past the pause rolls nothing, and doesn't take the next with it" {
  set_time_limit(120s)
  (tab, way) = (just_after_last_move(each(false, true)), each(Way.pointer, Way.finger))
  wait(500ms)
  start_press(tab, way, roll_button)
  wait(700ms)
  end_press(tab, way)
  wait(1s)
  expect dice_landed(tab) == 0
  start_press(tab, way, roll_button)
  end_press(tab, way)
  wait(1s)
  expect dice_landed(tab) == 1
}

test "Take back keeps the focus as a rival makes the last move, and works in the pause or after" {
  tab = open_table(skirmish_after(46, amira_and_jo()))
  tab.click("Pass")
  tab.focus("Take back")
  wait(750ms)
  expect moves_made(tab) == 48
  wait(each(0s, 1s))
  tab.press("enter")
  wait(3s)
  expect saved_game(tab) == skirmish_after(46, amira_and_jo())
  expect tab.texts(css(".holder, .speaking")) == ["Jo", "Jo"]
}
