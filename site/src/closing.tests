import test_tabs { css, role, wait }
import ./helpers { open_game, saved_game, skirmish_after, skirmish_closed }

with test_tabs

test "no closing turn is drawn until the dice are rolled, and then they come one at a time" {
  tab = open_game(skirmish_after(48))
  wait(5s)
  expect tab.has_text(css(".turn"), "Your leads would buy 1.1 stalls on average.")
  expect saved_game(tab).market.next_to_close() == 0
  tab.double_click("Roll the dice")
  wait(1s)
  expect saved_game(tab).market.next_to_close() == 1
  wait(10s)
  expect saved_game(tab).market.is_settled() and tab.is_visible("Next market")
}

test "a reload can't roll a die again, and the rest can still be rolled" {
  tab = open_game(skirmish_after(48))
  tab.click("Roll the dice")
  wait(3s)
  before = saved_game(tab).market.stalls.map(stall => stall.closed_at)
  expect before.count(die => die is not none) == 2
  tab.reload()
  tab.click("Roll the dice")
  wait(7s)
  market = saved_game(tab).market
  expect market.is_settled() and market.stalls.map(stall => stall.closed_at)[..2] == before[..2]
}

test "each sale is announced" {
  expect open_game(skirmish_closed([2])).texts(role(:status))
    == ["Fox closed on turn 2. You buy 1 jar for 4."]
  expect open_game(skirmish_closed([2, 4])).texts(role(:status))
    == ["Ibis closed on turn 4. Basim buys 2 silks for 9."]
  expect open_game(skirmish_closed([2, 4, 1])).texts(role(:status))
    == ["Camel closed on turn 1, before anyone had bid."]
}

test "the captions say who paid what, and the player is told how lucky they were" {
  tab = open_game(skirmish_closed([3, 3, 2, 3, 12]))
  expect tab.texts(css(".caption strong")) == ["Nadira", "Basim", "You", "Zuri", "Unsold"]
  expect tab.texts(css(".caption small")) == ["paid 6", "paid 2", "paid 11", "paid 3", "no leader"]
  expect tab.is_visible("You bought 1 stall for 11 coins. Your leads would buy 1.1 on average.")
}
