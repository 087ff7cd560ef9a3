import test_tabs { css }
import ./helpers { amira_and_jo, open_game, skirmish_after, skirmish_won }

with test_tabs

test "the cards show each trader's latest move, and what the dice could cost them" {
  tab = open_game(skirmish_after(16))
  expect tab.texts(css(".latest"))
    == ["Bid 8 at Ibis", "Passed on turn 4", "Bid 9 at Ibis", "Passed on turn 4"]
  expect tab.texts(css(".purse span:first-child")) == List.filled(4, "30 coins")
  expect tab.texts(css(".purse span:last-child")) == [15, 6, 9, 3].map(coins => "{coins} at stake")
  expect tab.attribute(css(".trader:first-child .gauge div"), "style") == "width: 50%;"
}

test "after the dice, the cards show what each trader bought and has left" {
  tab = open_game(skirmish_won())
  expect tab.texts(css(".purse span:first-child")) == [15, 30, 28, 30].map(coins => "{coins} coins")
  expect tab.texts(css(".purse span:last-child")) == List.filled(4, "0 at stake")
  expect tab.texts(css(".holdings li")).join("") == "20011" + "00000" + "02000" + "00000"
  expect tab.texts(css(".fortune strong")) == ["39", "30", "40", "30"]
}

test "the cards have people's names, and say who is shrewd" {
  expect open_game(skirmish_after(0, amira_and_jo())).texts(css(".trader h2"))
    == ["Amira the newcomer", "Jo the newcomer", "Basim the patient", "Zuri the shrewd"]
}

test "the prices of goods and sets are listed" {
  tab = open_game(skirmish_after(0))
  expect tab.texts(css(".prices dd")) == ["6", "+15", "+20"]
}

expect sets_text([:jar, :jar]) == "No sets"
expect sets_text([:jar, :jar, :jar]) == "1 matched set"
expect sets_text([:jar, :jar, :jar, :silk, :gem, :lamp, :spice]) == "1 matched set, 1 mixed set"
