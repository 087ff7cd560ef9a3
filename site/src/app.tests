import test_tabs { BrowserTab, css, open_tab, wait }
import ./helpers { moves_made, open_game, open_new_game, open_table, saved_game, skirmish_after }

with test_tabs

test "the title leads to the first market, under a blue morning sky, and isn't shown again" {
  tab = open_tab("/")
  expect tab.is_visible("Enter the market") and not tab.is_visible(css(".controls"))
  tab.press("enter")
  tab.reload()
  wait(100ms)
  expect tab.texts(css(".where")) == ["The Dawn Market 1 of 3"]
  sky = tab.color_at(css("canvas"), 2.0, 2.0)
  expect sky.b > sky.r
}

test "a new game is asked about first, and stops the dice that were rolling" {
  tab = open_game(skirmish_after(48))
  tab.click("New game")
  tab.click("Start the game")
  tab.click("Keep playing")
  wait(2s)
  tab.click("Roll the dice")
  tab.click("New game")
  tab.click("Start the game")
  tab.click("Start a new game")
  wait(1s)
  expect saved_game(tab).market.next_to_close() == 0
  wait(5s)
  expect tab.is_visible("Turn 1 of 12") and moves_made(tab) == 0
}

test "the help gives the game's own numbers, and Escape closes it" {
  tab = open_new_game()
  tab.click("How to play")
  expect tab.has_text(css(".help"), "You start with 30 coins, and get 5 more at each new market.")
  expect tab.has_text(css(".help"), "Each other is a person, a rival or a shrewd rival")
  expect tab.has_text(css(".help"), "anyone may press Take back")
  tab.press("escape")
  expect not tab.is_visible(css(".help"))
}

test "the sound can be turned on, stays on, and plays through the end of a market" {
  set_time_limit(120s)
  tab = open_game(skirmish_after(45), frame_rate: 2)
  expect tab.attribute("Sound", "aria-pressed") == "false"
  tab.click("Sound")
  tab.reload()
  expect tab.attribute("Sound", "aria-pressed") == "true"
  tab.click("Bid 12")
  wait(3s)
  tab.click("Roll the dice")
  wait(11s)
  expect tab.is_visible("Next market")
}

test "README.md's first market runs as it's shown, whatever the deal" {
  set_time_limit(120s)
  deal = each(0..4)
  tab = if deal == 0 { open_new_game() } else { open_table(Game(deal)) }
  tab.set_frame_rate(1)
  tab.key_down("up")
  for _ in 0..40 { tab.key_repeat("up") }
  tab.key_up("up")
  tab.click("Bid 30")
  wait(6s)
  expect tab.is_disabled("Bid 31")
  expect tab.is_visible("Too dear. If Camel closed on turn 2, you'd owe 31 and have only 30.")
  for _ in 2..=12 {
    tab.click("Pass")
    wait(6s)
  }

  expect tab.texts(css("#caption-2 small")) == ["You led 12 of 12"]
  tab.click("Roll the dice")
  wait(11s)
  expect tab.texts(css("#caption-2 > *")) == ["You", "paid 30"]
  goods = saved_game(tab).market.stalls[2].goods
  tab.click("Next market")
  wait(2s)
  expect tab.texts(css(".where")) == ["The Dusk Market 2 of 3"]
  expect tab.texts(css(".purse span"))[0] == "5 coins" and saved_game(tab).goods(:you) == goods
}

fn play_market(tab: BrowserTab) {
  for turn in 1..=12 {
    expect tab.is_visible("Turn {turn} of 12")
    tab.click("{["Fox", "Ibis", "Camel", "Owl", "Gecko"][turn % 5]} stall")
    tab.click(if tab.is_visible(css(".refused")) { "Pass" } else { css("#bid") })
    wait(6s)
  }

  tab.click("Roll the dice")
  wait(11s)
}

test "a whole game can be played to its standings, and then another begun" {
  set_time_limit(120s)
  tab = open_new_game()
  tab.set_frame_rate(1)
  for next in ["Next market", "Next market", "Count the fortunes"] {
    play_market(tab)
    tab.click(next)
    wait(3s)
  }

  fortune = saved_game(tab).fortune(:you)
  expect tab.count(css("tbody tr")) == 4
    and tab.is_visible("Your best fortune so far is {fortune}.")
  tab.click("Play again")
  tab.click("Start the game")
  wait(2s)
  expect tab.texts(css(".where")) == ["The Dawn Market 1 of 3"]
  expect tab.texts(css(".fortune strong")) == ["30", "30", "30", "30"]
}

test "random clicks, keys and reloads break nothing" {
  set_time_limit(120s)
  tab = open_game(skirmish_after(each(0, 44, 48)), frame_rate: 2)
  tab.run_random_steps(25)
}
