// Several people at one screen.
import json
import random
import test_tabs { BrowserTab, css, wait }
import ./helpers {
  Raise, amira_and_jo, controls, four_friends, game_after, line_up, moves_made, news, open_game,
  open_table, play_until, save_elsewhere, saved_game, seats_of, skirmish_after, take_turns,
}
import ./rules/game { Game }
import ./rules/goods { Good }

with test_tabs

fn note(tab: BrowserTab) -> Text { tab.texts(css(".note"))[0] }

test "four people each bid from their own purse" {
  tab = open_game(Game(1, four_friends()))
  line_up(tab, "Fox", 20)
  expect note(tab) == "With this bid, the dice could cost Amira up to 20 of their 30 coins."
  take_turns(tab, ["b", "p", "p", "p"])
  line_up(tab, "Fox", 21)
  take_turns(tab, ["b"])
  line_up(tab, "Ibis", 10)
  take_turns(tab, ["b", "p"])
  expect controls(tab) == "Amira, Fox stall, Bid 22"
  line_up(tab, "Ibis", 11)
  take_turns(tab, ["b"])
  expect moves_made(tab) == 7
    and note(tab)
      == "Too dear. If Fox closed on turn 1 and Ibis on turn 2, Amira would owe 31 and has only 30."
  take_turns(tab, ["p", "p"])
  line_up(tab, "Ibis", 11)
  take_turns(tab, ["b"])
  expect news(tab) == "Lee bids 11 at Ibis." and tab.is_visible("Turn 3 of 12")
}

test "each person has their own color, stall and price, until a new game starts them at Camel" {
  tab = open_game(Game(1, four_friends()))
  line_up(tab, "Fox", 5)
  expect (tab.attribute(css(".controls"), "style") else "").contains("#3fd6c0")
  take_turns(tab, ["p"])
  expect controls(tab) == "Jo, Camel stall, Bid 1"
  expect (tab.attribute(css(".controls"), "style") else "").contains("#c23445")
  line_up(tab, "Owl", 3)
  take_turns(tab, ["p", "p", "p"])
  expect controls(tab) == "Jo, Owl stall, Bid 3"
  take_turns(tab, ["p", "p", "p"])
  expect controls(tab) == "Amira, Fox stall, Bid 5"
  save_elsewhere(tab, Game(2, four_friends()))
  expect controls(tab) == "Amira, Camel stall, Bid 1"
}

test "the controls stay with the last person to have spoken" {
  tab = open_game(skirmish_after(47, amira_and_jo()))
  expect tab.texts(css(".holder")) == ["Jo"]
  expect note(tab) == "Jo has had their last word in this market."
}

test "the captions and the phone's row of goods follow the controls" {
  var game = Game(dealing([:spice, :spice]), amira_and_jo())
  play_until(edit game, 48, [Raise { turn: 1, trader: :you, stall: 0, coins: 1 }])
  for _ in 0..5 { game.close_next(12) }
  game.open_next_market(dealing([:spice]))
  play_until(edit game, 16, [Raise { turn: 2, trader: :nadira, stall: 0, coins: 1 }])
  tab = open_game(game)
  expect tab.texts(css("#caption-0 > *")) == ["Worth 21, a set!", "Amira led 0 of 12"]
  tab.resize(390, 800)
  expect tab.texts(css(".own-goods > span, .own-goods li")).join(" ") == "Amira has 2 0 0 0 0"
  tab.press("p")
  expect tab.texts(css(".own-goods > span, .own-goods li")).join(" ") == "Jo has 0 0 0 0 0"
  tab.resize(1280, 720)
  expect tab.texts(css("#caption-0 > *")) == ["Worth 6", "Jo led 3 of 12"]
}

// A seed by which Fox sells just these goods.
fn dealing(goods: [Good]) -> Int {
  var seed = 0
  while Game(seed).market.stalls[0].goods != goods { seed += 1 }
  seed
}

test "in any seats, a press moves just for the name on the controls, and time just for rivals" {
  set_time_limit(120s)
  seats = seats_of(["Amira", each("Jo", "rival"), each("Kit", "shrewd"), "Lee"])
  tab = open_table(skirmish_after(24, seats))
  var rng = random.new(1), held_for = 1m
  while saved_game(tab).market.speaker() is some(speaker) {
    (name, moves) = (tab.texts(css(".holder")), moves_made(tab))
    if rng.below(2) == 0 {
      can_move = name == [seats.name(speaker)] and held_for >= 800ms
      expect tab.is_enabled("Pass") == can_move
      tab.press("p")
      expect moves_made(tab) == moves + if can_move { 1 } else { 0 }
    } else {
      wait(200ms)
      held_for += 200ms
      expect moves_made(tab) == moves or not seats.is_person(speaker)
    }

    if tab.texts(css(".holder")) != name { held_for = 0s }
  }
}

test "every person gets their own figures, before and after the dice" {
  var game = Game(1, four_friends())
  play_until(edit game, 48, [
    Raise { turn: 1, trader: :you, stall: 0, coins: 20 },
    Raise { turn: 2, trader: :nadira, stall: 0, coins: 21 },
    Raise { turn: 2, trader: :basim, stall: 1, coins: 10 },
    Raise { turn: 3, trader: :zuri, stall: 1, coins: 11 },
  ])

  tab = open_game(game)
  expect tab.texts(css(".figures p")) == [
    "Amira's leads would buy 0.1 stalls on average.",
    "Jo's leads would buy 0.9 stalls on average.",
    "Kit's leads would buy 0.1 stalls on average.",
    "Lee's leads would buy 0.8 stalls on average.",
  ]

  for die in [1, 12] { game.close_next(die) }
  save_elsewhere(tab, game)
  tab.click("Roll the dice")
  wait(7s)
  expect tab.texts(css(".figures p")) == [
    "Amira bought 1 stall for 20 coins (0.1 stalls with average dice).",
    "Jo bought 0 stalls for 0 coins (0.9 stalls with average dice).",
    "Kit bought 0 stalls for 0 coins (0.1 stalls with average dice).",
    "Lee bought 1 stall for 11 coins (0.8 stalls with average dice).",
  ]

  tab.click("Next market")
  wait(2s)
  expect tab.texts(css(".purse span:first-child")) == [15, 35, 35, 24].map(coins => "{coins} coins")
}

test "a person's stall lasts into the next market, but their price starts over" {
  tab = open_table(game_after(47, [], four_friends()))
  line_up(tab, "Gecko", 5)
  expect controls(tab) == "Kit, Gecko stall, Bid 5"
  take_turns(tab, ["p"])
  tab.click("Roll the dice")
  wait(11s)
  tab.click("Next market")
  wait(3s)
  take_turns(tab, ["p", "p"])
  expect controls(tab) == "Kit, Gecko stall, Bid 1"
}

test "a reload forgets a person's stall and price" {
  tab = open_table(Game(1, four_friends()))
  line_up(tab, "Fox", 5)
  expect controls(tab) == "Amira, Fox stall, Bid 5"
  tab.reload()
  expect controls(tab) == "Amira, Camel stall, Bid 1"
}
