import test_tabs { css, role, wait }
import ./rules/game { Game }
import ./helpers {
  Raise, amira_and_jo, open_game, open_table, play_until, save_elsewhere, saved_dice, saved_game,
  skirmish_after, skirmish_closed, skirmish_won,
}

with test_tabs

test "no closing turn is drawn until the dice are rolled, and then they come one at a time" {
  tab = open_game(skirmish_after(48))
  wait(5s)
  expect tab.has_text(css(".turn"), "Your leads would buy 1.1 stalls on average.")
  expect saved_game(tab).market.next_to_close() == 0
  tab.double_click("Roll the dice")
  wait(1s)
  expect saved_game(tab).market.next_to_close() == 1
  wait(10s)
  expect saved_game(tab).market.is_settled() and tab.is_visible("Next market")
}

test "each stall has its own die, and the same save doesn't lead to the same dice" {
  tab = open_table(skirmish_after(48))
  var rounds = List<List<Int>>()
  for _ in 0..4 {
    save_elsewhere(tab, skirmish_after(48))
    tab.reload()
    tab.click("Roll the dice")
    wait(11s)
    rounds.push(saved_dice(tab))
  }

  // Two fair dice would match in all four rounds once in 20,736 tries.
  for at in 0..5 {
    expect rounds.any(dice => dice[at] != rounds[0][at])
    for earlier in 0..at { expect rounds.any(dice => dice[at] != dice[earlier]) }
  }
}

test "the dice that are saved favor neither the player nor a rival" {
  set_time_limit(120s)

  // At every stall, the player leads for six turns and then Nadira takes over.
  var raises = List<Raise>(), even = Game(1), faces = List<Int>(), bought = 0
  for stall in 0..5 {
    raises.push(Raise { turn: stall + 1, trader: :you, stall, coins: 1 })
    raises.push(Raise { turn: stall + 7, trader: :nadira, stall, coins: 2 })
  }

  play_until(edit even, 48, raises)
  tab = open_table(even)
  for _ in 0..60 {
    save_elsewhere(tab, even)
    tab.click("Roll the dice")
    wait(11s)
    faces.extend(saved_dice(tab))
    bought += saved_game(tab).market.stalls_bought(:you)
  }

  // Fair dice would stray outside these limits about once in 900 tries.
  expect faces.size == 300 and 120 <= bought <= 180
  for face in 1..=12 { expect 8 <= faces.count(rolled => rolled == face) <= 45 }
}

test "no die is saved while it tumbles, and each is saved and announced as it lands" {
  tab = open_game(skirmish_after(48))
  tab.click("Roll the dice")
  for at, name in ["Fox", "Ibis", "Camel", "Owl", "Gecko"] {
    wait(700ms)
    expect saved_dice(tab).size == at
    wait(200ms)
    dice = saved_dice(tab)
    expect dice.size == at + 1
    expect tab.texts(role(:status))[0]
      .replace(",", ".")
      .starts_with("{name} closed on turn {dice[at]}.")
    wait(1200ms)
  }
}

test "a reload can't roll a die again, and the rest can still be rolled" {
  tab = open_game(skirmish_after(48))
  tab.click("Roll the dice")
  wait(3s)
  before = saved_game(tab).market.stalls.map(stall => stall.closed_at)
  expect before.count(die => die is not none) == 2
  tab.reload()
  tab.click("Roll the dice")
  wait(7s)
  market = saved_game(tab).market
  expect market.is_settled() and market.stalls.map(stall => stall.closed_at)[..2] == before[..2]
}

test "each sale is announced" {
  expect open_game(skirmish_closed([2])).texts(role(:status))
    == ["Fox closed on turn 2. You buy 1 jar for 4."]
  expect open_game(skirmish_closed([2, 4])).texts(role(:status))
    == ["Ibis closed on turn 4. Basim buys 2 silks for 9."]
  expect open_game(skirmish_closed([2, 4, 1])).texts(role(:status))
    == ["Camel closed on turn 1, before anyone had bid."]
}

test "the captions say who paid what, and the player is told how lucky they were" {
  tab = open_game(skirmish_closed([3, 3, 2, 3, 12]))
  expect tab.texts(css(".caption strong")) == ["Nadira", "Basim", "You", "Zuri", "Unsold"]
  expect tab.texts(css(".caption small")) == ["paid 6", "paid 2", "paid 11", "paid 3", "no leader"]
  expect tab.is_visible(
    "You bought 1 stall for 11 coins. With average dice, you'd have bought 1.1."
  )
}

test "after the dice, the player's luck is told in the past tense" {
  tab = open_game(skirmish_won())
  expect tab.is_visible(
    "You bought 2 stalls for 15 coins. With average dice, you'd have bought 1.1."
  )
}

test "several people's purchases go by their names" {
  tab = open_game(skirmish_closed([3, 3, 2], amira_and_jo()))
  expect tab.texts(css(".caption strong"))[..3] == ["Jo", "Basim", "Amira"]
  expect tab.texts(role(:status))
    == ["Camel closed on turn 2. Amira buys 2 spices and 1 gem for 11."]
}
