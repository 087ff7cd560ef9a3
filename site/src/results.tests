import test_tabs { css, wait }
import ./helpers {
  Raise, before_last_die, open_game, open_table, saved_game, seats_of, skirmish_won, three_markets,
}
import ./rules/seats { Seats }

with test_tabs

test "the standings add up goods, sets and coins, with the richest first" {
  // In each market, you buy two silks for 10, Zuri a jar for 1, and Basim two spices and a gem
  // for 7.
  tab = open_game(three_markets([
    Raise { turn: 1, trader: :you, stall: 1, coins: 10 },
    Raise { turn: 1, trader: :zuri, stall: 0, coins: 1 },
    Raise { turn: 1, trader: :basim, stall: 2, coins: 7 },
  ]))

  tab.click("Count the fortunes")
  wait(2s)
  expect tab.texts(css(".results h2")) == ["Basim rides home richest"]
  expect tab.texts(css("td")).chunks(5).map(row => row.join(" "))
    == ["1. Basim 54 45 19 118", "2. You 36 30 10 76", "3. Zuri 18 15 37 70", "4. Nadira 0 0 40 40"]
}

test "equal fortunes share the win" {
  game = three_markets([
    Raise { turn: 1, trader: :you, stall: 3, coins: 2 },
    Raise { turn: 1, trader: :zuri, stall: 4, coins: 2 },
  ])

  expect verdict_text(game) == "You and Zuri share the win"
  expect standings(game).map(row => row.place) == [1, 1, 3, 3]
}

test "the next market opens once, with what everyone had left and 5 coins more" {
  tab = open_game(skirmish_won())
  expect tab.is_visible("The Dusk Market is next, with 5 more coins each")
  tab.double_click("Next market")
  wait(5s)
  expect tab.texts(css(".where")) == ["The Dusk Market 2 of 3"] and tab.is_visible("Turn 1 of 12")
  expect tab.texts(css(".purse span:first-child")) == [20, 35, 33, 35].map(coins => "{coins} coins")
  expect saved_game(tab).goods(:you) == [:jar, :spice, :spice, :gem]
}

test "a double click on the way to the standings doesn't throw them away" {
  tab = open_game(three_markets([]))
  tab.double_click("Count the fortunes")
  wait(5s)
  expect tab.is_visible("Play again") and saved_game(tab).is_over()
}

test "a poorer game doesn't replace the best fortune" {
  // A player who never bids ends with 40.
  (before, after) = each((39, 40), (41, 41))
  tab = open_game(before_last_die([], Seats()))
  tab.store(:local, "best-fortune", "{before}")
  tab.click("Roll the dice")
  wait(3s)
  tab.click("Count the fortunes")
  expect tab.is_visible("Your best fortune so far is {after}.")
}

test "the verdict shows once" {
  tab = open_game(three_markets([Raise { turn: 1, trader: :you, stall: 2, coins: 1 }]))
  tab.click("Count the fortunes")
  wait(2s)
  expect tab.screen().split_text("You ride home richest").list().size == 2
}

test "a game of several people neither sets the best fortune nor shows it" {
  // Amira buys two spices and a gem for 5 in each market, and ends with 124.
  seats = seats_of(["Amira", "Jo", "rival", "rival"])
  tab = open_game(before_last_die([Raise { turn: 1, trader: :you, stall: 2, coins: 5 }], seats))
  tab.store(:local, "best-fortune", "81")
  tab.click("Roll the dice")
  wait(3s)
  tab.click("Count the fortunes")
  wait(2s)
  expect tab.texts(css("td"))[..6] == ["1. Amira", "54", "45", "25", "124", "2. Jo"]
  expect tab.screen().split_text("Amira rides home richest").list().size == 2
  expect not tab.screen().contains("best fortune") and tab.stored(:local, "best-fortune") == "81"
}

test "if nobody bids, all four share the win, and a reload goes back to before the count" {
  tab = open_table(three_markets([]))
  tab.click("Count the fortunes")
  wait(2s)
  expect tab.texts(css(".results h2")) == ["You, Nadira, Basim and Zuri share the win"]
  expect tab.texts(css("td")).chunks(5).map(row => row.join(" "))
    == ["You", "Nadira", "Basim", "Zuri"].map(name => "1. {name} 0 0 40 40")
  tab.reload()
  expect not tab.is_visible(css(".results")) and tab.is_enabled("Count the fortunes")
}

test "a game that ends behind the question about leaving it still sets the best fortune" {
  tab = open_table(before_last_die([], Seats()))
  expect tab.stored(:local, "best-fortune") is none
  for label in ["Roll the dice", "New game", "Start the game"] { tab.click(label) }
  expect not saved_game(tab).is_over()
  wait(5s)
  expect saved_game(tab).is_over() and tab.is_visible("Leave this game?")
  tab.click("Start a new game")
  wait(3s)
  expect tab.texts(css(".where")) == ["The Dawn Market 1 of 3"] and tab.is_visible("Turn 1 of 12")
  expect tab.stored(:local, "best-fortune") == "40"
}
