import ../helpers { amira_and_jo, seats_of }

// The buyer bids at every stall in order, one each turn, and every die shows 12.
fn buy_everything(edit game: Game, buyer: Trader, coins: Int) {
  while game.market.speaker() is some(trader) {
    at = game.market.turn() - 1
    game.play(trader, if trader == buyer and at < 5 { :raise(at, coins) } else { :pass })
  }

  for _ in 0..5 { game.close_next(12) }
}

test "every market has two of each good, in stalls of one to three" (seed: Int) {
  wares = deal(seed)
  expect wares.map(goods => goods.size).sorted() == [1, 2, 2, 2, 3]
  for kind in Good.all {
    expect wares.sum(goods => goods.count(good => good == kind)) == 2
  }
}

expect deal(1) != deal(2)

test "the next market doesn't open until this one is settled" {
  var game = Game(1)
  game.open_next_market(2)
  expect game == Game(1)
}

test "coins and goods carry over three markets, and the largest fortune wins" {
  var game = Game(1)
  buy_everything(edit game, :you, 3)
  game.open_next_market(2)
  expect Trader.all.map(trader => game.market.purse(trader)) == [20, 35, 35, 35]

  buy_everything(edit game, :zuri, 6)
  game.open_next_market(3)
  expect not game.is_over()
  buy_everything(edit game, :you, 1)
  expect game.is_over()

  // You have 20 goods, five matched sets, four mixed sets and 20 coins. Zuri has 10 goods, two
  // mixed sets and 10 coins.
  expect Trader.all.map(trader => game.fortune(trader))
    == [120 + 75 + 80 + 20, 40, 40, 60 + 40 + 10]
  expect Trader.all.map(trader => game.place(trader)) == [1, 3, 3, 2]

  game.open_next_market(4)
  expect game.is_over() and game.market_number() == 3
}

// You bought every stall of the first market for 3, so the second opens with [20,35,35,35].
fn second_market() -> Game {
  var game = Game(1)
  buy_everything(edit game, :you, 3)
  game.open_next_market(2)
  game
}

// Whether the game's save can still be read once every `before` in it has become `after`.
fn survives_edit(game: Game, before: Str, after: Str) -> Bool {
  text = json.encode(game)
  if json.try_decode<Game>(text) != game { panic("the true save isn't read") }
  if not text.contains(before) { panic("the save has no {before}") }
  json.try_decode<Game>(text.replace(before, after)) is not none
}

test "a save isn't read unless everyone began with 30 coins" {
  purses = each("[31,30,30,30]", "[30,30,30,29]", "[999,30,30,30]")
  expect not survives_edit(Game(1), "[30,30,30,30]", purses)
}

test "a save isn't read unless each purse is what the market before left, plus 5" {
  purses = each("[500,35,35,35]", "[21,35,35,35]", "[20,35,35,34]", "[35,20,35,35]")
  expect not survives_edit(second_market(), "[20,35,35,35]", purses)
  expect not survives_edit(second_market(), `"coins":3`, `"coins":2`)
}

test "the third market's purses are checked against the second's" {
  var game = second_market()
  buy_everything(edit game, :zuri, 6)
  game.open_next_market(3)
  expect not survives_edit(game, "[25,40,40,10]", "[25,40,40,40]")
  expect not survives_edit(game, `"coins":6`, `"coins":5`)
}

test "a save isn't read if an earlier market has a stall that never closed" {
  // Nobody bids, so the purses are right with or without the last die.
  var game = Game(1)
  while game.market.speaker() is some(trader) { game.play(trader, :pass) }
  for die in [1, 1, 1, 1, 7] { game.close_next(die) }
  game.open_next_market(2)
  expect survives_edit(game, `"closed_at":7`, `"closed_at":8`)
  expect not survives_edit(game, `,"closed_at":7`, "")
}

test "a save isn't read if a market, past or present, doesn't have the goods of a deal" {
  game = each(Game(1), second_market())
  expect not survives_edit(game, `["silk","silk"]`, `["gem","silk"]`)
  expect not survives_edit(game, `["spice","spice","gem"]`, `["spice","spice"]`)
}

test "a save isn't read if a stall has nothing to sell" {
  expect not survives_edit(
    Game(1),
    `["jar"],"bids":[]},{"goods":["silk","silk"]`,
    `[],"bids":[]},{"goods":["jar","silk","silk"]`,
  )
}

test "a save isn't read if a stall's bids are out of speaking order, or two are from one move" {
  var game = Game(1)
  game.play(:you, :pass)
  game.play(:nadira, :raise(0, 1))
  game.play(:basim, :raise(0, 2))
  game.play(:zuri, :pass)
  expect survives_edit(game, "basim", "zuri")
  expect not survives_edit(game, "basim", each("you", "nadira"))
}

test "a save isn't read if a stall has closed during the bidding, or before the one on its left" {
  var game = Game(1)
  expect not survives_edit(game, `["jar"]`, `["jar"],"closed_at":3`)
  while game.market.speaker() is some(trader) { game.play(trader, :pass) }
  expect survives_edit(game, `["jar"]`, `["jar"],"closed_at":3`)
  expect not survives_edit(game, `["silk","silk"]`, `["silk","silk"],"closed_at":3`)
}

test "a save isn't read if its seats would have been refused" {
  game = Game(1, amira_and_jo())
  expect survives_edit(game, "Jo", "Pablo")
  expect not survives_edit(game, "Jo", each("", "Wilhelmina", "basim", "YOU"))
  expect not survives_edit(game, `["person",`, `["rival",`)
}

test "a take-back can't uncover a bid that was too dear, in a save that was edited" {
  var game = Game(1, amira_and_jo())
  game.play(:you, :raise(0, 20))
  for trader in [Trader.nadira, :basim, :zuri, :nadira, :basim, :zuri, :you, :basim, :zuri] {
    game.play(trader, :pass)
  }

  game.play(:you, :raise(1, 7))
  game.play(:nadira, :raise(1, 12))
  coins = each(10, 11)
  edited = json.decode<Game>(json.encode(game).replace(`"coins":7`, `"coins":` + "{coins}"))
  expect edited.can_take_back() == (coins == 10)
}

test "in any seats, the controls are with the next person to speak, and then stay with the last" {
  seats = seats_of(["Amira", each("Jo", "rival"), each("Kit", "shrewd"), each("Lee", "rival")])
  var game = Game(1, seats), last = Trader.you, holders_since = List<Trader>()
  while game.market.speaker() is some(speaker) {
    holders_since.push(game.holder())
    if seats.is_person(speaker) {
      expect holders_since.all(holder => holder == speaker)
      holders_since.clear()
      last = speaker
    }

    game.play(speaker, :pass)
  }

  expect holders_since.all(holder => holder == last) and game.holder() == last
}

test "a new game with the same seats and deal is another game, but looks like a take-back" {
  var game = Game(1, amira_and_jo())
  fresh = game
  game.play(:you, :pass)
  (played, seed) = (game, each(1, 2))
  game.apply(:new_game(seed, amira_and_jo()))
  expect not game.is_same_game(played) and not game.has_bids_of(fresh)
  expect game.has_lost_move_of(played) == (seed == 1)
}
