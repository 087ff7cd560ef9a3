// The buyer bids at every stall in order, one each turn, and every die shows 12.
fn buy_everything(edit game: Game, buyer: Trader, coins: Int) {
  while game.market.speaker() is some(trader) {
    at = game.market.turn() - 1
    game.play(trader, if trader == buyer and at < 5 { :raise(at, coins) } else { :pass })
  }

  for _ in 0..5 { game.close_next(12) }
}

test "every market has two of each good, in stalls of one to three" (seed: Int) {
  wares = deal(seed)
  expect wares.map(goods => goods.size).sorted() == [1, 2, 2, 2, 3]
  for kind in Good.all {
    expect wares.sum(goods => goods.count(good => good == kind)) == 2
  }
}

expect deal(1) != deal(2)

test "the next market doesn't open until this one is settled" {
  var game = Game(1)
  game.open_next_market(2)
  expect game == Game(1)
}

test "coins and goods carry over three markets, and the largest fortune wins" {
  var game = Game(1)
  buy_everything(edit game, :you, 3)
  game.open_next_market(2)
  expect Trader.all.map(trader => game.market.purse(trader)) == [20, 35, 35, 35]

  buy_everything(edit game, :zuri, 6)
  game.open_next_market(3)
  expect not game.is_over()
  buy_everything(edit game, :you, 1)
  expect game.is_over()

  // You have 20 goods, five matched sets, four mixed sets and 20 coins. Zuri has 10 goods, two
  // mixed sets and 10 coins.
  expect Trader.all.map(trader => game.fortune(trader))
    == [120 + 75 + 80 + 20, 40, 40, 60 + 40 + 10]
  expect Trader.all.map(trader => game.place(trader)) == [1, 3, 3, 2]

  game.open_next_market(4)
  expect game.is_over() and game.market_number() == 3
}
