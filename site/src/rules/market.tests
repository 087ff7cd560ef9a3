import ./traders { speaking_order }

fn small_market() -> Market {
  Market([[:spice], [:silk, :silk], [:lamp], [:jar], [:gem, :jar]], [20, 20, 20, 20])
}

// Plays a whole turn, in which whoever isn't listed passes.
fn play_turn(edit market: Market, moves: [(Trader, Move)]) {
  for trader in speaking_order(market.turn()) {
    market.play(trader, moves.first_where(move => move.0 == trader)?.1 else :pass)
  }
}

fn pass_to_the_end(edit market: Market) {
  while market.speaker() is some(trader) { market.play(trader, :pass) }
}

test "the first to speak moves along each turn, and the bidding ends after twelve" {
  var market = small_market(), speakers = List<Trader>()
  while market.speaker() is some(trader) {
    speakers.push(trader)
    market.play(trader, :pass)
  }

  expect speakers.size == 48
  expect speakers[..8] == [:you, :nadira, :basim, :zuri, :nadira, :basim, :zuri, :you]
  expect market.play(:you, :pass) fails Refusal.out_of_turn
}

test "a trader raises on just one stall in a turn" {
  var market = small_market()
  market.play(:you, :raise(0, 2))
  expect market.play(:you, :raise(1, 2)) fails Refusal.out_of_turn
}

test "a bid has to beat the one before it" {
  var market = small_market()
  expect market.play(:you, :raise(0, 0)) fails Refusal.too_low
  market.play(:you, :raise(0, 4))
  expect market.play(:nadira, :raise(0, 4)) fails Refusal.too_low
  market.play(:nadira, :raise(0, 5))
}

test "a lead that was lost still ties up its coins" {
  var market = small_market()
  play_turn(edit market, [(:you, :raise(0, 12))])
  play_turn(edit market, [(:zuri, :raise(0, 13))])
  market.play(:basim, :pass)
  market.play(:zuri, :pass)
  expect market.play(:you, :raise(1, 9)) fails Refusal.too_dear
  expect market.refusal(:you, :raise(1, 8)) is none
  expect market.refusal(:you, :raise(0, 20)) is none
  expect market.refusal(:you, :raise(0, 21)) == Refusal.too_dear
}

test "a bid that's beaten within its own turn ties up nothing" {
  var market = small_market()
  play_turn(edit market, [(:you, :raise(0, 12)), (:zuri, :raise(0, 13))])
  expect market.at_stake(:you) == 0 and market.at_stake(:zuri) == 13
}

test "a die does nothing until the bidding is over" {
  var market = small_market()
  market.close_next(3)
  expect market == small_market()
}

test "each stall closes by its own die, and only its leader then pays" {
  var market = small_market()
  play_turn(edit market, [(:you, :raise(0, 2)), (:basim, :raise(1, 5))])
  play_turn(edit market, [(:you, :raise(1, 7)), (:zuri, :raise(0, 3))])
  play_turn(edit market, [(:you, :raise(4, 6)), (:zuri, :raise(2, 1))])
  pass_to_the_end(edit market)
  for die in [1, 1, 2, 12, 3] {
    expect not market.is_settled()
    market.close_next(die)
  }

  expect market.is_settled() and market.next_to_close() is none
  expect Trader.all.map(trader => market.coins_left(trader)) == [12, 20, 15, 20]
  expect market.bought_by(:you) == [:spice, :gem, :jar]
  expect market.bought_by(:basim) == [:silk, :silk]
  expect market.bought_by(:zuri).is_empty()
}
