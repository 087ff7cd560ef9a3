type Strategy = passes | nibbles | like_a_rival

// A nibbler always raises by one coin, wherever that leaves the most profit.
fn nibble(game: Game) -> Move {
  var best = Move.pass, best_profit = 0
  for at in 0..stall_count {
    stall = game.market.stalls[at]
    coins = stall.top_price() + 1
    profit = added_worth(game.goods(:you), stall.goods) - coins
    if stall.bids.last()?.trader == Trader.you or coins > game.market.bid_limit(:you, at) {
      continue
    }

    if profit > best_profit { (best, best_profit) = (:raise(at, coins), profit) }
  }

  best
}

fn play_out(seed: Int, strategy: Strategy) -> Game {
  var rng = random.new(seed), game = Game(rng.below(1_000_000))
  while not game.is_over() {
    game.open_next_market(rng.below(1_000_000))
    while game.market.speaker() is some(trader) {
      move = match strategy {
        :passes if trader == :you => Move.pass
        :nibbles if trader == :you => nibble(game)
        else => choose_move(game, trader, rng.below(1_000_000))
      }

      game.play(trader, move)
    }

    for _ in 0..stall_count { game.close_next(1 + rng.below(12)) }
  }

  game
}

fn wins(strategy: Strategy, games: Int) -> List<Int> {
  played = List.filled_by(games, seed => play_out(seed, strategy))
  Trader.all.map(trader => played.count(game => game.place(trader) == 1))
}

test "whole games are played without a refused bid, and no good is sold twice" {
  for seed in 0..20 {
    game = play_out(seed, :like_a_rival)
    for kind in Good.all {
      expect Trader.all.sum(trader => how_many(game.goods(trader), kind)) <= 6
    }
  }
}

test "a player who never bids never wins" { expect wins(:passes, 20)[0] == 0 }

test "against a sensible player, every seat wins a fair share of games" {
  for count in wins(:nibbles, 100) { expect 12 <= count <= 40 }
}

test "the rivals are still fighting in the last third of most markets" {
  lively = List.filled_by(20, seed => play_out(seed, :nibbles)).count(game => {
    game.market.stalls.any(stall => stall.bids.any(bid => bid.turn > 8 and bid.trader != :you))
  })

  expect lively >= 15
}

test "the rivals play as they did before there were shrewd ones" {
  played = List.filled_by(50, seed => play_out(seed, :like_a_rival))
  expect Trader.all.map(trader => played.sum(game => game.fortune(trader)))
    == [3975, 3702, 3902, 3819]
}
