import ../helpers { seats_of }
import ./seats { Seats }

type Strategy = passes | nibbles | raises_the_cheapest | like_a_rival

// A nibbler always raises by one coin, wherever that leaves the most profit.
fn nibble(game: Game) -> Move {
  var best = Move.pass, best_profit = 0
  for at in 0..stall_count {
    stall = game.market.stalls[at]
    coins = stall.top_price() + 1
    profit = added_worth(game.goods(:you), stall.goods) - coins
    if stall.bids.last()?.trader == Trader.you or coins > game.market.bid_limit(:you, at) {
      continue
    }

    if profit > best_profit { (best, best_profit) = (:raise(at, coins), profit) }
  }

  best
}

// The cheap-stall method, which wins nearly half its games against the ordinary rivals.
fn raise_the_cheapest(game: Game) -> Move {
  var raises = List<(StallIndex, Int)>()
  for at in 0..stall_count {
    stall = game.market.stalls[at]
    coins = stall.top_price() + 1
    if stall.bids.last()?.trader != Trader.you
        and game.market.refusal(:you, :raise(at, coins)) is none
        and coins < added_worth(game.goods(:you), stall.goods) {
      raises.push((at, coins))
    }
  }

  (cheapest, price) = raises.min_by(((at, coins)) => (coins, at)) else return :pass
  :raise(cheapest, price)
}

fn play_out(seed: Int, strategy: Strategy, seats: Seats = Seats()) -> Game {
  var rng = random.new(seed), game = Game(rng.below(1_000_000), seats)
  while not game.is_over() {
    game.open_next_market(rng.below(1_000_000))
    while game.market.speaker() is some(trader) {
      move = match strategy {
        :passes if trader == :you => Move.pass
        :nibbles if trader == :you => nibble(game)
        :raises_the_cheapest if trader == :you => raise_the_cheapest(game)
        else => choose_move(game, trader, rng.below(1_000_000))
      }

      game.play(trader, move)
    }

    for _ in 0..stall_count { game.close_next(1 + rng.below(12)) }
  }

  game
}

fn wins(strategy: Strategy, games: Int, seats: Seats = Seats()) -> List<Int> {
  played = List.filled_by(games, seed => play_out(seed, strategy, seats))
  Trader.all.map(trader => played.count(game => game.place(trader) == 1))
}

test "whole games are played without a refused bid, and no good is sold twice" {
  for seed in 0..20 {
    game = play_out(seed, :like_a_rival)
    for kind in Good.all {
      expect Trader.all.sum(trader => how_many(game.goods(trader), kind)) <= 6
    }
  }
}

test "a player who never bids never wins" { expect wins(:passes, 20)[0] == 0 }

test "against a sensible player, every seat wins a fair share of games" {
  for count in wins(:nibbles, 100) { expect 12 <= count <= 40 }
}

test "the rivals are still fighting in the last third of most markets" {
  lively = List.filled_by(20, seed => play_out(seed, :nibbles)).count(game => {
    game.market.stalls.any(stall => stall.bids.any(bid => bid.turn > 8 and bid.trader != :you))
  })

  expect lively >= 15
}

test "the rivals play as they did before there were shrewd ones" {
  played = List.filled_by(50, seed => play_out(seed, :like_a_rival))
  expect Trader.all.map(trader => played.sum(game => game.fortune(trader)))
    == [3975, 3702, 3902, 3819]
}

test "in any seat, a shrewd rival wins at least 45% of 1,000 games against three that aren't" {
  set_time_limit(300s)
  seat = each(1..4)
  var sitters: List<Text> = ["You", "rival", "rival", "rival"]
  sitters[seat] = "shrewd"
  expect wins(:like_a_rival, 1000, seats_of(sitters))[seat] >= 450
}

test "the cheap-stall method wins at most 25% of 1,000 games against three shrewd rivals" {
  set_time_limit(300s)
  expect wins(:raises_the_cheapest, 1000, seats_of(["You", "shrewd", "shrewd", "shrewd"]))[0] <= 250

  // It's the rivals who make the difference, and not a slip in the method.
  expect wins(:raises_the_cheapest, 200)[0] >= 70
}

test "a shrewd rival doesn't always make the same move in the same game" {
  varied = List.filled_by(20, seed => seed).count(seed => {
    var game = Game(seed, seats_of(["You", "shrewd", "rival", "rival"]))
    game.play(:you, :pass)
    moves = List.filled_by(20, whim => choose_move(game, :nadira, whim))
    moves.any(move => move != moves[0])
  })

  expect varied >= 10
}
