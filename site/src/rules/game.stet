// A whole game: three markets in a row, and who has done best out of them.
import json { Json }
import random
import ./goods { Good, worth }
import ./market { Market, Move, stall_count }
import ./sale_rule { goods_for }
import ./stall { Coins, Turn }
import ./steps { is_after_die, is_after_move }
import ./traders { Trader, trader_count }

pub const market_count = 3
pub const starting_purse = 30

// Every trader gets this before the second and third markets, so that nobody has to sit one out.
pub const allowance = 5

const stall_sizes = [1, 2, 2, 2, 3]

pub type Game {
  pub readonly past: List<Market> where it.size < market_count,
  pub readonly market: Market,
}

pub Game is Json

// The seed only lays out the goods. The dice come from elsewhere, after the bidding.
pub fn Game.new(seed: Int) -> Game {
  Game { past: [], market: Market(deal(seed), [starting_purse; trader_count]) }
}

// Every market has two of each kind of good, so a set can be planned for.
fn deal(seed: Int) -> List<List<Good>> {
  var rng = random.new(seed), pile = Good.all[..] + Good.all, sizes = stall_sizes
  rng.shuffle(edit pile)
  rng.shuffle(edit sizes)
  List.filled_by(stall_count, at => {
    first = sizes[..at].sum()
    pile[first..first + sizes[at]].sorted_by(good => Int(good))
  })
}

pub fn Game.market_number(self) -> Int { @past.size + 1 }
pub fn Game.is_last_market(self) -> Bool { @market_number() == market_count }
pub fn Game.is_over(self) -> Bool { @is_last_market() and @market.is_settled() }

pub fn Game.play(edit self, trader: Trader, move: Move) {
  claim succeeds == (old @market.refusal(trader, move) is none)
  claim if fails { identical(self, old self) }
  claim if succeeds {
    @past == old @past and is_after_move(@market, old @market, trader, move)
  }

  @market.play(trader, move)
}

pub fn Game.close_next(edit self, die: Turn) {
  claim @past == old @past and is_after_die(@market, old @market, die)

  @market.close_next(die)
}

// Does nothing unless this market is settled, and there's another to come.
pub fn Game.open_next_market(edit self, seed: Int) {
  spec moves_on = old (@market.is_settled() and not @is_last_market())
  claim if not moves_on { identical(self, old self) } else { @past == old @past + [old @market] }
  claim if moves_on {
    every trader: Trader {
      @market.purse(trader) == old @market.coins_left(trader) + allowance
    }
  }

  if not @market.is_settled() or @is_last_market() { return }
  purses = [@next_purse(:you), @next_purse(:nadira), @next_purse(:basim), @next_purse(:zuri)]
  @past.push(replace(edit @market, Market(deal(seed), purses)))
}

fn Game.next_purse(self, trader: Trader) -> Coins { @market.coins_left(trader) + allowance }

pub fn Game.goods(self, trader: Trader) -> List<Good> {
  // A trader holds what they've bought in every market so far, once, and nothing else.
  claim result == (@past + [@market]).flat_map(
    market => market.stalls.flat_map(stall => goods_for(stall, trader))
  )

  @past.flat_map(market => market.bought_by(trader)) + @market.bought_by(trader)
}

// A trader's score: their goods, their sets and the coins that they've kept.
pub fn Game.fortune(self, trader: Trader) -> Int {
  worth(@goods(trader)) + @market.coins_left(trader)
}

// Traders with equal fortunes share a place, so there can be several winners.
pub fn Game.place(self, trader: Trader) -> Int {
  claim (result == 1) == every other: Trader { @fortune(other) <= @fortune(trader) }

  1 + Trader.all.count(other => @fortune(other) > @fortune(trader))
}
