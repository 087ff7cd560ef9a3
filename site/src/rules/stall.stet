// One stall's auction. It keeps every bid, because any of the twelve turns may turn out to be the
// one at which it closed.
import json { Json }
import ./goods { Good }
import ./sale_rule { goods_for, price_for }
import ./traders { Trader }

pub const turn_count = 12

pub type Turn = Int where 1 <= it <= turn_count
pub const all_turns: List<Turn> = [1, 2, 3, 4, 5, 6, 7, 8, 9, 10, 11, 12]

// No purse comes near this. It only keeps sums of money far from overflowing.
pub const most_coins = 999

pub type Coins = Int where 0 <= it <= most_coins
pub type Price = Int where 1 <= it <= most_coins
pub data Bid { turn: Turn, trader: Trader, coins: Price }
pub Bid is Json

pub type Stall {
  pub readonly goods: List<Good>,
  pub readonly bids: List<Bid>,
  pub readonly closed_at: Turn?,
}
  // Each bid beats all those before it.
  // allow(slow-guard): A saved game is checked for this as it is read, and has few bids.
  claim every later in 0..@bids.size {
    every earlier in 0..later {
      @bids[earlier].coins < @bids[later].coins and @bids[earlier].turn <= @bids[later].turn
    }
  }

pub Stall is Json

pub fn Stall.new(take goods: List<Good>) -> Stall { Stall { goods, bids: [], closed_at: none } }

pub fn Stall.top_price(self) -> Int {
  claim every bid in @bids { bid.coins <= result }
  claim if @bids.is_empty() {
    result == 0
  } else {
    any bid in @bids { bid.coins == result }
  }

  @bids.last()?.coins else 0
}

// The bid that led when this turn ended. For a turn that hasn't ended, it's the bid that will lead
// unless someone raises.
pub fn Stall.leader_at(self, turn: Int) -> Bid? {
  claim (result is none) == (every bid in @bids { bid.turn > turn })
  claim if result is some(leader) {
    @bids.has(leader)
      and leader.turn <= turn
      and every bid in @bids { bid.turn > turn or bid.coins <= leader.coins }
  }

  @bids.last_where(bid => bid.turn <= turn)
}

// What the trader would pay if the stall closed at this turn.
pub fn Stall.owed_at(self, turn: Int, trader: Trader) -> Coins {
  claim result == if @leader_at(turn) is some(bid) and bid.trader == trader { bid.coins } else { 0 }

  leader = @leader_at(turn) else return 0
  if leader.trader == trader { leader.coins } else { 0 }
}

// The closing turn that would cost the trader most.
pub fn Stall.dearest_turn(self, trader: Trader) -> Turn {
  claim every turn: Turn { @owed_at(turn, trader) <= @owed_at(result, trader) }

  var dearest: Turn = 1
  for turn in 1..=turn_count {
    if @owed_at(turn, trader) > @owed_at(dearest, trader) { dearest = turn }
  }

  dearest
}

pub fn Stall.most_owed(self, trader: Trader) -> Coins { @owed_at(@dearest_turn(trader), trader) }

// How many of the first `turns` turns the trader led. Each is one face of the die.
pub fn Stall.turns_led(self, trader: Trader, turns: Int) -> Int {
  all_turns.count(turn => turn <= turns and @leader_at(turn)?.trader == trader)
}

pub fn Stall.raise(edit self, bid: Bid) {
  require bid.coins > @top_price()
  proved require every earlier in @bids { earlier.turn <= bid.turn }

  // A raise takes this turn and those after it, and never changes who led an earlier one.
  claim every turn: Turn {
    @leader_at(turn) == if turn < bid.turn { old @leader_at(turn) } else { some(bid) }
  }

  claim @most_owed(bid.trader) == bid.coins
  claim every other: Trader {
    other == bid.trader or @most_owed(other) <= old @most_owed(other)
  }

  claim @bids == old @bids + [bid] and @closed_at == old @closed_at and @goods == old @goods

  @bids.push(bid)
}

// The stall with only this many of its bids, from the first.
pub fn Stall.with_first_bids(self, count: Int) -> Stall {
  require 0 <= count <= @bids.size

  Stall { ..self, bids: @bids[..count] }
}

pub fn Stall.close(edit self, turn: Turn) {
  require @closed_at is none
  claim identical(self, Stall { ..old self, closed_at: turn })
  claim every trader: Trader { @most_owed(trader) == old @most_owed(trader) }

  @closed_at = turn
}

// The bid that bought the goods. It's none while the stall is open, and if it closed before anyone
// had bid.
pub fn Stall.sale(self) -> Bid? {
  claim result == if @closed_at is some(turn) { @leader_at(turn) } else { none }

  @leader_at(try @closed_at)
}

pub fn Stall.paid_by(self, trader: Trader) -> Coins {
  // The buyer pays exactly the bid that bought the stall, and nobody else pays anything.
  claim result == if @sale() is some(sale) and sale.trader == trader { sale.coins } else { 0 }
  claim result == price_for(self, trader)
  claim result <= @most_owed(trader)

  @owed_at(@closed_at else return 0, trader)
}

pub fn Stall.bought_by(self, trader: Trader) -> List<Good> {
  claim result == goods_for(self, trader)

  if @sale()?.trader == trader { @goods } else { [] }
}
