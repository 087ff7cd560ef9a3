// One stall's auction. It keeps every bid, because any of the twelve turns may turn out to be the
// one at which it closed.
import ./goods { Good }
import ./traders { Trader }

pub const turn_count = 12

pub type Turn = Int where 1 <= it <= turn_count
pub const all_turns: List<Turn> = [1, 2, 3, 4, 5, 6, 7, 8, 9, 10, 11, 12]

pub type Price = Int where it >= 1
pub data Bid { turn: Turn, trader: Trader, coins: Price }

pub type Stall {
  pub readonly goods: List<Good>,
  pub readonly bids: List<Bid>,
  pub readonly closed_at: Turn?,
}
  // Each bid beats all those before it.
  claim every later in 0..@bids.size {
    every earlier in 0..later {
      @bids[earlier].coins < @bids[later].coins and @bids[earlier].turn <= @bids[later].turn
    }
  }

pub fn Stall.new(take goods: List<Good>) -> Stall { Stall { goods, bids: [], closed_at: none } }

pub fn Stall.top_price(self) -> Int { @bids.last()?.coins else 0 }

// The bid that led when this turn ended. For a turn that hasn't ended, it's the bid that will lead
// unless someone raises.
pub fn Stall.leader_at(self, turn: Int) -> Bid? {
  claim (result is none) == (every bid in @bids { bid.turn > turn })
  claim if result is some(leader) {
    @bids.has(leader)
      and leader.turn <= turn
      and every bid in @bids { bid.turn > turn or bid.coins <= leader.coins }
  }

  @bids.last_where(bid => bid.turn <= turn)
}

// What the trader would pay if the stall closed at this turn.
pub fn Stall.owed_at(self, turn: Int, trader: Trader) -> Int {
  leader = @leader_at(turn) else return 0
  if leader.trader == trader { leader.coins } else { 0 }
}

// The closing turn that would cost the trader most.
pub fn Stall.dearest_turn(self, trader: Trader) -> Turn {
  claim every turn: Turn { @owed_at(turn, trader) <= @owed_at(result, trader) }

  var dearest: Turn = 1
  for turn in 1..=turn_count {
    if @owed_at(turn, trader) > @owed_at(dearest, trader) { dearest = turn }
  }

  dearest
}

pub fn Stall.most_owed(self, trader: Trader) -> Int { @owed_at(@dearest_turn(trader), trader) }

// How many of the first `turns` turns the trader led. Each is one face of the die.
pub fn Stall.turns_led(self, trader: Trader, turns: Int) -> Int {
  all_turns.count(turn => turn <= turns and @leader_at(turn)?.trader == trader)
}

pub fn Stall.raise(edit self, bid: Bid) {
  require bid.coins > @top_price()
  require @bids.all(earlier => earlier.turn <= bid.turn)

  // A raise takes this turn and those after it, and never changes who led an earlier one.
  claim every turn: Turn {
    @leader_at(turn) == if turn < bid.turn { old @leader_at(turn) } else { some(bid) }
  }

  @bids.push(bid)
}

pub fn Stall.close(edit self, turn: Turn) {
  require @closed_at is none

  @closed_at = turn
}

// The bid that bought the goods. It's none while the stall is open, and if it closed before anyone
// had bid.
pub fn Stall.sale(self) -> Bid? { @leader_at(try @closed_at) }

pub fn Stall.paid_by(self, trader: Trader) -> Int { @owed_at(@closed_at else return 0, trader) }
