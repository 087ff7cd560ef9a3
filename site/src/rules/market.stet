// One market: twelve turns of bidding on five stalls, and then a closing turn for each.
import json { Json }
import ./goods { Good }
import ./sale_rule { goods_for, price_for }
import ./steps { is_after_die, is_after_move }
import ./stall { Bid, Coins, Stall, Turn, turn_count }
import ./traders { Trader, speaker_at, trader_count }

pub const stall_count = 5

const move_count = turn_count * trader_count

pub type StallIndex = Int where 0 <= it < stall_count
pub type Move = pass | raise(stall: StallIndex, coins: Int)
pub type Refusal = out_of_turn | too_low | too_dear

// A saved market is tested against these claims as it's read, so they only call plain functions.
pub type Market {
  pub readonly stalls: List<Stall> where it.size == stall_count,
  // What each trader came with, by seat.
  purses: [Coins; trader_count],
  pub readonly moves_made: Int where 0 <= it <= move_count,
}
  // Everyone can pay for the dearest way in which the stalls could close.
  claim every seat, purse in @purses { stake_in(@stalls, Trader.all[seat]) <= purse }
  // No closing turn exists while anyone can still bid, so nobody can know one.
  claim every stall in @stalls { @moves_made == move_count or stall.closed_at is none }
  // Nobody raises before their time to speak, or on two stalls in one turn.
  claim every stall in @stalls {
    every bid in stall.bids { moves_before(bid.trader, bid.turn) < @moves_made }
  }
  claim every at, stall in @stalls {
    every other_at, other in @stalls { at == other_at or share_no_move(stall, other) }
  }
  // A stall's bids are in the order in which their traders spoke, with at most one from each move.
  claim every stall in @stalls { is_in_speaking_order(stall.bids) }
  // The dice are rolled from left to right.
  claim every at in 1..stall_count {
    @stalls[at].closed_at is none or @stalls[at - 1].closed_at is not none
  }

pub Market is Json

fn is_in_speaking_order(bids: [Bid]) -> Bool {
  every at in 1..bids.size {
    moves_before(bids[at - 1].trader, bids[at - 1].turn)
      < moves_before(bids[at].trader, bids[at].turn)
  }
}

fn share_no_move(first: Stall, second: Stall) -> Bool {
  first.bids.all(a => second.bids.all(b => a.trader != b.trader or a.turn != b.turn))
}

pub fn Market.new(wares: [List<Good>], purses: [Coins; trader_count]) -> Market {
  require wares.size == stall_count
  claim result.purses == purses and result.moves_made == 0
  claim every at, goods in wares { result.stalls[at].goods == goods }

  Market { stalls: wares.map(goods => Stall(goods)), purses, moves_made: 0 }
}

pub fn Market.turns_ended(self) -> Int { @moves_made / trader_count }

pub fn Market.turn(self) -> Turn {
  // A turn is four moves, and the last turn goes on being shown after the bidding.
  claim if @moves_made < 48 { 4 * (result - 1) <= @moves_made < 4 * result } else { result == 12 }

  min(@turns_ended() + 1, turn_count)
}

// Whose move it is, or none once the bidding is over.
pub fn Market.speaker(self) -> Trader? {
  // The bidding lasts for twelve whole turns, and the first to speak moves a seat along in each.
  claim (result is none) == (@moves_made == 48)
  claim if result is some(trader) { Int(trader) == (@moves_made / 4 + @moves_made) % 4 }

  if @moves_made == move_count { return none }
  speaker_at(@turn(), @moves_made % trader_count)
}

// Who made the latest move, or none before the first.
pub fn Market.last_speaker(self) -> Trader? {
  if @moves_made == 0 { return none }
  speaker_of(@moves_made - 1)
}

// Who makes each of the moves that are left, starting with this one.
pub fn Market.speakers_to_come(self) -> List<Trader> {
  List.filled_by(move_count - @moves_made, ahead => speaker_of(@moves_made + ahead))
}

// Who made each of the moves so far, starting with the first.
pub fn Market.speakers_so_far(self) -> List<Trader> { List.filled_by(@moves_made, speaker_of) }

fn speaker_of(move: Int) -> Trader { speaker_at(move / trader_count + 1, move % trader_count) }

pub fn Market.has_spoken(self, trader: Trader, turn: Turn) -> Bool {
  moves_before(trader, turn) < @moves_made
}

// How many moves are made in a market before this trader speaks in this turn.
fn moves_before(trader: Trader, turn: Turn) -> Int {
  (turn - 1) * trader_count + (Int(trader) - (turn - 1)).floor_mod(trader_count)
}

// The trader's latest bid in this market, and the stall that it was for.
pub fn Market.latest_bid(self, trader: Trader) -> (Int, Bid)? {
  var bids = List<(Int, Bid)>()
  for at, stall in @stalls {
    if stall.bids.last_where(bid => bid.trader == trader) is some(bid) { bids.push((at, bid)) }
  }

  bids.max_by(((_, bid)) => bid.turn)
}

// The stall and the bid of the latest move, unless that was to pass.
pub fn Market.last_raise(self) -> (Int, Bid)? {
  (at, bid) = try @latest_bid(try @last_speaker())
  if moves_before(bid.trader, bid.turn) == @moves_made - 1 { (at, bid) } else { none }
}

// What each stall sells.
pub fn Market.wares(self) -> List<List<Good>> { @stalls.map(stall => stall.goods) }

// Whether just the same moves have been made here as in `other`.
pub fn Market.has_same_moves(self, other: Market) -> Bool {
  @moves_made == other.moves_made
    and @stalls.map(stall => stall.bids) == other.stalls.map(stall => stall.bids)
}

// Whether each move in `earlier` has been made here too. Others may have followed.
pub fn Market.has_every_move(self, earlier: Market) -> Bool {
  @moves_made >= earlier.moves_made
    and @stalls.map(stall => stall.bids.filter(bid => earlier.has_spoken(bid.trader, bid.turn)))
      == earlier.stalls.map(stall => stall.bids)
}

pub fn Market.purse(self, trader: Trader) -> Int { @purses[Int(trader)] }

// The most that any combination of closings could cost the trader. Each stall has its own die, so
// that's the sum of the most that each could cost.
pub fn Market.at_stake(self, trader: Trader) -> Int { stake_in(@stalls, trader) }

fn stake_in(stalls: [Stall], trader: Trader) -> Int { stalls.sum(stall => stall.most_owed(trader)) }

// The same for the stalls whose dice haven't been rolled.
pub fn Market.still_at_stake(self, trader: Trader) -> Int {
  @stalls.sum(stall => if stall.closed_at is none { stall.most_owed(trader) } else { 0 })
}

// The highest bid that the trader's purse covers at this stall. A stall is only bought once, so a
// new bid there takes the place of the trader's earlier ones.
pub fn Market.bid_limit(self, trader: Trader, at: StallIndex) -> Int {
  @purse(trader) - @at_stake(trader) + @stalls[at].most_owed(trader)
}

// What the trader would have at stake after making this bid.
pub fn Market.stake_with_bid(self, trader: Trader, at: StallIndex, coins: Int) -> Int {
  claim (result > @purse(trader)) == (coins > @bid_limit(trader, at))

  @at_stake(trader) - @stalls[at].most_owed(trader) + coins
}

pub fn Market.refusal(self, trader: Trader, move: Move) -> Refusal? {
  // purse_rule.stet says when a raise that's left over from these is too dear.
  claim (result == Refusal.out_of_turn) == (@speaker() != trader)
  claim if @speaker() == trader {
    match move {
      :pass => result is none
      :raise(at, coins) => (result == Refusal.too_low) == (coins <= @stalls[at].top_price())
    }
  }

  if @speaker() != trader { return :out_of_turn }
  :raise(at, coins) = move else return none
  if coins <= @stalls[at].top_price() { return :too_low }
  if coins > @bid_limit(trader, at) { return :too_dear }
  none
}

pub fn Market.play(edit self, trader: Trader, move: Move) {
  claim succeeds == (old @refusal(trader, move) is none)
  claim if fails { identical(self, old self) } else { is_after_move(self, old self, trader, move) }

  if @refusal(trader, move) is some(refusal) { fail refusal }
  if move is :raise(at, coins) {
    turn = @turn()
    @stalls[at].raise(Bid { turn, trader, coins })
  }

  @moves_made += 1
}

// The market as it was after this many moves. Each bid says when it was made, so the market is its
// own history.
pub fn Market.rewound(self, moves: Int) -> Market? {
  require 0 <= moves <= @moves_made

  // The bidders would know a closing turn.
  if @stalls.any(stall => stall.closed_at is not none) { return none }
  stalls = @stalls.map(stall => stall_after(stall, moves))

  // A save that was edited can hide a bid that was too dear behind the one that beat it.
  if Trader.all.any(trader => stake_in(stalls, trader) > @purse(trader)) { return none }
  Market { stalls, purses: @purses, moves_made: moves }
}

// The stall with just the bids from the market's first `moves` moves.
fn stall_after(stall: Stall, moves: Int) -> Stall {
  claim if is_in_speaking_order(stall.bids) {
    result.bids == stall.bids.filter(bid => moves_before(bid.trader, bid.turn) < moves)
  }

  count =
    stall.bids.find_where(bid => moves_before(bid.trader, bid.turn) >= moves) else stall.bids.size
  proof if is_in_speaking_order(stall.bids) { earlier_bids_come_first(stall.bids, count, moves) }
  stall.with_first_bids(count)
}

proof fn earlier_bids_come_first(bids: [Bid], count: Int, moves: Int) {
  require is_in_speaking_order(bids) and 0 <= count <= bids.size
  require every bid in bids[..count] { moves_before(bid.trader, bid.turn) < moves }
  require if count < bids.size { moves_before(bids[count].trader, bids[count].turn) >= moves }
  claim bids[..count] == bids.filter(bid => moves_before(bid.trader, bid.turn) < moves)
  claim if count < bids.size {
    moves_before(bids[bids.size - 1].trader, bids[bids.size - 1].turn) >= moves
  }

  if count < bids.size { earlier_bids_come_first(bids[..bids.size - 1], count, moves) }
}

// Rewinding to before a move leaves no trace of it.
pub proof fn rewinding_undoes(was: Market, moved: Market, trader: Trader, move: Move, moves: Int) {
  require is_after_move(moved, was, trader, move) and 0 <= moves <= was.moves_made
  claim moved.rewound(moves) == was.rewound(moves)

  prove moves_before(trader, was.turn()) == was.moves_made
  prove every at in 0..stall_count {
    stall_after(moved.stalls[at], moves) == stall_after(was.stalls[at], moves)
  }

  prove moved.stalls.map(stall => stall_after(stall, moves))
    == was.stalls.map(stall => stall_after(stall, moves))
  prove moved.purses == was.purses
}

pub proof fn rewinding_no_moves_changes_nothing(market: Market) {
  require market.speaker() is not none
  claim market.rewound(market.moves_made) == market

  prove every stall in market.stalls { stall_after(stall, market.moves_made) == stall }
}

// The stall whose die is rolled next. It's none during the bidding, and once all have closed.
pub fn Market.next_to_close(self) -> StallIndex? {
  claim (result is none) == (@speaker() is not none or @is_settled())
  claim if result is some(at) {
    @stalls[at].closed_at is none
      and every earlier in 0..at { @stalls[earlier].closed_at is not none }
  }

  if @speaker() is not none { return none }
  StallIndex.of(try @stalls.find_where(stall => stall.closed_at is none))
}

pub fn Market.close_next(edit self, die: Turn) {
  // The die closes one open stall, and changes nothing else.
  claim is_after_die(self, old self, die)

  // No die changes an earlier one. This stays beside `is_after_die`, which trusts `next_to_close`
  // to pick an open stall.
  claim every at, stall in old @stalls {
    stall.closed_at is none or @stalls[at].closed_at == stall.closed_at
  }

  at = @next_to_close() else return
  @stalls[at].close(die)
}

pub fn Market.is_settled(self) -> Bool {
  claim result == every stall in @stalls { stall.closed_at is not none }

  @stalls.all(stall => stall.closed_at is not none)
}

pub fn Market.coins_left(self, trader: Trader) -> Coins {
  // A trader is charged the winning bid of each stall that they bought, once, and nothing else.
  claim result == @purses[Int(trader)] - @stalls.sum(stall => price_for(stall, trader))

  claim result <= @purse(trader)

  // Nobody ever ends up in debt, or this couldn't be Coins.
  claim never panics

  @purse(trader) - @stalls.sum(stall => stall.paid_by(trader))
}

pub fn Market.bought_by(self, trader: Trader) -> List<Good> {
  // A trader gets the goods of each stall that they bought, once, and nothing else.
  claim result == @stalls.flat_map(stall => goods_for(stall, trader))

  // Nobody gets a good without paying, or pays without getting the goods.
  claim every good: Good {
    result.has(good) == any stall in @stalls { stall.paid_by(trader) > 0 and stall.goods.has(good) }
  }

  @stalls.flat_map(stall => stall.bought_by(trader))
}

pub fn Market.stalls_bought(self, trader: Trader) -> Int {
  @stalls.count(stall => stall.sale()?.trader == trader)
}

// How many stalls the trader's leads would buy on average, over all the ways that the dice can
// fall.
pub fn Market.stalls_expected(self, trader: Trader) -> F64 {
  F64(@stalls.sum(stall => stall.turns_led(trader, turn_count))) / F64(turn_count)
}
