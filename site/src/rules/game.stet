// A whole game: three markets in a row, and who has done best out of them.
import json { Json }
import random
import ./goods { Good, how_many, worth }
import ./market { Market, Move, stall_count }
import ./sale_rule { goods_for }
import ./seats { Seats }
import ./stall { Coins, Turn, turn_count }
import ./steps { Step, is_after, is_after_die, is_after_move, is_after_take_back }
import ./traders { Trader, speaking_order, trader_count }

pub const market_count = 3
pub const starting_purse = 30

// Every trader gets this before the second and third markets, so that nobody has to sit one out.
pub const allowance = 5

const stall_sizes = [1, 2, 2, 2, 3]

// A saved game is tested against these claims as it's read, so they call no method of Game.
pub type Game {
  pub readonly past: List<Market> where it.size < market_count,
  pub readonly market: Market,
  // A save from before there were seats gets this default.
  pub readonly seats: Seats = Seats(),
  // This tells a game from the one that it replaced, even if they have the same seats and deal.
  pub readonly serial: u32 = 0,
}
  // Everyone begins with the same purse.
  claim is_first_market(@past.first() else @market)
  // Each of the other markets carries on from the one before it.
  claim every at, earlier in @past { carries_on(@past.get(at + 1) else @market, earlier) }
  // No market has more goods, or other goods, than a deal gives it.
  claim has_whole_deal(@market) and @past.all(has_whole_deal)

pub Game is Json

fn is_first_market(market: Market) -> Bool {
  Trader.all.all(trader => market.purse(trader) == starting_purse)
}

fn carries_on(market: Market, earlier: Market) -> Bool {
  earlier.is_settled()
    and Trader.all.all(trader => market.purse(trader) == earlier.coins_left(trader) + allowance)
}

fn has_whole_deal(market: Market) -> Bool {
  market.stalls.all(stall => 1 <= stall.goods.size <= 3)
    and Good.all.all(kind => market.stalls.sum(stall => how_many(stall.goods, kind)) == 2)
}

// The seed only lays out the goods. The dice come from elsewhere, after the bidding.
pub fn Game.new(seed: Int, seats: Seats = Seats()) -> Game {
  Game { past: [], market: dealt_market(seed, [starting_purse; trader_count]), seats }
}

fn dealt_market(seed: Int, purses: [Coins; trader_count]) -> Market {
  claim has_whole_deal(result) and result.moves_made == 0
  claim every trader: Trader { result.purse(trader) == purses[Int(trader)] }

  wares = deal(seed)
  market = Market(wares, purses)
  prove every kind: Good {
    market.stalls.sum(stall => how_many(stall.goods, kind))
      == wares.sum(goods => how_many(goods, kind))
  }

  market
}

// Every market has two of each kind of good, so a set can be planned for.
fn deal(seed: Int) -> List<List<Good>> {
  claim result.size == stall_count and every goods in result { 1 <= goods.size <= 3 }
  claim every kind: Good { result.sum(goods => how_many(goods, kind)) == 2 }

  var rng = random.new(seed), pile = Good.all[..] + Good.all, sizes = stall_sizes
  rng.shuffle(edit pile)
  rng.shuffle(edit sizes)
  var wares = List<List<Good>>(), dealt = 0
  for at, size in sizes {
    invariant wares.size == at and dealt == sizes[..at].sum()
    invariant every goods in wares { 1 <= goods.size <= 3 }
    invariant every kind: Good {
      wares.sum(goods => how_many(goods, kind)) == how_many(pile[..dealt], kind)
    }

    share = pile[dealt..dealt + size].sorted_by(good => Int(good))
    prove every kind: Good {
      how_many(share, kind) == how_many(pile[dealt..dealt + size], kind)
    }

    prove every kind: Good {
      how_many(pile[..dealt + size], kind) == how_many(pile[..dealt], kind) + how_many(share, kind)
    }

    wares.push(share)
    dealt += size
  }

  wares
}

pub fn Game.market_number(self) -> Int { @past.size + 1 }
pub fn Game.is_last_market(self) -> Bool { @market_number() == market_count }

pub fn Game.is_over(self) -> Bool {
  // A game is over once every stall of its third market has closed.
  claim result
    == (@past.size == 2 and every stall in @market.stalls { stall.closed_at is not none })

  @is_last_market() and @market.is_settled()
}

// Who holds the controls: the next person to speak, or the last if none is left to.
pub fn Game.holder(self) -> Trader {
  claim @seats.is_person(result)
  claim if @market.speaker() is some(speaker) and @seats.is_person(speaker) { result == speaker }

  if @market.speakers_to_come().first_where(trader => @seats.is_person(trader)) is some(next) {
    return next
  }

  speaking_order(turn_count).last_where(trader => @seats.is_person(trader))
    else panic("the first seat is always a person")
}

// Every change that the page makes to a game comes through here. `seen` is the game that the step
// was chosen for, which another tab may since have changed. If so, the step is dropped, and this is
// false.
pub fn Game.apply_to_seen(edit self, seen: Game, step: Step) -> Bool {
  claim if succeeds { result == (old self == seen) }
  claim fails
    == (old self == seen
      and step is :move(trader, move)
      and seen.market.refusal(trader, move) is not none)
  claim if old self == seen and succeeds {
    is_after(self, old self, step)
  } else {
    identical(self, old self)
  }

  if self != seen { return false }
  @apply(step)
  true
}

pub fn Game.apply(edit self, step: Step) {
  claim fails == (step is :move(trader, move) and old @market.refusal(trader, move) is not none)
  claim if fails { identical(self, old self) } else { is_after(self, old self, step) }

  // A game stays the same game through every other step, and a new one is never taken for it.
  claim @is_same_game(old self) == (step is not :new_game(_, _))

  // Nothing is ever taken back in a game with one person, or by anyone who has seen a die. This
  // stays beside `is_after`, which trusts `taken_back` to say when there can be a take-back.
  claim if step is :take_back
      and old (@seats.is_solo() or any stall in @market.stalls { stall.closed_at is not none }) {
    identical(self, old self)
  }

  match step {
    :move(trader, move) => @play(trader, move)
    :take_back => @take_back()
    :die(at, face) => if @market.next_to_close() == at { @close_next(face) }
    :next_market(seed) => @open_next_market(seed)
    :new_game(seed, seats) => self = Game { ..Game(seed, seats), serial: @serial +% 1 }
  }
}

pub fn Game.play(edit self, trader: Trader, move: Move) {
  claim succeeds == (old @market.refusal(trader, move) is none)
  claim if fails { identical(self, old self) }
  claim @seats == old @seats
  claim if succeeds {
    @past == old @past and is_after_move(@market, old @market, trader, move)
  }

  @market.play(trader, move)
}

// The market just before a person's latest move in it, if that can be taken back.
pub fn Game.taken_back(self) -> Market? {
  // steps.stet proves that this is exactly the market from before the move.
  claim if result is some(earlier) { is_after_take_back(earlier, @market, @seats) }

  if @seats.is_solo() { return none }
  @market.rewound(try @market.speakers_so_far().find_last_where(trader => @seats.is_person(trader)))
}

pub fn Game.can_take_back(self) -> Bool { @taken_back() is not none }

pub fn Game.take_back(edit self) {
  earlier = @taken_back() else return
  prove every kind: Good {
    earlier.stalls.sum(stall => how_many(stall.goods, kind))
      == @market.stalls.sum(stall => how_many(stall.goods, kind))
  }

  @market = earlier
}

// Whether this and `other` are one game, at any two points in it. The seats and the first deal tell
// games apart whose serials began again, as they do in an older save or after one is lost.
pub fn Game.is_same_game(self, other: Game) -> Bool {
  @serial == other.serial
    and @seats == other.seats
    and @first_market().wares() == other.first_market().wares()
}

fn Game.first_market(self) -> read Market { @past.first() else @market }

// Whether this looks like the same market as in `other`, whatever its bids and dice. It ignores the
// serial, so a new game's first market passes if that has the same seats and deal.
fn Game.has_market_like(self, other: Game) -> Bool {
  @seats == other.seats and @past == other.past and @market.wares() == other.market.wares()
}

// Whether this is the same market of the same game, after the same moves. Its dice may differ.
pub fn Game.has_bids_of(self, other: Game) -> Bool {
  @is_same_game(other) and @has_market_like(other) and @market.has_same_moves(other.market)
}

// Whether this looks like `earlier` after a take-back, and perhaps other moves since. This doesn't
// compare the serials, so a new game can pass for a take-back, as README.md's Limits say.
pub fn Game.has_lost_move_of(self, earlier: Game) -> Bool {
  not @seats.is_solo() and @has_market_like(earlier) and not @market.has_every_move(earlier.market)
}

pub fn Game.close_next(edit self, die: Turn) {
  claim @past == old @past and is_after_die(@market, old @market, die)
  claim @seats == old @seats

  @market.close_next(die)
}

// Does nothing unless this market is settled, and there's another to come.
pub fn Game.open_next_market(edit self, seed: Int) {
  spec moves_on = old (@market.is_settled() and not @is_last_market())
  claim if not moves_on { identical(self, old self) } else { @past == old @past + [old @market] }
  claim @seats == old @seats
  claim if moves_on {
    every trader: Trader {
      @market.purse(trader) == old @market.coins_left(trader) + allowance
    }
  }

  // The next market can be opened from any game that can be read from a save.
  claim never panics

  if not @market.is_settled() or @is_last_market() { return }
  purses = [@next_purse(:you), @next_purse(:nadira), @next_purse(:basim), @next_purse(:zuri)]
  @past.push(replace(edit @market, dealt_market(seed, purses)))
}

fn Game.next_purse(self, trader: Trader) -> Coins {
  // No purse can have grown too large for the allowance.
  claim never panics

  prove if @past.size > 0 { @past[0].coins_left(trader) <= starting_purse }
  prove if @past.size > 1 { @past[1].coins_left(trader) <= starting_purse + allowance }
  @market.coins_left(trader) + allowance
}

pub fn Game.goods(self, trader: Trader) -> List<Good> {
  // A trader holds what they've bought in every market so far, once, and nothing else.
  claim result == (@past + [@market]).flat_map(
    market => market.stalls.flat_map(stall => goods_for(stall, trader))
  )

  @past.flat_map(market => market.bought_by(trader)) + @market.bought_by(trader)
}

// A trader's score: their goods, their sets and the coins that they've kept.
pub fn Game.fortune(self, trader: Trader) -> Int {
  worth(@goods(trader)) + @market.coins_left(trader)
}

// Traders with equal fortunes share a place, so there can be several winners.
pub fn Game.place(self, trader: Trader) -> Int {
  claim (result == 1) == every other: Trader { @fortune(other) <= @fortune(trader) }

  1 + Trader.all.count(other => @fortune(other) > @fortune(trader))
}
