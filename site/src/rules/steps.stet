// The steps by which a game may change. Each says all that differs between before and after.
import ./game { Game, market_count }
import ./market { Market, Move, StallIndex, rewinding_no_moves_changes_nothing, rewinding_undoes }
import ./seats { Seats }
import ./stall { Turn }
import ./traders { Trader }

pub type Step =
  | move(trader: Trader, move: Move)
  | take_back
  | die(stall: StallIndex, face: Turn)
  | next_market(seed: Int)
  | new_game(seed: Int, seats: Seats)

// Only a new game changes the seats or the serial. A market with no moves has no bids or dice, and
// Game's own claims fix its purses and its goods.
pub spec fn is_after(now: Game, was: Game, step: Step) -> Bool {
  if now.seats != if step is :new_game(_, seats) { seats } else { was.seats } { return false }
  if (now.serial == was.serial) == (step is :new_game(_, _)) { return false }
  match step {
    :move(trader, move) =>
      now.past == was.past and is_after_move(now.market, was.market, trader, move)
    :take_back => if was.taken_back() is some(earlier) {
      now.past == was.past and now.market == earlier
    } else {
      identical(now, was)
    }
    :die(at, face) => if was.market.next_to_close() == at {
      now.past == was.past and is_after_die(now.market, was.market, face)
    } else {
      identical(now, was)
    }
    :next_market(_) => if was.market.is_settled() and was.past.size + 1 < market_count {
      now.past == was.past + [was.market] and now.market.moves_made == 0
    } else {
      identical(now, was)
    }
    :new_game(_, _) => now.past.is_empty() and now.market.moves_made == 0
  }
}

// The move wasn't refused. A raise is added to its stall as it was made, and no stall closes.
pub spec fn is_after_move(now: Market, was: Market, trader: Trader, move: Move) -> Bool {
  was.refusal(trader, move) is none
    and now.moves_made == was.moves_made + 1
    and has_same_setting(now, was)
    and every at, stall in was.stalls {
      bids = now.stalls[at].bids
      now.stalls[at].closed_at is none
        and if move is :raise(chosen, coins) and chosen == at {
          bids.size == stall.bids.size + 1
            and bids.starts_with(stall.bids)
            and bids.last() is some(bid)
            and (bid.turn, bid.trader, bid.coins) == (was.turn(), trader, coins)
        } else {
          bids == stall.bids
        }
    }
}

// Several people are playing, and no die has landed. Just one person's move has gone, with the
// rivals' moves since, and it's that person's move again. Every earlier bid stands.
pub spec fn is_after_take_back(now: Market, was: Market, seats: Seats) -> Bool {
  not seats.is_solo()
    and now.moves_made < was.moves_made
    and now.speaker() is some(speaker)
    and seats.is_person(speaker)
    and (every move in now.moves_made + 1..was.moves_made {
      not seats.is_person(Trader.all[(move / 4 + move) % 4])
    })
    and has_same_setting(now, was)
    and every at, stall in was.stalls {
      stall.closed_at is none
        and now.stalls[at].bids == stall.bids.filter(bid => now.has_spoken(bid.trader, bid.turn))
    }
}

// The die has closed the one stall that was waiting for it, if there was one.
pub spec fn is_after_die(now: Market, was: Market, die: Turn) -> Bool {
  now.moves_made == was.moves_made
    and has_same_setting(now, was)
    and every at, stall in was.stalls {
      now.stalls[at].bids == stall.bids
        and now.stalls[at].closed_at
          == if was.next_to_close() == at { some(die) } else { stall.closed_at }
    }
}

// The stalls sell the same goods, and the traders came with the same purses.
spec fn has_same_setting(now: Market, was: Market) -> Bool {
  (every at, stall in was.stalls { now.stalls[at].goods == stall.goods })
    and every trader: Trader { now.purse(trader) == was.purse(trader) }
}

// Among friends, a person's move can be taken back, which leaves exactly the game from before it.
pub proof fn take_back_undoes_a_move(was: Game, moved: Game, trader: Trader, move: Move) {
  require not was.seats.is_solo() and was.seats.is_person(trader)
  require is_after(moved, was, :move(trader, move))
  claim moved.taken_back() == was.market

  rewinding_undoes(was.market, moved.market, trader, move, was.market.moves_made)
  rewinding_no_moves_changes_nothing(was.market)
  prove moved.market.speakers_so_far() == was.market.speakers_so_far() + [trader]
}

// A rival's move doesn't change what a take-back leaves, or whether there can be one.
pub proof fn take_back_passes_over_rivals(was: Game, moved: Game, trader: Trader, move: Move) {
  require not was.seats.is_person(trader) and is_after(moved, was, :move(trader, move))
  claim moved.taken_back() == was.taken_back()

  prove moved.market.speakers_so_far() == was.market.speakers_so_far() + [trader]
  prove every moves in 0..was.market.moves_made {
    moved.market.rewound(moves) == was.market.rewound(moves)
  } by {
    rewinding_undoes(was.market, moved.market, trader, move, moves)
  }
}
