// The rule about purses in the brief's own words. The market never lists the 248,832 combinations
// of closings, so these proofs show that its shortcut gives the same answers as if it did.
import ./market { Market, StallIndex, stall_count }
import ./stall { Bid, Turn }
import ./traders { Trader }

type Closings = [Turn; stall_count]

// What the trader would pay in all, if the stalls closed at these turns.
spec fn bill(market: Market, trader: Trader, closings: Closings) -> Int {
  range_list(0, stall_count).sum(at => market.stalls[at].owed_at(closings[at], trader))
}

// The same, if the trader made this bid at the stall `chosen` and nobody raised after it.
spec fn bill_with_bid(market: Market, bid: Bid, chosen: StallIndex, closings: Closings) -> Int {
  closing = closings[chosen]
  without_it = bill(market, bid.trader, closings)
  if closing < bid.turn { return without_it }
  without_it - market.stalls[chosen].owed_at(closing, bid.trader) + bid.coins
}

spec fn is_in_turn_and_higher(market: Market, bid: Bid, chosen: StallIndex) -> Bool {
  market.speaker() == bid.trader
    and market.turn() == bid.turn
    and bid.coins > market.stalls[chosen].top_price()
}

proof fn adds_up(market: Market, trader: Trader, closings: Closings) {
  claim bill(market, trader, closings)
    == market.stalls[0].owed_at(closings[0], trader)
      + market.stalls[1].owed_at(closings[1], trader)
      + market.stalls[2].owed_at(closings[2], trader)
      + market.stalls[3].owed_at(closings[3], trader)
      + market.stalls[4].owed_at(closings[4], trader)
  claim market.at_stake(trader)
    == market.stalls[0].most_owed(trader)
      + market.stalls[1].most_owed(trader)
      + market.stalls[2].most_owed(trader)
      + market.stalls[3].most_owed(trader)
      + market.stalls[4].most_owed(trader)
}

// Since this holds of every market, it holds after every bid that's accepted.
pub proof fn every_bill_can_be_paid(market: Market, trader: Trader, closings: Closings) {
  claim bill(market, trader, closings) <= market.purse(trader)

  adds_up(market, trader, closings)
}

// A raise is refused for its cost just when some combination of closings would cost too much.
pub proof fn refused_just_when_too_dear(market: Market, bid: Bid, chosen: StallIndex) {
  require is_in_turn_and_higher(market, bid, chosen)

  spec is_refused = market.refusal(bid.trader, :raise(chosen, bid.coins)) is not none
  claim is_refused == any closings: Closings {
    bill_with_bid(market, bid, chosen, closings) > market.purse(bid.trader)
  }

  if is_refused {
    worst = worst_closings(market, bid, chosen)
    adds_up(market, bid.trader, worst)

    // These are the closings that the page names when it refuses the bid.
    prove bill_with_bid(market, bid, chosen, worst) > market.purse(bid.trader)
  } else {
    prove every closings: Closings {
      bill_with_bid(market, bid, chosen, closings) <= market.purse(bid.trader)
    } by {
      adds_up(market, bid.trader, closings)
    }
  }
}

// The chosen stall closes on the new bid, and each of the others at its dearest turn.
spec fn worst_closings(market: Market, bid: Bid, chosen: StallIndex) -> Closings {
  [
    worst_closing(market, bid, chosen, 0),
    worst_closing(market, bid, chosen, 1),
    worst_closing(market, bid, chosen, 2),
    worst_closing(market, bid, chosen, 3),
    worst_closing(market, bid, chosen, 4),
  ]
}

spec fn worst_closing(market: Market, bid: Bid, chosen: StallIndex, at: StallIndex) -> Turn {
  if at == chosen { bid.turn } else { market.stalls[at].dearest_turn(bid.trader) }
}
