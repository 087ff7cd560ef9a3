// How the rivals choose their moves. They see just what a person sees, and the market has no
// closing turns in it while anyone can bid, so there's nothing for them to peek at.
import random
import ./game { Game, market_count }
import ./goods { Good, added_worth, how_many, matched_set_size, mixed_sets }
import ./market { Market, Move, StallIndex, stall_count }
import ./stall { turn_count }
import ./traders { Trader }

data Temper {
  largest_raise: Int,
  // How much they fear being outbid. A nervous trader jumps the price to scare the others off.
  nerves: F64,
  // How much profit they think it takes to half tempt someone into outbidding them.
  temptation: F64 = 3.0,
  // What it costs them to tie up one coin for a whole market.
  thrift: F64,
  // How much they enjoy taking a stall from someone who wants it.
  spite: F64,
}

table own_temper(trader: Trader) -> Temper {
  :nadira => Temper { largest_raise: 4, nerves: 1.2, thrift: 0.03, spite: 0.0 }
  :basim  => Temper { largest_raise: 2, nerves: 1.0, thrift: 0.05, spite: 0.0 }
  :zuri   => Temper { largest_raise: 3, nerves: 1.0, thrift: 0.04, spite: 0.1 }
  :you    => Temper { largest_raise: 3, nerves: 1.0, thrift: 0.04, spite: 0.0 }
}

// A shrewd rival knows that a cheap lead in a small stall is left alone for longest, and that a
// lost lead ties up coins which the late turns will need. These numbers were found by playing many
// games.
const shrewd_temper = Temper {
  largest_raise: 2,
  nerves: 2.5,
  temptation: 20.0,
  thrift: 0.4,
  spite: 0.3,
}

// A raise that promises fewer coins than this isn't worth the bother.
const least_gain = 0.05

// The whim blurs a rival's judgment a little, so that they can't be read exactly.
pub fn choose_move(game: Game, trader: Trader, whim: Int) -> Move {
  claim if game.market.speaker() == trader { game.market.refusal(trader, result) is none }

  temper = if game.seats.role(trader) == :shrewd { shrewd_temper } else { own_temper(trader) }
  var rng = random.new(whim), best = Move.pass, best_gain = least_gain
  for at in 0..stall_count {
    outlook = outlook_for(game, trader, temper, at)
    liking = 0.85 + 0.3 * rng.float()
    price = game.market.stalls[at].top_price()
    for coins in price + 1..=min(price + temper.largest_raise, game.market.bid_limit(trader, at)) {
      gain = liking * outlook.gain_from_bid(game.market, coins)
      if gain > best_gain { (best, best_gain) = (:raise(at, coins), gain) }
    }
  }

  best
}

// How one stall looks to one trader. `values` has what its goods are worth to each seat.
data Outlook { trader: Trader, temper: Temper, at: StallIndex, values: List<F64> }

fn outlook_for(game: Game, trader: Trader, temper: Temper, at: StallIndex) -> Outlook {
  goods = game.market.stalls[at].goods
  Outlook { trader, temper, at, values: Trader.all.map(seat => value_to(game, seat, goods)) }
}

fn value_to(game: Game, trader: Trader, goods: [Good]) -> F64 {
  owned = game.goods(trader)
  markets_to_come = F64(market_count - game.market_number())
  F64(added_worth(owned, goods)) + markets_to_come * (promise(owned + goods) - promise(owned))
}

// A rough worth for the unfinished sets in a collection, for each market that's still to come.
fn promise(goods: [Good]) -> F64 {
  pairs = Good.all.count(kind => how_many(goods, kind) % matched_set_size == 2)
  spare_kinds = Good.all.count(kind => how_many(goods, kind) > mixed_sets(goods))
  2.0 * F64(pairs) + 0.25 * F64(spare_kinds * spare_kinds)
}

// The coins that the trader expects to gain by this bid, as against leaving the stall alone.
fn Outlook.gain_from_bid(self, market: Market, coins: Int) -> F64 {
  stall = market.stalls[@at]
  share_left = F64(turn_count + 1 - market.turn()) / F64(turn_count)
  tied_up = @temper.thrift * F64(coins - stall.most_owed(@trader)) * share_left
  gain = @gain_from_lead(market, coins) - tied_up
  leader = stall.bids.last() else return gain
  if leader.trader == @trader { return gain - @gain_from_lead(market, leader.coins) }
  spoiled = max(@values[Int(leader.trader)] - F64(leader.coins), 0.0)
  gain + @temper.spite * spoiled * @chance_to_buy(market, coins)
}

fn Outlook.gain_from_lead(self, market: Market, coins: Int) -> F64 {
  @chance_to_buy(market, coins) * (@values[Int(@trader)] - F64(coins))
}

// The chance that a lead at this price is still standing at the closing turn.
fn Outlook.chance_to_buy(self, market: Market, coins: Int) -> F64 {
  var lasts_this_turn = 1.0, lasts_a_turn = 1.0
  for other in Trader.all {
    if other == @trader { continue }
    lets_it_stand = 1.0 - @chance_of_raise(market, other, coins)
    lasts_a_turn *= lets_it_stand
    if not market.has_spoken(other, market.turn()) { lasts_this_turn *= lets_it_stand }
  }

  var still_leading = lasts_this_turn, turns_led = 0.0
  for _ in market.turn()..=turn_count {
    turns_led += still_leading
    still_leading *= lasts_a_turn
  }

  turns_led / F64(turn_count)
}

// A guess at how likely another trader is to beat this price on one of their moves. It levels off
// however large the profit is, since they have four other stalls to watch.
fn Outlook.chance_of_raise(self, market: Market, other: Trader, coins: Int) -> F64 {
  if coins >= market.bid_limit(other, @at) { return 0.0 }
  profit = max(@values[Int(other)] - F64(coins + 1), 0.0)
  0.3 * @temper.nerves * profit / (profit + @temper.temptation)
}
