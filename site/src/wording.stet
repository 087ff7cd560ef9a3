// The sentences that the page makes out of the state of a game.
import ./look { stall_names }
import ./rules/game { Game }
import ./rules/goods { Good, how_many, matched_sets, mixed_sets }
import ./rules/market { Market, StallIndex }
import ./rules/seats { NameFault, Seats, longest_name }
import ./rules/stall { Stall, Turn, all_turns }
import ./rules/traders { Trader }

// Joins parts as in "a, b and c".
pub fn listed(parts: [Text]) -> Text {
  last = parts.last() else return ""
  if parts.size == 1 { last } else { "{parts[..parts.size - 1].join(", ")} and {last}" }
}

pub fn goods_text(goods: [Good]) -> Text {
  kinds = Good.all.filter(kind => goods.has(kind))
  listed(kinds.map(kind => how_many(goods, kind).with_noun(kind.name, "{kind.name}s")))
}

pub fn lead_text(seats: Seats, stall: Stall) -> Text {
  top = stall.bids.last() else return "No bids yet"
  "{subject(seats, top.trader, "lead", "leads")} at {top.coins}"
}

// A trader's name and a verb that agrees with it, as in "You lead" and "Zuri leads".
pub fn subject(seats: Seats, trader: Trader, yours: Str, theirs: Str) -> Text {
  "{seats.name(trader)} {if seats.is_solo() and trader == :you { yours } else { theirs }}"
}

pub fn last_move_text(market: Market, trader: Trader) -> Text {
  turn = all_turns.last_where(turn => market.has_spoken(trader, turn)) else return "Looking around"
  if market.latest_bid(trader) is some((at, bid)) and bid.turn == turn {
    return "Bid {bid.coins} at {stall_names[at]}"
  }

  "Passed on turn {turn}"
}

// The latest thing to have happened.
pub fn news_text(seats: Seats, market: Market) -> Text {
  if market.stalls.find_last_where(stall => stall.closed_at is not none) is some(at) {
    return sale_text(seats, stall_names[at], market.stalls[at])
  }

  trader = market.last_speaker() else return "Choose a stall, and open the bidding."
  (at, bid) = market.last_raise() else return "{subject(seats, trader, "pass", "passes")}."
  "{subject(seats, trader, "bid", "bids")} {bid.coins} at {stall_names[at]}."
}

fn sale_text(seats: Seats, name: Str, stall: Stall) -> Text {
  closing = "{name} closed on turn {stall.closed_at else return ""}"
  sale = stall.sale() else return "{closing}, before anyone had bid."
  "{closing}. {subject(seats, sale.trader, "buy", "buys")} {goods_text(stall.goods)} for {sale.coins}."
}

pub fn odds_text(game: Game, person: Trader) -> Text {
  whose: Text = if game.seats.is_solo() { "Your" } else { "{game.seats.name(person)}'s" }
  "{whose} leads would buy {game.market.stalls_expected(person).to_fixed(1)} stalls on average."
}

pub fn luck_text(game: Game, person: Trader) -> Text {
  market = game.market
  stalls = market.stalls_bought(person).with_noun("stall", "stalls")
  coins = (market.purse(person) - market.coins_left(person)).with_noun("coin", "coins")
  bought = "{game.seats.name(person)} bought {stalls} for {coins}"
  average = market.stalls_expected(person).to_fixed(1)
  if game.seats.is_solo() {
    return "{bought}. With average dice, you'd have bought {average}."
  }

  // Four of these have to fit on a phone.
  "{bought} ({average} stalls with average dice)."
}

pub fn sets_text(goods: [Good]) -> Text {
  (matched, mixed) = (matched_sets(goods), mixed_sets(goods))
  var parts = List<Text>()
  if matched > 0 { parts.push(matched.with_noun("matched set", "matched sets")) }
  if mixed > 0 { parts.push(mixed.with_noun("mixed set", "mixed sets")) }
  if parts.is_empty() { "No sets" } else { parts.join(", ") }
}

// What this bid could cost the holder at their next word, or else the closings for which it's
// refused.
pub fn bid_note(game: Game, chosen: StallIndex, coins: Int) -> Text {
  (market, holder) = (game.market, game.holder())
  (is_solo, name) = (game.seats.is_solo(), game.seats.name(holder))
  bid_turn = all_turns.first_where(turn => not market.has_spoken(holder, turn)) else {
    if is_solo { return "You've had your last word in this market." }
    return "{name} has had their last word in this market."
  }

  stake = market.stake_with_bid(holder, chosen, coins)
  purse = market.purse(holder)
  if stake <= purse {
    (whom, whose) = if is_solo { ("you", "your") } else { (name[..], "their") }
    return "With this bid, the dice could cost {whom} up to {stake} of {whose} {purse} coins."
  }

  debt = if is_solo { "you'd owe {stake} and have" } else { "{name} would owe {stake} and has" }
  "Too dear. If {worst_closings(market, holder, chosen, bid_turn)}, {debt} only {purse}."
}

fn worst_closings(market: Market, holder: Trader, chosen: StallIndex, bid_turn: Turn) -> Text {
  var parts = List<Text>()
  for at, stall in market.stalls {
    if at != chosen and stall.most_owed(holder) == 0 { continue }
    turn = if at == chosen { bid_turn } else { stall.dearest_turn(holder) }
    parts.push("{stall_names[at]}{if parts.is_empty() { " closed" } else { "" }} on turn {turn}")
  }

  listed(parts)
}

pub fn verdict_text(game: Game) -> Text {
  winners = Trader.all.filter(trader => game.place(trader) == 1)
  if winners is [winner] {
    return "{subject(game.seats, winner, "ride", "rides")} home richest"
  }

  "{listed(winners.map(winner => game.seats.name(winner)))} share the win"
}

pub fn fault_text(fault: NameFault) -> Text {
  match fault {
    :empty => "A name can't be empty."
    :too_long => "A name has at most {longest_name} characters."
    :is_you => "A name can't be “You”."
    :taken => "Another seat has that name."
  }
}
