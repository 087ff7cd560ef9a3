// The rule about sales in the brief's own words, for the claims about purses and goods to use. It
// reads a stall's bids and its closing turn, and calls none of the code that works out a sale.
import ./goods { Good }
import ./market { Market }
import ./stall { Bid, Stall }
import ./traders { Trader }

// The bid was made by the end of the closing turn, and none that was made by then is higher.
spec fn wins(stall: Stall, bid: Bid) -> Bool {
  closing = stall.closed_at else return false
  bid.turn <= closing
    and every other in stall.bids { other.turn > closing or other.coins <= bid.coins }
}

// What the trader has to pay for this stall.
pub spec fn price_for(stall: Stall, trader: Trader) -> Int {
  stall.bids.first_where(bid => bid.trader == trader and wins(stall, bid))?.coins else 0
}

// What the trader gets from this stall.
pub spec fn goods_for(stall: Stall, trader: Trader) -> [Good] {
  if any bid in stall.bids { bid.trader == trader and wins(stall, bid) } { stall.goods } else { [] }
}

spec fn copies(goods: [Good], kind: Good) -> Int { goods.count(good => good == kind) }

// The four traders never carry off more of a good than the stalls had.
pub proof fn no_good_is_sold_twice(market: Market, kind: Good) {
  claim Trader.all.sum(trader => copies(market.bought_by(trader), kind))
    <= market.stalls.sum(stall => copies(stall.goods, kind))

  none_sells_twice(market.stalls, kind)
}

proof fn none_sells_twice(stalls: [Stall], kind: Good) {
  claim Trader.all.sum(trader => copies(stalls.flat_map(stall => stall.bought_by(trader)), kind))
    <= stalls.sum(stall => copies(stall.goods, kind))

  if stalls.size > 0 {
    none_sells_twice(stalls[..stalls.size - 1], kind)
    sells_once(stalls[stalls.size - 1], kind)
  }
}

proof fn sells_once(stall: Stall, kind: Good) {
  claim Trader.all.sum(trader => copies(stall.bought_by(trader), kind)) <= copies(stall.goods, kind)
}

// Someone who never bid keeps every coin, and gets nothing.
pub proof fn onlookers_pay_nothing(market: Market, trader: Trader) {
  require every stall in market.stalls {
    every bid in stall.bids { bid.trader != trader }
  }

  claim market.coins_left(trader) == market.purse(trader) and market.bought_by(trader).is_empty()
}
