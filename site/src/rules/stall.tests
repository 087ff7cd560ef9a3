// You lead turns 2 to 4 at 3 coins. Basim's 5 is beaten within turn 5 by Zuri's 6, which leads
// until your 9 in turn 11.
fn contested() -> Stall {
  var stall = Stall([:silk])
  stall.raise(Bid { turn: 2, trader: :you, coins: 3 })
  stall.raise(Bid { turn: 5, trader: :basim, coins: 5 })
  stall.raise(Bid { turn: 5, trader: :zuri, coins: 6 })
  stall.raise(Bid { turn: 11, trader: :you, coins: 9 })
  stall
}

fn sale_at(turn: Turn) -> (Trader, Int)? {
  var stall = contested()
  stall.close(turn)
  sale = try stall.sale()
  (sale.trader, sale.coins)
}

test "a stall goes to whoever led at its closing turn, for that bid" {
  expect sale_at(1) is none
  expect sale_at(2) == (Trader.you, 3) and sale_at(4) == (Trader.you, 3)
  expect sale_at(5) == (Trader.zuri, 6) and sale_at(10) == (Trader.zuri, 6)
  expect sale_at(11) == (Trader.you, 9) and sale_at(12) == (Trader.you, 9)
}

test "nothing is sold or paid while a stall is open" {
  expect contested().sale() is none
  expect contested().paid_by(:you) == 0
}

test "a trader's chance is the number of turns that they led" {
  expect Trader.all.map(trader => contested().turns_led(trader, 12)) == [5, 0, 0, 6]
  expect Trader.all.map(trader => contested().turns_led(trader, 6)) == [3, 0, 0, 2]
  expect contested().turns_led(:you, 0) == 0
}

test "a bid that was beaten later can still cost, but one beaten in its own turn can't" {
  expect Trader.all.map(trader => contested().most_owed(trader)) == [9, 0, 0, 6]
}
