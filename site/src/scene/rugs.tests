import ../helpers { amira_and_jo, seats_of }

// What each trader's stripe says of a bid of 14, on a canvas this wide.
fn stripes(seats: Seats, width: F64) -> List<Text> {
  names = stripe_names(Layout { width, height: 520.0 }, seats)
  Trader.all.map(trader => stripe_text(names, Bid { turn: 3, trader, coins: 14 }))
}

expect stripes(Seats(), 950.0) == ["You 14", "Nadira 14", "Basim 14", "Zuri 14"]
expect stripes(Seats(), 380.0) == ["Y 14", "N 14", "B 14", "Z 14"]
expect stripes(amira_and_jo(), 950.0) == ["Amira 14", "Jo 14", "Basim 14", "Zuri 14"]

test "a narrow rug has a whole character for an initial" {
  expect stripes(seats_of(["E\u{301}va", "李明", "🇲🇦Ali", "rival"]), 380.0)
    == ["E\u{301} 14", "李 14", "🇲🇦 14", "Z 14"]
}

test "a narrow rug tells apart those who share an initial" {
  expect stripes(seats_of(["Jo", "joan", "Zoe", "rival"]), 380.0)
    == ["J¹ 14", "ja 14", "Zo 14", "Zu 14"]
}
