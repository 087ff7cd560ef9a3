// The four traders, in the order of their seats.

pub table Trader | label: Str {
  you            | "You"
  nadira         | "Nadira"
  basim          | "Basim"
  zuri           | "Zuri"
}

pub const trader_count = 4
