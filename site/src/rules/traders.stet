// The four traders, in the order of their seats. `you` is the first seat, whoever sits in it, and
// seats.stet says what each is called in a game.
import json { Json }

pub table Trader | label: Str {
  you            | "You"
  nadira         | "Nadira"
  basim          | "Basim"
  zuri           | "Zuri"
}

pub Trader is Json

pub const trader_count = 4

// The first to speak moves one seat along each turn, so everyone has the last word equally often.
pub fn speaking_order(turn: Int) -> List<Trader> {
  List.filled_by(trader_count, place => speaker_at(turn, place))
}

pub fn speaker_at(turn: Int, place: Int) -> Trader {
  Trader.all[(turn - 1 + place).floor_mod(trader_count)]
}
