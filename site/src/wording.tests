import ./helpers { skirmish_after }
import ./rules/stall { Bid }

// The turn in which the player next speaks, found by letting the rivals pass until then.
fn turn_of_next_word(take market: Market) -> Turn? {
  while market.speaker() is some(trader) {
    if trader == :you { return market.turn() }
    market.play(trader, :pass)
  }

  none
}

// The turn on which the note has this stall close, if it names the stall.
fn closing_in(note: Str, name: Str) -> Int? {
  (_, after) = note.replace(" closed", "").replace(",", " ").cut_text("{name} on turn ")
  (try after).cut(' ').0.to_int()
}

test "at any point in the bidding, the closings that a refusal names cost just what it says" {
  game = skirmish_after(each(0..48))
  market = game.market
  for chosen in 0..5 {
    note = bid_note(game, chosen, 31)
    turn = turn_of_next_word(market) else {
      expect not note.contains("owe") and not note.contains("cost")
      continue
    }

    var stalls = copy market.stalls, owed = 0
    stalls[chosen].raise(Bid { turn, trader: :you, coins: 31 })
    for at, stall in stalls {
      if closing_in(note, stall_names[at]) is some(closing) { owed += stall.owed_at(closing, :you) }
    }

    expect owed > 30 and note.ends_with("you'd owe {owed} and have only 30.")
  }
}
