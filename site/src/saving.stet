// The only way to change the saved game, and what every caller has to prove. app.stet has the
// claims about where each step comes from.
import ./choices
import ./pauses
import ./play
import ./rules/game { Game }
import ./rules/steps { Step }

// `seen` is the game that the step was chosen for. If a newer one has been saved, this tab just
// catches up, and the result is false.
pub fn save(seen: Game, step: Step) -> ignorable Bool {
  // A person only moves in the game on show, while the controls are theirs, and not in the pause
  // after they got them.
  proved require if step is :move(trader, _) and seen.seats.is_person(trader) {
    seen == play.game and trader == play.holder and not pauses.under_way.has(:handover)
  }

  // They only bid at the chosen stall and for the button's price, and never while Bid is paused.
  proved require if step is :move(trader, :raise(at, coins)) and seen.seats.is_person(trader) {
    at == choices.stall and coins == choices.offer and not pauses.under_way.has(:new_price)
  }

  // A move is only taken back from the game on show, and no press counts in the pause after that.
  // Nor does a person move in the pause after a dialog.
  proved require if step is :take_back {
    seen == play.game and not pauses.under_way.has(:take_back)
  }

  proved require if step is :move(trader, _) and seen.seats.is_person(trader) {
    not pauses.under_way.has(:take_back) and not pauses.under_way.has(:dialog)
  }

  claim if succeeds { Game.apply_to_seen(_, seen, step) returned _ }

  play.write(seen, step)
}
