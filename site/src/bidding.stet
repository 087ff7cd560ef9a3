// The controls for the twelve turns of bidding.
import icons { Icon }
import ./choices
import ./look { cloth, ink, stall_names }
import ./move_button { MoveButton }
import ./moves
import ./pauses
import ./pictures { Portrait }
import ./play
import ./rules/stall { turn_count }
import ./rules/traders { Trader, speaking_order }
import ./take_back
import ./wording { bid_note, lead_text }

// These buttons are never really disabled, or they'd lose the keyboard's focus after every move.
pub view Bidding(speaker: Trader) {
  var takes_focus = not take_back.has_focus()

  <div class="turn">
    <h2>"Turn {play.market.turn()} of {turn_count}"</h2>
    if not play.seats.is_solo() { <Holder/> }
    <SpeakingOrder speaker={speaker}/>
  </div>
  <div class="choice">
    <strong>"{stall_names[choices.stall]} stall"</strong>
    <span class="lead">{lead_text(play.seats, play.market.stalls[choices.stall])}</span>
  </div>
  <div class="moves">
    <Stepper/>
    <MoveButton
      class="primary"
      id="bid"
      autofocus={@takes_focus}
      aria-disabled={not moves.can_move(:bid) or choices.is_too_dear}
      is_paused={pauses.drops_press(:bid)}
      on.press={moves.bid()}
    >
      "Bid {choices.offer}"
    </MoveButton>
    <MoveButton
      aria-disabled={not moves.can_move(:pass)}
      is_paused={pauses.drops_press(:pass)}
      on.press={moves.pass()}
    >
      "Pass"
    </MoveButton>
  </div>
  <p class="note" class.refused={choices.is_too_dear}>
    {bid_note(play.game, choices.stall, choices.offer)}
  </p>
}

view Holder() {
  <div class="holder" role="group" aria-label="At the controls" aria-live="polite">
    <Portrait trader={play.holder}/>
    <strong>{play.seats.name(play.holder)}</strong>
  </div>
}

view SpeakingOrder(speaker: Trader) {
  <ol class="order" aria-label="Order of speaking">
    for trader in speaking_order(play.market.turn()) key trader.name {
      <li
        class.speaking={trader == speaker}
        class.spoken={play.market.has_spoken(trader, play.market.turn())}
        style.--cloth={cloth(trader)}
        style.--ink={ink(trader)}
      >
        {play.seats.name(trader)}
      </li>
    }
  </ol>
}

view Stepper() {
  <div class="stepper">
    <button
      aria-label="Offer less"
      aria-disabled={choices.offer == choices.lowest_offer}
      on.click={choices.change_offer(-1)}
    >
      <Icon name={icons.minus}/>
    </button>
    <button
      aria-label="Offer more"
      aria-disabled={choices.offer == choices.highest_offer}
      on.click={choices.change_offer(1)}
    >
      <Icon name={icons.plus}/>
    </button>
  </div>
}
