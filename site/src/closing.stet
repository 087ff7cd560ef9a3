// The controls from the end of a market's bidding until the next market.
import ./play
import ./wording { luck_text, odds_text }

pub view Closing() {
  <div class="turn">
    if play.market.is_settled() {
      <h2>"The market is buried"</h2>
      <p>{luck_text(play.market)}</p>
    } else {
      <h2>"The sand returns"</h2>
      <p>{odds_text(play.market)}</p>
    }
  </div>
  <div class="moves">
    <button
      class="primary"
      autofocus
      aria-disabled={play.roll_dice.running}
      on.click={play.roll_dice()}
    >
      "Roll the dice"
    </button>
  </div>
}
