// The controls from the end of a market's bidding until the next market, or the next game.
import ./best
import ./dialogs
import ./journey
import ./look { market_names }
import ./move_button { MoveButton }
import ./pauses
import ./play
import ./rolling
import ./rules/game { allowance }
import ./take_back
import ./wording { luck_text, odds_text }

const dice_rule = "Each stall's die picks the turn that counts."

// What the button asks for next.
type Prompt = roll | next_market | count_fortunes | play_again

live prompt: Prompt = if not play.market.is_settled() {
  :roll
} else if not play.game.is_over() {
  :next_market
} else if journey.wants_results {
  :play_again
} else {
  :count_fortunes
}

live is_busy = rolling.is_under_way or journey.count_fortunes.running or journey.stage == :crossing

live button: pauses.Button = if @prompt == :roll { :roll } else { :go_on }

// One button shows each prompt in turn, so that it keeps the keyboard's focus.
pub view Closing() {
  var takes_focus = not take_back.has_focus()

  <div class="turn"><Summary/></div>
  <div class="moves">
    <MoveButton
      class="primary"
      autofocus={@takes_focus}
      aria-disabled={@is_busy or pauses.is_resting(@button)}
      is_paused={pauses.drops_press(@button)}
      on.press={follow_prompt()}
    >
      match @prompt {
        :roll => "Roll the dice"
        :next_market => "Next market"
        :count_fortunes => "Count the fortunes"
        :play_again => "Play again"
      }
    </MoveButton>
  </div>
}

fn follow_prompt() {
  // A roll minds its own pauses, once the tab has caught up.
  if @is_busy or pauses.is_resting(:go_on) { return }
  match @prompt {
    :roll => rolling.roll()
    :next_market => journey.cross_desert(play.game, :next_market)
    :count_fortunes => journey.count_fortunes()
    :play_again => dialogs.show(:seats)
  }
}

view Summary() {
  live luck = play.seats.people().map(person => luck_text(play.game, person))

  match @prompt {
    :roll => {
      <h2>"The sand returns"</h2>
      if play.seats.is_solo() {
        <p>"{dice_rule} {odds_text(play.game, :you)}"</p>
      } else {
        <p>{dice_rule}</p>
        <Figures lines={play.seats.people().map(person => odds_text(play.game, person))}/>
      }
    }
    :next_market => {
      <h2>"{market_names[play.game.market_number()]} is next, with {allowance} more coins each"</h2>
      <Figures lines={@luck}/>
    }
    :count_fortunes => {
      <h2>"The last market has closed"</h2>
      <Figures lines={@luck}/>
    }
    :play_again => {
      <h2>"The wind will rise again"</h2>
      if play.seats.is_solo() { <p>"Your best fortune so far is {best.fortune}."</p> }
    }
  }
}

// A line for each person.
view Figures(lines: List<Text>) {
  <div class="figures">
    for at, line in lines key at { <p>{line}</p> }
  </div>
}
