// After something changes, a press may have been meant for what was there before. So some buttons
// rest for a moment, in which they look unavailable, and they and their keys do nothing.
import ./choices
import ./last_move
import ./play

const pause_time = 800ms

// One button takes every step after the bidding. That's `go_on` whatever it says, and it's also
// `roll` while it says "Roll the dice".
pub type Button = bid | pass | take_back | roll | go_on

const every_button: List<Button> = [:bid, :pass, :take_back, :roll, :go_on]

// What starts each pause, and which buttons it stops. Most also drop a press that's down at any
// time in the pause, even if it's lifted afterward. Take back always does that, as take_back.stet
// says.
pub table Pause | stops: List<Button>       | drops_held_press: Bool {
  // This tab has left the title, or crossed the desert to another market (journey.stet).
  arrival       | every_button              | false
  // A press has found that this tab had missed another's saves (moves.stet and rolling.stet).
  catch_up      | every_button              | false
  // A dialog has closed in this tab (dialogs.stet, and app.stet's question).
  dialog        | [:bid, :pass, :roll]      | true
  // The rest start by themselves, as `is_due` says.
  handover      | [:bid, :pass]             | true
  take_back     | [:bid, :pass, :take_back] | true
  new_price     | [:bid]                    | true
  last_move     | [:roll]                   | true
}

// The latest game for which the pauses have been started.
var known_game = play.game

// This goes by the game and not by the presses, since any tab may be the one to change it.
fn is_due(pause: Pause) -> Bool {
  match pause {
    :handover => play.holder != @known_game.holder()
    :take_back => play.game.has_lost_move_of(@known_game)
    :new_price => choices.is_offer_new
    :last_move => play.market.speaker() is none and not play.game.has_bids_of(@known_game)
    :arrival | :catch_up | :dialog => false
  }
}

// An imported file's tasks run first, so a new game's choices have been reset by now.
task start_those_due {
  restart on play.game, choices.is_offer_new

  for pause in Pause.all {
    if is_due(pause) { start(pause) }
  }

  @known_game = play.game
  choices.note_offer()
}

// A tab that has been opened or woken since the last move waits out what's left of its pause.
pub fn join_last_move() {
  age = last_move.read_age()
  if not @started.has(:last_move) and 0s <= age < pause_time { start(:last_move, pause_time - age) }
}

task join_on_opening { join_last_move() }

// This is kept in a var, since a claim can't ask `start.running_for`.
var started = Set<Pause>()

pub action start(pause: Pause, time: Duration = pause_time) {
  restart if running for pause

  @started.add(pause)
  await sleep(time)
  @started.swap_remove(pause)
}

pub live under_way = Pause.all.filter(pause => @started.has(pause) or is_due(pause))

pub fn is_resting(button: Button) -> Bool { @under_way.any(pause => pause.stops.has(button)) }

pub fn drops_press(button: Button) -> Bool {
  @under_way.any(pause => pause.stops.has(button) and pause.drops_held_press)
}
