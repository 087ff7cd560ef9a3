// The rolling of a market's dice, one stall after another.
import ./best
import ./journey
import ./pauses
import ./play
import ./rules/game { Game }
import ./rules/market { StallIndex }
import ./rules/stall { Turn, turn_count }
import ./saving { save }
import ./sounds

const tumble_time = 800ms
const sale_time = 1300ms

// The stall whose die is in the air.
pub var tumbling: StallIndex? = none

// The game that was on show at the press that began the latest roll.
var rolled_for: Game? = none

pub live is_under_way = roll_dice.running

pub fn roll() {
  before = play.game
  if catch_up_to_roll() is some(shown) { roll_dice(shown) }

  // This comes last, since a press still counts if all that the tab had missed was some dice.
  if play.game != before { pauses.start(:catch_up) }
}

// Reads what other tabs have saved, and joins any pause after their last move. If the press on Roll
// the dice still counts, this gives the game that was on show at it. app.stet claims that every die
// starts here.
fn catch_up_to_roll() -> Game? {
  claim if result is some(shown) {
    shown == old play.game
      and not pauses.under_way.has(:last_move)
      and not pauses.under_way.has(:dialog)
  }

  shown = play.game
  play.catch_up()
  pauses.join_last_move()
  if play.game.has_bids_of(shown) and not pauses.is_resting(:roll) { shown } else { none }
}

// A die is drawn from the browser's own randomness as it stops, and is saved in the same moment.
action roll_dice(shown: Game) {
  skip if running

  @rolled_for = shown
  journey.put_away_results()
  while play.market.next_to_close() is some(at) {
    @tumbling = at
    sounds.tumble()
    await sleep(tumble_time)
    land_die(shown, at)
    @tumbling = none
    sounds.sale(play.seats, play.market.stalls[at].sale()?.trader)
    if play.game.is_over() and play.seats.is_solo() { best.note(play.game.fortune(:you)) }
    await sleep(sale_time)
  }
}

// Any tab may take the last move back, or go on to another market or game.
task stop_for_other_bids {
  run while @is_under_way and @rolled_for is some(shown) and not play.game.has_bids_of(shown)

  stop()
}

pub fn stop() {
  roll_dice.stop()
  @tumbling = none
}

fn land_die(shown: Game, at: StallIndex) {
  // Nothing waits between drawing the die and saving it.
  claim never uses Timer

  if play.game.has_bids_of(shown) { save(play.game, :die(at, die_for(at) else return)) }
}

// There's none if another tab has closed the stall while the die tumbled.
fn die_for(at: StallIndex) -> Turn? {
  claim (result is none) == (play.market.next_to_close() != at)
  claim before roll_die() { old play.market.speaker() is none }
  claim roll_die.calls.size <= 1
  claim if result is some(face) { roll_die returned face }

  if play.market.next_to_close() == at { roll_die() } else { none }
}

fn roll_die() -> Turn {
  // Each of twelve equally likely draws gives a turn of its own.
  claim Random.below.calls.size == 1
  claim any Random.below(faces) returned drawn { faces == 12 and result == drawn + 1 }

  1 + Random.below(turn_count)
}
