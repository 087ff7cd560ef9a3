// The pause between a market's last move and its dice, in which that move can be taken back. It's
// kept apart from play.stet so that it can't reach the game's slot.
import storage

const pause_time = 800ms

// This is for a tab that didn't see the move made, since it has been opened or woken since.
live made_at = storage.slot("last-move-at", Moment.epoch(), shows_notice: false)

pub fn note_made() { @made_at.set(Clock.now()) }
pub fn note_seen() { pause(pause_time) }

// Waits out what's left of the pause, wherever the move was made.
pub fn catch_up() {
  @made_at.read_again()
  age = Clock.now() - @made_at.value
  if not pause.running and 0s <= age < pause_time { pause(pause_time - age) }
}

task catch_up_on_opening { catch_up() }

pub action pause(time: Duration) {
  restart if running

  await sleep(time)
}
