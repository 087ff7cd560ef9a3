// When the latest market's last move was made, for a tab that didn't see it. It's kept apart from
// play.stet so that it can't reach the game's slot.
import storage

live made_at = storage.slot("last-move-at", Moment.epoch(), shows_notice: false)

pub fn note_made() { @made_at.set(Clock.now()) }

pub fn read_age() -> Duration {
  @made_at.read_again()
  Clock.now() - @made_at.value
}
