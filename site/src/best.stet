// The best fortune from games with one person. It's kept apart from play.stet so that it can't
// reach the game's slot.
import storage

live saved = storage.slot("best-fortune", 0)
pub live fortune = @saved.value

pub fn note(final_fortune: Int) { @saved.change(it => it = max(it, final_fortune)) }
