// The page's own dialogs, and the pause after any dialog closes.
const pause_time = 800ms

pub type Kind = help | seats

pub var open: Kind? = none

pub fn show(kind: Kind) { @open = kind }

pub fn close() {
  @open = none
  pause()
}

// A press that comes now may be a second one on the dialog's button.
pub action pause() {
  restart if running

  await sleep(pause_time)
}
