// Which of the page's own dialogs is open.
import ./pauses

pub type Kind = help | seats

pub var open: Kind? = none

pub fn show(kind: Kind) { @open = kind }

pub fn close() {
  @open = none
  pauses.start(:dialog)
}
