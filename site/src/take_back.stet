// The button that takes back a slip. It's in the header, so that it's far from Bid and Pass, and
// stays put when the bidding ends.
import icons { Icon }
import ./move_button { MoveButton }
import ./moves

// A button that appears mustn't take the focus from this one, or it would get the press.
pub fn has_focus() -> Bool {
  Window.find("#take-back", "id").any(((_, is_focused)) => is_focused)
}

// A held press is dropped if the button was unavailable on the way, whether or not for a pause.
pub view TakeBack() {
  <MoveButton
    class="small"
    id="take-back"
    aria-disabled={not moves.can_take_back}
    is_paused={not moves.can_take_back}
    on.press={
      moves.take_back()

      // Not every browser gives the focus to a button that's clicked.
      Window.focus("take-back")
    }
  >
    <Icon name={icons.undo_2}/>
    "Take back"
  </MoveButton>
}
