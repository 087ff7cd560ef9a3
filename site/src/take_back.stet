// The button that takes back a slip. It's in the header, so that it's far from Bid and Pass, and
// stays put when the bidding ends.
import icons { Icon }
import ./move_button { MoveButton }
import ./play

pub view TakeBack() {
  <MoveButton
    class="small"
    id="take-back"
    aria-disabled={not play.can_take_back}
    is_paused={not play.can_take_back}
    on.press={
      play.take_back()

      // Bid takes the focus if the bidding reopens, and a further press would land there.
      Window.focus("take-back")
    }
  >
    <Icon name={icons.undo_2}/>
    "Take back"
  </MoveButton>
}
