// A button that makes a move, or takes a step after the bidding. One press does that once at most.
import ./sounds

type Pointer = up | down | dropped

// A click only comes as the pointer lifts, so it's dropped if `is_paused` was true on the way.
pub view MoveButton(children: view(), on.press, is_paused: Bool = false, ...button) {
  var pointer = Pointer.up

  task drop_click {
    run while @pointer == :down and is_paused

    @pointer = :dropped
  }

  // The browser would click as Space lifts, when the button may say something else.
  fn hear(event: KeyEvent) {
    if event.key is not ("Enter" | " ") or event.alt or event.ctrl or event.meta { return }
    event.prevent_default()
    if not event.repeat { press() }
  }

  fn press() {
    sounds.wake()
    on.press()
  }

  <button
    ...
    on.keydown={hear(event)}
    on.keyup={if event.key == " " { event.prevent_default() }}
    on.pointerdown={@pointer = :down}
    on.click={
      // A finger clicks whatever is under it by then, even if it went down on something else.
      if @pointer == :down or (@pointer == :up and not event.touch) { press() }
      @pointer = :up
    }
  >
    children()
  </button>
}
