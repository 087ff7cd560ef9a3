// The keys for bidding. One list feeds both the listener and the help, so they can't disagree.
import widgets/shortcuts { Command }
import ./journey
import ./play
import ./rules/market { stall_count }

pub type Key = left | right | more | less | bid | pass

pub const commands: List<Command<Key>> = [
  Command { id: :left, label: "Previous stall", keys: "left" },
  Command { id: :right, label: "Next stall", keys: "right" },
  Command { id: :more, label: "Offer more", keys: "up" },
  Command { id: :less, label: "Offer less", keys: "down" },
  Command { id: :bid, label: "Bid", keys: "b" },
  Command { id: :pass, label: "Pass", keys: "p" },
]

var listener = shortcuts.Listener()

pub fn hear(event: KeyEvent) {
  if journey.stage != :market or play.market.speaker() is none { return }
  key = key_for(event) else return
  match key {
    :left => play.choose(max(play.chosen - 1, 0))
    :right => play.choose(min(play.chosen + 1, stall_count - 1))
    :more => play.change_offer(1)
    :less => play.change_offer(-1)
    :bid => if not event.repeat { play.bid() }
    :pass => if not event.repeat { play.pass() }
  }
}

// This is apart from `hear` so that the proofs of app.stet's claims needn't look into the widget.
fn key_for(event: KeyEvent) -> Key? { @listener.press(event, commands) }
