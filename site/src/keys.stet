// The keys for bidding. One list feeds both the listener and the help, so they can't disagree.
import widgets/shortcuts { Command }
import ./choices
import ./journey
import ./moves
import ./play
import ./rules/market { stall_count }

pub type Key = left | right | more | less | bid | pass

pub const commands: List<Command<Key>> = [
  Command { id: :left, label: "Previous stall", keys: "left" },
  Command { id: :right, label: "Next stall", keys: "right" },
  Command { id: :more, label: "Offer more", keys: "up" },
  Command { id: :less, label: "Offer less", keys: "down" },
  Command { id: :bid, label: "Bid", keys: "b" },
  Command { id: :pass, label: "Pass", keys: "p" },
]

var listener = shortcuts.Listener()

pub fn hear(event: KeyEvent) {
  if journey.stage != :market or play.market.speaker() is none { return }
  key = key_for(event) else return
  match key {
    :left => choices.choose(max(choices.stall - 1, 0))
    :right => choices.choose(min(choices.stall + 1, stall_count - 1))
    :more => choices.change_offer(1)
    :less => choices.change_offer(-1)
    :bid => if not event.repeat { moves.bid() }
    :pass => if not event.repeat { moves.pass() }
  }
}

// This is apart from `hear` so that the proofs of app.stet's claims needn't look into the widget.
fn key_for(event: KeyEvent) -> Key? { @listener.press(event, commands) }
