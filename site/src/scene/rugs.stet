// The rug in front of each stall is the record of its auction. It has a stripe for each turn, in
// the color of whoever led when that turn ended.
import browser
import ../look { cloth, ink }
import ../rules/seats { Seats, key_of, letters }
import ../rules/stall { Bid, Stall, all_turns }
import ../rules/traders { Trader }
import ./layout { Layout }
import ./paint { Box, Pen, fill_box, fill_path, placed, write }

const border_color = "#2e1a1c"
const bare_color = "#5d4038"

pub fn draw_rug(pen: Pen, layout: Layout, names: [Text], at: Int, stall: Stall, current_turn: Int) {
  rug = layout.rug(at)
  draw_fringe(pen, rug)
  fill_box(pen, border_color, rug.grown(3.0), radius: 3.0)
  for turn in all_turns {
    stripe = layout.stripe(at, turn)
    leader = stall.leader_at(turn)
    weave(pen, stripe, leader)
    if turn <= current_turn and leader is some(bid) { label(pen, stripe, names, bid) }

    // Once a stall has closed, the turns before that no longer matter.
    if turn < (stall.closed_at else 0) { fill_box(pen, "rgb(46 26 28 / 0.5)", stripe) }
  }
}

fn draw_fringe(pen: Pen, rug: Box) {
  pen.stroke_style = "#f1d9ae"
  pen.line_width = 1.5
  pen.begin_path()
  for tassel in 0..=16 {
    x = rug.x + rug.width * F64(tassel) / 16.0
    pen.move_to(x, rug.y)
    pen.line_to(x + 1.0, rug.y - 8.0)
  }

  pen.stroke()
}

fn weave(pen: Pen, stripe: Box, leader: Bid?) {
  color = if leader is some(bid) { cloth(bid.trader) } else { bare_color }
  fill_box(pen, color, Box { ..stripe, y: stripe.y + 0.6, height: stripe.height - 1.2 })
  thread = if leader is some(bid) { ink(bid.trader) } else { "#fff6e6" }
  pen.global_alpha = if leader is none { 0.08 } else { 0.25 }
  inset = min(stripe.width * 0.075, stripe.height * 0.4)
  for x in [stripe.x + inset, stripe.right() - inset] {
    placed(pen, x, stripe.center_y(), inset / 10.0, () => {
      fill_path(pen, thread, "M0-10l7 10-7 10-7-10zM0-4l-3 4 3 4 3-4z")
    })
  }

  pen.global_alpha = 1
}

fn letter_size(stripe: Box) -> F64 { min(stripe.height * 0.68, 16.0) }

fn label(pen: Pen, stripe: Box, names: [Text], bid: Bid) {
  (x, y, size) = (stripe.center_x(), stripe.center_y(), letter_size(stripe))
  room = min(0.86 * stripe.width, 5.6 * size)
  write(pen, ink(bid.trader), stripe_text(names, bid), x, y, size, room: room)
}

fn stripe_text(names: [Text], bid: Bid) -> Text { "{names[Int(bid.trader)]} {bid.coins}" }

// The names are there for those who can't tell the colors apart. A narrow rug has just initials.
pub fn stripe_names(layout: Layout, seats: Seats) -> List<Text> {
  stripe = layout.stripe(0, 1)
  names = Trader.all.map(trader => seats.name(trader))
  if stripe.width >= 6.0 * letter_size(stripe) { return names }
  keys = names.map(name => letters(name).map(letter => key_of(letter)))
  List.filled_by(names.size, seat => initial(letters(names[seat]), keys, seat))
}

// An initial that's shared is followed by a letter that those other names lack, or else by the
// seat's number. `keys` has each seat's letters, without their capitals.
fn initial(name: [Text], keys: [List<Text>], seat: Int) -> Text {
  own = keys[seat]
  alike = keys.filter(other => other != own and other[0] == own[0])
  if alike.is_empty() { return name[0] }
  rare = own.find_where(key => not key.is_empty() and not alike.any(other => other.has(key)))
  "{name[0]}{if rare is some(at) { name[at][..] } else { ["¹", "²", "³", "⁴"][seat] }}"
}

pub fn outline_stripe(pen: Pen, stripe: Box, color: Str) {
  frame = stripe.grown(1.5)
  pen.stroke_style = color
  pen.line_width = 3
  pen.begin_path()
  pen.round_rect(frame.x, frame.y, frame.width, frame.height, 4.0)
  pen.stroke()
}
