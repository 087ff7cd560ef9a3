// The traders themselves, who walk to wherever their attention is.
import browser
import ../look { cloth, figure, ink }
import ../rules/market { Market }
import ../rules/traders { Trader }
import ./layout { Layout }
import ./motion { Motion }
import ./paint { Box, Pen, fill_box, fill_oval, fill_path, placed, write }

// A bid is called out for this many seconds.
const call_time = 1.3

pub fn draw_walkers(pen: Pen, layout: Layout, market: Market, motion: Motion) {
  scale = min(layout.height * 0.092, layout.column_width() * 0.45) / 50.0
  for seat, trader in Trader.all {
    walker = motion.walkers[seat]

    // Each has a spot of their own, so that all four can crowd around one stall.
    x = layout.column_x(walker.column) + (F64(seat) - 1.5) * 24.0 * scale
    placed(pen, x, layout.rug_top() - 9.0, scale, () => {
      fill_oval(pen, "rgb(30 12 10 / 0.3)", 0.0, 0.0, 14.0, 3.0)
      draw_body(pen, trader, walker.speed, motion.seconds + F64(seat))
      if motion.move_age < call_time and market.last_speaker() == trader {
        draw_call(pen, trader, market.last_raise()?.1.coins, motion.move_age)
      }
    })
  }
}

fn draw_body(pen: Pen, trader: Trader, speed: F64, seconds: F64) {
  stride = speed.clamp(-1.0, 1.0)
  pen.save()
  pen.translate(0, -(seconds * 13.0).sin().abs() * 4.0 * stride.abs())
  pen.rotate(0.12 * stride + 0.02 * (seconds * 1.4).sin())
  for shape in figure(trader) { fill_path(pen, shape.color, shape.path) }
  pen.restore()
}

// A bubble with the price in it, or with dots for a trader who passes.
fn draw_call(pen: Pen, trader: Trader, coins: Int?, age: F64) {
  placed(pen, 0.0, -50.0, min(0.4 + age * 6.0, 1.0), () => {
    bubble = Box { x: -17.0, y: -29.0, width: 34.0, height: 22.0 }
    fill_box(pen, "white", bubble.grown(1.5), radius: 12.0)
    fill_path(pen, "white", "M-5-7L0 0l5-7z")
    fill_box(pen, cloth(trader), bubble, radius: 11.0)
    write(pen, ink(trader), if coins is some(price) { "{price}!" } else { "···" }, 0.0, -18.0, 16.0)
  })
}
