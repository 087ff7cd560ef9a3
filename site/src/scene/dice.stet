// Each stall's twelve-sided die. It tumbles on the rug, and then rides the dune up to its turn.
import browser
import math { tau }
import ./layout { Layout }
import ./motion { die_pause, die_ride }
import ./paint { Pen, fill_oval, mixed, placed, scatter, smoothed, write }

const resting_turn = 10

pub fn draw_tumbling_die(pen: Pen, layout: Layout, at: Int, seconds: F64) {
  stripe = layout.stripe(at, resting_turn)
  radius = 1.7 * die_radius(layout)
  bounce = (seconds * 11.0).sin().abs() * radius
  x = stripe.center_x() + (seconds * 6.0).sin() * radius * 0.4

  // These numbers are just for show. The real one isn't drawn until the die stops.
  blur = scatter((seconds * 14.0).to_int_clamped(0, 1_000_000_000), 31)
  face = (1.0 + 12.0 * blur).to_int_clamped(1, 12)
  draw_die(pen, x, stripe.center_y() - bounce, radius, seconds * 13.0, face)
}

// `age` is the number of seconds since it stopped.
pub fn draw_stopped_die(pen: Pen, layout: Layout, at: Int, face: Int, age: F64) {
  (start, end) = (layout.stripe(at, resting_turn), layout.stripe(at, face))
  radius = die_radius(layout)
  moved = smoothed((age - die_pause) / die_ride)
  x = mixed(start.center_x(), end.right() + radius * 0.1, moved)
  y = mixed(start.center_y(), end.center_y(), moved)
  draw_die(pen, x, y, radius * mixed(1.7, 1.0, moved), 0.0, face)
}

fn die_radius(layout: Layout) -> F64 { min(layout.column_width() * 0.19, 22.0) }

fn draw_die(pen: Pen, x: F64, y: F64, radius: F64, spin: F64, face: Int) {
  placed(pen, x, y, radius / 20.0, () => {
    fill_oval(pen, "rgb(30 12 8 / 0.35)", 2.0, 3.0, 20.0, 20.0)
    pen.rotate(spin)
    pen.stroke_style = "#8c6a45"
    pen.line_width = 0.8
    for side, shade in ["#f3e2c0", "#dcc39a", "#c9ac80", "#e2cba4", "#fff3da"] {
      step = 2 * side
      draw_facet(pen, shade, [
        (step, 14.0),
        (step, 20.0),
        (step + 1, 20.0),
        (step + 2, 20.0),
        (step + 2, 14.0),
      ])
    }

    draw_facet(pen, "#fffaf0", [(0, 14.0), (2, 14.0), (4, 14.0), (6, 14.0), (8, 14.0)])
    write(pen, "#3a1d12", "{face}", 0.0, 0.5, 17.0)
  })
}

// Each corner is a number of tenths of a circle from the top, and a distance from the middle.
fn draw_facet(pen: Pen, color: Str, corners: [(Int, F64)]) {
  pen.begin_path()
  for (tenths, distance) in corners {
    angle = tau * F64(tenths) / 10.0
    pen.line_to(distance * angle.sin(), -distance * angle.cos())
  }

  pen.close_path()
  pen.fill_style = color
  pen.fill()
  pen.stroke()
}
