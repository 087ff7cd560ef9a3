// The sand that lies over the rugs, and the grains that blow across the picture.
import browser
import ../rules/stall { all_turns }
import ./desert { Light }
import ./layout { Layout }
import ./motion { Motion }
import ./paint { Pen, blend_down, fraction, mixed, scatter, smoothed, write }

// The sand is thin enough for buried stripes to show faintly.
const sand_opacity = 0.89

pub fn draw_dune(pen: Pen, layout: Layout, light: Light, motion: Motion) {
  blend_down(pen, light.sand, layout.rug_top(), layout.height)
  draw_sand(pen, layout, sand_opacity, motion.seconds, x => crest_at(layout, motion, x))
}

// This one rolls over the stalls themselves, and nothing shows through it.
pub fn draw_great_dune(pen: Pen, layout: Layout, light: Light, motion: Motion) {
  if motion.dune_top > 1.06 { return }
  top = motion.dune_top * layout.height
  blend_down(pen, light.sand, top, top + layout.height)
  draw_sand(pen, layout, 1.0, motion.seconds, x => {
    phase = x / layout.width * 7.0 + motion.dune_top * 5.0
    top + layout.height * (0.016 * phase.sin() + 0.005 * (phase * 2.3).sin())
  })
}

// Fills everything below the crest with the pen's present fill.
fn draw_sand(pen: Pen, layout: Layout, opacity: F64, seconds: F64, crest: fn(F64) -> F64) {
  pen.save()
  pen.begin_path()
  pen.move_to(-5, layout.height + 5.0)
  for step in -1..=161 {
    x = layout.width * F64(step) / 160.0
    pen.line_to(x, crest(x))
  }

  pen.line_to(layout.width + 5.0, layout.height + 5.0)
  pen.global_alpha = opacity
  pen.fill()
  pen.stroke_style = "rgb(255 250 230 / 0.75)"
  pen.line_width = 1.5
  pen.stroke()
  pen.clip()
  draw_ripples(pen, layout, seconds)
  pen.restore()
}

// The crest is nearly level across each rug, and slopes in the gaps between them.
fn crest_at(layout: Layout, motion: Motion, x: F64) -> F64 {
  last = motion.clear_turns.size - 1
  column = (x - layout.column_x(0.0)) / layout.column_width()
  left = column.floor().to_int_clamped(0, last - 1)
  half_rug = 0.46 * layout.rug(0).width / layout.column_width()
  slope = smoothed((column - F64(left) - half_rug) / (1.0 - 2.0 * half_rug))
  turns = mixed(motion.clear_turns[left], motion.clear_turns[left + 1], slope)
  drift = 1.0 + (x * 0.035 - motion.seconds * 0.7).sin() * 0.6 + (x * 0.013).sin() * 0.4
  layout.below_turn(turns) + 2.0 + 2.0 * drift
}

fn draw_ripples(pen: Pen, layout: Layout, seconds: F64) {
  pen.stroke_style = "rgb(120 64 24 / 0.13)"
  pen.begin_path()
  for ripple in 0..90 {
    length = 30.0 + 70.0 * scatter(ripple, 11)
    x = fraction(scatter(ripple, 12) + seconds * 0.002) * (layout.width + 100.0) - 100.0
    y = scatter(ripple, 13) * layout.height
    pen.move_to(x, y)
    pen.bezier_curve_to(x + length * 0.4, y - 7.0, x + length * 0.6, y + 5.0, x + length, y - 2.0)
  }

  pen.stroke()
}

pub fn draw_turn_numbers(pen: Pen, layout: Layout, motion: Motion, current_turn: Int?) {
  x = layout.rug(0).x - min(layout.rug(0).x * 0.52, 26.0)
  size = min(layout.row_height() * 0.6, 15.0)
  write(pen, "#f6dfba", "Turn", x, layout.rug_top() - 10.0, size * 0.85)
  for turn in all_turns {
    y = layout.stripe(0, turn).center_y()
    is_buried = y > crest_at(layout, motion, x)
    color = if is_buried { "#7a4f2e" } else if turn == current_turn { "white" } else { "#f6dfba" }
    write(pen, color, "{turn}", x, y, if turn == current_turn { size * 1.35 } else { size })
  }
}

pub fn draw_blown_sand(pen: Pen, layout: Layout, motion: Motion) {
  pen.fill_style = "rgb(226 160 90 / {(0.16 * motion.storm).to_fixed(3)})"
  pen.fill_rect(0, 0, layout.width, layout.height)
  pen.stroke_style = "rgb(255 236 196 / 0.4)"
  pen.line_width = 1.2
  pen.begin_path()
  for grain in 0..(40.0 + 260.0 * motion.storm).to_int_clamped(0, 300) {
    speed = 0.04 + 0.08 * scatter(grain, 21)
    x = fraction(scatter(grain, 22) + motion.blown * speed) * layout.width
    y = scatter(grain, 23) * layout.height + 9.0 * (x * 0.012 + F64(grain)).sin()
    pen.move_to(x, y)
    pen.line_to(x - speed * (50.0 + 300.0 * motion.storm), y)
  }

  pen.stroke()
}
