// Small strokes that the rest of the scene is drawn with.
import browser
import math { tau }

pub type Pen = CanvasRenderingContext2D

pub data Box { x: F64, y: F64, width: F64, height: F64 }

pub fn Box.center_x(self) -> F64 { @x + @width / 2.0 }
pub fn Box.center_y(self) -> F64 { @y + @height / 2.0 }
pub fn Box.right(self) -> F64 { @x + @width }
pub fn Box.bottom(self) -> F64 { @y + @height }

pub fn Box.grown(self, by: F64) -> Box {
  Box { x: @x - by, y: @y - by, width: @width + 2.0 * by, height: @height + 2.0 * by }
}

pub fn fill_box(pen: Pen, color: Str, box: Box, radius: F64 = 0.0) {
  pen.fill_style = color
  pen.begin_path()
  pen.round_rect(box.x, box.y, box.width, box.height, radius)
  pen.fill()
}

pub fn fill_oval(pen: Pen, color: Str, x: F64, y: F64, across: F64, down: F64) {
  pen.fill_style = color
  pen.begin_path()
  pen.ellipse(x, y, across, down, 0, 0, tau)
  pen.fill()
}

pub fn fill_path(pen: Pen, color: Str, path: Str) {
  pen.fill_style = color
  pen.fill(Path2D(path), :nonzero)
}

// A round light that fades to nothing. `rgb` is a color's three numbers, as in "255 200 120".
pub fn glow(pen: Pen, rgb: Str, strength: F64, x: F64, y: F64, radius: F64) {
  light = pen.create_radial_gradient(x, y, 0, x, y, radius)
  light.add_color_stop(0, "rgb({rgb} / {strength.to_fixed(3)})")
  light.add_color_stop(1, "rgb({rgb} / 0)")
  pen.fill_style = light
  pen.fill_rect(x - radius, y - radius, 2.0 * radius, 2.0 * radius)
}

// Makes the next fill a blend from the first color at `top` to the last at `bottom`.
pub fn blend_down(pen: Pen, colors: [Text], top: F64, bottom: F64) {
  blend = pen.create_linear_gradient(0, top, 0, bottom)
  for at, color in colors { blend.add_color_stop(F64(at) / F64(colors.size - 1), color) }
  pen.fill_style = blend
}

// Text that would be wider than `room` is squeezed.
pub fn write(pen: Pen, color: Str, text: Str, x: F64, y: F64, size: F64, room: F64 = 1000.0) {
  pen.font = "700 {size.to_fixed(1)}px 'Iowan Old Style', Palatino, 'Palatino Linotype', serif"
  pen.text_align = :center
  pen.text_baseline = :middle
  pen.fill_style = color
  pen.fill_text(text, x, y + size * 0.06, max_width: room)
}

// Draws with the origin at (x, y), and everything `scale` times as large.
pub fn placed(pen: Pen, x: F64, y: F64, scale: F64, draw: fn()) {
  pen.save()
  pen.translate(x, y)
  pen.scale(scale, scale)
  draw()
  pen.restore()
}

// A number from 0 to 1 that looks random, but is the same in every frame.
pub fn scatter(index: Int, salt: Int) -> F64 {
  fraction((F64(index) * 127.1 + F64(salt) * 311.7).sin() * 43758.5453)
}

pub fn fraction(x: F64) -> F64 { x - x.floor() }

pub fn mixed(from: F64, to: F64, share: F64) -> F64 { from + (to - from) * share }

// Goes from 0 to 1 as x does, but starts and stops gently.
pub fn smoothed(x: F64) -> F64 {
  share = x.clamp(0.0, 1.0)
  share * share * (3.0 - 2.0 * share)
}
