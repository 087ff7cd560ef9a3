// The five stalls themselves. Each is drawn 100 wide and 100 high, standing on the origin.
import browser
import math { pi }
import ../look { cloth, shapes, stall_names }
import ../rules/goods { Good }
import ../rules/stall { Stall }
import ./layout { Layout }
import ./paint { Box, Pen, fill_box, fill_oval, fill_path, glow, placed, write }

const awning_colors: List<Text> = ["#cf6237", "#6f9470", "#d9a032", "#66709c", "#bd6a78"]
const canvas_color = "#fbecd0"
const wood = "#5a3423"

pub fn draw_booth(pen: Pen, layout: Layout, at: Int, stall: Stall, seconds: F64) {
  // A stall that's sold flies its buyer's color.
  color: Text = if stall.sale() is some(sale) { cloth(sale.trader) } else { awning_colors[at] }
  placed(pen, layout.column_x(F64(at)), layout.booth_floor(), layout.booth_scale(), () => {
    fill_oval(pen, "rgb(30 12 10 / 0.3)", 0.0, 0.0, 54.0, 5.0)
    fill_box(pen, "#2c1820", Box { x: -43.0, y: -76.0, width: 86.0, height: 74.0 })
    glow(pen, "255 176 92", 0.42 + 0.04 * (seconds * 5.0 + F64(at)).sin(), 0.0, -42.0, 46.0)
    draw_counter(pen, color)
    draw_goods(pen, stall.goods)
    draw_awning(pen, color, seconds * 2.6 + F64(at) * 1.3)
    fill_box(pen, wood, Box { x: -27.0, y: -103.0, width: 54.0, height: 18.0 }, radius: 4.0)
    write(pen, canvas_color, stall_names[at], 0.0, -94.0, 14.0)
  })
}

fn draw_counter(pen: Pen, color: Str) {
  fill_box(pen, color, Box { x: -43.0, y: -22.0, width: 86.0, height: 22.0 })
  fill_box(pen, "rgb(40 16 16 / 0.3)", Box { x: -43.0, y: -22.0, width: 86.0, height: 22.0 })
  for diamond in -3..=3 {
    placed(pen, F64(diamond) * 12.0, -10.0, 1.0, () => fill_path(pen, color, "M0-6l5 6-5 6-5-6z"))
  }

  fill_path(pen, wood, "M-46-78h4v78h-4zM42-78h4v78h-4z")
  fill_box(pen, "#a06a3f", Box { x: -48.0, y: -25.0, width: 96.0, height: 5.0 }, radius: 2.0)
}

fn draw_goods(pen: Pen, goods: [Good]) {
  size = if goods.size < 3 { 32.0 } else { 26.0 }
  spacing = size * 1.06
  for at, good in goods {
    x = (F64(at) - F64(goods.size - 1) / 2.0) * spacing - size / 2.0
    placed(pen, x, -23.5 - size, size / 24.0, () => {
      for shape in shapes(good) { fill_path(pen, shape.color, shape.path) }
    })
  }
}

// The awning has seven panels, and each ends in a flap that lifts in the wind.
fn draw_awning(pen: Pen, color: Str, wind: F64) {
  for panel in 0..7 {
    left = F64(panel) / 7.0 - 0.5
    right = left + 1.0 / 7.0
    flap = 6.5 + 1.6 * (wind - F64(panel) * 0.9).sin()
    pen.fill_style = if panel % 2 == 0 { color } else { canvas_color }
    pen.begin_path()
    pen.move_to(left * 76.0, -94.0)
    pen.line_to(right * 76.0, -94.0)
    pen.quadratic_curve_to(right * 86.0, -79.0, right * 104.0, -71.0)
    pen.ellipse((left + right) * 52.0, -71.0, 52.0 / 7.0, flap, 0, 0, pi)
    pen.quadratic_curve_to(left * 86.0, -79.0, left * 76.0, -94.0)
    pen.fill()
  }
}
