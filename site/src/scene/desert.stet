// The sky, the ruins and the old pavement, in the light of each of the three markets.
import browser
import ./layout { Layout }
import ./paint { Box, Pen, blend_down, fill_box, fill_oval, fill_path, glow, placed, scatter }

pub data Light {
  sky: List<Text>,
  orb: Text,
  // How high the sun or the moon is at the first turn and the last, where 1 is the canvas's top.
  orb_heights: (F64, F64),
  stars: F64,
  ruins: Text,
  far_dunes: Text,
  pavement: List<Text>,
  sand: List<Text>,
}

pub const lights: List<Light> = [
  Light {
    sky: ["#4f6fa6", "#d99a9c", "#ffd9a0"],
    orb: "255 246 214",
    orb_heights: (0.62, 0.8),
    stars: 0.0,
    ruins: "#b9818a",
    far_dunes: "#dfa277",
    pavement: ["#b9825a", "#74482f"],
    sand: ["#f8d99b", "#e3ab66"],
  },
  Light {
    sky: ["#33235c", "#b2456b", "#ff9d52"],
    orb: "255 214 140",
    orb_heights: (0.78, 0.55),
    stars: 0.3,
    ruins: "#6d2f55",
    far_dunes: "#b85a48",
    pavement: ["#8f4c3c", "#52292a"],
    sand: ["#f7bd80", "#dc8d58"],
  },
  Light {
    sky: ["#0a0f30", "#1f2c66", "#56619f"],
    orb: "236 242 255",
    orb_heights: (0.66, 0.8),
    stars: 1.0,
    ruins: "#1c2250",
    far_dunes: "#494c86",
    pavement: ["#403a63", "#211c3a"],
    sand: ["#d3cbe3", "#a199c6"],
  },
]

// `progress` runs from 0 to 1 over the bidding, and carries the sun or the moon across the sky.
pub fn draw_desert(pen: Pen, layout: Layout, light: Light, progress: F64, seconds: F64) {
  blend_down(pen, light.sky, 0.0, layout.horizon())
  pen.fill_rect(0, 0, layout.width, layout.booth_floor())
  draw_stars(pen, layout, light.stars, seconds)
  draw_orb(pen, layout, light, progress)
  draw_ruins(pen, layout, light.ruins)
  draw_far_dunes(pen, layout, light.far_dunes)
  draw_pavement(pen, layout, light)
}

fn draw_stars(pen: Pen, layout: Layout, brightness: F64, seconds: F64) {
  if brightness == 0.0 { return }
  for star in 0..70 {
    depth = scatter(star, 2)
    twinkle = 0.7 + 0.3 * (seconds * 1.7 + F64(star)).sin()
    pen.global_alpha = brightness * twinkle * (1.0 - depth)
    size = 0.6 + scatter(star, 3)
    fill_oval(pen, "white", scatter(star, 1) * layout.width, depth * layout.horizon(), size, size)
  }

  pen.global_alpha = 1
}

fn draw_orb(pen: Pen, layout: Layout, light: Light, progress: F64) {
  (first, last) = light.orb_heights
  x = layout.width * (0.25 + 0.55 * progress)
  y = layout.horizon() * (1.0 - first - (last - first) * progress)
  radius = layout.height * 0.036
  glow(pen, light.orb, 0.55, x, y, radius * 6.0)
  fill_oval(pen, "rgb({light.orb})", x, y, radius, radius)
}

// Each ruin stands on the origin, and is up to 100 high.
const ruins: List<Text> = [
  "M-7 0l2-66h-4v-5h4v-9c0-7 4-9 5-17 1 8 5 10 5 17v9h4v5h-4l2 66z",
  "M-34 0v-30h6c-4-22 20-28 27-42v-8h2v8c7 14 31 20 27 42h6v30z",
  "M-30 0v-62h8v5h8v-5h9v5h9l6 9 9 2 5 14 6 3v29h-17v-24c0-10-8-14-13-20-5 6-13 10-13 20v24z",
]

fn draw_ruins(pen: Pen, layout: Layout, color: Str) {
  for at in 0..11 {
    x = layout.column_x(F64(at) / 2.0 - 0.55)
    scale = min(layout.height, layout.width * 1.3) * (0.0014 + 0.0009 * scatter(at, 5))
    if layout.width < 600.0 and at % 2 == 1 { continue }
    placed(pen, x, layout.horizon(), scale, () => fill_path(pen, color, ruins[at * 2 % ruins.size]))
  }
}

fn draw_far_dunes(pen: Pen, layout: Layout, color: Str) {
  pen.fill_style = color
  pen.begin_path()
  pen.move_to(0, layout.booth_floor())
  for step in 0..=60 {
    across = F64(step) / 60.0
    swell = (across * 11.0).sin() + 0.5 * (across * 23.0 + 1.0).sin()
    pen.line_to(across * layout.width, layout.horizon() - layout.height * (0.022 + 0.012 * swell))
  }

  pen.line_to(layout.width, layout.booth_floor())
  pen.fill()
}

fn draw_pavement(pen: Pen, layout: Layout, light: Light) {
  top = layout.booth_floor() - layout.height * 0.02
  blend_down(pen, light.pavement, top, layout.height)
  pen.fill_rect(0, top, layout.width, layout.height - top)

  // The stones grow toward the viewer.
  var y = top + 1.0, height = layout.height * 0.016, row = 0
  while y < layout.height {
    var x = -scatter(row, 7) * height * 4.0, stone = row * 100
    while x < layout.width {
      width = height * (2.6 + 1.6 * scatter(stone, 8))
      pen.global_alpha = 0.025 + 0.055 * scatter(stone, 9)
      fill_box(pen, "#ffe9c8", Box { x, y, width: width - 2.0, height: height - 2.0 }, radius: 3.0)
      (x, stone) = (x + width, stone + 1)
    }

    (y, height, row) = (y + height, height * 1.13, row + 1)
  }

  pen.global_alpha = 1
}
