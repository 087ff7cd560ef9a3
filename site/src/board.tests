import test_tabs { BrowserTab, TestColor, css, wait }
import ./helpers { dusk_market, open_game, skirmish_after, skirmish_closed }
import ./rules/stall { Turn }

with test_tabs

// What the eye takes each color for. Any other is sand if it is light, and else a dimmed stripe.
const swatches: List<(Text, TestColor)> = [
  ("Y", TestColor { r: 0x3f, g: 0xd6, b: 0xc0 }),
  ("N", TestColor { r: 0xc2, g: 0x34, b: 0x45 }),
  ("B", TestColor { r: 0x35, g: 0x60, b: 0xbd }),
  ("Z", TestColor { r: 0x8a, g: 0x3f, b: 0x9c }),
  ("-", TestColor { r: 0x5d, g: 0x40, b: 0x38 }),
]

fn is_like(seen: TestColor, color: TestColor) -> Bool {
  (seen.r - color.r).abs() + (seen.g - color.g).abs() + (seen.b - color.b).abs() < 12
}

fn layout_of(tab: BrowserTab) -> Layout {
  canvas = tab.bounding_box(css("canvas"))
  Layout { width: canvas.width, height: canvas.height }
}

fn letter_for(seen: TestColor) -> Text {
  for (letter, color) in swatches {
    if is_like(seen, color) { return letter }
  }

  if seen.r > 170 and seen.g > 130 { "." } else { "x" }
}

// Reads the rug under a stall's button from the top, with a letter for each turn.
fn rug(tab: BrowserTab, stall: Str) -> Text {
  canvas = tab.bounding_box(css("canvas"))
  button = tab.bounding_box("{stall} stall")
  layout = layout_of(tab)
  x = button.x + button.width / 2.0 - canvas.x - 44.0
  List
    .filled_by(12, row => {
      letter_for(tab.color_at(css("canvas"), x, layout.below_turn(F64(row) + 0.55)))
    })
    .join("")
}

fn rugs(tab: BrowserTab) -> List<Text> {
  ["Fox", "Ibis", "Camel", "Owl", "Gecko"].map(stall => rug(tab, stall))
}

test "each rug shows who led each turn, and the turns to come are under the sand" {
  tab = open_game(skirmish_after(16))
  wait(300ms)
  expect rugs(tab)
    == ["YYNNN.......", "BBBBB.......", "-YYYY.......", "--ZZZ.......", "-----......."]
  tab.click("Owl stall")
  tab.click("Bid 4")
  wait(300ms)
  expect rug(tab, "Owl") == "--ZZY......."
}

test "the captions give each stall's worth, and count only the turns that have ended" {
  tab = open_game(skirmish_after(16))
  expect tab.texts(css(".caption strong"))
    == [6, 12, 18, 12, 12].map(coins => "Worth {coins} to you")
  expect tab.texts(css(".caption small")) == [2, 0, 3, 0, 0].map(turns => "You led {turns} of 12")
}

test "the dune buries the turns after each closing, and only the closing turn stays bright" {
  tab = open_game(skirmish_closed([2, 7, 12, 1, 4]))
  wait(300ms)
  expect rugs(tab)
    == ["xY..........", "xxxxxxB.....", "xxxxxxxxxxxY", "-...........", "xxx-........"]
}

test "with reduced motion, the next stripe is uncovered at once" {
  tab = open_game(skirmish_after(19))
  tab.set_reduced_motion(true)
  wait(850ms)
  expect rug(tab, "Fox") == "YYNNNN......"
}

test "a stall that would complete one of the player's sets says so" {
  // The player has a jar, two spices and a gem, and the same goods come up again.
  expect open_game(dusk_market()).texts(css(".caption strong")) == [
    "Worth 6 to you", "Worth 12 to you", "Worth 33, a set!", "Worth 12 to you", "Worth 12 to you",
  ]
}

// The color at a point of a booth, which is 100 wide and 100 high, and stands on the origin.
fn booth_color(tab: BrowserTab, layout: Layout, at: Int, x: F64, y: F64) -> TestColor {
  scale = layout.booth_scale()
  tab.color_at(
    css("canvas"),
    layout.column_x(F64(at)) + x * scale,
    layout.booth_floor() + y * scale,
  )
}

test "each booth shows its own goods" {
  tab = open_game(skirmish_after(0))
  wait(300ms)
  layout = layout_of(tab)
  main_colors = [
    ("spice", TestColor { r: 0xd9, g: 0xb4, b: 0x8a }),
    ("silk", TestColor { r: 0xf0, g: 0x6f, b: 0xae }),
    ("lamp", TestColor { r: 0xff, g: 0xcf, b: 0x45 }),
    ("jar", TestColor { r: 0x5a, g: 0xa9, b: 0xf0 }),
    ("gem", TestColor { r: 0x9a, g: 0xf0, b: 0xa8 }),
  ]

  shown = List.filled_by(5, at => {
    seen = List.filled_by(25, step => booth_color(tab, layout, at, F64(step - 12) * 3.0, -33.0))
    main_colors
      .filter(((_, color)) => seen.any(pixel => is_like(pixel, color)))
      .map(it => it.0)
      .join(" ")
  })

  expect shown == ["jar", "silk", "spice gem", "lamp jar", "lamp gem"]
}

test "each die rests beside its closing turn, and a sold stall flies its buyer's color" {
  dice: List<Turn> = [3, 7, 12, 5, 1]
  tab = open_game(skirmish_closed(dice))
  wait(300ms)
  layout = layout_of(tab)
  for at, die in dice {
    stripe = layout.stripe(at, die)
    face = tab.color_at(css("canvas"), stripe.right() + 2.0, stripe.center_y() - 11.0)
    expect is_like(face, TestColor { r: 0xff, g: 0xfa, b: 0xf0 })
  }

  awnings = List.filled_by(4, at => letter_for(booth_color(tab, layout, at, -41.0, -76.0)))
  expect awnings == ["N", "B", "Y", "Z"]
}
