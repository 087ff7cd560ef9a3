import test_tabs { BrowserTab, TestColor, css, wait }
import ./helpers { open_game, skirmish_after, skirmish_closed }

with test_tabs

// What the eye takes each color for. Any other is sand if it is light, and else a dimmed stripe.
const swatches: List<(Text, TestColor)> = [
  ("Y", TestColor { r: 0x3f, g: 0xd6, b: 0xc0 }),
  ("N", TestColor { r: 0xc2, g: 0x34, b: 0x45 }),
  ("B", TestColor { r: 0x35, g: 0x60, b: 0xbd }),
  ("Z", TestColor { r: 0x8a, g: 0x3f, b: 0x9c }),
  ("-", TestColor { r: 0x5d, g: 0x40, b: 0x38 }),
]

fn letter_for(seen: TestColor) -> Text {
  for (letter, color) in swatches {
    if (seen.r - color.r).abs() + (seen.g - color.g).abs() + (seen.b - color.b).abs() < 12 {
      return letter
    }
  }

  if seen.r > 170 and seen.g > 130 { "." } else { "x" }
}

// Reads the rug under a stall's button from the top, with a letter for each turn.
fn rug(tab: BrowserTab, stall: Str) -> Text {
  canvas = tab.bounding_box(css("canvas"))
  button = tab.bounding_box("{stall} stall")
  layout = Layout { width: canvas.width, height: canvas.height }
  x = button.x + button.width / 2.0 - canvas.x - 44.0
  List
    .filled_by(12, row => {
      letter_for(tab.color_at(css("canvas"), x, layout.below_turn(F64(row) + 0.55)))
    })
    .join("")
}

fn rugs(tab: BrowserTab) -> List<Text> {
  ["Fox", "Ibis", "Camel", "Owl", "Gecko"].map(stall => rug(tab, stall))
}

test "each rug shows who led each turn, and the turns to come are under the sand" {
  tab = open_game(skirmish_after(16))
  wait(300ms)
  expect rugs(tab)
    == ["YYNNN.......", "BBBBB.......", "-YYYY.......", "--ZZZ.......", "-----......."]
  tab.click("Owl stall")
  tab.click("Bid 4")
  wait(300ms)
  expect rug(tab, "Owl") == "--ZZY......."
}

test "the captions give each stall's worth, and count only the turns that have ended" {
  tab = open_game(skirmish_after(16))
  expect tab.texts(css(".caption strong"))
    == [6, 12, 18, 12, 12].map(coins => "Worth {coins} to you")
  expect tab.texts(css(".caption small")) == [2, 0, 3, 0, 0].map(turns => "You led {turns} of 12")
}

test "the dune buries the turns after each closing, and only the closing turn stays bright" {
  tab = open_game(skirmish_closed([2, 7, 12, 1, 4]))
  wait(300ms)
  expect rugs(tab)
    == ["xY..........", "xxxxxxB.....", "xxxxxxxxxxxY", "-...........", "xxx-........"]
}

test "with reduced motion, the next stripe is uncovered at once" {
  tab = open_game(skirmish_after(19))
  tab.set_reduced_motion(true)
  wait(850ms)
  expect rug(tab, "Fox") == "YYNNNN......"
}

test "a stall that would complete one of the player's sets says so" {
  // The player has a jar, two spices and a gem, and the same goods come up again.
  var game = skirmish_closed([2, 3, 12, 2, 7])
  game.open_next_market(1)
  expect open_game(game).texts(css(".caption strong")) == [
    "Worth 6 to you", "Worth 12 to you", "Worth 33, a set!", "Worth 12 to you", "Worth 12 to you",
  ]
}
