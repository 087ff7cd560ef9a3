// The picture, at the browser's usual font size. test/large_font.sh runs these at a larger one.
import test_tabs { BrowserTab, TestColor, css, wait }
import ./helpers { four_friends, news, open_game, seats_of, skirmish_after, skirmish_closed }
import ./rules/seats { Seats }
import ./rules/stall { Turn }
import ./scene/layout { Layout }

with test_tabs

const font_size = 16.0

// A picture that has stopped being drawn keeps its old size, and is squashed to fit.
fn expect_drawn(tab: BrowserTab) -> Layout {
  canvas = tab.bounding_box(css("canvas"))
  for (side, shown) in [("width", canvas.width), ("height", canvas.height)] {
    drawn = (tab.attribute(css("canvas"), side) else "").to_float() else 0.0
    expect (drawn - shown).abs() <= 1.0
  }

  Layout { width: canvas.width, height: canvas.height, font_size }
}

fn expect_dice_at_rest(tab: BrowserTab, turns: [Int]) {
  layout = expect_drawn(tab)
  radius = min(layout.column_width() * 0.19, 22.0)
  for at, turn in turns {
    stripe = layout.stripe(at, turn)
    face =
      tab.color_at(css("canvas"), stripe.right() + 0.1 * radius, stripe.center_y() - 0.5 * radius)
    expect face.r > 245 and face.g > 235 and face.b > 220
  }
}

// The captions are dark, so they have to lie on the sand below the rugs.
fn expect_captions_on_sand(tab: BrowserTab) {
  canvas = tab.bounding_box(css("canvas"))
  for line in tab.bounding_boxes(css(".caption > *")) {
    (x, y) = (line.x + line.width / 2.0 - canvas.x, line.y + line.height / 2.0 - canvas.y)
    sand = tab.color_at(css("canvas"), x, y)
    expect sand.r > 170 and sand.g > 130
  }
}

test "in a low window, each die comes to rest on the turn that's announced, and is there on reloading" {
  set_time_limit(120s)
  is_wordy = each(false, true)
  long_names = seats_of(["Margaret", "Mohammed", "Rosamund", "Wolfgang"])
  tab = open_game(
    skirmish_after(48, if is_wordy { long_names } else { four_friends() }),
    frame_rate: 2,
  )
  tab.resize(1024, 600)
  if is_wordy { tab.reload() }
  tab.click("Roll the dice")
  announced = List.filled_by(5, _ => {
    wait(1s)
    words = news(tab).replace(",", " ").replace(".", " ").words().list()
    wait(1100ms)
    words[4].to_int() else panic("no turn is announced")
  })

  for _ in 0..2 {
    wait(2s)
    expect_dice_at_rest(tab, announced)
    expect_captions_on_sand(tab)
    tab.reload()
  }
}

const windows = [
  (320, 568), (375, 667), (640, 330), (600, 400), (761, 520), (961, 500), (1280, 600),
]

test "in any window, the picture keeps its room, whatever the controls have to say" {
  set_time_limit(120s)
  seats = each(Seats(), seats_of(["WWWWWWWA", "WWWWWWWB", "WWWWWWWC", "WWWWWWWD"]))
  dice = each<List<Turn>>([], [12, 1, 12, 11], [12, 1, 12, 11, 6])
  game = if dice.is_empty() { skirmish_after(16, seats) } else { skirmish_closed(dice, seats) }
  tab = open_game(game, frame_rate: 2)

  // This brings on a refusal.
  for _ in 0..20 { tab.press("up") }
  for (width, height) in windows {
    tab.resize(width, height)
    wait(500ms)
    layout = expect_drawn(tab)

    // That's about what the smallest phone has at the usual size.
    expect layout.row_height() >= 11.0
    expect_dice_at_rest(tab, dice.map(die => Int(die)))
    expect_captions_on_sand(tab)
    parts = tab.bounding_boxes(css("header, canvas, .controls, .roster"))
    for at, part in parts {
      expect not parts[..at].any(earlier => earlier.overlaps(part))
    }
  }
}
