// What a phone shows without scrolling.
import test_tabs { BrowserTab, css, open_tab, wait }
import ./helpers { Raise, open_game, play_until, skirmish_closed }
import ./rules/game { Game }
import ./scene/layout { Layout }

with test_tabs

// The player has two spices, a jar and a gem, and it's their move in the second market's last turn.
// They have all their 20 coins at stake, over four stalls, so a bid at Gecko gets the longest
// refusal.
fn last_turn() -> Game {
  var game = skirmish_closed([2, 3, 12, 2, 7])
  game.open_next_market(1)
  play_until(edit game, 45, [
    Raise { turn: 2, trader: :nadira, stall: 4, coins: 10 },
    Raise { turn: 8, trader: :you, stall: 0, coins: 5 },
    Raise { turn: 9, trader: :you, stall: 1, coins: 5 },
    Raise { turn: 10, trader: :you, stall: 2, coins: 5 },
    Raise { turn: 11, trader: :you, stall: 3, coins: 5 },
  ])

  game
}

fn open_phone(game: Game, width: Int, height: Int) -> BrowserTab {
  tab = open_game(game)
  tab.set_frame_rate(2)
  tab.resize(width, height)
  tab.reload()
  wait(500ms)
  tab
}

fn expect_on_screen(tab: BrowserTab, parts: Str, width: Int, height: Int) {
  boxes = tab.bounding_boxes(css(parts))
  expect not boxes.is_empty()
  for box in boxes {
    expect 0.0 <= box.x and box.x + box.width <= F64(width)
    expect 0.0 <= box.y and box.y + box.height <= F64(height)
  }
}

test "an upright phone shows the player's goods, with the stalls, Bid and a refusal" {
  set_time_limit(120s)
  (width, height) = each((390, 800), (360, 700))
  tab = open_phone(last_turn(), width, height)
  tab.click("Gecko stall")
  expect tab.texts(css(".controls .holdings li")) == ["2", "0", "0", "1", "1"]
  for parts in [".own-goods li", "canvas", "#bid", ".refused"] {
    expect_on_screen(tab, parts, width, height)
  }
}

test "a smaller phone keeps its room for the stalls" {
  set_time_limit(120s)
  (width, height) = each((375, 667), (360, 640), (320, 568))
  expect not open_phone(last_turn(), width, height).is_visible(css(".own-goods"))
}

test "a phone on its side shows the whole market, the controls and the longest refusal together" {
  set_time_limit(120s)
  (width, height) = each((844, 390), (667, 375))
  tab = open_phone(last_turn(), width, height)
  first_bid = tab.bounding_box(css("#bid"))
  tab.click("Gecko stall")
  expect tab.count(css(".caption")) == 5 and tab.bounding_box(css("#bid")) == first_bid
  for parts in ["canvas", ".caption", ".moves button", ".refused", ".own-goods li"] {
    expect_on_screen(tab, parts, width, height)
  }

  for part in ["html", ".controls", "#bid"] { expect not tab.overflows_horizontally(css(part)) }

  // The goods and the stripes are about as large as on an upright phone, and nothing covers them.
  canvas = tab.bounding_box(css("canvas"))
  layout = Layout { width: canvas.width, height: canvas.height }
  expect layout.booth_scale() >= 0.64 and layout.booth_floor() >= 103.0 * layout.booth_scale()
  expect layout.row_height() >= 18.0
  expect canvas.x + canvas.width <= tab.bounding_box(css(".controls")).x
  for caption in tab.bounding_boxes(css(".caption")) {
    expect canvas.y + layout.below_turn(12.0) <= caption.y
  }

  twelfth = layout.stripe(0, 12)
  your_color = tab.color_at(css("canvas"), twelfth.x + 11.0, twelfth.center_y())
  expect your_color.g > 200 and your_color.r < 80
}

test "a phone on its side is never scrolled, from the title to the first bid" {
  set_time_limit(120s)
  (width, height) = each((844, 390), (667, 375))
  tab = open_tab("/")
  tab.set_frame_rate(2)
  tab.resize(width, height)
  expect_on_screen(tab, ".title > *", width, height)
  tab.click("Enter the market")
  for parts in ["canvas", ".moves button", ".note"] { expect_on_screen(tab, parts, width, height) }
}
