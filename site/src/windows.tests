// What fits in a window of each size, from a small phone's to a desktop's.
import json
import test_tabs { BoundingBox, BrowserTab, css, open_tab, wait }
import ./helpers {
  Raise, dusk_market, game_after, open_game, open_save, open_table, play_until, seats_of,
  three_markets,
}
import ./rules/game { Game }
import ./rules/seats { Seats }
import ./scene/layout { Layout }

with test_tabs

// The player has two spices, a jar and a gem, and it's their move in the second market's last turn.
// They have all their 20 coins at stake, over four stalls, so a bid at Gecko gets the longest
// refusal.
fn last_turn(seats: Seats = Seats()) -> Game {
  var game = dusk_market(seats)
  play_until(edit game, 45, [
    Raise { turn: 2, trader: :nadira, stall: 4, coins: 10 },
    Raise { turn: 8, trader: :you, stall: 0, coins: 5 },
    Raise { turn: 9, trader: :you, stall: 1, coins: 5 },
    Raise { turn: 10, trader: :you, stall: 2, coins: 5 },
    Raise { turn: 11, trader: :you, stall: 3, coins: 5 },
  ])

  game
}

fn named(start: Str) -> Seats { seats_of(["A", "B", "C", "D"].map(end => "{start}{end}")) }

const wide = "WWWWWWW"

fn open_window(game: Game, width: Int, height: Int) -> BrowserTab {
  tab = open_game(game, frame_rate: 2)
  tab.resize(width, height)
  tab.reload()
  wait(500ms)
  tab
}

fn box(tab: BrowserTab, part: Str) -> BoundingBox { tab.bounding_box(css(part)) }
fn boxes(tab: BrowserTab, parts: Str) -> List<BoundingBox> { tab.bounding_boxes(css(parts)) }

fn screen(width: Int, height: Int) -> BoundingBox {
  BoundingBox { x: 0.0, y: 0.0, width: F64(width), height: F64(height) }
}

fn expect_inside(parts: [BoundingBox], frame: BoundingBox) {
  expect not parts.is_empty()
  for part in parts {
    expect frame.x <= part.x and part.x + part.width <= frame.x + frame.width
    expect frame.y <= part.y and part.y + part.height <= frame.y + frame.height
  }
}

// To within half a pixel, each of these parts is inside the frame, and none covers another.
fn expect_apart(tab: BrowserTab, parts: Str, frame: Str) {
  whole = boxes(tab, parts)
  trimmed = whole.map(part => BoundingBox {
    x: part.x + 0.5,
    y: part.y + 0.5,
    width: part.width - 1.0,
    height: part.height - 1.0,
  })

  expect_inside(trimmed, box(tab, frame))
  for at, part in trimmed {
    expect not whole[..at].any(earlier => earlier.overlaps(part))
  }
}

// Phones

test "on a small phone, the title, the stalls and the controls fit without scrolling" {
  tab = open_tab("/")
  tab.resize(360, 640)
  enter = tab.bounding_box("Enter the market")
  expect enter.y + enter.height < 634.0
  tab.click("Enter the market")
  controls = box(tab, ".controls")
  expect controls.y + controls.height <= 640.0 and not tab.overflows_horizontally(css("html"))
}

test "an upright phone shows the player's goods, with the stalls, Bid and a refusal" {
  set_time_limit(120s)
  (width, height) = each((390, 800), (360, 700))
  tab = open_window(last_turn(), width, height)
  tab.click("Gecko stall")
  expect tab.texts(css(".controls .holdings li")) == ["2", "0", "0", "1", "1"]
  for parts in [".own-goods li", "canvas", "#bid", ".refused"] {
    expect_inside(boxes(tab, parts), screen(width, height))
  }
}

test "a smaller phone keeps its room for the stalls" {
  set_time_limit(120s)
  (width, height) = each((375, 667), (360, 640), (320, 568))
  expect not open_window(last_turn(), width, height).is_visible(css(".own-goods"))
}

test "an upright phone shows the whole of the help" {
  set_time_limit(120s)
  tab = open_window(last_turn(), 390, 800)
  tab.click("How to play")
  expect_inside(boxes(tab, ".help"), screen(390, 800))
  expect_apart(tab, ".help :is(h2, p, footer)", ".help")
}

test "on a narrow phone, the fortunes aren't cut off" {
  tab = open_game(three_markets([Raise { turn: 1, trader: :nadira, stall: 2, coins: 1 }]))
  tab.resize(320, 568)
  tab.click("Count the fortunes")
  wait(2s)
  frame = box(tab, ".results > div")
  for cell in boxes(tab, "td") { expect cell.x + cell.width <= frame.x + frame.width }
}

test "a phone on its side shows the whole market, the controls and the longest refusal together" {
  set_time_limit(120s)
  (width, height) = each((844, 390), (667, 375))
  tab = open_window(last_turn(), width, height)
  first_bid = box(tab, "#bid")
  tab.click("Gecko stall")
  expect tab.count(css(".caption")) == 5 and box(tab, "#bid") == first_bid
  for parts in ["canvas", ".caption", ".moves button", ".refused", ".own-goods li"] {
    expect_inside(boxes(tab, parts), screen(width, height))
  }

  for part in ["html", ".controls", "#bid"] { expect not tab.overflows_horizontally(css(part)) }

  // The goods and the stripes are about as large as on an upright phone, and nothing covers them.
  canvas = box(tab, "canvas")
  layout = Layout { width: canvas.width, height: canvas.height }
  expect layout.booth_scale() >= 0.64 and layout.booth_floor() >= 103.0 * layout.booth_scale()
  expect layout.row_height() >= 18.0
  expect canvas.x + canvas.width <= box(tab, ".controls").x
  for caption in boxes(tab, ".caption") { expect canvas.y + layout.below_turn(12.0) <= caption.y }

  twelfth = layout.stripe(0, 12)
  your_color = tab.color_at(css("canvas"), twelfth.x + 11.0, twelfth.center_y())
  expect your_color.g > 200 and your_color.r < 80
}

test "a phone on its side is never scrolled, from the title to the first bid" {
  set_time_limit(120s)
  (width, height) = each((844, 390), (667, 375))
  tab = open_tab("/")
  tab.set_frame_rate(2)
  tab.resize(width, height)
  expect_inside(boxes(tab, ".title > *"), screen(width, height))
  tab.click("Enter the market")
  for parts in ["canvas", ".moves button", ".note"] {
    expect_inside(boxes(tab, parts), screen(width, height))
  }
}

// Any window

test "nothing that's written on the sand is cut off, in a window of any common size" {
  set_time_limit(120s)
  title = open_tab("/", browser: "first visit")
  title.set_frame_rate(1)
  ended = open_table(three_markets([Raise { turn: 1, trader: :nadira, stall: 2, coins: 1 }]))
  ended.click("Count the fortunes")
  upright = [(320, 568), (340, 600), (360, 640)]
  for (width, height) in upright[..]
      + [(640, 330), (640, 360), (667, 375), (800, 360), (1000, 620)] {
    for tab in [title, ended] { tab.resize(width, height) }
    expect_inside(boxes(title, ".title > *"), box(title, ".board"))
    expect_inside(boxes(ended, ".results > *"), box(ended, ".board"))
    expect_inside(boxes(ended, "td"), box(ended, ".results > div"))
  }
}

test "the word of a lost game is on the screen, whole, and clear of the title's other words" {
  set_time_limit(120s)
  tab = open_save(`{"past":[`, frame_rate: 1)
  for (width, height) in [(320, 568), (360, 640), (390, 800), (667, 375), (844, 390), (1280, 720)] {
    tab.resize(width, height)
    word = box(tab, ".unread")
    expect_inside(boxes(tab, ".unread"), box(tab, ".board"))
    expect not tab.overflows_horizontally(css(".unread"))
    expect word.y + word.height <= min(box(tab, "h1").y, F64(height))
  }
}

// It's the first seat's move, and the second leads Camel at 12.
fn open_camel_at_12(seats: Seats) -> BrowserTab {
  tab = open_table(game_after(7, [Raise { turn: 1, trader: :nadira, stall: 2, coins: 12 }], seats))
  tab.press("up")
  expect tab.texts(css(".choice > *, #bid"))
    == ["Camel stall", "{seats.name(:nadira)} leads at 12", "Bid 14"]
  tab
}

fn expect_choice_to_be_read(tab: BrowserTab, width: Int, height: Int) {
  tab.resize(width, height)
  expect_apart(tab, ".controls :is(h2, .order li, .holder, .choice > *, button)", ".controls")
  expect not tab.overflows_horizontally(css(".choice, .choice > *"))
}

test "the minus button doesn't cover the leading price" {
  set_time_limit(120s)
  tab = open_camel_at_12(Seats())
  for width in [961, 980, 995, 1024] { expect_choice_to_be_read(tab, width, 768) }
}

test "the chosen stall and its leader can be read at any width, in a low window or a high one" {
  set_time_limit(120s)
  (tab, height) = (open_camel_at_12(each(Seats(), named(wide))), each(400, 768))

  // A layout is tightest where it begins, which is mostly just past a round number.
  for width in [320, 640, 1057] { expect_choice_to_be_read(tab, width, height) }
  for width in 321..1400 by 20 { expect_choice_to_be_read(tab, width, height) }
}

// Several people, with the widest names

const windows = [
  (390, 800), (360, 700), (360, 640), (844, 390), (667, 375), (640, 360), (1000, 620), (1280, 720),
]

fn expect_controls_to_fit(tab: BrowserTab, width: Int, height: Int) {
  tab.resize(width, height)
  expect_inside(boxes(tab, "canvas, .controls"), screen(width, height))
  expect_apart(tab, ".caption > *", ".board")
  expect_apart(
    tab,
    ".controls :is(h2, p, li, button, .holder, .choice > *, .own-goods > span)",
    ".controls",
  )
  expect not tab.overflows_horizontally(css("html"))
  canvas = box(tab, "canvas")
  expect (Layout { width: canvas.width, height: canvas.height }).row_height() >= 13.0
}

test "with the widest names, the controls and the longest refusal fit, and no name is cut short" {
  set_time_limit(120s)
  tab = open_window(last_turn(named(wide)), 390, 800)
  tab.click("Gecko stall")
  expect tab.has_text(css(".refused"), "Owl on turn 11 and Gecko on turn 12, WWWWWWWA would owe")
  for (width, height) in windows {
    expect_controls_to_fit(tab, width, height)
    expect tab.is_visible(css(".own-goods")) == (width < 1000 and height != 640)
    for part in [
      ".holder strong",
      ".speaking",
      ".lead",
      ".note",
      ".news",
      ".trader:first-child h2",
    ] {
      expect not tab.overflows_horizontally(css(part))
    }
  }
}

test "Take back is on the screen and far from every move, and the header still fits" {
  set_time_limit(120s)

  // These have the longest refusal, the dice to roll, and the widest name of a market.
  var ended = last_turn(named(wide))
  play_until(edit ended, 48, [])
  game = each(last_turn(named(wide)), ended, three_markets([], named("A")))

  // A touch screen has larger buttons.
  tab = open_save(json.encode(game), frame_rate: 1, has_touch: each(false, true))
  for _ in 0..2 { tab.press("right") }
  for (width, height) in windows[..]
      + [(320, 568), (381, 800), (441, 800), (769, 900), (901, 900)] {
    tab.resize(width, height)
    expect_inside(boxes(tab, "header > *"), screen(width, height))
    expect_apart(tab, "header > :is(p, button)", "header")
    expect box(tab, "header").height <= 36.0
    expect not tab.overflows_horizontally("Take back")
    take_back = tab.bounding_box("Take back")
    expect take_back.width >= 40.0 and take_back.height >= 32.0
    for move in boxes(tab, ".moves button") {
      expect move.y - (take_back.y + take_back.height) >= 60.0
    }
  }
}

test "with the widest names, everyone's figures fit, and so do the buyers' captions" {
  set_time_limit(120s)
  var game = last_turn(named(wide))
  play_until(edit game, 48, [])
  for _ in 0..each(3, 5) { game.close_next(12) }
  tab = open_window(game, 390, 800)
  expect tab.count(css(".figures p")) == 4
  for (width, height) in windows {
    expect_controls_to_fit(tab, width, height)
    expect not tab.overflows_horizontally(css("#caption-0 .buyer"))
  }
}

test "with the widest names, the standings and the seats fit" {
  set_time_limit(120s)
  raises: List<Raise> = each([], [Raise { turn: 1, trader: :nadira, stall: 2, coins: 1 }])
  tab = open_window(three_markets(raises, named(wide)), 390, 800)
  tab.click("Count the fortunes")
  wait(2s)
  tab.click("Play again")
  tab.type("Name in seat 2", "Wilhelmina")
  for (width, height) in windows[..] + [(320, 568)] {
    tab.resize(width, height)
    expect_apart(tab, ".results > *", ".board")
    expect_apart(tab, "td", ".results > div")
    expect not tab.overflows_horizontally(css("tr:last-child .who span"))
    expect_inside(boxes(tab, ".seating"), screen(width, height))
    expect_apart(tab, ".seating :is(h2, .portrait, input, .fault:not(:empty), button)", ".seating")
  }
}

test "names that are wider than any letter's still cover nothing" {
  set_time_limit(120s)
  tab = open_window(last_turn(named("‱".repeat(7))), 390, 800)
  tab.click("Gecko stall")
  for (width, height) in [(390, 800), (844, 390), (667, 375)] {
    expect_controls_to_fit(tab, width, height)
  }
}
