// What a phone shows without scrolling.
import test_tabs { BrowserTab, css, wait }
import ./helpers { Raise, open_game, play_until, skirmish_closed }
import ./rules/game { Game }

with test_tabs

// The player has two spices, a jar and a gem, and it's their move in the second market's last turn.
// They have all their 20 coins at stake, over four stalls, so a bid at Gecko gets the longest
// refusal.
fn last_turn() -> Game {
  var game = skirmish_closed([2, 3, 12, 2, 7])
  game.open_next_market(1)
  play_until(edit game, 45, [
    Raise { turn: 2, trader: :nadira, stall: 4, coins: 10 },
    Raise { turn: 8, trader: :you, stall: 0, coins: 5 },
    Raise { turn: 9, trader: :you, stall: 1, coins: 5 },
    Raise { turn: 10, trader: :you, stall: 2, coins: 5 },
    Raise { turn: 11, trader: :you, stall: 3, coins: 5 },
  ])

  game
}

fn open_phone(game: Game, width: Int, height: Int) -> BrowserTab {
  tab = open_game(game)
  tab.set_frame_rate(2)
  tab.resize(width, height)
  tab.reload()
  wait(500ms)
  tab
}

fn expect_on_screen(tab: BrowserTab, parts: Str, width: Int, height: Int) {
  boxes = tab.bounding_boxes(css(parts))
  expect not boxes.is_empty()
  for box in boxes {
    expect 0.0 <= box.x and box.x + box.width <= F64(width)
    expect 0.0 <= box.y and box.y + box.height <= F64(height)
  }
}

test "an upright phone shows the player's goods, with the stalls, Bid and a refusal" {
  set_time_limit(120s)
  (width, height) = each((390, 800), (360, 700))
  tab = open_phone(last_turn(), width, height)
  tab.click("Gecko stall")
  expect tab.texts(css(".controls .holdings li")) == ["2", "0", "0", "1", "1"]
  for parts in [".own-goods li", "canvas", "#bid", ".refused"] {
    expect_on_screen(tab, parts, width, height)
  }
}

test "a smaller phone keeps its room for the stalls" {
  set_time_limit(120s)
  (width, height) = each((375, 667), (360, 640), (320, 568))
  expect not open_phone(last_turn(), width, height).is_visible(css(".own-goods"))
}
