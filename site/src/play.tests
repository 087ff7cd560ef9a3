import json
import random
import test_tabs { BrowserTab, css, open_tab, wait }
import ./helpers {
  dusk_market, moves_made, open_game, open_save, save_text, saved_game, skirmish_after,
  skirmish_won, three_markets,
}

with test_tabs

test "a reload keeps the bid that was just made, and the rivals carry on" {
  tab = open_game(skirmish_after(16))
  tab.click("Gecko stall")
  tab.click("Bid 1")
  tab.reload()
  tab.click("Gecko stall")
  expect tab.is_visible("You lead at 1") and tab.texts(css(".speaking")) == ["Nadira"]
  wait(6s)
  expect tab.is_visible("Turn 6 of 12") and tab.texts(css(".speaking")) == ["You"]
}

// The skirmish in turn 5, as the page saved it before there were seats.
const save_without_seats = `{"past":[],"market":{"stalls":[{"goods":["jar"],"bids":[{"turn":1,"trader":"you","coins":4},{"turn":3,"trader":"nadira","coins":6}]},{"goods":["silk","silk"],"bids":[{"turn":1,"trader":"basim","coins":2},{"turn":4,"trader":"you","coins":8},{"turn":4,"trader":"basim","coins":9}]},{"goods":["spice","spice","gem"],"bids":[{"turn":2,"trader":"you","coins":11}]},{"goods":["lamp","jar"],"bids":[{"turn":3,"trader":"zuri","coins":3}]},{"goods":["lamp","gem"],"bids":[]}],"purses":[30,30,30,30],"moves_made":16}}`

test "a save from before there were seats opens at the same move, with one person and three rivals" {
  tab = open_save(save_without_seats)
  expect tab.is_visible("Turn 5 of 12") and tab.texts(css(".speaking")) == ["You"]
  expect tab.texts(css(".trader h2"))
    == ["You the newcomer", "Nadira the bold", "Basim the patient", "Zuri the sly"]
  tab.click("Pass")
  expect saved_game(tab) == skirmish_after(17)
}

test "a saved game that breaks the purse rule isn't played" {
  tab = open_game(skirmish_after(16))
  expect tab.is_visible("Turn 5 of 12")
  save_text(tab, json.encode(skirmish_after(16)).replace(`"coins":11`, `"coins":27`))
  tab.reload()
  expect not tab.is_visible("Turn 5 of 12")
  tab.click("Enter the market")
  expect tab.is_visible("Turn 1 of 12")
}

// Opens the game's true save, and then the save with every `before` in it changed to `after`.
fn open_edited(played: Game, before: Str, after: Str) -> BrowserTab {
  tab = open_game(played)
  expect not tab.is_visible("Enter the market")
  save_text(tab, json.encode(played).replace(before, after))
  tab.reload()
  tab
}

test "a save whose markets don't follow from each other gives way to a new game" {
  (first, second) = (skirmish_won(), dusk_market())

  // Nobody bid at the stall whose die showed 7, so the purses are right without it.
  (played, before, after) = each(
    (second, "[20,35,33,35]", "[500,35,33,35]"),
    (second, `,"closed_at":7`, ""),
    (first, "[30,30,30,30]", "[30,999,30,30]"),
  )

  tab = open_edited(played, before, after)
  tab.click("Enter the market")
  expect tab.texts(css(".where")) == ["The Dawn Market 1 of 3"] and tab.is_visible("Turn 1 of 12")
  expect tab.texts(css(".purse span:first-child")) == List.filled(4, "30 coins")
}

const lost_game = "Your saved game couldn't be read, so this will be a new one."

test "the title says so if the save can't be read, and a new game takes its place" {
  tab = open_save(`{"past":[`)
  expect tab.is_visible(lost_game)
  tab.click("Enter the market")
  expect tab.texts(css(".where")) == ["The Dawn Market 1 of 3"] and tab.is_visible("Turn 1 of 12")
  begun = saved_game(tab)
  tab.reload()
  expect tab.is_visible("Turn 1 of 12") and not tab.is_visible(lost_game)
  expect saved_game(tab) == begun and tab.stored(:local, "game.unread") == `{"past":[`
}

// The text with a piece cut out, cut short, or with a character changed.
fn damaged(text: Str, edit rng: random.Rng) -> Text {
  at = rng.below(text.size)
  match rng.below(3) {
    0 => "{text[..at]}{text[min(at + 1 + rng.below(40), text.size)..]}"
    1 => Text(text[..at])
    _ => "{text[..at]}{rng.below(10)}{text[at + 1..]}"
  }
}

test "whatever is saved, the page either plays it or says that it couldn't be read" {
  set_time_limit(120s)
  seed = each(0..3)
  var rng = random.new(seed)
  whole = json.encode([skirmish_after(16), skirmish_after(48), three_markets([])][seed])
  odd: List<Text> = [whole, "", "null", "[]", "7", whole.replace("[30,", "[0,")]
  for text in odd + List.filled_by(12, _ => damaged(whole, edit rng)) {
    tab = open_save(text)

    // A player who leaves at the title is told again the next time.
    for _ in 0..2 {
      expect tab.is_visible(lost_game) != tab.is_visible(css(".controls"))
      expect tab.stored(:local, "game") == text
      tab.reload()
    }

    tab.close()
  }
}

test "a first visitor isn't told of a lost game" {
  tab = open_tab("/")
  expect tab.is_visible("Enter the market") and not tab.is_visible(lost_game)
}

test "the game goes on when nothing can be saved" {
  tab = open_game(skirmish_after(16))
  tab.set_storage_full(true)
  tab.click("Bid 12")
  wait(6s)
  expect tab.is_visible("Turn 6 of 12") and tab.texts(css(".speaking")) == ["You"]
}

test "moves that couldn't be saved aren't taken for out of date once there's room again" {
  tab = open_game(skirmish_after(16))
  tab.set_storage_full(true)
  tab.click("Bid 12")
  wait(6s)
  tab.set_storage_full(false)
  tab.click("Pass")
  expect moves_made(tab) == 24
}

test "a game can be begun when nothing can be saved" {
  tab = if each(false, true) { open_save(`{"past":[`) } else { open_tab("/") }
  tab.set_storage_full(true)
  tab.click("Enter the market")
  expect tab.is_visible("Turn 1 of 12")
}
