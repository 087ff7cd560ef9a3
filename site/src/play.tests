import json
import test_tabs { css, open_tab, wait }
import ./helpers { open_game, saved_game, skirmish_after }

with test_tabs

test "a reload keeps the bid that was just made, and the rivals carry on" {
  tab = open_game(skirmish_after(16))
  tab.click("Gecko stall")
  tab.click("Bid 1")
  tab.reload()
  tab.click("Gecko stall")
  expect tab.is_visible("You lead at 1") and tab.texts(css(".speaking")) == ["Nadira"]
  wait(6s)
  expect tab.is_visible("Turn 6 of 12") and tab.texts(css(".speaking")) == ["You"]
}

test "two tabs play one game, and nobody moves twice" {
  first = open_game(skirmish_after(16))
  second = open_tab("/")
  first.click("Bid 12")
  second.press_in("Pass", "enter")
  wait(10s)
  expect saved_game(first).market.moves_made == 23
  expect first.is_visible("Turn 6 of 12") and second.is_visible("Turn 6 of 12")
}

test "a saved game that breaks the purse rule isn't played" {
  tab = open_game(skirmish_after(16))
  expect tab.is_visible("Turn 5 of 12")
  tab.store(:local, "game", json.encode(skirmish_after(16)).replace(`"coins":11`, `"coins":27`))
  tab.reload()
  expect not tab.is_visible("Turn 5 of 12")
  tab.click("Enter the market")
  expect tab.is_visible("Turn 1 of 12")
}

test "the game goes on when nothing can be saved" {
  tab = open_game(skirmish_after(16))
  tab.set_storage_full(true)
  tab.click("Bid 12")
  wait(6s)
  expect tab.is_visible("Turn 6 of 12") and tab.texts(css(".speaking")) == ["You"]
}

test "a game can be begun when nothing can be saved" {
  tab = open_tab("/")
  tab.set_storage_full(true)
  tab.click("Enter the market")
  expect tab.is_visible("Turn 1 of 12")
}

test "a die shows each of the twelve turns about equally often" {
  rolls = List.filled_by(6000, _ => roll_die())
  for face in 1..=12 { expect 400 < rolls.count(roll => roll == face) < 600 }
}
