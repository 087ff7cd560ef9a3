import test_tabs { BrowserTab, css, open_tab, wait }
import ./helpers {
  Raise, before_last_die, moves_made, news, open_game, open_save, open_table, save_elsewhere,
  saved_game, seats_of, sit, skirmish_after, three_markets,
}

with test_tabs

fn sitters(tab: BrowserTab) -> List<Text> { tab.texts(css(".sitter h3")) }
fn faults(tab: BrowserTab) -> Text { tab.texts(css(".fault")).join("") }

test "a first visitor's one press seats them against today's three rivals" {
  tab = open_tab("/")
  tab.click("Enter the market")
  expect tab.is_visible("Turn 1 of 12")
  expect tab.texts(css(".order li")) == ["You", "Nadira", "Basim", "Zuri"]
  expect saved_game(tab).seats.plan.roles == [:person, :rival, :rival, :rival]
}

test "the seats can be chosen at the title by keys alone, and are saved" {
  tab = if each(false, true) { open_save(`{"past":[`) } else { open_tab("/") }
  for key in ["tab", "enter"] { tab.press(key) }
  expect sitters(tab)
    == ["You the newcomer", "Nadira the bold", "Basim the patient", "Zuri the sly"]
  for key in ["shift+tab", "shift+tab", "down", "shift+tab", "shift+tab", "up", "shift+tab"] {
    tab.press(key)
  }

  expect sitters(tab) == ["Basim the patient", "Zuri the shrewd"]
    and tab.is_focused("Name in seat 2")
  expect tab.value("Name in seat 1") == "Tariq" and tab.value("Name in seat 2") == "Nadira"
  for _ in 0..2 { tab.press("enter") }
  expect saved_game(tab).seats == seats_of(["Tariq", "Nadira", "rival", "shrewd"])
  expect tab.is_focused("Bid 1") and moves_made(tab) == 0
  tab.reload()
  expect tab.texts(css(".holder")) == ["Tariq"]
}

test "a name that breaks a rule is refused with the reason, and backing out changes nothing" {
  tab = open_game(skirmish_after(16))
  tab.click("New game")
  sit(tab, 2, :person)
  for (name, reason) in [
    ("", "A name can't be empty."),
    ("Wilhelmina", "A name has at most 8 characters."),
    ("basim", "Another seat has that name."),
    ("YOU", "A name can't be “You”."),
  ] {
    tab.type("Name in seat 2", name)
    tab.click("Start the game")
    expect faults(tab) == reason and tab.is_focused("Name in seat 2")
  }

  tab.type("Name in seat 2", "")
  for key in ["shift+p", "a", "b", "l", "o", "left", "left", "right", "up", "up", "down"] {
    tab.press(key)
  }

  expect tab.value("Name in seat 2") == "Pablo" and faults(tab) == ""

  // The keys don't reach the market from the rest of the dialog either.
  tab.click(css("#seating-title"))
  tab.press("b")
  tab.press_in("Cancel", "p")
  if each(false, true) { tab.click("Cancel") } else { tab.press("escape") }
  wait(5s)
  expect saved_game(tab) == skirmish_after(16)
  tab.press("b")
  expect news(tab) == "You bid 12 at Camel."
}

test "new seats only replace a game in progress after a yes, and a name loses its spaces" {
  tab = open_game(skirmish_after(16))
  for answer in ["Keep playing", "Start a new game"] {
    tab.click("New game")
    expect sitters(tab).size == 4
    sit(tab, 2, :person)
    tab.type("Name in seat 2", " Jo ")
    tab.click("Start the game")
    wait(5s)
    expect saved_game(tab) == skirmish_after(16)
    tab.click(answer)
    wait(3s)
  }

  expect tab.is_visible("Turn 1 of 12") and saved_game(tab).seats.plan.names[1] == "Jo"
  expect tab.texts(css(".order li")) == ["Tariq", "Jo", "Basim", "Zuri"]
}

test "a key that's held on Start the game doesn't also say yes" {
  key = each("enter", "space")
  tab = open_table(skirmish_after(16))
  tab.click("New game")
  tab.key_down(key)
  for _ in 0..5 { tab.key_repeat(key) }
  tab.key_up(key)
  wait(3s)
  expect saved_game(tab) == skirmish_after(16)
}

test "playing again offers the same seats, and a person who is left alone is You again" {
  tab = open_game(three_markets([], seats_of(["Amira", "Jo", "rival", "rival"])))
  tab.store(:local, "best-fortune", "81")
  tab.click("Count the fortunes")
  wait(2s)
  tab.click("Play again")
  expect tab.value("Name in seat 1") == "Amira" and tab.value("Name in seat 2") == "Jo"
  expect sitters(tab) == ["Basim the patient", "Zuri the sly"]

  // A mistake in a name that's no longer asked for doesn't stand in the way.
  tab.type("Name in seat 1", each("Amira", ""))
  sit(tab, 2, :rival)
  expect sitters(tab)[..2] == ["You the newcomer", "Nadira the bold"]
  tab.click("Start the game")
  wait(2s)
  expect tab.texts(css(".order li")) == ["You", "Nadira", "Basim", "Zuri"]

  // You buy two silks for 12 in each market, and end with 70.
  ending =
    before_last_die([Raise { turn: 1, trader: :you, stall: 1, coins: 12 }], saved_game(tab).seats)
  save_elsewhere(tab, ending)
  wait(1s)
  tab.click("Roll the dice")
  wait(3s)
  tab.click("Count the fortunes")
  expect saved_game(tab).fortune(:you) == 70 and tab.is_visible("Your best fortune so far is 81.")
}
