import test_tabs { BrowserTab, css, wait }
import ./helpers {
  Raise, amira_and_jo, amira_at_fox, controls, four_friends, game_after, keep_holding, kits_slip,
  lead, line_up, moves_made, open_table, press_anyway, saved_game, skirmish_after, take_back_button,
  take_turns, turn_on_show,
}
import ./rules/game { Game }

with test_tabs

fn stakes(tab: BrowserTab) -> List<Text> { tab.texts(css(".purse span:last-child")) }

test "the game's first bid is taken back, and its stall and price are still chosen" {
  tab = open_table(Game(1, four_friends()))
  line_up(tab, "Fox", 14)
  tab.press("b")
  tab.click("Take back")
  expect lead(tab) == "No bids yet" and stakes(tab)[0] == "0 at stake"
  expect controls(tab) == "Amira, Fox stall, Bid 14"
  wait(700ms)
  tab.press("b")
  expect saved_game(tab) == Game(1, four_friends())
  wait(1s)
  for _ in 0..10 { tab.press("down") }
  tab.press("b")
  tab.reload()
  expect saved_game(tab) == game_after(1, [amira_at_fox(4)], four_friends())
    and turn_on_show(tab) == "Turn 1 of 12, Jo, Jo"
}

test "the rivals' moves go with the person's before them, and the rivals then wait" {
  set_time_limit(120s)
  tab = open_table(Game(1, amira_and_jo()))
  line_up(tab, "Fox", 4)
  take_turns(tab, ["b"])
  line_up(tab, "Owl", 2)
  tab.press("b")
  rivals = each(0, 1, 2)
  wait(760ms * rivals)
  expect moves_made(tab) == 2 + rivals
  tab.click("Take back")
  for pause in [0s, 1m] {
    wait(pause)
    expect saved_game(tab) == game_after(1, [amira_at_fox(4)], amira_and_jo())
    expect turn_on_show(tab) == "Turn 1 of 12, Jo, Jo" and controls(tab) == "Jo, Owl stall, Bid 2"
  }
}

test "a double press or a held key takes back one move, and each later press one more" {
  set_time_limit(120s)
  raises = [amira_at_fox(20), Raise { turn: 2, trader: :nadira, stall: 0, coins: 21 }]
  tab = open_table(game_after(4, raises, four_friends()))
  line_up(tab, "Fox", 21)
  tab.press("b")
  key = each("none", "enter", "space")
  if key == "none" {
    tab.click("Take back")
    wait(100ms)
    press_anyway(tab, :pointer, take_back_button)
  } else {
    tab.focus("Take back")
    tab.key_down(key)
    keep_holding(tab, key, 3)
  }

  expect saved_game(tab) == game_after(4, raises, four_friends())
  expect stakes(tab)[1] == "0 at stake" and lead(tab) == "Amira leads at 20"
  for name in ["Lee", "Kit", "Jo", "Amira"] {
    wait(1s)
    tab.click("Take back")
    expect turn_on_show(tab) == "Turn 1 of 12, {name}, {name}"
  }

  wait(1s)
  expect tab.is_disabled("Take back")
  press_anyway(tab, :pointer, take_back_button)
  expect saved_game(tab) == Game(1, four_friends()) and tab.is_enabled("Pass")
}

test "a price that was chosen is kept, and one that a slip only lifted falls again" {
  (key, price) = each(("up", 16), ("down", 5), ("left", 5))
  tab = open_table(game_after(1, [amira_at_fox(14)], four_friends()))
  tab.click("Fox stall")
  tab.press(key)
  tab.click("Take back")
  wait(1s)
  line_up(tab, "Fox", 4)
  tab.press("b")
  expect controls(tab) == "Jo, Fox stall, Bid {price}"
}

test "the market's very last move can be taken back" {
  tab = open_table(game_after(47, [], four_friends()))
  line_up(tab, "Owl", 5)
  tab.press("b")
  expect tab.is_visible("Roll the dice")
  tab.click("Take back")
  expect turn_on_show(tab) == "Turn 12 of 12, Kit, Kit" and controls(tab) == "Kit, Owl stall, Bid 5"
  expect lead(tab) == "No bids yet"
  wait(1s)
  line_up(tab, "Gecko", 1)
  tab.press("b")
  expect tab.is_visible("Kit's leads would buy 0.1 stalls on average.")
}

test "the button keeps the focus as the bidding reopens, so a further press goes further back" {
  tab = open_table(game_after(48, kits_slip, four_friends()))
  tab.focus("Take back")
  take_turns(tab, ["enter", "space"])
  expect saved_game(tab) == game_after(46, [], four_friends())
}

test "nothing is taken back once a die has landed, or from the market before" {
  tab = open_table(game_after(48, kits_slip, four_friends()))
  tab.click("Roll the dice")
  wait(810ms)
  expect tab.is_disabled("Take back")
  tab.reload()
  for next_button in ["Roll the dice", "Next market"] {
    before = saved_game(tab)
    expect tab.is_disabled("Take back")
    tab.press_in("Take back", "enter")
    expect saved_game(tab) == before
    tab.click(next_button)
    wait(12s)
  }

  expect saved_game(tab).market_number() == 2 and tab.is_disabled("Take back")
}

test "a game with one person has no Take back" {
  expect not open_table(skirmish_after(each(0, 17, 48))).is_visible("Take back")
}
