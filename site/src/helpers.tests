// Games with known bids, for page tests to start from.
import json
import test_tabs { BrowserTab, css, open_blank_tab, wait }
import ./look { stall_names }
import ./rules/game { Game }
import ./rules/market { Move, StallIndex }
import ./rules/seats { Role, Seats }
import ./rules/stall { Turn }
import ./rules/traders { Trader }

pub data Raise { turn: Int, trader: Trader, stall: StallIndex, coins: Int }

// Plays on until this many moves have been made in the market. Whoever has no raise listed passes.
pub fn play_until(edit game: Game, moves: Int, raises: [Raise]) {
  while game.market.moves_made < moves and game.market.speaker() is some(trader) {
    turn = game.market.turn()
    found = raises.first_where(raise => raise.turn == turn and raise.trader == trader)
    game.play(
      trader,
      if found is some(raise) { :raise(raise.stall, raise.coins) } else { Move.pass },
    )
  }
}

pub fn game_after(moves: Int, raises: [Raise], seats: Seats) -> Game {
  var game = Game(1, seats)
  play_until(edit game, moves, raises)
  game
}

// Who leads which turns, and at what price:
//
//     Fox    you 1-2 at 4, Nadira 3-12 at 6
//     Ibis   Basim 1-3 at 2, and 4-12 at 9. Your 8 is beaten within turn 4.
//     Camel  nobody 1, you 2-12 at 11
//     Owl    nobody 1-2, Zuri 3-12 at 3
//     Gecko  nobody
pub const skirmish: List<Raise> = [
  Raise { turn: 1, trader: :you, stall: 0, coins: 4 },
  Raise { turn: 1, trader: :basim, stall: 1, coins: 2 },
  Raise { turn: 2, trader: :you, stall: 2, coins: 11 },
  Raise { turn: 3, trader: :zuri, stall: 3, coins: 3 },
  Raise { turn: 3, trader: :nadira, stall: 0, coins: 6 },
  Raise { turn: 4, trader: :you, stall: 1, coins: 8 },
  Raise { turn: 4, trader: :basim, stall: 1, coins: 9 },
]

// After 16 moves it's the player's move in turn 5, and after 48 the bidding is over.
pub fn skirmish_after(moves: Int, seats: Seats = Seats()) -> Game {
  game_after(moves, skirmish, seats)
}

// Sound needs a real browser, which is much slower, so most tests do without it.
fn quiet_tab(frame_rate: Int = 10) -> BrowserTab {
  tab = open_blank_tab()
  tab.set_frame_rate(frame_rate)
  tab.store(:local, "is-muted", "true")
  tab
}

pub fn open_save(text: Str, frame_rate: Int = 10, has_touch: Bool = false) -> BrowserTab {
  tab = quiet_tab(frame_rate)
  if has_touch { tab.add_touch_screen() }
  save_text(tab, text)
  tab.visit("/")
  tab
}

pub fn open_game(game: Game, frame_rate: Int = 10) -> BrowserTab {
  open_save(json.encode(game), frame_rate)
}

// This is quicker, for a test that doesn't look at the picture.
pub fn open_table(game: Game) -> BrowserTab { open_game(game, frame_rate: 1) }

pub fn open_new_game() -> BrowserTab {
  tab = quiet_tab()
  tab.visit("/")
  tab.click("Enter the market")
  wait(1s)
  tab
}

pub fn saved_game(tab: BrowserTab) -> Game {
  json.try_decode<Game>(tab.stored(:local, "game") else "") else panic("no game is saved")
}

// Saves a game as another tab would. A tab that's frozen, or that waits behind the Back button,
// doesn't hear of that.
pub fn save_elsewhere(tab: BrowserTab, game: Game, is_heard: Bool = true) {
  save_text(tab, json.encode(game), is_heard)
}

// The same for a save that's damaged or edited.
pub fn save_text(tab: BrowserTab, text: Str, is_heard: Bool = true) {
  tab.store(:local, "game", text, is_heard: is_heard)
}

// The skirmish, closed by these dice. Its stalls sell a jar; two silks; two spices and a gem; a
// lamp and a jar; and a lamp and a gem.
pub fn skirmish_closed(dice: [Turn], seats: Seats = Seats()) -> Game {
  var game = skirmish_after(48, seats)
  for die in dice { game.close_next(die) }
  game
}

// You buy Fox for 4 and Camel for 11, and Basim buys Ibis for 2. Owl and Gecko aren't sold.
const lucky_dice: List<Turn> = [2, 3, 12, 2, 7]

pub fn skirmish_won(seats: Seats = Seats()) -> Game { skirmish_closed(lucky_dice, seats) }

// The market after that, which is dealt in the same way. The purses are 20, 35, 33 and 35.
pub fn dusk_market(seats: Seats = Seats()) -> Game {
  var game = skirmish_won(seats)
  game.open_next_market(1)
  game
}

// Every market is dealt as the skirmish was, and every die shows 12.
pub fn three_markets(raises: [Raise], seats: Seats = Seats()) -> Game {
  var game = before_last_die(raises, seats)
  game.close_next(12)
  game
}

pub fn before_last_die(raises: [Raise], seats: Seats) -> Game {
  var game = Game(1, seats)
  for dice in [5, 5, 4] {
    game.open_next_market(1)
    play_until(edit game, 48, raises)
    for _ in 0..dice { game.close_next(12) }
  }

  game
}

pub fn stall_on_show(tab: BrowserTab) -> Int {
  stall_names.find_where(name => tab.texts(css(".choice strong")) == ["{name} stall"])
    else panic("no stall is on show")
}

pub const bid_button = "#bid"
pub const pass_button = ".moves > :last-child"
pub const roll_button = ".moves .primary"
pub const take_back_button = "#take-back"

// The ways to press a button. None of them minds if it looks unavailable.
pub type Way = b | enter | space | pointer | finger

pub fn start_press(tab: BrowserTab, way: Way, button: Str) {
  match way {
    :b | :enter | :space => {
      tab.focus(css(button))
      tab.key_down(way.name)
    }
    :pointer => {
      tab.point_at(css(button), 20.0, 20.0)
      tab.pointer_down()
    }
    :finger => tab.finger_down(css(button), 20.0, 20.0)
  }
}

pub fn end_press(tab: BrowserTab, way: Way) {
  match way {
    :b | :enter | :space => tab.key_up(way.name)
    :pointer => tab.pointer_up()
    :finger => tab.finger_up()
  }
}

pub fn press_anyway(tab: BrowserTab, way: Way, button: Str) {
  start_press(tab, way, button)
  end_press(tab, way)
}

// Lets a key that's down go on repeating, and then lifts it.
pub fn keep_holding(tab: BrowserTab, key: Str, seconds: Int) {
  for _ in 0..4 * seconds {
    wait(250ms)
    tab.key_repeat(key)
  }

  tab.key_up(key)
}

// Nobody bought anything in the markets before this one, so each purse is as full as it can be.
pub fn untouched_market(number: Int) -> Game {
  var game = Game(1)
  for _ in 1..number {
    play_until(edit game, 48, [])
    for _ in 0..5 { game.close_next(12) }
    game.open_next_market(1)
  }

  game
}

// Each seat is "rival", "shrewd" or a person's name.
pub fn seats_of(sitters: [Text]) -> Seats {
  var plan = Seats().plan
  for seat, sitter in sitters {
    plan.roles[seat] = Role.from_name(sitter) else :person
    plan.names[seat] = sitter
  }

  Seats.from_plan(plan) else panic("those seats are refused")
}

pub fn amira_and_jo() -> Seats { seats_of(["Amira", "Jo", "rival", "shrewd"]) }
pub fn four_friends() -> Seats { seats_of(["Amira", "Jo", "Kit", "Lee"]) }

// Chooses who sits in a seat, which is numbered from 1 as on the page.
pub fn sit(tab: BrowserTab, seat: Int, role: Role) {
  tab.click(css("[name=role-{seat - 1}][value={role.name}]"))
}

// Whose the controls are, and what they offer.
pub fn controls(tab: BrowserTab) -> Text {
  tab.texts(css(".holder, .choice strong, #bid")).join(", ")
}

pub fn news(tab: BrowserTab) -> Text { tab.texts(css(".news"))[0] }
pub fn moves_made(tab: BrowserTab) -> Int { saved_game(tab).market.moves_made }

// The dice that have landed so far, from the left.
pub fn saved_dice(tab: BrowserTab) -> List<Int> {
  saved_game(tab).market.stalls.filter_map(stall => stall.closed_at).map(turn => Int(turn))
}

pub fn line_up(tab: BrowserTab, stall: Str, coins: Int) {
  tab.click("{stall} stall")
  for _ in 1..coins {
    if not tab.is_visible("Bid {coins}") { tab.press("up") }
  }

  expect tab.is_visible("Bid {coins}")
}

// Presses each key, and gives the next person time to take the controls.
pub fn take_turns(tab: BrowserTab, keys: [Text]) {
  for key in keys {
    tab.press(key)
    wait(1s)
  }
}

pub fn lead(tab: BrowserTab) -> Text { tab.texts(css(".lead"))[0] }

// The turn, whose move it is, and who holds the controls.
pub fn turn_on_show(tab: BrowserTab) -> Text {
  tab.texts(css(".turn h2, .holder, .speaking")).join(", ")
}

pub fn amira_at_fox(coins: Int) -> Raise { Raise { turn: 1, trader: :you, stall: 0, coins } }

pub const kits_slip = [Raise { turn: 12, trader: :basim, stall: 3, coins: 5 }]

// Jo has passed, both rivals have spoken, and Jo opens turn 2. So a take-back is no handover.
pub fn jo_holds_on() -> Game { game_after(4, [], amira_and_jo()) }
