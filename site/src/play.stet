// The game that's being played, and everything that changes it.
import storage
import ./dialogs
import ./journey
import ./last_move
import ./rules/game { Game }
import ./rules/market { Move, StallIndex }
import ./rules/rivals { choose_move }
import ./rules/steps { Step }
import ./rules/traders { Trader, trader_count }
import ./sounds

const arrival_pause = 800ms
const handover_pause = 800ms
const price_pause = 800ms
const take_back_pause = 800ms
const rival_pause = 750ms

// Every move is saved as it's made, so a reload can't take one back.
pub var first_seed = new_seed()
live saved = storage.slot("game", Game(@first_seed))
pub live has_begun = @saved.found is not none
pub live is_save_lost = @saved.is_unreadable and @saved.found is none
pub live game = @saved.value
pub live market = @game.market
pub live seats = @game.seats
pub live holder = @game.holder()

pub live is_arriving = arrive.running
live takes_presses = journey.stage == :market and not @is_arriving and not @is_rewinding
pub live can_move = @takes_presses and @market.speaker() == @holder and not @is_move_paused
pub live can_take_back = @takes_presses and @game.can_take_back()
pub live is_move_paused = @is_handing_over or @is_rewinding or dialogs.pause.running
pub live is_roll_paused = last_move.pause.running or dialogs.pause.running

// The latest game that this tab has reacted to.
var known_game = @game
live is_rewinding = @game.has_lost_move_of(@known_game) or pause_for_take_back.running

// The person who has had the controls for long enough to use them.
var settled_holder: Trader? = @holder
live is_handing_over = @settled_holder != @holder

// Each person's own stall and price, by seat. They start at Camel.
data Choice { stall: StallIndex = 2, price: Int = 0 }

var choices = [Choice {}; trader_count]

// The holder can line up a bid while the rivals speak. It's kept above the stall's top price.
pub live chosen = @choices[Int(@holder)].stall
pub live lowest_offer = @market.stalls[@chosen].top_price() + 1
pub live highest_offer = max(@market.purse(@holder), @lowest_offer)
pub live offer = @choices[Int(@holder)].price.clamp(@lowest_offer, @highest_offer)
pub live is_too_dear = @offer > @market.bid_limit(@holder, @chosen)

// The latest offer that a person has set, or that Bid has paused for.
var known_offer = @offer
pub live is_bid_paused = pause_bid.running

pub fn new_seed() -> Int { Random.below(1_000_000_000) }

// Reads the save again, since a tab isn't always told what others have saved.
pub fn catch_up() { @saved.read_again() }

// This is the only way to the saved game, as app.stet claims. `seen` is the game that the step was
// chosen for. If a newer one has been saved, this tab just catches up, and the result is false.
pub fn save(seen: Game, step: Step) -> ignorable Bool {
  // A person only moves in the game on show, while the controls are theirs, and not in the pause
  // after they got them.
  proved require if step is :move(trader, _) and seen.seats.is_person(trader) {
    seen == @game and trader == @holder and not @is_handing_over
  }

  // They only bid at the chosen stall and for the button's price, and never while Bid is paused.
  proved require if step is :move(trader, :raise(at, coins)) and seen.seats.is_person(trader) {
    at == @chosen and coins == @offer and not pause_bid.running
  }

  // A move is only taken back from the game on show, and no press counts in the pause after that.
  // Nor does a person move in the pause after a dialog.
  proved require if step is :take_back { seen == @game and not pause_for_take_back.running }
  proved require if step is :move(trader, _) and seen.seats.is_person(trader) {
    not pause_for_take_back.running and not dialogs.pause.running
  }

  claim if succeeds { Game.apply_to_seen(_, seen, step) returned _ }

  @saved.change(it => it.apply_to_seen(seen, step))
}

// Whether this is just the game behind the title, because none that can be read is saved.
pub fn is_stand_in(seen: Game) -> Bool {
  claim if result { @saved.found is none and seen == @game }

  @saved.found is none and seen == @game
}

// Nobody can move for a moment, so that a second press doesn't bid on a market unseen.
pub action arrive() {
  restart if running

  await sleep(arrival_pause)
}

// A press that comes now may be a second one from the person before.
task hand_over {
  restart on @holder

  if not @is_handing_over { return }
  @settled_holder = none
  await sleep(handover_pause)
  @settled_holder = @holder
}

pub fn choose(stall: StallIndex) {
  if stall == @chosen { return }
  @choices[Int(@holder)].stall = stall
  want_price(0)
}

// A price that's out of range isn't kept, or a take-back could bring it to light.
pub fn change_offer(step: Int) {
  if @lowest_offer <= @offer + step <= @highest_offer { want_price(@offer + step) }
}

pub fn drop_prices() {
  for edit choice in @choices { choice.price = 0 }
  @known_offer = @offer
}

fn want_price(coins: Int) {
  @choices[Int(@holder)].price = coins
  @known_offer = @offer
}

// This watches the game, since another tab may be the one to end the bidding, to take a move back
// or to seat people.
task watch_game {
  restart on @game

  if not @game.has_bids_of(@known_game) and @market.speaker() is none { last_move.note_seen() }

  if @game.has_lost_move_of(@known_game) {
    pause_for_take_back()
  } else if not @seats.is_solo() and @game.market_number() == 1 and @market.moves_made == 0 {
    // Those who sit down together don't inherit the last game's choices.
    @choices = [Choice {}; trader_count]
    @known_offer = @offer
  }

  @known_game = @game
}

// A press that comes now may be the second half of a double click.
action pause_for_take_back() {
  restart if running

  await sleep(take_back_pause)
}

// This watches the price and not the rivals' moves, since another tab may be the one to make those.
task watch_offer {
  restart on @offer

  if @offer != @known_offer { pause_bid() }
  @known_offer = @offer
}

// A press that comes now was meant for the old price.
action pause_bid() {
  restart if running

  await sleep(price_pause)
}

pub fn bid() {
  if not @is_bid_paused and presser() is some(person) {
    make_move(@game, person, :raise(@chosen, @offer))
  }
}

pub fn pass() {
  if presser() is some(person) { make_move(@game, person, :pass) }
}

// Whom a press moves for, if anyone. app.stet claims that every move of a person's starts here.
fn presser() -> Trader? {
  if @can_move { @holder } else { none }
}

// A move that's refused changes nothing, and the page already says why.
fn make_move(seen: Game, trader: Trader, move: Move) {
  proved require if seen.seats.is_person(trader) {
    seen == @game and trader == @holder and not @is_handing_over
  }

  proved require if seen.seats.is_person(trader) {
    not pause_for_take_back.running and not dialogs.pause.running
  }

  proved require if seen.seats.is_person(trader) and move is :raise(at, coins) {
    at == @chosen and coins == @offer and not pause_bid.running
  }

  was_made = save(seen, :move(trader, move)) catch _ { return }
  is_person = seen.seats.is_person(trader)
  if is_person {
    // One person's price starts over after each move, but each of several keeps their own.
    if seen.seats.is_solo() { want_price(0) } else { @known_offer = @offer }
  }

  if was_made {
    if @market.speaker() is none { last_move.note_made() }
    if move is :pass { sounds.pass() } else { sounds.bid(trader) }
  } else if is_person {
    // The person is now looking at another game, or a later point in this one.
    arrive()
  }
}

pub fn take_back() {
  if not presses_take_back() { return }

  // A tab that only catches up is now looking at another move, which nobody asked to take back.
  if save(@game, :take_back) { sounds.pass() } else { arrive() }
}

// Whether a press on Take back counts. app.stet claims that every take-back starts here.
fn presses_take_back() -> Bool { @can_take_back }

task play_rivals {
  run while journey.stage == :market
    and @market.speaker() is some(speaker)
    and not @seats.is_person(speaker)
  restart on @game

  await sleep(rival_pause)
  rival = @market.speaker() else return
  if not @seats.is_person(rival) {
    make_move(@game, rival, choose_move(@game, rival, new_seed()))
  }
}
