// The bidding: people's moves and take-backs, and the pace at which the rivals speak.
import ./choices
import ./journey
import ./last_move
import ./pauses { Button }
import ./play
import ./rules/market { Move }
import ./rules/rivals { choose_move }
import ./rules/traders { Trader }
import ./saving { save }
import ./sounds

const rival_time = 750ms

live is_open = journey.stage == :market
live is_holders_move = @is_open and play.market.speaker() == play.holder

pub fn can_move(button: Button) -> Bool { @is_holders_move and not pauses.is_resting(button) }

pub live can_take_back =
  @is_open and not pauses.is_resting(:take_back) and play.game.can_take_back()

pub fn bid() { press(:bid) }
pub fn pass() { press(:pass) }

// A move that's refused changes nothing, and the page already says why.
fn press(button: Button) {
  require button is :bid | :pass

  person = presser(button) else return
  move = if button == :bid { Move.raise(choices.stall, choices.offer) } else { :pass }
  seen = play.game
  was_made = save(seen, :move(person, move)) catch _ { return }
  choices.follow_own_move(seen.seats)
  if was_made { announce(person, move) } else { pauses.start(:catch_up) }
}

// Whom a press moves for, if anyone. app.stet claims that every move of a person's starts here.
fn presser(button: Button) -> Trader? {
  if can_move(button) { play.holder } else { none }
}

pub fn take_back() {
  if not presses_take_back() { return }
  if save(play.game, :take_back) { sounds.pass() } else { pauses.start(:catch_up) }
}

// Whether a press on Take back counts. app.stet claims that every take-back starts here.
fn presses_take_back() -> Bool { @can_take_back }

task play_rivals {
  run while @is_open
    and play.market.speaker() is some(speaker)
    and not play.seats.is_person(speaker)
  restart on play.game

  await sleep(rival_time)
  rival = play.market.speaker() else return
  if play.seats.is_person(rival) { return }
  move = choose_move(play.game, rival, play.new_seed())
  was_made = save(play.game, :move(rival, move)) catch _ { return }
  if was_made { announce(rival, move) }
}

fn announce(trader: Trader, move: Move) {
  if play.market.speaker() is none { last_move.note_made() }
  if move is :pass { sounds.pass() } else { sounds.bid(trader) }
}
