// Each person's own stall and price in this tab, and the bid that they make up for the holder.
import ./play
import ./rules/market { StallIndex }
import ./rules/seats { Seats }
import ./rules/traders { trader_count }

// Everyone starts at Camel.
data Choice { stall: StallIndex = 2, price: Int = 0 }

var by_seat = [Choice {}; trader_count]
live choice = @by_seat[Int(play.holder)]

// The holder can line up a bid while the rivals speak. It's kept above the stall's top price.
pub live stall = @choice.stall
pub live lowest_offer = play.market.stalls[@stall].top_price() + 1
pub live highest_offer = max(play.market.purse(play.holder), @lowest_offer)
pub live offer = @choice.price.clamp(@lowest_offer, @highest_offer)
pub live is_too_dear = @offer > play.market.bid_limit(play.holder, @stall)

// An offer is new if someone else's move has changed it, until Bid has paused for that.
var known_offer = @offer
pub live is_offer_new = @offer != @known_offer

pub fn note_offer() { @known_offer = @offer }

// Every change to a choice comes through here, so that none of them pauses Bid.
fn set_all(take revised: [Choice; trader_count]) {
  @by_seat = revised
  note_offer()
}

fn set_holders(stall: StallIndex, price: Int) {
  var revised = @by_seat
  revised[Int(play.holder)] = Choice { stall, price }
  set_all(revised)
}

pub fn choose(stall: StallIndex) {
  if stall != @stall { set_holders(stall, 0) }
}

// A price that's out of range isn't kept, or a take-back could bring it to light.
pub fn change_offer(step: Int) {
  if @lowest_offer <= @offer + step <= @highest_offer { set_holders(@stall, @offer + step) }
}

// One person's price starts over after each of their moves, but each of several keeps their own.
// Either way, the offer that their own move leaves isn't new.
pub fn follow_own_move(seats: Seats) {
  set_holders(@stall, if seats.is_solo() { 0 } else { @choice.price })
}

pub fn drop_prices() {
  var revised = @by_seat
  for edit choice in revised { choice.price = 0 }
  set_all(revised)
}

var last_game = play.game

// Those who sit down together don't inherit the last game's choices. This watches the game, since
// another tab may be the one to seat them.
task reset_for_new_game {
  restart on play.game

  is_unplayed = play.game.market_number() == 1 and play.market.moves_made == 0
  if is_unplayed and not play.seats.is_solo() and not play.game.has_lost_move_of(@last_game) {
    set_all([Choice {}; trader_count])
  }

  @last_game = play.game
}
