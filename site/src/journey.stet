// The way from the title through the markets to the standings, and on to another game.
import ./choices
import ./pauses
import ./play
import ./rolling
import ./rules/game { Game }
import ./rules/seats { Seats }
import ./saving { save }
import ./sounds

const burial_time = 1400ms

pub type Stage = title | market | crossing | results

// Why the traders move on. Playing again only follows a game that's over.
pub type Departure = next_market | play_again(Seats) | abandon_game(Seats)

pub var wants_results = false

pub live stage: Stage = if not play.has_begun {
  :title
} else if cross_desert.running {
  :crossing
} else if @wants_results and play.game.is_over() {
  :results
} else {
  :market
}

// Saving the first game is what leaves the title behind. The slot only writes over unreadable text
// if its value changes, so that takes a new deal.
pub fn begin(seats: Seats) {
  seed = if play.is_save_lost { play.new_seed() } else { play.stand_in_seed }
  if play.is_stand_in(play.game) { save(play.game, :new_game(seed, seats)) }
  pauses.start(:arrival)
}

// It runs on while the standings appear, so that a double click doesn't start the next game.
pub action count_fortunes() {
  skip if running

  @wants_results = true
  sounds.gust(2.0)
  await sleep(burial_time)
}

pub fn put_away_results() { @wants_results = false }

// The dune covers everything, and the wind uncovers another market. `seen` is the game that was on
// show at the press, or at the question.
pub action cross_desert(seen: Game, departure: Departure) {
  restart if running

  rolling.stop()
  sounds.gust(3.0)
  await sleep(burial_time)
  seed = play.new_seed()
  match departure {
    :next_market => save(seen, :next_market(seed))
    :play_again(seats) => if seen.is_over() { save(seen, :new_game(seed, seats)) }
    :abandon_game(seats) => {
      // The yes still counts if that game has been played on since.
      play.catch_up()
      if play.game.is_same_game(seen) { save(play.game, :new_game(seed, seats)) }
    }
  }

  put_away_results()
  choices.drop_prices()
  pauses.start(:arrival)
}
