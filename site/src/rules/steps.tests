// Whole games of random steps, compared with a plain model that was written from README.md. The
// model takes each market's goods from the game, and calls none of its rules.
import json
import random { Rng }
import ../helpers { seats_of }
import ./goods { Good }
import ./market { Refusal }

data Lead { seat: Int, coins: Int }

// `leads` has who led as each of the twelve turns ended, or will if nobody raises.
data Rug { goods: List<Good>, leads: List<Lead?> }
data Seat { coins: Int = 30, goods: List<Good> = [] }
data Model { seats: List<Seat>, rugs: List<Rug> }

fn rugs_of(game: Game) -> List<Rug> {
  game.market.stalls.map(stall => Rug { goods: stall.goods, leads: List.filled(12, none) })
}

fn Rug.top(self) -> Int { @leads[11]?.coins else 0 }

fn Rug.dearest(self, seat: Int) -> Int {
  @leads.map(lead => if lead is some(it) and it.seat == seat { it.coins } else { 0 }).max() else 0
}

// Makes the raise, unless there's a reason to refuse it. `turn` counts from 0.
fn Model.raise(edit self, turn: Int, at: Int, lead: Lead) -> Refusal? {
  if lead.coins <= @rugs[at].top() { return :too_low }
  var rugs = copy @rugs
  for later in turn..12 { rugs[at].leads[later] = lead }
  if rugs.sum(rug => rug.dearest(lead.seat)) > @seats[lead.seat].coins { return :too_dear }
  @rugs = rugs
  none
}

fn Model.close(edit self, at: Int, face: Int) {
  lead = @rugs[at].leads[face - 1] else return
  @seats[lead.seat].coins -= lead.coins
  @seats[lead.seat].goods.extend(@rugs[at].goods)
}

fn Seat.fortune(self) -> Int {
  counts = Good.all.map(kind => @goods.count(good => good == kind))
  @coins + 6 * @goods.size + 15 * counts.sum(count => count / 3) + 20 * (counts.min() else 0)
}

fn expect_alike(game: Game, model: Model) {
  for seat, trader in Trader.all {
    mine = model.seats[seat]
    expect game.market.coins_left(trader) == mine.coins and game.goods(trader) == mine.goods
    expect game.fortune(trader) == mine.fortune()
    expect game.place(trader) == 1 + model.seats.count(other => other.fortune() > mine.fortune())
  }

  // The checks on a save must never turn away a game that was really played.
  expect json.try_decode<Game>(json.encode(game)) == game
}

fn refusal_of(edit game: Game, step: Step) -> Refusal? {
  game.apply(step) catch refusal { return refusal }
  none
}

// The trader tries a raise, and passes if that's refused. Steps that come too soon do nothing.
fn speak(edit game: Game, edit model: Model, edit rng: Rng, turn: Int, seat: Int) {
  (before, at) = (game, rng.below(5))
  expect refusal_of(edit game, :move(Trader.all[(seat + 1 + rng.below(3)) % 4], :pass))
    == Refusal.out_of_turn
  game.apply(:die(at, 1))
  game.apply(:next_market(0))
  expect game == before

  coins = model.rugs[at].top() + rng.below(4)
  refusal = model.raise(turn, at, Lead { seat, coins })
  expect refusal_of(edit game, :move(Trader.all[seat], :raise(at, coins))) == refusal
  if refusal is not none { game.apply(:move(Trader.all[seat], :pass)) }
}

fn random_seats(edit rng: Rng) -> Seats {
  others = ["Jo", "Kit", "Lee"].map(name => Text([name, "rival", "shrewd"][rng.below(3)]))
  seats_of([Text("Amira")][..] + others)
}

// A copy of the game and the model from before a person's move.
data Snapshot { game: Game, model: Model }

test "a take-back restores the game from before a person's move, until the first die" (seed: Int) {
  var rng = random.new(seed)
  seats = random_seats(edit rng)
  var game = Game(seed, seats)
  var model = Model { seats: List.filled(4, Seat {}), rugs: [] }
  for _ in 0..2 {
    model.rugs = rugs_of(game)
    var history = List<Snapshot>()
    loop {
      expect game.can_take_back() == not history.is_empty()
      moves = game.market.moves_made
      if rng.below(if moves == 48 { 2 } else { 7 }) == 0 {
        earlier = history.pop() else Snapshot { game, model }
        game.apply(:take_back)
        expect game == earlier.game
        model = earlier.model
        expect_alike(game, model)
      } else if moves == 48 {
        break
      } else {
        seat = (moves / 4 + moves) % 4
        if seats.people().size > 1 and seats.is_person(Trader.all[seat]) {
          history.push(Snapshot { game, model })
        }

        speak(edit game, edit model, edit rng, moves / 4, seat)
      }
    }

    for at in 0..5 {
      face = 1 + rng.below(12)
      game.apply(:die(at, face))
      model.close(at, face)
      rolled = game
      game.apply(:take_back)
      expect game == rolled and not game.can_take_back()
    }

    game.apply(:next_market(seed))
    for edit seat in model.seats { seat.coins += 5 }
  }
}

test "whole games agree with a plain model, and can be saved and read at every step" (seed: Int) {
  var rng = random.new(seed)
  seats = random_seats(edit rng)
  var game = Game(0)
  game.apply(:new_game(seed, seats))
  var model = Model { seats: List.filled(4, Seat {}), rugs: [] }
  for number in 1..=3 {
    if number > 1 {
      game.apply(:next_market(rng.below(1000)))
      for edit seat in model.seats { seat.coins += 5 }
    }

    model.rugs = rugs_of(game)
    for turn in 0..12 {
      for place in 0..4 {
        speak(edit game, edit model, edit rng, turn, (turn + place) % 4)
        expect_alike(game, model)
      }
    }

    for at in 0..5 {
      expect not game.is_over()
      face = 1 + rng.below(12)
      game.apply(:die(at, face))
      game.apply(:die(at, 13 - face))
      model.close(at, face)
      expect_alike(game, model)
    }
  }

  expect game.is_over() and game.seats == seats
}
