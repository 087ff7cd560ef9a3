// What's moving in the picture. Each part drifts toward where the game says that it should be, so
// the picture follows a reload or another tab's moves in the same way as the player's own.
import ../rules/game { Game }
import ../rules/market { StallIndex, stall_count }
import ../rules/stall { turn_count }
import ../rules/traders { Trader }

const long_ago = 60.0
const walking_pace = 6.0

// A die that has stopped shows its number, and then rides the dune up to its turn, whose stripe is
// outlined just before it gets there. These are in seconds.
pub const die_pause = 0.4
pub const die_ride = 0.7
pub const die_age_at_outline = 0.9

// How much the great dune hides. Its top is a share of the way down the canvas.
pub table Burial | top: F64 {
  nothing        | 1.15
  rugs           | 0.41
  stalls         | 0.19
  everything     | -0.2
}

// All that the picture shows.
pub data Scene { game: Game, chosen: StallIndex?, rolling: StallIndex?, burial: Burial }

// A trader's place among the stalls, and their speed in stalls a second.
pub data Walker { column: F64, speed: F64 = 0.0 }

pub type Motion {
  pub readonly seconds: F64 = 0.0,
  // How many turns of each rug are clear of sand.
  pub readonly clear_turns: List<F64>,
  // How far the bidding has gone, from 0 to 1.
  pub readonly progress: F64,
  // The seconds since each stall's die stopped.
  pub readonly die_ages: List<F64>,
  pub readonly dune_top: F64,
  pub readonly walkers: List<Walker>,
  // The seconds since the latest move.
  pub readonly move_age: F64 = long_ago,
  moves_seen: Int,
  // How hard the wind is blowing, from 0 to 1, and how far it has carried the sand.
  pub readonly storm: F64 = 0.0,
  pub readonly blown: F64 = 0.0,
}

pub fn Motion.new(scene: Scene) -> Motion {
  Motion {
    clear_turns: clear_turns_in(scene),
    progress: progress_in(scene),
    die_ages: List.filled(stall_count, long_ago),
    dune_top: scene.burial.top,
    walkers: Trader.all.map(trader => Walker { column: haunt(scene, trader) }),
    moves_seen: scene.game.market.moves_made,
  }
}

// This is how the picture learns that reduced motion is off. While that's on, board.stet makes a
// new Motion for every frame, so no time ever passes in one.
pub fn Motion.is_animated(self) -> Bool { @seconds > 0.0 }

pub fn Motion.advance(edit self, scene: Scene, seconds: F64) {
  @seconds += seconds
  @progress = eased(@progress, progress_in(scene), seconds)
  @dune_top = eased(@dune_top, scene.burial.top, 2.4 * seconds)
  is_stormy = scene.rolling is not none or scene.burial == :everything
  @storm = eased(@storm, if is_stormy { 1.0 } else { 0.0 }, 1.5 * seconds)
  @blown += seconds * (1.0 + 9.0 * @storm)
  @move_sand(scene, seconds)
  @move_traders(scene, seconds)
}

fn Motion.move_sand(edit self, scene: Scene, seconds: F64) {
  for at, goal in clear_turns_in(scene) {
    is_closed = scene.game.market.stalls[at].closed_at is not none
    @die_ages[at] = if is_closed { @die_ages[at] + seconds } else { 0.0 }
    if is_closed and @die_ages[at] < die_pause { continue }
    @clear_turns[at] = eased(@clear_turns[at], goal, 4.0 * seconds)
  }
}

fn Motion.move_traders(edit self, scene: Scene, seconds: F64) {
  moves_made = scene.game.market.moves_made
  @move_age = if moves_made == @moves_seen { @move_age + seconds } else { 0.0 }
  @moves_seen = moves_made
  for seat, trader in Trader.all {
    goal = haunt(scene, trader)
    column = eased(@walkers[seat].column, goal, walking_pace * seconds)
    @walkers[seat] = Walker { column, speed: walking_pace * (goal - column) }
  }
}

// Whoever holds the controls stands at the stall that they've chosen, and the rest where they last
// bid.
fn haunt(scene: Scene, trader: Trader) -> F64 {
  if trader == scene.game.holder() and scene.chosen is some(at) { return F64(at) }
  F64(scene.game.market.latest_bid(trader)?.0 else [2, 0, 3, 4][Int(trader)])
}

fn eased(value: F64, goal: F64, effort: F64) -> F64 { goal + (value - goal) * (-effort).exp() }

// The wind clears one more stripe each turn, and the dune buries those after the closing turn.
fn clear_turns_in(scene: Scene) -> List<F64> {
  market = scene.game.market
  market.stalls.map(stall => F64(stall.closed_at else market.turn()))
}

fn progress_in(scene: Scene) -> F64 { F64(scene.game.market.turns_ended()) / F64(turn_count) }
