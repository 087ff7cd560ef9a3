// What's moving in the picture. Each part drifts toward where the game says that it should be, so
// the picture follows a reload or another tab's moves in the same way as the player's own.
import ../rules/game { Game }
import ../rules/market { StallIndex }
import ../rules/stall { turn_count }

// All that the picture shows.
pub data Scene { game: Game, chosen: StallIndex? }

pub type Motion {
  pub readonly seconds: F64 = 0.0,
  // How many turns of each rug are clear of sand.
  pub readonly clear_turns: List<F64>,
  // How far the bidding has gone, from 0 to 1.
  pub readonly progress: F64,
}

pub fn Motion.new(scene: Scene) -> Motion {
  Motion { clear_turns: clear_turns_in(scene), progress: progress_in(scene) }
}

pub fn Motion.advance(edit self, scene: Scene, seconds: F64) {
  @seconds += seconds
  @progress = eased(@progress, progress_in(scene), seconds)
  for at, goal in clear_turns_in(scene) {
    @clear_turns[at] = eased(@clear_turns[at], goal, 4.0 * seconds)
  }
}

fn eased(value: F64, goal: F64, effort: F64) -> F64 { goal + (value - goal) * (-effort).exp() }

// The wind clears one more stripe each turn, and the dune buries those after the closing turn.
fn clear_turns_in(scene: Scene) -> List<F64> {
  market = scene.game.market
  market.stalls.map(stall => F64(stall.closed_at else market.turn()))
}

fn progress_in(scene: Scene) -> F64 { F64(scene.game.market.turns_ended()) / F64(turn_count) }
