// The whole picture, from the back to the front.
import ../rules/game { Game }
import ./booths { draw_booth }
import ./desert { draw_desert, lights }
import ./layout { Layout }
import ./paint { Pen }

pub fn draw_scene(pen: Pen, layout: Layout, game: Game, seconds: F64) {
  draw_desert(pen, layout, lights[game.market_number() - 1], 0.0, seconds)
  for at, stall in game.market.stalls { draw_booth(pen, layout, at, stall.goods, seconds) }
}
