// The whole picture, from the back to the front.
import browser
import ./booths { draw_booth }
import ./desert { Light, draw_desert, lights }
import ./dice { draw_stopped_die, draw_tumbling_die }
import ./dune { draw_blown_sand, draw_dune, draw_great_dune, draw_turn_numbers }
import ./layout { Layout }
import ./motion { Motion, Scene, die_age_at_outline }
import ./paint { Pen, glow }
import ./rugs { draw_rug, outline_stripe, stripe_names }
import ./walkers { draw_walkers }

pub fn draw_scene(pen: Pen, layout: Layout, scene: Scene, motion: Motion) {
  market = scene.game.market
  light = lights[scene.game.market_number() - 1]
  draw_desert(pen, layout, light, motion.progress, motion.seconds)
  if scene.chosen is some(at) { light_up(pen, layout, at) }
  for at, stall in market.stalls { draw_booth(pen, layout, at, stall, motion.seconds) }
  if scene.burial != :rugs { draw_auctions(pen, layout, light, scene, motion) }
  draw_walkers(pen, layout, market, motion)
  draw_dice(pen, layout, scene, motion)
  draw_great_dune(pen, layout, light, motion)
  draw_blown_sand(pen, layout, motion)
}

fn draw_auctions(pen: Pen, layout: Layout, light: Light, scene: Scene, motion: Motion) {
  market = scene.game.market
  names = stripe_names(layout, scene.game.seats)
  for at, stall in market.stalls { draw_rug(pen, layout, names, at, stall, market.turn()) }
  draw_dune(pen, layout, light, motion)
  draw_turn_numbers(pen, layout, motion, market.speaker().map(_ => market.turn()))
  if scene.chosen is some(at) {
    outline_stripe(pen, layout.stripe(at, market.turn()), "white")
  }
}

fn draw_dice(pen: Pen, layout: Layout, scene: Scene, motion: Motion) {
  for at, stall in scene.game.market.stalls {
    if stall.closed_at is some(turn) {
      if motion.die_ages[at] > die_age_at_outline {
        outline_stripe(pen, layout.stripe(at, turn), "#ffd76a")
      }

      draw_stopped_die(pen, layout, at, turn, motion.die_ages[at])
    } else if scene.rolling == at and motion.is_animated() {
      draw_tumbling_die(pen, layout, at, motion.seconds)
    }
  }
}

fn light_up(pen: Pen, layout: Layout, at: Int) {
  y = layout.booth_floor() - 30.0 * layout.booth_scale()
  glow(pen, "255 248 214", 0.95, layout.column_x(F64(at)), y, 105.0 * layout.booth_scale())
}
