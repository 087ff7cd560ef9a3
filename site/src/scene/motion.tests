import ../helpers { skirmish_after, skirmish_closed }

fn scene_of(game: Game, chosen: StallIndex? = none) -> Scene {
  Scene { game, chosen, rolling: none, burial: :nothing }
}

fn rounded(numbers: [F64]) -> List<Text> { numbers.map(number => number.to_fixed(1)) }

test "each trader walks to their latest bid, and the player to the chosen stall" {
  var motion = Motion(scene_of(skirmish_after(0)))
  motion.advance(scene_of(skirmish_after(16), chosen: 4), 2.0)
  expect rounded(motion.walkers.map(walker => walker.column)) == ["4.0", "0.0", "1.0", "3.0"]
}

test "the dune waits for a die to show its number, and then climbs to that turn" {
  var motion = Motion(scene_of(skirmish_after(48)))
  motion.advance(scene_of(skirmish_after(48)), 0.1)
  closed = scene_of(skirmish_closed([3]))
  motion.advance(closed, 0.3)
  expect motion.clear_turns[0] == 12.0
  motion.advance(closed, 3.0)
  expect rounded(motion.clear_turns) == ["3.0", "12.0", "12.0", "12.0", "12.0"]
}
