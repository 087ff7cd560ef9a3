// The game that's being played, and everything that changes it.
import ./rules/game { Game }

pub var game = Game(new_seed())

fn new_seed() -> Int { Random.below(1_000_000_000) }
