// The game that's being played, which all the browser's tabs share through its storage.
import storage
import ./rules/game { Game }
import ./rules/steps { Step }

// Until a game has been begun, this one stands in for it behind the title.
pub var stand_in_seed = new_seed()

// Every move is saved as it's made, so a reload can't take one back.
live saved = storage.slot("game", Game(@stand_in_seed))
pub live has_begun = @saved.found is not none
pub live is_save_lost = @saved.is_unreadable and not @has_begun
pub live game = @saved.value
pub live market = @game.market
pub live seats = @game.seats
pub live holder = @game.holder()

pub fn new_seed() -> Int { Random.below(1_000_000_000) }

// Reads the save again, since a tab isn't always told what others have saved.
pub fn catch_up() { @saved.read_again() }

// Only `saving.save` calls this, as app.stet claims.
pub fn write(seen: Game, step: Step) -> Bool { @saved.change(it => it.apply_to_seen(seen, step)) }

// Whether this is just the game behind the title, because none that can be read is saved.
pub fn is_stand_in(seen: Game) -> Bool {
  claim if result { @saved.found is none and seen == @game }

  not @has_begun and seen == @game
}
