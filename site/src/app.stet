// Before the Sand Returns: an auction whose true ending is drawn afterward.
import icons { Icon }
import widgets/dialog
import ./best
import ./bidding { Bidding }
import ./board { Board }
import ./closing { Closing }
import ./dialogs
import ./help { Help }
import ./journey
import ./keys
import ./last_move
import ./look { cloth, ink, market_names }
import ./moves
import ./pauses
import ./play
import ./rolling
import ./roster { Holdings, Roster }
import ./rules/game { Game, market_count }
import ./rules/rivals { choose_move }
import ./rules/seats { Seats }
import ./saving
import ./seating { Seating }
import ./sounds
import ./take_back { TakeBack }
import ./wording { news_text, subject }

// These claims cover every handler, action and task, including those that are added later.

// Only `save` can write the game. The rest keep the best fortune, the muting and a move's time.
claim never uses Storage.set except [
  saving.save,
  best.note,
  sounds.toggle_muting,
  last_move.note_made,
]

claim never uses play.write except [saving.save]

// A step is only taken in the game that it was chosen for, whatever other tabs have saved since.
claim never uses Game.apply except [Game.apply_to_seen]

// Nothing bids, takes back, closes a stall or opens a market, except as a step.
claim never uses Game.play except [Game.apply]
claim never uses Game.take_back except [Game.apply]
claim never uses Game.close_next except [Game.apply]
claim never uses Game.open_next_market except [Game.apply]

// A game that isn't over is only thrown away once the player has agreed to leave that very game.
// The stand-in behind the title has never been played.
claim before saving.save(seen, step) {
  if step is :new_game(_, _) {
    seen.is_over()
      or play.is_stand_in(seen) returned true
      or any game_to_leave() returned some(asked) { seen.is_same_game(asked) }
  }
}

// A stall only closes on a die that was drawn for that stall, and only `land_die` can draw one.
claim never uses rolling.roll_die except [rolling.die_for]
claim never uses rolling.die_for except [rolling.land_die]

claim before saving.save(_, step) {
  if step is :die(at, face) { rolling.die_for(at) returned some(face) }
}

// Every die comes from a press on Roll the dice, and not from one in a pause. It's for the game,
// the market and the bids that were on show at that press.
claim never uses rolling.catch_up_to_roll except [rolling.roll]
claim never uses rolling.roll except [Closing]

claim before saving.save(seen, step) {
  if step is :die(_, _) {
    any rolling.catch_up_to_roll() returned some(shown) { is_as_shown(seen, shown) }
  }
}

spec fn is_as_shown(seen: Game, shown: Game) -> Bool {
  seen.is_same_game(shown)
    and seen.market_number() == shown.market_number()
    and every at, stall in seen.market.stalls { stall.bids == shown.market.stalls[at].bids }
}

// A rival only makes a move that was chosen for them in that game, so no button or key can.
claim before saving.save(seen, step) {
  if step is :move(trader, move) {
    seen.seats.is_person(trader) or choose_move(seen, trader) returned move
  }
}

// A person's move only comes from Bid or Pass, or from their keys.
claim never uses moves.presser except [moves.bid, moves.pass]
claim never uses moves.bid except [Bidding, keys.hear]
claim never uses moves.pass except [Bidding, keys.hear]

claim before saving.save(seen, step) {
  if step is :move(trader, _) and seen.seats.is_person(trader) {
    moves.presser returned some(trader)
  }
}

// A take-back only comes from its button.
claim never uses moves.presses_take_back except [moves.take_back]
claim never uses moves.take_back except [TakeBack]

claim before saving.save(_, step) {
  if step is :take_back { moves.presses_take_back returned true }
}

// Any other question would have to start the pause after a dialog, as this one does.
claim never uses dialog.confirm except [game_to_leave]

// The rivals' code never spends a person's coins.
claim before choose_move(seen, trader) { not seen.seats.is_person(trader) }

view Page() {
  <div
    class="game dark"
    class.unbegun={not play.has_begun}
    class.company={not play.seats.is_solo()}
    on.pointerup={sounds.wake()}
    on.keydown={
      sounds.wake()
      keys.hear(event)
    }
  >
    if play.has_begun { <Header/> }
    <main>
      <Board/>
      if play.has_begun { <Controls/> }
    </main>
    if play.has_begun { <Roster/> }
    if dialogs.open == :help { <Help on.close={dialogs.close()}/> }
    if dialogs.open == :seats {
      <Seating last={play.seats} on.start={start_game(value)} on.close={dialogs.close()}/>
    }
    <dialog.ConfirmDialog/>
  </div>
}

view Header() {
  live number = play.game.market_number()

  <header>
    <h1>"Before the Sand Returns"</h1>
    <p class="where">"{market_names[@number - 1]} " <small>"{@number} of {market_count}"</small></p>
    if not play.seats.is_solo() { <TakeBack/> }
    <button
      class="ghost small"
      aria-label="Sound"
      aria-pressed={not sounds.is_muted}
      on.click={sounds.toggle_muting()}
    >
      <Icon name={if sounds.is_muted { icons.volume_x } else { icons.volume_2 }}/>
      <span class="wide-only">"Sound"</span>
    </button>
    <button class="ghost small" aria-label="How to play" on.click={dialogs.show(:help)}>
      <Icon name={icons.book_open}/>
      <span class="wide-only">"How to play"</span>
    </button>
    <button class="ghost small" aria-label="New game" on.click={dialogs.show(:seats)}>
      <Icon name={icons.rotate_ccw}/>
      <span class="wide-only">"New game"</span>
    </button>
  </header>
}

view Controls() {
  <section
    class="controls"
    aria-label="Controls"
    style.--cloth={cloth(play.holder)}
    style.--ink={ink(play.holder)}
  >
    if play.market.speaker() is some(speaker) { <Bidding speaker={speaker}/> } else { <Closing/> }
    <p class="news" role="status">
      if journey.stage != :results { {news_text(play.seats, play.market)} }
    </p>
    <div class="own-goods">
      <span>{subject(play.seats, play.holder, "have", "has")}</span>
      <Holdings goods={play.game.goods(play.holder)}/>
    </div>
  </section>
}

// Another tab may have begun or ended a game while the seats were being chosen, so it's only now
// that this looks at what would be left.
action start_game(seats: Seats) {
  skip if running

  dialogs.close()
  if journey.stage == :title {
    journey.begin(seats)
  } else if play.game.is_over() {
    journey.cross_desert(play.game, :play_again(seats))
  } else if await game_to_leave() is some(asked) {
    play.catch_up()
    if play.game.is_same_game(asked) { journey.cross_desert(asked, :abandon_game(seats)) }
  }
}

// The game that was on show when the question was asked, if the answer is yes.
fn game_to_leave() -> Game? {
  claim if succeeds and result is some(asked) {
    asked == old play.game and dialog.confirm returned true
  }

  asked = play.game
  is_sure = await dialog.confirm(
    "Leave this game?",
    detail: "The sand will bury your bids and your goods.",
    accept: "Start a new game",
    decline: "Keep playing",
  )

  pauses.start(:dialog)
  if is_sure { asked } else { none }
}
