// Before the Sand Returns: an auction whose true ending is drawn afterward.
import icons { Icon }
import widgets/dialog
import ./bidding { Bidding }
import ./board { Board }
import ./closing { Closing }
import ./look { market_names }
import ./play
import ./roster { Roster }
import ./rules/game { market_count }
import ./wording { news_text, verdict_text }

view Page() {
  <div class="game dark">
    <header>
      <h1>"Before the Sand Returns"</h1>
      <p class="where">
        "{market_names[play.game.market_number() - 1]} "
        <small>"{play.game.market_number()} of {market_count}"</small>
      </p>
      <button class="ghost small" aria-label="New game" on.click={await start_over()}>
        <Icon name={icons.rotate_ccw}/>
        <span class="wide-only">"New game"</span>
      </button>
    </header>
    <main>
      <Board/>
      <section class="controls" aria-label="Controls">
        if play.market.speaker() is some(speaker) {
          <Bidding speaker={speaker}/>
        } else {
          <Closing/>
        }
        <p class="news" role="status">
          {
            if play.stage == :results {
              verdict_text(play.game) + "."
            } else {
              news_text(play.market)
            }
          }
        </p>
      </section>
    </main>
    <Roster/>
    <dialog.ConfirmDialog/>
  </div>
}

fn start_over() {
  is_sure = play.game.is_over()
    or await dialog.confirm(
      "Leave this game?",
      detail: "The sand will bury your bids and your goods.",
      accept: "Start a new game",
      decline: "Keep playing",
    )

  if is_sure { play.cross_desert(:new_game) }
}
