// Before the Sand Returns: an auction whose true ending is drawn afterward.
import ./bidding { Bidding }
import ./board { Board }
import ./closing { Closing }
import ./look { market_names }
import ./play
import ./roster { Roster }
import ./rules/game { market_count }
import ./wording { news_text }

view Page() {
  <div class="game dark">
    <header>
      <h1>"Before the Sand Returns"</h1>
      <p class="where">
        "{market_names[play.game.market_number() - 1]} "
        <small>"{play.game.market_number()} of {market_count}"</small>
      </p>
    </header>
    <main>
      <Board/>
      <section class="controls" aria-label="Controls">
        if play.market.speaker() is some(speaker) {
          <Bidding speaker={speaker}/>
        } else {
          <Closing/>
        }
        <p class="news" role="status">{news_text(play.market)}</p>
      </section>
    </main>
    <Roster/>
  </div>
}
