// Before the Sand Returns: an auction whose true ending is drawn afterward.
import ./bidding { Bidding }
import ./board { Board }
import ./look { market_names }
import ./play
import ./roster { Roster }
import ./rules/game { market_count }

view Page() {
  <div class="game dark">
    <header>
      <h1>"Before the Sand Returns"</h1>
      <p class="where">
        "{market_names[play.game.market_number() - 1]} "
        <small>"{play.game.market_number()} of {market_count}"</small>
      </p>
    </header>
    <main>
      <Board/>
      <section class="controls" aria-label="Controls">
        if play.market.speaker() is some(speaker) { <Bidding speaker={speaker}/> }
      </section>
    </main>
    <Roster/>
  </div>
}
