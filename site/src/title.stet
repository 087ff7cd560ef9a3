// What a first visitor sees, written on the sand that still covers the rugs.
import ./dialogs
import ./journey
import ./look { cloth }
import ./pictures { Portrait }
import ./play
import ./rules/traders { Trader }

pub view Title() {
  <section class="title">
    if play.is_save_lost {
      <p class="unread" role="alert">
        "Your saved game couldn't be read, so this will be a new one."
      </p>
    }
    <h1>"Before the Sand Returns"</h1>
    <p class="tagline">"An auction that has ended before you know it."</p>
    <ol>
      <li>
        <strong>"Bid"</strong>
        "The wind has uncovered a market. For twelve turns, you may raise on one stall a turn."
      </li>
      <li>
        <strong>"Hold the lead"</strong>
        "Then a die picks the turn at which each stall really closed. Whoever led then buys it."
      </li>
      <li>
        <strong>"Collect sets"</strong>
        "After three markets, the trader with the most in goods, sets and coins wins."
      </li>
    </ol>
    <div class="ways-in">
      <button class="primary" autofocus on.click={journey.begin(play.seats)}>
        "Enter the market"
      </button>
      <button class="choose-seats" on.click={dialogs.show(:seats)}>
        <span class="faces">
          for trader in Trader.all key trader.name {
            <span style.--cloth={cloth(trader)}><Portrait trader={trader}/></span>
          }
        </span>
        "Choose seats"
      </button>
    </div>
  </section>
}
