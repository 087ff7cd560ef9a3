// The rules in full, for whoever asks.
import widgets/dialog
import widgets/shortcuts
import ./keys
import ./roster { Prices }
import ./rules/game { allowance, starting_purse }

pub view Help(on.close) {
  <dialog.Dialog class="help" aria-label="How to play" on.close={on.close()}>
    <h2 tabindex="-1" autofocus>"How to play"</h2>
    <h3>"Bidding"</h3>
    <p>
      "Each market has twelve turns. In every turn the traders speak once each, and either raise on "
      "one stall or pass. Whoever leads a stall as the turn ends gets that turn's stripe on its rug."
    </p>
    <h3>"The dice"</h3>
    <p>
      "Afterward, a twelve-sided die picks one stripe on each rug. Its owner buys the stall's goods "
      "for exactly the bid on that stripe, and nobody else pays. So five stripes are five chances in "
      "twelve. The dice aren't rolled until the bidding is over, so your rivals know no more than you."
    </p>
    <h3>"Your purse"</h3>
    <p>
      "You start with {starting_purse} coins, and get {allowance} more at each new market. A lead "
      "that you've lost can still be picked, so your dearest stripe on every rug stays at stake. A "
      "bid is refused if those could add up to more than you have."
    </p>
    <h3>"Your fortune"</h3>
    <p>
      "After three markets, add your goods and sets to the coins that you have left. The largest "
      "fortune wins. Every market has two of each good, and a good can be in both kinds of set."
    </p>
    <Prices/>
    <h3>"The seats"</h3>
    <p>
      "You choose the seats before a game, and they stay until it ends. The first is always a person. "
      "Each other is a person, a rival or a shrewd rival, who is harder to beat, but has the same "
      "purse and sees only what you see."
    </p>
    <p>
      "Several people share this screen. The controls show the name and color of the next to speak, "
      "and rest for a moment as they change hands. Anyone may roll the dice. Until the first lands, "
      "anyone may press Take back to undo a person's latest move. Only a game with one person counts "
      "toward the best fortune."
    </p>
    <div class="wide-only">
      <h3>"Keys"</h3>
      <shortcuts.Sheet commands={keys.commands}/>
    </div>
    <footer><button class="primary" on.click={on.close()}>"Back to the market"</button></footer>
  </dialog.Dialog>
}
