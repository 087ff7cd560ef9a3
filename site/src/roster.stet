// A card for each trader, with their purse and their goods. None of it is secret.
import ./look { cloth, epithet }
import ./pictures { GoodPicture, Portrait }
import ./play
import ./rules/goods {
  Good, coins_per_good, how_many, matched_set_bonus, matched_set_size, mixed_set_bonus,
}
import ./rules/traders { Trader }
import ./wording { last_move_text, sets_text }

pub view Roster() {
  <aside class="roster" aria-label="Traders">
    for trader in Trader.all key trader.name { <TraderCard trader={trader}/> }
    <Prices/>
  </aside>
}

view TraderCard(trader: Trader) {
  live goods = play.game.goods(trader)

  <article
    class="trader"
    class.on-the-move={play.market.speaker() == trader}
    style.--cloth={cloth(trader)}
  >
    <Portrait trader={trader}/>
    <div class="name">
      <h2>
        "{play.seats.name(trader)} " <small>{epithet(trader, play.seats.role(trader))}</small>
      </h2>
      <p class="latest">
        if play.market.speaker() is none {
          {sets_text(@goods)}
        } else {
          {last_move_text(play.market, trader)}
        }
      </p>
    </div>
    <p class="fortune"><strong>{play.game.fortune(trader)}</strong> <small>"fortune"</small></p>
    <Purse coins={play.market.coins_left(trader)} at_stake={play.market.still_at_stake(trader)}/>
    <Holdings goods={@goods}/>
  </article>
}

pub view Holdings(goods: List<Good>) {
  <ul class="holdings">
    for kind in Good.all key kind.name {
      count = how_many(goods, kind)
      <li class.lacking={count == 0} class.matched={count >= matched_set_size}>
        <GoodPicture good={kind}/>
        "{count}"
      </li>
    }
  </ul>
}

view Purse(coins: Int, at_stake: Int) {
  <div class="purse">
    <span>{coins.with_noun("coin", "coins")}</span>
    <div class="gauge"><div style.width="{100 * at_stake / max(coins, 1)}%"></div></div>
    <span>"{at_stake} at stake"</span>
  </div>
}

pub view Prices() {
  <dl class="prices">
    <div><dt>"Any good"</dt><dd><GoodPicture good={:silk}/>"{coins_per_good}"</dd></div>
    <div>
      <dt>"Matched set"</dt>
      <dd>
        for _ in 0..matched_set_size { <GoodPicture good={:jar}/> }
        "+{matched_set_bonus}"
      </dd>
    </div>
    <div>
      <dt>"Mixed set"</dt>
      <dd>
        for kind in Good.all key kind.name { <GoodPicture good={kind}/> }
        "+{mixed_set_bonus}"
      </dd>
    </div>
  </dl>
}
