// A clear button lies over each stall and its rug, so that keys and screen readers can choose one.
import ./choices
import ./look { stall_names }
import ./play
import ./rules/goods { added_worth, coins_per_good }
import ./rules/market { StallIndex, stall_count }
import ./rules/stall { Stall, turn_count }
import ./scene/layout { left_margin_percent, right_margin_percent }
import ./wording { goods_text, lead_text }

pub view StallButtons() {
  <div class="stalls" style.left="{left_margin_percent}%" style.right="{right_margin_percent}%">
    for at in 0..stall_count { <StallButton at={at} stall={play.market.stalls[at]}/> }
  </div>
}

view StallButton(at: StallIndex, stall: Stall) {
  <button
    class="plain"
    aria-label="{stall_names[at]} stall"
    aria-describedby="goods-{at} caption-{at}"
    aria-pressed={at == choices.stall and play.market.speaker() is not none}
    disabled={play.market.speaker() is none}
    on.click={choices.choose(at)}
  >
    <span id="goods-{at}" class="sr-only">
      "Sells {goods_text(stall.goods)}. {lead_text(play.seats, stall)}."
    </span>
    <span id="caption-{at}" class="caption">
      if stall.closed_at is none { <Prospects stall={stall}/> } else { <Outcome stall={stall}/> }
    </span>
  </button>
}

view Prospects(stall: Stall) {
  live name = play.seats.name(play.holder)
  live worth = added_worth(play.game.goods(play.holder), stall.goods)
  live completes_set = @worth > stall.goods.size * coins_per_good

  <strong class.completes-set={@completes_set}>
    "Worth {@worth}"
    <span class="wide-only">
      if @completes_set { ", a set!" } else if play.seats.is_solo() { " to you" }
    </span>
  </strong>
  <small>
    <span class="wide-only">"{@name} "</span>
    "led {stall.turns_led(play.holder, play.market.turns_ended())} of {turn_count}"
  </small>
}

view Outcome(stall: Stall) {
  if stall.sale() is some(sale) {
    <strong class="buyer">{play.seats.name(sale.trader)}</strong>
    <small>"paid {sale.coins}"</small>
  } else {
    <strong>"Unsold"</strong>
    <small>"no leader"</small>
  }
}
