// The final standings, which are written on the sand that covers the last market.
import fields
import extra/data_table
import ./pictures { Portrait }
import ./play
import ./look { cloth }
import ./rules/game { Game }
import ./rules/goods { coins_per_good, set_bonus }
import ./rules/traders { Trader }
import ./wording { verdict_text }

data Standing { place: Int, trader: Trader, goods: Int, sets: Int, coins: Int, fortune: Int }
Standing is fields.Fields

fn standings(game: Game) -> List<Standing> {
  Trader.all.map(trader => standing(game, trader)).sorted_by(row => row.place)
}

fn standing(game: Game, trader: Trader) -> Standing {
  goods = game.goods(trader)
  Standing {
    place: game.place(trader),
    trader,
    goods: goods.size * coins_per_good,
    sets: set_bonus(goods),
    coins: game.market.coins_left(trader),
    fortune: game.fortune(trader),
  }
}

pub view Results() {
  live columns = [
    data_table.column("trader", "Trader", sortable: false),
    data_table.column("goods", "Goods", sortable: false, numeric: true),
    data_table.column("sets", "Sets", sortable: false, numeric: true),
    data_table.column("coins", "Coins", sortable: false, numeric: true),
    data_table.column("fortune", "Fortune", sortable: false, numeric: true),
  ]
  live table = data_table.table(standings(play.game), row => row.trader.name, @columns)

  <section class="results">
    <h2 class.shared={Trader.all.count(trader => play.game.place(trader) == 1) > 1}>
      <span role="alert">{verdict_text(play.game)}</span>
    </h2>
    <data_table.Table table={@table} label="Final standings" cards={false}>
      view cell(row, field) {
        if field == "trader" {
          <span class="who" style.--cloth={cloth(row.trader)}>
            <Portrait trader={row.trader}/>
            <span>"{row.place}. {play.seats.name(row.trader)}"</span>
          </span>
        } else {
          "{@table.cell_text(row, field)}"
        }
      }
    </data_table.Table>
  </section>
}
