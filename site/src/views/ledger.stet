// Where every milliliter of each harvest has gone.
import fields
import extra/data_table
import ../game
import ../rules/calendar { Year }
import ../rules/season { Stock }
import ../rules/vinegar { Harvest }
import ./words

data Account { year: Year, stars: Int, bought: Int, held: Int, bottled: Int, evaporated: Int }
Account is fields.Fields

fn account_of(stock: Stock, harvest: Harvest) -> Account {
  Account {
    year: calendar.year_of(harvest),
    stars: stock.stars[harvest],
    bought: stock.cellar.bought.ml_of(harvest),
    held: stock.cellar.held(harvest),
    bottled: stock.cellar.bottled.ml_of(harvest),
    evaporated: stock.cellar.evaporated.ml_of(harvest),
  }
}

live accounts = List
  .filled_by(game.house.stock.stars.size, harvest => account_of(game.house.stock, harvest))
  .filter(account => account.bought > 0)

pub view Ledger() {
  live columns = [
    data_table.column("year", "Harvest"),
    data_table.column("stars", "Grapes"),
    data_table.column("bought", "Bought, ml", numeric: true),
    data_table.column("held", "In the casks", numeric: true),
    data_table.column("bottled", "Bottled", numeric: true),
    data_table.column("evaporated", "Evaporated", numeric: true),
  ]
  live table =
    data_table.table(@accounts, account => "{account.year}", @columns, default_sort: "-year")

  <div class="stack">
    <p class="totals">
      "Of the {words.ml(@accounts.sum(it => it.bought))} bought since {calendar.founding_year}, "
      "{words.ml(@accounts.sum(it => it.held))} is in the casks, "
      "{words.ml(@accounts.sum(it => it.bottled))} was bottled, and "
      "{words.ml(@accounts.sum(it => it.evaporated))} evaporated."
    </p>
    <p class="bottles">
      "Since {calendar.first_year} the house has sold "
      "{game.house.entries.sum(entry => entry.bottles_sold()).with_noun("bottle")}, and has "
      "{game.house.rack.bottles()} still in the rack. Their vinegar all counts as bottled."
    </p>
    <data_table.Table table={@table} label="Harvests" cards={false}>
      view cell(account, field) {
        match field {
          "year" => "{account.year}"
          "stars" => "{words.stars(account.stars)}"
          "bought" => "{account.bought.with_commas()}"
          "held" => "{account.held.with_commas()}"
          "bottled" => "{account.bottled.with_commas()}"
          else => "{account.evaporated.with_commas()}"
        }
      }
    </data_table.Table>
    <data_table.Footer table={@table}/>
  </div>
}
