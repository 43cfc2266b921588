// Where every drop is at this moment.
import fields
import extra/data_table
import ../rules/dish { Dish }
import ../rules/kitchen { Kitchen }
import ../state/moment

data Account { place: Text, pace: Text = "", drops: Int, dish: Dish? = none }
Account is fields.Fields

fn accounts(kitchen: Kitchen) -> List<Account> {
  var rows = List<Account>()
  for dish in Dish.all {
    rows.push(Account {
      place: dish.title,
      pace: pace(kitchen, dish),
      drops: kitchen.water.on(dish),
      dish,
    })
  }

  rows.push(Account { place: "In the tray", drops: kitchen.water.in_tray })
  rows.push(Account { place: "Evaporated", drops: kitchen.water.evaporated })
  rows.push(Account { place: "All told", drops: rows.sum(row => row.drops) })
  rows
}

fn pace(kitchen: Kitchen, dish: Dish) -> Text {
  drop = kitchen.swelling(dish)
    else return if kitchen.water.on(dish) == 0 { "dry" } else { "just damp" }
  "{(F64(drop.due - drop.since) / 1_000.0).to_fixed(1)} s"
}

pub view Ledger() {
  live columns = [
    data_table.column("place", "Where", sortable: false),
    data_table.column("pace", "Drips every", sortable: false, numeric: true),
    data_table.column("drops", "Drops", sortable: false),
  ]
  live table = data_table.table(accounts(moment.kitchen), account => account.place, @columns)

  <data_table.Table table={@table} label="Where every drop is" class="ledger" cards={false}>
    view cell(account, field) {
      match field {
        "place" => {
          if account.dish is some(dish) { <span class="dab pen-{dish.name}"></span> }
          {account.place}
        }
        "pace" => "{account.pace}"
        else => "{account.drops.with_commas()}"
      }
    }
  </data_table.Table>
}
