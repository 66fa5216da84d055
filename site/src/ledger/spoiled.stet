// In whose hands fish went bad.
import fields
import extra/data_table { column }
import ../rules/goods { fish_life }
import ../rules/records { Party }
import ./books

data Row { who: Text, count: Int, why: Text }
Row is fields.Fields

pub view Spoiled() {
  live rows = books.ledger.losses()
    .map(loss => Row { who: loss.party.label(), count: loss.count, why: reason(loss.party) })
  live columns = [
    column("who", "Thrown out by"),
    column("count", "Fish"),
    column("why", "What happened", sortable: false),
  ]
  live table = data_table.table(@rows, row => row.who, @columns, default_sort: "-count")

  <p class="summary">
    "{books.ledger.spoiled()} fish reached {fish_life} days old, and had to be thrown out."
  </p>
  <data_table.Table table={@table} label="Spoiled fish" empty="No fish has spoiled."/>
}

fn reason(party: Party) -> Str {
  match party {
    :canoe(_) => "She couldn’t sell it in time"
    :home(home) if home.makes == :fish => "No canoe bought it in time"
    :home(_) => "It was already old when they bought it"
  }
}
