// Who went without what, on which nights, and why.
import fields
import extra/data_table { column }
import ../art { GoodIcon }
import ../rules/calendar { hours_a_day }
import ../rules/goods { Good }
import ../rules/town { Home }
import ./books
import ./strips { DayAxis, Strip }

data Row { household: Text, good: Good, count: Int, nights: Int, cause: Text }
Row is fields.Fields

pub view Shortages() {
  live rows = books.ledger.wants().map(want => Row {
    household: want.home.label,
    good: want.good,
    count: want.count,
    nights: want.nights,
    cause: want.cause.label,
  })

  live columns = [
    column("household", "Household"),
    column("good", "Lacked"),
    column("count", "How many"),
    column("nights", "Nights"),
    column("cause", "Usual reason", cell_class: "wrap"),
  ]
  live table = data_table.table(
    @rows,
    row => "{row.household} {row.good.name}",
    @columns,
    default_sort: "-count",
  )

  <p class="summary">
    if books.ledger.nights == 0 {
      "Households use their fish, firewood and flour at night, and the first night is still to come."
    } else {
      "Households went without {books.ledger.lacked()} of the {books.ledger.needed} things that they needed."
    }
  </p>
  <figure>
    <figcaption>
      "Each mark is a night without"
      for good in Good.all { <span><GoodIcon good={good}/>" {good.name}"</span> }
    </figcaption>
    for home in Home.all { <Nights home={home}/> }
    <DayAxis/>
  </figure>
  <data_table.Table table={@table} label="Shortages" empty="Nobody has gone short.">
    view cell(row, field) {
      if field == "good" {
        <GoodIcon good={row.good}/>
        " {row.good.label}"
      } else {
        "{@table.cell_text(row, field)}"
      }
    }
  </data_table.Table>
  if @table.page_count > 1 { <data_table.Footer table={@table}/> }
}

view Nights(home: Home) {
  live lacked = books.ledger.shortages.filter(shortage => shortage.home == home)

  <Strip
    class="nights-{home.name}"
    label={home.label}
    description="{home.label} went short {@lacked.size} times"
  >
    for shortage in @lacked key (shortage.day, shortage.good) {
      <rect
        class="mark {shortage.good.name}"
        x={shortage.day * hours_a_day + 1}
        y={Int(shortage.good) * 6}
        width={hours_a_day - 1}
        height="5.5"
      />
    }
  </Strip>
}
