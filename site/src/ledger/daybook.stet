// Every deal of the month, to search and sort.
import fields
import extra/data_table { DataTable, column }
import ../art { GoodIcon }
import ../rules/calendar { Hour }
import ../rules/goods { Good }
import ../words
import ./books

// `number` is the deal's place in the month, by which the column of times is sorted.
data Row {
  number: Int,
  hour: Hour,
  seller: Text,
  buyer: Text,
  good: Good,
  count: Int,
  age: Int,
  price: Int,
}

Row is fields.Fields

pub view Daybook() {
  live rows = List.filled_by(books.ledger.deals.size, number => {
    deal = books.ledger.deals[number]
    Row {
      number,
      hour: deal.hour,
      seller: deal.seller.label(),
      buyer: deal.buyer.label(),
      good: deal.good,
      count: deal.count,
      age: deal.age,
      price: deal.price,
    }
  })

  live columns = [
    column("number", "When", searchable: false),
    column("seller", "Seller", filter: true),
    column("buyer", "Buyer", filter: true),
    column("good", "Good", filter: true),
    column("count", "How many", searchable: false),
    column("age", "Days old", searchable: false),
    column("price", "Price each", searchable: false),
  ]
  live table = data_table.table(@rows, row => "{row.number}", @columns, default_sort: "-number")

  <DataTable table={@table} label="Deals" empty="Nothing has been traded yet.">
    view cell(row, field) {
      match field {
        "number" => "{words.moment(row.hour)}"
        "good" => {
          <GoodIcon good={row.good}/>
          " {row.good.label}"
        }
        else => "{@table.cell_text(row, field)}"
      }
    }
  </DataTable>
}
