// Every deal of the month, to search and sort.
import fields
import extra/data_table { DataTable, Query, column }
import ../art { GoodIcon }
import ../rules/calendar { Hour }
import ../rules/goods { Good }
import ../words
import ./books
import ./search { Search }

// `number` is the deal's place in the month, by which the column of times is sorted.
data Row {
  number: Int,
  hour: Hour,
  // The table looks for what's in its search box, and can't be given a rule of its own. So this is
  // the only field that it searches, and holds what was typed if search.stet finds the deal.
  found_by: Text,
  seller: Text,
  buyer: Text,
  good: Good,
  count: Int,
  age: Int,
  price: Int,
}

Row is fields.Fields

pub view Daybook() {
  var query = Query {}
  live search = Search(@query.search)
  live rows = List.filled_by(books.ledger.deals.size, number => {
    deal = books.ledger.deals[number]
    Row {
      number,
      hour: deal.hour,
      found_by: if @search.finds(deal) { @query.search } else { "" },
      seller: deal.seller.label(),
      buyer: deal.buyer.label(),
      good: deal.good,
      count: deal.count,
      age: deal.age,
      price: deal.price,
    }
  })

  live columns = [
    column("number", "When", searchable: false, also_shows: ["found_by"]),
    column("seller", "Seller", filter: true, searchable: false),
    column("buyer", "Buyer", filter: true, searchable: false),
    column("good", "Good", filter: true, searchable: false),
    column("count", "How many", searchable: false),
    column("age", "Days old", searchable: false),
    column("price", "Price each", searchable: false),
  ]
  live table = data_table.table(
    @rows,
    row => "{row.number}",
    @columns,
    @query,
    default_sort: "-number",
    on.query: @query = value,
  )

  <DataTable table={@table} label="Deals" empty="Nothing has been traded yet.">
    view cell(row, field) {
      match field {
        "number" => "{words.moment(row.hour)}"
        "good" => {
          <GoodIcon good={row.good}/>
          " {row.good.label}"
        }
        else => "{@table.cell_text(row, field)}"
      }
    }
  </DataTable>
}
