// Every deal of the month, to search and sort.
import fields
import extra/data_table { DataTable, Query, column }
import ../art { GoodIcon }
import ../rules/calendar { Hour, day_of }
import ../rules/goods { Good }
import ../words
import ./books

// `number` is the deal's place in the month, by which the column of times is sorted.
data Row {
  number: Int,
  hour: Hour,
  found_by: Text,
  seller: Text,
  buyer: Text,
  good: Good,
  count: Int,
  age: Int,
  price: Int,
}

Row is fields.Fields

// A day that a search asks for, counting from 1, and the words that it's asked for in.
data NamedDay { number: Int, words: Text }

fn day_named_in(search: Str) -> NamedDay? {
  lower = search.lower_ascii()
  (_, some(rest)) = lower.cut_text("day") else return none
  start = rest.bytes.skip(0, ascii_set(" "))
  end = rest.bytes.skip(start, ascii_set("0123456789"))
  NamedDay { number: try rest[start..end].to_int(), words: "day{rest[..end]}" }
}

// A word such as "6:00" is a whole time, which the ledger writes as "06:00".
fn time_named_by(word: Str) -> Text? {
  hour = try (try word.strip_suffix(":00")).parse_digits(10)
  "{hour.zero_pad(2)}:00"
}

// The table's search matches parts of words, so it would find "Day 3" in "Day 30", "6:00" in
// "16:00", and the "Da" of Dansi in every row. It's shown only the times that it asks for.
fn searchable_time(hour: Hour, named: NamedDay?, times: [Text]) -> Text {
  day = named else return ""
  time = words.time_of_day(hour)
  is_asked_for = day.number == day_of(hour) + 1 and times.all(it => it == time)
  if is_asked_for { "{day.words}, {time}" } else { "" }
}

pub view Daybook() {
  var query = Query {}
  live named_day = day_named_in(@query.search)
  live named_times = @query.search_words().filter_map(word => time_named_by(word))
  live rows = List.filled_by(books.ledger.deals.size, number => {
    deal = books.ledger.deals[number]
    Row {
      number,
      hour: deal.hour,
      found_by: searchable_time(deal.hour, @named_day, @named_times),
      seller: deal.seller.label(),
      buyer: deal.buyer.label(),
      good: deal.good,
      count: deal.count,
      age: deal.age,
      price: deal.price,
    }
  })

  live columns = [
    column("number", "When", searchable: false, also_shows: ["found_by"]),
    column("seller", "Seller", filter: true),
    column("buyer", "Buyer", filter: true),
    column("good", "Good", filter: true),
    column("count", "How many", searchable: false),
    column("age", "Days old", searchable: false),
    column("price", "Price each", searchable: false),
  ]
  live table = data_table.table(
    @rows,
    row => "{row.number}",
    @columns,
    @query,
    default_sort: "-number",
    on.query: @query = value,
  )

  <DataTable table={@table} label="Deals" empty="Nothing has been traded yet.">
    view cell(row, field) {
      match field {
        "number" => "{words.moment(row.hour)}"
        "good" => {
          <GoodIcon good={row.good}/>
          " {row.good.label}"
        }
        else => "{@table.cell_text(row, field)}"
      }
    }
  </DataTable>
}
