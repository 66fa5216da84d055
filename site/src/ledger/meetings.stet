// How often each pair of canoes has met, what passed between them, and why no more did.
import fields
import extra/data_table { column }
import ../art { GoodIcon }
import ../clock
import ../game
import ../rules/goods { Good }
import ../rules/pairs { Exchange, Pair, pairs }

data Row { seller: Text, buyer: Text, good: Good, items: Int, coins: Int, missed: Int, why: Text }
Row is fields.Fields

pub view Meetings() {
  live found = pairs(game.month, clock.hour)

  if @found.is_empty() {
    <p class="summary">"It takes two canoes to meet, and fewer are out."</p>
  }
  for pair in @found key (pair.one, pair.other) { <PairSection pair={pair}/> }
}

view PairSection(pair: Pair) {
  live names = "{pair.one.label} and {pair.other.label}"

  <section class="pair">
    <p class="summary">
      <strong>{@names}</strong>
      if pair.met == 0 {
        " have never met."
      } else {
        " met {pair.met.with_noun("time", "times")}, {pair.dealt} with a deal."
      }
    </p>
    if not pair.exchanges.is_empty() {
      <Exchanges label="Trade between {@names}" exchanges={pair.exchanges}/>
    } else if pair.met > 0 {
      <p class="note">"Neither offers to sell anything that the other offers to buy."</p>
    }
  </section>
}

view Exchanges(label: Str, exchanges: List<Exchange>) {
  live rows = exchanges.map(it => Row {
    seller: it.seller.label,
    buyer: it.buyer.label,
    good: it.good,
    items: it.items,
    coins: it.coins,
    missed: it.missed,
    why: it.why?.label else "",
  })

  // There are six rows at most, which need no sorting.
  live columns = [
    column("seller", "Seller", sortable: false),
    column("buyer", "Buyer", sortable: false),
    column("good", "Good", sortable: false),
    column("items", "Items sold", sortable: false),
    column("coins", "Coins paid", sortable: false),
    column("missed", "Meetings with no sale", sortable: false),
    column("why", "Usual reason", sortable: false, cell_class: "wrap"),
  ]
  live table = data_table.table(@rows, row => "{row.seller} {row.good.name}", @columns)

  <data_table.Table table={@table} label={label}>
    view cell(row, field) {
      if field == "seller" {
        <span class="seller">{row.seller}</span>
        <InWords row={row}/>
      } else if field == "good" {
        <GoodIcon good={row.good}/>
        " {row.good.label}"
      } else {
        "{@table.cell_text(row, field)}"
      }
    }
  </data_table.Table>
}

// On a phone, this is shown in place of all of a row's cells.
view InWords(row: Row) {
  <div class="in-words">
    <p>
      <strong>{row.seller}</strong>
      " sold {row.items} "
      <GoodIcon good={row.good}/>
      " {row.good.name} to "
      <strong>{row.buyer}</strong>
      " for {row.coins.with_noun("coin", "coins")}."
    </p>
    if row.missed > 0 {
      <p class="muted">
        "{row.missed.with_noun("meeting", "meetings")} with no sale. Usual reason: {row.why}."
      </p>
    }
  </div>
}
