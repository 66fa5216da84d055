// Where the money pooled.
import fields
import extra/data_table { column }
import ../clock
import ../game
import ../rules/calendar { Hour, hours_a_day }
import ../rules/pools { Pool }
import ./books
import ./strips { DayAxis, Strip }

const chart_height = 170

data Row { who: Text, opening: Int, took: Int, paid: Int, coins: Int, gain: Int }
Row is fields.Fields

pub view Money() {
  live rows = books.ledger.purses.map(purse => Row {
    who: purse.party.label(),
    opening: purse.opening,
    took: purse.took,
    paid: purse.paid,
    coins: purse.coins,
    gain: purse.gain(),
  })

  live columns = [
    column("who", "Purse"),
    column("opening", "Began with"),
    column("took", "Took in"),
    column("paid", "Paid out"),
    column("coins", "Has now"),
    column("gain", "Change"),
  ]
  live table = data_table.table(@rows, row => row.who, @columns, default_sort: "-gain")
  live widest = @rows.map(row => row.gain.abs()).max() else 0

  <p class="summary">
    "The town began with {@rows.sum(row => row.opening)} coins, and has {@rows.sum(row => row.coins)} now. "
    if @rows.max_by(row => row.gain) is some(top) and top.gain > 0 {
      "{top.who} has gained the most."
    }
  </p>
  <PoolChart/>
  <data_table.Table table={@table} label="Purses">
    view cell(row, field) {
      if field == "gain" {
        <Gain gain={row.gain} widest={@widest}/>
      } else {
        "{@table.cell_text(row, field)}"
      }
    }
  </data_table.Table>
}

view Gain(gain: Int, widest: Int) {
  live percent = if widest == 0 { 0 } else { 50 * gain.abs() / widest }

  <span class="gain" class.loss={gain < 0}>
    if gain > 0 { "+{gain}" } else if gain < 0 { "−{gain.abs()}" } else { "0" }
    <span class="track" aria-hidden="true">
      <span class="bar" style.width="{@percent}%"></span>
    </span>
  </span>
}

// The bands are stacked, so that the flat top shows that no coin comes or goes.
view PoolChart() {
  live dawns = List.filled_by(clock.hour.ceil_div(hours_a_day), day => day * hours_a_day)
  live hours = @dawns + [clock.hour]

  <figure>
    <figcaption>
      for pool in Pool.all {
        <span class="key {pool.name}">
          "{pool.label} "
          <b>{pool.coins(game.month.markets[clock.hour])}</b>
        </span>
      }
    </figcaption>
    <Strip
      label="Share of coins"
      description="The coins in each kind of purse, day by day"
      height={chart_height}
    >
      // Each band reaches down to the floor, and the lower ones are drawn over it.
      for pool in Pool.all.reversed() {
        edge = @hours.map(hour => "{hour},{top_of(pool, hour).to_fixed(1)}").join(" ")
        <polygon
          class="band {pool.name}"
          points="0,{chart_height} {edge} {clock.hour},{chart_height}"
        />
      }
    </Strip>
    <DayAxis/>
  </figure>
}

fn top_of(pool: Pool, hour: Hour) -> F64 {
  stacked = Pool.all[..Int(pool) + 1].sum(lower => lower.coins(game.month.markets[hour]))
  F64(chart_height) * (1.0 - F64(stacked) / F64(game.month.coins))
}
