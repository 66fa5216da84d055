// Which journeys came to nothing, and why.
import fields
import extra/data_table { column }
import ../game
import ../rules/plan { Paddler }
import ./books
import ./strips { DayAxis, Strip }

data Row { trader: Text, stop: Text, wasted: Int, made: Int, hours: Int, why: Text }
Row is fields.Fields

pub view Journeys() {
  live rows = books.ledger.errands().map(errand => Row {
    trader: errand.paddler.label,
    stop: errand.to.label(),
    wasted: errand.wasted,
    made: errand.made,
    hours: errand.hours_lost,
    why: errand.why.label,
  })

  live columns = [
    column("trader", "Trader"),
    column("stop", "Going to"),
    column("wasted", "Wasted"),
    column("made", "Out of"),
    column("hours", "Hours lost"),
    column("why", "Usual reason", cell_class: "wrap"),
  ]
  live table =
    data_table.table(@rows, row => "{row.trader} {row.stop}", @columns, default_sort: "-hours")

  <p class="summary">
    "{books.ledger.wasted()} of {books.ledger.journeys.size.with_noun("journey", "journeys")} brought no trade, either on the way or at the stop."
  </p>
  <figure>
    <figcaption>
      "Each block is a journey from one stop to the next. The solid ones were wasted."
    </figcaption>
    for paddler in game.plan.crew() { <Log paddler={paddler}/> }
    <DayAxis/>
  </figure>
  <data_table.Table table={@table} label="Wasted journeys" empty="No journey has been wasted."/>
  if @table.page_count > 1 { <data_table.Footer table={@table}/> }
}

view Log(paddler: Paddler) {
  live made = books.ledger.journeys.filter(journey => journey.paddler == paddler)
  live wasted = @made.count(journey => journey.is_wasted())

  <Strip
    class="log paddler-{paddler.name}"
    label={paddler.label}
    description="{paddler.label} wasted {@wasted} of {@made.size}"
  >
    for journey in @made key journey.began {
      <rect
        class="journey"
        class.wasted={journey.is_wasted()}
        x={journey.began}
        width={F64(journey.ended - journey.began) - 0.5}
        height="18"
      />
    }
  </Strip>
}
