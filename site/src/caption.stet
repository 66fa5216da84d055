// One line under the map, which says what's going on.
import ./clock
import ./game
import ./ledger/advice { advice }
import ./ledger/books
import ./rules/goals { Goal }
import ./words

pub view Caption() {
  // While the month plays, the line changes too fast to be read aloud.
  <p class="caption" role="status" aria-live={if clock.is_playing { "off" } else { "polite" }}>
    if clock.is_over {
      {verdict()}
    } else if books.ledger.deals.last() is some(deal) {
      "{words.moment(deal.hour)} · {words.deal(deal)}"
    } else if clock.hour == 0 {
      "{game.plan.season.story()} Press Play to watch."
    } else {
      "Nothing has been traded yet."
    }
  </p>
}

fn verdict() -> Text {
  missed = books.scores.filter(score => not score.is_met())
  first = missed.first() else return "Every goal is met. Sinvié has never had a better month!"
  "{Goal.all.size - missed.size} of {Goal.all.size} goals met. {advice(first.goal, books.ledger)}"
}
