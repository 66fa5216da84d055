// One line under the map, which says what's going on.
import ./clock
import ./game
import ./ledger/books
import ./rules/goals { Goal }
import ./words

pub view Caption() {
  // While the month plays, the line changes too fast to be read aloud.
  <p class="caption" role="status" aria-live={if clock.is_playing { "off" } else { "polite" }}>
    if clock.is_over {
      {verdict(books.scores.count(score => score.is_met()))}
    } else if books.ledger.deals.last() is some(deal) {
      "{words.moment(deal.hour)} · {words.deal(deal)}"
    } else if clock.hour == 0 {
      "{game.plan.season.story()} Press Play to watch."
    } else {
      "Nothing has been traded yet."
    }
  </p>
}

fn verdict(met: Int) -> Text {
  if met == Goal.all.size {
    return "Every goal is met. Sinvié has never had a better month!"
  }

  "{met} of {Goal.all.size} goals met. Change the plan, and you’ll see at once how the month would have ended."
}
