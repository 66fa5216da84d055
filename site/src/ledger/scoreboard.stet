// The month's five goals. They're judged when it ends, and until then show the figure so far.
import icons { Icon }
import ../clock
import ../rules/goals { Score }
import ./books

pub view Scoreboard() {
  <dl class="goals" aria-label="Goals">
    for score in books.scores { <Tile score={score}/> }
  </dl>
}

view Tile(score: Score) {
  live verdict = if not clock.is_over {
    Verdict.open
  } else if score.is_met() {
    :met
  } else {
    :missed
  }

  <div class="goal {@verdict.name}">
    <dt>{score.goal.label}</dt>
    if @verdict != :open { <dd class="sr-only">{@verdict.name}</dd> }
    <dd class="figure">
      if score.figure is some(figure) { "{figure}" <small>{score.goal.unit}</small> } else { "–" }
    </dd>
    <dd class="target">
      match @verdict {
        :open => <Icon name={icons.flag}/>
        :met => <Icon name={icons.circle_check}/>
        :missed => <Icon name={icons.circle_x}/>
      }
      "{if score.goal.is_ceiling { "at most" } else { "at least" }} {score.target}{score.goal.unit}"
    </dd>
  </div>
}

type Verdict = open | met | missed
