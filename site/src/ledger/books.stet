// The ledger as it stands at the moment on show.
import ../clock
import ../game
import ../rules/goals
import ../rules/ledger { Ledger }

pub live ledger = Ledger(game.month, clock.hour)
pub live scores = goals.scores(@ledger, game.plan.season)
pub live is_won = clock.is_over and @scores.all(score => score.is_met())
