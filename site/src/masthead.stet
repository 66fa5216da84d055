// The title, the choice of season, and what can be done with a plan as a whole.
import icons { Icon }
import widgets/toasts
import ./game
import ./help
import ./history
import ./rules/season { Season }
import ./rules/starter { starter_plan }
import ./sharing

pub view Masthead() {
  <header class="masthead">
    <hgroup>
      <h1>"Market Rounds by Canoe"</h1>
      <p>"Keep fish, firewood and flour moving through Sinvié, a town on stilts."</p>
    </hgroup>
    <div class="segmented" role="group" aria-label="Season">
      for season in Season.all {
        <button
          aria-pressed={season == game.plan.season}
          data-tip={season.story()}
          on.click={game.choose_season(season)}
        >
          {season.label}
        </button>
      }
    </div>
    <div class="tools">
      <button
        class="ghost icon"
        aria-label="Undo"
        data-tip="Undo"
        disabled={not history.can_undo}
        on.click={game.step_back()}
      >
        <Icon name={icons.undo_2}/>
      </button>
      <button
        class="ghost icon"
        aria-label="Redo"
        data-tip="Redo"
        disabled={not history.can_redo}
        on.click={game.step_forward()}
      >
        <Icon name={icons.redo_2}/>
      </button>
      <button
        class="ghost"
        disabled={game.plan == starter_plan(game.plan.season)}
        on.click={start_over()}
      >
        "Start over"
      </button>
      <button class="ghost" on.click={sharing.copy_link(game.plan, "this plan")}>
        <Icon class="wide-only" name={icons.link}/>"Share"
      </button>
      <button on.click={help.open()}>
        <Icon class="wide-only" name={icons.life_buoy}/>"How to play"
      </button>
    </div>
  </header>
}

fn start_over() {
  game.replace_plan(starter_plan(game.plan.season))
  toasts.show("This season is back to its first plan. Undo brings yours back.")
}
