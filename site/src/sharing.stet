// Sending a plan to a friend as a link, and opening one.
import browser
import router
import widgets/dialog
import widgets/toasts
import ./game
import ./rules/link
import ./rules/plan { Plan }
import ./rules/starter { starter_plan }
import ./saving

pub action copy_link(plan: Plan, called: Str) {
  skip if running

  (address, _) = router.url.cut('#')
  if await Clipboard.write("{window.origin}{address}#{link.write(plan)}") {
    toasts.show("A link to {called} has been copied.", kind: :success)
  } else {
    toasts.show("This browser wouldn’t copy the link.", kind: :error)
  }
}

// The question is drawn for as long as the address holds a plan. `dialog.confirm` won't do, since
// it takes a link that's pasted into an open tab for the Back button, and declines.
pub view SharedPlan() {
  fn close() { router.replace("#") }

  if not router.fragment().starts_with(link.prefix) { return }
  <dialog.AlertDialog aria-label="Shared plan" on.close={close()}>
    if link.read_plan(router.fragment()) is some(plan) {
      <Question theirs={plan} on.close={close()}/>
    } else {
      <header><h2>"This link’s plan couldn’t be read"</h2></header>
      <p>"It may have been cut short. Your own plans haven’t been touched."</p>
      <footer><button class="primary" on.click={close()}>"Close"</button></footer>
    }
  </dialog.AlertDialog>
}

view Question(theirs: Plan, on.close) {
  live mine = saving.saved.plan_for(theirs.season)
  live would_be_lost = @mine != theirs and @mine != starter_plan(theirs.season)

  task look_at_mine {
    restart on theirs

    saving.catch_up()
  }

  <header><h2>"Open this shared plan?"</h2></header>
  <p>
    "It will take the place of your plan for {theirs.season.label}."
    if @would_be_lost {
      " Undo brings yours back only until this tab is closed or reloaded."
    }
  </p>
  <footer>
    <button on.click={on.close()}>"Cancel"</button>
    if @would_be_lost {
      <button on.click={copy_link(@mine, "your plan for {theirs.season.label}")}>
        "Copy a link to mine"
      </button>
    }
    <button
      class="primary"
      on.click={
        game.replace_plan(theirs)
        on.close()
      }
    >
      "Open it"
    </button>
  </footer>
}
