// Sending a plan to a friend as a link, and opening one.
import browser
import router
import widgets/dialog
import widgets/toasts
import ./game
import ./rules/link

pub action copy_link() {
  skip if running

  (address, _) = router.url.cut('#')
  if await Clipboard.write("{window.origin}{address}#{link.write(game.plan)}") {
    toasts.show("A link to this plan has been copied.", kind: :success)
  } else {
    toasts.show("This browser wouldn’t copy the link.", kind: :error)
  }
}

// The question is drawn for as long as the address holds a plan. `dialog.confirm` won't do, since
// it takes a link that's pasted into an open tab for the Back button, and declines.
pub view SharedPlan() {
  fn close() { router.replace("#") }

  if not router.fragment().starts_with(link.prefix) { return }
  <dialog.AlertDialog aria-label="Shared plan" on.close={close()}>
    if link.read_plan(router.fragment()) is some(plan) {
      <header><h2>"Open this shared plan?"</h2></header>
      <p>"It will take the place of your plan for {plan.season.label}."</p>
      <footer>
        <button on.click={close()}>"Cancel"</button>
        <button
          class="primary"
          on.click={
            game.replace_plan(plan)
            close()
          }
        >
          "Open it"
        </button>
      </footer>
    } else {
      <header><h2>"This link’s plan couldn’t be read"</h2></header>
      <p>"It may have been cut short. Your own plans haven’t been touched."</p>
      <footer><button class="primary" on.click={close()}>"Close"</button></footer>
    }
  </dialog.AlertDialog>
}
