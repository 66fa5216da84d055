// Telling the player that saved plans were lost to damage.
import widgets/toasts
import ./saving { Loss }

table notice(loss: Loss) -> Str {
  :some_plans => "Some of your saved plans couldn’t be read, so those seasons have their starter plans."
  :all_plans  => "Your saved plans couldn’t be read, so these are the starter plans."
}

// The notice is a toast, so that no control moves when it comes or goes.
pub view DamageNotice() {
  task report {
    restart on saving.loss

    if saving.loss is some(loss) { toasts.show(notice(loss), kind: :warning, duration: 0s) }
  }
}
