// Keeping the plans in the browser's storage, where every tab shares them.
import storage
import ./history
import ./rules/reading { Reading, read_saved }
import ./rules/saved { Saved }

live slot = storage.slot(
  "market-rounds",
  Reading {},
  from_text: read_saved,
  on.outside_change: take_in_change(),
)

// The plans as this tab knows them, which is what the page shows. They differ from the slot's in
// just one case: when a plan that this tab had read goes missing from storage, as by damage. Then
// only this has it, until this tab's next save puts it back.
var known = copy @slot.value

pub live saved = @known.saved

pub type Loss = some_plans | all_plans

// What damage has cost this tab. A plan that it had already read doesn't count, since it keeps
// that.
pub live loss: Loss? = if @slot.is_unreadable and @slot.found is none {
  :all_plans
} else if @known.lost > 0 {
  :some_plans
} else {
  none
}

// Every save comes through here. The change is made to the newest plans, which may not be those on
// show if this tab has slept through another's work.
pub fn save<R: Owned>(change: pure fn(edit Saved) -> R) -> R {
  earlier = copy @known.saved
  outcome = @slot.change(latest => {
    latest.restore(earlier)
    change(edit latest.saved)
  })

  @known = copy @slot.value
  outcome
}

// Takes in what another tab saved while this one slept.
pub fn catch_up() { @slot.read_again() }

fn take_in_change() {
  // If the browser's storage has been cleared, the plans go too.
  var latest = copy @slot.value
  if @slot.found is not none { latest.restore(@known.saved) }
  history.forget_overtaken(latest.saved)
  @known = latest
}
