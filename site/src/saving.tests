import json
import test_tabs { BrowserTab, css, open_tab, wait }
import ./damage { notices }
import ./helpers { choose_age, enter, fish_price, open_link, pick, store_text, stored_text }
import ./rules/earlier_plans { saved_earlier }
import ./rules/test_plans { priced, worked_on }

with test_tabs

test "plans from before Low water open with no notice, and it has its starter plan" {
  tab = open_tab("/")
  store_text(tab, saved_earlier(priced(:hyacinth, 7), :before_canoe_offers), is_heard: false)
  tab.reload()
  expect fish_price(tab) == "7" and notices(tab).is_empty()
  tab.click("Low water")
  tab.click("Bayi")
  expect tab.texts(css(".stops .place")) == ["Woodyard", "Old Quarter", "Guesthouse"]
  expect tab.is_disabled("Start over")
}

test "changes add up, and can be undone, even while the browser can't save them" {
  tab = open_tab("/")
  enter(tab, "Buying price of fish", "5")
  tab.set_storage_full(true)
  enter(tab, "Buying price of fish", "6")
  tab.click("Buy firewood")
  for season in ["Hyacinth", "Calm water"] { tab.click(season) }

  expect fish_price(tab) == "6" and tab.is_checked("Buy firewood")
  tab.click("Undo")
  expect fish_price(tab) == "6" and not tab.is_checked("Buy firewood")
}

test "two tabs share a plan, and neither can undo the other's work" {
  first = open_tab("/")
  second = open_tab("/")
  enter(first, "Buying price of fish", "5")
  wait(1s)
  enter(second, "Selling price of fish", "8")
  wait(1s)
  for tab in [first, second] {
    expect (fish_price(tab), tab.value("Selling price of fish")) == ("5", "8")
  }

  expect first.is_disabled("Undo")
}

fn work_done_elsewhere() -> Text { json.encode(Saved { plans: [worked_on()] }) }

test "a tab that slept through another's changes doesn't erase them" {
  tab = open_tab("/")
  store_text(tab, work_done_elsewhere(), is_heard: false)
  tab.click("Buy firewood")
  tab.reload()
  expect tab.is_checked("Buy firewood") and fish_price(tab) == "7"
}

// Between them, these and `Change` cover each kind of change to a plan.
const buttons = [
  "Buy fish",
  "Sell fish",
  "Other offers to canoes for fish",
  "Sell flour to canoes",
  "Afi calls at School",
  "Remove Guesthouse",
  "Start from Guesthouse",
]

const number_fields = [
  "Buying price of fish",
  "Most fish aboard",
  "Selling price of fish",
  "Starting fish",
  "Keeping flour from canoes",
]

type Change =
  | click(Text)
  | number(Text)
  | markdown
  | age
  | reorder
  | copy_sika
  | start_over
  | link
  | undo

fn make(tab: BrowserTab, change: Change) {
  match change {
    :click(control) => tab.click(control)
    :number(field) => enter(tab, field, "3")
    :markdown => tab.click(css(".markdown input"))
    :age => choose_age(tab, "1 day old")
    :reorder => {
      tab.focus("Move Reed End")
      for key in ["space", "down", "space"] { tab.press(key) }
    }
    :copy_sika => pick(tab, "Copy a canoe", "Sika’s round and offers")
    :start_over => tab.click("Start over")
    :link => open_link(tab, priced(:calm, 1))
    :undo => tab.press("ctrl+z")
  }
}

test "any change, and undoing it, ends the same whether or not the tab had heard of another's" {
  set_time_limit(2m)
  others: List<Change> = [:markdown, :age, :reorder, :copy_sika, :start_over, :link, :undo]
  change =
    each(buttons.map(it => Change.click(it)) + number_fields.map(it => Change.number(it)) + others)
  outcomes = [true, false].map(is_heard => {
    tab = open_tab("/", browser: "{is_heard}")
    tab.click("Other offers to canoes for flour")
    tab.click("Buy firewood")
    store_text(tab, work_done_elsewhere(), is_heard: is_heard)
    wait(1s)
    make(tab, change)
    changed = stored_text(tab)
    if tab.is_enabled("Undo") { tab.click("Undo") }
    (changed, stored_text(tab))
  })

  expect outcomes[1] == outcomes[0]
  expect outcomes[0].1 == work_done_elsewhere()
}
