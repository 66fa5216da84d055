// Steps and questions that the tests of the page share.
import test_tabs { BrowserTab, css, open_tab, role }
import ./rules/link
import ./rules/plan { Plan }

// Types in a field and presses Enter, which is when a number takes effect.
pub fn enter(tab: BrowserTab, field: Str, text: Str) {
  tab.type(field, text)
  tab.press("enter")
}

// The chosen trader's buying price for fish, which many tests use to tell one plan from another.
pub fn fish_price(tab: BrowserTab) -> Text { tab.value("Buying price of fish") }

// A page on which `flour_shuttle`, of rules/test_plans.tests, has been set up with the controls.
pub fn open_shuttle() -> BrowserTab {
  tab = open_tab("/")
  for (trader, stops) in [("Bayi", 4), ("Sika", 3), ("Afi", 3)] {
    tab.click(trader)
    for _ in 0..stops { tab.click(css(".stops li:first-child button.ghost")) }
  }

  for control in ["Afi calls at Maize Mill", "Afi calls at School", "Buy fish", "Sell fish"] {
    tab.click(control)
  }

  enter(tab, "Starting flour", "0")
  enter(tab, "Buying price of flour", "5")
  enter(tab, "Selling price of flour", "7")
  tab
}

// Pastes a link to the plan into a tab that's open, and accepts it.
pub fn open_link(tab: BrowserTab, plan: Plan) {
  tab.visit("/#{link.write(plan)}")
  tab.click("Open it")
}

pub fn open_plan(plan: Plan) -> BrowserTab {
  tab = open_tab("/#{link.write(plan)}")
  tab.click("Open it")
  tab
}

// The key is spelled out here, and not imported, so that the tests fail if the page changes it.
const storage_key = "market-rounds"

// What the browser has saved for the page.
pub fn stored_text(tab: BrowserTab) -> Text? { tab.stored(:local, storage_key) }

// Saves this as another tab would, or clears the plans for none. A tab that's asleep doesn't hear.
pub fn store_text(tab: BrowserTab, text: Str?, is_heard: Bool = true) {
  tab.store(:local, storage_key, text, is_heard: is_heard)
}

// The rows of the ledger's open page, each with " | " between its cells. Meetings has a table for
// each pair, and they all have the same columns.
pub fn rows(tab: BrowserTab) -> List<Text> {
  tables = tab.count(css("table"))
  if tables == 0 { return [] }
  width = tab.count(css("thead th")) / tables
  tab.texts(css("tbody :is(td, th)")).chunks(width).map(cells => cells.join(" | "))
}

pub fn pick(tab: BrowserTab, menu: Str, item: Str) {
  tab.click(menu)
  tab.click(role(:menuitem, item))
}

pub const age_limit = "Oldest fish she’ll buy"

pub fn choose_age(tab: BrowserTab, age: Str) {
  tab.click(age_limit)
  tab.click(role(:option, age))
}

// This is none while the choice is out of sight.
pub fn age_shown(tab: BrowserTab) -> Text? {
  tab.texts(css(`.age-limit [role="combobox"]`)).first()
}
