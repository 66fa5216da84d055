import test_tabs { BrowserTab, css, open_tab, role }
import ./rules/link
import ./rules/plan { Plan }

// Types in a field and presses Enter, which is when a number takes effect.
pub fn enter(tab: BrowserTab, field: Str, text: Str) {
  tab.type(field, text)
  tab.press("enter")
}

// A page on which only Afi goes out. She takes flour from the mill to the school twice a day,
// buying up to 4 at 5 and selling at 7, which is simple enough to follow by hand.
pub fn open_shuttle() -> BrowserTab {
  tab = open_tab("/")
  for (trader, stops) in [("Bayi", 4), ("Sika", 3), ("Afi", 3)] {
    tab.click(trader)
    for _ in 0..stops { tab.click(css(".stops li:first-child button.ghost")) }
  }

  for control in ["Afi calls at Maize Mill", "Afi calls at School", "Buy fish", "Sell fish"] {
    tab.click(control)
  }

  enter(tab, "Starting flour", "0")
  enter(tab, "Buying price of flour", "5")
  enter(tab, "Selling price of flour", "7")
  tab
}

pub fn open_plan(plan: Plan) -> BrowserTab {
  tab = open_tab("/#{link.write(plan)}")
  tab.click("Open it")
  tab
}

// The rows of the table that's on show, each with " | " between its cells.
pub fn rows(tab: BrowserTab) -> List<Text> {
  width = tab.count(css("thead th"))
  tab.texts(css("tbody :is(td, th)")).chunks(width).map(cells => cells.join(" | "))
}

pub fn pick(tab: BrowserTab, menu: Str, item: Str) {
  tab.click(menu)
  tab.click(role(:menuitem, item))
}

pub const age_limit = "Oldest fish she’ll buy"

pub fn choose_age(tab: BrowserTab, age: Str) {
  tab.click(age_limit)
  tab.click(role(:option, age))
}

// This is none while the choice is out of sight.
pub fn age_shown(tab: BrowserTab) -> Text? {
  tab.texts(css(`.age-limit [role="combobox"]`)).first()
}
