import test_tabs { BrowserTab, css, open_tab }

with test_tabs

// The deals of the starter plan's whole month.
fn open_deals() -> BrowserTab {
  tab = open_tab("/")
  tab.click("Skip to the end")
  tab.click("Deals")
  tab
}

fn times_found(tab: BrowserTab, search: Str) -> List<Text> {
  tab.type("Search", search)
  tab.texts(css("tbody tr > :first-child"))
}

test "Day 30 finds that day's deals, and Day 3 finds none of them" {
  tab = open_deals()
  for day in ["Day 30", "Day 3"] {
    times = times_found(tab, day)
    expect times.size > 0 and times.all(time => time.starts_with("{day}, "))
  }
}
