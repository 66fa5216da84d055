import codec
import json
import test_tabs { BrowserTab, css, open_tab, wait }
import ./helpers { age_shown, enter, open_plan, store_text, stored_text }
import ./rules/earlier_plans { shared_earlier }
import ./rules/goals { calm_winner, low_water_winner }
import ./rules/saved { Saved }
import ./rules/season { Season }
import ./rules/starter { starter_plan }
import ./rules/test_plans { priced, school_run }

with test_tabs

test "a friend who opens the link gets the plan and its season, and is asked only once" {
  mine = open_tab("/")
  mine.click("Hyacinth")
  enter(mine, "Buying price of fish", "5")
  mine.click("Share")
  (_, fragment) = (mine.copied() else "").cut('#')

  theirs = open_tab("/#{fragment else ""}", browser: "friend")
  theirs.click("Open it")
  theirs.reload()
  expect theirs.count(css("dialog")) == 0
  expect theirs.value("Buying price of fish") == "5" and theirs.count(css(".hyacinth")) == 5
}

test "a shared plan can be turned down, or opened and undone" {
  address = "/#{link.write(calm_winner())}"
  tab = open_tab(address)
  tab.click("Cancel")
  expect tab.count(css(".canoe")) == 3
  tab.visit(address)
  tab.click("Open it")
  tab.click("Skip to the end")
  expect tab.count(css(".goal.met")) == 5 and tab.has_text(css(".caption"), "Every goal is met.")
  expect tab.count(css(".victory")) == 1
  tab.click("Undo")
  expect tab.count(css(".canoe")) == 3 and tab.count(css(".victory")) == 0
}

test "a link that was cut short is refused" {
  tab = open_tab("/#{link.write(calm_winner())[..200]}")
  expect tab.has_text(css("dialog"), "couldn’t be read")
  tab.click("Close")
  expect tab.count(css("dialog")) == 0 and tab.count(css(".canoe")) == 3
}

test "a link that gives Afi four stops in Low water is refused, and my plan stays as it was" {
  var long = starter_plan(:calm)
  long.canoes[0].toggle_stop(:home(:school))
  long.canoes[2].toggle_stop(:home(:far_pens))
  tab = open_tab("/")
  tab.click("Low water")
  enter(tab, "Buying price of fish", "5")
  before = stored_text(tab)
  tab.visit("/#plan={codec.base64_url(json.encode(long).replace("calm", "low_water"))}")
  expect tab.has_text(css("dialog"), "couldn’t be read")
  tab.click("Close")
  expect stored_text(tab) == before
}

test "a plan with offers to canoes comes back whole after a reload, and from its link" {
  tab = open_plan(low_water_winner())
  tab.reload()
  tab.click("Share")
  expect (tab.copied() else "").ends_with("#{link.write(low_water_winner())}")
  tab.click("Skip to the end")
  expect tab.is_visible("Low water: all goals met")
}

test "a plan that turns down old fish comes back whole after a reload, and from its link" {
  tab = open_plan(school_run(:fresh))
  tab.reload()
  tab.click("Sika")
  expect age_shown(tab) == "Fresh only"
  tab.click("Share")
  expect (tab.copied() else "").ends_with("#{link.write(school_run(:fresh))}")
}

test "a link with any other age of fish is refused" {
  other = each(`"three_days"`, `"Fresh only"`, `""`, "3", "0", "-1", "null")
  tab = open_tab(
    "/#plan={codec.base64_url(json.encode(school_run(:fresh)).replace(`"fresh"`, other))}"
  )
  expect tab.has_text(css("dialog"), "couldn’t be read")
}

test "an earlier link to Low water's winning plan has everyone at any age, and still wins" {
  tab = open_tab("/#{shared_earlier(low_water_winner(), :before_oldest_fish)}")
  tab.click("Open it")
  for trader in ["Afi", "Sika", "Bayi", "Dansi", "Yabo"] {
    tab.click(trader)
    expect age_shown(tab) == "Any age"
  }

  tab.click("Skip to the end")
  expect tab.texts(css(".goal.met .figure")) == ["100%", "40", "1%", "343 coins", "100 coins"]
}

const warning = "Undo brings yours back only until this tab is closed or reloaded."
const copy_mine = "Copy a link to mine"

// The address of the link that was last copied.
fn copied_address(tab: BrowserTab) -> Text {
  (_, some(fragment)) = (tab.copied() else "").cut('#') else panic("no link was copied")
  "/#{fragment}"
}

test "a link to my plan, copied from the question, brings it back once that tab is closed" {
  first = open_tab("/")
  enter(first, "Buying price of fish", "5")
  first.click("Hyacinth")
  second = open_tab("/#{link.write(calm_winner())}")
  expect second.has_text(css("dialog"), warning)
  second.click(copy_mine)
  expect second.is_visible("A link to your plan for Calm water has been copied.")
  address = copied_address(second)
  second.click("Open it")
  second.close()
  wait(1s)
  expect first.count(css(".canoe")) == calm_winner().crew().size

  third = open_tab(address)
  third.click("Open it")
  expect third.attribute("Calm water", "aria-pressed") == "true"
  expect third.value("Buying price of fish") == "5" and third.count(css(".canoe")) == 3
}

test "copying a link to mine and then canceling leaves my plan as it was" {
  tab = open_tab("/")
  enter(tab, "Buying price of fish", "5")
  tab.visit("/#{link.write(calm_winner())}")
  tab.click(copy_mine)
  tab.click("Cancel")
  expect tab.count(css("dialog")) == 0 and tab.count(css(".canoe")) == 3
  expect tab.value("Buying price of fish") == "5"
}

test "with nothing saved, a friend's link gives neither the warning nor the button" {
  tab = open_tab("/#{link.write(calm_winner())}")
  expect tab.texts(css("dialog button")) == ["Cancel", "Open it"]
  expect not tab.has_text(css("dialog"), "Undo")
}

// The starter's price is 4. A tab that has slept may not have heard that my plan was saved.
test "the question offers a link to just the plan that would be lost, and only if one would" {
  set_time_limit(2m)
  (season, on_show) = (each(Season.all), each(Season.calm, Season.low_water))
  (mine, theirs) = each((4, 4), (4, 6), (5, 4), (5, 5), (5, 6))
  all_mine = Season.all.map(it => priced(it, if it == season { mine } else { 9 }))
  text = json.encode(Saved { season: on_show, plans: all_mine })
  tab = open_tab("/")
  store_text(tab, text, is_heard: each(true, false))
  wait(1s)
  tab.visit("/#{link.write(priced(season, theirs))}")

  would_be_lost = mine != 4 and mine != theirs
  expect tab.has_text(css("dialog"), warning) == would_be_lost
  expect tab.is_visible(copy_mine) == would_be_lost
  if not would_be_lost { return }
  tab.click(copy_mine)
  expect copied_address(tab) == "/#{link.write(priced(season, mine))}"
  expect tab.is_visible("Open it") and stored_text(tab) == text
}

test "a plan that the browser couldn't save is still offered as a link" {
  tab = open_tab("/")
  enter(tab, "Buying price of fish", "5")
  tab.set_storage_full(true)
  enter(tab, "Buying price of fish", "6")
  tab.visit("/#{link.write(calm_winner())}")
  tab.click(copy_mine)
  expect copied_address(tab) == "/#{link.write(priced(:calm, 6))}"
}
