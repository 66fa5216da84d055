import json
import test_tabs { BrowserTab, css, open_tab }
import ../helpers { pick, store_text, stored_text }
import ../rules/saved { Saved }
import ../rules/starter { starter_plan }

with test_tabs

fn stops(tab: BrowserTab) -> List<Text> { tab.texts(css(".stops .place")) }

test "a stop is added and taken out on the map, for the chosen canoe alone" {
  tab = open_tab("/")
  tab.click("Sika")
  tab.click("Sika calls at Gari Landing")
  expect stops(tab) == ["Floating Market", "School", "Maize Mill", "Gari Landing"]
  tab.press_in("Sika calls at School", "enter")
  expect stops(tab) == ["Floating Market", "Maize Mill", "Gari Landing"]
  expect tab.texts(css(".house-gari .stop")) == ["3"]
  tab.click("Afi")
  expect stops(tab) == ["Reed End", "Guesthouse", "Floating Market"]
}

test "a canoe goes out once she has a stop, and goes ashore when her last is removed" {
  tab = open_tab("/")
  tab.click("Dansi")
  expect tab.has_text(css(".fleet"), "Dansi is staying ashore")
  pick(tab, "Add a stop", "School")
  expect tab.texts(css(".lap")) == ["She stays moored"] and tab.count(css(".canoe")) == 4
  expect tab.attribute("Add a stop", "aria-expanded") == "false"
  tab.click("Remove School")
  expect tab.count(css(".canoe")) == 3 and tab.count(css(".route")) == 0
}

test "the round's line follows the channels, and its hours are counted" {
  tab = open_tab("/")
  expect tab.texts(css(".lap")) == ["12 hours, 1 of them waiting"]
  tab.click("Yabo")
  tab.click("Yabo calls at Maize Mill")
  tab.click("Yabo calls at School")
  expect tab.attribute(css(".route .line"), "points") == "270,168 388,172 505,204 388,172 270,168"
  expect tab.attribute(css(".arrow:first-of-type"), "transform")
    == "translate(350.2 170.7) rotate(2)"
  expect tab.texts(css(".lap")) == ["6 hours"]
}

test "the keys put the stops in another order, and the canoe starts from the new first one" {
  tab = open_tab("/")
  tab.focus(css(".stops li:first-child button:first-of-type"))
  for key in ["space", "down", "space"] { tab.press(key) }

  expect stops(tab) == ["Guesthouse", "Reed End", "Floating Market"]
  expect tab.attribute(css(".canoe.paddler-afi"), "transform") == "translate(500.0 492.0)"
}

test "starting from another stop keeps the round's order" {
  tab = open_tab("/")
  tab.click("Start from Reed End")
  expect tab.is_disabled("Undo")
  tab.click("Start from Floating Market")
  expect stops(tab) == ["Floating Market", "Reed End", "Guesthouse"]
}

test "pressing Down on the lists of canoes and stops changes nothing" {
  tab = open_tab("/")
  for list in ["Copy a canoe", "Add a stop"] {
    tab.focus(list)
    tab.press("down")
  }

  expect stops(tab) == ["Reed End", "Guesthouse", "Floating Market"] and tab.is_disabled("Undo")
}

test "the keys alone copy a canoe, in one step of Undo" {
  tab = open_tab("/")
  tab.type("Time", "12")
  tab.focus("Copy a canoe")

  // In the open list, B finds Bayi, and isn't the shortcut for going back to the first dawn.
  for key in ["down", each("down", "b"), "enter"] { tab.press(key) }

  expect stops(tab) == ["Woodyard", "Old Quarter", "Guesthouse", "Far Pens"]
  expect tab.is_focused("Copy a canoe") and tab.texts(css(".now")) == ["Day 2, 06:00"]
  tab.press("ctrl+z")
  expect stops(tab) == ["Reed End", "Guesthouse", "Floating Market"] and tab.is_disabled("Undo")
}

test "the keys alone add a stop, and a space in its name doesn't pick it early" {
  tab = open_tab("/")
  tab.focus("Add a stop")
  for key in ["down", "o", "l", "d", "space", "q"] { tab.press(key) }

  expect tab.is_disabled("Undo")
  tab.press("enter")
  expect stops(tab) == ["Reed End", "Guesthouse", "Floating Market", "Old Quarter"]
  expect tab.is_focused("Add a stop")
}

const refusal = "In Low water, a round has 3 stops at most. Take one of Afi’s away first."

test "in Low water, neither the map nor a house's card adds a fourth stop, and the page says why" {
  tab = open_tab("/")
  tab.click("Low water")
  expect not tab.is_visible(refusal)
  for control in each(["Afi calls at School"], ["About School", "Add to Afi’s round"]) {
    tab.click(control)
  }

  expect stops(tab) == ["Reed End", "Guesthouse", "Floating Market"] and tab.is_disabled("Undo")
  expect tab.is_visible(refusal)
}

test "in Low water, the menu adds a stop only once another has been taken away" {
  tab = open_tab("/")
  expect tab.count(css(".limit")) == 0
  tab.click("Low water")
  expect tab.texts(css(".limit"))
    == ["In Low water, a round has 3 stops at most. Take one away to add another."]
  tab.focus("Add a stop")
  for key in ["down", "enter", "escape"] { tab.press(key) }

  expect stops(tab).size == 3 and tab.is_disabled("Undo") and tab.count(css(".refused")) == 7

  tab.click("Afi calls at Guesthouse")
  expect tab.texts(css(".limit")) == ["In Low water, a round has 3 stops at most."]
  expect tab.count(css(".refused")) == 0
  pick(tab, "Add a stop", "School")
  expect stops(tab) == ["Reed End", "Floating Market", "School"] and tab.is_focused("Add a stop")
}

test "a tab that missed another's third stop doesn't add a fourth" {
  tab = open_tab("/")
  tab.click("Low water")
  tab.click("Remove Guesthouse")
  theirs = json.encode(Saved { season: :low_water, plans: [starter_plan(:low_water)] })
  store_text(tab, theirs, is_heard: false)
  tab.click("Afi calls at School")
  expect stored_text(tab) == theirs and tab.is_visible(refusal)
}

test "the other seasons still allow ten stops" {
  tab = open_tab("/")
  tab.click(each("Calm water", "Hyacinth", "Harmattan"))
  tab.click("Dansi")
  for stop in all_stops { tab.click("Dansi calls at {stop.label()}") }

  expect stops(tab).size == 10
}
