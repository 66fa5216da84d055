import test_tabs { css, open_tab, wait }
import ./helpers { age_limit, choose_age, enter, open_plan, stored_text }
import ./rules/goals { low_water_winner }

with test_tabs

test "the page opens on the town" {
  tab = open_tab("/")
  expect tab.texts(css("h1")) == ["Market Rounds by Canoe"]
  expect tab.count(css(".trade-sign")) == 6
}

test "a house's card gives its habits for the season, and its shelves at the moment on show" {
  tab = open_tab("/")
  tab.click("Harmattan")
  tab.type("Time", "12")
  tab.click("About Mangrove Camp")
  expect tab.texts(css(".habits")) == [
    "Uses 2 a night. Pays up to 9, or 12 if it’s short for tonight.",
    "Makes 14 a day and uses 2. Sells for 3 or more.",
    "Uses 1 a night. Pays up to 10, or 13 if it’s short for tonight.",
  ]
  expect tab.texts(css(".shelf")) == ["has 2 of 4", "has 26 of 28", "has 1 of 4"]
  tab.click("Add to Afi’s round")
  expect tab.count(css("dialog")) == 0 and tab.texts(css(".house-mangrove .stop")) == ["4"]
}

test "the keys work the clock and Undo, but not from inside a field or a dialog" {
  tab = open_tab("/")
  for key in ["j", "k", "k", "k", "j"] { tab.press(key) }

  expect tab.texts(css(".now")) == ["Day 1, 08:00"]
  tab.press("e")
  expect tab.texts(css(".now")) == ["Month’s end"]
  tab.press("b")
  tab.press_in("Starting fish", "p")
  tab.click("How to play")
  tab.press("p")
  tab.press("escape")
  wait(1s)
  expect tab.texts(css(".now")) == ["Day 1, 06:00"]

  tab.click("Afi calls at School")
  tab.press("ctrl+z")
  expect tab.texts(css(".stops .place")).size == 3
}

test "nothing runs off the side of a phone" {
  tab = open_tab("/")
  tab.resize(360, 740)
  tab.click("Skip to the end")
  expect not tab.overflows_horizontally(css(".instructions"))
  for leaf in ["Shortages", "Wasted journeys", "Money", "Spoiled fish", "Deals", "Meetings"] {
    tab.click(leaf)
    expect not tab.overflows_horizontally(css("html"))
  }
}

test "the offers to canoes, the Meetings tab and the fourth season fit a phone" {
  width = each(320, 360)
  tab = open_plan(low_water_winner())
  tab.resize(width, 740)
  tab.click("Skip to the end")
  tab.click("Meetings")
  for part in [
    css("html"),
    css(".instructions"),
    css(".leaves"),
    css(".ledger"),
    css(".pair:last-child > div"),
    css(".masthead .segmented"),
  ] {
    expect not tab.overflows_horizontally(part)
  }
}

test "the oldest fish that she'll buy fits a phone, and so does its list" {
  tab = open_tab("/")
  tab.resize(320, 740)
  choose_age(tab, "2 days old")
  expect not tab.overflows_horizontally(css(".instructions"))
  tab.click(age_limit)
  list = tab.bounding_box(css(`[role="listbox"]`))
  expect list.x >= 0.0 and list.x + list.width <= 320.0
}

test "How to play explains the offers to canoes, the Meetings tab, Low water and old fish" {
  tab = open_tab("/")
  tab.click("How to play")
  for topic in [
    "Other offers to canoes",
    "Meetings tab",
    "In Low water, a round has 3 stops",
    age_limit,
  ] {
    expect tab.has_text(css("dialog"), topic)
  }
}

test "a stop's button that's pressed twice quickly doesn't zoom the map" {
  tab = open_tab("/")
  before = tab.bounding_box(css(".lake"))
  tab.double_click("Afi calls at School")
  wait(1s)
  expect tab.texts(css(".stops .place")).size == 3
  expect tab.bounding_box(css(".lake")) == before
}

test "no run of clicks and typing makes the page panic" {
  set_time_limit(3m)
  tab = open_tab("/")
  tab.set_frame_rate(4)
  tab.run_random_steps(120)
}

// A typed number takes effect as the mouse goes down on the next control, so a click on one that
// then moved would miss. Only the rows of the ledger's open page may move.
test "no number that's typed moves a control" {
  set_time_limit(2m)
  tab = open_tab("/")

  // The window is too tall to scroll.
  tab.resize(each(320, 360, 600, 700, 800, 1000, 1400), 4000)
  tab.type("Time", each("1", "100", "360"))
  tab.click("Other offers to canoes for fish")
  controls = css(":is(button, input, select):not(.leaf *)")
  places = tab.bounding_boxes(controls)
  for (field, numbers) in [
    ("Buying price of fish", ["1", "20", "4"]),
    ("Selling price of fish", ["1", "20"]),
    ("Selling price of fish to canoes", ["1", "20"]),
    ("Most flour aboard", ["0", "16"]),
    ("Starting firewood", ["12", "0"]),
    ("Starting flour", ["16", "0"]),
  ] {
    for number in numbers {
      enter(tab, field, number)
      expect tab.bounding_boxes(controls) == places
    }
  }
}

test "whatever has a tooltip can be reached by the keyboard" {
  tab = open_tab("/")
  tab.type("Time", "100")
  for leaf in ["Shortages", "Wasted journeys", "Money", "Spoiled fish", "Deals", "Meetings"] {
    tab.click(leaf)
    expect tab.count(css("[data-tip]")) > 0
    expect tab.count(css(`[data-tip]:not(button, input, select, [tabindex="0"])`)) == 0
  }
}

// The number fields and the slider are left out, since their arrows are a way of setting them.
test "no key that's only for looking around changes the plan, whichever control has the focus" {
  set_time_limit(2m)
  tab = open_tab("/")
  tab.focus("Calm water")
  var visited = List<Text>()
  while not tab.is_focused("Shortages") {
    visited.push(tab.name_of(css(":focus")))
    if tab.count(css(`:is([type="number"], [type="range"]):focus`)) == 0 {
      for key in ["down", "end", "s", "home", "escape"] { tab.press(key) }
    }

    expect (visited.last(), stored_text(tab)) == (visited.last(), none)
    tab.press("tab")
  }

  expect ["Add a stop", "Copy a canoe", "Move Reed End", "Sell flour"].all(it => visited.has(it))
  expect visited.has("Other offers to canoes for flour") and visited.has(age_limit)
}
