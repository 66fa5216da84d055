import test_tabs { css, open_tab }
import ../helpers { open_plan, pick }
import ../rules/plan { Plan }

with test_tabs

test "before the month starts, there are targets and no verdicts" {
  tab = open_tab("/")
  expect tab.texts(css(".figure")) == ["–", "0", "–", "70 coins", "120 coins"]
  expect tab.texts(css(".target"))
    == ["at least 95%", "at most 45", "at most 15%", "at least 300 coins", "at least 50 coins"]
  expect tab.count(css(".goal.open")) == 5
}

// goals.tests has the auditor check this very month.
test "the starter's month ends with two goals met" {
  tab = open_tab("/")
  tab.click("Skip to the end")
  expect tab.texts(css(".figure")) == ["53%", "120", "6%", "211 coins", "57 coins"]
  expect tab.texts(css(".goal.met dt")) == ["Journeys wasted", "Poorest house"]
  expect tab.count(css(".goal.missed")) == 3
  expect tab.has_text(css(".caption"), "2 of 5 goals met. Woodyard went without fish on 28 nights.")
}

// This is README.md's example.
test "a fourth canoe in the east feeds more of the town, and leaves a house nearly penniless" {
  tab = open_tab("/")
  tab.click("Dansi")
  for stop in ["Far Pens", "Mangrove Camp", "Gari Landing"] { pick(tab, "Add a stop", stop) }

  for good in ["fish", "firewood", "flour"] {
    tab.click("Buy {good}")
    tab.click("Sell {good}")
  }

  tab.click("Skip to the end")
  expect tab.texts(css(".figure")) == ["65%", "85", "7%", "211 coins", "3 coins"]
}

test "with everyone ashore, two goals have no figure, and nobody gains a coin" {
  tab = open_plan(Plan {})
  tab.click("Skip to the end")
  expect tab.texts(css(".figure")) == ["23%", "177", "–", "–", "120 coins"]
  expect tab.texts(css(".goal.met dt")) == ["Poorest house"]
  tab.click("Money")
  expect tab.texts(css(".summary")) == ["The town began with 4070 coins, and has 4070 now."]
}

test "the caption tells of the latest deal" {
  tab = open_tab("/")
  expect tab.has_text(css(".caption"), "Press Play")
  tab.type("Time", "16")
  expect tab.texts(css(".caption")) == ["Day 2, 09:00 · Sika sold 2 flour to School for 14 coins."]
}
