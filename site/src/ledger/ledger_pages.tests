import test_tabs { css, open_tab }
import ../helpers { open_shuttle, rows }

with test_tabs

test "the pages say so while there's nothing in them" {
  tab = open_tab("/")
  expect tab.is_visible("Nobody has gone short.")
  tab.click("Wasted journeys")
  expect tab.is_visible("No journey has been wasted.")
}

test "shortages are counted, explained, and marked on their nights" {
  tab = open_shuttle()
  tab.type("Time", "48")

  // The town needs 34 a night, and lacks 26 on each of the third and fourth.
  expect tab.texts(css(".summary"))
    == ["Households went without 52 of the 136 things that they needed."]
  expect rows(tab).size == 20
  expect rows(tab)[0] == "Woodyard | Fish | 4 | 2 | No canoe has called to sell it"
  expect tab.count(css(".nights-school .mark")) == 4
  expect tab.count(css(".nights-school .flour")) == 0
  expect tab.count(css(`.nights-school .firewood[x="25"][y="6"]`)) == 1
}

test "wasted journeys are counted, explained, and drawn at their hours" {
  tab = open_shuttle()
  tab.click("Wasted journeys")
  tab.type("Time", "25")

  // The school's shelf is full at each day's second call, so on day 3 she reaches the mill full.
  expect tab.has_text(css(".summary"), "3 of 8 journeys brought no trade")
  expect rows(tab) == [
    "Afi | School | 2 | 4 | 6 | The household had enough",
    "Afi | Maize Mill | 1 | 4 | 3 | She had no room for more",
  ]
  expect tab.count(css(".journey")) == 8 and tab.count(css(".wasted")) == 3
  expect tab.count(css(`.wasted[x="7"][width="2.5"]`)) == 1
}
