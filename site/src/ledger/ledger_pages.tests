import test_tabs { css, open_tab }
import ../helpers { open_plan, open_shuttle, rows }
import ../rules/test_plans { canoe_with, holding, plan_with }

with test_tabs

test "the pages say so while there's nothing in them" {
  tab = open_tab("/")
  expect tab.is_visible("Nobody has gone short.")
  tab.click("Wasted journeys")
  expect tab.is_visible("No journey has been wasted.")
  tab.click("Spoiled fish")
  expect tab.is_visible("No fish has spoiled.")
  tab.click("Deals")
  expect tab.is_visible("Nothing has been traded yet.")
  tab.click("Money")
  expect tab.texts(css(".summary")) == ["The town began with 4302 coins, and has 4302 now."]
}

test "shortages are counted, explained, and marked on their nights" {
  tab = open_shuttle()
  tab.type("Time", "48")

  // The town needs 34 a night, and lacks 26 on each of the third and fourth.
  expect tab.texts(css(".summary"))
    == ["Households went without 52 of the 136 things that they needed."]
  expect rows(tab).size == 20
  expect rows(tab)[0] == "Woodyard | Fish | 4 | 2 | No canoe has called to sell it"
  expect tab.count(css(".nights-school .mark")) == 4
  expect tab.count(css(".nights-school .flour")) == 0
  expect tab.count(css(`.nights-school .firewood[x="25"][y="6"]`)) == 1
}

test "wasted journeys are counted, explained, and drawn at their hours" {
  tab = open_shuttle()
  tab.click("Wasted journeys")
  tab.type("Time", "25")

  // The school's shelf is full at each day's second call, so on day 3 she reaches the mill with 4.
  expect tab.has_text(css(".summary"), "3 of 8 journeys brought no trade")
  expect rows(tab) == [
    "Afi | School | 2 | 4 | 6 | The household had enough",
    "Afi | Maize Mill | 1 | 4 | 3 | She had all that she was told to buy",
  ]
  expect tab.count(css(".journey")) == 8 and tab.count(css(".wasted")) == 3
  expect tab.count(css(`.wasted[x="7"][width="2.5"]`)) == 1
}

test "a canoe with no offers wastes every journey, to a house and to the market alike" {
  tab = open_plan(plan_with([canoe_with([:home(:school), :market], [])]))
  tab.click("Skip to the end")
  tab.click("Wasted journeys")
  expect tab.texts(css(".summary"))
    == ["58 of 58 journeys brought no trade, either on the way or at the stop."]
  expect rows(tab) == [
    "Afi | Floating Market | 29 | 29 | 264 | She met no other canoe",
    "Afi | School | 29 | 29 | 87 | She has no offer that suits them",
  ]
}

test "the money page follows each purse, and each kind of purse" {
  tab = open_shuttle()
  tab.click("Money")
  tab.click("Skip to the end")

  // In all, Afi buys 66 at 5 and sells 62 at 7.
  expect tab.texts(css(".summary"))
    == ["The town began with 4170 coins, and has 4170 now. Maize Mill has gained the most."]
  expect rows(tab)[..2]
    == ["Maize Mill | 120 | 330 | 0 | 450 | +330", "Afi | 100 | 434 | 330 | 204 | +104"]
  expect rows(tab).last() == "School | 1200 | 0 | 434 | 766 | −434"
  expect tab.texts(css(".key b")) == ["2916", "240", "240", "570", "204"]

  // The school's loss is the largest change, so its bar fills its half of the track.
  expect (tab.attribute(css(".loss .bar"), "style") else "").contains("width: 50%")

  // The chart is 170 high, and the lowest band falls from 3,350 of the 4,170 coins to 2,916.
  lowest = tab.attribute(css(".band.buyers"), "points") else ""
  expect lowest.starts_with("0,170 0,33.4 ") and lowest.ends_with(" 360,51.1 360,170")
  expect (tab.attribute(css(".band.canoes"), "points") else "").ends_with(" 360,0.0 360,170")
}

test "spoiled fish is put down to whoever held it" {
  tab = open_shuttle()
  tab.click("Spoiled fish")
  tab.type("Time", "48")

  // Each fishing house has eaten four of its first catch.
  expect tab.has_text(css(".summary"), "9 fish reached 4 days old")
  expect rows(tab)
    == ["Reed End | 5 | No canoe bought it in time", "Far Pens | 4 | No canoe bought it in time"]
}

test "in the starter's month, fish spoil at a house that catches them and at one that buys them" {
  tab = open_tab("/")
  tab.click("Skip to the end")
  tab.click("Spoiled fish")
  expect rows(tab) == [
    "Far Pens | 81 | No canoe bought it in time",
    "School | 39 | It was already old when they bought it",
  ]
}

test "fish that a canoe starts with and never sells spoil as the fourth day ends" {
  tab = open_plan(plan_with([canoe_with([:market], [(:fish, holding(8))])]))
  tab.click("Spoiled fish")
  tab.type("Time", "47")
  expect rows(tab).is_empty() and tab.is_visible("No fish has spoiled.")
  tab.type("Time", "48")
  expect rows(tab) == [
    "Afi | 8 | She couldn’t sell it in time",
    "Reed End | 5 | No canoe bought it in time",
    "Far Pens | 4 | No canoe bought it in time",
  ]
}

test "the deals are listed, newest first" {
  tab = open_shuttle()
  tab.click("Deals")
  tab.type("Time", "16")
  expect rows(tab) == [
    "Day 2, 09:00 | Afi | School | Flour | 2 | 1 | 7",
    "Day 2, 06:00 | Maize Mill | Afi | Flour | 2 | 0 | 5",
    "Day 1, 12:00 | Maize Mill | Afi | Flour | 2 | 0 | 5",
    "Day 1, 09:00 | Afi | School | Flour | 4 | 0 | 7",
    "Day 1, 06:00 | Maize Mill | Afi | Flour | 4 | 0 | 5",
  ]
}
