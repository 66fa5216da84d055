import test_tabs { BrowserTab, css, open_tab }
import ../helpers { open_plan, open_shuttle, rows }
import ../rules/goals { low_water_winner }
import ../rules/test_plans { fish_for_canoes, flour_kept_back, school_run }

with test_tabs

fn summaries(tab: BrowserTab) -> List<Text> { tab.texts(css(".summary")) }

test "each pair of the starter's canoes is listed, with a row for each offer that's matched" {
  tab = open_tab("/")
  tab.click("Meetings")
  expect summaries(tab) == [
    "Afi and Sika have never met.",
    "Afi and Bayi have never met.",
    "Sika and Bayi have never met.",
  ]
  expect rows(tab).is_empty()

  tab.click("Skip to the end")
  expect summaries(tab) == [
    "Afi and Sika met 59 times, 30 with a deal.",
    "Afi and Bayi met 17 times, 0 with a deal.",
    "Sika and Bayi met 21 times, 0 with a deal.",
  ]
  expect rows(tab) == [
    "Afi | Sika | Fish | 116 | 508 | 29 | The buyer had all that she was told to buy",
    "Sika | Afi | Fish | 0 | 0 | 59 | It went the other way",
    "Afi | Sika | Flour | 0 | 0 | 59 | It went the other way",
    "Sika | Afi | Flour | 62 | 434 | 29 | The buyer had all that she was told to buy",
  ]
  expect tab.count(css(".pair .note")) == 2
}

test "the rows follow the switch, and her price and what she keeps come back with it" {
  tab = open_plan(flour_kept_back([:market]))
  tab.click("Skip to the end")
  tab.click("Meetings")
  kept_back: List<Text> = ["Afi | Sika | Flour | 5 | 25 | 29 | The seller was keeping it back"]
  expect summaries(tab) == ["Afi and Sika met 30 times, 1 with a deal."] and rows(tab) == kept_back
  tab.click("Other offers to canoes for flour")
  expect rows(tab) == ["Afi | Sika | Flour | 0 | 0 | 30 | The prices didn't meet"]
  tab.click("Other offers to canoes for flour")
  expect rows(tab) == kept_back
  expect tab.value("Selling price of flour to canoes") == "5"
  expect tab.value("Keeping flour from canoes") == "3"
}

test "the tab runs up to the moment on show, and gives no reason while there's been no miss" {
  tab = open_plan(fish_for_canoes())
  tab.click("Meetings")
  tab.type("Time", "1")
  expect summaries(tab) == ["Afi and Sika met 1 time, 1 with a deal."]
  expect rows(tab) == ["Afi | Sika | Fish | 2 | 10 | 0 | "]
  tab.type("Time", "24")
  expect summaries(tab) == ["Afi and Sika met 4 times, 3 with a deal."]
  expect rows(tab) == ["Afi | Sika | Fish | 14 | 64 | 1 | The seller was keeping it back"]
}

test "a canoe that's out alone has nobody to meet" {
  tab = open_shuttle()
  tab.click("Meetings")
  expect summaries(tab) == ["It takes two canoes to meet, and fewer are out."]
}

test "on a phone, a row says in words who sold to whom, with the same facts" {
  tab = open_plan(school_run(:fresh))
  tab.click("Meetings")
  tab.type("Time", "48")
  expect summaries(tab) == ["Afi and Sika met 8 times, 1 with a deal."]
  expect rows(tab) == ["Afi | Sika | Fish | 2 | 10 | 7 | The fish were too old for the buyer"]
  tab.resize(360, 740)
  sold = "Afi sold 2 fish to Sika for 10 coins."
  expect tab.texts(css("tbody p"))
    == [sold, "7 meetings with no sale. Usual reason: The fish were too old for the buyer."]
  tab.type("Time", "1")
  expect tab.texts(css("tbody tr")) == [sold]
}

test "on a phone, held either way, no row takes more than four lines" {
  tab = open_plan(low_water_winner())
  tab.resize(each(320, 360, 667, 768, 769), 740)
  tab.click("Skip to the end")
  tab.click("Meetings")
  (boxes, line, padding) = (tab.bounding_boxes(css("tbody tr")), 21.0, 32.0)
  expect boxes.size == 18 and boxes.all(box => box.height <= 4.0 * line + padding)
}
