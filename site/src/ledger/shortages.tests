import test_tabs { BrowserTab, css, open_tab }
import ../helpers { open_plan, rows }
import ../rules/month { Month }
import ../rules/plan { Plan }
import ../rules/test_plans { carrying, plan_with, round }

with test_tabs

const spoiled = "Their fish spoiled before it was eaten"
const far_apart = "Calls are too far apart"

fn school_rows(tab: BrowserTab, good: Str) -> List<Text> {
  rows(tab).filter(row => row.starts_with("School | {good}"))
}

// Each night that the school lacks fish, counting from 1, and why.
fn school_nights(fleet: Plan) -> List<(Int, Str)> {
  lacked = Month(fleet).shortages.filter(it => it.home == :school and it.good == :fish)
  lacked.map(it => (it.day + 1, it.cause.label))
}

test "in Hyacinth's starter plan, the school's fish spoil, and the figures are as they were" {
  tab = open_tab("/")
  tab.click("Hyacinth")
  tab.click("Skip to the end")
  expect tab.texts(css(".figure")) == ["48%", "157", "7%", "230 coins", "57 coins"]
  expect school_rows(tab, "Fish") == ["School | Fish | 24 | 12 | {spoiled}"]
  expect school_rows(tab, "Flour") == ["School | Flour | 18 | 9 | The canoe had run out"]
}

test "calls that are never more than two nights apart aren't blamed" {
  fleet = plan_with([round([:reed_end, :far_pens, :school], [(:fish, carrying(4, 7))])])
  expect school_nights(fleet).map(night => night.1) == List.filled(9, spoiled)
  tab = open_plan(fleet)
  tab.click("Skip to the end")
  expect school_rows(tab, "Fish") == ["School | Fish | 17 | 9 | {spoiled}"]
}

test "spoiled fish are blamed for the second night after a call, and the calls for the third" {
  afi = round(
    [:reed_end, :far_pens, :mill, :mangrove, :school],
    [(:fish, carrying(4, 7, up_to: 16))],
  )
  fleet = plan_with([afi])
  nights = school_nights(fleet)
  expect nights[..2] == [(6, spoiled), (7, far_apart)]
  expect [far_apart, spoiled, "The canoe had run out"].map(why => nights.count(it => it.1 == why))
    == [5, 4, 3]

  tab = open_plan(fleet)
  tab.type("Time", "72")
  expect school_rows(tab, "Fish") == ["School | Fish | 2 | 1 | {spoiled}"]
  tab.click("Skip to the end")
  expect school_rows(tab, "Fish") == ["School | Fish | 22 | 12 | {far_apart}"]
}
