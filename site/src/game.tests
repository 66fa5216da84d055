import test_tabs { css, open_tab, wait }
import ./helpers { age_shown, enter, fish_price, open_plan, pick, stored_text }
import ./rules/goals { low_water_winner }
import ./rules/test_plans { school_run }

with test_tabs

test "each season keeps a plan of its own, through a reload" {
  tab = open_tab("/")
  enter(tab, "Buying price of fish", "5")
  tab.type("Time", "100")
  tab.click("Hyacinth")
  expect fish_price(tab) == "4" and tab.is_visible("Day 1, 06:00") and tab.is_disabled("Undo")
  enter(tab, "Buying price of fish", "6")
  tab.reload()
  expect fish_price(tab) == "6" and tab.count(css(".hyacinth")) == 5
  tab.click("Calm water")
  expect fish_price(tab) == "5" and tab.count(css(".hyacinth")) == 0
}

test "choosing the season that's already chosen loses nothing" {
  tab = open_tab("/")
  enter(tab, "Buying price of fish", "5")
  tab.type("Time", "12")
  tab.click("Calm water")
  expect tab.is_visible("Day 2, 06:00") and not tab.is_disabled("Undo")
}

test "a copied canoe has the same round and offers, and is then changed by itself" {
  tab = open_tab("/")
  tab.click("Yabo")
  pick(tab, "Copy a canoe", "Sika’s round and offers")
  expect tab.texts(css(".stops .place")) == ["Floating Market", "School", "Maize Mill"]
  expect fish_price(tab) == "6"
  enter(tab, "Buying price of fish", "9")
  tab.click("Sika")
  expect fish_price(tab) == "6"
}

test "a copied canoe has the same offers to canoes, and one Undo takes them back" {
  tab = open_plan(low_water_winner())
  before = stored_text(tab)
  tab.click("Dansi")
  expect tab.count(css(".caution")) == 0 and not tab.is_checked("Sell flour to canoes")
  pick(tab, "Copy a canoe", "Afi’s round and offers")
  expect tab.is_checked("Sell flour to canoes") and tab.value("Keeping flour from canoes") == "2"
  tab.click("Undo")
  expect stored_text(tab) == before
}

test "a copied canoe has the same oldest fish that she'll buy, and one Undo takes it back" {
  tab = open_plan(school_run(:fresh))
  before = stored_text(tab)
  tab.click("Bayi")
  pick(tab, "Copy a canoe", "Sika’s round and offers")
  expect age_shown(tab) == "Fresh only"
  tab.click("Undo")
  expect stored_text(tab) == before
}

test "a plan can be changed while its month plays, even to send a canoe ashore" {
  tab = open_tab("/")
  tab.click("Play")
  wait(700ms)
  for stop in ["Reed End", "Guesthouse", "Floating Market"] { tab.click("Afi calls at {stop}") }

  wait(1s)
  expect tab.count(css(".canoe")) == 2 and tab.is_visible("Pause")
}
