import test_tabs { BrowserTab, css, open_tab, wait }
import ./helpers { enter }

with test_tabs

fn price(tab: BrowserTab) -> Text { tab.value("Buying price of fish") }

test "each season keeps a plan of its own, through a reload" {
  tab = open_tab("/")
  enter(tab, "Buying price of fish", "5")
  tab.type("Time", "100")
  tab.click("Hyacinth")
  expect price(tab) == "4" and tab.is_visible("Day 1, 06:00") and tab.is_disabled("Undo")
  enter(tab, "Buying price of fish", "6")
  tab.reload()
  expect price(tab) == "6" and tab.count(css(".hyacinth")) == 5
  tab.click("Calm water")
  expect price(tab) == "5" and tab.count(css(".hyacinth")) == 0
}

test "choosing the season that's already chosen loses nothing" {
  tab = open_tab("/")
  enter(tab, "Buying price of fish", "5")
  tab.type("Time", "12")
  tab.click("Calm water")
  expect tab.is_visible("Day 2, 06:00") and not tab.is_disabled("Undo")
}

test "Undo and Redo go a change at a time, and show the canoe that changed" {
  tab = open_tab("/")
  enter(tab, "Buying price of fish", "5")
  tab.click("Sika")
  enter(tab, "Buying price of fish", "7")
  tab.click("Undo")
  expect price(tab) == "6" and tab.is_visible("Sika’s round")
  tab.click("Undo")
  expect price(tab) == "4" and tab.is_visible("Afi’s round") and tab.is_disabled("Undo")
  tab.click("Redo")
  expect price(tab) == "5"
  tab.click("Sell fish")
  expect tab.is_disabled("Redo")
}

test "starting over can be undone" {
  tab = open_tab("/")
  expect tab.is_disabled("Start over")
  enter(tab, "Buying price of fish", "5")
  tab.click("Start over")
  expect price(tab) == "4"
  tab.click("Undo")
  expect price(tab) == "5"
}

test "starting over can still be undone after a look at another season" {
  tab = open_tab("/")
  enter(tab, "Buying price of fish", "5")
  tab.click("Start over")
  looker = if each(false, true) { open_tab("/") } else { tab }
  for season in ["Hyacinth", "Calm water"] {
    looker.click(season)
    wait(1s)
  }

  expect not tab.is_disabled("Undo")
  tab.click("Undo")
  expect price(tab) == "5"
}

test "a copied canoe has the same round and offers, and is then changed by itself" {
  tab = open_tab("/")
  tab.click("Yabo")
  tab.type("Copy a canoe", "Sika’s round and offers")
  expect tab.texts(css(".stops .place")) == ["Floating Market", "School", "Maize Mill"]
  expect price(tab) == "6"
  enter(tab, "Buying price of fish", "9")
  tab.click("Sika")
  expect price(tab) == "6"
}

test "two tabs share a plan, and neither can undo the other's work" {
  first = open_tab("/")
  second = open_tab("/")
  enter(first, "Buying price of fish", "5")
  wait(1s)
  enter(second, "Selling price of fish", "8")
  wait(1s)
  for tab in [first, second] {
    expect (price(tab), tab.value("Selling price of fish")) == ("5", "8")
  }

  expect first.is_disabled("Undo")
}

test "a plan can be changed while its month plays, even to send a canoe ashore" {
  tab = open_tab("/")
  tab.click("Play")
  wait(700ms)
  for stop in ["Reed End", "Guesthouse", "Floating Market"] { tab.click("Afi calls at {stop}") }

  wait(1s)
  expect tab.count(css(".canoe")) == 2 and tab.is_visible("Pause")
}

test "saved text that can't be read gives the starter plan" {
  tab = open_tab("/")
  tab.store(:local, "market-rounds", `{"plans": [{"canoes": []}]}`)
  tab.reload()
  expect price(tab) == "4"
}
