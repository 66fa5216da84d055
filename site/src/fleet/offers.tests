import test_tabs { BrowserTab, css, open_tab, role, wait }
import ../helpers { enter }
import ../rules/month { Month }
import ../rules/records { Party }
import ../rules/samples { Kind, sample_plan }
import ../rules/starter { starter_plan }

with test_tabs

// In the first hour, Afi sells two flour at 9 to Reed End, and buys eight fish at 4.
fn after_first_call() -> BrowserTab {
  tab = open_tab("/")
  tab.type("Time", "1")
  expect coins(tab) == "66 coins"
  tab
}

fn coins(tab: BrowserTab) -> Text { tab.texts(css(".fleet .coins"))[0] }

test "each price, limit and switch changes the month at once" {
  tab = after_first_call()
  enter(tab, "Buying price of fish", "5")
  expect coins(tab) == "58 coins"
  enter(tab, "Most fish aboard", "3")
  expect coins(tab) == "83 coins"
  enter(tab, "Selling price of flour", "10")
  expect coins(tab) == "85 coins"
  tab.click("Sell flour")
  expect coins(tab) == "65 coins" and tab.is_disabled("Selling price of flour")
  tab.click("Buy fish")
  expect coins(tab) == "80 coins"
}

test "a price that's out of range or isn't whole changes nothing" {
  tab = after_first_call()
  enter(tab, "Buying price of fish", each("0", "21", "-4", "4.5", ""))
  expect coins(tab) == "66 coins"
}

test "a price that's half typed goes to its own canoe, and not to the next one chosen" {
  tab = after_first_call()
  tab.type("Buying price of fish", "5")
  tab.click("Sika")
  expect tab.value("Buying price of fish") == "6"
  tab.click("Afi")
  expect tab.value("Buying price of fish") == "5"
}

test "without its markdown, day-old fish is too dear for the school" {
  tab = open_tab("/")
  tab.click("Sika")
  tab.type("Time", "16")
  expect tab.texts(css(".house-school .stock"))[0] == "4"
  tab.click("then 6, 5, 3 as it ages")
  expect tab.texts(css(".house-school .stock"))[0] == "2"
}

test "an order that looks like a slip gets a caution" {
  tab = open_tab("/")
  expect tab.count(css(".caution")) == 0
  tab.click("Sell firewood")
  expect tab.texts(css(".caution")) == ["She’ll have none to sell."]
  tab.click("Buy firewood")
  enter(tab, "Buying price of firewood", "6")
  expect tab.texts(css(".caution")) == ["She asks no more than she’ll pay."]
  tab.click("Sell firewood")
  expect tab.texts(css(".caution")) == ["She’ll carry it, but never sell it."]
  enter(tab, "Buying price of firewood", "2")
  expect tab.texts(css(".caution")) == ["That’s less than its makers ask."]
}

// What a trader took in for a good, less what she paid for it.
fn takings(month: Month, trader: Party, good: Good) -> Int {
  deals = month.deals.filter(deal => deal.good == good)
  deals.filter(it => it.seller == trader).sum(it => it.total())
    - deals.filter(it => it.buyer == trader).sum(it => it.total())
}

test "a trader who gains by splitting the difference isn't told that she makes nothing" {
  // Sika buys flour at 5 and asks 5, but Afi offers 8 and so pays her 6.
  var relay = starter_plan(:calm)
  order = Order { buys: true, buy_price: 5, up_to: 10, sells: true, sell_price: 5 }
  relay.canoes[1].set_order(:flour, order)
  expect takings(Month(relay), :canoe(:sika), :flour) > 0
  expect not (caution(order, :flour) else "").contains("makes nothing")
}

test "whatever a caution says comes true in the month that follows" {
  month = Month(sample_plan(each(Kind.all), each(0..8), :calm))
  for paddler in month.plan.crew() {
    for good in Good.all {
      (order, trader) = (month.plan.canoe(paddler).order(good), Party.canoe(paddler))
      has_sold = month.deals.any(deal => deal.seller == trader and deal.good == good)
      match caution(order, good) else continue {
        "That’s less than its makers ask." => expect order.buy_price < [4, 3, 5][Int(good)]
        "She’ll carry it, but never sell it." | "She’ll have none to sell." => expect not has_sold
        "She asks no more than she’ll pay." => expect order.sell_price <= order.buy_price
        else => panic("say here what this caution promises")
      }
    }
  }
}

test "starting cargo costs coins, and stops at what the hold takes" {
  tab = open_tab("/")
  enter(tab, "Starting fish", "15")
  expect tab.value("Starting fish") == "12"
  expect tab.texts(css(".fleet .purse")) == ["leaves 32 of her 100 coins"]
  expect tab.texts(css(".load")) == ["16 of 16"] and tab.count(css(".stowed")) == 16
}

test "the hold shows the age of each fish" {
  tab = open_tab("/")
  tab.click("Sika")
  tab.type("Time", "12")
  expect tab.texts(css(".stowed b")) == ["1", "1", "1", "1"]
}

test "a click that follows a typed price lands, even if the price brings a caution" {
  tab = open_tab("/")

  // This moves the test to Chromium, where things have places.
  _ = tab.bounding_box("Sell flour")
  tab.type("Buying price of fish", "3")
  tab.click("Sell flour")
  expect tab.is_visible("That’s less than its makers ask.") and not tab.is_checked("Sell flour")
}

test "the keyboard can find out how old the flour aboard is" {
  tab = open_tab("/")
  tab.type("Time", "12")
  tab.focus("Starting flour")
  tab.press("tab")
  wait(1s)
  expect tab.texts(role(:tooltip)).any(tip => tip.contains("flour, 1 day old"))
}
