import test_tabs { BrowserTab, css, open_tab, role, wait }
import ../helpers { age_limit, age_shown, choose_age, enter, open_plan, stored_text }
import ../rules/month { Month }
import ../rules/records { Party }
import ../rules/samples { Kind, sample_plan }
import ../rules/starter { starter_plan }
import ../rules/test_plans {
  also_buying, also_selling, buying, carrying, fish_for_canoes, flour_kept_back, holding,
  school_run, selling,
}

with test_tabs

// In the first hour, Afi sells two flour at 9 to Reed End, and buys eight fish at 4.
fn after_first_call() -> BrowserTab {
  tab = open_tab("/")
  tab.type("Time", "1")
  expect coins(tab) == "66 coins"
  tab
}

fn coins(tab: BrowserTab) -> Text { tab.texts(css(".fleet .coins"))[0] }

test "each price, limit and switch changes the month at once" {
  tab = after_first_call()
  enter(tab, "Buying price of fish", "5")
  expect coins(tab) == "58 coins"
  enter(tab, "Most fish aboard", "3")
  expect coins(tab) == "83 coins"
  enter(tab, "Selling price of flour", "10")
  expect coins(tab) == "85 coins"
  tab.click("Sell flour")
  expect coins(tab) == "65 coins" and tab.is_disabled("Selling price of flour")
  tab.click("Buy fish")
  expect coins(tab) == "80 coins"
}

test "a price that's out of range or isn't whole changes nothing" {
  tab = after_first_call()
  enter(tab, "Buying price of fish", each("0", "21", "-4", "4.5", ""))
  expect coins(tab) == "66 coins"
}

test "a price that's half typed goes to its own canoe, and not to the next one chosen" {
  tab = after_first_call()
  tab.type("Buying price of fish", "5")
  tab.click("Sika")
  expect tab.value("Buying price of fish") == "6"
  tab.click("Afi")
  expect tab.value("Buying price of fish") == "5"
}

test "without its markdown, day-old fish is too dear for the school" {
  tab = open_tab("/")
  tab.click("Sika")
  tab.type("Time", "16")
  expect tab.texts(css(".house-school .stock"))[0] == "4"
  tab.click("then 6, 5, 3 as it ages")
  expect tab.texts(css(".house-school .stock"))[0] == "2"
}

test "an order that looks like a slip gets a caution" {
  tab = open_tab("/")
  expect tab.count(css(".caution")) == 0
  tab.click("Sell firewood")
  expect tab.texts(css(".caution")) == ["She’ll have none to sell."]
  tab.click("Buy firewood")
  enter(tab, "Buying price of firewood", "6")
  expect tab.texts(css(".caution")) == ["She asks no more than she’ll pay."]
  tab.click("Sell firewood")
  expect tab.texts(css(".caution")) == ["She’ll carry it, but never sell it."]
  enter(tab, "Buying price of firewood", "2")
  expect tab.texts(css(".caution")) == ["That’s less than its makers ask."]
}

// What a trader took in for a good, less what she paid for it.
fn takings(month: Month, trader: Party, good: Good) -> Int {
  deals = month.deals.filter(deal => deal.good == good)
  deals.filter(it => it.seller == trader).sum(it => it.total())
    - deals.filter(it => it.buyer == trader).sum(it => it.total())
}

test "a trader who gains by splitting the difference isn't told that she makes nothing" {
  // Sika buys flour at 5 and asks 5, but Afi offers 8 and so pays her 6.
  var relay = starter_plan(:calm)
  order = carrying(5, 5, up_to: 10)
  relay.canoes[1].set_order(:flour, order)
  expect takings(Month(relay), :canoe(:sika), :flour) > 0
  expect not (caution(order, :flour) else "").contains("makes nothing")
}

test "whatever a caution says comes true in the month that follows" {
  month = Month(sample_plan(each(Kind.all), each(0..8), :calm))
  for paddler in month.plan.crew() {
    for good in Good.all {
      (order, trader) = (month.plan.canoe(paddler).order(good), Party.canoe(paddler))
      has_sold = month.deals.any(deal => deal.seller == trader and deal.good == good)
      match caution(order, good) else continue {
        "That’s less than its makers ask." =>
          expect order.offers.value.buy_price < [4, 3, 5][Int(good)]
        "She’ll carry it, but never sell it." | "She’ll have none to sell." => expect not has_sold
        "She asks no more than she’ll pay." => {
          canoe = month.plan.canoe(paddler)
          asks = Facing.all.filter_map(facing => canoe.ask(good, facing)?.price)
          bids = Facing.all.filter_map(facing => canoe.bid(good, facing)?.price)
          expect asks.size > 0 and asks.all(ask => bids.any(bid => ask <= bid))
        }
        else => panic("say here what this caution promises")
      }
    }
  }
}

test "starting cargo costs coins, and stops at what the hold takes" {
  tab = open_tab("/")
  enter(tab, "Starting fish", "15")
  expect tab.value("Starting fish") == "12"
  expect tab.texts(css(".fleet .purse")) == ["leaves 32 of her 100 coins"]
  expect tab.texts(css(".load")) == ["16 of 16"] and tab.count(css(".stowed")) == 16
}

test "the hold shows the age of each fish" {
  tab = open_tab("/")
  tab.click("Sika")
  tab.type("Time", "12")
  expect tab.texts(css(".stowed b")) == ["1", "1", "1", "1"]
}

test "a click that follows a typed price lands, even if the price brings a caution" {
  tab = open_tab("/")

  // This moves the test to Chromium, where things have places.
  _ = tab.bounding_box("Sell flour")
  tab.type("Buying price of fish", "3")
  tab.click("Sell flour")
  expect tab.is_visible("That’s less than its makers ask.") and not tab.is_checked("Sell flour")
}

test "the keyboard can find out how old the flour aboard is" {
  tab = open_tab("/")
  tab.type("Time", "12")
  tab.focus("Starting flour")
  tab.press("tab")
  wait(1s)
  expect tab.texts(role(:tooltip)).any(tip => tip.contains("flour, 1 day old"))
}

const flour_switch = "Other offers to canoes for flour"

// Her ticks and numbers for canoes, in the order that they're shown.
fn flour_for_canoes(tab: BrowserTab) -> (Bool, Text, Text, Bool, Text, Text) {
  (
    tab.is_checked("Buy flour from canoes"),
    tab.value("Buying price of flour from canoes"),
    tab.value("Most flour aboard when buying from canoes"),
    tab.is_checked("Sell flour to canoes"),
    tab.value("Selling price of flour to canoes"),
    tab.value("Keeping flour from canoes"),
  )
}

test "offers to canoes match her others until they're first switched on, and are then remembered" {
  tab = open_tab("/")
  expect tab.count(css(".to-canoes")) == 0
  enter(tab, "Selling price of flour", "11")
  tab.click(flour_switch)
  expect flour_for_canoes(tab) == (true, "8", "4", true, "11", "0")
  enter(tab, "Selling price of flour to canoes", "5")
  enter(tab, "Keeping flour from canoes", "3")
  expect tab.value("Selling price of flour") == "11"

  tab.click(flour_switch)
  expect tab.count(css(".to-canoes")) == 0
  enter(tab, "Buying price of flour", "6")
  tab.reload()
  tab.click(flour_switch)
  expect flour_for_canoes(tab) == (true, "8", "4", true, "5", "3")
}

test "each price, limit and tick for canoes changes the month at once" {
  // Afi's cargo leaves her 60 coins, and she sells Sika 5 flour at 5.
  tab = open_plan(flour_kept_back([:market]))
  tab.type("Time", "1")
  expect coins(tab) == "85 coins"
  enter(tab, "Keeping flour from canoes", "4")
  expect coins(tab) == "80 coins"
  enter(tab, "Selling price of flour to canoes", "6")
  expect coins(tab) == "84 coins"
  tab.click("Sell flour to canoes")
  expect coins(tab) == "60 coins" and tab.is_disabled("Keeping flour from canoes")
  tab.click("Undo")

  tab.click("Sika")
  tab.click(flour_switch)
  expect coins(tab) == "76 coins"
  enter(tab, "Buying price of flour from canoes", "10")
  expect coins(tab) == "68 coins"
  enter(tab, "Most flour aboard when buying from canoes", "1")
  expect coins(tab) == "92 coins"
  tab.click("Buy flour from canoes")
  expect coins(tab) == "100 coins"
}

test "a number for canoes that's out of range changes nothing" {
  (field, text) = each(
    ("Keeping flour from canoes", "17"),
    ("Keeping flour from canoes", "-1"),
    ("Keeping flour from canoes", ""),
    ("Selling price of flour to canoes", "0"),
    ("Selling price of flour to canoes", "21"),
  )
  tab = open_plan(flour_kept_back([:market]))
  before = stored_text(tab)
  enter(tab, field, text)
  expect stored_text(tab) == before
}

test "one who sells fish only to canoes isn't cautioned, and still chooses whether to mark it down" {
  tab = open_plan(fish_for_canoes())
  expect tab.count(css(".caution")) == 0

  // On Day 2, Sika takes 6 day-old fish at 4, but none at 5.
  tab.type("Time", "20")
  marked_down = coins(tab)
  tab.click("then 4, 3, 2 as it ages (to canoes)")
  expect (marked_down, coins(tab)) == ("94 coins", "70 coins")
  tab.click("Sell fish")
  expect not tab.is_checked("then 16, 12, 8 as it ages")
}

test "the cautions count the offers to canoes while they're on, and only then" {
  idle = holding(0)
  (never_sells, has_none) = ("She’ll carry it, but never sell it.", "She’ll have none to sell.")
  no_margin = "She asks no more than she’ll pay."
  cases: List<(Order, Str, Str)> = [
    (also_selling(buying(5), 6, 0), "", never_sells),
    (also_buying(selling(9), 3, 4), "", has_none),
    (also_buying(idle, 5, 4), never_sells, ""),
    (also_selling(idle, 5, 4), has_none, ""),
    (also_selling(carrying(6, 6), 7, 0), "", no_margin),
    (also_selling(buying(6), 6, 0), no_margin, never_sells),
    (also_buying(carrying(5, 8), 8, 4), no_margin, ""),
  ]

  for (order, while_on, while_off) in cases {
    var off = copy order
    off.switch_other_offers(false)
    expect (caution(order, :flour) else "", caution(off, :flour) else "") == (while_on, while_off)
  }
}

test "the oldest fish that she'll buy starts at any age, and each choice changes the month at once" {
  tab = open_plan(school_run(:any_age))
  tab.click("Skip to the end")
  tab.click("Sika")
  expect age_shown(tab) == "Any age"
  tab.click(age_limit)
  expect tab.texts(role(:option)) == ["Any age", "2 days old", "1 day old", "Fresh only"]
  tab.press("escape")
  for (age, afis_coins) in [
    ("2 days old", 92), ("1 day old", 86), ("Fresh only", 78), ("Any age", 96),
  ] {
    choose_age(tab, age)
    expect age_shown(tab) == age
    tab.click("Afi")
    expect coins(tab) == "{afis_coins} coins"
    tab.click("Sika")
  }
}

test "the choice is in sight while she has an offer to buy fish, and is remembered while she has none" {
  tab = open_tab("/")
  choose_age(tab, "Fresh only")
  steps: List<(Str, Text?)> = [
    ("Buy fish", none),
    ("Other offers to canoes for fish", none),
    ("Buy fish from canoes", "Fresh only"),
    ("Other offers to canoes for fish", none),
    ("Buy fish", "Fresh only"),
    ("Other offers to canoes for fish", "Fresh only"),
    ("Buy fish from canoes", "Fresh only"),
  ]

  for (control, shown) in steps {
    tab.click(control)
    tab.reload()
    expect age_shown(tab) == shown
  }
}
