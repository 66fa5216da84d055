import test_tabs { BrowserTab, css, open_tab }
import ../helpers { rows }
import ../rules/month { Month }
import ../rules/starter { starter_plan }

with test_tabs

// The deals of the starter plan's whole month.
fn open_deals() -> BrowserTab {
  tab = open_tab("/")
  tab.click("Skip to the end")
  tab.click("Deals")
  tab
}

fn times_found(tab: BrowserTab, search: Str) -> List<Text> {
  tab.type("Search", search)
  tab.texts(css("tbody tr > :first-child"))
}

test "Day 30 finds that day's deals, and Day 3 finds none of them" {
  tab = open_deals()
  for day in ["Day 30", "Day 3"] {
    times = times_found(tab, day)
    expect times.size > 0 and times.all(time => time.starts_with("{day}, "))
  }
}

test "each day's search finds all of that day's deals, and no others" {
  set_time_limit(2m)
  tab = open_deals()
  newest_first = Month(starter_plan(:calm)).deals.reversed()
  for day in 0..=31 {
    expected = newest_first.filter(deal => deal.hour / 12 + 1 == day).map(deal => {
      time = "Day {day}, {(6 + deal.hour % 12).zero_pad(2)}:00"
      "{time} | {deal.seller.label()} | {deal.buyer.label()} | {deal.good.label} | {deal.count} | {deal.age} | {deal.price}"
    })

    tab.type("Search", "Day {day}")
    expect rows(tab) == expected
  }
}

test "a day is found however it's typed, and other words narrow it down" {
  tab = open_deals()
  whole_day = times_found(tab, "Day 3")
  for search in ["day 3", " DAY  3 ", "day3", "Day 03", "Day 3,"] {
    expect times_found(tab, search) == whole_day
  }

  for search in ["Day 1, 15:00 fish", "fish Day 1 Sika"] {
    tab.type("Search", search)
    expect rows(tab) == ["Day 1, 15:00 | Afi | Sika | Fish | 4 | 0 | 6"]
  }
}

test "a whole time finds just that hour, with or without its leading zero" {
  tab = open_deals()
  for search in ["Day 3 6:00", "Day 3 06:00"] {
    tab.type("Search", search)
    expect rows(tab) == ["Day 3, 06:00 | Bayi | Old Quarter | Firewood | 1 | 2 | 7"]
  }

  expect times_found(tab, "Day 3 16:00") == List.filled(3, "Day 3, 16:00")
  expect times_found(tab, "Day 3 9:00 flour") == ["Day 3, 09:00"]
  expect times_found(tab, "Day 3 4:00").is_empty()
  expect times_found(tab, "Day 3").size == 15
}

test "half a time matches in part, and a whole one needs a day and no other time" {
  tab = open_deals()
  at_four: List<Text> = List.filled(3, "Day 3, 16:00")
  expect times_found(tab, "Day 3 6") == at_four + ["Day 3, 06:00"]
  expect times_found(tab, "Day 3 16") == at_four
  expect times_found(tab, "Day 3 6:00 Bayi") == ["Day 3, 06:00"]
  for search in ["6:00", "Day 3 6:00 16:00"] { expect times_found(tab, search).is_empty() }
}

test "each hour's search finds all of that hour's deals, and no others" {
  set_time_limit(2m)
  tab = open_deals()
  day = each(1, 3, 16)
  deals = Month(starter_plan(:calm)).deals.filter(deal => deal.hour / 12 + 1 == day)
  for hour in 0..24 {
    padded = "Day {day}, {hour.zero_pad(2)}:00"
    expected = List.filled(deals.count(deal => 6 + deal.hour % 12 == hour), padded)
    for search in [padded, "{hour}:00 day {day}"] { expect times_found(tab, search) == expected }
  }
}

test "a search leaves every seller in the filter, with a count of the deals that it finds" {
  tab = open_deals()
  tab.type("Search", "Day 3 6 Bayi")
  tab.click("Filter by Seller")
  expect tab.texts(css(`[role="group"][aria-label="Filter by Seller"] label`))
    == ["Afi 0", "Bayi 2", "Maize Mill 0", "Reed End 0", "Sika 0", "Woodyard 0"]
}

test "a search that names no day looks only at the names and goods" {
  tab = open_deals()

  // Dansi is ashore, so there's no "Da" but in "Day".
  for search in ["Da", "30", "Day 99999999999999999999"] {
    expect times_found(tab, search).is_empty()
  }

  tab.type("Search", "Woodyard")
  expect rows(tab).size > 0 and rows(tab).all(row => row.contains("Woodyard"))
}
