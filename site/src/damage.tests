import json
import test_tabs { BrowserTab, css, open_tab, wait }
import ./helpers { enter, fish_price, store_text, stored_text }
import ./rules/goods { Price }
import ./rules/saved { Saved }
import ./rules/test_plans { priced, worked_on }

with test_tabs

const unread_notice = "Your saved plans couldn’t be read, so these are the starter plans."

const partial_notice =
  "Some of your saved plans couldn’t be read, so those seasons have their starter plans."

pub fn notices(tab: BrowserTab) -> List<Str> {
  [unread_notice, partial_notice].filter(notice => tab.is_visible(notice))
}

fn price_in(tab: BrowserTab, season: Str) -> Text {
  tab.click(season)
  fish_price(tab)
}

// Afi buys fish at 5 in Calm water, and at 17 in Hyacinth, which is on show.
fn open_two_plans() -> BrowserTab {
  tab = open_tab("/")
  enter(tab, "Buying price of fish", "5")
  tab.click("Hyacinth")
  enter(tab, "Buying price of fish", "17")
  tab
}

fn saved_text(tab: BrowserTab) -> Text { stored_text(tab) else panic("a change was saved") }

fn with_price_damaged(text: Str, sound: Int) -> Text {
  text.replace("\"buy_price\":{sound},", "\"buy_price\":0,")
}

test "saved plans that can't be read are said to be, but not on a first visit" {
  tab = open_tab("/")
  expect not tab.is_visible(unread_notice)
  enter(tab, "Buying price of fish", "5")
  tab.reload()
  expect not tab.is_visible(unread_notice)
  text = saved_text(tab)
  store_text(tab, text[..text.size / 2], is_heard: false)
  tab.reload()
  expect fish_price(tab) == "4" and tab.is_visible(unread_notice)
}

test "whatever damage brings back the starter plan, the page says so, and only then" {
  set_time_limit(2m)
  text = json.encode(Saved { plans: [worked_on()] })
  damaged = each(
    "",
    "null",
    "[]",
    "\{}",
    `{"plans": [{"canoes": []}]}`,
    text[..text.size - 1],
    text.replace(`"plans"`, `"plants"`),
    text.replace(`"mill"`, `"moon"`),
    text.replace(`"buy_price":7`, `"buy_price":0`),
  )
  tab = open_tab("/")
  store_text(tab, text)
  wait(1s)
  store_text(tab, damaged)
  wait(1s)

  // A tab that's open keeps the plans that it has read.
  expect fish_price(tab) == "7" and not tab.is_visible(unread_notice)
  tab.reload()
  expect fish_price(tab) == "4" and tab.is_visible(unread_notice)
}

test "the notice stays until it's dismissed, and isn't given again once a plan has been saved" {
  tab = open_tab("/")
  store_text(tab, "damaged")
  tab.reload()
  enter(tab, "Buying price of fish", "5")
  wait(1m)
  expect tab.is_visible(unread_notice)
  tab.click("Dismiss")
  wait(1s)
  expect not tab.is_visible(unread_notice)
  tab.reload()
  expect fish_price(tab) == "5" and not tab.is_visible(unread_notice)
}

test "one damaged plan gives way to its starter, and the other stays through a later save" {
  tab = open_two_plans()
  store_text(tab, with_price_damaged(saved_text(tab), 17), is_heard: false)
  tab.reload()
  expect tab.count(css(".hyacinth")) == 5 and fish_price(tab) == "4"
  expect price_in(tab, "Calm water") == "5" and notices(tab) == [partial_notice]
  tab.click("Harmattan")
  enter(tab, "Buying price of fish", "6")
  tab.reload()
  expect price_in(tab, "Calm water") == "5" and notices(tab).is_empty()
}

test "if only the choice of season is damaged, the page opens on Calm water with every plan" {
  tab = open_tab("/")
  tab.click("Hyacinth")
  enter(tab, "Buying price of fish", "17")
  damaged = saved_text(tab).replace(`"hyacinth","plans"`, `"moon","plans"`)
  store_text(tab, damaged, is_heard: false)
  tab.reload()
  expect tab.attribute("Calm water", "aria-pressed") == "true" and notices(tab).is_empty()
  expect price_in(tab, "Hyacinth") == "17"
}

test "if both plans are damaged, or the text is cut in half, both give way" {
  tab = open_two_plans()
  text = saved_text(tab)
  damaged =
    each(with_price_damaged(with_price_damaged(text, 17), 5), text.first_bytes(text.size / 2))
  store_text(tab, damaged, is_heard: false)
  tab.reload()
  expect ["Calm water", "Hyacinth"].map(season => price_in(tab, season)) == ["4", "4"]
  expect notices(tab) == [unread_notice]
}

// Another tab saves 12 in Calm water and 17 in Hyacinth, and then either may be damaged. This tab
// may have read them as 11 and 16, and may sleep through it all.
test "a tab has each plan that can be read, or else the one that it had read, and saves them all" {
  set_time_limit(2m)
  (is_calm_sound, is_hyacinth_sound) = each((true, false), (false, true), (false, false))
  (has_read, is_heard) = (each(true, false), each(true, false))
  tab = open_tab("/")
  if has_read { store_text(tab, saved_prices(11, 16)) }
  wait(1s)
  var text = saved_prices(12, 17)
  if not is_calm_sound { text = with_price_damaged(text, 12) }
  if not is_hyacinth_sound { text = with_price_damaged(text, 17) }
  store_text(tab, text, is_heard: is_heard)
  wait(1s)
  if is_heard {
    notice = if is_calm_sound or is_hyacinth_sound { partial_notice } else { unread_notice }
    expect notices(tab) == if has_read { [] } else { [notice] }
  }

  tab.click("Harmattan")
  enter(tab, "Buying price of fish", "6")
  tab.reload()
  expect notices(tab).is_empty() and fish_price(tab) == "6"
  expect price_in(tab, "Calm water")
    == if is_calm_sound { "12" } else if has_read { "11" } else { "4" }
  expect price_in(tab, "Hyacinth")
    == if is_hyacinth_sound { "17" } else if has_read { "16" } else { "4" }
}

fn saved_prices(calm: Price, hyacinth: Price) -> Text {
  json.encode(Saved { plans: [priced(:calm, calm), priced(:hyacinth, hyacinth)] })
}

test "a tab keeps a damaged plan that it had read, even once a tab that hadn't has saved" {
  first = open_two_plans()
  store_text(first, with_price_damaged(saved_text(first), 17))
  wait(1s)
  second = open_tab("/")
  expect (fish_price(first), fish_price(second)) == ("17", "4")
  second.click("Calm water")
  enter(second, "Buying price of fish", "6")
  wait(1s)
  expect fish_price(first) == "6" and price_in(first, "Hyacinth") == "17"
  expect notices(first).is_empty()
  first.click("Undo")
  wait(1s)
  expect (fish_price(first), fish_price(second)) == ("4", "4")
}

test "plans that are cleared from the browser aren't put back by an open tab" {
  tab = open_two_plans()
  store_text(tab, none)
  wait(1s)
  expect ["Hyacinth", "Calm water"].map(season => price_in(tab, season)) == ["4", "4"]
  expect notices(tab).is_empty()
}
