import json
import random
import test_tabs { BrowserTab, css, open_tab, wait }
import ./helpers { age_shown, choose_age, enter, open_plan, pick, store_text, stored_text }
import ./rules/earlier_plans { saved_earlier }
import ./rules/goals { low_water_winner }
import ./rules/goods { Price }
import ./rules/link
import ./rules/starter { starter_plan }
import ./rules/test_plans { priced, school_run }

with test_tabs

fn price(tab: BrowserTab) -> Text { tab.value("Buying price of fish") }

test "each season keeps a plan of its own, through a reload" {
  tab = open_tab("/")
  enter(tab, "Buying price of fish", "5")
  tab.type("Time", "100")
  tab.click("Hyacinth")
  expect price(tab) == "4" and tab.is_visible("Day 1, 06:00") and tab.is_disabled("Undo")
  enter(tab, "Buying price of fish", "6")
  tab.reload()
  expect price(tab) == "6" and tab.count(css(".hyacinth")) == 5
  tab.click("Calm water")
  expect price(tab) == "5" and tab.count(css(".hyacinth")) == 0
}

test "choosing the season that's already chosen loses nothing" {
  tab = open_tab("/")
  enter(tab, "Buying price of fish", "5")
  tab.type("Time", "12")
  tab.click("Calm water")
  expect tab.is_visible("Day 2, 06:00") and not tab.is_disabled("Undo")
}

test "Undo and Redo go a change at a time, and show the canoe that changed" {
  tab = open_tab("/")
  enter(tab, "Buying price of fish", "5")
  tab.click("Sika")
  enter(tab, "Buying price of fish", "7")
  tab.click("Undo")
  expect price(tab) == "6" and tab.is_visible("Sika’s round")
  tab.click("Undo")
  expect price(tab) == "4" and tab.is_visible("Afi’s round") and tab.is_disabled("Undo")
  tab.click("Redo")
  expect price(tab) == "5"
  tab.click("Sell fish")
  expect tab.is_disabled("Redo")
}

test "starting over can be undone" {
  tab = open_tab("/")
  expect tab.is_disabled("Start over")
  enter(tab, "Buying price of fish", "5")
  tab.click("Start over")
  expect price(tab) == "4"
  tab.click("Undo")
  expect price(tab) == "5"
}

test "starting over can still be undone after a look at another season" {
  tab = open_tab("/")
  enter(tab, "Buying price of fish", "5")
  tab.click("Start over")
  looker = if each(false, true) { open_tab("/") } else { tab }
  for season in ["Hyacinth", "Calm water"] {
    looker.click(season)
    wait(1s)
  }

  expect not tab.is_disabled("Undo")
  tab.click("Undo")
  expect price(tab) == "5"
}

test "a copied canoe has the same round and offers, and is then changed by itself" {
  tab = open_tab("/")
  tab.click("Yabo")
  pick(tab, "Copy a canoe", "Sika’s round and offers")
  expect tab.texts(css(".stops .place")) == ["Floating Market", "School", "Maize Mill"]
  expect price(tab) == "6"
  enter(tab, "Buying price of fish", "9")
  tab.click("Sika")
  expect price(tab) == "6"
}

test "a copied canoe has the same offers to canoes, and one Undo takes them back" {
  tab = open_plan(low_water_winner())
  before = stored_text(tab)
  tab.click("Dansi")
  expect tab.count(css(".caution")) == 0 and not tab.is_checked("Sell flour to canoes")
  pick(tab, "Copy a canoe", "Afi’s round and offers")
  expect tab.is_checked("Sell flour to canoes") and tab.value("Keeping flour from canoes") == "2"
  tab.click("Undo")
  expect stored_text(tab) == before
}

test "a copied canoe has the same oldest fish that she'll buy, and one Undo takes it back" {
  tab = open_plan(school_run(:fresh))
  before = stored_text(tab)
  tab.click("Bayi")
  pick(tab, "Copy a canoe", "Sika’s round and offers")
  expect age_shown(tab) == "Fresh only"
  tab.click("Undo")
  expect stored_text(tab) == before
}

test "two tabs share a plan, and neither can undo the other's work" {
  first = open_tab("/")
  second = open_tab("/")
  enter(first, "Buying price of fish", "5")
  wait(1s)
  enter(second, "Selling price of fish", "8")
  wait(1s)
  for tab in [first, second] {
    expect (price(tab), tab.value("Selling price of fish")) == ("5", "8")
  }

  expect first.is_disabled("Undo")
}

// What another tab would have saved, after changing Afi's round, offers and cargo, and Sika's
// flour.
fn work_done_elsewhere() -> Text {
  var theirs = starter_plan(:calm)
  theirs.canoes[0].toggle_stop(:home(:mill))
  theirs.canoes[0].set_order(:fish, Order {
    cargo: 2,
    buys: true,
    buy_price: 7,
    up_to: 5,
    sells: true,
    sell_price: 11,
  })

  theirs.canoes[0].orders[2].switch_other_offers(true)
  theirs.canoes[1].orders[2].sell_price = 9
  json.encode(Saved { plans: [theirs] })
}

test "a tab that slept through another's changes doesn't erase them" {
  tab = open_tab("/")
  store_text(tab, work_done_elsewhere(), is_heard: false)
  tab.click("Buy firewood")
  tab.reload()
  expect tab.is_checked("Buy firewood") and price(tab) == "7"
}

// Between them, these and `Change` cover each kind of change to a plan.
const buttons = [
  "Buy fish",
  "Sell fish",
  "Other offers to canoes for fish",
  "Sell flour to canoes",
  "Afi calls at School",
  "Remove Guesthouse",
  "Start from Guesthouse",
]

const number_fields = [
  "Buying price of fish",
  "Most fish aboard",
  "Selling price of fish",
  "Starting fish",
  "Keeping flour from canoes",
]

type Change =
  | click(Text)
  | number(Text)
  | markdown
  | age
  | reorder
  | copy_sika
  | start_over
  | link
  | undo

fn make(tab: BrowserTab, change: Change) {
  match change {
    :click(control) => tab.click(control)
    :number(field) => enter(tab, field, "3")
    :markdown => tab.click(css(".markdown input"))
    :age => choose_age(tab, "1 day old")
    :reorder => {
      tab.focus("Move Reed End")
      for key in ["space", "down", "space"] { tab.press(key) }
    }
    :copy_sika => pick(tab, "Copy a canoe", "Sika’s round and offers")
    :start_over => tab.click("Start over")
    :link => act(tab, :open_link(:calm))
    :undo => tab.press("ctrl+z")
  }
}

test "any change, and undoing it, ends the same whether or not the tab had heard of another's" {
  set_time_limit(2m)
  others: List<Change> = [:markdown, :age, :reorder, :copy_sika, :start_over, :link, :undo]
  change =
    each(buttons.map(it => Change.click(it)) + number_fields.map(it => Change.number(it)) + others)
  outcomes = [true, false].map(is_heard => {
    tab = open_tab("/", browser: "{is_heard}")
    tab.click("Other offers to canoes for flour")
    tab.click("Buy firewood")
    store_text(tab, work_done_elsewhere(), is_heard: is_heard)
    wait(1s)
    make(tab, change)
    changed = stored_text(tab)
    if tab.is_enabled("Undo") { tab.click("Undo") }
    (changed, stored_text(tab))
  })

  expect outcomes[1] == outcomes[0]
  expect outcomes[0].1 == work_done_elsewhere()
}

test "a plan can be changed while its month plays, even to send a canoe ashore" {
  tab = open_tab("/")
  tab.click("Play")
  wait(700ms)
  for stop in ["Reed End", "Guesthouse", "Floating Market"] { tab.click("Afi calls at {stop}") }

  wait(1s)
  expect tab.count(css(".canoe")) == 2 and tab.is_visible("Pause")
}

test "changes add up, and can be undone, even while the browser can't save them" {
  tab = open_tab("/")
  enter(tab, "Buying price of fish", "5")
  tab.set_storage_full(true)
  enter(tab, "Buying price of fish", "6")
  tab.click("Buy firewood")
  for season in ["Hyacinth", "Calm water"] { tab.click(season) }

  expect price(tab) == "6" and tab.is_checked("Buy firewood")
  tab.click("Undo")
  expect price(tab) == "6" and not tab.is_checked("Buy firewood")
}

const unread_notice = "Your saved plans couldn’t be read, so these are the starter plans."

test "saved plans that can't be read are said to be, but not on a first visit" {
  tab = open_tab("/")
  expect not tab.is_visible(unread_notice)
  enter(tab, "Buying price of fish", "5")
  tab.reload()
  expect not tab.is_visible(unread_notice)
  text = stored_text(tab) else panic("the change was saved")
  store_text(tab, text[..text.size / 2], is_heard: false)
  tab.reload()
  expect price(tab) == "4" and tab.is_visible(unread_notice)
}

test "plans from before Low water open with no notice, and it has its starter plan" {
  var earlier = starter_plan(:hyacinth)
  earlier.canoes[0].orders[0].buy_price = 7
  tab = open_tab("/")
  store_text(tab, saved_earlier(earlier, :before_canoe_offers), is_heard: false)
  tab.reload()
  expect price(tab) == "7" and not tab.is_visible(unread_notice)
  tab.click("Low water")
  tab.click("Bayi")
  expect tab.texts(css(".stops .place")) == ["Woodyard", "Old Quarter", "Guesthouse"]
  expect tab.is_disabled("Start over")
}

test "whatever damage brings back the starter plan, the page says so, and only then" {
  set_time_limit(2m)
  text = work_done_elsewhere()
  damaged = each(
    "",
    "null",
    "[]",
    "\{}",
    text[..text.size - 1],
    text.replace(`"plans"`, `"plants"`),
    text.replace(`"mill"`, `"moon"`),
    text.replace(`"buy_price":7`, `"buy_price":0`),
  )
  tab = open_tab("/")
  store_text(tab, text)
  wait(1s)
  store_text(tab, damaged)
  wait(1s)

  // A tab that's open keeps the plans that it has read.
  expect price(tab) == "7" and not tab.is_visible(unread_notice)
  tab.reload()
  expect price(tab) == "4" and tab.is_visible(unread_notice)
}

test "the notice stays until it's dismissed, and isn't given again once a plan has been saved" {
  tab = open_tab("/")
  store_text(tab, "damaged")
  tab.reload()
  enter(tab, "Buying price of fish", "5")
  wait(1m)
  expect tab.is_visible(unread_notice)
  tab.click("Dismiss")
  wait(1s)
  expect not tab.is_visible(unread_notice)
  tab.reload()
  expect price(tab) == "5" and not tab.is_visible(unread_notice)
}

test "saved text that can't be read gives the starter plan" {
  tab = open_tab("/")
  store_text(tab, `{"plans": [{"canoes": []}]}`)
  tab.reload()
  expect price(tab) == "4"
}

const partial_notice =
  "Some of your saved plans couldn’t be read, so those seasons have their starter plans."

fn notices(tab: BrowserTab) -> List<Str> {
  [unread_notice, partial_notice].filter(notice => tab.is_visible(notice))
}

fn price_in(tab: BrowserTab, season: Str) -> Text {
  tab.click(season)
  price(tab)
}

// Afi buys fish at 5 in Calm water, and at 17 in Hyacinth, which is on show.
fn open_two_plans() -> BrowserTab {
  tab = open_tab("/")
  enter(tab, "Buying price of fish", "5")
  tab.click("Hyacinth")
  enter(tab, "Buying price of fish", "17")
  tab
}

fn saved_text(tab: BrowserTab) -> Text { stored_text(tab) else panic("a change was saved") }

fn with_price_damaged(text: Str, sound: Int) -> Text {
  text.replace("\"buy_price\":{sound},", "\"buy_price\":0,")
}

test "one damaged plan gives way to its starter, and the other stays through a later save" {
  tab = open_two_plans()
  store_text(tab, with_price_damaged(saved_text(tab), 17), is_heard: false)
  tab.reload()
  expect tab.count(css(".hyacinth")) == 5 and price(tab) == "4"
  expect price_in(tab, "Calm water") == "5" and notices(tab) == [partial_notice]
  tab.click("Harmattan")
  enter(tab, "Buying price of fish", "6")
  tab.reload()
  expect price_in(tab, "Calm water") == "5" and notices(tab).is_empty()
}

test "if only the choice of season is damaged, the page opens on Calm water with every plan" {
  tab = open_tab("/")
  tab.click("Hyacinth")
  enter(tab, "Buying price of fish", "17")
  damaged = saved_text(tab).replace(`"hyacinth","plans"`, `"moon","plans"`)
  store_text(tab, damaged, is_heard: false)
  tab.reload()
  expect tab.attribute("Calm water", "aria-pressed") == "true" and notices(tab).is_empty()
  expect price_in(tab, "Hyacinth") == "17"
}

test "if both plans are damaged, or the text is cut in half, both give way" {
  tab = open_two_plans()
  text = saved_text(tab)
  damaged =
    each(with_price_damaged(with_price_damaged(text, 17), 5), text.first_bytes(text.size / 2))
  store_text(tab, damaged, is_heard: false)
  tab.reload()
  expect ["Calm water", "Hyacinth"].map(season => price_in(tab, season)) == ["4", "4"]
  expect notices(tab) == [unread_notice]
}

// Another tab saves 12 in Calm water and 17 in Hyacinth, and then either may be damaged. This tab
// may have read them as 11 and 16, and may sleep through it all.
test "a tab has each plan that can be read, or else the one that it had read, and saves them all" {
  set_time_limit(2m)
  (is_calm_sound, is_hyacinth_sound) = each((true, false), (false, true), (false, false))
  (has_read, is_heard) = (each(true, false), each(true, false))
  tab = open_tab("/")
  if has_read { store_text(tab, saved_prices(11, 16)) }
  wait(1s)
  var text = saved_prices(12, 17)
  if not is_calm_sound { text = with_price_damaged(text, 12) }
  if not is_hyacinth_sound { text = with_price_damaged(text, 17) }
  store_text(tab, text, is_heard: is_heard)
  wait(1s)
  if is_heard {
    notice = if is_calm_sound or is_hyacinth_sound { partial_notice } else { unread_notice }
    expect notices(tab) == if has_read { [] } else { [notice] }
  }

  tab.click("Harmattan")
  enter(tab, "Buying price of fish", "6")
  tab.reload()
  expect notices(tab).is_empty() and price(tab) == "6"
  expect price_in(tab, "Calm water")
    == if is_calm_sound { "12" } else if has_read { "11" } else { "4" }
  expect price_in(tab, "Hyacinth")
    == if is_hyacinth_sound { "17" } else if has_read { "16" } else { "4" }
}

fn saved_prices(calm: Price, hyacinth: Price) -> Text {
  json.encode(Saved { plans: [priced(:calm, calm), priced(:hyacinth, hyacinth)] })
}

test "a tab keeps a damaged plan that it had read, even once a tab that hadn't has saved" {
  first = open_two_plans()
  store_text(first, with_price_damaged(saved_text(first), 17))
  wait(1s)
  second = open_tab("/")
  expect (price(first), price(second)) == ("17", "4")
  second.click("Calm water")
  enter(second, "Buying price of fish", "6")
  wait(1s)
  expect price(first) == "6" and price_in(first, "Hyacinth") == "17"
  expect notices(first).is_empty()
  first.click("Undo")
  wait(1s)
  expect (price(first), price(second)) == ("4", "4")
}

test "plans that are cleared from the browser aren't put back by an open tab" {
  tab = open_two_plans()
  store_text(tab, none)
  wait(1s)
  expect ["Hyacinth", "Calm water"].map(season => price_in(tab, season)) == ["4", "4"]
  expect notices(tab).is_empty()
}

// Two seasons and two tabs are enough to get in each other's way.
type Played = calm | hyacinth
type Deed = choose(Played) | raise_price | start_over | open_link(Played) | undo | redo

const deeds: List<Deed> = [
  :choose(:calm), :choose(:hyacinth), :raise_price, :raise_price, :start_over, :open_link(:calm),
  :open_link(:hyacinth), :undo, :undo, :redo,
]

// Afi's price for fish stands for the whole plan.
data Memory { earlier: List<Int> = [], later: List<Int> = [] }

data Model {
  season: Played = :calm,
  prices: [Int; 2] = [4, 4],
  memories: Map<(Bool, Played), Memory> = Map(),
}

fn Model.memory(self, is_second: Bool) -> Memory {
  @memories.get((is_second, @season)) else Memory {}
}

fn Model.follow(edit self, is_second: Bool, deed: Deed) {
  if deed is :choose(season) | :open_link(season) { @season = season }
  var memory = @memory(is_second)
  before = @prices[Int(@season)]
  after = match deed {
    :choose(_) => before
    :raise_price => before + 1
    :start_over => 4
    :open_link(_) => 1
    :undo => memory.earlier.pop() else before
    :redo => memory.later.pop() else before
  }

  if after == before { return }
  if deed == :undo { memory.later.push(before) } else { memory.earlier.push(before) }
  if deed is not :undo | :redo { memory.later.clear() }
  @prices[Int(@season)] = after
  @memories[(is_second, @season)] = memory
  @memories[(not is_second, @season)] = Memory {}
}

fn season_of(played: Played) -> Season {
  if played == :calm { :calm } else { :hyacinth }
}

fn act(tab: BrowserTab, deed: Deed) {
  match deed {
    :choose(played) => tab.click(season_of(played).label)
    :raise_price => enter(tab, "Buying price of fish", "{(price(tab).to_int() else 0) + 1}")
    :start_over => if tab.is_enabled("Start over") { tab.click("Start over") }
    :open_link(played) => {
      var shared = starter_plan(season_of(played))
      shared.canoes[0].orders[0].buy_price = 1
      tab.visit("/#{link.write(shared)}")
      tab.click("Open it")
    }
    :undo => if tab.is_enabled("Undo") { tab.click("Undo") }
    :redo => if tab.is_enabled("Redo") { tab.click("Redo") }
  }
}

test "a tab can undo all that it did to a plan, until another tab changes that plan" {
  set_time_limit(2m)
  (first, second) = (open_tab("/"), open_tab("/"))
  var model = Model {}, dice = random.new(u64(each(0..4)))
  for _ in 0..40 {
    (is_second, deed) = (dice.below(4) == 0, deeds[dice.below(deeds.size)])
    act(if is_second { second } else { first }, deed)
    model.follow(is_second, deed)
    wait(1s)
    for (which, tab) in [(false, first), (true, second)] {
      memory = model.memory(which)
      expect price(tab) == "{model.prices[Int(model.season)]}"
      expect tab.is_enabled("Undo") == (memory.earlier.size > 0)
      expect tab.is_enabled("Redo") == (memory.later.size > 0)
    }
  }
}
