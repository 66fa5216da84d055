import random
import test_tabs { BrowserTab, open_tab, wait }
import ./helpers { enter, fish_price, open_link }
import ./rules/test_plans { priced }

with test_tabs

test "Undo and Redo go a change at a time, and show the canoe that changed" {
  tab = open_tab("/")
  enter(tab, "Buying price of fish", "5")
  tab.click("Sika")
  enter(tab, "Buying price of fish", "7")
  tab.click("Undo")
  expect fish_price(tab) == "6" and tab.is_visible("Sika’s round")
  tab.click("Undo")
  expect fish_price(tab) == "4" and tab.is_visible("Afi’s round") and tab.is_disabled("Undo")
  tab.click("Redo")
  expect fish_price(tab) == "5"
  tab.click("Sell fish")
  expect tab.is_disabled("Redo")
}

test "starting over can be undone" {
  tab = open_tab("/")
  expect tab.is_disabled("Start over")
  enter(tab, "Buying price of fish", "5")
  tab.click("Start over")
  expect fish_price(tab) == "4"
  tab.click("Undo")
  expect fish_price(tab) == "5"
}

test "starting over can still be undone after a look at another season" {
  tab = open_tab("/")
  enter(tab, "Buying price of fish", "5")
  tab.click("Start over")
  looker = if each(false, true) { open_tab("/") } else { tab }
  for season in ["Hyacinth", "Calm water"] {
    looker.click(season)
    wait(1s)
  }

  expect not tab.is_disabled("Undo")
  tab.click("Undo")
  expect fish_price(tab) == "5"
}

// Two seasons and two tabs are enough to get in each other's way.
type Played = calm | hyacinth
type Deed = choose(Played) | raise_price | start_over | open_link(Played) | undo | redo

const deeds: List<Deed> = [
  :choose(:calm), :choose(:hyacinth), :raise_price, :raise_price, :start_over, :open_link(:calm),
  :open_link(:hyacinth), :undo, :undo, :redo,
]

// Afi's price for fish stands for the whole plan.
data Memory { earlier: List<Int> = [], later: List<Int> = [] }

data Model {
  season: Played = :calm,
  prices: [Int; 2] = [4, 4],
  memories: Map<(Bool, Played), Memory> = Map(),
}

fn Model.memory(self, is_second: Bool) -> Memory {
  @memories.get((is_second, @season)) else Memory {}
}

fn Model.follow(edit self, is_second: Bool, deed: Deed) {
  if deed is :choose(season) | :open_link(season) { @season = season }
  var memory = @memory(is_second)
  before = @prices[Int(@season)]
  after = match deed {
    :choose(_) => before
    :raise_price => before + 1
    :start_over => 4
    :open_link(_) => 1
    :undo => memory.earlier.pop() else before
    :redo => memory.later.pop() else before
  }

  if after == before { return }
  if deed == :undo { memory.later.push(before) } else { memory.earlier.push(before) }
  if deed is not :undo | :redo { memory.later.clear() }
  @prices[Int(@season)] = after
  @memories[(is_second, @season)] = memory
  @memories[(not is_second, @season)] = Memory {}
}

fn season_of(played: Played) -> Season {
  if played == :calm { :calm } else { :hyacinth }
}

fn act(tab: BrowserTab, deed: Deed) {
  match deed {
    :choose(played) => tab.click(season_of(played).label)
    :raise_price => enter(tab, "Buying price of fish", "{(fish_price(tab).to_int() else 0) + 1}")
    :start_over => if tab.is_enabled("Start over") { tab.click("Start over") }
    :open_link(played) => open_link(tab, priced(season_of(played), 1))
    :undo => if tab.is_enabled("Undo") { tab.click("Undo") }
    :redo => if tab.is_enabled("Redo") { tab.click("Redo") }
  }
}

test "a tab can undo all that it did to a plan, until another tab changes that plan" {
  set_time_limit(2m)
  (first, second) = (open_tab("/"), open_tab("/"))
  var model = Model {}, dice = random.new(u64(each(0..4)))
  for _ in 0..40 {
    (is_second, deed) = (dice.below(4) == 0, deeds[dice.below(deeds.size)])
    act(if is_second { second } else { first }, deed)
    model.follow(is_second, deed)
    wait(1s)
    for (which, tab) in [(false, first), (true, second)] {
      memory = model.memory(which)
      expect fish_price(tab) == "{model.prices[Int(model.season)]}"
      expect tab.is_enabled("Undo") == (memory.earlier.size > 0)
      expect tab.is_enabled("Redo") == (memory.later.size > 0)
    }
  }
}
