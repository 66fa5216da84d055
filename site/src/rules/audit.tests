// An auditor, who plays the month again from README.md's rules in a separate set of books, and
// checks the real one against them. It has its own figures for the town, and uses none of the code
// that trades, so a slip in that can't hide on both sides.
import ./goods { Good }
import ./month { Month }
import ./plan { OldestFish, Paddler, Plan, all_stops }
import ./reasons { Cause, Outcome, Refusal }
import ./records { Deal, Journey, Meeting, Miss, Party, Shortage, Spoilage, all_parties }
import ./samples { Kind, sample_plan }
import ./season { Season }
import ./town { Home }

// `makes` and `uses` are for a day of calm water, and list fish, firewood and flour in that order.
data Habits { makes: [Int; 3], uses: [Int; 3], savings: Int, pays_extra: Int = 0 }

table habits(home: Home) -> Habits {
  :reed_end    => Habits { makes: [9, 0, 0], uses: [1, 1, 1], savings: 120 }
  :far_pens    => Habits { makes: [8, 0, 0], uses: [1, 1, 1], savings: 120 }
  :woodyard    => Habits { makes: [0, 6, 0], uses: [2, 1, 1], savings: 120 }
  :mangrove    => Habits { makes: [0, 7, 0], uses: [2, 1, 1], savings: 120 }
  :mill        => Habits { makes: [0, 0, 7], uses: [1, 1, 1], savings: 120 }
  :gari        => Habits { makes: [0, 0, 7], uses: [1, 1, 1], savings: 120 }
  :school      => Habits { makes: [0, 0, 0], uses: [2, 1, 2], savings: 1200 }
  :old_quarter => Habits { makes: [0, 0, 0], uses: [2, 1, 1], savings: 850, pays_extra: -1 }
  :guesthouse  => Habits { makes: [0, 0, 0], uses: [2, 2, 1], savings: 1300, pays_extra: 3 }
}

const makers_ask = [4, 3, 5]
const houses_pay = [9, 7, 10]
const nights_stored = [2, 4, 4]

// `stock` has the day that each item was made, oldest first, for each good.
data Account { coins: Int, stock: List<List<Int>> }

data Books {
  plan: Plan,
  accounts: List<Account> = [],
  deals: List<Deal> = [],
  shortages: List<Shortage> = [],
  spoilage: List<Spoilage> = [],
  meetings: List<Meeting> = [],
  // What ended the last attempt to sell each good to each household, and on which day.
  last_snags: Map<(Home, Good), (Snag, Int)> = Map(),
  // All that a canoe might say about an hour in which she made no trade.
  excuses: Map<(Paddler, Int), List<Outcome>> = Map(),
}

// What stops a sale, and how the ledger puts it. If several apply, the first is named. Only a
// canoe finds a fish `aged`, so that row's first two columns are never read.
table Snag | for_house: Cause | for_seller: Outcome | for_buyer: Outcome | for_meeting: Refusal {
  full     | :long_wait       | :house_has_enough   | :canoe_no_room     | :no_room
  enough   | :long_wait       | :house_has_enough   | :canoe_has_enough  | :has_enough
  empty    | :sold_out        | :canoe_sold_out     | :house_sold_out    | :sold_out
  kept     | :sold_out        | :canoe_sold_out     | :house_sold_out    | :kept_back
  aged     | :held_up         | :too_old            | :too_old           | :too_old
  stale    | :held_up         | :held_up            | :held_up           | :held_up
  dear     | :prices_apart    | :prices_apart       | :prices_apart      | :prices_apart
  poor     | :no_coins        | :house_no_coins     | :canoe_no_coins    | :no_coins
}

// A wasted journey is put down to the first of these that applies.
const excuses_in_order: List<Outcome> = [
  :canoe_no_coins, :house_no_coins, :too_old, :held_up, :prices_apart, :canoe_sold_out,
  :house_sold_out, :canoe_no_room, :canoe_has_enough, :house_has_enough, :no_offer, :no_deal,
]

fn Books.in_season(self, amounts: [Int; 3], good: Good) -> Int {
  amounts[Int(good)] * if (@plan.season, good) == (Season.harmattan, Good.firewood) { 2 } else { 1 }
}

fn Books.daily(self, home: Home, good: Good) -> Int { @in_season(habits(home).makes, good) }

fn Books.nightly(self, home: Home, good: Good) -> Int { @in_season(habits(home).uses, good) }

fn Books.opening(self, party: Party) -> Account {
  match party {
    :home(home) => Account {
      coins: habits(home).savings,
      stock: Good.all.map(good => {
        made = @daily(home, good)
        List.filled(if made > 0 { made } else { 2 * @nightly(home, good) }, 0)
      }),
    }
    :canoe(paddler) => {
      canoe = @plan.canoes[Int(paddler)]
      if canoe.stops.is_empty() { return Account { coins: 0, stock: [[], [], []] } }
      Account {
        coins: 100 - Good.all.sum(good => canoe.orders[Int(good)].cargo * makers_ask[Int(good)]),
        stock: canoe.orders.map(order => List.filled(order.cargo, 0)),
      }
    }
  }
}

// A limit for fresh goods, and how many its owner keeps back or will hold at most.
data Offer { price: Int, count: Int, falls_with_age: Bool = true }

fn Offer.limit(self, good: Good, age: Int) -> Int {
  if good != :fish or not @falls_with_age { return @price }
  max(1, (@price * (10 - 2 * age) + 5) / 10)
}

fn Books.selling(self, seller: Party, buyer: Party, good: Good) -> Offer? {
  match seller {
    :home(home) => {
      if @daily(home, good) == 0 { return none }
      Offer { price: makers_ask[Int(good)], count: @nightly(home, good) }
    }
    :canoe(paddler) => {
      canoe = @plan.canoes[Int(paddler)]
      order = canoe.orders[Int(good)]
      if buyer is :canoe(_) and order.to_canoes is some(other) and other.is_on {
        if not other.offers.value.sells { return none }
        return Offer {
          price: other.offers.value.sell_price,
          count: other.keeps,
          falls_with_age: canoe.marks_down,
        }
      }

      if not order.offers.value.sells { return none }
      Offer { price: order.offers.value.sell_price, count: 0, falls_with_age: canoe.marks_down }
    }
  }
}

fn Books.buying(self, seller: Party, buyer: Party, good: Good) -> Offer? {
  held = @accounts[buyer.seat()].stock[Int(good)].size
  match buyer {
    :home(home) => {
      if @daily(home, good) > 0 { return none }
      hunger = if held < @nightly(home, good) { 3 } else { 0 }
      Offer {
        price: houses_pay[Int(good)] + habits(home).pays_extra + hunger,
        count: @nightly(home, good) * nights_stored[Int(good)],
      }
    }
    :canoe(paddler) => {
      order = @plan.canoes[Int(paddler)].orders[Int(good)]
      if seller is :canoe(_) and order.to_canoes is some(other) and other.is_on {
        return if other.offers.value.buys {
          Offer { price: other.offers.value.buy_price, count: other.offers.value.up_to }
        } else {
          none
        }
      }

      if not order.offers.value.buys { return none }
      Offer { price: order.offers.value.buy_price, count: order.offers.value.up_to }
    }
  }
}

table turns_down(choice: OldestFish, age: Int) -> Bool {
  :fresh    | 1 or 2 or 3 => true
  :one_day  | 2 or 3      => true
  :two_days | 3           => true
  _         | _           => false
}

// Enters every sale that can be made of this good, one item at a time, if both have an offer.
fn Books.sell(edit self, seller: Party, buyer: Party, good: Good, hour: Int) -> Snag? {
  (from, to, shelf) = (seller.seat(), buyer.seat(), Int(good))
  loop {
    ask = try @selling(seller, buyer, good)
    bid = try @buying(seller, buyer, good)
    if buyer is :canoe(_) and @accounts[to].stock.sum(days => days.size) == 16 { return :full }
    if @accounts[to].stock[shelf].size >= bid.count { return :enough }
    if @accounts[from].stock[shelf].is_empty() { return :empty }
    if @accounts[from].stock[shelf].size <= ask.count { return :kept }
    age = hour / 12 - @accounts[from].stock[shelf][0]
    if good == :fish and buyer is :canoe(paddler) {
      if turns_down(@plan.canoes[Int(paddler)].oldest_fish, age) { return :aged }
    }

    (least, most) = (ask.limit(good, age), bid.limit(good, age))
    if least > most {
      freshest = hour / 12 - (@accounts[from].stock[shelf].last() else panic("there's an oldest"))
      return if not ask.falls_with_age and ask.price <= bid.limit(good, freshest) {
        :stale
      } else {
        :dear
      }
    }

    price = match (seller, buyer) {
      (:home(_), _) => most
      (_, :home(_)) => least
      else => least + (most - least) / 2
    }

    if @accounts[to].coins < price { return :poor }

    oldest = @accounts[from].stock[shelf].remove(0)
    @accounts[to].stock[shelf].push(oldest)
    @accounts[to].stock[shelf].sort()
    @accounts[to].coins -= price
    @accounts[from].coins += price
    @deals.push(Deal { hour, seller, buyer, good, age, price })
  }
}

fn Books.note(edit self, paddler: Paddler, hour: Int, excuse: Outcome) {
  @excuses.get_or_insert((paddler, hour), []).push(excuse)
}

// It goes round until a whole round makes no sale, and only that round's reasons are kept.
fn Books.enter_call(edit self, paddler: Paddler, home: Home, hour: Int) {
  before = @deals.size
  var excuses: List<Outcome> = [:no_offer]
  for good in Good.all {
    snag = @sell(:canoe(paddler), :home(home), good, hour) else continue
    @last_snags[(home, good)] = (snag, hour / 12)
    excuses.push(snag.for_seller)
  }

  for good in Good.all {
    snag = @sell(:home(home), :canoe(paddler), good, hour) else continue
    excuses.push(snag.for_buyer)
  }

  if @deals.size > before { return @enter_call(paddler, home, hour) }
  for excuse in excuses { @note(paddler, hour, excuse) }
}

fn Books.enter_meeting(edit self, first: Paddler, second: Paddler, hour: Int) {
  for paddler in [first, second] { @note(paddler, hour, :no_deal) }

  // Whoever first sells a good is its only seller for the rest of the meeting.
  var sellers = Map<Good, Paddler>()
  loop {
    before_round = @deals.size
    var misses = List<Miss>()
    for good in Good.all {
      for (seller, buyer) in [(first, second), (second, first)] {
        (from, to) = (Party.canoe(seller), Party.canoe(buyer))
        if @selling(from, to, good) is none or @buying(from, to, good) is none { continue }
        if sellers.get(good) == buyer {
          misses.push(Miss { seller, good, why: :other_way })
          continue
        }

        before = @deals.size
        snag = @sell(from, to, good, hour) else panic("both have an offer")
        if @deals.size > before { sellers[good] = seller }
        if not sellers.has(good) { misses.push(Miss { seller, good, why: snag.for_meeting }) }
      }
    }

    if @deals.size > before_round { continue }
    @meetings.push(Meeting { hour, one: first, other: second, has_deal: sellers.size > 0, misses })
    return
  }
}

fn Books.enter_hour(edit self, month: Month, hour: Int) {
  afloat = Paddler.all.filter(it => not month.plan.canoes[Int(it)].stops.is_empty())
  for paddler in afloat {
    step = month.timetables[Int(paddler)][hour]
    for home in Home.all {
      if step.from == home.spot and step.to == home.spot { @enter_call(paddler, home, hour) }
    }
  }

  for first in afloat {
    for second in afloat.filter(it => Int(it) > Int(first)) {
      (one, other) = (month.timetables[Int(first)][hour], month.timetables[Int(second)][hour])
      (were_together, are_together) = (one.from == other.from, one.to == other.to)
      come_together = are_together and not were_together
      pass = not were_together and (one.from, one.to) == (other.to, other.from)
      if come_together or pass or (are_together and hour % 12 == 0) {
        @enter_meeting(first, second, hour)
      }
    }
  }
}

// A house that was left with all the fish it wanted, and is short that night or the next, had fish
// that spoiled.
fn Books.blame(self, home: Home, good: Good, night: Int) -> Cause {
  (snag, called) = @last_snags.get((home, good)) else return :no_seller
  if good == :fish and snag == :enough and night <= called + 1 { :spoiled } else { snag.for_house }
}

fn Books.enter_night(edit self, day: Int) {
  var goods_lacked = List.filled(Home.all.size, 0)
  for seat, home in Home.all {
    for good in Good.all {
      wanted = @nightly(home, good)
      edit stock = @accounts[seat].stock[Int(good)]
      lacking = max(0, wanted - stock.size)
      stock.remove_range(0, wanted - lacking)
      if lacking == 0 { continue }
      goods_lacked[seat] += 1
      @shortages.push(Shortage { day, home, good, count: lacking, cause: @blame(home, good, day) })
    }
  }

  for seat, party in all_parties {
    edit fish = @accounts[seat].stock[Int(Good.fish)]
    count = fish.count(caught => caught <= day - 3)
    fish.retain(caught => caught > day - 3)
    if count > 0 { @spoilage.push(Spoilage { day, party, count }) }
  }

  if day == 29 { return }
  for seat, home in Home.all {
    for good in Good.all {
      output = @daily(home, good)
      edit stock = @accounts[seat].stock[Int(good)]
      for _ in 0..(output * (4 - goods_lacked[seat])).ceil_div(4) {
        if stock.size < 2 * output { stock.push(day + 1) }
      }
    }
  }
}

fn Books.outcome(self, paddler: Paddler, began: Int, ended: Int) -> Outcome {
  canoe = Party.canoe(paddler)
  if @deals.any(it => began <= it.hour < ended and (it.seller == canoe or it.buyer == canoe)) {
    return :traded
  }

  var excuses = List<Outcome>()
  for hour in began..ended {
    if @excuses.get((paddler, hour)) is some(noted) { excuses.extend(noted) }
  }

  excuses_in_order.first_where(it => excuses.has(it)) else :met_nobody
}

// A journey begins when a canoe casts off, and ends when she's next free to.
fn Books.journeys(self, month: Month, paddler: Paddler) -> List<Journey> {
  steps = month.timetables[Int(paddler)]
  var journeys = List<Journey>()
  for began, step in steps {
    if step.from == step.to or steps[began - 1].from != step.from { continue }
    arrived = began + (steps[began..].find_where(it => it.from == it.to) else break)
    to = all_stops.first_where(it => it.spot() == steps[arrived].to) else panic("it's no stop")
    ended = 1 + if to == :market { arrived.ceil_div(12) * 12 } else { arrived }
    if ended > 360 { break }
    journeys.push(Journey { paddler, to, began, ended, outcome: @outcome(paddler, began, ended) })
  }

  journeys
}

fn accounts_of(month: Month, hour: Int) -> List<Account> {
  all_parties.map(party => {
    trader = month.trader(party, hour)
    stock = Good.all.map(good => {
      trader.items.filter(item => item.good == good).map(item => Int(item.made_on)).sorted()
    })

    Account { coins: trader.coins, stock }
  })
}

fn one_by_one(deals: [Deal]) -> List<Deal> {
  deals.flat_map(deal => List.filled(deal.count, Deal { ..deal, count: 1 }))
}

pub fn audit(month: Month) {
  var books = Books { plan: month.plan }
  books.accounts = all_parties.map(party => books.opening(party))
  expect accounts_of(month, 0) == books.accounts
  for hour in 0..360 {
    before = books.deals.size
    books.enter_hour(month, hour)
    expect one_by_one(month.deals.filter(deal => deal.hour == hour)) == books.deals[before..]

    if hour % 12 == 11 { books.enter_night(hour / 12) }
    expect accounts_of(month, hour + 1) == books.accounts
  }

  expect one_by_one(month.deals) == books.deals
  expect month.shortages == books.shortages
  expect month.spoilage == books.spoilage
  expect month.meetings == books.meetings
  expect month.journeys == Paddler.all.flat_map(paddler => books.journeys(month, paddler))
}

test "every deal, night, meeting and journey of a sample month agrees with the auditor's books" {
  month = Month(sample_plan(each(Kind.all), each(0..samples.seeds), each(Season.all)))
  expect month.deals.size > 0
  audit(month)
}

test "so does the month of any plan at all" (plan: Plan) { audit(Month(plan)) }
