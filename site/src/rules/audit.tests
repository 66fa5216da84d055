// An auditor, who keeps a separate set of books from the brief's rules and checks a month against
// them. None of the code that trades is used here, so a slip in it can't hide on both sides.
import ./goods { Good }
import ./lake
import ./month { Month }
import ./plan { Plan }
import ./records { Deal, Party, all_parties }
import ./samples { Kind, sample_plan }
import ./season { Season }
import ./town { Home }

// `stock` has the day that each item was made, for each good.
data Account { coins: Int, stock: List<List<Int>> }

fn account(month: Month, party: Party, hour: Int) -> Account {
  trader = month.trader(party, hour)
  stock = Good.all.map(good => {
    trader.items.filter(item => item.good == good).map(item => Int(item.made_on)).sorted()
  })

  Account { coins: trader.coins, stock }
}

fn faded(price: Int, deal: Deal) -> Int {
  if deal.good != :fish { return price }
  max(1, (price * (10 - 2 * deal.age) + 5) / 10)
}

fn least(month: Month, deal: Deal) -> Int {
  match deal.seller {
    :home(home) => {
      expect home.makes == deal.good
      faded([4, 3, 5][Int(deal.good)], deal)
    }
    :canoe(paddler) => {
      canoe = month.plan.canoe(paddler)
      order = canoe.orders[Int(deal.good)]
      expect order.sells
      if canoe.marks_down { faded(order.sell_price, deal) } else { order.sell_price }
    }
  }
}

// Also checks that the buyer has room for one more.
fn most(month: Month, deal: Deal, buyer: Account) -> Int {
  held = buyer.stock[Int(deal.good)].size
  match deal.buyer {
    :home(home) => {
      nightly = home.during(month.plan.season).nightly_use(deal.good)
      expect home.makes != deal.good and held < nightly * [2, 4, 4][Int(deal.good)]
      hunger = if held < nightly { 3 } else { 0 }
      faded([9, 7, 10][Int(deal.good)] + home.premium + hunger, deal)
    }
    :canoe(paddler) => {
      order = month.plan.canoe(paddler).orders[Int(deal.good)]
      expect order.buys and held < order.up_to and buyer.stock.sum(days => days.size) < 16
      faded(order.buy_price, deal)
    }
  }
}

// Where a party was at the start of an hour, and at the end of it.
fn whereabouts(month: Month, party: Party, hour: Int) -> (lake.Spot, lake.Spot) {
  match party {
    :home(home) => (home.spot, home.spot)
    :canoe(paddler) => {
      step = month.timetables[Int(paddler)][hour]
      (step.from, step.to)
    }
  }
}

fn enter_deal(edit books: List<Account>, month: Month, deal: Deal) {
  (seller, buyer, good) = (deal.seller.seat(), deal.buyer.seat(), Int(deal.good))
  (from, to) = whereabouts(month, deal.seller, deal.hour)
  other = whereabouts(month, deal.buyer, deal.hour)
  expect to == other.1 or (to, from) == other

  for _ in 0..deal.count {
    expect least(month, deal) <= deal.price <= most(month, deal, books[buyer])
    expect books[buyer].coins >= deal.price
    oldest = books[seller].stock[good].remove(0)
    expect deal.age == deal.hour / 12 - oldest
    books[buyer].stock[good].push(oldest)
    books[buyer].stock[good].sort()
    books[buyer].coins -= deal.price
    books[seller].coins += deal.price
  }
}

fn enter_night(edit books: List<Account>, month: Month, day: Int) {
  var goods_lacked = List.filled(Home.all.size, 0)
  for seat, home in Home.all {
    for good in Good.all {
      edit stock = books[seat].stock[Int(good)]
      wanted = home.during(month.plan.season).nightly_use(good)
      lacking = max(0, wanted - stock.size)
      stock.remove_range(0, wanted - lacking)
      noted = month.shortages.filter(it => (it.day, it.home, it.good) == (day, home, good))
      expect noted.sum(it => it.count) == lacking
      if lacking > 0 { goods_lacked[seat] += 1 }
    }
  }

  for seat, party in all_parties {
    noted = month.spoilage.filter(it => it.day == day and it.party == party)
    expect noted.sum(it => it.count) == books[seat].stock[0].count(caught => caught <= day - 3)
    books[seat].stock[0].retain(caught => caught > day - 3)
  }

  if day == 29 { return }
  for seat, home in Home.all {
    edit stock = books[seat].stock[Int(home.makes else continue)]
    output = home.during(month.plan.season).output()
    for _ in 0..(output * (4 - goods_lacked[seat])).ceil_div(4) {
      if stock.size < 2 * output { stock.push(day + 1) }
    }
  }
}

pub fn audit(month: Month) {
  var books = all_parties.map(party => account(month, party, 0))
  for hour in 0..360 {
    for deal in month.deals {
      if deal.hour == hour { enter_deal(edit books, month, deal) }
    }

    if hour % 12 == 11 { enter_night(edit books, month, hour / 12) }
    expect books == all_parties.map(party => account(month, party, hour + 1))
  }
}

test "every deal, supper and catch of a sample month agrees with the auditor's books" {
  month = Month(sample_plan(each(Kind.all), each(0..samples.seeds), each(Season.all)))
  expect month.deals.size > 0
  audit(month)
}

test "so does the month of any plan at all" (plan: Plan) { audit(Month(plan)) }
