// The households: where they live, what they make and use, and the prices that they accept.
import ./calendar { Day }
import ./goods { Good, Price }
import ./lake { Spot }
import ./season { Season }
import ./trade { Ask, Bid, Trader }

// `premium` is how much more than the usual limit a household pays for anything.
pub table Home | label: Str | spot: Spot | makes: Good? | usual_output: Size | savings: Size
    | premium: Int {
  reed_end    | "Reed End"      | :reed_jetty     | :fish     | 9 | 120  | 0
  far_pens    | "Far Pens"      | :pens_jetty     | :fish     | 8 | 120  | 0
  woodyard    | "Woodyard"      | :woodyard_jetty | :firewood | 6 | 120  | 0
  mangrove    | "Mangrove Camp" | :mangrove_jetty | :firewood | 7 | 120  | 0
  mill        | "Maize Mill"    | :mill_jetty     | :flour    | 7 | 120  | 0
  gari        | "Gari Landing"  | :gari_jetty     | :flour    | 7 | 120  | 0
  school      | "School"        | :school_jetty   | none      | 0 | 1200 | 0
  old_quarter | "Old Quarter"   | :old_jetty      | none      | 0 | 850  | -1
  guesthouse  | "Guesthouse"    | :guest_jetty    | none      | 0 | 1300 | 3
}

// How many of a good a household uses each night.
table usual_use(home: Home, good: Good) -> Size {
  :school                | :fish or :flour    => 2
  :old_quarter           | :fish              => 2
  :guesthouse            | :fish or :firewood => 2
  :woodyard or :mangrove | :fish              => 2
  _                      | _                  => 1
}

pub table usual_ask(good: Good) -> Price {
  :fish     => 4
  :firewood => 3
  :flour    => 5
}

pub table usual_bid(good: Good) -> Int {
  :fish     => 9
  :firewood => 7
  :flour    => 10
}

// A household that has too little for tonight pays this much more.
pub const hunger_premium = 3

// How many nights' supply a household buys ahead.
table nights_ahead(good: Good) -> Size {
  :fish => 2
  else  => 4
}

// A household stops making its good once it has this many days' output unsold.
const days_of_output = 2

// A home as it is in one season.
pub data Household { home: Home, season: Season }

pub fn Home.during(self, season: Season) -> Household { Household { home: self, season } }

pub fn Household.nightly_use(self, good: Good) -> Size {
  usual_use(@home, good) * @season.scale(good)
}

// Each good that was lacking last night costs a household a quarter of today's output.
pub fn Household.output(self, goods_lacked: Size = 0) -> Size {
  require goods_lacked <= 3

  full = @home.usual_output * @season.scale(@home.makes else return 0)
  full - full * goods_lacked / 4
}

// The most of a good that a household has room for.
pub fn Household.room_for(self, good: Good) -> Size {
  if @home.makes == good { return @output() * days_of_output }
  @nightly_use(good) * nights_ahead(good)
}

// A household sells only what it makes, and keeps back what it will use tonight.
pub fn Household.ask(self, good: Good) -> Ask? {
  if @home.makes != good { return none }
  Ask { price: usual_ask(good), keeps: @nightly_use(good) }
}

// A household buys whatever it doesn't make. `in_store` is how many it already has.
pub fn Household.bid(self, good: Good, in_store: Size) -> Bid? {
  if @home.makes == good { return none }
  hunger = if in_store < @nightly_use(good) { hunger_premium } else { 0 }
  Bid { price: usual_bid(good) + @home.premium + hunger, up_to: @room_for(good) }
}

// A household on the first morning, with a day's output and two nights' supply of the rest.
pub fn Household.opening(self) -> Trader {
  claim result.coins == @home.savings
  claim every good: Good {
    stocked = if @home.makes == good { @output() } else { @nightly_use(good) * 2 }
    every day: Day { result.made_by(good, day) == stocked }
  }

  var trader = Trader(@home.savings, Good.all.sum(good => @room_for(good)))
  for good in Good.all {
    count = if @home.makes == good { @output() } else { @nightly_use(good) * 2 }
    trader.store(goods.Item { good, made_on: 0 }, count)
  }

  trader
}

expect Home.school.during(:calm).bid(:fish, 2) == Bid { price: 9, up_to: 4 }
expect Home.school.during(:calm).bid(:fish, 1) == Bid { price: 12, up_to: 4 }
expect Home.school.during(:harmattan).bid(:firewood, 1) == Bid { price: 10, up_to: 8 }
expect Home.old_quarter.during(:calm).bid(:flour, 1) == Bid { price: 9, up_to: 4 }
expect Home.mill.during(:calm).bid(:flour, 0) is none
expect Home.mill.during(:calm).ask(:flour) == Ask { price: 5, keeps: 1 }
expect Home.mill.during(:calm).ask(:fish) is none

expect [0, 1, 2].map(lacked => Home.far_pens.during(:calm).output(goods_lacked: lacked))
  == [8, 6, 4]

expect Home.woodyard.during(:harmattan).output() == 12

test "the town makes more of each good than it uses, so a shortage is never its own fault" {
  (season, good) = (each(Season.all), each(Good.all))
  households = Home.all.map(home => home.during(season))
  made = households.filter(it => it.home.makes == good).sum(it => it.output())
  expect made > households.sum(it => it.nightly_use(good))
}
