// The three goods, and what age does to them.
import ./calendar { Day }

pub table Good | label: Str {
  fish         | "Fish"
  firewood     | "Firewood"
  flour        | "Flour"
}

// One fish, one bundle of firewood or one measure of flour.
pub data Item { good: Good, made_on: Day }

pub type Price = Int where 1 <= it <= 20, "A price is a whole number from 1 to 20."

// A fish is thrown out on the morning that it turns this many days old.
pub const fish_life = 4

pub fn Item.age(self, today: Day) -> Int { today - @made_on }

pub fn Item.is_spoiled(self, today: Day) -> Bool { @good == :fish and @age(today) >= fish_life }

// How much of its fresh value a fish has left.
pub table fish_percent(age: Int) -> Int {
  ..=0 => 100
  1    => 80
  2    => 60
  else => 40
}

// What a price for fresh goods comes to for goods of this age, to the nearest coin.
pub fn worth(price: Price, good: Good, age: Int) -> Price {
  claim result <= price
  claim if good != :fish or age <= 0 { result == price }

  // A fish loses a fifth a day for three days. Half a coin rounds up, and one coin is the least.
  spec fifths = price * (5 - age.clamp(0, 3))
  claim if good == :fish { result == max(1, (2 * fifths + 5) / 10) }

  // From 3 coins up, the first day's loss is too large to be rounded away.
  claim if good == :fish and age > 0 and price >= 3 { result < price }

  if good != :fish { return price }
  max(1, (price * fish_percent(age) + 50) / 100)
}

pub proof fn nothing_gains_by_waiting(price: Price, good: Good, age: Int, later: Int) {
  claim if age <= later { worth(price, good, later) <= worth(price, good, age) }
}

expect [0, 1, 2, 3].map(age => worth(10, :fish, age)) == [10, 8, 6, 4]
expect [0, 1, 2, 3].map(age => worth(7, :fish, age)) == [7, 6, 4, 3]
expect worth(1, :fish, 3) == 1
expect worth(7, :flour, 25) == 7
expect not Item { good: :fish, made_on: 2 }.is_spoiled(5)
expect Item { good: :fish, made_on: 2 }.is_spoiled(6)
expect not Item { good: :firewood, made_on: 0 }.is_spoiled(29)
