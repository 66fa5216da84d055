// How times and amounts are written.
import ./rules/calendar { Hour, day_of, hours_a_day, hours_a_month }
import ./rules/records { Deal }
import ./rules/season { Season }

const dawn = 6

pub fn time_of_day(hour: Hour) -> Text { "{(dawn + hour % hours_a_day).zero_pad(2)}:00" }

pub fn moment(hour: Hour) -> Text {
  if hour == hours_a_month { "Month’s end" } else { "Day {day_of(hour) + 1}, {time_of_day(hour)}" }
}

pub fn age(days: Int) -> Text {
  if days == 0 { "fresh" } else { "{days.with_noun("day", "days")} old" }
}

pub fn deal(sold: Deal) -> Text {
  freshness = if sold.good == :fish { ", {age(sold.age)}," } else { "" }
  goods = "{sold.count} {sold.good.name}{freshness}"
  price = sold.total().with_noun("coin", "coins")
  "{sold.seller.label()} sold {goods} to {sold.buyer.label()} for {price}."
}

pub fn stop_limit(season: Season) -> Text? {
  "In {season.label}, a round has {try season.most_stops()} stops at most."
}

expect moment(0) == "Day 1, 06:00"
expect moment(359) == "Day 30, 17:00"
