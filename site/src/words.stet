// How times and amounts are written.
import ./rules/calendar { Hour, day_of, hours_a_day, hours_a_month }

const dawn = 6

pub fn time_of_day(hour: Hour) -> Text { "{(dawn + hour % hours_a_day).zero_pad(2)}:00" }

pub fn moment(hour: Hour) -> Text {
  if hour == hours_a_month { "Month’s end" } else { "Day {day_of(hour) + 1}, {time_of_day(hour)}" }
}

expect moment(0) == "Day 1, 06:00"
expect moment(359) == "Day 30, 17:00"
