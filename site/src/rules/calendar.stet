// The town's clock. Only daylight is counted, so hour 12 is dawn on the second day.

pub const hours_a_day = 12
pub const days_a_month = 30
pub const hours_a_month = hours_a_day * days_a_month

// Days and hours count from 0. The last of each is the dawn after the month has ended.
pub type Day = Int where 0 <= it <= days_a_month
pub type Hour = Int where 0 <= it <= hours_a_month

pub fn day_of(hour: Hour) -> Day { hour / hours_a_day }

pub fn is_dawn(hour: Int) -> Bool { hour % hours_a_day == 0 }

expect day_of(11) == 0 and day_of(12) == 1
expect is_dawn(24) and not is_dawn(23)
