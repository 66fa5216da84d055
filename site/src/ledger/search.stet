// Which deals a search finds.
import extra/data_table { Query }
import ../rules/calendar { day_of }
import ../rules/records { Deal }
import ../words

// What was typed, taken apart. "Day 3, 6:00 Bayi" has the day 3, the hour 6, and the other words
// "6:00" and "bayi".
pub type Search { day: Int?, whole_hours: List<Int>, other_words: List<Text> }

// A deal is found if each word is part of its seller, its buyer or its good. A search that names a
// day finds only that day's deals, and there a word may be part of the time too. A whole time finds
// just that hour, so "6:00" doesn't find 16:00, though "6" does.
pub fn Search.finds(self, deal: Deal) -> Bool {
  day = @day else return @other_words.all(word => is_in_names(word, deal))
  if day != day_of(deal.hour) + 1 { return false }
  time = words.time_of_day(deal.hour)
  @whole_hours.all(hour => hour == whole_hour(time))
    and @other_words.all(word => is_in_names(word, deal) or time.contains(word))
}

fn is_in_names(word: Str, deal: Deal) -> Bool {
  [deal.seller.label(), deal.buyer.label(), deal.good.label].any(
    it => it.lower_ascii().contains(word)
  )
}

pub fn Search.new(typed: Str) -> Search {
  all_words = Query { search: typed }.search_words()
  whole_hours = all_words.filter_map(word => whole_hour(word))
  (day, phrase) = day_named_in(typed)
    else return Search { day: none, whole_hours, other_words: all_words }
  Search { day, whole_hours, other_words: all_words.filter(word => not phrase.contains(word)) }
}

// The number that follows "day", and the phrase that the two make, with the comma that may end it.
fn day_named_in(typed: Str) -> (Int, Text)? {
  lower = typed.lower_ascii()
  (_, some(rest)) = lower.cut_text("day") else return none
  start = rest.bytes.skip(0, ascii_set(" "))
  end = rest.bytes.skip(start, ascii_set("0123456789"))
  (try rest[start..end].to_int(), "day{rest[..end]},")
}

fn whole_hour(word: Str) -> Int? { (try word.strip_suffix(":00")).parse_digits(10) }
