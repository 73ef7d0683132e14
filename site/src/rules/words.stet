// How times and counts are written.

// The text is a time such as "07:05", and a reader would take it for this minute of the day.
pub spec fn reads_as(text: Str, minute: Int) -> Bool {
  opaque

  [tens_of_hours, hours, ':', tens, ones] = text.bytes else return false
  [tens_of_hours, hours, ones].all(it => it.is_digit())
    and tens is '0'..='5'
    and minute
      == (tens_of_hours - '0') * 600 + (hours - '0') * 60 + (tens - '0') * 10 + (ones - '0')
}

pub fn time_of_day(minute: Int) -> Text {
  claim if 0 <= minute < 100 * 60 { reads_as(result, minute) }

  "{(minute / 60).zero_pad(2)}{past_the_hour(minute)}"
}

pub fn past_the_hour(minute: Int) -> Text { ":{(minute % 60).zero_pad(2)}" }

// Buses go by letters, so that nobody takes one for a route.
pub fn letter(bus: Int) -> Text { "{Char(u8(Int('A') + bus))}" }

pub fn buses(count: Int) -> Text { count.with_noun("bus", "buses") }

pub fn minutes(count: Int) -> Text { count.with_noun("minute", "minutes") }

pub fn hours(count: Int) -> Text { count.with_noun("hour", "hours") }

pub fn span(start: Int, end: Int) -> Text { "{time_of_day(start)} to {time_of_day(end)}" }

pub fn listed(items: [Text]) -> Text {
  if items.size < 2 { return items.join("") }
  "{items[..items.size - 1].join(", ")} and {items[items.size - 1]}"
}

expect time_of_day(425) == "07:05"
expect List.filled_by(15, letter).join("") == "ABCDEFGHIJKLMNO"
expect listed(["a"]) == "a" and listed(["a", "b", "c"]) == "a, b and c"
