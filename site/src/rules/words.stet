// How times and counts are written.

pub fn time_of_day(minute: Int) -> Text { "{(minute / 60).zero_pad(2)}{past_the_hour(minute)}" }

pub fn past_the_hour(minute: Int) -> Text { ":{(minute % 60).zero_pad(2)}" }

// Buses go by letters, so that nobody takes one for a route.
pub fn letter(bus: Int) -> Text { "{Char(u8(Int('A') + bus))}" }

pub fn buses(count: Int) -> Text { count.with_noun("bus", "buses") }

pub fn minutes(count: Int) -> Text { count.with_noun("minute", "minutes") }

pub fn listed(items: [Text]) -> Text {
  if items.size < 2 { return items.join("") }
  "{items[..items.size - 1].join(", ")} and {items[items.size - 1]}"
}

expect time_of_day(425) == "07:05"
expect listed(["a"]) == "a" and listed(["a", "b", "c"]) == "a, b and c"
