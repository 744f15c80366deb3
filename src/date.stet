// A Gregorian date that a caller sent, with or without a time. It has no time zone.
import time { TimeOfDay }

pub data Date { day: time.Date, clock: TimeOfDay? } where day.year >= 1

const day_size = "2027-01-08".size

// Reads 2027-01-08, which may end in T14:05 or T14:05:09.
pub fn parse(text: [u8]) -> Date? {
  day = try time.Date.parse(try text.slice(0, day_size))
  if day.year < 1 { return none }
  if text.size == day_size { return Date { day, clock: none } }
  Date { day, clock: try parse_clock(text[day_size..]) }
}

fn parse_clock(text: [u8]) -> TimeOfDay? {
  match text {
    ['T', _, _, ':', _, _] => TimeOfDay.of(try two_digits(text, 1), try two_digits(text, 4), 0)
    ['T', _, _, ':', _, _, ':', _, _] =>
      TimeOfDay.of(try two_digits(text, 1), try two_digits(text, 4), try two_digits(text, 7))
    else => none
  }
}

fn two_digits(text: [u8], at: Size) -> Int? {
  require at + 2 <= text.size

  if text[at] is not '0'..='9' or text[at + 1] is not '0'..='9' { return none }
  Int(text[at] - '0') * 10 + Int(text[at + 1] - '0')
}

// The date as `parse` reads it.
pub fn Date.plain(self) -> Text {
  if @clock is some(clock) { "{@day}T{clock}" } else { "{@day}" }
}
