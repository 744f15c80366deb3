// A Gregorian date that a caller sent, with or without a time. It has no time zone.
import time { TimeOfDay }

pub data Date { day: time.Date, clock: TimeOfDay? } where day.year >= 1

const day_size = "2027-01-08".size

// Reads 2027-01-08, which may end in T14:05 or T14:05:09.
pub fn parse(text: [u8]) -> Date? {
  // It reads every date that's written that way, and nothing else.
  claim if result is some(read_date) { read_date.is_written_as(text) }
  claim every sent: Date {
    if sent.is_written_as(text) { result == sent }
  }

  day = try time.Date.parse(try text.slice(0, day_size))
  if day.year < 1 { return none }
  if text.size == day_size { return Date { day, clock: none } }
  Date { day, clock: try parse_clock(text[day_size..]) }
}

fn parse_clock(text: [u8]) -> TimeOfDay? {
  match text {
    ['T', _, _, ':', _, _] => TimeOfDay.of(try two_digits(text, 1), try two_digits(text, 4), 0)
    ['T', _, _, ':', _, _, ':', _, _] =>
      TimeOfDay.of(try two_digits(text, 1), try two_digits(text, 4), try two_digits(text, 7))
    else => none
  }
}

fn two_digits(text: [u8], at: Size) -> Int? {
  require at + 2 <= text.size

  if text[at] is not '0'..='9' or text[at + 1] is not '0'..='9' { return none }
  Int(text[at] - '0') * 10 + Int(text[at + 1] - '0')
}

// The date as `parse` reads it.
pub fn Date.plain(self) -> Text {
  if @clock is some(clock) { "{@day}T{clock}" } else { "{@day}" }
}

pub spec fn Date.is_written_as(self, text: [u8]) -> Bool {
  has_day = has_pair(text, 0, @day.year / 100)
    and has_pair(text, 2, @day.year % 100)
    and has_field(text, 4, '-', @day.month)
    and has_field(text, 7, '-', @day.day)
  clock = @clock else return has_day and text.size == 10
  has_day
    and has_field(text, 10, 'T', clock.hour)
    and has_field(text, 13, ':', clock.minute)
    and clock.ms == 0
    and if text.size == 16 {
      clock.second == 0
    } else {
      text.size == 19 and has_field(text, 16, ':', clock.second)
    }
}

spec fn has_field(text: [u8], at: Int, mark: u8, value: Int) -> Bool {
  text.get(at) == mark and has_pair(text, at + 1, value)
}

spec fn has_pair(text: [u8], at: Int, value: Int) -> Bool {
  0 <= at < text.size - 1
    and Int(text[at]) - '0' == value / 10
    and Int(text[at + 1]) - '0' == value % 10
}

pub fn Date.days_since_monday(self) -> Size {
  claim result == @days_since_first_monday() % 7

  @day.weekday() - 1
}

// 0001-01-01 was a Monday.
pub spec fn Date.days_since_first_monday(self) -> Int {
  years = @day.year - 1
  years_past_february = if @day.month > 2 { years + 1 } else { years }
  leap_days = years_past_february / 4 - years_past_february / 100 + years_past_february / 400
  before_month = [0, 31, 59, 90, 120, 151, 181, 212, 243, 273, 304, 334][@day.month - 1]
  365 * years + leap_days + before_month + @day.day - 1
}
