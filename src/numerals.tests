// Numbers and styles for generated tests, with a plain model of how the one is shown in the other.
import big { Integer }
import json

// Digits come in runs, so that long carries, trailing zeros and the longest numbers are common.
table Length | count: Size {
  one        | 1
  two        | 2
  five       | 5
  twenty     | 20
  longest    | 100
}

type Digit = Int where 0 <= it <= 9
type Runs = List<(Digit, Length)> where it.size <= 4
pub data Numeral { is_negative: Bool, whole: Runs, fraction: Runs }

fn digits_in(runs: Runs) -> Text {
  runs.map(((digit, length)) => "{digit}".repeat(length.count)).join("").last_bytes(100)
}

pub fn Numeral.text(self) -> Text {
  sign = if @is_negative { "-" } else { "" }
  whole = if @whole.is_empty() { "0" } else { digits_in(@whole) }
  if @fraction.is_empty() { sign + whole } else { "{sign}{whole}.{digits_in(@fraction)}" }
}

type Places = Int where 0 <= it <= 100
type Scale = Int where -20 <= it <= 20
pub data Format { least: Places?, most: Places?, scale: Scale? }

fn Format.min_decimals(self) -> Int? { min(try @least, @most else 100) }

pub fn Format.style(self) -> json.Writer {
  json.object()
    .int("min_decimals", @min_decimals())
    .int("max_decimals", @most.map(most => Int(most)))
    .int("scale", @scale else 0)
}

// What README.md says that the reader sees, written as JSON would write it.
pub fn Format.shown(self, sent: Str) -> Text {
  var units = Integer.parse_decimal(sent.replace(".", "")) else panic("not digits")
  var places = (sent.cut('.').1 else "").size - (@scale else 0)
  while places < (@min_decimals() else 0) {
    units = units.mul_int(10)
    places += 1
  }

  if @most is some(most) and places > most {
    units = units.div_rounded(Integer.from_int(10).pow(places - most), :half_up) else panic("by 0")
    places = most
  }

  var digits = units.abs().decimal().pad_start(places + 1, '0')
  if @least is not none or @most is not none {
    while places > (@min_decimals() else 0) and digits.ends_with("0") {
      _ = digits.pop()
      places -= 1
    }
  }

  if places > 0 { digits.insert(digits.size - places, ".") }
  if units.negative { "-" + digits } else { digits }
}

// The same, if the style also has this cap, and the usual mark.
pub fn Format.shown_under(self, cap: Int?, sent: Str) -> Text {
  plain = @shown(sent)
  limit = cap else return plain
  units = Integer.parse_decimal(plain.replace(".", "")) else panic("not digits")
  places = (plain.cut('.').1 else "").size
  if units.compare(Integer.from_int(10).pow(places).mul_int(limit)) <= 0 { return plain }
  least = @min_decimals() else 0
  if least == 0 { "{limit}+" } else { "{limit}.{"0".repeat(least)}+" }
}
