// Exact decimal numbers, kept as their digits. 1 and 1.0 differ, as they do to a plural rule.

pub const max_digits = 100  // on each side of the point, in a number that's read

pub type Digit = u8 where it <= 9

// `whole` has no leading zeros, apart from a lone one, and zero is never negative.
pub type Number {
  pub readonly is_negative: Bool,
  pub readonly whole: List<Digit>,
  pub readonly fraction: List<Digit>,
}

fn tidy(is_negative: Bool, whole: [Digit], fraction: [Digit]) -> Number {
  first = whole.find_where(digit => digit != 0) else return Number {
    is_negative: is_negative and fraction.any(digit => digit != 0),
    whole: [0],
    fraction,
  }

  Number { is_negative, whole: whole[first..], fraction }
}

// Reads a number as JSON writes one, such as -1.50 or 2e-7.
pub fn parse(text: Str) -> Number? {
  lower = text.lower_ascii()
  (mantissa, exponent) = lower.cut('e')
  (whole, fraction) = mantissa.trim_prefix("-").cut('.')
  written = tidy(
    mantissa.starts_with("-"),
    try digits_of(whole),
    if fraction is some(places) { try digits_of(places) } else { [] },
  )
  number = written.times_ten_to(try Power.of(try (exponent else "0").to_int()))
  if number.whole.size > max_digits or number.fraction.size > max_digits { return none }
  number
}

fn digits_of(text: Str) -> List<Digit>? {
  if text.is_empty() { return none }
  var digits = List<Digit>()
  for byte in text.bytes {
    if byte is not '0'..='9' { return none }
    digits.push(byte - '0')
  }

  digits
}

pub type Power = Int where -2 * max_digits <= it <= 2 * max_digits

// Moves the point, so 150 becomes 1.50 and 0.125 becomes 12.5.
pub fn Number.times_ten_to(self, power: Power) -> Number {
  digits =
    zeros(max(-power - @whole.size, 0)) + @whole + @fraction + zeros(max(power - @fraction.size, 0))
  point = max(@whole.size + power, 0)
  tidy(@is_negative, digits[..point], digits[point..])
}

fn zeros(count: Size) -> List<Digit> { List.filled(count, Digit(0)) }

pub type Places = Int where 0 <= it <= max_digits

// Rounds to at most that many places. A half goes away from zero.
pub fn Number.rounded(take self, places: Places) -> Number {
  next = @fraction.get(places) else return self
  var digits = zeros(1) + @whole + @fraction[..places]  // The zero makes room for a carry.
  if next >= 5 {
    for i in reverse 0..digits.size {
      if digits[i] < 9 {
        digits[i] += 1
        break
      }

      digits[i] = 0
    }
  }

  point = digits.size - places
  tidy(@is_negative, digits[..point], digits[point..])
}

// Adds or drops trailing zeros, to have as few places as possible, but at least that many.
pub fn Number.padded(take self, places: Places) -> Number {
  kept = @significant_fraction()
  Number { ..self, fraction: kept + zeros(max(places - kept.size, 0)) }
}

// The fraction without its trailing zeros.
pub fn Number.significant_fraction(self) -> [Digit] {
  last = @fraction.find_last_where(digit => digit != 0) else return []
  @fraction[..last + 1]
}

// The number as JSON writes it, with all of its places.
pub fn Number.plain(self) -> Text {
  var text = if @is_negative { "-" } else { "" }
  for digit in @whole { text.push('0' + digit) }
  if not @fraction.is_empty() { text.push('.') }
  for digit in @fraction { text.push('0' + digit) }
  text
}
