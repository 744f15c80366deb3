// Exact decimal numbers, kept as their digits. 1 and 1.0 differ, as they do to a plural rule.
part proofs/number

pub const max_digits = 100  // on each side of the point, in a number that's read

pub type Digit = u8 where it <= 9

pub type Number {
  pub readonly is_negative: Bool,
  pub readonly whole: List<Digit>,
  pub readonly fraction: List<Digit>,
}
  // There are no leading zeros, apart from a lone one, and zero is never negative.
  claim @whole.size == 1 or (@whole.size > 1 and @whole[0] != 0)
  claim if @is_negative { not @is_zero() }

pub spec fn Number.is_zero(self) -> Bool {
  (every digit in @whole { digit == 0 }) and every digit in @fraction { digit == 0 }
}

// The number without its sign, times ten to the power of `places`, and rounded down. So 12.34 has
// 123 units of one place, and 12340 of three.
pub spec fn Number.units(self, places: Int) -> Int {
  leading(@whole + @fraction, @whole.size + places)
}

// The whole number that the first `count` digits make, with zeros after them if they run out.
pub spec fn leading(digits: [Digit], count: Int) -> Int {
  claim result >= 0

  if count <= 0 {
    0
  } else {
    leading(digits, count - 1) * 10 + digit_at(digits, count - 1)
  }
}

spec fn digit_at(digits: [Digit], at: Int) -> Int {
  if 0 <= at < digits.size { Int(digits[at]) } else { 0 }
}

fn tidy(is_negative: Bool, whole: [Digit], fraction: [Digit]) -> Number {
  claim result.fraction == fraction and result.is_negative == (is_negative and not result.is_zero())
  claim every places: Int {
    result.units(places) == leading(whole + fraction, whole.size + places)
  } by {
    same_digits(
      result.whole + fraction,
      whole + fraction,
      whole.size - result.whole.size,
      result.whole.size + places,
    )
  }

  first = whole.find_where(digit => digit != 0) else return Number {
    is_negative: is_negative and fraction.any(digit => digit != 0),
    whole: [0],
    fraction,
  }

  Number { is_negative, whole: whole[first..], fraction }
}

// Reads a number as JSON writes one, such as -1.50 or 2e-7.
pub fn parse(text: Str) -> Number? {
  lower = text.lower_ascii()
  (mantissa, exponent) = lower.cut('e')
  (whole, fraction) = mantissa.trim_prefix("-").cut('.')
  written = tidy(
    mantissa.starts_with("-"),
    try digits_of(whole),
    if fraction is some(places) { try digits_of(places) } else { [] },
  )
  number = written.times_ten_to(try Power.of(try (exponent else "0").to_int()))
  if number.whole.size > max_digits or number.fraction.size > max_digits { return none }
  number
}

fn digits_of(text: Str) -> List<Digit>? {
  if text.is_empty() { return none }
  var digits = List<Digit>()
  for byte in text.bytes {
    if byte is not '0'..='9' { return none }
    digits.push(byte - '0')
  }

  digits
}

pub fn of_count(count: Size) -> Number {
  claim result.units(0) == count and result.fraction.is_empty() and not result.is_negative

  tidy(false, digits_of_count(count), [])
}

fn digits_of_count(count: Size) -> List<Digit> {
  claim leading(result, result.size) == count
  decreases count

  if count == 0 { return [] }
  var digits = digits_of_count(count / 10)
  digits.push(Digit(count % 10))
  digits
}

// Goes by worth, so 99.01 exceeds 99, and 99.0 doesn't.
pub spec fn Number.exceeds(self, limit: Int) -> Bool {
  not @is_negative and (@units(0) > limit or (@units(0) == limit and not @is_whole()))
}

pub spec fn Number.is_whole(self) -> Bool {
  every digit in @fraction { digit == 0 }
}

pub fn Number.is_over(self, limit: Size) -> Bool {
  claim result == @exceeds(limit)

  if @is_negative { return false }
  var whole = 0
  for at, digit in @whole {
    // It stops once the limit is passed, so a number of any length can't overflow.
    invariant whole == leading(@whole + @fraction, at) and whole <= limit

    whole = whole * 10 + digit
    if whole > limit {
      proof more_digits_are_more(@whole + @fraction, at + 1, @whole.size)
      return true
    }
  }

  whole == limit and @fraction.any(digit => digit != 0)
}

pub type Power = Int where -2 * max_digits <= it <= 2 * max_digits

// Moves the point, so 150 becomes 1.50 and 0.125 becomes 12.5.
pub fn Number.times_ten_to(self, power: Power) -> Number {
  claim every places: i32 { result.units(places) == @units(places + power) }
  claim result.fraction.size == max(@fraction.size - power, 0)
  claim result.is_negative == (@is_negative and not result.is_zero())

  digits =
    zeros(max(-power - @whole.size, 0)) + @whole + @fraction + zeros(max(power - @fraction.size, 0))
  point = max(@whole.size + power, 0)
  prove every places: Int { leading(digits, point + places) == @units(places + power) } by {
    same_digits(digits, @whole + @fraction, @whole.size + power - point, point + places)
  }

  tidy(@is_negative, digits[..point], digits[point..])
}

fn zeros(count: Size) -> List<Digit> { List.filled(count, Digit(0)) }

pub type Places = Int where 0 <= it <= max_digits

// Rounds to at most that many places. A half goes away from zero.
pub fn Number.rounded(take self, places: Places) -> Number {
  claim result.units(places) == (@units(places + 1) + 5) / 10
  claim result.fraction.size == min(@fraction.size, places)
  claim result.is_negative == (@is_negative and not result.is_zero())

  next = @fraction.get(places) else return self
  spec exact = @whole + @fraction
  var digits = zeros(1) + @whole + @fraction[..places]  // The zero makes room for a carry.
  spec cut = digits
  proof same_digits(cut, exact, -1, cut.size)
  if next >= 5 {
    for i in reverse 0..digits.size {
      invariant digits.size == cut.size and i > 0

      // The carry has turned a run of nines into zeros, and hasn't touched the digits before them.
      invariant every at in 0..i { digits[at] == cut[at] }
      invariant every at in i..cut.size { cut[at] == 9 and digits[at] == 0 }

      if digits[i] < 9 {
        digits[i] += 1
        proof carry_adds_one(cut, digits, i, cut.size)
        break
      }

      digits[i] = 0
    }
  }

  point = digits.size - places
  tidy(@is_negative, digits[..point], digits[point..])
}

// Adds or drops trailing zeros, to have as few places as possible, but at least that many.
pub fn Number.padded(take self, places: Places) -> Number {
  claim every unit: Int { result.units(unit) == @units(unit) }
  claim result.is_negative == @is_negative and result.is_whole() == @is_whole()
  claim result.fraction.size == places
    or (result.fraction.size > places and result.fraction.last() != 0)

  kept = @significant_fraction()
  Number { ..self, fraction: kept + zeros(max(places - kept.size, 0)) }
}

// The fraction without its trailing zeros.
pub fn Number.significant_fraction(self) -> [Digit] {
  last = @fraction.find_last_where(digit => digit != 0) else return []
  @fraction[..last + 1]
}

// The number as JSON writes it, with all of its places.
pub fn Number.plain(self) -> Text {
  claim result.bytes == @spelling()

  var text = if @is_negative { "-" } else { "" }
  for digit in @whole { text.push('0' + digit) }
  if not @fraction.is_empty() { text.push('.') }
  for digit in @fraction { text.push('0' + digit) }
  text
}

pub spec fn Number.spelling(self) -> [u8] {
  sign = if @is_negative { "-".bytes } else { [] }
  point = if @fraction.is_empty() { [] } else { ".".bytes }
  sign + @whole.map(digit => u8('0' + digit)) + point + @fraction.map(digit => u8('0' + digit))
}
