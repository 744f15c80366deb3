// How a catalog writes numbers.
part proofs/style

import json { Json }
import ./number { Digit, Number, Places }

type Symbol = Text where it.size <= 64
type Separator = Text where 1 <= it.size <= 64
type GroupSize = Int where 1 <= it <= 9
type Scale = Int where -20 <= it <= 20
type Cap = Int where 1 <= it <= 999_999_999
type CapMark = Text where 1 <= it.size <= 64
type Digits = Text where it.char_count() == 10, "must have ten characters"

// What all of a locale's numbers have in common. The rules keep two numbers from printing alike.
pub data Symbols is Json {
  decimal: Separator = ".",
  group: Symbol = "",
  group_size: GroupSize = 3,
  higher_group_size: GroupSize? = none,  // 2 in India, for 12,34,567
  min_grouping: GroupSize = 1,           // 2 in Spain, for 1234 but 12.345
  minus: Separator = "-",
  digits: Digits = "0123456789",
}
  where decimal != group, "decimal and group can't be the same",
    not has_repeat(digits), "digits can't have a character twice",
    not has_any_of(decimal, digits), "decimal can't contain a character of digits",
    not has_any_of(group, digits), "group can't contain a character of digits",
    not has_any_of(minus, digits), "minus can't contain a character of digits"

fn has_repeat(text: Str) -> Bool {
  chars = text.char_list()
  chars.any(char => chars.count(each => each == char) > 1)
}

fn has_any_of(text: Str, others: Str) -> Bool {
  chars = others.char_list()
  text.char_list().any(char => chars.has(char))
}

// A named way to show a number, such as a price or a percentage.
pub data Style is Json {
  min_decimals: Places? = none,
  max_decimals: Places? = none,
  scale: Scale = 0,  // The number is first multiplied by ten to this power.
  grouping: Bool = true,
  prefix: Symbol = "",
  suffix: Symbol = "",
  cap: Cap? = none,  // It's shown in place of a greater number, with the mark after it.
  cap_mark: CapMark? = none,
}
  where is_ordered(min_decimals, max_decimals), "min_decimals can't be over max_decimals",
    cap_mark is none or cap is not none, "cap_mark needs a cap"

fn is_ordered(least: Places?, most: Places?) -> Bool { (least else 0) <= (most else return true) }

fn Style.mark(self) -> Str { @cap_mark else "+" }

// Whether the mark reads as decimal places that the cap itself can be shown with. With a cap of 99
// and the mark ".0", 250 would print just as 99.0 does.
pub fn Style.has_ambiguous_mark(self, symbols: Symbols) -> Bool {
  if @min_decimals is not none or @max_decimals is not none { return false }
  places = (@mark().strip_prefix(symbols.decimal) else return false).char_list()
  zero = symbols.digits.char_list()[0]
  places.size >= max(-@scale, 1) and places.all(char => char == zero)
}

// A number with just the digits that the reader sees. Both its text and its plural form are taken
// from here, so they can't disagree. If it's capped, those digits are the cap's.
pub type Displayed {
  pub readonly number: Number,
  pub readonly is_capped: Bool = false,
  style: Style,
}
  // A capped number is the cap, with just the places that min_decimals asks for.
  claim if @is_capped {
    @style.cap is some(cap)
      and @number.units(0) == cap
      and @number.is_whole()
      and not @number.is_negative
      and @number.fraction.size == (@style.min_decimals else 0)
  }

  // No number is shown as more than its cap.
  claim if @style.cap is some(cap) { not @number.exceeds(cap) }

// The number to match against exact branches. "100+" isn't exactly 100, or any other number.
pub fn Displayed.exactly(self) -> read Number? {
  if @is_capped { none } else { @number }
}

// Whether a number that's within a cap has only as many places as its style could have left it.
pub spec fn Displayed.has_possible_places(self) -> Bool {
  if @style.cap is none or @is_capped { return true }
  places = @number.fraction.size
  if @style.min_decimals is none and @style.max_decimals is none { return places >= -@style.scale }
  places == (@style.min_decimals else 0) or @number.fraction.last() != 0
}

pub fn Style.display(self, value: Number) -> Displayed {
  // It's capped just when it would otherwise be shown as more than the cap.
  claim result.is_capped == (@cap is some(cap) and @uncapped(value).exceeds(cap))
  claim if not result.is_capped { result.number == @uncapped(value) }
  claim result.style == self and result.has_possible_places()

  uncapped = @uncapped(value)
  if @cap is some(cap) and uncapped.is_over(cap) {
    shown = number.of_count(cap).padded(@min_decimals else 0)
    return Displayed { number: shown, is_capped: true, style: self }
  }

  Displayed { number: uncapped, style: self }
}

// A style that sets neither count of decimals keeps the places that the number was sent with.
fn Style.uncapped(self, value: Number) -> Number {
  claim result.fraction.size >= (@min_decimals else 0)
  claim if @max_decimals is some(most) { result.fraction.size <= most }

  // It has no trailing zeros but those that its style asks for, or that it was sent with.
  claim if @min_decimals is none and @max_decimals is none {
    result.fraction.size == max(value.fraction.size - @scale, 0)
  } else {
    result.fraction.size == (@min_decimals else 0) or result.fraction.last() != 0
  }

  // It's the scaled value, rounded to the nearest that can be shown. A half goes away from zero.
  claim match @max_decimals {
    some(most) => result.units(most) == (value.units(most + @scale + 1) + 5) / 10
    none => every places: i32 { result.units(places) == value.units(places + @scale) }
  }

  claim result.is_negative == (value.is_negative and not result.is_zero())

  var number = value.times_ten_to(@scale)
  if @max_decimals is some(places) { number = number.rounded(places) }
  if @min_decimals is not none or @max_decimals is not none {
    number = number.padded(@min_decimals else 0)
  }

  number
}

// A list's length is shown as a number with no style.
pub fn display_length(length: Size) -> Displayed {
  claim result.number.units(0) == length and result.number.fraction.is_empty()
  claim not result.number.is_negative and result.style == Style {}

  Displayed { number: number.of_count(length), style: Style {} }
}

// Each of the number's digits, once and in order, with nothing else but the catalog's symbols.
pub spec fn Displayed.spelling(self, symbols: Symbols) -> [u8] {
  sign = if @number.is_negative { symbols.minus.bytes } else { [] }
  point = if @number.fraction.is_empty() { [] } else { symbols.decimal.bytes }
  sign
    + @style.prefix.bytes
    + @whole_spelling(symbols, @number.whole.size)
    + point
    + @number.fraction.flat_map(digit => symbols.glyph(digit))
    + @mark_spelling()
    + @style.suffix.bytes
}

spec fn Displayed.mark_spelling(self) -> [u8] {
  claim is_utf8(result) and (result.size > 0) == @is_capped

  if not @is_capped { return [] }
  if @style.cap_mark is some(mark) { mark.bytes } else { "+".bytes }
}

// The first `count` digits of the whole part.
spec fn Displayed.whole_spelling(self, symbols: Symbols, count: Int) -> [u8] {
  if not 0 < count <= @number.whole.size { return [] }
  @whole_spelling(symbols, count - 1)
    + @group_before(symbols, count)
    + symbols.glyph(@number.whole[count - 1])
}

// What comes before the last of those digits. Groups are counted from the point.
spec fn Displayed.group_before(self, symbols: Symbols, count: Int) -> [u8] {
  before_last_group = @number.whole.size - symbols.group_size
  distance = before_last_group - (count - 1)
  has_separator = @style.grouping
    and before_last_group >= symbols.min_grouping
    and count > 1
    and distance >= 0
    and distance % (symbols.higher_group_size else symbols.group_size) == 0
  if has_separator { symbols.group.bytes } else { [] }
}

spec fn Symbols.glyph(self, digit: Digit) -> [u8] { "{@digits.char_list()[digit]}".bytes }

pub fn Displayed.text(self, symbols: Symbols) -> Text {
  claim result.bytes == @spelling(symbols)

  glyphs = symbols.digits.char_list()
  whole = @number.whole[..]
  is_grouped = @style.grouping and whole.size >= symbols.group_size + symbols.min_grouping
  var text = if @number.is_negative { symbols.minus + @style.prefix } else { @style.prefix }
  spec start = text.bytes
  for i, digit in whole {
    invariant text.bytes == start + @whole_spelling(symbols, i)

    if is_grouped and i > 0 and symbols.starts_group(whole.size - i) { text.add(symbols.group) }
    text.push_char(glyphs[digit])
  }

  if not @number.fraction.is_empty() { text.add(symbols.decimal) }
  spec up_to_point = text.bytes
  for i, digit in @number.fraction {
    invariant text.bytes
      == up_to_point + @number.fraction[..i].flat_map(each => symbols.glyph(each))

    text.push_char(glyphs[digit])
  }

  if @is_capped { text.add(@style.mark()) }
  text + @style.suffix
}

// Whether a separator goes before the last `count` digits of a whole number.
fn Symbols.starts_group(self, count: Size) -> Bool {
  count >= @group_size and (count - @group_size) % (@higher_group_size else @group_size) == 0
}

// One of a date's numbers.
pub type Numeral = Int where 0 <= it <= 9999

// It's never grouped. If it's padded, it has at least two digits.
pub fn Symbols.numeral(self, value: Numeral, is_padded: Bool) -> Text {
  claim result.bytes == @numeral_spelling(value, if is_padded { 2 } else { 1 })

  glyphs = @digits.char_list()
  var text = ""
  if value >= 1000 { text.push_char(glyphs[value / 1000]) }
  if value >= 100 { text.push_char(glyphs[value / 100 % 10]) }
  if value >= 10 or is_padded { text.push_char(glyphs[value / 10 % 10]) }
  text.push_char(glyphs[value % 10])
  text
}

// The number in base ten, with zeros before it up to that width.
pub spec fn Symbols.numeral_spelling(self, value: Int, width: Int) -> [u8] {
  decreases max(value, 0) + max(width, 0)

  if value < 0 or (value == 0 and width <= 0) { return [] }
  @numeral_spelling(value / 10, width - 1) + @glyph(Digit(value % 10))
}
