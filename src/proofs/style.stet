// Why two numbers never print alike. No symbol has a digit in it, so equal texts have equally many
// digits, and can be taken apart from the end, a digit and its separator at a time.
part of style

pub proof fn numbers_never_print_alike(a: Displayed, b: Displayed, symbols: Symbols) {
  require a.style == b.style, a.spelling(symbols) == b.spelling(symbols)

  // These hold of any style with no cap. For the rest, catalog.read and Style.display claim them.
  require not a.style.has_ambiguous_mark(symbols), a.has_possible_places(), b.has_possible_places()
  claim a.number == b.number and a.is_capped == b.is_capped

  spells_chars(a, symbols)
  spells_chars(b, symbols)
  if a.is_capped == b.is_capped {
    prove a.chars(symbols, a.digits().size) == b.chars(symbols, b.digits().size)
    counts_digits(a, symbols, a.digits().size)
    counts_digits(b, symbols, b.digits().size)
    same_start(a, b, symbols, a.digits().size)
  } else if a.is_capped {
    only_zeros_mimic_a_mark(a, b, symbols)
  } else {
    only_zeros_mimic_a_mark(b, a, symbols)
  }
}

spec fn Displayed.digits(self) -> [Digit] { @number.whole + @number.fraction }

spec fn Displayed.start(self, symbols: Symbols) -> [u8] {
  claim is_utf8(result) by { utf8_join(symbols.minus, @style.prefix) }

  (if @number.is_negative { symbols.minus.bytes } else { [] }) + @style.prefix.bytes
}

// What comes before the last of the first `count` digits.
spec fn Displayed.separator(self, symbols: Symbols, count: Int) -> [u8] {
  if count == @number.whole.size + 1 {
    symbols.decimal.bytes
  } else {
    @group_before(symbols, count)
  }
}

// The code points that are printed, up to the end of the first `count` digits.
spec fn Displayed.chars(self, symbols: Symbols, count: Int) -> [Int] {
  if not 0 < count <= @digits().size { return utf8_chars(@start(symbols)) }
  @chars(symbols, count - 1)
    + utf8_chars(@separator(symbols, count))
    + [symbols.code_of(@digits()[count - 1])]
}

spec fn Symbols.code_of(self, digit: Digit) -> Int { Int(u32(@digits.char_list()[digit])) }

spec fn Symbols.is_digit(self, code: Int) -> Bool { utf8_chars(@digits).has(code) }

spec fn Symbols.has_no_digit(self, codes: [Int]) -> Bool {
  every code in codes { not @is_digit(code) }
}

proof fn symbols_have_no_digit(symbols: Symbols) {
  claim symbols.has_no_digit(utf8_chars(symbols.decimal))
  claim symbols.has_no_digit(utf8_chars(symbols.group))
  claim symbols.has_no_digit(utf8_chars(symbols.minus))
}

proof fn digits_differ(symbols: Symbols, a: Digit, b: Digit) {
  claim symbols.is_digit(symbols.code_of(a))
  claim if symbols.code_of(a) == symbols.code_of(b) { a == b }
}

proof fn glyph_is_one_char(symbols: Symbols, digit: Digit) {
  claim is_utf8(symbols.glyph(digit))
    and utf8_chars(symbols.glyph(digit)) == [symbols.code_of(digit)]
}

// The same as `chars`, in UTF-8.
spec fn Displayed.bytes(self, symbols: Symbols, count: Int) -> [u8] {
  if not 0 < count <= @digits().size { return @start(symbols) }
  @bytes(symbols, count - 1) + @separator(symbols, count) + symbols.glyph(@digits()[count - 1])
}

proof fn decodes(shown: Displayed, symbols: Symbols, count: Int) {
  require 0 <= count <= shown.digits().size
  claim is_utf8(shown.bytes(symbols, count))
  claim utf8_chars(shown.bytes(symbols, count)) == shown.chars(symbols, count)
  decreases count

  if count > 0 {
    decodes(shown, symbols, count - 1)
    glyph_is_one_char(symbols, shown.digits()[count - 1])
  }
}

proof fn spells(shown: Displayed, symbols: Symbols, count: Int) {
  require 0 <= count <= shown.digits().size

  spec size = shown.number.whole.size
  claim shown.bytes(symbols, count)
    == shown.start(symbols)
      + if count <= size {
        shown.whole_spelling(symbols, count)
      } else {
        shown.whole_spelling(symbols, size)
          + symbols.decimal.bytes
          + shown.number.fraction[..count - size].flat_map(digit => symbols.glyph(digit))
      }

  decreases count

  if count > 0 { spells(shown, symbols, count - 1) }
}

proof fn spells_chars(shown: Displayed, symbols: Symbols) {
  claim utf8_chars(shown.spelling(symbols))
    == shown.chars(symbols, shown.digits().size)
      + utf8_chars(shown.mark_spelling())
      + utf8_chars(shown.style.suffix)

  spells(shown, symbols, shown.digits().size)
  decodes(shown, symbols, shown.digits().size)
  spec digits = shown.bytes(symbols, shown.digits().size)
  prove shown.spelling(symbols) == digits + (shown.mark_spelling() + shown.style.suffix.bytes)
}

proof fn counts_digits(shown: Displayed, symbols: Symbols, count: Int) {
  require 0 <= count <= shown.digits().size
  claim shown.chars(symbols, count).count(code => symbols.is_digit(code))
    == utf8_chars(shown.style.prefix).count(code => symbols.is_digit(code)) + count
  decreases count

  symbols_have_no_digit(symbols)
  if count > 0 { counts_digits(shown, symbols, count - 1) }
}

proof fn same_separator(symbols: Symbols, a: [Int], after_a: [Int], b: [Int], after_b: [Int]) {
  require a + after_a == b + after_b, symbols.has_no_digit(after_a), symbols.has_no_digit(after_b)
  require a.size > 0, b.size > 0, symbols.is_digit(a[a.size - 1]), symbols.is_digit(b[b.size - 1])
  claim a == b and after_a == after_b
}

// If two numbers print alike up to some digit, they agree so far on their digits and their point.
proof fn same_start(a: Displayed, b: Displayed, symbols: Symbols, count: Int) {
  require a.style == b.style, 0 <= count <= min(a.digits().size, b.digits().size)
  require a.chars(symbols, count) == b.chars(symbols, count)
  claim a.number.is_negative == b.number.is_negative
  claim a.digits()[..count] == b.digits()[..count]
  claim min(count, a.number.whole.size) == min(count, b.number.whole.size)
  decreases count

  if count == 0 {
    utf8_back(a.start(symbols), b.start(symbols))
  } else {
    digits_differ(symbols, a.digits()[count - 1], b.digits()[count - 1])
    if count > 1 {
      // In both texts, the separator is all that follows the digit before it.
      symbols_have_no_digit(symbols)
      digits_differ(symbols, a.digits()[count - 2], 0)
      digits_differ(symbols, b.digits()[count - 2], 0)
      same_separator(
        symbols,
        a.chars(symbols, count - 1),
        utf8_chars(a.separator(symbols, count)),
        b.chars(symbols, count - 1),
        utf8_chars(b.separator(symbols, count)),
      )
      utf8_back(a.separator(symbols, count), b.separator(symbols, count))
    }

    same_start(a, b, symbols, count - 1)
  }
}

proof fn chars_grow(shown: Displayed, symbols: Symbols, fewer: Int, count: Int) {
  require 0 <= fewer <= count <= shown.digits().size
  claim shown.chars(symbols, fewer).is_prefix_of(shown.chars(symbols, count))
  decreases count

  if fewer < count { chars_grow(shown, symbols, fewer, count - 1) }
}

// Two starts of one text are the same if each ends in a digit, and they have equally many.
proof fn same_cut(symbols: Symbols, a: [Int], b: [Int], text: [Int]) {
  require a.is_prefix_of(text), b.is_prefix_of(text), 0 < a.size <= b.size
  require symbols.is_digit(b[b.size - 1])
  require a.count(code => symbols.is_digit(code)) == b.count(code => symbols.is_digit(code))
  claim a == b

  prove b == a + b[a.size..]
}

// A number that prints as a capped one does begins with all of the cap's digits.
proof fn starts_with_cap(capped: Displayed, other: Displayed, symbols: Symbols) {
  spec count = capped.digits().size

  require capped.style == other.style
  require capped.chars(symbols, count).is_prefix_of(other.chars(symbols, other.digits().size))

  claim count <= other.digits().size and capped.chars(symbols, count) == other.chars(symbols, count)

  spec start = capped.chars(symbols, count)
  spec text = other.chars(symbols, other.digits().size)
  counts_digits(capped, symbols, count)
  counts_digits(other, symbols, other.digits().size)
  chars_grow(other, symbols, count, other.digits().size)
  digits_differ(symbols, capped.digits()[count - 1], 0)
  digits_differ(symbols, other.digits()[count - 1], 0)
  if start.size <= other.chars(symbols, count).size {
    same_cut(symbols, start, other.chars(symbols, count), text)
  } else {
    same_cut(symbols, other.chars(symbols, count), start, text)
  }
}

// If a number isn't over the cap, and has more after the cap's digits, that's a point and zeros.
proof fn has_only_zeros_left(capped: Displayed, other: Displayed) {
  spec count = capped.digits().size

  require capped.style == other.style, capped.is_capped, not other.is_capped
  require other.has_possible_places(), not other.number.is_negative, count < other.digits().size
  require capped.digits() == other.digits()[..count]
  require capped.number.whole.size == min(count, other.number.whole.size)

  claim other.number.whole.size == count and other.number.is_whole()
  claim other.style.min_decimals is none and other.style.max_decimals is none

  spec size = capped.number.whole.size
  number.same_digits(capped.digits(), other.digits(), 0, size)
  if other.number.whole.size > size {
    number.more_digits_are_more(other.digits(), size + 1, other.number.whole.size)
  }
}

proof fn spells_zeros(shown: Displayed, symbols: Symbols, places: Int) {
  spec size = shown.number.whole.size

  require shown.number.is_whole(), 1 <= places <= shown.number.fraction.size

  claim shown.chars(symbols, size + places)
    == shown.chars(symbols, size) + utf8_chars(symbols.decimal) + symbols.zeros(places)

  decreases places

  if places > 1 { spells_zeros(shown, symbols, places - 1) }
}

spec fn Symbols.zeros(self, count: Int) -> [Int] {
  claim result.size == max(count, 0) and every code in result { code == @code_of(0) }

  if count <= 0 { [] } else { @zeros(count - 1) + [@code_of(0)] }
}

spec fn Symbols.zero_bytes(self, count: Int) -> [u8] {
  if count <= 0 { [] } else { @zero_bytes(count - 1) + @glyph(0) }
}

proof fn zeros_decode(symbols: Symbols, count: Int) {
  claim is_utf8(symbols.zero_bytes(count))
  claim utf8_chars(symbols.zero_bytes(count)) == symbols.zeros(count)
  decreases max(count, 0)

  glyph_is_one_char(symbols, 0)
  if count > 0 { zeros_decode(symbols, count - 1) }
}

proof fn zeros_are_ambiguous(style: Style, symbols: Symbols, places: Int) {
  require style.min_decimals is none, style.max_decimals is none, places >= max(-style.scale, 1)
  require utf8_chars(style.mark()) == utf8_chars(symbols.decimal) + symbols.zeros(places)
  claim style.has_ambiguous_mark(symbols)

  zeros_decode(symbols, places)
  spec spelled = symbols.decimal.bytes + symbols.zero_bytes(places)
  utf8_back(style.mark(), spelled)
}

// So a capped number can only print as an uncapped one does if its mark is a point and zeros.
proof fn only_zeros_mimic_a_mark(capped: Displayed, other: Displayed, symbols: Symbols) {
  spec count = capped.digits().size

  require capped.style == other.style, capped.is_capped, not other.is_capped
  require other.has_possible_places()
  require capped.chars(symbols, count) + utf8_chars(capped.mark_spelling())
    == other.chars(symbols, other.digits().size)

  claim capped.style.has_ambiguous_mark(symbols)

  starts_with_cap(capped, other, symbols)
  same_start(capped, other, symbols, count)
  prove count != other.digits().size
  has_only_zeros_left(capped, other)
  spells_zeros(other, symbols, other.number.fraction.size)
  zeros_are_ambiguous(capped.style, symbols, other.number.fraction.size)
}
