// Why two numbers never print alike. No symbol has a digit in it, so equal texts have equally many
// digits, and can be taken apart from the end, a digit and its separator at a time.
part of style

pub proof fn numbers_never_print_alike(a: Displayed, b: Displayed, symbols: Symbols) {
  require a.style == b.style, a.spelling(symbols) == b.spelling(symbols)
  claim a.number == b.number

  spells_chars(a, symbols)
  spells_chars(b, symbols)
  prove a.chars(symbols, a.digits().size) == b.chars(symbols, b.digits().size)
  counts_digits(a, symbols, a.digits().size)
  counts_digits(b, symbols, b.digits().size)
  same_start(a, b, symbols, a.digits().size)
}

spec fn Displayed.digits(self) -> [Digit] { @number.whole + @number.fraction }

spec fn Displayed.start(self, symbols: Symbols) -> [u8] {
  claim is_utf8(result) by { utf8_join(symbols.minus, @style.prefix) }

  (if @number.is_negative { symbols.minus.bytes } else { [] }) + @style.prefix.bytes
}

// What comes before the last of the first `count` digits.
spec fn Displayed.separator(self, symbols: Symbols, count: Int) -> [u8] {
  if count == @number.whole.size + 1 {
    symbols.decimal.bytes
  } else {
    @group_before(symbols, count)
  }
}

// The code points that are printed, up to the end of the first `count` digits.
spec fn Displayed.chars(self, symbols: Symbols, count: Int) -> [Int] {
  if not 0 < count <= @digits().size { return utf8_chars(@start(symbols)) }
  @chars(symbols, count - 1)
    + utf8_chars(@separator(symbols, count))
    + [symbols.code_of(@digits()[count - 1])]
}

spec fn Symbols.code_of(self, digit: Digit) -> Int { Int(u32(@digits.char_list()[digit])) }

spec fn Symbols.is_digit(self, code: Int) -> Bool { utf8_chars(@digits).has(code) }

spec fn Symbols.has_no_digit(self, codes: [Int]) -> Bool {
  every code in codes { not @is_digit(code) }
}

proof fn symbols_have_no_digit(symbols: Symbols) {
  claim symbols.has_no_digit(utf8_chars(symbols.decimal))
  claim symbols.has_no_digit(utf8_chars(symbols.group))
  claim symbols.has_no_digit(utf8_chars(symbols.minus))
}

proof fn digits_differ(symbols: Symbols, a: Digit, b: Digit) {
  claim symbols.is_digit(symbols.code_of(a))
  claim if symbols.code_of(a) == symbols.code_of(b) { a == b }
}

proof fn glyph_is_one_char(symbols: Symbols, digit: Digit) {
  claim is_utf8(symbols.glyph(digit))
    and utf8_chars(symbols.glyph(digit)) == [symbols.code_of(digit)]
}

// The same as `chars`, in UTF-8.
spec fn Displayed.bytes(self, symbols: Symbols, count: Int) -> [u8] {
  if not 0 < count <= @digits().size { return @start(symbols) }
  @bytes(symbols, count - 1) + @separator(symbols, count) + symbols.glyph(@digits()[count - 1])
}

proof fn decodes(shown: Displayed, symbols: Symbols, count: Int) {
  require 0 <= count <= shown.digits().size
  claim is_utf8(shown.bytes(symbols, count))
  claim utf8_chars(shown.bytes(symbols, count)) == shown.chars(symbols, count)
  decreases count

  if count > 0 {
    decodes(shown, symbols, count - 1)
    glyph_is_one_char(symbols, shown.digits()[count - 1])
  }
}

proof fn spells(shown: Displayed, symbols: Symbols, count: Int) {
  require 0 <= count <= shown.digits().size

  spec size = shown.number.whole.size
  claim shown.bytes(symbols, count)
    == shown.start(symbols)
      + if count <= size {
        shown.whole_spelling(symbols, count)
      } else {
        shown.whole_spelling(symbols, size)
          + symbols.decimal.bytes
          + shown.number.fraction[..count - size].flat_map(digit => symbols.glyph(digit))
      }

  decreases count

  if count > 0 { spells(shown, symbols, count - 1) }
}

proof fn spells_chars(shown: Displayed, symbols: Symbols) {
  claim utf8_chars(shown.spelling(symbols))
    == shown.chars(symbols, shown.digits().size) + utf8_chars(shown.style.suffix)

  spells(shown, symbols, shown.digits().size)
  decodes(shown, symbols, shown.digits().size)
}

proof fn counts_digits(shown: Displayed, symbols: Symbols, count: Int) {
  require 0 <= count <= shown.digits().size
  claim shown.chars(symbols, count).count(code => symbols.is_digit(code))
    == utf8_chars(shown.style.prefix).count(code => symbols.is_digit(code)) + count
  decreases count

  symbols_have_no_digit(symbols)
  if count > 0 { counts_digits(shown, symbols, count - 1) }
}

proof fn same_separator(symbols: Symbols, a: [Int], after_a: [Int], b: [Int], after_b: [Int]) {
  require a + after_a == b + after_b, symbols.has_no_digit(after_a), symbols.has_no_digit(after_b)
  require a.size > 0, b.size > 0, symbols.is_digit(a[a.size - 1]), symbols.is_digit(b[b.size - 1])
  claim a == b and after_a == after_b
}

// If two numbers print alike up to some digit, they agree so far on their digits and their point.
proof fn same_start(a: Displayed, b: Displayed, symbols: Symbols, count: Int) {
  require a.style == b.style, 0 <= count <= min(a.digits().size, b.digits().size)
  require a.chars(symbols, count) == b.chars(symbols, count)
  claim a.number.is_negative == b.number.is_negative
  claim a.digits()[..count] == b.digits()[..count]
  claim min(count, a.number.whole.size) == min(count, b.number.whole.size)
  decreases count

  if count == 0 {
    utf8_back(a.start(symbols), b.start(symbols))
  } else {
    digits_differ(symbols, a.digits()[count - 1], b.digits()[count - 1])
    if count > 1 {
      // In both texts, the separator is all that follows the digit before it.
      symbols_have_no_digit(symbols)
      digits_differ(symbols, a.digits()[count - 2], 0)
      digits_differ(symbols, b.digits()[count - 2], 0)
      same_separator(
        symbols,
        a.chars(symbols, count - 1),
        utf8_chars(a.separator(symbols, count)),
        b.chars(symbols, count - 1),
        utf8_chars(b.separator(symbols, count)),
      )
      utf8_back(a.separator(symbols, count), b.separator(symbols, count))
    }

    same_start(a, b, symbols, count - 1)
  }
}
