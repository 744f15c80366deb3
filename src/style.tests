import ./numerals { Format, Numeral }
import ./samples { number_of }

fn show(value: Str, style: Str, symbols: Str) -> Text {
  exact = number_of(value)
  json.decode_strict<Style>(style).display(exact).text(json.decode_strict<Symbols>(symbols))
}

const english = `{"group":","}`
const spanish = `{"decimal":",","group":".","min_grouping":2}`
const dollars = `{"min_decimals":2,"max_decimals":2,"prefix":"$"}`
const badge = `{"cap":99}`

test show {
  "1234567.50", `{}`, english                              => "1,234,567.50"
  "123", `{}`, english                                     => "123"
  "2027", `{"grouping":false}`, english                    => "2027"
  "-999.995", dollars, english                             => "-$1,000.00"
  "-0.001", dollars, english                               => "$0.00"
  "1.04", `{"max_decimals":1}`, english                    => "1"
  "1.2345", `{"min_decimals":1}`, english                  => "1.2345"
  "150", `{"scale":-2}`, english                           => "1.50"
  "0.125", `{"scale":2,"suffix":" %"}`, spanish            => "12,5 %"
  "1234", `{}`, spanish                                    => "1234"
  "12345", `{}`, spanish                                   => "12.345"
  "123456789", `{}`, `{"group":",","higher_group_size":2}` => "12,34,56,789"
  "-1090.5", `{}`, `{"decimal":"٫","minus":"−","digits":"٠١٢٣٤٥٦٧٨٩"}` => "−١٠٩٠٫٥"
}

test "a cap is printed for a greater number, and for no other" {
  expect show(each("99.{"0".repeat(99)}1", "100", "9".repeat(100)), badge, english) == "99+"
  for value in ["0", "98.999", "99", "99.{"0".repeat(100)}", "-99.5", "-" + "9".repeat(100)] {
    expect show(value, badge, `{}`) == value
  }
}

test "a cap has its style's grouping and least places, and isn't scaled" {
  expect show("1e9", `{"cap":999999999}`, english) == "999,999,999+"
  expect show("1e9", `{"cap":9999,"grouping":false}`, english) == "9999+"
  expect show("1e9", `{"cap":9999,"min_decimals":1,"max_decimals":3}`, spanish) == "9999,0+"
  expect show("9900", `{"cap":99,"scale":-2}`, english) == "99.00"
  expect show("9901", `{"cap":99,"scale":-2}`, english) == "99+"
}

test "a number of any length is shown as big integers would work it out" (
  numeral: Numeral,
  format: Format,
) {
  expect show(numeral.text(), format.style().finish(), `{}`) == format.shown(numeral.text())
}

test "so is one with a cap, even a cap that's next to it" (
  numeral: Numeral,
  format: Format,
  any_cap: Cap,
) {
  whole = format.shown(numeral.text()).trim_prefix("-").cut('.').0.first_bytes(9)
  near = whole.to_int() else panic("not digits")
  for cap in [Int(any_cap), near - 1, near, near + 1].filter_map(each => Cap.of(each)) {
    expect show(numeral.text(), format.style().int("cap", cap).finish(), `{}`)
      == format.shown_under(cap, numeral.text())
  }
}

test "a carry runs through the longest number" {
  nines = "9".repeat(100)
  expect show("-{nines}.{nines}", `{"max_decimals":99}`, `{}`) == "-1" + "0".repeat(100)
  expect show("{nines}.{nines}", `{"scale":20,"min_decimals":79,"max_decimals":79}`, `{}`)
    == "1{"0".repeat(120)}.{"0".repeat(79)}"
  expect show("0.{"0".repeat(99)}5", `{"max_decimals":99}`, `{}`) == "0.{"0".repeat(98)}1"
  expect show("0.4{"9".repeat(99)}", `{"max_decimals":0}`, `{}`) == "0"
}

test "styles and symbols that make no sense are refused" {
  expect show("1", `{"min_decimals":2,"max_decimals":1}`, `{}`) fails json.Error { .. }
  expect show(
    "1",
    `{}`,
    each(`{"digits":"01"}`, `{"decimal":""}`, `{"group_size":0}`),
  ) fails json.Error { .. }
}

// There are only a few, so that generated symbols often share one. The Arabic two share a byte.
table Mark   | text: Str {
  point      | "."
  comma      | ","
  dash       | "-"
  zero       | "0"
  one        | "1"
  arabic_one | "١"
  arabic_dot | "٫"
}

type Marks = List<Mark> where it.size <= 2
type Small = Int where 1 <= it <= 2

fn joined(marks: Marks) -> Text { marks.map(mark => mark.text).join("") }

// A catalog's `numbers`. `zero` and `one` take the place of those digits.
data Numbers { decimal: Marks, group: Marks, minus: Marks, zero: Mark?, one: Mark?, size: Small }

fn Numbers.digits(self) -> Text { "{@zero?.text else "0"}{@one?.text else "1"}23456789" }

fn Numbers.read(self) -> Symbols? {
  json.try_decode<Symbols>(
    json.object()
      .text("decimal", joined(@decimal))
      .text("group", joined(@group))
      .text("minus", joined(@minus))
      .text("digits", @digits())
      .int("group_size", @size)
      .finish()
  )
}

// Each number of zeros and ones that has up to three digits before its point, and two after it.
fn binary_numbers() -> List<Number> {
  var numbers = List<Number>()
  for sign in ["", "-"] {
    for whole in ["0", "1", "10", "11", "100", "101", "110", "111"] {
      for fraction in ["", ".0", ".1", ".00", ".01", ".10", ".11"] {
        numbers.push(number_of(sign + whole + fraction))
      }
    }
  }

  numbers
}

test "with any symbols that are accepted, no two numbers print alike in one style" (
  numbers: Numbers,
  prefix: Marks,
  suffix: Marks,
  grouping: Bool,
) {
  symbols = numbers.read() else return
  style = Style { prefix: joined(prefix), suffix: joined(suffix), grouping }
  var printed = Map<Text, Text>()
  for value in binary_numbers() {
    expect printed.get_or_insert(style.display(value).text(symbols), value.plain()) == value.plain()
  }
}

type Shift = Int where -2 <= it <= 1

// Whether a number that's capped prints just as one that isn't.
fn has_lookalike(style: Style, symbols: Symbols) -> Bool {
  values = binary_numbers()
  shown = (values + values.map(value => value.times_ten_to(-style.scale))).map(
    value => style.display(value)
  )
  capped = style.display(number.of_count(1_000_000)).text(symbols)
  shown.any(each => not each.is_capped and each.text(symbols) == capped)
}

test "a mark is ambiguous just when it makes a capped number print as another does" (
  numbers: Numbers,
  prefix: Marks,
  has_point: Bool,
  rest: Marks,
  least: Small?,
  scale: Shift,
) {
  symbols = numbers.read() else Symbols {}
  zero = "{symbols.digits.char_list()[0]}"
  for ending in [joined(rest), copy zero, zero + zero] {
    mark = CapMark.of(if has_point { symbols.decimal + ending } else { ending }) else continue
    style = Style {
      min_decimals: least.map(n => Int(n)),
      scale: Int(scale),
      prefix: joined(prefix),
      cap: 10,
      cap_mark: mark,
    }

    expect style.has_ambiguous_mark(symbols) == has_lookalike(style, symbols)
  }
}

test "symbols are refused just when README.md says that they're faulty" (numbers: Numbers) {
  decimal = joined(numbers.decimal)
  group = joined(numbers.group)
  minus = joined(numbers.minus)
  digits = numbers.digits()
  is_faulty = decimal.is_empty()
    or minus.is_empty()
    or decimal == group
    or digits.char_list().any(digit => (digits + decimal + group + minus).count("{digit}") > 1)
  expect (numbers.read() is none) == is_faulty
}
