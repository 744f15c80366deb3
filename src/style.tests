import ./numerals { Format, Numeral }

fn show(value: Str, style: Str, symbols: Str) -> Text {
  exact = number.parse(value) else panic("not a number")
  json.decode_strict<Style>(style).display(exact).text(json.decode_strict<Symbols>(symbols))
}

const english = `{"group":","}`
const spanish = `{"decimal":",","group":".","min_grouping":2}`
const dollars = `{"min_decimals":2,"max_decimals":2,"prefix":"$"}`

test show {
  "1234567.50", `{}`, english                              => "1,234,567.50"
  "123", `{}`, english                                     => "123"
  "2027", `{"grouping":false}`, english                    => "2027"
  "-999.995", dollars, english                             => "-$1,000.00"
  "-0.001", dollars, english                               => "$0.00"
  "1.04", `{"max_decimals":1}`, english                    => "1"
  "1.2345", `{"min_decimals":1}`, english                  => "1.2345"
  "150", `{"scale":-2}`, english                           => "1.50"
  "0.125", `{"scale":2,"suffix":" %"}`, spanish            => "12,5 %"
  "1234", `{}`, spanish                                    => "1234"
  "12345", `{}`, spanish                                   => "12.345"
  "123456789", `{}`, `{"group":",","higher_group_size":2}` => "12,34,56,789"
  "-1090.5", `{}`, `{"decimal":"٫","minus":"−","digits":"٠١٢٣٤٥٦٧٨٩"}` => "−١٠٩٠٫٥"
}

test "a number of any length is shown as big integers would work it out" (
  numeral: Numeral,
  format: Format,
) {
  expect show(numeral.text(), format.style().finish(), `{}`) == format.shown(numeral.text())
}

test "a carry runs through the longest number" {
  nines = "9".repeat(100)
  expect show("-{nines}.{nines}", `{"max_decimals":99}`, `{}`) == "-1" + "0".repeat(100)
  expect show("{nines}.{nines}", `{"scale":20,"min_decimals":79,"max_decimals":79}`, `{}`)
    == "1{"0".repeat(120)}.{"0".repeat(79)}"
  expect show("0.{"0".repeat(99)}5", `{"max_decimals":99}`, `{}`) == "0.{"0".repeat(98)}1"
  expect show("0.4{"9".repeat(99)}", `{"max_decimals":0}`, `{}`) == "0"
}

test "styles and symbols that make no sense are refused" {
  expect show("1", `{"min_decimals":2,"max_decimals":1}`, `{}`) fails json.Error { .. }
  expect show(
    "1",
    `{}`,
    each(`{"digits":"01"}`, `{"decimal":""}`, `{"group_size":0}`),
  ) fails json.Error { .. }
}
