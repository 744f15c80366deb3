import time
import ./numerals { Numeral }
import ./samples { message_of, number_of }

test "values that are written for a finding are read back the same" (numeral: Numeral, text: Text) {
  exact = number_of(numeral.text())
  values: Values =
    Map.of_pairs([("n", :number(exact)), ("t", :text(text)), ("like", :text(numeral.text()))])
  expect message_of("m", json.encode(to_json(values))).values == values
}

test "so are dates and lists" (day: time.Date, clock: time.TimeOfDay?, items: List<Text>) {
  var values: Values = Map.of_pairs([("l", :list(items))])
  if day.year >= 1 {
    values["d"] = :date(Date { day, clock: clock.map(each => time.TimeOfDay { ..each, ms: 0 }) })
  }

  expect message_of("m", json.encode(to_json(values))).values == values
}

fn is_readable(value: Str) -> Bool {
  _ = read_value(json.parse(value).root()) catch _ { return false }
  true
}

test "a list has only strings, and at most 1,000" {
  expect is_readable(json.encode(List.filled(each(0, 1, 1000), "")))
  expect not is_readable(json.encode(List.filled(1001, "")))
  expect not is_readable(`["a",` + each("3", "null", "true", `["b"]`, `{"number":"1"}`) + "]")
}

test "a date is a string, with nothing beside it" {
  expect is_readable(`{"date":"2027-01-08"}`)
  expect not is_readable(
    each(`{"date":null}`, `{"date":20270108}`, `{"date":"2027-01-08","number":"1"}`)
  )
}

fn written(text: Str) -> Text { json.encode(Value.number(number_of(text)).to_json()) }

// A caller that reads numbers as floats would change the quoted ones.
test written {
  "-999999999999999" => "-999999999999999"
  "9007199254740993" => `{"number":"9007199254740993"}`
  "1.0"              => `{"number":"1.0"}`
}
