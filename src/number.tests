import ./numerals { Format, Numeral }
import ./samples { number_of }

fn read_back(text: Str) -> Text { parse(text)?.plain() else "invalid" }

test read_back {
  "1.0"                    => "1.0"
  "-0.00"                  => "0.00"
  "007"                    => "7"
  "1.50E+1"                => "15.0"
  "-2e-7"                  => "-0.0000002"
  "1e21"                   => "1000000000000000000000"
  "9007199254740993"       => "9007199254740993"
  "1e100"                  => "invalid"
  "1e-101"                 => "invalid"
  "1e-9223372036854775808" => "invalid"
  "1."                     => "invalid"
  "--1"                    => "invalid"
  ""                       => "invalid"
}

test "an exponent moves the point, unless that leaves over 100 digits on one side" (
  numeral: Numeral,
  format: Format,
) {
  moved = Format { ..format, least: none, most: none }.shown(numeral.text())
  fits = moved.trim_prefix("-").split('.').all(side => side.size <= 100)
  expect read_back("{numeral.text()}e{format.scale else 0}") == if fits { moved } else { "invalid" }
}

fn round(text: Str, places: Places) -> Text { number_of(text).rounded(places).plain() }

test round {
  "1.005", 2  => "1.01"
  "1.0049", 2 => "1.00"
  "999.96", 1 => "1000.0"
  "-2.5", 0   => "-3"
  "-0.004", 2 => "0.00"
  "1.5", 3    => "1.5"
}

type Few = Int where 0 <= it <= 6

test "rounding agrees with integer arithmetic" (millionths: i32, places: Few) {
  unit = Int(10).pow(6 - places)
  units = (Int(millionths).abs() + unit / 2) / unit * Int(millionths).sign()
  expect number_of("{millionths}e-6").rounded(places) == number_of("{units}e-{places}")
}

test "padding changes only the trailing zeros" {
  expect number_of("1.500").padded(0).plain() == "1.5"
  expect number_of("1.500").padded(2).plain() == "1.50"
  expect number_of("100").padded(2).plain() == "100.00"
  expect number_of("100.0").padded(0).plain() == "100"
}
