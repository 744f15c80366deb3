import time

// Each name is its field and its place, as in MMM1 for January.
fn sample_names() -> DateNames {
  var given = json.object()
  for (field, count) in [
    ("MMM", 12),
    ("MMMM", 12),
    ("LLL", 12),
    ("LLLL", 12),
    ("EEE", 7),
    ("EEEE", 7),
    ("a", 2),
  ] {
    given = given.put(field, List.filled_by(count, i => "{field}{i + 1}"))
  }

  read_names(json.parse(given.finish()).root())
}

fn show(pattern: Str, sent: Str) -> Text {
  value = date.parse(sent) else panic("not a date")
  parsed = parse(pattern, sample_names()) catch ParseError(e) { return e.message }
  parsed.pieces.map(piece => piece.shown(value, Symbols { group: "," }) else "?").join("")
}

test show {
  "y yy M MM d dd", "2007-01-08"             => "2007 07 1 01 8 08"
  "y yy M MM d dd", "0100-12-31"             => "100 00 12 12 31 31"
  "H HH h hh mm ss a", "2027-01-08T00:05"    => "0 00 12 12 05 00 a1"
  "H HH h hh mm ss a", "2027-01-08T11:59:59" => "11 11 11 11 59 59 a1"
  "H HH h hh mm ss a", "2027-01-08T12:00"    => "12 12 12 12 00 00 a2"
  "H HH h hh mm ss a", "2027-01-08T13:10:09" => "13 13 1 01 10 09 a2"
  "H HH h hh mm ss a", "2027-01-08"          => "? ? ? ? ? ? ?"
  "MMM MMMM LLL LLLL", "2027-12-01"          => "MMM12 MMMM12 LLL12 LLLL12"
  "E EEE EEEE", "2027-01-10"                 => "EEE7 EEE7 EEEE7"
  "yMMdd", "2027-01-08"                      => "20270108"
  `y年M月 {0} #\é`, "2027-01-08"             => `2027年1月 {0} #\é`
  "d'd'd", "2027-01-08"                      => "8d8"
  "d''d", "2027-01-08"                       => "8'8"
  "''''", "2027-01-08"                       => "''"
  "'''d''d'''", "2027-01-08"                 => "'d'd'"
  "'''", "2027-01-08"                        => "an apostrophe isn't closed"
  "d 'de''", "2027-01-08"                    => "an apostrophe isn't closed"
}

test "no other run of letters is a field" {
  fields = "y M d H h yy MM dd HH hh mm ss MMM MMMM LLL LLLL E EEE EEEE a".words().list()
  for code in 0..128 {
    if not u8(code).is_letter() { continue }
    for length in 1..=6 {
      letters = "{Char(u8(code))}".repeat(length)
      expect (show(letters, "2027-01-08") == "{letters} isn't a field") == not fields.has(letters)
    }
  }
}

test "any text can be quoted" (text: Text) {
  expect show("'a" + text.replace("'", "''") + "'", "2027-01-08") == "a" + text
}

test "a date can be read back from its print" (day: time.Date, clock: time.TimeOfDay) {
  if day.year == 0 { return }
  sent = "{day}T{time.TimeOfDay { ..clock, ms: 0 }}"
  expect show("y-MM-dd'T'HH:mm:ss", sent).pad_start(sent.size, '0') == sent
}

test "faulty names are left out, and the others are kept" {
  faulty = each("null", `"AM"`, "[]", `["AM"]`, `["AM",""]`, `["AM",2]`, `["AM","PM","XM"]`)
  given = `{"E":7,"EEE":["1","2","3","4","5","6","7"],"a":` + faulty + "}"
  names = read_names(json.parse(given).root())
  expect parse("E", names) succeeds
  expect parse("a", names) fails ParseError {
    message: "date_names needs 2 nonempty strings under a",
    ..,
  }

  expect read_names(json.parse(faulty).root()).is_empty()
}

table Scrap    | text: Str {
  apostrophe   | "'"
  space        | " "
  day          | "d"
  month        | "MMM"
  hour         | "H"
  hour_of_half | "h"
  minute       | "mm"
  second       | "ss"
  half         | "a"
}

test "a pattern is said to show a time just when it needs one" (scraps: List<Scrap>) {
  text = scraps.map(scrap => scrap.text).join("")
  _ = parse(text, sample_names()) catch _ { return }
  expect shows_time(text) == show(text, "2027-01-08").contains("?")
}
