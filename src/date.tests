fn reread(text: Str) -> Text? { parse(text)?.plain() }

test reread {
  "2027-01-08"          => "2027-01-08"
  "2027-01-08T14:05"    => "2027-01-08T14:05:00"
  "0001-01-01T00:00:00" => "0001-01-01T00:00:00"
  "9999-12-31T23:59:59" => "9999-12-31T23:59:59"
  "2000-02-29"          => "2000-02-29"
}

test "a day that doesn't exist, or is written any other way, isn't read" {
  expect parse(
    each("0000-01-01", "2027-02-29", "1900-02-29", "2027-04-31", "2027-13-01", "2027-01-00")
  ) is none
  expect parse(
    each("", "2027-1-8", "10000-01-01", "+027-01-08", " 2027-01-08", "2027/01/08", "٢٠٢٧-01-08")
  ) is none
}

test "nor is such a time" {
  expect parse(
    "2027-01-08" + each(
      "T24:00",
      "T14:60",
      "T23:59:60",
      "T",
      "T14",
      "T4:05",
      "T+4:05",
      "T14:05:",
      "t14:05",
      " 14:05",
      "Z",
      "T14:05Z",
      "T14:05+01",
      "T14:05:09.0",
    )
  ) is none
}
