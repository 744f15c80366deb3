import json
import ./numerals { Format, Numeral }
import ./samples {
  arabic_plurals, catalog_of, english_ordinals, english_plurals, french_plurals, macedonian_plurals,
  message_of, one_message, russian_plurals,
}

// Returns the text, or else the problems.
fn outcome(source: Catalog, name: Str, values: Str) -> Text {
  match render(source, message_of(name, values)) {
    :whole(text, _) => text
    :broken(problems) => problems.map(each => "{each.code.name}: {each.detail}").join("; ")
  }
}

// Renders `text` from a catalog that has no rules and no styles.
fn say(text: Str, values: Str) -> Text {
  outcome(catalog_of(one_message(text, plurals: none)), "m", values)
}

// Renders `text` in English, with a style for the value n, which may be of any kind.
fn say_styled(text: Str, style: Str, n: Str) -> Text {
  source = one_message(
    text,
    [("n", style)],
    ordinals: english_ordinals,
    date_names: `{"a":["AM","PM"]}`,
    terms: `{"stars":"{n, plural, one {star} other {stars}}"}`,
  )
  outcome(catalog_of(source), "m", json.object().raw("n", n).finish())
}

test "values are put in as they are, and are never read as templates" {
  expect say(`l'{a} \{{b}\}`, `{"a":"été {b}","b":true}`) == `l'été {b} {true}`
}

test "a select takes its value's branch, or else other" {
  left = `{g, select, female {Elle est partie} male {Il est parti} other {Départ de {name}}}`
  expect say(left, `{"g":"female"}`) == "Elle est partie"
  expect say(left, `{"g":"male"}`) == "Il est parti"
  expect say(left, each(`{"g":"x","name":"Lou"}`, `{"g":null,"name":"Lou"}`, `{"name":"Lou"}`))
    == "Départ de Lou"
}

test "a fault only breaks the values that reach it" {
  text = `{g, select, female {elle} male {{il}}}`
  expect say(text, `{"g":"female"}`) == "elle"
  expect say(text, `{"g":"male"}`) == "missing_value: there's no value for il"
  expect say(text, `{"g":"x"}`) == "missing_branch: g has no branch for x"
}

test "each problem is listed once" {
  expect say(`{a}{b}{a}`, `{}`)
    == "missing_value: there's no value for a; missing_value: there's no value for b"
}

test "a message with a great many problems lists only the first" {
  expect say(List.filled_by(100, i => "\{v{i}}").join(""), `{}`).count("missing_value") == 16
}

test "a broken translation leaves the rest of its catalog usable" {
  source = catalog_of(`{"messages":{"open":"{a","odd":7,"good":"Bien"}}`)
  expect outcome(source, "open", `{}`) == "bad_syntax: at byte 2, expected }"
  expect outcome(source, "odd", `{}`) == "bad_syntax: its text isn't a string"
  expect outcome(source, "absent", `{}`) == "missing_message: it isn't translated"
  expect outcome(source, "good", `{}`) == "Bien"
}

test "a message's size and work are limited" {
  values = json.object().text("a", "x".repeat(1 << 19)).finish()
  expect say(`{a}{a}`, values).size == 1 << 20
  expect say(`{a}{a}.`, values) == "too_large: it's over 1048576 bytes long"
  expect say(`{a}`.repeat(10_001), `{"a":""}`) == "too_large: it takes over 10000 steps"
}

const polish = `
  {"terms": {
    "brand": "{case, select, genitive {Lisa} other {Lis}}",
    "shop": "{case, select, genitive {sklepu} other {sklep}} {-brand, case: genitive}",
    "owner": "{name} z {-brand}",
    "egg": "{-hen}", "hen": "{-egg}", "open": "{", "lost": "{-nowhere}"},
  "messages": {
    "visit": "{-brand}: {-shop}, do {-shop, case: genitive}",
    "from": "{-owner, case: genitive}, {-brand}",
    "cycle": "{-egg}", "broken": "{-open}", "missing": "{-lost}"}}
  `

test "terms nest, and see their arguments and the message's values" {
  source = catalog_of(polish)
  expect outcome(source, "visit", `{}`) == "Lis: sklep Lisa, do sklepu Lisa"
  expect outcome(source, "from", `{"name":"Ola","case":"x"}`) == "Ola z Lisa, Lis"
}

test "a term that's missing, broken or circular breaks the messages that use it" {
  source = catalog_of(polish)
  expect outcome(source, "missing", `{}`) == "missing_term: in -lost, there's no term -nowhere"
  expect outcome(source, "broken", `{}`) == "bad_syntax: in -open, at byte 1, expected a name"
  expect outcome(source, "cycle", `{}`) == "term_cycle: in -hen, -egg contains itself"
}

// Renders the first of a chain of terms, each of which has the next in place of its NEXT.
fn chain(length: Int, link: Str) -> Text {
  var terms = json.object().text("t{length}", "end")
  for i in 1..length {
    terms = terms.text("t{i}", link.replace("NEXT", "\{-t{i + 1}}"))
  }

  outcome(catalog_of(one_message(`{-t1}`, terms: terms.finish())), "m", `{}`)
}

test "terms that multiply or nest without end are stopped" {
  expect chain(16, "NEXT".repeat(10)) == "too_large: it takes over 10000 steps"
  expect chain(16, `{g, select, other {`.repeat(32) + "NEXT" + "}}".repeat(32)) == "end"
  expect chain(17, "NEXT") == "too_large: terms are nested over 16 deep"
}

const german = `
  {"numbers": {"decimal": ",", "group": "."},
  "styles": {"euros": {"min_decimals": 2, "max_decimals": 2, "suffix": " €"}, "odd": {"places": 2}},
  "terms": {"sum": "zusammen {total}"},
  "messages": {
    "bill": {"text": "{n} × {price}, {-sum}", "styles": {"price": "euros", "total": "euros"}},
    "odd": {"text": "{n}", "styles": {"n": "odd"}},
    "unknown": {"text": "{n}", "styles": {"n": "dollars"}},
    "typo": {"text": "{n}", "style": {}}}}
  `

test "a number takes its message's style, even inside a term" {
  values = `{"n":1000,"price":1.5,"total":{"number":"1500"}}`
  expect outcome(catalog_of(german), "bill", values) == "1.000 × 1,50 €, zusammen 1.500,00 €"
}

test "a term's argument hides a value's style along with the value" {
  source = catalog_of(german.replace(`{-sum}`, `{-sum, total: gratis}`))
  expect outcome(source, "bill", `{"n":1,"price":0,"total":0}`) == "1 × 0,00 €, zusammen gratis"
}

test "a faulty style breaks only the messages that use it" {
  source = catalog_of(german)
  expect outcome(source, "odd", `{"n":1}`).starts_with("bad_style: ")
  expect outcome(source, "unknown", `{"n":1}`) == "bad_style: there's no style called dollars"
  expect outcome(source, "typo", `{"n":1}`).starts_with("bad_syntax: ")
}

test "text can't stand in for a number, or a number for text" {
  expect outcome(catalog_of(german), "bill", `{"n":1,"price":"1.5","total":1}`)
    == "wrong_value: price is text, and has to be a number"
  expect say(`{g, select, other {}}`, `{"g":1}`)
    == "wrong_value: g is a number, and a select needs text"
}

test "a plural goes by the number as it's shown, wherever in the sentence that is" {
  text = each(
    `{n, plural, one {# star} other {# stars}}`,
    `{n} {n, plural, one {star} other {stars}}`,
    `{n} {-stars}`,
  )
  expect say_styled(text, `{}`, "1") == "1 star"
  expect say_styled(text, `{}`, "1.0") == "1.0 stars"
  expect say_styled(text, `{"min_decimals":1}`, "1") == "1.0 stars"
  expect say_styled(text, `{"max_decimals":1}`, each("0.96", "1.04", "1.0")) == "1 star"
  expect say_styled(text, `{"max_decimals":1}`, "1.05") == "1.1 stars"
  expect say_styled(text, `{"scale":2}`, "0.01") == "1 star"
}

test "whatever the style, it's one star just when the reader sees 1" (
  hundredths: u8,
  least: Bool,
  most: Bool,
  is_scaled: Bool,
) {
  style = json.object()
    .int("min_decimals", if least { 1 } else { none })
    .int("max_decimals", if most { 1 } else { none })
    .int("scale", if is_scaled { 2 } else { 0 })
  said = say_styled(`{n} {-stars}`, style.finish(), "{hundredths}e-2")
  expect said.ends_with(" star") == said.starts_with("1 ")
}

table Grammar     | rules: Str         | kind: Str {
  english         | english_plurals    | "plural"
  french          | french_plurals     | "plural"
  russian         | russian_plurals    | "plural"
  arabic          | arabic_plurals     | "plural"
  macedonian      | macedonian_plurals | "plural"
  english_ordinal | english_ordinals   | "selectordinal"
}

// The form that a reader expects after these digits, worked out with no rules and no arithmetic.
fn Grammar.form_after(self, digits: Str) -> Str {
  (whole, places) = digits.trim_prefix("-").cut('.')
  fraction = places else ""
  is_whole = fraction.bytes.all(digit => digit == '0')
  match self {
    :english => if digits is "1" | "-1" { "one" } else { "other" }
    :french if whole is "0" | "1" => "one"
    :french => if places is none and whole.ends_with("000000") { "many" } else { "other" }
    :russian if places is not none => "other"
    :russian => match ending(whole) {
      '1' => "one"
      '2'..='4' => "few"
      else => "many"
    }
    :arabic if not is_whole => "other"
    :arabic => match whole {
      "0" => "zero"
      "1" => "one"
      "2" => "two"
      else => arabic_form(whole)
    }
    :macedonian => if ending(places else whole) == '1' { "one" } else { "other" }
    :english_ordinal if not is_whole => "other"
    :english_ordinal => match ending(whole) {
      '1' => "one"
      '2' => "two"
      '3' => "few"
      else => "other"
    }
  }
}

// The last digit, or 0 for the teens.
fn ending(digits: Str) -> u8 {
  if digits.get(digits.size - 2) == '1' { '0' } else { digits[digits.size - 1] }
}

fn arabic_form(whole: Str) -> Str {
  last_two = "0{whole}".last_bytes(2)
  if last_two < "03" { "other" } else if last_two <= "10" { "few" } else { "many" }
}

table Script | digits: Str  | decimal: Str | group: Str | minus: Str {
  latin      | "0123456789" | "."          | ","        | "-"
  european   | "0123456789" | ","          | "."        | "-"
  arabic     | "٠١٢٣٤٥٦٧٨٩" | "٫"          | "٬"        | "−"
  adlam      | "𞥐𞥑𞥒𞥓𞥔𞥕𞥖𞥗𞥘𞥙" | "·"          | ""         | "~"
}

type GroupSize = Int where 1 <= it <= 4
data Grouping { size: GroupSize, higher: GroupSize?, least: GroupSize }

fn Script.symbols(self, grouping: Grouping) -> json.Writer {
  json.object()
    .text("digits", @digits)
    .text("decimal", @decimal)
    .text("group", @group)
    .text("minus", @minus)
    .int("group_size", grouping.size)
    .int("higher_group_size", grouping.higher.map(size => Int(size)))
    .int("min_grouping", grouping.least)
}

// Turns a printed price back into plain digits.
fn Script.read(self, price: Str) -> Text {
  price.char_list()
    .map(char => {
      if @digits.char_list().find(char) is some(digit) { return "{digit}" }
      if "{char}" == @decimal { return "." }
      if "{char}" == @minus { return "-" }
      if char == '+' { return "+" }
      expect "{char}" == @group or char is '$' | '!'
      ""
    })
    .join("")
}

// Returns the forms that were seen.
fn check_agreement(
  grammar: Grammar,
  script: Script,
  grouping: Grouping,
  format: Format,
  values: [Text],
  cap: Int? = none,
) -> Set<Text> {
  branches = ["zero", "one", "two", "few", "many", "other"].map(form => "{form} \{#|{form}}")
  var price = format.style().text("prefix", "$").text("suffix", "!")
  if cap is some(limit) { price = price.int("cap", limit) }
  source = catalog_of(
    one_message(
      `{n}|{-t, unit: x}`,
      [("n", price.finish())],
      plurals: if grammar.kind == "plural" { grammar.rules } else { `{}` },
      ordinals: if grammar.kind == "plural" { `{}` } else { grammar.rules },
      numbers: script.symbols(grouping).finish(),
      terms: json.object().text("t", "\{n, {grammar.kind}, {branches.join(" ")}}").finish(),
    )
  )

  Set.of(values.map(value => {
    said = outcome(source, "m", `{"n":{"number":"` + value + `"}}`)
    [outside, inside, form] = said.split('|').list() else panic("it said {said}")
    expect inside == outside
    expect script.read(outside) == format.shown_under(cap, value)
    expect form == grammar.form_after(script.read(outside).trim_suffix("+"))
    copy form
  }))
}

test "in any language and script, the form agrees with the digits that are read off the sentence" (
  numeral: Numeral,
  format: Format,
  script: Script,
  grouping: Grouping,
) {
  for grammar in Grammar.all {
    _ = check_agreement(grammar, script, grouping, format, [numeral.text()])
  }
}

type Cap = Int where 1 <= it <= 999_999_999

test "so does the form of a number that has a cap" (
  numeral: Numeral,
  format: Format,
  script: Script,
  grouping: Grouping,
  cap: Cap,
) {
  for grammar in Grammar.all {
    _ = check_agreement(grammar, script, grouping, format, [numeral.text()], Int(cap))
  }
}

test "every form of each language agrees, on both sides of a rounding" {
  grammar = each(Grammar.all)
  values = (
    List.filled_by(25, i => Int(i)) + [99, 100, 101, 102, 110, 111, 999_999, 1_000_000]
  ).flat_map(n => ["{n}", "-{n}.0", "{n}.049", "{n}.11", "-{n}.5", "{n}.95"].map(value => value))
  var seen = Set<Text>()
  for (least, most) in [(none, none), (none, 0), (none, 1), (2, 2)] {
    format = Format { least, most, scale: none }
    grouping = Grouping { size: 3, higher: none, least: 1 }
    seen.add_all(check_agreement(grammar, :european, grouping, format, values))
  }

  expect seen == Set.of(json.decode<Map<Text, Text>>(grammar.rules).keys() + ["other"])
}

test "an exact number comes before a form, and has to have the same places" {
  text = `{n, plural, one {one} =1 {exactly 1} =0.00 {free} other {#}}`
  expect say_styled(text, `{}`, "1") == "exactly 1"
  expect say_styled(text, `{}`, "1.0") == "1.0"
  expect say_styled(text, `{"min_decimals":2,"max_decimals":2}`, "-0.001") == "free"
}

test "ordinals have their own rules, and # is the nearest plural's number" {
  text = `#{n, selectordinal, one {#st} two {{g, select, other {#nd}}} other {\##}}`
  expect ["21", "22", "12"].map(n => say_styled(text, `{}`, n)) == ["#21st", "#22nd", "##12"]
}

test "a plural needs a branch for its form, and rules that can be read" {
  expect say_styled(`{n, plural, one {#}}`, `{}`, "2")
    == "missing_branch: n has no branch for other"
  expect say(`{n, plural, other {#}}`, `{"n":1}`) == "bad_rules: the catalog has no plurals"

  source =
    catalog_of(`{"plurals":{"one":"i is 1"},"messages":{"a":"{n, plural, other {}}","b":"{n}"}}`)
  expect outcome(source, "a", `{"n":1}`).starts_with("bad_rules: in plurals.one at byte 2, ")
  expect outcome(source, "b", `{"n":1}`) == "1"
}

test "a cap is from 1 to 999,999,999, and its mark has 1 to 64 bytes" {
  longest = "é".repeat(32)
  expect say_styled(`{n}`, `{"cap":1,"cap_mark":"` + longest + `"}`, "2") == "1{longest}"
  expect say_styled(`{n}`, `{"cap":999999999}`, "1e9") == "999999999+"
  faulty = each(
    `{"cap":-1}`,
    `{"cap":9.0}`,
    `{"cap":null}`,
    `{"cap":9,"cap_mark":null}`,
    `{"cap":9,"cap_mark":1}`,
    `{"cap":9,"cap_mark":"` + longest + `."}`,
  )
  expect say_styled(`{n}`, faulty, "1").starts_with("bad_style: ")
}

test "a capped number takes the cap's form, and never its own or an exact branch" {
  ranked = `{n, selectordinal, =250 {exactly #} one {#st} two {#nd} other {#th}}`
  expect ["21", "101", "102", "250"].map(n => say_styled(ranked, `{"cap":99}`, n))
    == ["21st", "99+th", "99+th", "99+th"]
  expect ["99", "250"].map(n => say_styled(`{n, plural, =99 {top #} other {#}}`, `{"cap":99}`, n))
    == ["top 99", "99+"]
  expect say_styled(`{n} {-stars}`, `{"cap":1}`, "2.5") == "1+ star"
  expect say_styled(`{n} {-stars}`, `{"cap":1,"min_decimals":1}`, "2") == "1.0+ stars"
}

const commas = `{"list":{"between":","}}`

fn list_of(length: Size) -> Text { json.encode(List.filled(length, "x")) }

test "a plural on a list goes by its length, whatever its style" {
  text = `{n, plural, =0 {none} =2.0 {never} other {{g, select, other {#}} {-stars}}}`
  given =
    each(`{}`, `{"min_decimals":1,"scale":2,"prefix":"$"}`, `{"faulty":1}`, commas, `{"date":"d"}`)
  expect [0, 1, 2, 1000].map(length => say_styled(text, given, list_of(length)))
    == ["none", "1 star", "2 stars", "1000 stars"]
}

test "a list of any length takes the form that its printed length does" {
  grammar = each(Grammar.all.filter(each => each.kind == "plural"))
  branches = ["zero", "one", "two", "few", "many", "other"].map(form => "{form} \{# {form}}")
  source = catalog_of(one_message("\{n, plural, {branches.join(" ")}}", plurals: grammar.rules))
  for length in 0..=1000 {
    values: Values = Map.of_pairs([("n", :list(List.filled(length, "")))])
    expect render(source, Message { name: "m", values }) is :whole(text, _)
      and text == "{length} {grammar.form_after("{length}")}"
  }
}

test "a list can't be selected on or ranked, with or without ordinals" {
  text = each(`{n, select, other {}}`, `{n, selectordinal, =1 {} other {}}`)
  expect say_styled(text, `{}`, list_of(1)).starts_with("wrong_value: n is a list")
  expect say(text, `{"n":["x"]}`).starts_with("wrong_value: n is a list")
}

test "a list needs rules to be counted, and a style to be printed" {
  expect say(`{n, plural, other {}}`, `{"n":[]}`) == "bad_rules: the catalog has no plurals"
  expect say(`{n}`, `{"n":[]}`) == "bad_style: n is a list, and needs a style"
}

test "a list is printed in its style, unless an argument hides it" {
  expect say_styled(`{n, plural, other {#: {n}}}`, commas, `["a","","{n}#"]`) == `3: a,,{n}#`
  source = catalog_of(one_message(`{-t} {-t, n: c}`, [("n", commas)], terms: `{"t":"{n}"}`))
  expect outcome(source, "m", `{"n":["a","b"]}`) == "a,b c"
}

test "a list's style fits no other value, and no other style fits a list" {
  expect say_styled(`{n}`, commas, `"a"`) == "wrong_value: n is text, and has to be a list"
  expect say_styled(
    each(`{n}`, `{n, plural, other {}}`, `{n, selectordinal, other {}}`),
    commas,
    "1",
  ) == "wrong_value: n is a number, and has to be a list"
  expect say_styled(`{n}`, `{}`, "[]") == "wrong_value: n is a list, and has to be a number"
}

test "a list's style is faulty without between, or with anything else in it" {
  faulty = each(
    `{"list":{}}`,
    `{"list":null}`,
    `{"list":","}`,
    `{"list":{"last":","}}`,
    `{"list":{"between":1}}`,
    `{"list":{"between":",","first":","}}`,
    `{"list":{"between":","},"prefix":""}`,
    `{"list":{"between":","},"cap":9}`,
    `{"list":{"between":","},"cap_mark":"+"}`,
    `{"list":{"between":",","cap":9}}`,
  )
  expect say_styled(`{n}`, faulty, "[]").starts_with("bad_style: ")
}

test "each joining word has at most 64 bytes" {
  members = each(`"between"`, `"between":"","last"`, `"between":"","pair"`)
  given = `{"list":{` + members + `:"` + "é".repeat(32)
  expect say_styled(`{n}`, given + `"}}`, list_of(2)) == "x{"é".repeat(32)}x"
  expect say_styled(`{n}`, given + `."}}`, list_of(2)).starts_with("bad_style: ")
}

test "a list's joining words count toward a sentence's size" {
  half = "x".repeat(1 << 19)
  expect say_styled(`{n}`, commas, json.encode([half, copy half[1..]])).size == 1 << 20
  expect say_styled(`{n}`, commas, json.encode([half, half])).starts_with("too_large: ")
}

const friday = `{"date":"2027-01-08"}`

test "no choice can be made on a date, with or without rules" {
  text = "\{n, {each(Kind.all).name}, other \{}}"
  expect say_styled(text, `{}`, friday).starts_with("wrong_value: n is a date")
  expect say(text, `{"n":` + friday + "}").starts_with("wrong_value: n is a date")
}

test "a date's style fits no other value, and no other style fits a date" {
  day = `{"date":"d"}`
  expect say_styled(`{n}`, day, friday) == "8"
  expect say_styled(`{n}`, day, `"a"`) == "wrong_value: n is text, and has to be a date"
  expect say_styled(each(`{n}`, `{n, plural, other {}}`), day, "1")
    == "wrong_value: n is a number, and has to be a date"
  expect say_styled(`{n}`, `{}`, friday) == "wrong_value: n is a date, and has to be a number"
}

test "each time field needs a time" {
  given = `{"date":"d ` + each("H", "HH", "h", "hh", "mm", "ss", "a") + `"}`
  expect say_styled(`{n}`, given, friday) == "wrong_value: n has no time, and its style shows one"
}

test "a date's style has a pattern of 1 to 200 bytes, and nothing else" {
  longest = "é".repeat(100)
  expect say_styled(`{n}`, `{"date":"` + longest + `"}`, friday) == longest
  faulty =
    each(`""`, json.quote(longest + "."), "null", "7", `"d","list":{"between":""}`, `"d","x":1`)
  expect say_styled(`{n}`, `{"date":` + faulty + "}", friday).starts_with("bad_style: ")
}

test "a date's names count toward a sentence's size" {
  names = json.object().put("a", ["x".repeat((1 << 19) - 1), "x".repeat(1 << 19)]).finish()
  source = catalog_of(one_message(`{n}`, [("n", `{"date":"a, a"}`)], date_names: names))
  expect outcome(source, "m", `{"n":{"date":"2027-01-08T00:00"}}`).size == 1 << 20
  expect outcome(source, "m", `{"n":{"date":"2027-01-08T12:00"}}`).starts_with("too_large: ")
}
