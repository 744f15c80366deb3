import json
import ./samples { catalog_of, english_plurals, message_of }

// Returns the text, or else the problems.
fn outcome(source: Catalog, name: Str, values: Str) -> Text {
  match render(source, message_of(name, values)) {
    :whole(text, _) => text
    :broken(problems) => problems.map(each => "{each.code.name}: {each.detail}").join("; ")
  }
}

fn say(text: Str, values: Str) -> Text {
  outcome(catalog_of(`{"messages":{"m":` + json.quote(text) + "}}"), "m", values)
}

test "values are put in as they are, and are never read as templates" {
  expect say(`l'{a} \{{b}\}`, `{"a":"été {b}","b":true}`) == `l'été {b} {true}`
}

test "a select takes its value's branch, or else other" {
  left = `{g, select, female {Elle est partie} male {Il est parti} other {Départ de {name}}}`
  expect say(left, `{"g":"female"}`) == "Elle est partie"
  expect say(left, `{"g":"male"}`) == "Il est parti"
  expect say(left, each(`{"g":"x","name":"Lou"}`, `{"g":null,"name":"Lou"}`, `{"name":"Lou"}`))
    == "Départ de Lou"
}

test "a fault only breaks the values that reach it" {
  text = `{g, select, female {elle} male {{il}}}`
  expect say(text, `{"g":"female"}`) == "elle"
  expect say(text, `{"g":"male"}`) == "missing_value: there's no value for il"
  expect say(text, `{"g":"x"}`) == "missing_branch: g has no branch for x"
}

test "each problem is listed once" {
  expect say(`{a}{b}{a}`, `{}`)
    == "missing_value: there's no value for a; missing_value: there's no value for b"
}

test "a message with a great many problems lists only the first" {
  expect say(List.filled_by(100, i => "\{v{i}}").join(""), `{}`).count("missing_value") == 16
}

test "a broken translation leaves the rest of its catalog usable" {
  source = catalog_of(`{"messages":{"open":"{a","odd":7,"good":"Bien"}}`)
  expect outcome(source, "open", `{}`) == "bad_syntax: at byte 2, expected }"
  expect outcome(source, "odd", `{}`) == "bad_syntax: its text isn't a string"
  expect outcome(source, "absent", `{}`) == "missing_message: it isn't translated"
  expect outcome(source, "good", `{}`) == "Bien"
}

test "a message's size and work are limited" {
  values = json.object().text("a", "x".repeat(1 << 19)).finish()
  expect say(`{a}{a}`, values).size == 1 << 20
  expect say(`{a}{a}.`, values) == "too_large: it's over 1048576 bytes long"
  expect say(`{a}`.repeat(10_001), `{"a":""}`) == "too_large: it takes over 10000 steps"
}

const polish = `
  {"terms": {
    "brand": "{case, select, genitive {Lisa} other {Lis}}",
    "shop": "{case, select, genitive {sklepu} other {sklep}} {-brand, case: genitive}",
    "owner": "{name} z {-brand}",
    "egg": "{-hen}", "hen": "{-egg}", "open": "{", "lost": "{-nowhere}"},
  "messages": {
    "visit": "{-brand}: {-shop}, do {-shop, case: genitive}",
    "from": "{-owner, case: genitive}, {-brand}",
    "cycle": "{-egg}", "broken": "{-open}", "missing": "{-lost}"}}
  `

test "terms nest, and see their arguments and the message's values" {
  source = catalog_of(polish)
  expect outcome(source, "visit", `{}`) == "Lis: sklep Lisa, do sklepu Lisa"
  expect outcome(source, "from", `{"name":"Ola","case":"x"}`) == "Ola z Lisa, Lis"
}

test "a term that's missing, broken or circular breaks the messages that use it" {
  source = catalog_of(polish)
  expect outcome(source, "missing", `{}`) == "missing_term: in -lost, there's no term -nowhere"
  expect outcome(source, "broken", `{}`) == "bad_syntax: in -open, at byte 1, expected a name"
  expect outcome(source, "cycle", `{}`) == "term_cycle: in -hen, -egg contains itself"
}

// Renders the first of a chain of terms, each of which has the next in place of its NEXT.
fn chain(length: Int, link: Str) -> Text {
  var terms = json.object().text("t{length}", "end")
  for i in 1..length {
    terms = terms.text("t{i}", link.replace("NEXT", "\{-t{i + 1}}"))
  }

  outcome(catalog_of(`{"messages":{"m":"{-t1}"},"terms":` + terms.finish() + "}"), "m", `{}`)
}

test "terms that multiply or nest without end are stopped" {
  expect chain(16, "NEXT".repeat(10)) == "too_large: it takes over 10000 steps"
  expect chain(16, `{g, select, other {`.repeat(32) + "NEXT" + "}}".repeat(32)) == "end"
  expect chain(17, "NEXT") == "too_large: terms are nested over 16 deep"
}

const german = `
  {"numbers": {"decimal": ",", "group": "."},
  "styles": {"euros": {"min_decimals": 2, "max_decimals": 2, "suffix": " €"}, "odd": {"places": 2}},
  "terms": {"sum": "zusammen {total}"},
  "messages": {
    "bill": {"text": "{n} × {price}, {-sum}", "styles": {"price": "euros", "total": "euros"}},
    "odd": {"text": "{n}", "styles": {"n": "odd"}},
    "unknown": {"text": "{n}", "styles": {"n": "dollars"}},
    "typo": {"text": "{n}", "style": {}}}}
  `

test "a number takes its message's style, even inside a term" {
  values = `{"n":1000,"price":1.5,"total":{"number":"1500"}}`
  expect outcome(catalog_of(german), "bill", values) == "1.000 × 1,50 €, zusammen 1.500,00 €"
}

test "a term's argument hides a value's style along with the value" {
  source = catalog_of(german.replace(`{-sum}`, `{-sum, total: gratis}`))
  expect outcome(source, "bill", `{"n":1,"price":0,"total":0}`) == "1 × 0,00 €, zusammen gratis"
}

test "a faulty style breaks only the messages that use it" {
  source = catalog_of(german)
  expect outcome(source, "odd", `{"n":1}`).starts_with("bad_style: ")
  expect outcome(source, "unknown", `{"n":1}`) == "bad_style: there's no style called dollars"
  expect outcome(source, "typo", `{"n":1}`).starts_with("bad_syntax: ")
}

test "text can't stand in for a number, or a number for text" {
  expect outcome(catalog_of(german), "bill", `{"n":1,"price":"1.5","total":1}`)
    == "wrong_value: price is text, and has to be a number"
  expect say(`{g, select, other {}}`, `{"g":1}`)
    == "wrong_value: g is a number, and a select needs text"
}

// Renders `text` in English, with a style for the value n.
fn count(text: Str, style: Str, n: Str) -> Text {
  source = json.object()
    .raw("plurals", english_plurals)
    .raw("ordinals", `{"one":"n % 10 = 1 and n % 100 != 11","two":"n % 10 = 2 and n % 100 != 12"}`)
    .raw("styles", `{"s":` + style + "}")
    .raw("terms", `{"stars":"{n, plural, one {star} other {stars}}"}`)
    .raw("messages", `{"m":{"styles":{"n":"s"},"text":` + json.quote(text) + "}}")
  outcome(catalog_of(source.finish()), "m", `{"n":` + n + "}")
}

test "a plural goes by the number as it's shown, wherever in the sentence that is" {
  text = each(
    `{n, plural, one {# star} other {# stars}}`,
    `{n} {n, plural, one {star} other {stars}}`,
    `{n} {-stars}`,
  )
  expect count(text, `{}`, "1") == "1 star"
  expect count(text, `{}`, "1.0") == "1.0 stars"
  expect count(text, `{"min_decimals":1}`, "1") == "1.0 stars"
  expect count(text, `{"max_decimals":1}`, each("0.96", "1.04", "1.0")) == "1 star"
  expect count(text, `{"max_decimals":1}`, "1.05") == "1.1 stars"
  expect count(text, `{"scale":2}`, "0.01") == "1 star"
}

test "whatever the style, it's one star just when the reader sees 1" (
  hundredths: u8,
  least: Bool,
  most: Bool,
  is_scaled: Bool,
) {
  style = json.object()
    .int("min_decimals", if least { 1 } else { none })
    .int("max_decimals", if most { 1 } else { none })
    .int("scale", if is_scaled { 2 } else { 0 })
  said = count(`{n} {-stars}`, style.finish(), "{hundredths}e-2")
  expect said.ends_with(" star") == said.starts_with("1 ")
}

test "an exact number comes before a form, and has to have the same places" {
  text = `{n, plural, one {one} =1 {exactly 1} =0.00 {free} other {#}}`
  expect count(text, `{}`, "1") == "exactly 1"
  expect count(text, `{}`, "1.0") == "1.0"
  expect count(text, `{"min_decimals":2,"max_decimals":2}`, "-0.001") == "free"
}

test "ordinals have their own rules, and # is the nearest plural's number" {
  text = `#{n, selectordinal, one {#st} two {{g, select, other {#nd}}} other {\##}}`
  expect ["21", "22", "12"].map(n => count(text, `{}`, n)) == ["#21st", "#22nd", "##12"]
}

test "a plural needs a branch for its form, and rules that can be read" {
  expect count(`{n, plural, one {#}}`, `{}`, "2") == "missing_branch: n has no branch for other"
  expect say(`{n, plural, other {#}}`, `{"n":1}`) == "bad_rules: the catalog has no plurals"

  source =
    catalog_of(`{"plurals":{"one":"i is 1"},"messages":{"a":"{n, plural, other {}}","b":"{n}"}}`)
  expect outcome(source, "a", `{"n":1}`).starts_with("bad_rules: in plurals.one at byte 2, ")
  expect outcome(source, "b", `{"n":1}`) == "1"
}
