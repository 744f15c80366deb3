import json
import ./drafts { Draft, StyleName }
import ./message { Values }
import ./problem { Problem }
import ./render { Gap }
import ./session { Session }
import ./samples {
  catalog_of, english_plurals, locale_of, macedonian_plurals, message_of, number_of, one_message,
  russian_plurals, shelf_of,
}

fn run(shelf: Shelf, tag: Str) -> List<Reply> {
  var audit = Audit("a", locale_of(tag), locale_of("en")), replies = List<Reply>()
  while not audit.is_finished { replies.append(audit.step(shelf)) }
  replies
}

fn findings(shelf: Shelf, tag: Str) -> List<Finding> {
  run(shelf, tag).filter_map(each => if each is :finding(found) { found } else { none })
}

fn summaries(shelf: Shelf, tag: Str) -> List<Text> {
  findings(shelf, tag)
    .map(each => "{each.locale} {each.name} {each.code.name} {json.encode(each.values)}")
}

const english = `{"plurals":` + english_plurals + `
  , "messages": {"hi": "Hi {name}", "bye": "Bye {name}", "syntax": "{n, plural, one {#} other {#}}",
    "files": "{g, select, female {Her} other {Their}} {n, plural, one {# file} other {# files}}"}}
  `

const russian = `{"plurals":` + russian_plurals + `
  , "messages": {"hi": "Привет, {nmae}", "syntax": "{", "extra": "{-brand}",
    "files": "{g, select, other {} female {{n, plural, =1 {} one {{-file}} few {} many {}}}}"}}
  `

test "each fault is found once, with values that reach it" {
  shelf = shelf_of([("en", english), ("ru", russian)])
  expect summaries(shelf, "ru") == [
    `ru hi missing_value {"name":"<name>"}`,
    `ru bye missing_message {"name":"<name>"}`,
    `ru syntax bad_syntax {"n":2}`,
    `ru files drops_value {"g":"other","n":0}`,
    `ru files missing_term {"g":"female","n":21}`,
    `ru files missing_branch {"g":"female","n":{"number":"0.5"}}`,
    `ru extra missing_term {}`,
  ]
  expect run(shelf, "ru").last()?.line()
    == `{"type":"audited","id":"a","messages":5,"findings":7,"missing_catalogs":[],"canceled":false}`
      + "\n"
  expect summaries(shelf, "en").is_empty()
}

test "a regional catalog may leave messages to a broader one" {
  shelf = shelf_of([("en", english), ("en-GB", `{"messages":{"bye":"Cheerio {-mate}"}}`)])
  expect summaries(shelf, "en-GB") == [`en-GB bye missing_term {"name":"<name>"}`]
}

test "a form or a gender that's left to other is reported, with the text that a user would read" {
  gaps = `{"plurals":` + russian_plurals + `
    , "terms": {"brand": "{case, select, genitive {Лиса} other {Лис}}"},
    "messages": {"bye": "{rod, select, female {!} other {{-brand}}}",
      "files": "{g, select, male {Его} other {Их}} {n, plural, one {# файл} many {} other {# файла}}"}}
    `
  found = findings(shelf_of([("en", english), ("ru", gaps)]), "ru")
    .filter(each => each.code is :uses_other)
  expect found.map(each => "{each.name}: {each.detail}: {each.text else ""}") == [
    "bye: the source has no value rod to select on: Лис",
    "files: g has no branch for female: Их ",
    "files: n has no branch for few: Их 2 файла",
  ]
}

test "a gender that only the translation singles out needn't have a branch in each select" {
  target = `{"messages":{"files":"{g, select, female {} male {} other {}} {g, select, female {} other {}} {n}"}}`
  expect not findings(shelf_of([("en", english), ("ru", target)]), "ru")
    .any(each => each.name == "files")
}

test "examples allow for a number's style, and for ordinals" {
  catalog = `
    {"plurals": {"one": "i = 1 and v = 0"}, "ordinals": {"two": "n % 10 = 2"},
    "styles": {"percent": {"scale": 2, "max_decimals": 0}},
    "messages": {
      "share": {"text": "{n, plural, =75 {{-lost}} one {} other {}}", "styles": {"n": "percent"}},
      "place": {"text": "{n, selectordinal, =2 {} two {{-lost}} other {}}"},
      "price": {"text": "{n}", "styles": {"n": "money"}},
      "count": {"text": "{n, plural, other {}}", "styles": {"n": "money"}}}}
    `
  expect summaries(shelf_of([("en", catalog)]), "en") == [
    `en share missing_term {"n":{"number":"0.75"}}`,
    `en place missing_term {"n":12}`,
    `en price bad_style {"n":2}`,
    `en count bad_style {"n":2}`,
  ]
}

test "examples allow for cents, and for a number that's both counted and ranked" {
  catalog = `
    {"plurals": {"one": "i = 1 and v = 0"}, "ordinals": {"many": "n = 800"},
    "styles": {"cents": {"scale": -2}},
    "messages": {
      "fee": {"text": "{n, plural, =7.50 {{-lost}} other {}}", "styles": {"n": "cents"}},
      "rank": "{n, plural, one {} other {{n, selectordinal, many {{-lost}} other {}}}}"}}
    `
  expect summaries(shelf_of([("en", catalog)]), "en")
    == [`en fee missing_term {"n":750}`, `en rank missing_term {"n":800}`]
}

test "a form that goes by the last decimal place is checked, however many places are shown" {
  catalog = `{"plurals":` + macedonian_plurals + `
    , "styles": {"kilos": {"scale": -3}, "fine": {"min_decimals": 3}, "cents": {"scale": -2}},
    "messages": {
      "weight": {"text": "{n, plural, one {{-lost}} other {}}", "styles": {"n": "kilos"}},
      "dose": {"text": "{n, plural, other {}}", "styles": {"n": "fine"}},
      "fee": {"text": "{n, plural, =0.01 {} other {}}", "styles": {"n": "cents"}}}}
    `
  expect findings(shelf_of([("en", catalog)]), "en").map(each => "{each.name} {each.code.name}")
    == ["weight missing_term", "dose uses_other", "fee uses_other"]
}

test "a branch that only a negative number reaches is checked, but isn't asked for" {
  catalog = `
    {"plurals": {"one": "i = 1 and v = 0"}, "messages": {
      "degrees": "{n, plural, =1 {} one {{-lost}} other {}}", "files": "{n, plural, =1 {} other {}}"}}
    `
  expect summaries(shelf_of([("en", catalog)]), "en") == [`en degrees missing_term {"n":-1}`]
}

test "an audit checks what a cap lets a user see, and nothing else" {
  catalog = `{"plurals":` + russian_plurals + `
    , "styles": {"tiny": {"cap": 1}, "badge": {"cap": 99}, "cents": {"scale": -2, "cap": 9999}},
    "messages": {
      "hidden": {"text": "{n, plural, =2 {{-lost}} one {} many {} other {}}", "styles": {"n": "tiny"}},
      "debt": {"text": "{n, plural, few {{-lost}} one {} many {} other {}}", "styles": {"n": "tiny"}},
      "late": {"text": "{n, plural, =1 {} =21 {} few {} many {} other {}}", "styles": {"n": "badge"}},
      "fee": {"text": "{n, plural, other {#}}", "styles": {"n": "cents"}}}}
    `
  expect summaries(shelf_of([("en", catalog)]), "en") == [
    `en debt missing_term {"n":-2}`,
    `en late uses_other {"n":31}`,
    `en fee uses_other {"n":1000000}`,
  ]
}

test "the cap's exact branch and the cap's form are each checked" {
  catalog = `{"plurals":` + english_plurals + `
    , "styles": {"tiny": {"cap": 1}}, "messages": {
      "both": {"text": "{n, plural, =1 {{-a}} one {{-b}} other {}}", "styles": {"n": "tiny"}},
      "mail": {"text": "{n, plural, =1 {Just one} other {# messages}}", "styles": {"n": "tiny"}}}}
    `
  expect summaries(shelf_of([("en", catalog)]), "en") == [
    `en both missing_term {"n":1}`,
    `en both missing_term {"n":2}`,
    `en mail uses_other {"n":2}`,
  ]
}

// The example for a missing translation, which is also the one for a broken translation.
fn example_for(text: Str, style: Str) -> Text {
  examples = [`{}`, `{"messages":{"m":"{-lost}"}}`].flat_map(target => {
    findings(shelf_of([("en", one_message(text, [("x", style)])), ("fr", target)]), "fr")
      .map(each => json.encode(each.values))
  })

  expect examples.size == 2 and examples[0] == examples[1]
  examples[0]
}

test example_for {
  `{x}`, `{"date":"d 'h'"}`        => `{"x":{"date":"2027-01-08"}}`
  `{x}`, `{"date":"d ''h"}`        => `{"x":{"date":"2027-01-08T14:05:09"}}`
  `{x}`, `{"list":{"between":""}}` => `{"x":["<1>","<2>"]}`
  `{x}`, `{"date":"YYYY"}`         => `{"x":{"date":"2027-01-08"}}`
  `{x}`, `{"date":"h a"}`          => `{"x":{"date":"2027-01-08T14:05:09"}}`
  `{x}`, `{"list":{}}`             => `{"x":["<1>","<2>"]}`
  `{x}`, `{"faulty":1}`            => `{"x":2}`
  "Soon", `{"date":"d"}`           => `{"x":{"date":"2027-01-08"}}`
  "Soon", `{}`                     => `{}`
}

test "a translation's own style makes a date or a list only if there's no source for it" {
  target = one_message(`{x}`, [("x", each(`{"date":"H"}`, `{"list":{"between":""}}`))])
  (messages, expected): (Str, List<Text>) = each(
    (`{"m":"{x}"}`, [`fr m wrong_value {"x":"<x>"}`]),
    (`{"m":"{x, plural, other {}}"}`, [`fr m wrong_value {"x":2}`]),
    (`{}`, []),
  )
  expect summaries(shelf_of([("en", `{"messages":` + messages + "}"), ("fr", target)]), "fr")
    == expected
}

// What an audit of fr finds in message m, where en gives x that style, and fr gives it none.
fn found_without_style(source: Str, style: Str, target: Str) -> Text {
  original = one_message(source, [("x", style)])
  french = one_message(target, terms: `{"sum":"{x}"}`)
  findings(shelf_of([("en", original), ("fr", french)]), "fr")
    .map(each => "{each.code.name} {each.text else "-"}")
    .join("; ")
}

test found_without_style {
  `{x}`, `{}`, `{x} {x}`                               => "drops_style 2 2"
  `{x}`, `{"faulty":1}`, `{x}`                         => "drops_style 2"
  `{x}`, `{}`, `{g, select, f {{-sum}} other {}}`      => "uses_other ; drops_style 2"
  `{x}`, `{}`, `{x, plural, =1 {} one {#} other {}}`   => "drops_style -1"
  `{x}`, `{}`, `{x, plural, one {# {-lost}} other {}}` => "missing_term -"
  `{x, plural, other {}}`, `{}`, `{x}`                 => "drops_style 2"
  `{x, plural, other {}}`, `{}`, `{x, plural, one {} other {}}` => ""
  `{x, plural, other {}}`, `{}`, `{-sum, x: free}`     => ""
  `{x}`, `{"list":{"between":""}}`, `{x, plural, one {#} other {#}}` => ""
  `{x`, `{}`, `{x}`                                    => ""
}

test "missing catalogs aren't taken for a pass" {
  expect run(shelf_of([("ru", russian)]), "ru") is [:refused(_)]
  expect run(shelf_of([("en", english)]), "ru").last() is some(:audited(end))
    and end.findings == 4
    and end.missing_catalogs == ["ru"]
}

test "a message that's too large to check in full is named" {
  catalog = `{"messages":{"m":"` + `{g, select, other {}}`.repeat(6000) + `"}}`
  expect run(shelf_of([("en", catalog)]), "en")
    .any(each => each is :partly_checked(Named { name: "m", .. }))
}

// A generated translation is a list of these, with whatever is left open closed at the end.
type Piece = gender | count | next_branch | close | fault | term
type Pieces = List<Piece> where it.size <= 14

fn translation_of(pieces: Pieces) -> Text {
  var text = "", unused_keys = List<List<Text>>()
  for number, piece in pieces {
    match piece {
      :gender => {
        text.add(`{g, select, female {`)
        unused_keys.push(["male", "other"])
      }
      :count => {
        text.add(`{n, plural, =1 {`)
        unused_keys.push(["other", "few", "one"])
      }
      :next_branch => if edit unused_keys.last() is some(keys) and keys.pop() is some(key) {
        text.add("} {key} \{")
      }
      :close => if unused_keys.pop() is not none { text.add("}}") }
      :fault => text.add("\{-lost{number}}")
      :term => text.add(`{-deep}`)
    }
  }

  text + "}}".repeat(unused_keys.size)
}

test "the audit finds just the faults that a sweep of values does" (pieces: Pieces) {
  terms = `{"deep":"{g, select, male {{n, plural, few {{-lost}} other {}}} other {}}"}`
  target = one_message(translation_of(pieces), plurals: russian_plurals, terms: terms)
  source = `{"messages":{"m":"{g, select, female {} male {}} {n, plural, other {}}"}}`
  found = findings(shelf_of([("en", source), ("ru", target)]), "ru")

  catalog = catalog_of(target)
  for each in found {
    replayed = render.render(catalog, message_of(each.name, json.encode(each.values)))
    match replayed {
      :whole(text, gaps) =>
        expect each.code is :uses_other and each.text == text and not gaps.is_empty()
      :broken(problems) => expect problems.has(Problem { code: each.code, detail: each.detail })
    }
  }

  for gender in ["female", "male", "other"] {
    for n in ["0", "1", "3", "12", "101", "2.25"] {
      values = json.object().text("g", gender).raw("n", n).finish()
      for met in render.render(catalog, message_of("m", values)).problems() {
        expect found.count(each => each.code == met.code and each.detail == met.detail) == 1
      }
    }
  }
}

const sender = `
  {"messages":{"m":"{g, select, female {} male {}} {n, plural, other {}} {k, plural, other {}}"}}
  `

// Gives a session the catalog, and returns its answer to a finding's values, as an app would send
// them.
fn replay(target: Str, found: Finding) -> Reply {
  var session = Session()
  now = Clock.monotonic()
  session.receive(`{"type":"catalog","locale":"xx",` + target[1..], now)
  sent = json.object().text("name", found.name).raw("values", json.encode(found.values)).finish()
  order = json.object().text("type", "render").text("id", "b").text("locale", found.locale)
  session.receive(order.raw_list("messages", [sent]).finish(), now)
  while session.work(now) {}
  session.take_replies()[1]
}

test "sending a finding's values reaches its fault, whatever the rules, styles and terms" (
  draft: Draft,
) {
  check_replays(sender, draft)
}

// The app sends n as whatever kind of value the style is for.
fn sender_with(style: Str) -> Text {
  one_message(`{g, select, female {} male {}} {n} {k, plural, other {}}`, [("n", style)])
}

const list_sender = sender_with(`{"list":{"between":""}}`)

test "so does sending a date or a list" (draft: Draft) {
  for source in [list_sender, sender_with(`{"date":"d"}`), sender_with(`{"date":"H"}`)] {
    check_replays(source, draft)
  }
}

fn check_replays(source: Str, draft: Draft) {
  target = draft.catalog()
  for each in findings(shelf_of([("en", source), ("xx", target)]), "xx") {
    match replay(target, each) {
      :message(said) => expect each.code is :uses_other | :drops_value and each.text == said.text
      :failed(failure) =>
        expect failure.skipped.any(why => why.code == each.code and why.detail == each.detail)
      else => panic("the values weren't accepted")
    }
  }
}

// Numbers that the style shows as these, or as near as it can.
fn sweep(shown: Str, style: StyleName) -> List<message.Value> {
  shown.words().map(each => :number(number_of("{each}e{-style.scale}")))
}

const many_numbers =
  "0 1 2 3 4 5 8 9 10 11 12 13 21 22 23 31 71 80 100 101 102 103 111 800 1001 2000000 "
    + "0.0 1.0 2.0 3.0 11.0 21.0 0.00 1.00 0.01 1.01 0.1 0.11 0.21 1.5 2.25 7.001 -1 -2 -21 -1.0 -0.01"

test "the audit misses no fault or form that a sweep finds, whatever the rules, styles and terms" (
  draft: Draft,
) {
  check_against_sweep(sender, draft, sweep(many_numbers, draft.n_style))
}

test "nor does it miss one that a sweep of lists finds" (draft: Draft) {
  lengths = [0, 1, 2, 3, 4, 5, 9, 10, 11, 12, 21, 22, 31, 71, 100, 101, 102]
  lists: List<message.Value> = lengths.map(length => :list(List.filled(length, "")))
  check_against_sweep(list_sender, draft, lists)
}

// Each of those counts as n, with each gender and several numbers as k.
fn combinations(counts: [message.Value], draft: Draft) -> List<Values> {
  var all = List<Values>()
  for k in sweep("0 1 3 5 21 1.5 -1", draft.k_style) {
    for gender in ["female", "male", "other"] {
      for n in counts {
        all.push(Map.of_pairs([("g", :text(gender)), ("n", n), ("k", k)]))
      }
    }
  }

  all
}

fn check_against_sweep(source: Str, draft: Draft, counts: [message.Value]) {
  target = draft.catalog()
  found = findings(shelf_of([("en", source), ("xx", target)]), "xx")
    .map(each => Problem { code: each.code, detail: each.detail })

  catalog = catalog_of(target)
  var met = Set<Problem>(), left_to_other = Set<Problem>()
  for values in combinations(counts, draft) {
    match render.render(catalog, Message { name: "m", values }) {
      :broken(problems) => met.extend(problems)
      :whole(_, gaps) => left_to_other.extend(gaps.filter_map(gap => due_for(gap, values)))
    }
  }

  // A fault may hide a gap from the audit, which only sees one in an example that renders.
  for problem in if met.is_empty() { left_to_other } else { met } {
    expect found.count(each => each == problem) == 1
  }
}

// What README.md and NOTES.md say that the audit reports for a gap, given the source above.
fn due_for(gap: Gap, values: Values) -> Problem? {
  if gap.kind is :select and gap.name != "g" { return none }
  if values.get(gap.name) is some(:number(n)) and n.is_negative { return none }
  place = if gap.term is some(term) { "in -{term}, " } else { "" }
  Problem { code: :uses_other, detail: "{place}{gap.name} has no branch for {try gap.key}" }
}

// A draft's only other digits are in the keys of its exact branches.
fn shows_number(text: Str) -> Bool {
  text.words().any(word => not word.starts_with("=") and word.bytes.any(byte => byte.is_digit()))
}

test "a user can't see a styled number without any style, unless the audit says so" (draft: Draft) {
  source = sender_with(`{"scale":-2}`)
  for style in [StyleName.plain, draft.n_style] {
    target = Draft { ..draft, n_style: style }.catalog()
    found = findings(shelf_of([("en", source), ("xx", target)]), "xx")
    drops = found.filter(each => each.code is :drops_style)
    expect drops.size <= if style is :plain { 1 } else { 0 }
    expect drops.all(each => each.detail.starts_with("n ") and shows_number(each.text else ""))

    // A fault may hide it, since only an example that renders can show it.
    if style is not :plain or found.any(each => each.text is none) { continue }
    catalog = catalog_of(target)
    is_seen = combinations(sweep(many_numbers, style), draft).any(values => {
      render.render(catalog, Message { name: "m", values }) is :whole(text, _)
        and shows_number(text)
    })

    if is_seen { expect drops.size == 1 }
  }
}

// A template's pieces, each with the values that it prints.
table Phrase    | text: Str                             | prints: Str {
  words         | "words"                               | ""
  name          | `{name}`                              | "name"
  number        | `{n}`                                 | "n"
  stray_sign    | "#"                                   | ""
  chosen        | `{g, select, f {} other {}}`          | ""
  counted       | `{n, plural, one {} other {}}`        | ""
  in_one_form   | `{n, plural, one {} other {#}}`       | "n"
  in_one_gender | `{n, plural, one {} other {{g, select, f {#} other {}}}}` | "n"
  inner_count   | `{n, plural, one {} other {{k, plural, one {} other {#}}}}` | "k"
  in_term       | `{-outer}`                            | "name"
  hidden        | `{-outer, name: x}`                   | ""
  sign_in_term  | `{n, plural, one {} other {{-sign}}}` | ""
}

// It chooses by each value, so the app sends them all, and every example renders.
fn catalog_saying(phrases: [Phrase]) -> Text {
  choices = `{n, plural, other {}}{k, plural, other {}}{name, select, other {}}`
  terms = `{"outer":"{-inner}","inner":"{name}","sign":"#"}`
  one_message(choices + phrases.map(each => each.text).join(" "), terms: terms)
}

test "an audit reports just the values that a translation loses" (
  source: List<Phrase>,
  target: List<Phrase>,
) {
  shelf = shelf_of([("en", catalog_saying(source)), ("fr", catalog_saying(target))])
  reported = findings(shelf, "fr")
    .filter(each => each.code is :drops_value)
    .map(each => copy each.detail.cut(' ').0)
  lost = ["k", "n", "name"].filter(name => {
    source.any(each => each.prints == name) and not target.any(each => each.prints == name)
  })

  expect reported.sorted() == lost.map(name => copy name)
}

test "a lost value isn't reported without a source to go by, or an example that renders" {
  (source, target, expected) = each(
    (`{}`, `"Ihr Code"`, ""),
    (`{"m":"{code} {"}`, `"Ihr Code"`, ""),
    (`{"m":"{code}"}`, `""`, "missing_message"),
    (`{"m":"{code}"}`, `"{-lost}"`, "missing_term"),
  )
  shelf =
    shelf_of([("en", `{"messages":` + source + "}"), ("de", `{"messages":{"m":` + target + "}}")])
  expect findings(shelf, "de").map(each => each.code.name).join(" ") == expected
}

test "a value isn't taken for lost in a translation that's too large to check in full" {
  target = `{"messages":{"hi":"{g, select, f {` + `{g}`.repeat(10_000) + `} other {{name}}}"}}`
  replies = run(shelf_of([("en", english), ("de", target)]), "de")
  expect replies.any(each => each is :partly_checked(_))
  expect not replies.any(each => each is :finding(Finding { code: :drops_value, .. }))
}

test "a translation that's mended during its check isn't blamed for what it had lost" {
  whole = one_message(`{x}`, [("x", `{}`)])
  var shelf = shelf_of([("en", whole), ("de", one_message("Nichts"))])
  var audit = Audit("a", locale_of("de"), locale_of("en"))
  while audit.check is none { expect audit.step(shelf).is_empty() }
  expect shelf.put(locale_of("de"), :loaded(catalog_of(whole)), 0)
  while not audit.is_finished { expect audit.step(shelf).all(each => each is :audited(_)) }
}

test "nor is one that's mended between two steps of its findings" {
  whole = one_message(List.filled_by(40, i => "\{v{i}}").join(""))
  var shelf = shelf_of([("en", whole), ("de", one_message("Nichts"))])
  var audit = Audit("a", locale_of("de"), locale_of("en")), replies = List<Reply>()
  while replies.is_empty() { replies = audit.step(shelf) }
  expect replies.size == 16
  expect shelf.put(locale_of("de"), :loaded(catalog_of(whole)), 0)
  while not audit.is_finished { expect audit.step(shelf).all(each => each is :audited(_)) }
}
