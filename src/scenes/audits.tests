// When an audit runs, and what it reports.
import json
import server/scenarios { send_sigterm, wait }
import ../main { with_server }
import ./caller { findings_in, load_with, said, send, styled }
import ./lines {
  audit_line, audited, done, hi_batch, hi_catalog, need_catalog, sentence, untranslated,
}

with scenarios

const french = hi_catalog("fr", "Salut")
const english = `{"type":"catalog","locale":"en","messages":{"hi":"Hi","bye":"Bye {name}"}}`
const audit_french = audit_line("fr", deadline_ms: none)
const missing_bye = untranslated("fr", "bye", `{"name":"<name>"}`)

test "an audit asks for its catalogs, and then streams its findings" {
  with_server(() => {
    expect send("app", [audit_french]) == [need_catalog("fr"), need_catalog("en")]
    expect send("app", [english]).size == 1
    expect send("app", [french])[1..] == [missing_bye, audited(messages: 2, findings: 1)]
  })
}

test "an audit goes on without a catalog that misses the deadline" {
  with_server(() => {
    expect send("app", [english, audit_french]).size == 2
    wait(1s)
    expect send("app", []).last() == audited(messages: 2, findings: 2, missing: ["fr"])
  })
}

test "a batch doesn't wait for an audit that was started before it" {
  with_server(() => {
    replies = send("app", [english, french, audit_french, hi_batch("fr")])
    expect replies[2..]
      == [sentence("fr", "Salut"), done(), missing_bye, audited(messages: 2, findings: 1)]
  })
}

test "an audit can be canceled, and is canceled by a shutdown" {
  with_server(() => {
    canceled = audited(messages: 0, findings: 0, canceled: true)
    cancel = `{"type":"cancel","id":"a"}`
    expect send("app", [english, french, audit_french, cancel])[2..] == [canceled]
    expect send("app", [cancel])
      == [`{"type":"refused","id":"a","reason":"no unfinished audit has this id"}`]

    _ = send("app", [audit_line("de", deadline_ms: none)])
    send_sigterm()
    expect send("app", [])
      == [canceled, `{"type":"goodbye","reason":"the server is shutting down"}`]
  })
}

const one_form = `"plurals":{"one":"i = 1 and v = 0"}`

test "an audit reports a number that's printed without the style that its source gives it" {
  with_server(() => {
    load_with("en", one_form + `,"styles":{"s":{"scale":-2,"prefix":"$"}}`, [
      styled("pay", `Pay {n}`, `"n":"s"`),
    ])
    german = `{n, plural, =0 {Gratis} one {Zahle # $} other {Zahle # $}}`
    load_with("de", one_form, [styled("pay", german, "")])
    expect findings_in("de")
      == [`de pay drops_style {"n":1}: n has a style in the source, and none here "Zahle 1 $"`]
    expect said("de", "pay", "n", ["1", "1999"]) == ["de: Zahle 1 $", "de: Zahle 1999 $"]

    load_with("de", one_form + `,"styles":{"s":{}}`, [styled("pay", german, `"n":"s"`)])
    expect findings_in("de").is_empty()
  })
}

const files = styled("files", `{n, plural, one {# file} other {# files}}`, "")

test "an audit reports each value that the source prints and the translation doesn't" {
  with_server(() => {
    load_with("en", one_form, [`"code":"Your code is {code}, {name}"`, files])
    load_with("de", one_form, [
      `"code":"Ihr Code"`,
      `"files":"# {n, plural, one {Datei} other {Dateien}}"`,
    ])
    expect findings_in("de") == [
      `de code drops_value {"code":"<code>","name":"<name>"}: `
        + `code is printed in the source, and not here "Ihr Code"`,
      `de code drops_value {"code":"<code>","name":"<name>"}: `
        + `name is printed in the source, and not here "Ihr Code"`,
      `de files drops_value {"n":0}: n is printed in the source, and not here "# Dateien"`,
    ]
  })
}

test "a value may be printed in just one branch or in a term, and a gender needn't be kept" {
  with_server(() => {
    left = `"left":"{g, select, female {She} other {They}} left"`
    load_with("en", one_form, [files, `"hi":"Hi {name}"`, left])
    load_with("de", one_form + `,"terms":{"who":"{name}"}`, [
      `"files":"{n, plural, one {Eine Datei} other {# Dateien}}"`,
      `"hi":"Hallo {-who}"`,
      `"left":"Ist gegangen"`,
    ])
    expect findings_in("de").is_empty()
  })
}

test "an example's findings come once each and in order, however many steps they take" {
  count = each(8, 16, 17)
  kept = List.filled_by(count, i => "a{i + 1}")
  lost = List.filled_by(count, i => "b{i + 1}")
  with_server(() => {
    styles = kept.map(name => json.quote(name) + `:"s"`).join(",")
    load_with("en", `"styles":{"s":{}}`, [styled("m", printing(lost + kept), styles)])
    load_with("de", one_form, [styled("m", printing(kept), "")])
    var replies = send("app", [audit_line("de")])
    expect replies.pop() == audited(messages: 1, findings: 2 * count)
    expect replies.map(code_and_value)
      == kept.map(name => "drops_style {name}") + lost.map(name => "drops_value {name}")
  })
}

fn printing(names: [Text]) -> Text { names.map(name => "\{{name}}").join(" ") }

// A finding's detail begins with its value's name.
fn code_and_value(finding: Str) -> Text {
  reply = json.parse(finding)
  "{reply.at("code").text()} {reply.at("detail").text().cut(' ').0}"
}
