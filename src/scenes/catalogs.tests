// Which catalogs are loaded, and what counts as left out or faulty in one.
import json
import server/scenarios
import ../main { with_server }
import ./caller { answers, load, load_style, load_with, refusal_of, said, styled, send }
import ./lines { audit_line, audited, batch_line, catalog_line, untranslated }

with scenarios

test "an empty translation falls back, and the audit reports it" {
  with_server(() => {
    load("en", `"messages":{"pay":"Pay now","sum":"Total {n}"}`)
    load("fr", `"messages":{"pay":"","sum":{"text":""}}`)
    expect answers(batch_line("fr", `{"name":"pay"},{"name":"sum","values":{"n":3}}`))
      == ["b/0 fr missing_message, en: Pay now", "b/1 fr missing_message, en: Total 3", "b/done"]
    expect send("app", [audit_line("fr")]) == [
      untranslated("fr", "pay", `{}`),
      untranslated("fr", "sum", `{"n":"<n>"}`),
      audited(messages: 2, findings: 2),
    ]
  })
}

test "an empty regional translation leaves its message to the broader catalog" {
  with_server(() => {
    load("en", `"messages":{"pay":"Pay now"}`)
    load("fr", `"messages":{"pay":"Payer"}`)
    load("fr-CA", `"messages":{"pay":""}`)
    expect answers(batch_line("fr-CA", `{"name":"pay"}`))
      == ["b/0 fr-CA missing_message, fr: Payer", "b/done"]
    expect send("app", [audit_line("fr-CA")]) == [audited(messages: 1, findings: 0)]
  })
}

test "an empty term, an empty branch and a space are all translations" {
  with_server(() => {
    load("en", `"messages":{"title":"Mr","gap":"-","mark":"{g, select, f {y} other {z}}"}`)
    load(
      "fr",
      `"terms":{"none":""},`
        + `"messages":{"title":"{-none}","gap":" ","mark":"{g, select, f {} other {x}}"}`,
    )
    batch = batch_line("fr", `{"name":"title"},{"name":"gap"},{"name":"mark","values":{"g":"f"}}`)
    expect answers(batch) == ["b/0 fr: ", "b/1 fr:  ", "b/2 fr: ", "b/done"]
  })
}

test "a catalog whose group is its decimal point is refused, and the earlier one stays" {
  with_server(() => {
    liters = `"messages":{"m":"{n} Liter"}`
    load("de", `"numbers":{"group":".","decimal":","},` + liters)
    reason = refusal_of(catalog_line("de", `"numbers":{"group":"."},` + liters))
    expect reason.contains("decimal") and reason.contains("group")
    expect answers(batch_line("de", `{"name":"m","values":{"n":1234.5}}`))
      == ["b/0 de: 1.234,5 Liter", "b/done"]
  })
}

const clashes: List<(Text, Text)> = [
  (`{"decimal":",","group":","}`, "decimal group"),
  (`{"digits":"0123456788"}`, "digits"),
  (`{"group":"0"}`, "group digits"),
  (`{"minus":"-1"}`, "minus digits"),
  (`{"digits":"012345678."}`, "decimal digits"),
  (`{"digits":"٠١٢٣٤٥٦٧٨٩","decimal":"٫٩"}`, "decimal digits"),
]

test "number symbols that clash are refused by name" {
  (numbers, members) = each(clashes)
  with_server(() => {
    reason = refusal_of(catalog_line("de", `"numbers":` + numbers))
    for name in ["decimal", "group", "minus", "digits"] {
      expect reason.contains(name) == members.contains(name)
    }
  })
}

test "number symbols that can be told apart are loaded" {
  numbers = each(
    `{}`,
    `{"decimal":","}`,
    `{"digits":"٠١٢٣٤٥٦٧٨٩","decimal":"٫","group":"٬"}`,
    `{"digits":"٠١٢٣٤٥٦٧٨٩","group":"0"}`,
    `{"decimal":"..","group":".","minus":"."}`,
  )
  with_server(() => load("de", `"numbers":` + numbers))
}

test "a style's prefix and suffix may hold digits and symbols" {
  with_server(() => {
    load(
      "de",
      `"styles":{"s":{"prefix":"-1.","suffix":".000"}},`
        + `"messages":{"m":{"text":"{n}","styles":{"n":"s"}}}`,
    )
    expect answers(batch_line("de", `{"name":"m","values":{"n":2}}`))
      == ["b/0 de: -1.2.000", "b/done"]
  })
}

test "a prefix or a suffix has at most 64 bytes, and a scale is from -20 to 20" {
  longest = "é".repeat(32)
  (style, expected): (Text, Text) = each(
    (json.object().text("prefix", longest).finish(), "en: {longest}1"),
    (json.object().text("suffix", longest).finish(), "en: 1{longest}"),
    (`{"scale":20}`, "en: 100000000000000000000"),
    (`{"scale":-20}`, "en: 0.00000000000000000001"),
    (json.object().text("prefix", longest + ".").finish(), "en bad_style, failed"),
    (json.object().text("suffix", longest + ".").finish(), "en bad_style, failed"),
    (`{"scale":21}`, "en bad_style, failed"),
    (`{"scale":-21}`, "en bad_style, failed"),
  )
  with_server(() => {
    load_style(style)
    expect said("en", "m", "x", ["1"]) == [expected]
  })
}

test "a plural rule that's null is left out, and one that's empty is faulty" {
  files = styled("m", `{x, plural, one {# Datei} other {# Dateien}}`, "")
  with_server(() => {
    load("en", `"messages":{}`)
    load_with("de", `"plurals":{"one":null}`, [files])
    expect said("de", "m", "x", ["1"]) == ["de: 1 Dateien"]
    load_with("de", `"plurals":{"one":""}`, [files])
    expect said("de", "m", "x", ["1"]) == ["de bad_rules, en missing_message, failed"]
  })
}
