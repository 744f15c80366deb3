import json
import ./samples { catalog_of, english_plurals }

fn examples_of(source: Str, target: Str) -> Examples {
  messages = json.object().text("source", source).text("target", target)
  terms =
    `{"brand":"{case, select, a {} other {}}", "loop":"{-loop}{x}", "days":"{n, plural, other {}}"}`
  both = catalog_of(
    json.object()
      .raw("plurals", english_plurals)
      .raw("terms", terms)
      .object("messages", messages)
      .finish()
  )
  (some(:usable(original)), some(:usable(translated))) =
    (both.messages.get("source"), both.messages.get("target")) else panic("bad syntax")
  Examples(both, translated, survey.of(both, original))
}

fn listed(source: Str, target: Str) -> Text {
  var examples = examples_of(source, target), lines = List<Text>()
  while examples.next() is some(values) {
    lines.push(
      values
        .map((name, value) => match value {
          :text(text) => "{name}={text}"
          :number(exact) => "{name}={exact.plain()}"
          :date(sent) => "{name}={sent.plain()}"
          :list(items) => "{name}=[{items.join(",")}]"
        })
        .join(" ")
    )
  }

  expect examples.is_complete
  lines.join("; ")
}

test "examples have the source's values, and vary the ones that the translation chooses by" {
  expect listed(`Hi`, `{typo}`) == ""
  expect listed(`{a} {n, plural, other {}}`, `{a} {n}`) == "a=<a> n=2"
  expect listed(`{n}`, `{-days}`) == "n=0; n=1"
  expect listed(`{g, select, f {}}`, `{g, select, m {}}`) == "g=other; g=f; g=m"
  expect listed(`Hi`, `{g, select, f {}}`) == "; g=f"
  expect listed(`{-brand, case: a} {-loop}`, `{-brand, case: a}`) == "x=<x>"
}

test "values are combined only where one choice is inside another" {
  source = `{g, select, f {}} {n}`
  expect listed(source, `{g, select, f {}} {-days}`)
    == "g=other n=0; g=f n=0; g=other n=0; g=other n=1"
  expect listed(source, `{g, select, f {{-days}}}`)
    .ends_with("g=other n=0; g=f n=0; g=other n=1; g=f n=1")
}

test "examples that are cut short say so" {
  text = each(
    List.filled_by(15, i => "\{g{i}, select, f \{").join("") + "}}".repeat(15),
    List.filled_by(17, i => "\{n{i}, plural, other \{}}").join(""),
    `{a}`.repeat(10_001),
  )
  var examples = examples_of(text, text)
  while examples.next() is not none {}
  expect not examples.is_complete
}
