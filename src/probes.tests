import json
import ./samples {
  arabic_plurals, breton_plurals, catalog_of, english_plurals, french_plurals, latvian_plurals,
  macedonian_plurals, russian_plurals,
}

fn rules_of(plurals: Str) -> Rules { catalog_of(`{"plurals":` + plurals + "}").plurals.value() }

fn number_of(text: Str) -> Number { number.parse(text) else panic("not a number") }

fn probes(plurals: Str, style: Str, exact: Str) -> Text {
  numbers = Set.of(exact.words().map(number_of))
  for_plural([rules_of(plurals)], json.decode<Style>(style), numbers)
    .map(each => each.plain())
    .join(" ")
}

test probes {
  english_plurals, `{}`, ""                  => "0 1"
  english_plurals, `{}`, "0 -7"              => "0 1 2 -7"
  english_plurals, `{"min_decimals":2}`, "1" => "0"
  english_plurals, `{"scale":2}`, ""         => "0.00 0.01"
  french_plurals, `{}`, ""                   => "0 2 1000000"
  russian_plurals, `{}`, "1"                 => "0 1 2 21 0.5"
  russian_plurals, `{"max_decimals":0}`, ""  => "0 1 2"
}

test "probes reach every form that a sweep of numbers does" {
  rules = rules_of(
    each(
      english_plurals, french_plurals, russian_plurals, arabic_plurals, macedonian_plurals,
      latvian_plurals, breton_plurals,
    )
  )
  style = json.decode<Style>(
    each(
      `{}`,
      `{"max_decimals":0}`,
      `{"min_decimals":3,"max_decimals":3}`,
      `{"scale":2,"max_decimals":1}`,
    )
  )
  exact = Set.of(["0", "1", "2"].map(number_of))
  reached = forms(rules, style, exact, for_plural([rules], style, exact))

  var sweep = List<Number>()
  for n in 0..130 {
    sweep.extend([0, -1, -3, 6].map(power => number_of("{n}e{power}")))
  }

  expect reached.has_all(forms(rules, style, exact, sweep))
}

fn forms(rules: Rules, style: Style, exact: Set<Number>, values: [Number]) -> Set<Form> {
  shown = values.map(value => style.display(value)).filter(each => not exact.has(each.number))
  Set.of(shown.map(each => rules.form_of(each)))
}
