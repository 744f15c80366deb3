import json
import ./numerals { Format }
import ./samples {
  arabic_plurals, breton_plurals, catalog_of, english_plurals, french_plurals, latvian_plurals,
  macedonian_plurals, number_of, russian_plurals,
}

fn rules_of(plurals: Str) -> Rules { catalog_of(`{"plurals":` + plurals + "}").plurals.value() }

fn probes(plurals: Str, style: Str, exact: Str) -> Text {
  numbers = Set.of(exact.words().map(number_of))
  for_plural([rules_of(plurals)], json.decode<Style>(style), numbers)
    .map(each => each.plain())
    .join(" ")
}

test probes {
  english_plurals, `{}`, ""                  => "0 1"
  english_plurals, `{}`, "0 -7"              => "0 1 2 -7"
  english_plurals, `{"min_decimals":2}`, "1" => "0"
  english_plurals, `{"scale":2}`, ""         => "0.00 0.01"
  french_plurals, `{}`, ""                   => "0 2 1000000"
  russian_plurals, `{}`, "1"                 => "0 1 2 21 0.5"
  russian_plurals, `{"max_decimals":0}`, ""  => "0 1 2"
}

const languages: List<Text> = [
  english_plurals,
  french_plurals,
  russian_plurals,
  arabic_plurals,
  macedonian_plurals,
  latvian_plurals,
  breton_plurals,
]

test "probes reach every form that a sweep of numbers does" {
  rules = rules_of(each(languages))
  style = json.decode<Style>(
    each(
      `{}`,
      `{"max_decimals":0}`,
      `{"min_decimals":3,"max_decimals":3}`,
      `{"scale":2,"max_decimals":1}`,
    )
  )
  exact = Set.of(["0", "1", "2"].map(number_of))
  reached = forms(rules, style, exact, for_plural([rules], style, exact))

  var sweep = List<Number>()
  for n in 0..130 {
    sweep.extend([0, -1, -3, 6].map(power => number_of("{n}e{power}")))
  }

  expect reached.has_all(forms(rules, style, exact, sweep))
}

fn forms(rules: Rules, style: Style, exact: Set<Number>, values: [Number]) -> Set<Form> {
  shown = values
    .map(value => style.display(value))
    .filter(each => each.is_capped or not exact.has(each.number))
  Set.of(shown.map(each => rules.form_of(each)))
}

type FewPlaces = Int where 0 <= it <= 4
type SmallScale = Int where -4 <= it <= 4

const exact_keys: List<Text> = ["0", "1", "2", "21", "0.0", "1.0", "0.1", "0.01", "1.00", "0.001"]
type Pick = Int where 0 <= it < 10

// An audit doesn't ask for a form that only a negative number takes, so those don't count here.
test "whatever the style and the exact branches, each form that can be shown is probed" (
  least: FewPlaces?,
  most: FewPlaces?,
  scale: SmallScale,
  picks: List<Pick>,
) {
  format = Format { least: least.map(n => Int(n)), most: most.map(n => Int(n)), scale: Int(scale) }
  check_against_sweep(format.style(), picks)
}

table Cap | size: Int {
  one     | 1
  two     | 2
  small   | 20
  usual   | 99
  hundred | 100
  large   | 9999
  million | 1_000_000
}

test "so is each that can be shown under a cap" (
  least: FewPlaces?,
  most: FewPlaces?,
  scale: SmallScale,
  picks: List<Pick>,
  cap: Cap,
) {
  format = Format { least: least.map(n => Int(n)), most: most.map(n => Int(n)), scale: Int(scale) }
  check_against_sweep(format.style().int("cap", cap.size), picks)
}

test "a form that an exact branch hides is sought in the last decimal place, under the cap" {
  expect probes(latvian_plurals, `{"min_decimals":1,"max_decimals":1,"cap":20}`, "0.1 1.0")
    .words()
    .has("1.1")
}

fn check_against_sweep(take members: json.Writer, picks: [Pick]) {
  style = json.decode<Style>(members.finish())
  exact = Set.of(picks.map(pick => number_of(exact_keys[pick])))
  var sweep = List<Number>()
  for digits in [0, 1, 2, 3, 5, 10, 11, 21, 31, 100, 101, 1000, 1001] {
    for power in -9..=10 { sweep.push(number_of("{digits}e{power}")) }
  }

  for plurals in languages {
    rules = rules_of(plurals)
    probed = for_plural([rules], style, exact).filter(each => not each.is_negative)
    expect forms(rules, style, exact, probed).has_all(forms(rules, style, exact, sweep))
  }
}

fn lengths(plurals: Str, exact: Str) -> Text {
  for_list(rules_of(plurals), Set.of(exact.words().map(number_of))).map(each => "{each}").join(" ")
}

test lengths {
  english_plurals, ""                       => "0 1"
  english_plurals, "0 1000 1001 -7 7.0"     => "0 1 2 1000"
  french_plurals, ""                        => "0 2"
  russian_plurals, "1"                      => "0 1 2 21"
  arabic_plurals, ""                        => "0 1 2 3 11 100"
  `{"one":"n = 1000","two":"n = 1001"}`, "" => "0 1000"
}
