import ./samples {
  arabic_plurals, catalog_of, english_plurals, french_plurals, macedonian_plurals, number_of,
  russian_plurals,
}
import ./style { Style }

fn form(plurals: Str, text: Str) -> Form {
  :usable(rules) = catalog_of(`{"plurals":` + plurals + "}").plurals else panic("bad rules")
  rules.form_of(Style {}.display(number_of(text)))
}

test form {
  english_plurals, "1"                   => :one
  english_plurals, "-1"                  => :one
  english_plurals, "1.0"                 => :other
  french_plurals, "1.5"                  => :one
  french_plurals, "2000000"              => :many
  french_plurals, "2000000.0"            => :other
  russian_plurals, "21"                  => :one
  russian_plurals, "111"                 => :many
  russian_plurals, "1.5"                 => :other
  russian_plurals, "100000000000000000000000000000022" => :few
  arabic_plurals, "0.00"                 => :zero
  arabic_plurals, "103.0"                => :few
  arabic_plurals, "3.5"                  => :other
  arabic_plurals, "18446744073709551617" => :many
  macedonian_plurals, "0.1"              => :one
  macedonian_plurals, "0.10"             => :other
  `{"one":"t = 1 and w = 1"}`, "0.10"    => :one
  `{"one":"n != 1"}`, "1.5"              => :one
  `{"few":"n = 1","one":"n = 1"}`, "1"   => :one
  `{}`, "1"                              => :other
}

test "Russian's rules agree with the ones that are taught in school" {
  for n in 0..300 {
    taught: Form = if n / 10 % 10 == 1 {
      :many
    } else {
      match n % 10 {
        1 => :one
        2..=4 => :few
        else => :many
      }
    }

    expect form(russian_plurals, "{n}") == taught
  }
}

// A rule with few enough parts to fit in its 500 bytes.
type Ranges = List<(Constant, Constant?)> where 1 <= it.size <= 2
type Relations = List<(Operand, Modulus?, Bool, Ranges)> where 1 <= it.size <= 2
type Alternatives = List<Relations> where 1 <= it.size <= 2

test "a rule is read as it was written" (written: Alternatives, is_spaced: Bool) {
  alternatives = written.map(relations => relations.map(((operand, modulus, is_negated, ends)) => {
    ranges = ends.map(((a, b)) => Range { low: min(a, b else a), high: max(a, b else a) })
    Relation { operand, modulus, is_negated, ranges }
  }))

  text = alternatives
    .map(relations => relations.map(each => text_of(each, is_spaced)).join(" and "))
    .join(" or ")
  expect parse_rule(:few, text + " @integer 1, 2~4").alternatives == alternatives
}

fn text_of(relation: Relation, is_spaced: Bool) -> Text {
  ranges = relation.ranges.map(each => if each.low == each.high {
    "{each.low}"
  } else {
    "{each.low}..{each.high}"
  })

  modulus = if relation.modulus is some(divisor) { " % {divisor}" } else { "" }
  sign = if relation.is_negated { "!=" } else { "=" }
  text = "{relation.operand.name}{modulus} {sign} {ranges.join(", ")}"
  if is_spaced { text } else { text.replace(" ", "") }
}

test "a rule that makes no sense is refused" {
  text = each(
    "",
    "x = 1",
    "n",
    "n = ",
    "n % 0 = 1",
    "n = 4..2",
    "n = 1 or",
    "n = 1 2",
    "n = 1000000000000001",
  )
  expect parse_rule(:one, text) fails ParseError { .. }
  expect parse_rule(:other, "n = 1") fails ParseError { .. }
  expect parse_rule(:one, "n = 1" + ",1".repeat(250)) fails ParseError { .. }
  expect catalog_of(`{"plurals":{"onw":"n = 1"}}`).plurals is :broken(_)
}
