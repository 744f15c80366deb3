// Generated catalogs for the audit's tests. Each has a message m, whose branches hide faults.
import json
import ./samples {
  arabic_plurals, breton_plurals, english_ordinals, english_plurals, french_plurals,
  latvian_plurals, macedonian_plurals, russian_plurals,
}

table Plurals | text: Str {
  english     | english_plurals
  french      | french_plurals
  russian     | russian_plurals
  arabic      | arabic_plurals
  macedonian  | macedonian_plurals
  latvian     | latvian_plurals
  breton      | breton_plurals
  unreadable  | `{"one":"n is 1"}`
}

table Ordinals | text: Str {
  english      | english_ordinals
  italian      | `{"many":"n = 11,8,80,800"}`
  uniform      | `{}`
  left_out     | "null"
}

// The catalog has no style called unknown, and `plain` stands for no style.
pub table StyleName | scale: Int {
  plain             | 0
  whole             | 0
  rating            | 0
  price             | 0
  percent           | 2
  cents             | -2
  badge             | 0
  tiny_badge        | 0
  capped_cents      | -2
  unknown           | 0
  commas            | 0
  day               | 0
}

const styles = `
  {"whole": {"max_decimals": 0}, "rating": {"max_decimals": 1},
  "price": {"min_decimals": 2, "max_decimals": 2},
  "percent": {"scale": 2, "max_decimals": 1}, "cents": {"scale": -2},
  "badge": {"cap": 99}, "tiny_badge": {"cap": 2, "min_decimals": 1},
  "capped_cents": {"scale": -2, "cap": 9999},
  "commas": {"list": {"between": ","}}, "day": {"date": "d"}}
  `

// The app sends a gender g and numbers n and k. Only a term's argument gives a case.
table Chooser  | opening: Str       | keys: Str {
  count        | "n, plural"        | plural_keys
  gender       | "g, select"        | "female male other"
  place        | "n, selectordinal" | plural_keys
  second_count | "k, plural"        | "one few =1 other"
  grammar      | "case, select"     | "genitive other"
  mistaken     | "n, select"        | "other"
}

const plural_keys = "one =1 few =0 many other two zero =2 =1.0 =0.00 =0.01 =-1 =21"

table TermUse   | text: Str {
  first         | `{-a}`
  second        | `{-b}`
  with_case     | `{-a, case: genitive}`
  hiding_gender | `{-b, g: male}`
  hiding_count  | `{-a, n: x, case: dative}`
}

// A template is a list of these, with whatever is left open closed at the end.
type Piece =
  | open(Chooser, first: Branch, has_other: Bool)
  | next(Branch)
  | close
  | term(TermUse)
  | show

type Pick = Int where 0 <= it <= 13
data Branch { key: Pick, has_fault: Bool }
data Open { unused_keys: List<Text>, has_other: Bool }

fn template_of(pieces: [Piece]) -> Text {
  var text = "", opens = List<Open>()
  for number, piece in pieces {
    match piece {
      :open(chooser, first, has_other) => {
        var open = Open { unused_keys: chooser.keys.words().map(key => copy key), has_other }
        text.add("\{{chooser.opening}, {open.begin(first, number)}")
        opens.push(open)
      }
      :next(branch) => if edit opens.last() is some(open) and not open.unused_keys.is_empty() {
        text.add("} {open.begin(branch, number)}")
      }
      :close => if opens.pop() is some(open) { text.add(open.ending()) }
      :term(term) => text.add(term.text)
      :show => text.add(`{n} `)
    }
  }

  text + opens.reversed().map(open => open.ending()).join("")
}

fn Open.begin(edit self, branch: Branch, number: Int) -> Text {
  key = @unused_keys.remove(branch.key % @unused_keys.size)
  if branch.has_fault { "{key} \{\{-lost{number}}" } else { "{key} \{{key} " }
}

fn Open.ending(self) -> Str {
  if @has_other and @unused_keys.has("other") { `} other {}}` } else { "}}" }
}

type MessagePieces = List<Piece> where it.size <= 8
type TermPieces = List<Piece> where it.size <= 3

pub data Draft {
  plurals: Plurals,
  ordinals: Ordinals,
  n_style: StyleName,
  k_style: StyleName,
  message: MessagePieces,
  a: TermPieces,
  b: TermPieces,
}

pub fn Draft.catalog(self) -> Text {
  var given = json.object()
  if @n_style is not :plain { given = given.text("n", @n_style.name) }
  if @k_style is not :plain { given = given.text("k", @k_style.name) }
  json.object()
    .raw("plurals", @plurals.text)
    .raw("ordinals", @ordinals.text)
    .raw("styles", styles)
    .object("terms", json.object().text("a", template_of(@a)).text("b", template_of(@b)))
    .object(
      "messages",
      json
        .object()
        .object("m", json.object().text("text", template_of(@message)).object("styles", given)),
    )
    .finish()
}
