// One locale's translations. A fault in one is kept with it, and doesn't spoil the others.
import json { Json }
import ./joiners { Joiners }
import ./message { ValueKind }
import ./pattern { DateNames, Pattern }
import ./plural { Form, Rules }
import ./problem { Code, Problem, wrong_kind }
import ./style { Style, Symbols }
import ./template { Part, max_name_size }

const max_detail_size = 500
const default_symbols: Symbols = Symbols {}

type Name = Text where it.size <= max_name_size
type PatternText = Text where 1 <= it.size <= 200

pub data Catalog {
  messages: Map<Text, Checked<Translation>>,
  terms: Map<Text, Checked<List<Part>>>,
  plurals: Checked<Rules>,
  ordinals: Checked<Rules>,
  symbols: Symbols,
  styles: Map<Text, StyleEntry>,
}

// Even a faulty style has a kind, which tells an audit what value to send.
pub data StyleEntry { kind: StyleKind, style: Checked<AnyStyle> }

pub type AnyStyle = number(Style) | date(Pattern) | list(Joiners)

pub table StyleKind | meant_for: ValueKind {
  number            | :number
  date              | :date
  date_and_time     | :date
  list              | :list
}

pub type Checked<T> = usable(T) | broken(Problem)

// `styles` maps a value's name to a style's. A style belongs to the value and not to a placeholder,
// so a number has one appearance in a sentence and all of its terms.
pub data Translation { parts: List<Part>, styles: Map<Text, Name> = Map() }

pub fn Checked.value(self) -> read T fails Problem {
  match self {
    :usable(value) => value
    :broken(problem) => fail problem
  }
}

// Reads the members of a `catalog` request.
pub fn read(request: json.Node) -> Catalog fails json.Error {
  // This is what style.numbers_never_print_alike needs of a style.
  claim if succeeds {
    every _, entry in result.styles {
      if entry.style is :usable(:number(style)) { not style.has_ambiguous_mark(result.symbols) }
    }
  }

  numbers = request.at("numbers")
  date_names = pattern.read_names(request.at("date_names"))
  messages = read_messages(request.at("messages"))
  terms = read_each(request.at("terms"), node => checked(() => read_parts(node)))
  symbols = if numbers.has_value() { decode<Symbols>(numbers) } else { default_symbols }
  Catalog {
    messages,
    terms,
    plurals: checked(() => read_rules(request, "plurals")),
    ordinals: checked(() => read_rules(request, "ordinals")),
    symbols,
    styles: read_each(request.at("styles"), node => read_style_entry(node, symbols, date_names)),
  }
}

fn checked<T: Owned>(read_one: fn() -> T fails Problem) -> Checked<T> {
  :usable(read_one()) catch problem { :broken(problem) }
}

// Reads the members of an object that may be left out.
fn read_each<T: Owned>(node: json.Node, read_one: fn(json.Node) -> T) -> Map<Text, T> {
  var entries = Map<Text, T>()
  if not node.has_value() { return entries }
  for member in node.entries() { entries[member.name] = read_one(member.value) }
  entries
}

// Translation tools export an empty template for what nobody has translated, so that's left out.
fn read_messages(node: json.Node) -> Map<Text, Checked<Translation>> {
  var messages = read_each(node, each => checked(() => read_translation(each)))
  messages.retain((_, entry) => entry is not :usable(Translation { parts: [], .. }))
  messages
}

fn read_translation(node: json.Node) -> Translation fails Problem {
  if node.as_object() is none { return Translation { parts: read_parts(node) } }

  // Faults beside an empty text don't count, or it would hide a broader translation from an audit.
  if node.at("text").as_text() == "" { return Translation { parts: [] } }
  styles = {
    node.deny_unknown_names(["text", "styles"])
    given = node.at("styles")
    if given.has_value() { decode<Map<Text, Name>>(given) } else { Map<Text, Name>() }
  } catch e {
    fail unreadable(:bad_syntax, e)
  }

  Translation { parts: read_parts(node.at("text")), styles }
}

// Rules that are left out aren't taken to be empty, since every count would silently be `other`.
fn read_rules(request: json.Node, name: Str) -> Rules fails Problem {
  node = request.at(name)
  if not node.has_value() {
    fail Problem { code: :bad_rules, detail: "the catalog has no {name}" }
  }

  {
    node.deny_unknown_names(Form.all.map(form => form.name))
    var rules = Rules { rules: [] }
    for form in Form.all {
      text = node.at(form.name).opt_text() else continue
      rules.rules.push(plural.parse_rule(form, text) catch e {
        fail Problem {
          code: :bad_rules,
          detail: "in {name}.{form.name} at byte {e.offset}, {e.message}",
        }
      })
    }

    rules
  } catch json.Error(e) {
    fail unreadable(:bad_rules, e)
  }
}

fn read_style_entry(node: json.Node, symbols: Symbols, date_names: DateNames) -> StyleEntry {
  kind = kind_of(node)
  StyleEntry { kind, style: checked(() => read_style(node, kind, symbols, date_names)) }
}

// A style that mixes kinds is faulty, and counts as the first of them here.
fn kind_of(node: json.Node) -> StyleKind {
  if node.get("date") is some(given) {
    if pattern.shows_time(given.as_text() else "") { :date_and_time } else { :date }
  } else if node.get("list") is not none {
    :list
  } else {
    :number
  }
}

fn read_style(node: json.Node, kind: StyleKind, symbols: Symbols, date_names: DateNames) -> AnyStyle
    fails Problem {
  {
    match kind {
      :number => :number(read_number_style(node, symbols))
      :date | :date_and_time => :date(read_date_style(node, date_names))
      :list => :list(read_list_style(node))
    }
  } catch json.Error(e) {
    fail unreadable(:bad_style, e)
  }
}

fn read_date_style(node: json.Node, date_names: DateNames) -> Pattern fails json.Error | Problem {
  node.deny_unknown_names(["date"])
  text = decode<PatternText>(node.at("date"))
  pattern.parse(text, date_names) catch e {
    fail Problem { code: :bad_style, detail: "in the pattern \"{text}\", {e.message}" }
  }
}

fn read_list_style(node: json.Node) -> Joiners fails json.Error {
  node.deny_unknown_names(["list"])
  decode<Joiners>(node.at("list"))
}

fn read_number_style(node: json.Node, symbols: Symbols) -> Style fails json.Error {
  // The decoder would take a null for a member that's left out.
  for name in ["cap", "cap_mark"] {
    if node.get(name) is some(given) and not given.has_value() { fail given.error("is null") }
  }

  style = decode<Style>(node)
  if style.has_ambiguous_mark(symbols) {
    fail node.at("cap_mark").error("can't read as the cap's decimal places")
  }

  style
}

// The library won't decode a repeated name, but a tree keeps just the last.
fn decode<T: Json + Owned>(node: json.Node) -> T fails json.Error {
  if not node.has_duplicate_names() { return node.decode_strict<T>() }
  tree = node.tree()
  tree.root().decode_strict<T>()
}

// The detail is cut short, since it's repeated for each message that meets the problem.
fn unreadable(code: Code, error: json.Error) -> Problem {
  Problem { code, detail: "{error}".first_bytes(max_detail_size) }
}

fn read_parts(node: json.Node) -> List<Part> fails Problem {
  text = node.as_text() else fail Problem { code: :bad_syntax, detail: "its text isn't a string" }
  template.parse(text) catch e {
    fail Problem { code: :bad_syntax, detail: "at byte {e.offset}, {e.reason}" }
  }
}

// The style that a translation gives to one of its values, if any.
pub fn Catalog.style_of(self, translation: Translation, value_name: Str) -> read AnyStyle?
    fails Problem {
  name = try translation.styles.get(value_name)
  entry = @styles.get(name)
    else fail Problem { code: :bad_style, detail: "there's no style called {name}" }
  entry.style.value()
}

// The same for a number, which can do without one.
pub fn Catalog.number_style_of(self, translation: Translation, value_name: Str) -> Style
    fails Problem {
  match @style_of(translation, value_name) {
    none => Style {}
    some(:number(style)) => style
    some(:date(_) | :list(_)) => fail @misfit(translation, value_name, :number)
  }
}

// A style that the catalog lacks is taken for a number's.
pub fn Catalog.style_kind_of(self, translation: Translation, value_name: Str) -> StyleKind {
  @styles.get(translation.styles.get(value_name) else return :number)?.kind else :number
}

// The problem with a value whose style is of another kind.
pub fn Catalog.misfit(self, translation: Translation, value_name: Str, kind: ValueKind) -> Problem {
  wrong_kind(value_name, kind, @style_kind_of(translation, value_name).meant_for)
}
