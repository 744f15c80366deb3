// The text of a translation, parsed. Its syntax is close to ICU's MessageFormat:
//
//     {name} {gender, select, female {est partie} other {est parti}} de {-brand, case: genitive}
//     {count, plural, =0 {aucun jour} one {# jour} other {# jours}}
import scan { Scanner }
import ./message { Value }
import ./number { Number }
import ./plural { Form }

pub const max_name_size = 128
const max_nesting = 32
const max_arguments = 8

// A `count` is a #. It differs from its plural's `value` only for a list.
pub type Part = text(Text) | value(name: Text) | count(name: Text) | choice(Choice) | term(TermUse)

// Picks one of its branches by the value called `name`.
pub data Choice { name: Text, kind: Kind, branches: List<Branch> }
  where kind is not :select or branches.all(branch => branch.key.size <= max_name_size)

pub type Kind = select | plural | selectordinal
pub data Branch { key: Text, parts: List<Part> }

pub fn Choice.find(self, key: Str) -> Size? { @branches.find_where(branch => branch.key == key) }

// The arguments act as values inside the term, and inside the terms that it uses.
pub data TermUse { name: Text, arguments: List<Argument> }
pub data Argument { name: Text, value: Value } where value is :text(_)

pub data SyntaxError { offset: Int, reason: Text }

const name_bytes =
  ascii_set_where(byte => byte.is_letter() or byte.is_digit() or byte is '_' | '-' | '.')

const special_bytes = ascii_set(`{}#\`)

pub fn parse(text: Str) -> List<Part> fails SyntaxError {
  var input = scan.new(text)
  parts = parse_parts(edit input, Nesting {})
  if not input.is_at_end() { fail error(input, "this } closes nothing") }
  parts
}

fn error(input: Scanner, reason: Str) -> SyntaxError {
  SyntaxError { offset: input.offset(), reason }
}

// `counted` is the value of the nearest plural around this place, which is what # stands for.
type Nesting { depth: Int = 0, counted: Text? = none }

// Reads up to a closing brace or the end.
fn parse_parts(edit input: Scanner, nesting: Nesting) -> List<Part> fails SyntaxError {
  if nesting.depth > max_nesting {
    fail error(input, "choices are nested over {max_nesting} deep")
  }

  var parts = List<Part>()
  loop {
    text = parse_text(edit input)
    if not text.is_empty() { parts.push(:text(text)) }
    if input.eat("#") {
      parts.push(if nesting.counted is some(name) { :count(name) } else { :text("#") })
    } else if input.eat("\{") {
      // allow(may-not-terminate): each level adds to nesting.depth, which is checked above.
      parts.push(parse_placeholder(edit input, nesting))
      expect_token(edit input, "}")
    } else {
      return parts
    }
  }
}

// A backslash is the escape, and not ICU's apostrophe, so that French can write l'{name}.
fn parse_text(edit input: Scanner) -> Text {
  var text = ""
  loop {
    text.add(input.eat_until_one_of(special_bytes))
    if not input.eat(`\`) { return text }
    if input.peek_byte() is not some('{' | '}' | '#' | '\\') {
      fail error(input, `a backslash must be followed by {, }, # or \`)
    }

    if input.next() is some(escaped) { text.push_char(escaped) }
  }
}

fn parse_placeholder(edit input: Scanner, nesting: Nesting) -> Part fails SyntaxError {
  require nesting.depth <= max_nesting

  if input.eat_token("-") { return :term(parse_term_use(edit input)) }
  name = parse_name(edit input)
  if not input.eat_token(",") { return :value(name) }
  kind = Kind.from_name(input.eat_word(name_bytes))
    else fail error(input, "expected plural, select or selectordinal")
  expect_token(edit input, ",")

  inner = Nesting {
    depth: nesting.depth + 1,
    counted: if kind is :select { nesting.counted } else { name },
  }

  var branches = List<Branch>(), keys = Set<Text>()
  while branches.is_empty() or input.skip_to_token() is some(next) and next != '}' {
    key = if kind is :select { parse_name(edit input) } else { parse_plural_key(edit input) }
    if not keys.add(key) { fail error(input, "there are two branches for {key}") }
    expect_token(edit input, "\{")
    branches.push(Branch { key, parts: parse_parts(edit input, inner) })
    expect_token(edit input, "}")
  }

  :choice(Choice { name, kind, branches })
}

// Reads a form such as `few`, or an exact number such as `=0`.
fn parse_plural_key(edit input: Scanner) -> Text {
  if input.eat_token("=") {
    return exact_key(
      number.parse(parse_name(edit input)) else fail error(input, "expected a number")
    )
  }

  key = parse_name(edit input)
  if Form.from_name(key) is none { fail error(input, "{key} isn't a plural form") }
  key
}

pub fn exact_key(shown: Number) -> Text { "={shown.plain()}" }

pub fn exact_number(key: Str) -> Number? { number.parse(try key.strip_prefix("=")) }

fn parse_term_use(edit input: Scanner) -> TermUse {
  var term = TermUse { name: parse_name(edit input), arguments: [] }
  while input.eat_token(",") {
    if term.arguments.size >= max_arguments {
      fail error(input, "a term has over {max_arguments} arguments")
    }

    name = parse_name(edit input)
    if term.arguments.any(each => each.name == name) { fail error(input, "{name} is given twice") }
    expect_token(edit input, ":")
    term.arguments.push(Argument { name, value: :text(parse_name(edit input)) })
  }

  term
}

fn parse_name(edit input: Scanner) -> Text {
  name = input.eat_word(name_bytes)
  if name.is_empty() { fail error(input, "expected a name") }
  if name.size > max_name_size { fail error(input, "a name is over {max_name_size} bytes") }
  name
}

fn expect_token(edit input: Scanner, token: Str) {
  if not input.eat_token(token) { fail error(input, "expected {token}") }
}
