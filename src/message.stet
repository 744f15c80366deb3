// What a caller wants said: a message's name, and the values to put in it.
import json { RawJson }
import ./date { Date }
import ./number { Number, max_digits }

pub data Message { name: Text, values: Values = Map() }
pub type Values = Map<Text, Value>
pub type Value = text(Text) | number(Number) | date(Date) | list(List<Text>)

pub const max_list_size = 1000

// `noun` is what a problem's detail calls a value of that kind.
pub table ValueKind | noun: Str {
  text              | "text"
  number            | "a number"
  date              | "a date"
  list              | "a list"
}

pub fn Value.kind(self) -> ValueKind {
  match self {
    :text(_) => :text
    :number(_) => :number
    :date(_) => :date
    :list(_) => :list
  }
}

// Reads the name and the values of one of a batch's messages. A null counts as no value.
pub fn read(node: json.Node) -> Message fails json.Error {
  var message = Message { name: node.at("name").text() }
  if not node.at("values").has_value() { return message }

  // Only the last of a repeated name is read.
  var given = Map<Str, json.Node>()
  for member in node.at("values").entries() { given[member.name] = member.value }
  for name, value in given {
    if value.has_value() { message.values[name] = read_value(value) }
  }

  message
}

fn read_value(node: json.Node) -> Value {
  match node.value() {
    :text(text) => :text(text)
    :bool(is_true) => :text("{is_true}")
    :number(written) => read_number(node, written)
    :list(_) => :list(node.list(0, max_list_size, item => item.text()))
    :object(_) if node.get("date") is not none => read_date(node)

    // This form is for callers whose JSON can't write 1.50, or a number of many digits.
    :object(_) => {
      node.deny_unknown_names(["number"])
      read_number(node, node.at("number").text())
    }
    else => fail node.error("must be a string, a number, a date, a list, a boolean or null")
  }
}

fn read_number(node: json.Node, written: Str) -> Value {
  :number(
    number.parse(written) else fail node.error(
      "must be a finite number with at most {max_digits} digits on each side of its point"
    )
  )
}

fn read_date(node: json.Node) -> Value {
  node.deny_unknown_names(["date"])
  :date(
    date.parse(node.at("date").text()) else fail node.error(
      "must be a real date, such as 2027-01-08, 2027-01-08T14:05 or 2027-01-08T14:05:09"
    )
  )
}

// Writes values so that `read` gives them back. A number that a caller's JSON library might change,
// such as 1.0, is written in quotes.
pub fn to_json(values: Values) -> Map<Text, RawJson> {
  Map.of_pairs(values.map((name, value) => (copy name, value.to_json())))
}

const max_exact_float_digits = 15

fn Value.to_json(self) -> RawJson {
  match self {
    :text(text) => json.encode_raw(text)
    :number(exact) if exact.fraction.is_empty() and exact.whole.size <= max_exact_float_digits =>
      RawJson.read_json(exact.plain()) else panic("a plain number is JSON")
    :number(exact) => json.object().text("number", exact.plain()).finish_raw()
    :date(sent) => json.object().text("date", sent.plain()).finish_raw()
    :list(items) => json.encode_raw(items)
  }
}
