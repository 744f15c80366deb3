// How a catalog writes dates: in CLDR's patterns, such as `EEEE d MMMM y`.
import json
import scan { ParseError, Scanner }
import ./date { Date }
import ./style { Numeral, Symbols }

pub data Pattern { pieces: List<Piece> }

// Names are shared, since a catalog may have long ones and a great many patterns.
pub type Piece = text(Text) | number(Quantity, is_padded: Bool) | name(Frozen<Names>)

pub type Quantity = year | short_year | month | day | hour | hour_of_half | minute | second

pub table Cycle | length: Size {
  months        | 12
  weekdays      | 7
  halves        | 2
}

pub data Names { cycle: Cycle, words: List<Text> } where words.size == cycle.length

// A catalog's sound names, under their fields.
pub type DateNames = Map<Text, Frozen<Names>>

table numeric_field(letters: Str) -> Piece? {
  "y"  => :number(:year, false)
  "yy" => :number(:short_year, true)
  "M"  => :number(:month, false)
  "MM" => :number(:month, true)
  "d"  => :number(:day, false)
  "dd" => :number(:day, true)
  "H"  => :number(:hour, false)
  "HH" => :number(:hour, true)
  "h"  => :number(:hour_of_half, false)
  "hh" => :number(:hour_of_half, true)
  "mm" => :number(:minute, true)
  "ss" => :number(:second, true)
  else => none
}

table named_field(letters: Str) -> Cycle? {
  "MMM" or "MMMM" or "LLL" or "LLLL" => :months
  "EEE" or "EEEE"                    => :weekdays
  "a"                                => :halves
  else                               => none
}

// Faulty names are left out, so they only break the patterns that need them.
pub fn read_names(node: json.Node) -> DateNames {
  var names = DateNames()
  for member in node.as_object() else return names {
    cycle = named_field(member.name) else continue
    words = member.value.list(cycle.length, cycle.length, word => word.text(min: 1)) catch _ {
      _ = names.swap_remove(member.name)  // Only the last of a repeated name counts.
      continue
    }

    names[member.name] = Frozen.of(Names { cycle, words })
  }

  names
}

const special_bytes = ascii_set_where(byte => byte.is_letter() or byte == '\'')

pub fn parse(text: Str, names: DateNames) -> Pattern fails ParseError {
  var input = scan.new(text), pieces = List<Piece>()
  while input.peek_byte() is some(byte) {
    pieces.push(
      if byte.is_letter() {
        parse_field(edit input, Char(byte), names)
      } else if input.eat("''") {
        :text("'")
      } else if input.eat("'") {
        :text(parse_quoted(edit input))
      } else {
        :text(input.eat_until_one_of(special_bytes))
      }
    )
  }

  Pattern { pieces }
}

fn parse_field(edit input: Scanner, letter: Char, names: DateNames) -> Piece {
  letters = input.eat_chars_while(char => char == letter)
  if numeric_field(letters) is some(piece) { return piece }
  field = if letters == "E" { "EEE" } else { letters }
  cycle = named_field(field) else fail input.error("{field} isn't a field")
  :name(
    names.get(field)
      else fail input.error("date_names needs {cycle.length} nonempty strings under {field}")
  )
}

// Reads what follows an opening apostrophe, and the closing one.
fn parse_quoted(edit input: Scanner) -> Text {
  var text = ""
  loop {
    text.add(input.eat_until('\''))
    if not input.eat("'") { fail input.error("an apostrophe isn't closed") }
    if not input.eat("'") { return text }
    text.add("'")
  }
}

// Whether a pattern has a time field, even if it's faulty.
pub fn shows_time(text: Str) -> Bool {
  var is_quoted = false
  for byte in text.bytes {
    if byte == '\'' { is_quoted = not is_quoted }
    if not is_quoted and byte is 'H' | 'h' | 'm' | 's' | 'a' { return true }
  }

  false
}

// Returns none if it shows a time, and the date has none.
pub fn Piece.shown(self, sent: Date, symbols: Symbols) -> Text? {
  claim match result {
    some(text) => @can_show(sent) and text.bytes == @spelling(sent, symbols)
    none => not @can_show(sent)
  }

  match self {
    :text(text) => text
    :number(quantity, is_padded) => symbols.numeral(try quantity.of(sent), is_padded)
    :name(names) => names.words[try names.cycle.position_of(sent)]
  }
}

fn Quantity.of(self, sent: Date) -> Numeral? {
  match self {
    :year => sent.day.year
    :short_year => sent.day.year % 100
    :month => sent.day.month
    :day => sent.day.day
    :hour => (try sent.clock).hour
    :hour_of_half => ((try sent.clock).hour + 11) % 12 + 1
    :minute => (try sent.clock).minute
    :second => (try sent.clock).second
  }
}

fn Cycle.position_of(self, sent: Date) -> Size? {
  match self {
    :months => sent.day.month - 1
    :weekdays => sent.days_since_monday()
    :halves => (try sent.clock).hour / 12
  }
}

pub spec fn Piece.can_show(self, sent: Date) -> Bool {
  sent.clock is not none or match self {
    :text(_) => true
    :number(quantity, _) => quantity is :year | :short_year | :month | :day
    :name(names) => names.cycle is :months | :weekdays
  }
}

// What the first `count` pieces have to say.
pub spec fn Pattern.spelling(self, sent: Date, symbols: Symbols, count: Int) -> [u8] {
  if not 0 < count <= @pieces.size { return [] }
  @spelling(sent, symbols, count - 1) + @pieces[count - 1].spelling(sent, symbols)
}

pub spec fn Piece.spelling(self, sent: Date, symbols: Symbols) -> [u8] {
  hour = sent.clock?.hour else 0
  match self {
    :text(text) => text.bytes
    :number(quantity, is_padded) => {
      value: Int = match quantity {
        :year => sent.day.year
        :short_year => sent.day.year % 100
        :month => sent.day.month
        :day => sent.day.day
        :hour => hour
        :hour_of_half => if hour == 0 { 12 } else if hour > 12 { hour - 12 } else { hour }
        :minute => sent.clock?.minute else 0
        :second => sent.clock?.second else 0
      }

      symbols.numeral_spelling(value, if is_padded { 2 } else { 1 })
    }
    :name(names) => match names.cycle {
      :months => names.words[sent.day.month - 1].bytes
      :weekdays => names.words[sent.days_since_first_monday() % 7].bytes
      :halves => names.words[if hour < 12 { 0 } else { 1 }].bytes
    }
  }
}
