// Language tags, such as pt-BR.

const max_subtags = 8
const max_subtag_size = 8

// A tag in its usual spelling, so that pt_br and PT-BR are the same locale.
pub type Locale { pub readonly tag: Text }

pub fn parse(text: Str) -> Locale? {
  var tag = "", is_extension = false
  for index, subtag in text.replace("_", "-").split('-').list() {
    if index >= max_subtags or not 1 <= subtag.size <= max_subtag_size { return none }
    if not subtag.bytes.all(byte => byte.is_letter() or byte.is_digit()) { return none }
    if index == 0 {
      if subtag.size < 2 or not subtag.bytes.all(byte => byte.is_letter()) { return none }
      tag = subtag.lower_ascii()
    } else {
      if subtag.size == 1 { is_extension = true }
      tag.add("-{if is_extension { subtag.lower_ascii() } else { usual_case(subtag) }}")
    }
  }

  Locale { tag }
}

// A region is written as BR, and a script as Hant.
fn usual_case(subtag: Str) -> Text {
  match subtag.size {
    2 => subtag.upper_ascii()
    4 => subtag.first_bytes(1).upper_ascii() + subtag.last_bytes(3).lower_ascii()
    else => subtag.lower_ascii()
  }
}

// Lists each locale followed by the broader ones, as in zh-Hant-TW, zh-Hant, zh, with no repeats.
pub fn chain(preferred: [Locale]) -> List<Locale> {
  var locales = List<Locale>()
  for first in preferred {
    var next: Locale? = first
    while next.take() is some(each) {
      next = each.broader()
      locales.push_unique(each)
    }
  }

  locales
}

// A one-letter subtag only introduces the ones after it, as in de-u-co, so it can't come last.
fn Locale.broader(self) -> Locale? {
  var rest = @tag[..]
  loop {
    rest = rest[..try rest.find_last('-')]
    if rest.get(rest.size - 2) != '-' { return Locale { tag: rest } }
  }
}

// Whether this is `other`, or is broader than it.
pub fn Locale.covers(self, other: Locale) -> Bool {
  other.tag.strip_prefix(@tag) is some(rest) and (rest.is_empty() or rest.starts_with("-"))
}
