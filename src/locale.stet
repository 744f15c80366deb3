// Language tags, such as pt-BR.

const max_subtags = 8
const max_subtag_size = 8

// A tag in its usual spelling, so that pt_br and PT-BR are the same locale.
pub type Locale { pub readonly tag: Text }

pub fn parse(text: Str) -> Locale? {
  var tag = ""
  for index, subtag in text.replace("_", "-").split('-').list() {
    if index >= max_subtags or not 1 <= subtag.size <= max_subtag_size { return none }
    if not subtag.bytes.all(byte => byte.is_letter() or byte.is_digit()) { return none }
    if index == 0 {
      if subtag.size < 2 or not subtag.bytes.all(byte => byte.is_letter()) { return none }
      tag = subtag.lower_ascii()
    } else {
      tag.add("-{usual_case(subtag)}")
    }
  }

  Locale { tag }
}

// A region is written as BR, and a script as Hant.
fn usual_case(subtag: Str) -> Text {
  match subtag.size {
    2 => subtag.upper_ascii()
    4 => subtag.first_bytes(1).upper_ascii() + subtag.last_bytes(3).lower_ascii()
    else => subtag.lower_ascii()
  }
}
