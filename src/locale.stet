// Language tags, such as pt-BR.

const max_subtags = 8
const max_subtag_size = 8

// A tag in its usual spelling, so that pt_br and PT-BR are the same locale.
pub type Locale { pub readonly tag: Text }

pub fn parse(text: Str) -> Locale? {
  var tag = "", is_extension = false
  for index, subtag in text.replace("_", "-").split('-').list() {
    if index >= max_subtags or not 1 <= subtag.size <= max_subtag_size { return none }
    if not subtag.bytes.all(byte => byte.is_letter() or byte.is_digit()) { return none }
    if index == 0 {
      if subtag.size < 2 or not subtag.bytes.all(byte => byte.is_letter()) { return none }
      tag = subtag.lower_ascii()
    } else {
      if subtag.size == 1 { is_extension = true }
      tag.add("-{if is_extension { subtag.lower_ascii() } else { usual_case(subtag) }}")
    }
  }

  Locale { tag }
}

// A region is written as BR, and a script as Hant.
fn usual_case(subtag: Str) -> Text {
  match subtag.size {
    2 => subtag.upper_ascii()
    4 => subtag.first_bytes(1).upper_ascii() + subtag.last_bytes(3).lower_ascii()
    else => subtag.lower_ascii()
  }
}

// Whether this is `wanted`, or is that with some subtags left off its end.
pub spec fn Locale.can_stand_in_for(self, wanted: Locale) -> Bool {
  @tag == wanted.tag
    or (wanted.tag.bytes.get(@tag.size) == '-'
      and wanted.tag.bytes[..@tag.size] == @tag.bytes
      and @tag.bytes.get(@tag.size - 2) != '-')
}

// The position of the first preferred locale that this can stand in for.
spec fn Locale.rank(self, preferred: [Locale]) -> Int {
  preferred.find_where(wanted => @can_stand_in_for(wanted)) else preferred.size
}

spec fn Locale.is_closer_than(self, other: Locale, preferred: [Locale]) -> Bool {
  @rank(preferred) < other.rank(preferred)
    or (@rank(preferred) == other.rank(preferred) and @tag.size > other.tag.size)
}

pub spec fn is_closest_first(locales: [Locale], preferred: [Locale]) -> Bool {
  every later in 0..locales.size {
    every earlier in 0..later { locales[earlier].is_closer_than(locales[later], preferred) }
  }
}

// Lists each locale followed by the broader ones, as in zh-Hant-TW, zh-Hant, zh, with no repeats.
pub fn chain(preferred: [Locale]) -> List<Locale> {
  claim every each: Locale {
    result.has(each) == any wanted in preferred { each.can_stand_in_for(wanted) }
  }

  claim is_closest_first(result, preferred)

  var locales = List<Locale>()
  for at, first in preferred {
    invariant every each: Locale { locales.has(each) == (each.rank(preferred) < at) }
    invariant is_closest_first(locales, preferred)

    var next: Locale? = first
    while next.take() is some(each) {
      invariant if next is some(coming) { coming.can_stand_in_for(first) }
      invariant every other: Locale {
        locales.has(other)
          == (other.rank(preferred) < at
            or (other.rank(preferred) == at and other.tag.size > (next?.tag.size else -1)))
      }

      next = each.broader()
      locales.push_unique(each)
    }
  }

  locales
}

// A one-letter subtag only introduces the ones after it, as in de-u-co, so it can't come last.
fn Locale.broader(self) -> Locale? {
  claim if result is some(found) { found.can_stand_in_for(self) and found.tag.size < @tag.size }
  claim every other: Locale {
    if other.can_stand_in_for(self) and other != self {
      result is some(found) and other.tag.size <= found.tag.size
    }
  }

  var rest = @tag[..]
  loop {
    invariant rest.size <= @tag.size and rest.bytes == @tag.bytes[..rest.size]
    invariant every other: Locale {
      if other.can_stand_in_for(self) and other != self { other.tag.size < rest.size }
    }

    rest = rest[..try rest.find_last('-')]
    if rest.get(rest.size - 2) != '-' { return Locale { tag: rest } }
  }
}

// Whether this is `other`, or is broader than it.
pub fn Locale.covers(self, other: Locale) -> Bool {
  claim if @can_stand_in_for(other) { result }

  other.tag.strip_prefix(@tag) is some(rest) and (rest.is_empty() or rest.starts_with("-"))
}
