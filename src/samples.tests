// Helpers that the tests share.
import json
import ./catalog { Catalog }
import ./locale { Locale }
import ./message { Message }
import ./number { Number }
import ./shelf { Shelf }

pub fn catalog_of(text: Str) -> Catalog { catalog.read(json.parse(text).root()) }

pub fn locale_of(tag: Str) -> Locale { locale.parse(tag) else panic("not a tag") }

pub fn number_of(text: Str) -> Number { number.parse(text) else panic("not a number") }

pub fn message_of(name: Str, values: Str) -> Message {
  message.read(json.parse(json.object().text("name", name).raw("values", values).finish()).root())
}

// The JSON of a catalog that has just the message m. Each of `styles` is a value's name and the
// JSON of its style. The other members are JSON too, and are left out if they're none.
pub fn one_message(
  text: Str,
  styles: [(Str, Str)] = [],
  plurals: Str? = english_plurals,
  ordinals: Str? = none,
  numbers: Str? = none,
  date_names: Str? = none,
  terms: Str? = none,
) -> Text {
  var members = json.object()
  if plurals is some(given) { members = members.raw("plurals", given) }
  if ordinals is some(given) { members = members.raw("ordinals", given) }
  if numbers is some(given) { members = members.raw("numbers", given) }
  if date_names is some(given) { members = members.raw("date_names", given) }
  if terms is some(given) { members = members.raw("terms", given) }
  if styles.is_empty() {
    return members.object("messages", json.object().text("m", text)).finish()
  }

  var defined = json.object(), used = json.object()
  for (name, style) in styles {
    defined = defined.raw("for_{name}", style)
    used = used.text(name, "for_{name}")
  }

  entry = json.object().text("text", text).object("styles", used)
  members.object("styles", defined).object("messages", json.object().object("m", entry)).finish()
}

// Each catalog is given as its tag and its JSON.
pub fn shelf_of(catalogs: [(Str, Str)]) -> Shelf {
  var shelf = Shelf(0)
  for (tag, text) in catalogs {
    expect shelf.put(locale_of(tag), :loaded(catalog_of(text)), 0)
  }

  shelf
}

// CLDR's plural rules for some languages.
pub const english_plurals = `{"one":"i = 1 and v = 0 @integer 1","other":" @integer 0, 2~16"}`
pub const french_plurals = `
  {"one":"i = 0,1", "many":"e = 0 and i != 0 and i % 1000000 = 0 and v = 0 or e != 0..5"}
  `
pub const russian_plurals = `
  {"one": "v = 0 and i % 10 = 1 and i % 100 != 11",
  "few": "v = 0 and i % 10 = 2..4 and i % 100 != 12..14",
  "many": "v = 0 and i % 10 = 0 or v = 0 and i % 10 = 5..9 or v = 0 and i % 100 = 11..14"}
  `
pub const arabic_plurals = `
  {"zero":"n = 0", "one":"n = 1", "two":"n = 2", "few":"n % 100 = 3..10", "many":"n % 100 = 11..99"}
  `
pub const macedonian_plurals = `
  {"one":"v = 0 and i % 10 = 1 and i % 100 != 11 or f % 10 = 1 and f % 100 != 11"}
  `
pub const latvian_plurals = `
  {"zero": "n % 10 = 0 or n % 100 = 11..19 or v = 2 and f % 100 = 11..19",
  "one": "n % 10 = 1 and n % 100 != 11 or v = 2 and f % 10 = 1 and f % 100 != 11 or v != 2 and f % 10 = 1"}
  `
pub const breton_plurals = `
  {"one": "n % 10 = 1 and n % 100 != 11,71,91", "two": "n % 10 = 2 and n % 100 != 12,72,92",
  "few": "n % 10 = 3..4,9 and n % 100 != 10..19,70..79,90..99", "many": "n != 0 and n % 1000000 = 0"}
  `
pub const english_ordinals = `
  {"one": "n % 10 = 1 and n % 100 != 11", "two": "n % 10 = 2 and n % 100 != 12",
  "few": "n % 10 = 3 and n % 100 != 13"}
  `
