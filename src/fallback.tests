import ./samples { locale_of, message_of, shelf_of }

const catalogs: [(Str, Str)] = [
  (
    "fr-CA",
    `
      {"numbers": {"decimal": ","}, "terms": {"car": "char"}, "messages": {
        "own": "Mon {-car}", "borrowed": "Canada {-brand}", "gender": "{g, select, female {Allô}}",
        "count": "{n, plural, other {# chars}}"}}
      `,
  ),
  (
    "fr",
    `
      {"terms": {"brand": "Renard"}, "messages": {"own": "Ma voiture", "borrowed": "France {-brand}",
        "gender": "Bonjour", "broad": "Salut"}}
      `,
  ),
  (
    "en",
    `
      {"plurals": {"one": "i = 1 and v = 0"},
      "messages": {"count": "{n, plural, one {# car} other {# cars}}"}}
      `,
  ),
]

fn say(name: Str, values: Str) -> Text {
  var shelf = shelf_of(catalogs)
  expect shelf.put(locale_of("en-US"), :absent, 0)
  chain = locale.chain([locale_of("fr-CA"), locale_of("en-US")])
  match resolve(shelf, chain, message_of(name, values), false) {
    :said(used, text, skipped) => "{used.tag}: {text} {reasons(skipped)}"
    :waiting => "waiting"
    :failed(skipped) => "failed {reasons(skipped)}"
  }
}

fn reasons(skipped: [Skipped]) -> Text {
  "(" + skipped.map(each => "{each.locale} {each.code.name}").join(", ") + ")"
}

test "the closest locale that can say the message is used" {
  expect say("own", `{}`) == "fr-CA: Mon char ()"
  expect say("broad", `{}`) == "fr: Salut (fr-CA missing_message)"
  expect say("gender", `{"g":"female"}`) == "fr-CA: Allô ()"
  expect say("gender", `{"g":"male"}`) == "fr: Bonjour (fr-CA missing_branch)"
  expect say("nothing", `{}`)
    == "failed (fr-CA missing_message, fr missing_message, en-US no_catalog, en missing_message)"
}

test "a sentence never borrows a term, a rule or a decimal point from another catalog" {
  expect say("borrowed", `{}`) == "fr: France Renard (fr-CA missing_term)"
  expect say("count", `{"n":1.5}`)
    == "en: 1.5 cars (fr-CA bad_rules, fr missing_message, en-US no_catalog)"
}
