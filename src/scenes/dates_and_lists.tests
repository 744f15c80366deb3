// Dates and lists, as they are rendered and audited.
import json
import server/scenarios
import ../main { with_server }
import ../samples { russian_plurals }
import ./caller { answers, findings_in, load, load_style, load_with, said, send, styled }
import ./lines { batch_line }

with scenarios

const english_wording = `
  "plurals": {"one": "i = 1 and v = 0"}, "numbers": {"group": ","},
  "date_names": {
    "MMMM": ["January", "February", "March", "April", "May", "June", "July", "August",
      "September", "October", "November", "December"],
    "EEEE": ["Monday", "Tuesday", "Wednesday", "Thursday", "Friday", "Saturday", "Sunday"],
    "a": ["AM", "PM"]},
  "styles": {"full": {"date": "EEEE, MMMM d, y"}, "clock": {"date": "h:mm a"},
    "all": {"list": {"between": ", ", "last": ", and ", "pair": " and "}}}
  `

const russian_wording = `"plurals":` + russian_plurals + `
  , "date_names": {
    "MMMM": ["января", "февраля", "марта", "апреля", "мая", "июня", "июля", "августа",
      "сентября", "октября", "ноября", "декабря"],
    "LLLL": ["январь", "февраль", "март", "апрель", "май", "июнь", "июль", "август",
      "сентябрь", "октябрь", "ноябрь", "декабрь"]},
  "styles": {"full": {"date": "d MMMM y 'г'."}, "month": {"date": "LLLL y"},
    "stamp": {"date": "dd.MM.yy HH:mm:ss"}, "all": {"list": {"between": ", ", "last": " и "}}}
  `

const came = styled(
  "came",
  `{who, plural, =0 {Nobody came} one {{who} was here} other {{who} were here (#)}}`,
  `"who":"all"`,
)

const guests = styled("count", `{who, plural, one {# guest} other {# guests}}`, "")

test "a list is joined and counted" {
  with_server(() => {
    load_with("en", english_wording, [came, guests])
    expect said("en", "came", "who", ["[]", `["Ann"]`, `["Ann","Bo"]`, `["Ann","{x}","Ann"]`]) == [
      "en: Nobody came",
      "en: Ann was here",
      "en: Ann and Bo were here (2)",
      `en: Ann, {x}, and Ann were here (3)`,
    ]
    expect said("en", "count", "who", [json.encode(List.filled(1000, "x"))]) == ["en: 1,000 guests"]
  })
}

fn dated(text: Str) -> Text { json.object().text("date", text).finish() }

test "a date or a list that can't be read doesn't fail its batch" {
  with_server(() => {
    load_with("en", english_wording, [guests])
    dates = "2027-02-29 1900-02-29 2027-1-8 2027-01-08T24:00 2027-01-08T14:05Z".words().map(dated)
    others: List<Text> = [
      `["Ann",3]`,
      json.encode(List.filled(1001, "x")),
      dated("2027-01-08"),
      `["Ann"]`,
    ]
    expect said("en", "count", "who", dates + others)
      == List<Text>.filled(7, "unreadable") + ["en wrong_value, failed", "en: 1 guest"]
  })
}

// For each style, a message of that name which prints its value `day` in it.
fn day_in(styles: [Str]) -> List<Text> {
  styles.map(style => styled(style, `{day}`, `"day":` + json.quote(style)))
}

const friday = dated("2027-01-08")
const afternoon = dated("2027-01-08T14:05")

test "a date is printed in its catalog's pattern and names" {
  with_server(() => {
    load_with("en", english_wording, day_in(["full", "clock"]))
    days = "2027-01-08T14:05 2000-02-29 0001-01-01 9999-12-31".words().map(dated)
    expect said("en", "full", "day", days) == [
      "en: Friday, January 8, 2027",
      "en: Tuesday, February 29, 2000",
      "en: Monday, January 1, 1",
      "en: Friday, December 31, 9999",
    ]

    times = ["00:05", "12:00", "23:59:59"].map(time => dated("2027-01-08T{time}"))
    expect said("en", "clock", "day", times) == ["en: 12:05 AM", "en: 12:00 PM", "en: 11:59 PM"]

    load_with("ru", russian_wording, day_in(["full", "month", "stamp"]))
    expect ["full", "month", "stamp"].flat_map(name => said("ru", name, "day", [afternoon]))
      == ["ru: 8 января 2027 г.", "ru: январь 2027", "ru: 08.01.27 14:05:00"]
  })
}

test "a date and a list fall back with their sentence" {
  with_server(() => {
    trip = styled("trip", `{who}: {-when}`, `"who":"all","day":"full"`)
    russian = russian_wording + `,"terms":{"when":"{day}"}`
    load_with("en", english_wording + `,"terms":{"when":"on {day}"}`, [trip])
    load_with("ru", russian, [trip])
    batch = batch_line("ru", `{"name":"trip","values":{"who":["Аня","Боря"],"day":` + friday + "}}")
    expect answers(batch) == ["b/0 ru: Аня и Боря: 8 января 2027 г.", "b/done"]

    load_with("ru", russian.replace(`, "декабря"`, ""), day_in(["month"]) + [trip])
    expect answers(batch)
      == ["b/0 ru bad_style, en: Аня and Боря: on Friday, January 8, 2027", "b/done"]
    expect said("ru", "month", "day", [friday]) == ["ru: январь 2027"]
  })
}

test "a value that doesn't fit its style is wrong" {
  with_server(() => {
    load_with("en", english_wording, day_in(["full", "clock", "all"]))
    for (style, value) in [
      ("full", `"soon"`),
      ("full", "3"),
      ("clock", friday[..]),
      ("all", friday[..]),
      ("full", `["Ann"]`),
    ] {
      expect said("en", style, "day", [value]) == ["en wrong_value, failed"]
    }
  })
}

test "a date needs a sound style" {
  faulty = each(`"YYYY"`, `"d 'de"`, `"d MMM"`, `"d", "prefix": "$"`)
  with_server(() => {
    wording = english_wording.replace(`"h:mm a"`, faulty)
    load_with("en", wording, day_in(["clock"]) + [styled("plain", `{day}`, "")])
    for name in ["clock", "plain"] {
      expect said("en", name, "day", [friday]) == ["en bad_style, failed"]
    }
  })
}

test "a date has its catalog's digits, ungrouped, and its pattern's quoted text" {
  with_server(() => {
    arabic = `"numbers":{"digits":"٠١٢٣٤٥٦٧٨٩","decimal":"٫","group":"٬"}`
    load_with("ar", arabic + `,"styles":{"short":{"date":"d/M/y"}}`, day_in(["short"]))
    expect said("ar", "short", "day", [friday]) == ["ar: ٨/١/٢٠٢٧"]

    load_with("en", english_wording.replace("h:mm a", "h 'o''clock', MMMM ''yy"), day_in(["clock"]))
    expect said("en", "clock", "day", [afternoon]) == ["en: 2 o'clock, January '27"]
  })
}

test "an audit sends a date as the source's style shows it" {
  with_server(() => {
    full = `"day":"full"`
    load_with("en", english_wording, [
      styled("due", `Due {day}`, full),
      styled("sent", `Sent {day}`, full),
    ])
    load_with("ru", russian_wording, [
      styled("due", `До {day}`, ""),
      styled("sent", `Отправлено {day}`, `"day":"stamp"`),
    ])
    expect findings_in("ru") == [
      `ru due bad_style {"day":{"date":"2027-01-08"}}: day is a date, and needs a style`,
      `ru sent wrong_value {"day":{"date":"2027-01-08"}}: day has no time, and its style shows one`,
    ]
    expect said("ru", "due", "day", [friday]) == ["ru bad_style, en: Due Friday, January 8, 2027"]
    expect said("ru", "sent", "day", [friday])
      == ["ru wrong_value, en: Sent Friday, January 8, 2027"]
  })
}

test "an audit asks for just the forms that a list can take" {
  with_server(() => {
    load_with("en", english_wording, [came])
    two_forms = `{who, plural, one {# гость: {who}} few {# гостя: {who}}`
    load_with("ru", russian_wording, [styled("came", two_forms + "}", `"who":"all"`)])
    expect findings_in("ru") == [`ru came missing_branch {"who":[]}: who has no branch for many`]
    load_with("ru", russian_wording, [
      styled("came", two_forms + `many {# гостей: {who}}}`, `"who":"all"`),
    ])
    expect findings_in("ru").is_empty()
  })
}

// Each is a faulty style, an audit's example for it, and what its value has to be.
const faulty_styles: List<(Text, Text, Text)> = [
  (`{"list":{"between":","},"date":"H"}`, `{"date":"2027-01-08T14:05:09"}`, "a date"),
  (`{"date":"YYYY HH"}`, `{"date":"2027-01-08T14:05:09"}`, "a date"),
  (`{"date":"d 'H"}`, `{"date":"2027-01-08"}`, "a date"),
  (`{"date":null}`, `{"date":"2027-01-08"}`, "a date"),
  (`{"cap":9,"list":{"between":","}}`, `["<1>","<2>"]`, "a list"),
]

test "even a faulty style tells an audit what kind of value to send" {
  (style, example, _) = each(faulty_styles)
  with_server(() => {
    load_style(style)
    load("de", `"messages":{}`)
    expect findings_in("de") == [`de m missing_message {"x":` + example + `}: it isn't translated`]
  })
}

test "a faulty style breaks a number, and says what text has to be" {
  (style, _, wanted) = each(faulty_styles)
  with_server(() => {
    load_style(style)
    expect said("en", "m", "x", ["1", `"soon"`])
      == ["en bad_style, failed", "en wrong_value, failed"]
    reply = json.parse(send("app", [batch_line("en", `{"name":"m","values":{"x":"soon"}}`)])[0])
    expect reply.at("skipped").list(1, 1, why => why.at("detail").text())
      == ["x is text, and has to be {wanted}"]
  })
}
