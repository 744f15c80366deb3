// These tests run the real main on a simulated network and clock.
import json
import tasks
import server/scenarios { checkpoint, send_sigterm, wait, write_bytes }
import ./scenes/caller { answers, findings_in, load, load_with, refusal_of, said, send, styled }
import ./scenes/lines {
  audit_line, audited, batch_line, catalog_line, done, hi, hi_batch, hi_catalog, loaded,
  need_catalog, sentence, untranslated,
}
import ./model { Action, Model }
import ./samples { russian_plurals }

with scenarios

fn with_server(scenario: fn()) {
  scenarios.run(main, settings: ["--listen", "127.0.0.1:8090"], scenario)
}

const french = hi_catalog("fr", "Salut")
const salut = sentence("fr", "Salut")

test "a batch is rendered from the catalog that was sent" {
  with_server(() => {
    expect send("app", [`{"type":"catalog","locale":"fr","messages":{"hi":"Salut"}}`])
      == [`{"type":"loaded","locale":"fr"}`]
    expect send("app", [`{"type":"render","id":"b","locale":"fr","messages":[{"name":"hi"}]}`]) == [
      `{"type":"message","id":"b","index":0,"locale":"fr","text":"Salut","skipped":[]}`,
      `{"type":"done","id":"b"}`,
    ]
  })
}

test "a message that can't be read doesn't fail its batch" {
  odd = each(
    `7`,
    `{"name":"hi","values":{"a":[[]]}}`,
    `{"name":"hi","values":{"a":1e999}}`,
    `{"name":"hi","values":{"a":NaN}}`,
    `{"name":"hi","locale":"?"}`,
    `{"name":"hi","valeus":{}}`,
    `{"name":"hi","name":7}`,
    "[".repeat(500) + "]".repeat(500),
  )
  with_server(() => {
    replies = send("app", [french, hi_batch("fr", messages: [hi, odd])])
    expect replies.size == 4 and replies[1] == salut and replies[3] == done()
    expect replies[2].starts_with(`{"type":"unreadable","id":"b","index":1,`)
  })
}

test "a faulty request is refused, and the connection carries on" {
  with_server(() => {
    refusal = `{"type":"refused","id":"b","locale":"?",`
      + `"reason":"\"locale\": must be a language tag, such as pt-BR"}`
    expect send("app", [hi_batch("?")]) == [refusal]
    expect send("app", [french, hi_batch("fr")])[1..] == [salut, done()]
  })
}

test "a line that isn't a request closes the connection" {
  with_server(() => {
    reply = write_bytes("app", "{each("hello", "[]", `{"type":"eat"}`)}\n{french}\n", 1s)
    expect reply.bytes().starts_with(`{"type":"goodbye"`)
    expect not reply.bytes().contains("loaded")
    expect reply.is_closed()
  })
}

test "a shutdown doesn't wait for an idle client" {
  with_server(() => {
    _ = send("app", [french])
    since = checkpoint()
    send_sigterm()
    expect since.exit_codes() == [0]
    expect checkpoint().at - since.at < 1000
  })
}

const hi_in_canada = hi_batch("fr-CA", deadline_ms: 3000)
const late_salut = sentence("fr", "Salut", late: "fr-CA")

test "a missing catalog is asked for, while ready messages go ahead" {
  with_server(() => {
    _ = send("app", [french])
    batch = hi_batch("fr", messages: [`{"name":"hi","locale":"de"}`, hi])
    expect send("app", [batch]) == [need_catalog("de"), sentence("fr", "Salut", index: 1)]
    expect send("app", [hi_batch("fr", id: "c")]) == [sentence("fr", "Salut", id: "c"), done("c")]
    expect send("app", [hi_catalog("de", "Hallo")])
      == [loaded("de"), sentence("de", "Hallo"), done()]
  })
}

test "a regional locale falls back at the deadline, and not before" {
  with_server(() => {
    start = checkpoint().at
    expect send("app", [hi_in_canada]) == [need_catalog("fr-CA"), need_catalog("fr")]
    overhead = checkpoint().at - start  // what a scene adds to a reply that comes at once
    expect send("app", [french]) == [loaded("fr")]

    // Half of a line doesn't hold it up.
    reply = write_bytes("app", `{"type":"cat`, 10s)
    expect reply.bytes() == "{late_salut}\n{done()}\n"
    expect checkpoint().at - start == 3000 + overhead
  })
}

test "a caller that has no such catalog doesn't have to wait for the deadline" {
  with_server(() => {
    _ = send("app", [french, hi_in_canada])
    replies = send("app", [`{"type":"no_catalog","locale":"fr-ca"}`])
    expect replies.size == 2 and replies[0].contains(`"code":"no_catalog"`) and replies[1] == done()
    expect send("app", [hi_in_canada]) == replies
  })
}

test "a callback isn't repeated until it has gone unanswered for a while" {
  with_server(() => {
    impatient = hi_batch("fr-CA", deadline_ms: 0)
    expect send("app", [french, impatient])[1..] == [need_catalog("fr-CA"), late_salut, done()]
    expect send("app", [impatient]) == [late_salut, done()]
    wait(5s)
    expect send("app", [impatient]) == [need_catalog("fr-CA"), late_salut, done()]
  })
}

test "a batch beyond the limit on waiting falls back at once, and the others get their catalog" {
  ids = List.filled_by(1000, i => "{i + 1}")
  with_server(() => {
    _ = send("app", [french])
    pages = (ids + ["1001"]).map(id => hi_batch("fr-CA", id, deadline_ms: 60_000))
    expect send("app", [pages.join("\n")])
      == [need_catalog("fr-CA"), sentence("fr", "Salut", id: "1001", late: "fr-CA"), done("1001")]
    expect send("app", [hi_catalog("fr-CA", "Allô")])[1..]
      == ids.flat_map(id => [sentence("fr-CA", "Allô", id), done(id)])
  })
}

test "an id can't be used twice at once" {
  with_server(() => {
    expect send("app", [hi_in_canada, hi_in_canada])[2..]
      == [`{"type":"refused","id":"b","reason":"an unfinished request has this id"}`]
  })
}

test "waiting messages are answered before the connection is closed" {
  with_server(() => {
    _ = send("app", [french, hi_batch("fr-CA", deadline_ms: 60_000)])
    if each(true, false) { send_sigterm() }
    replies = send("app", ["nonsense"])
    expect replies[..2] == [late_salut, done()]
    expect replies.size == 3 and replies[2].starts_with(`{"type":"goodbye"`)
  })
}

type Actions = List<Action> where it.size <= 12

// An action is taken at each even second, and deadlines fall on the odd ones.
test "the server answers when a plain model does, and is silent until then" (actions: Actions) {
  with_server(() => {
    var plain = Model()
    start = checkpoint().at
    for action in actions + List.filled(5, Action.wait) {
      now = start + 1000 * plain.time
      line = plain.act(action)
      plain.check(exchange_at(now, line))
      expect exchange_at(now + 800, "") == ""
      plain.pass(1)
      plain.check(exchange_at(now + 1050, ""))
      plain.pass(1)
    }
  })
}

fn exchange_at(time_ms: Int, text: Str) -> Text {
  wait(Duration.from_ms(time_ms - checkpoint().at))
  write_bytes("app", text, 50ms).bytes().utf8_lossy()
}

test "clients that act at once each get their own translations" {
  with_server(() => {
    texts = simulate(only: [], () => tasks.map_index(3, i => {
      _ = send("app {i}", [hi_batch("fr")])
      send("app {i}", [hi_catalog("fr", "Salut {i}")])[1]
    }))

    expect texts == List.filled_by(3, i => sentence("fr", "Salut {i}"))
  })
}

const english = `{"type":"catalog","locale":"en","messages":{"hi":"Hi","bye":"Bye {name}"}}`
const audit_french = audit_line("fr", deadline_ms: none)
const missing_bye = untranslated("fr", "bye", `{"name":"<name>"}`)

test "an audit asks for its catalogs, and then streams its findings" {
  with_server(() => {
    expect send("app", [audit_french]) == [need_catalog("fr"), need_catalog("en")]
    expect send("app", [english]).size == 1
    expect send("app", [french])[1..] == [missing_bye, audited(messages: 2, findings: 1)]
  })
}

test "an audit goes on without a catalog that misses the deadline" {
  with_server(() => {
    expect send("app", [english, audit_french]).size == 2
    wait(1s)
    expect send("app", []).last() == audited(messages: 2, findings: 2, missing: ["fr"])
  })
}

test "a batch doesn't wait for an audit that was started before it" {
  with_server(() => {
    replies = send("app", [english, french, audit_french, hi_batch("fr")])
    expect replies[2..] == [salut, done(), missing_bye, audited(messages: 2, findings: 1)]
  })
}

test "an audit can be canceled, and is canceled by a shutdown" {
  with_server(() => {
    canceled = audited(messages: 0, findings: 0, canceled: true)
    cancel = `{"type":"cancel","id":"a"}`
    expect send("app", [english, french, audit_french, cancel])[2..] == [canceled]
    expect send("app", [cancel])
      == [`{"type":"refused","id":"a","reason":"no unfinished audit has this id"}`]

    _ = send("app", [audit_line("de", deadline_ms: none)])
    send_sigterm()
    expect send("app", [])
      == [canceled, `{"type":"goodbye","reason":"the server is shutting down"}`]
  })
}

test "an empty translation falls back, and the audit reports it" {
  with_server(() => {
    load("en", `"messages":{"pay":"Pay now","sum":"Total {n}"}`)
    load("fr", `"messages":{"pay":"","sum":{"text":""}}`)
    expect answers(batch_line("fr", `{"name":"pay"},{"name":"sum","values":{"n":3}}`))
      == ["b/0 fr missing_message, en: Pay now", "b/1 fr missing_message, en: Total 3", "b/done"]
    expect send("app", [audit_line("fr")]) == [
      untranslated("fr", "pay", `{}`),
      untranslated("fr", "sum", `{"n":"<n>"}`),
      audited(messages: 2, findings: 2),
    ]
  })
}

test "an empty regional translation leaves its message to the broader catalog" {
  with_server(() => {
    load("en", `"messages":{"pay":"Pay now"}`)
    load("fr", `"messages":{"pay":"Payer"}`)
    load("fr-CA", `"messages":{"pay":""}`)
    expect answers(batch_line("fr-CA", `{"name":"pay"}`))
      == ["b/0 fr-CA missing_message, fr: Payer", "b/done"]
    expect send("app", [audit_line("fr-CA")]) == [audited(messages: 1, findings: 0)]
  })
}

test "an empty term, an empty branch and a space are all translations" {
  with_server(() => {
    load("en", `"messages":{"title":"Mr","gap":"-","mark":"{g, select, f {y} other {z}}"}`)
    load(
      "fr",
      `"terms":{"none":""},`
        + `"messages":{"title":"{-none}","gap":" ","mark":"{g, select, f {} other {x}}"}`,
    )
    batch = batch_line("fr", `{"name":"title"},{"name":"gap"},{"name":"mark","values":{"g":"f"}}`)
    expect answers(batch) == ["b/0 fr: ", "b/1 fr:  ", "b/2 fr: ", "b/done"]
  })
}

test "a catalog whose group is its decimal point is refused, and the earlier one stays" {
  with_server(() => {
    liters = `"messages":{"m":"{n} Liter"}`
    load("de", `"numbers":{"group":".","decimal":","},` + liters)
    reason = refusal_of(catalog_line("de", `"numbers":{"group":"."},` + liters))
    expect reason.contains("decimal") and reason.contains("group")
    expect answers(batch_line("de", `{"name":"m","values":{"n":1234.5}}`))
      == ["b/0 de: 1.234,5 Liter", "b/done"]
  })
}

const clashes: List<(Text, Text)> = [
  (`{"decimal":",","group":","}`, "decimal group"),
  (`{"digits":"0123456788"}`, "digits"),
  (`{"group":"0"}`, "group digits"),
  (`{"minus":"-1"}`, "minus digits"),
  (`{"digits":"012345678."}`, "decimal digits"),
  (`{"digits":"٠١٢٣٤٥٦٧٨٩","decimal":"٫٩"}`, "decimal digits"),
]

test "number symbols that clash are refused by name" {
  (numbers, members) = each(clashes)
  with_server(() => {
    reason = refusal_of(catalog_line("de", `"numbers":` + numbers))
    for name in ["decimal", "group", "minus", "digits"] {
      expect reason.contains(name) == members.contains(name)
    }
  })
}

test "number symbols that can be told apart are loaded" {
  numbers = each(
    `{}`,
    `{"decimal":","}`,
    `{"digits":"٠١٢٣٤٥٦٧٨٩","decimal":"٫","group":"٬"}`,
    `{"digits":"٠١٢٣٤٥٦٧٨٩","group":"0"}`,
    `{"decimal":"..","group":".","minus":"."}`,
  )
  with_server(() => load("de", `"numbers":` + numbers))
}

test "a style's prefix and suffix may hold digits and symbols" {
  with_server(() => {
    load(
      "de",
      `"styles":{"s":{"prefix":"-1.","suffix":".000"}},`
        + `"messages":{"m":{"text":"{n}","styles":{"n":"s"}}}`,
    )
    expect answers(batch_line("de", `{"name":"m","values":{"n":2}}`))
      == ["b/0 de: -1.2.000", "b/done"]
  })
}

// The bytes of a line, with `broken` in place of its ?.
fn with_bytes(line: Str, broken: [u8]) -> List<u8> { line.bytes.replace("?", broken) }

test "a character that's cut short is read as U+FFFD, and the connection goes on" {
  with_server(() => {
    load("en", `"messages":{"hi":"Hi {who}"}`)
    messages = ["Ann", "Zo?", "Zoé"].map(who => `{"name":"hi","values":{"who":"` + who + `"}}`)
    expect answers(with_bytes(batch_line("en", messages.join(",")), [0xC3]))
      == ["b/0 en: Hi Ann", "b/1 en: Hi Zo\u{FFFD}", "b/2 en: Hi Zoé", "b/done"]
    expect answers(batch_line("en", messages[0])) == ["b/0 en: Hi Ann", "b/done"]
  })
}

test "a message whose name isn't UTF-8 fails by itself" {
  with_server(() => {
    load("en", `"messages":{"hi":"Hello"}`)
    expect answers(with_bytes(batch_line("en", `{"name":"hi"},{"name":"h?i"}`), [0xFF]))
      == ["b/0 en: Hello", "b/1 en missing_message, failed", "b/done"]
  })
}

test "a catalog in Latin-1 is refused, and only a line that's no request ends the connection" {
  with_server(() => {
    load("fr", `"messages":{"cafe":"Café"}`)
    latin = with_bytes(catalog_line("fr", `"messages":{"cafe":"Th?"}`), [0xE9])
    expect refusal_of(latin).contains("UTF-8")
    expect answers(batch_line("fr", `{"name":"cafe"}`)) == ["b/0 fr: Café", "b/done"]

    reply = write_bytes("app", [0xFF, 0xFE, '\n'], 1s)
    expect reply.bytes().starts_with(`{"type":"goodbye"`) and reply.is_closed()
  })
}

const english_wording = `
  "plurals": {"one": "i = 1 and v = 0"}, "numbers": {"group": ","},
  "date_names": {
    "MMMM": ["January", "February", "March", "April", "May", "June", "July", "August",
      "September", "October", "November", "December"],
    "EEEE": ["Monday", "Tuesday", "Wednesday", "Thursday", "Friday", "Saturday", "Sunday"],
    "a": ["AM", "PM"]},
  "styles": {"full": {"date": "EEEE, MMMM d, y"}, "clock": {"date": "h:mm a"},
    "all": {"list": {"between": ", ", "last": ", and ", "pair": " and "}}}
  `

const russian_wording = `"plurals":` + russian_plurals + `
  , "date_names": {
    "MMMM": ["января", "февраля", "марта", "апреля", "мая", "июня", "июля", "августа",
      "сентября", "октября", "ноября", "декабря"],
    "LLLL": ["январь", "февраль", "март", "апрель", "май", "июнь", "июль", "август",
      "сентябрь", "октябрь", "ноябрь", "декабрь"]},
  "styles": {"full": {"date": "d MMMM y 'г'."}, "month": {"date": "LLLL y"},
    "stamp": {"date": "dd.MM.yy HH:mm:ss"}, "all": {"list": {"between": ", ", "last": " и "}}}
  `

const came = styled(
  "came",
  `{who, plural, =0 {Nobody came} one {{who} was here} other {{who} were here (#)}}`,
  `"who":"all"`,
)

const guests = styled("count", `{who, plural, one {# guest} other {# guests}}`, "")

test "a list is joined and counted" {
  with_server(() => {
    load_with("en", english_wording, [came, guests])
    expect said("en", "came", "who", ["[]", `["Ann"]`, `["Ann","Bo"]`, `["Ann","{x}","Ann"]`]) == [
      "en: Nobody came",
      "en: Ann was here",
      "en: Ann and Bo were here (2)",
      `en: Ann, {x}, and Ann were here (3)`,
    ]
    expect said("en", "count", "who", [json.encode(List.filled(1000, "x"))]) == ["en: 1,000 guests"]
  })
}

fn dated(text: Str) -> Text { json.object().text("date", text).finish() }

test "a date or a list that can't be read doesn't fail its batch" {
  with_server(() => {
    load_with("en", english_wording, [guests])
    dates = "2027-02-29 1900-02-29 2027-1-8 2027-01-08T24:00 2027-01-08T14:05Z".words().map(dated)
    others: List<Text> = [
      `["Ann",3]`,
      json.encode(List.filled(1001, "x")),
      dated("2027-01-08"),
      `["Ann"]`,
    ]
    expect said("en", "count", "who", dates + others)
      == List<Text>.filled(7, "unreadable") + ["en wrong_value, failed", "en: 1 guest"]
  })
}

// For each style, a message of that name which prints its value `day` in it.
fn day_in(styles: [Str]) -> List<Text> {
  styles.map(style => styled(style, `{day}`, `"day":` + json.quote(style)))
}

const friday = dated("2027-01-08")
const afternoon = dated("2027-01-08T14:05")

test "a date is printed in its catalog's pattern and names" {
  with_server(() => {
    load_with("en", english_wording, day_in(["full", "clock"]))
    days = "2027-01-08T14:05 2000-02-29 0001-01-01 9999-12-31".words().map(dated)
    expect said("en", "full", "day", days) == [
      "en: Friday, January 8, 2027",
      "en: Tuesday, February 29, 2000",
      "en: Monday, January 1, 1",
      "en: Friday, December 31, 9999",
    ]

    times = ["00:05", "12:00", "23:59:59"].map(time => dated("2027-01-08T{time}"))
    expect said("en", "clock", "day", times) == ["en: 12:05 AM", "en: 12:00 PM", "en: 11:59 PM"]

    load_with("ru", russian_wording, day_in(["full", "month", "stamp"]))
    expect ["full", "month", "stamp"].flat_map(name => said("ru", name, "day", [afternoon]))
      == ["ru: 8 января 2027 г.", "ru: январь 2027", "ru: 08.01.27 14:05:00"]
  })
}

test "a date and a list fall back with their sentence" {
  with_server(() => {
    trip = styled("trip", `{who}: {-when}`, `"who":"all","day":"full"`)
    russian = russian_wording + `,"terms":{"when":"{day}"}`
    load_with("en", english_wording + `,"terms":{"when":"on {day}"}`, [trip])
    load_with("ru", russian, [trip])
    batch = batch_line("ru", `{"name":"trip","values":{"who":["Аня","Боря"],"day":` + friday + "}}")
    expect answers(batch) == ["b/0 ru: Аня и Боря: 8 января 2027 г.", "b/done"]

    load_with("ru", russian.replace(`, "декабря"`, ""), day_in(["month"]) + [trip])
    expect answers(batch)
      == ["b/0 ru bad_style, en: Аня and Боря: on Friday, January 8, 2027", "b/done"]
    expect said("ru", "month", "day", [friday]) == ["ru: январь 2027"]
  })
}

test "a value that doesn't fit its style is wrong" {
  with_server(() => {
    load_with("en", english_wording, day_in(["full", "clock", "all"]))
    for (style, value) in [
      ("full", `"soon"`),
      ("full", "3"),
      ("clock", friday[..]),
      ("all", friday[..]),
      ("full", `["Ann"]`),
    ] {
      expect said("en", style, "day", [value]) == ["en wrong_value, failed"]
    }
  })
}

test "a date needs a sound style" {
  faulty = each(`"YYYY"`, `"d 'de"`, `"d MMM"`, `"d", "prefix": "$"`)
  with_server(() => {
    wording = english_wording.replace(`"h:mm a"`, faulty)
    load_with("en", wording, day_in(["clock"]) + [styled("plain", `{day}`, "")])
    for name in ["clock", "plain"] {
      expect said("en", name, "day", [friday]) == ["en bad_style, failed"]
    }
  })
}

test "a date has its catalog's digits, ungrouped, and its pattern's quoted text" {
  with_server(() => {
    arabic = `"numbers":{"digits":"٠١٢٣٤٥٦٧٨٩","decimal":"٫","group":"٬"}`
    load_with("ar", arabic + `,"styles":{"short":{"date":"d/M/y"}}`, day_in(["short"]))
    expect said("ar", "short", "day", [friday]) == ["ar: ٨/١/٢٠٢٧"]

    load_with("en", english_wording.replace("h:mm a", "h 'o''clock', MMMM ''yy"), day_in(["clock"]))
    expect said("en", "clock", "day", [afternoon]) == ["en: 2 o'clock, January '27"]
  })
}

test "an audit sends a date as the source's style shows it" {
  with_server(() => {
    full = `"day":"full"`
    load_with("en", english_wording, [
      styled("due", `Due {day}`, full),
      styled("sent", `Sent {day}`, full),
    ])
    load_with("ru", russian_wording, [
      styled("due", `До {day}`, ""),
      styled("sent", `Отправлено {day}`, `"day":"stamp"`),
    ])
    expect findings_in("ru") == [
      `ru due bad_style {"day":{"date":"2027-01-08"}}: day is a date, and needs a style`,
      `ru sent wrong_value {"day":{"date":"2027-01-08"}}: day has no time, and its style shows one`,
    ]
    expect said("ru", "due", "day", [friday]) == ["ru bad_style, en: Due Friday, January 8, 2027"]
    expect said("ru", "sent", "day", [friday])
      == ["ru wrong_value, en: Sent Friday, January 8, 2027"]
  })
}

test "an audit asks for just the forms that a list can take" {
  with_server(() => {
    load_with("en", english_wording, [came])
    two_forms = `{who, plural, one {# гость: {who}} few {# гостя: {who}}`
    load_with("ru", russian_wording, [styled("came", two_forms + "}", `"who":"all"`)])
    expect findings_in("ru") == [`ru came missing_branch {"who":[]}: who has no branch for many`]
    load_with("ru", russian_wording, [
      styled("came", two_forms + `many {# гостей: {who}}}`, `"who":"all"`),
    ])
    expect findings_in("ru").is_empty()
  })
}

const capped_wording = `
  "plurals": {"one": "i = 1 and v = 0"}, "ordinals": {}, "numbers": {"group": ","},
  "terms": {"count": "({n})"},
  "styles": {"badge": {"cap": 99}, "tiny": {"cap": 1},
    "share": {"scale": 2, "max_decimals": 0, "cap": 100, "suffix": "%"},
    "price": {"min_decimals": 2, "max_decimals": 2, "prefix": "$", "cap": 500}}
  `

const n_as_badge = `"n":"badge"`
const unread = styled("unread", `{n}`, n_as_badge)

test "a number that's over its cap is printed as the cap and a mark" {
  with_server(() => {
    load_with("en", capped_wording, [unread])
    expect said("en", "unread", "n", ["0", "99", "99.0", "-150"])
      == ["en: 0", "en: 99", "en: 99.0", "en: -150"]
    expect said("en", "unread", "n", ["100", "99.01", "1" + "0".repeat(99)])
      == ["en: 99+", "en: 99+", "en: 99+"]
  })
}

test "a cap holds in a plural and in a term" {
  with_server(() => {
    mail = `{n, plural, =0 {No mail} one {# new message} other {# new messages}}`
    load_with("en", capped_wording, [
      styled("mail", mail, n_as_badge),
      styled("inbox", `Inbox {-count}`, n_as_badge),
    ])
    expect said("en", "mail", "n", ["0", "1", "42", "250"])
      == ["en: No mail", "en: 1 new message", "en: 42 new messages", "en: 99+ new messages"]
    expect said("en", "inbox", "n", ["250"]) == ["en: Inbox (99+)"]
  })
}

test "a number is scaled and rounded before it's compared with its cap" {
  with_server(() => {
    load_with("en", capped_wording, [
      styled("share", `{n}`, `"n":"share"`),
      styled("price", `{n}`, `"n":"price"`),
    ])
    expect said("en", "share", "n", ["1.004", "1.005"]) == ["en: 100%", "en: 100+%"]
    expect said("en", "price", "n", ["499.999", "500.004", "500.005"])
      == ["en: $500.00", "en: $500.00", "en: $500.00+"]
  })
}

test "a capped number takes no exact branch" {
  with_server(() => {
    load_with("en", capped_wording, [
      styled("spent", `{n, plural, =100 {Exactly on budget} other {# of budget}}`, `"n":"share"`),
      styled("mail", `{n, plural, =1 {Just one} one {# message} other {# messages}}`, `"n":"tiny"`),
      styled("rank", `{n, selectordinal, =99 {Last} other {No. #}}`, n_as_badge),
    ])
    expect said("en", "spent", "n", ["1", "1.004"]) == List.filled(2, "en: Exactly on budget")
    expect said("en", "spent", "n", ["1.005", "1.5"]) == List.filled(2, "en: 100+% of budget")
    expect said("en", "mail", "n", ["1", "250"]) == ["en: Just one", "en: 1+ message"]
    expect said("en", "rank", "n", ["99", "100"]) == ["en: Last", "en: No. 99+"]
  })
}

test "a cap has its catalog's digits and grouping, and its style's mark" {
  with_server(() => {
    japanese = `"numbers":{"group":","},"styles":{"badge":{"cap":9999,"cap_mark":"超"}}`
    load_with("ja", japanese, [unread])
    expect said("ja", "unread", "n", ["12345"]) == ["ja: 9,999超"]

    load_with("ar", `"numbers":{"digits":"٠١٢٣٤٥٦٧٨٩"},"styles":{"badge":{"cap":99}}`, [unread])
    expect said("ar", "unread", "n", ["250"]) == ["ar: ٩٩+"]
  })
}

test "neither another value nor a list's length is capped" {
  with_server(() => {
    load_with("en", capped_wording, [
      styled("part", `{n} of {total}`, n_as_badge),
      styled("guests", `{who, plural, one {# guest} other {# guests}}`, `"who":"badge"`),
    ])
    expect answers(batch_line("en", `{"name":"part","values":{"n":1500,"total":1500}}`))
      == ["b/0 en: 99+ of 1,500", "b/done"]
    expect said("en", "guests", "who", [json.encode(List.filled(150, "x"))]) == ["en: 150 guests"]
  })
}

test "a faulty cap breaks only the messages that use its style" {
  faulty = each(
    `{"cap":0}`,
    `{"cap":99.5}`,
    `{"cap":"99"}`,
    `{"cap":1000000000}`,
    `{"cap":99,"cap_mark":""}`,
    `{"cap_mark":"+"}`,
    `{"date":"d","cap":99}`,
  )
  with_server(() => {
    page = styled("page", `{n}`, "")
    load_with("en", capped_wording, [unread, page])
    load_with("de", `"styles":{"badge":` + faulty + "}", [unread, page])
    expect said("de", "unread", "n", ["250"]) == ["de bad_style, en: 99+"]
    expect said("de", "page", "n", ["250"]) == ["de: 250"]
    expect findings_in("de") is [only] and only.starts_with(`de unread bad_style {"n":2}: `)
  })
}

test "a mark may hold digits and symbols, unless two numbers would then print alike" {
  (members, expected) = each(
    (`"cap_mark":",0"`, "de bad_style, en: 99+"),
    (`"cap_mark":",00","scale":-2`, "de bad_style, en: 99+"),
    (`"cap_mark":",0","scale":-2`, "de: 99,0"),
    (`"cap_mark":",0","max_decimals":1`, "de: 99,0"),
    (`"cap_mark":".0"`, "de: 99.0"),
    (`"cap_mark":",5"`, "de: 99,5"),
    (`"cap_mark":","`, "de: 99,"),
    (`"cap_mark":"0"`, "de: 990"),
  )
  with_server(() => {
    load_with("en", capped_wording, [unread])
    german = `"numbers":{"decimal":","},"styles":{"badge":{"cap":99,` + members + "}}"
    load_with("de", german, [unread])
    expect said("de", "unread", "n", ["25000"]) == [expected]
  })
}

const one_form = `"plurals":{"one":"i = 1 and v = 0"}`

test "an audit reports a number that's printed without the style that its source gives it" {
  with_server(() => {
    load_with("en", one_form + `,"styles":{"s":{"scale":-2,"prefix":"$"}}`, [
      styled("pay", `Pay {n}`, `"n":"s"`),
    ])
    german = `{n, plural, =0 {Gratis} one {Zahle # $} other {Zahle # $}}`
    load_with("de", one_form, [styled("pay", german, "")])
    expect findings_in("de")
      == [`de pay drops_style {"n":1}: n has a style in the source, and none here "Zahle 1 $"`]
    expect said("de", "pay", "n", ["1", "1999"]) == ["de: Zahle 1 $", "de: Zahle 1999 $"]

    load_with("de", one_form + `,"styles":{"s":{}}`, [styled("pay", german, `"n":"s"`)])
    expect findings_in("de").is_empty()
  })
}

const files = styled("files", `{n, plural, one {# file} other {# files}}`, "")

test "an audit reports each value that the source prints and the translation doesn't" {
  with_server(() => {
    load_with("en", one_form, [`"code":"Your code is {code}, {name}"`, files])
    load_with("de", one_form, [
      `"code":"Ihr Code"`,
      `"files":"# {n, plural, one {Datei} other {Dateien}}"`,
    ])
    expect findings_in("de") == [
      `de code drops_value {"code":"<code>","name":"<name>"}: `
        + `code is printed in the source, and not here "Ihr Code"`,
      `de code drops_value {"code":"<code>","name":"<name>"}: `
        + `name is printed in the source, and not here "Ihr Code"`,
      `de files drops_value {"n":0}: n is printed in the source, and not here "# Dateien"`,
    ]
  })
}

test "a value may be printed in just one branch or in a term, and a gender needn't be kept" {
  with_server(() => {
    left = `"left":"{g, select, female {She} other {They}} left"`
    load_with("en", one_form, [files, `"hi":"Hi {name}"`, left])
    load_with("de", one_form + `,"terms":{"who":"{name}"}`, [
      `"files":"{n, plural, one {Eine Datei} other {# Dateien}}"`,
      `"hi":"Hallo {-who}"`,
      `"left":"Ist gegangen"`,
    ])
    expect findings_in("de").is_empty()
  })
}
