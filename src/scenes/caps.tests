// Numbers that are shown as a cap and a mark, such as 99+.
import json
import server/scenarios
import ../main { with_server }
import ./caller { answers, findings_in, load_with, said, styled }
import ./lines { batch_line }

with scenarios

const capped_wording = `
  "plurals": {"one": "i = 1 and v = 0"}, "ordinals": {}, "numbers": {"group": ","},
  "terms": {"count": "({n})"},
  "styles": {"badge": {"cap": 99}, "tiny": {"cap": 1},
    "share": {"scale": 2, "max_decimals": 0, "cap": 100, "suffix": "%"},
    "price": {"min_decimals": 2, "max_decimals": 2, "prefix": "$", "cap": 500}}
  `

const n_as_badge = `"n":"badge"`
const unread = styled("unread", `{n}`, n_as_badge)

test "a number that's over its cap is printed as the cap and a mark" {
  with_server(() => {
    load_with("en", capped_wording, [unread])
    expect said("en", "unread", "n", ["0", "99", "99.0", "-150"])
      == ["en: 0", "en: 99", "en: 99.0", "en: -150"]
    expect said("en", "unread", "n", ["100", "99.01", "1" + "0".repeat(99)])
      == ["en: 99+", "en: 99+", "en: 99+"]
  })
}

test "a cap holds in a plural and in a term" {
  with_server(() => {
    mail = `{n, plural, =0 {No mail} one {# new message} other {# new messages}}`
    load_with("en", capped_wording, [
      styled("mail", mail, n_as_badge),
      styled("inbox", `Inbox {-count}`, n_as_badge),
    ])
    expect said("en", "mail", "n", ["0", "1", "42", "250"])
      == ["en: No mail", "en: 1 new message", "en: 42 new messages", "en: 99+ new messages"]
    expect said("en", "inbox", "n", ["250"]) == ["en: Inbox (99+)"]
  })
}

test "a number is scaled and rounded before it's compared with its cap" {
  with_server(() => {
    load_with("en", capped_wording, [
      styled("share", `{n}`, `"n":"share"`),
      styled("price", `{n}`, `"n":"price"`),
    ])
    expect said("en", "share", "n", ["1.004", "1.005"]) == ["en: 100%", "en: 100+%"]
    expect said("en", "price", "n", ["499.999", "500.004", "500.005"])
      == ["en: $500.00", "en: $500.00", "en: $500.00+"]
  })
}

test "a capped number takes no exact branch" {
  with_server(() => {
    load_with("en", capped_wording, [
      styled("spent", `{n, plural, =100 {Exactly on budget} other {# of budget}}`, `"n":"share"`),
      styled("mail", `{n, plural, =1 {Just one} one {# message} other {# messages}}`, `"n":"tiny"`),
      styled("rank", `{n, selectordinal, =99 {Last} other {No. #}}`, n_as_badge),
    ])
    expect said("en", "spent", "n", ["1", "1.004"]) == List.filled(2, "en: Exactly on budget")
    expect said("en", "spent", "n", ["1.005", "1.5"]) == List.filled(2, "en: 100+% of budget")
    expect said("en", "mail", "n", ["1", "250"]) == ["en: Just one", "en: 1+ message"]
    expect said("en", "rank", "n", ["99", "100"]) == ["en: Last", "en: No. 99+"]
  })
}

test "a cap has its catalog's digits and grouping, and its style's mark" {
  with_server(() => {
    japanese = `"numbers":{"group":","},"styles":{"badge":{"cap":9999,"cap_mark":"超"}}`
    load_with("ja", japanese, [unread])
    expect said("ja", "unread", "n", ["12345"]) == ["ja: 9,999超"]

    load_with("ar", `"numbers":{"digits":"٠١٢٣٤٥٦٧٨٩"},"styles":{"badge":{"cap":99}}`, [unread])
    expect said("ar", "unread", "n", ["250"]) == ["ar: ٩٩+"]
  })
}

test "neither another value nor a list's length is capped" {
  with_server(() => {
    load_with("en", capped_wording, [
      styled("part", `{n} of {total}`, n_as_badge),
      styled("guests", `{who, plural, one {# guest} other {# guests}}`, `"who":"badge"`),
    ])
    expect answers(batch_line("en", `{"name":"part","values":{"n":1500,"total":1500}}`))
      == ["b/0 en: 99+ of 1,500", "b/done"]
    expect said("en", "guests", "who", [json.encode(List.filled(150, "x"))]) == ["en: 150 guests"]
  })
}

test "a faulty cap breaks only the messages that use its style" {
  faulty = each(
    `{"cap":0}`,
    `{"cap":99.5}`,
    `{"cap":"99"}`,
    `{"cap":1000000000}`,
    `{"cap":99,"cap_mark":""}`,
    `{"cap_mark":"+"}`,
    `{"date":"d","cap":99}`,
  )
  with_server(() => {
    page = styled("page", `{n}`, "")
    load_with("en", capped_wording, [unread, page])
    load_with("de", `"styles":{"badge":` + faulty + "}", [unread, page])
    expect said("de", "unread", "n", ["250"]) == ["de bad_style, en: 99+"]
    expect said("de", "page", "n", ["250"]) == ["de: 250"]
    expect findings_in("de") is [only] and only.starts_with(`de unread bad_style {"n":2}: `)
  })
}

test "a mark may hold digits and symbols, unless two numbers would then print alike" {
  (members, expected) = each(
    (`"cap_mark":",0"`, "de bad_style, en: 99+"),
    (`"cap_mark":",00","scale":-2`, "de bad_style, en: 99+"),
    (`"cap_mark":",0","scale":-2`, "de: 99,0"),
    (`"cap_mark":",0","max_decimals":1`, "de: 99,0"),
    (`"cap_mark":".0"`, "de: 99.0"),
    (`"cap_mark":",5"`, "de: 99,5"),
    (`"cap_mark":","`, "de: 99,"),
    (`"cap_mark":"0"`, "de: 990"),
  )
  with_server(() => {
    load_with("en", capped_wording, [unread])
    german = `"numbers":{"decimal":","},"styles":{"badge":{"cap":99,` + members + "}}"
    load_with("de", german, [unread])
    expect said("de", "unread", "n", ["25000"]) == [expected]
  })
}
