import ./message { Value }

// Text that a careless reader could take for the end of a string, or for a bare word.
table Snippet | text: Str {
  quote       | `"`
  backslash   | `\`
  nan         | "NaN"
  infinity    | "-Infinity"
  accent      | "é"
}

// What an app's JSON library may write for a value that no sentence can show.
pub table Unsayable | written: Str {
  nan               | "NaN"
  infinity          | "Infinity"
  negative_infinity | "-Infinity"
  huge              | "1.7976931348623157e+308"
  tiny              | "5e-324"
  list              | `[NaN,"NaN"]`
  object            | `{"number":Infinity}`
}

data Sent { snippets: List<Snippet>, fault: Unsayable? }

fn Sent.text(self) -> Text { @snippets.map(each => each.text).join("") }

fn Sent.written(self) -> Text {
  text = json.quote(@text())
  `{"name":` + text + `,"values":{"n":` + (@fault?.written else "1") + `,"t":` + text + "}}"
}

test "whatever values a batch's broken messages hold, the others are read just as they were sent" (
  batch: List<Sent>,
) {
  messages = batch.map(each => each.written()).join(",")
  :render(render) = parse(`{"type":"render","id":"b","locale":"en","messages":[` + messages + "]}")
    else panic("not a batch")
  expect render.items.size == batch.size
  for index, sent in batch {
    match render.items[index] {
      :unreadable(_) => expect sent.fault is not none
      :readable(_, read) => expect sent.fault is none
        and read.name == sent.text()
        and read.values.get("t") == Value.text(sent.text())
    }
  }
}

test "a null that comes last takes back a value" {
  line = `{"type":"render","id":"b","locale":"en","messages":[{"name":"m","values":{"g":"male","g":null}}]}`
  expect parse(line) is :render(render)
    and render.items is [:readable(_, read)]
    and read.values.is_empty()
}

// Between them, these have an object of each kind that's read. No string has a quote in it.
const full_requests: List<Text> = [
  `{"type":"render","id":"b","locale":"fr","fallback":["en"],"deadline_ms":5,"messages":[`
    + `{"name":"m","locale":"de","values":{"t":"x","n":{"number":"1.0"},`
    + `"d":{"date":"2027-01-08"},"l":["x"],"none":null}}]}`,
  `{"type":"catalog","locale":"fr","plurals":{"one":"i = 1"},"ordinals":{"two":"n = 2"},`
    + `"numbers":{"decimal":","},"terms":{"t":"x"},`
    + `"styles":{"s":{"scale":2,"cap":9,"cap_mark":"x"},`
    + `"l":{"list":{"between":"x","last":"y"}},"d":{"date":"a"}},`
    + `"date_names":{"a":["x","y"]},`
    + `"messages":{"a":"x","b":{"text":"y","styles":{"n":"s"}}}}`,
  `{"type":"audit","id":"a","locale":"fr","source":"en"}`,
]

test "in each object of a request, a member hides an earlier one of the same name" {
  line = each(full_requests)
  decoy = each(`"zz"`, "7", "null", "[]", "NaN", `{"a":1}`)
  for at in 0..line.size {
    if not line[at..].starts_with(`":`) { continue }
    start = line[..at].find_last('"') else panic("a name begins with a quote")
    expect parse("{line[..at]}\":{decoy},{line[start..]}") == parse(line)
  }
}

test "faulty names that come last take back the sound ones" {
  line = full_requests[1]
  expect parse(line.replace(`["x","y"]`, `["x","y"],"a":[]`))
    == parse(line.replace(`["x","y"]`, "[]"))
}

// Bytes that aren't UTF-8, and how many U+FFFDs Unicode's standard recommends for them.
const broken_characters: List<(List<u8>, Size)> = [
  ([0xC3], 1),  // cut short, as are the next two
  ([0xE2, 0x82], 1),
  ([0xF0, 0x9F, 0x98], 1),
  ([0xA9], 1),        // the end of a character, without its start
  ([0xE9, 0xE9], 2),  // Latin-1
  ([0xFF], 1),
  ([0xC0, 0xA2], 2),              // a quote, in too many bytes
  ([0xED, 0xA0, 0xBD], 3),        // half of a surrogate pair
  ([0xF4, 0x90, 0x80, 0x80], 4),  // past the last character
]

test "a broken character takes none of the good ones around it" {
  (broken, count) = each(broken_characters)
  (written, meant) = each(("", ""), ("é", "é"), ("😀", "😀"), (`\"`, `"`), (`\ud83d`, "\u{FFFD}"))
  line = concat([
    `{"type":"render","id":"b","locale":"en","messages":[{"name":"` + written,
    broken,
    written + `"}]}`,
  ])
  expect parse(line) is :render(render)
    and render.items is [:readable(_, read)]
    and read.name == meant + "\u{FFFD}".repeat(count) + meant
}

type Outcome = accepted(Request) | refused(reason: Text) | goodbye

fn outcome_of(line: [u8]) -> Outcome {
  :accepted(parse(line)) catch e {
    match e {
      Refusal(refusal) => :refused(refusal.reason)
      NotARequest(_) => :goodbye
    }
  }
}

test "a broken character in any string is replaced in a batch, and refuses any other request" {
  line = each(full_requests + [`{"type":"no_catalog","locale":"fr"}`, `{"type":"cancel","id":"a"}`])
  (broken, count) = each(broken_characters)
  end_of_type = line.find(',') else panic("the type comes first")
  for at in 0..=line.size {
    outcome = outcome_of(concat([line[..at], broken, line[at..]]))
    is_in_string = line[..at].count(`"`) % 2 == 1
    if not is_in_string or at < end_of_type {
      expect outcome is :goodbye
    } else if line.contains("render") {
      expect outcome is not :goodbye
      expect outcome == outcome_of(line[..at] + "\u{FFFD}".repeat(count) + line[at..])
    } else {
      expect outcome is :refused(reason) and reason.contains("UTF-8")
    }
  }
}

test "a catalog may have U+FFFD itself, or half of a surrogate pair" {
  text = each("\u{FFFD}", `\ud83d`)
  expect parse(`{"type":"catalog","locale":"fr","terms":{"t":"` + text + `"}}`) is :catalog(_, _)
}

type HighByte = u8 where it >= 0x80

fn items_of(messages: [List<u8>]) -> List<Item> {
  start = `{"type":"render","id":"b","locale":"en","messages":[`
  :render(render) = parse(concat([start, messages.join(",".bytes), "]}"])) else panic("not a batch")
  render.items
}

test "whatever bytes end a message's strings, the others are read just as before" (
  before: List<Sent>,
  damaged: Sent,
  junk: List<HighByte>,
  after: List<Sent>,
) {
  var messages = (before + [damaged] + after).map(each => copy each.written().bytes)
  var expected = items_of(messages)
  for ending in [`",`, `"}`] {
    messages[before.size] = messages[before.size].replace(ending, concat([junk, ending]))
  }

  var items = items_of(messages)
  expect (items.remove(before.size) is :readable(_, _)) == (damaged.fault is none)
  _ = expected.remove(before.size)
  expect items == expected
}
