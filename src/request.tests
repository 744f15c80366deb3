import ./message { Value }

// Text that a careless reader could take for the end of a string, or for a bare word.
table Snippet | text: Str {
  quote       | `"`
  backslash   | `\`
  nan         | "NaN"
  infinity    | "-Infinity"
  accent      | "é"
}

// What an app's JSON library may write for a value that no sentence can show.
table Unsayable     | written: Str {
  nan               | "NaN"
  infinity          | "Infinity"
  negative_infinity | "-Infinity"
  huge              | "1.7976931348623157e+308"
  tiny              | "5e-324"
  list              | `[NaN,"NaN"]`
  object            | `{"number":Infinity}`
}

data Sent { snippets: List<Snippet>, fault: Unsayable? }

fn Sent.text(self) -> Text { @snippets.map(each => each.text).join("") }

fn Sent.written(self) -> Text {
  text = json.quote(@text())
  `{"name":` + text + `,"values":{"n":` + (@fault?.written else "1") + `,"t":` + text + "}}"
}

test "whatever values a batch's broken messages hold, the others are read just as they were sent" (
  batch: List<Sent>,
) {
  messages = batch.map(each => each.written()).join(",")
  :render(render) = parse(`{"type":"render","id":"b","locale":"en","messages":[` + messages + "]}")
    else panic("not a batch")
  expect render.items.size == batch.size
  for index, sent in batch {
    match render.items[index] {
      :unreadable(_) => expect sent.fault is not none
      :readable(_, read) => expect sent.fault is none
        and read.name == sent.text()
        and read.values.get("t") == Value.text(sent.text())
    }
  }
}

test "a null that comes last takes back a value" {
  line = `{"type":"render","id":"b","locale":"en","messages":[{"name":"m","values":{"g":"male","g":null}}]}`
  expect parse(line) is :render(render)
    and render.items is [:readable(_, read)]
    and read.values.is_empty()
}

// Between them, these have an object of each kind that's read. No string has a quote in it.
const full_requests: List<Text> = [
  `{"type":"render","id":"b","locale":"fr","fallback":["en"],"deadline_ms":5,"messages":[`
    + `{"name":"m","locale":"de","values":{"t":"x","n":{"number":"1.0"},"none":null}}]}`,
  `{"type":"catalog","locale":"fr","plurals":{"one":"i = 1"},"ordinals":{"two":"n = 2"},`
    + `"numbers":{"decimal":","},"styles":{"s":{"scale":2}},"terms":{"t":"x"},`
    + `"messages":{"a":"x","b":{"text":"y","styles":{"n":"s"}}}}`,
  `{"type":"audit","id":"a","locale":"fr","source":"en"}`,
]

test "in each object of a request, a member hides an earlier one of the same name" {
  line = each(full_requests)
  decoy = each(`"zz"`, "7", "null", "[]", "NaN", `{"a":1}`)
  for at in 0..line.size {
    if not line[at..].starts_with(`":`) { continue }
    start = line[..at].find_last('"') else panic("a name begins with a quote")
    expect parse("{line[..at]}\":{decoy},{line[start..]}") == parse(line)
  }
}
