import json
import ./request { Unsayable }

table Line   | text: Str                             | is_catalog: Bool {
  catalog    | `{"locale":"fr","type":"catalog"}`    | true
  no_catalog | `{"type":"no_catalog","locale":"fr"}` | true
  batch      | `{"messages":[{"name":"catalog"}],"type":"render"}` | false
  cancel     | `{"type":"cancel","id":"catalog"}`    | false
}

// A line is split at `cut`, and a search may come between its two pieces.
type Step = send(Line, cut: u8, is_searched_between: Bool) | search | take_line

// `seen_at` is the first search after all of it had arrived. Searches are numbered from 1.
data Sent { line: Line, seen_at: Int }

test "a deadline is put off just while a catalog that had come when it was seen is unread" (
  steps: List<Step>,
  ends_with_crlf: Bool,
) {
  start = Clock.monotonic()
  ending = if ends_with_crlf { "\r\n" } else { "\n" }
  var backlog = Backlog(start), unread = "", sent = Deque<Sent>(), searches = 0
  for step in steps {
    match step {
      :send(line, cut, is_searched_between) => {
        text = line.text + ending
        at = Int(cut) % text.size
        unread.add(text[..at])
        if is_searched_between {
          searches += 1
          backlog.search(unread, start + 1s * searches)
        }

        unread.add(text[at..])
        sent.push_back(Sent { line, seen_at: searches + 1 })
      }
      :search => {
        searches += 1
        backlog.search(unread, start + 1s * searches)
      }
      :take_line => if sent.pop_front() is some(first) {
        size = first.line.text.size + ending.size
        unread = copy unread[size..]
        backlog.take_line(size)
      }
    }

    for due_at in 1..=searches {
      is_put_off = backlog.caught_up_to() < start + 1s * due_at
      expect is_put_off == sent.any(each => each.line.is_catalog and each.seen_at <= due_at)
    }

    expect backlog.caught_up_to() <= start + 1s * searches
  }
}

// What a careless search could take for a line's own type, or for the structure around it.
table Word   | text: Str {
  catalog    | "catalog"
  no_catalog | "no_catalog"
  type_name  | "type"
  id_name    | "id"
  member     | `,"type":"catalog"`
  quote      | `"`
  backslash  | `\`
  opening    | "[\{"
  closing    | "}]}"
  newline    | "\n"
}

type Words = List<Word> where it.size <= 3
type Escaping = plain | first_letter | every_letter

// A request with `name` and `text` wherever it has room for them, in one of the ways to write it.
data Written {
  kind: Kind,
  name: Words,
  text: Words,
  odd_value: Unsayable?,
  hidden_type: Kind?,  // an earlier member that's also called `type`
  order: [u8; 4],
  escaping: Escaping,
  is_spaced: Bool,
}

fn Written.quoted(self, word: Str) -> Text {
  count = match @escaping {
    :plain => 0
    :first_letter => 1
    :every_letter => word.size
  }

  escapes = word[..count].bytes.map(byte => `\u` + Int(byte).hex(4))
  "\"{escapes.join("")}{word[count..]}\""
}

fn Written.line(self) -> Text {
  name = json.quote(@name.map(each => each.text).join(""))
  text = json.quote(@text.map(each => each.text).join(""))
  id = json.quote("#" + @text.map(each => each.text).join(""))
  inner = "\{{name}:{text},\"odd\":{@odd_value?.written else "1"}}"
  var members: List<(Str, Text)> = match @kind {
    :render => [("id", id), ("messages", "[\{\"name\":{text},\"values\":{inner}}]")]
    :catalog => [("messages", inner)]
    :no_catalog => []
    :audit => [("id", id), ("source", `"en"`)]
    :cancel => [("id", id)]
  }

  if @kind is not :cancel { members.push(("locale", `"en"`)) }
  members.push(("type", @quoted(@kind.name)))
  for at in 0..members.size { members.swap(at, Int(@order[at]) % members.size) }
  if @hidden_type is some(other) { members.insert(0, ("type", @quoted(other.name))) }
  gap = if @is_spaced { " \t\r" } else { "" }
  parts = members.map(((key, value)) => [gap, @quoted(key), gap, ":", gap, value, gap].join(""))
  "{gap}\{{parts.join(",")}}{gap}\n"
}

test "a search finds the last line that's read as a catalog, however any line is written" (
  requests: List<Written>,
) {
  var lines = "", expected: Int? = none
  for index, written in requests {
    lines.add(written.line())
    is_read_as_catalog = request.parse(written.line()) is :catalog(_, _) | :no_catalog(_)
    expect is_read_as_catalog == (written.kind is :catalog | :no_catalog)
    if is_read_as_catalog { expected = index }
    expect find_last_catalog(lines).map(at => lines[..at].count("\n")) == expected
  }
}

test "a catalog isn't found until its newline has come" {
  line = `{"type":"no_catalog","locale":"fr"}`
  expect find_last_catalog(line[..each(0..=line.size)]) is none
  expect find_last_catalog("{line}\n{line}") == line.size
}

test "a line that's blank, broken or deep hides no catalog beside it" {
  line = `{"type":"no_catalog","locale":"fr"}`
  odd = each(
    "",
    `{"a":"`,
    `{"a":"\`,
    "]]]",
    "[".repeat(500),
    `{"\q":"catalog"}`,
    `["type","catalog"]`,
  )
  expect find_last_catalog("{line}\n{odd}\n") == line.size
  expect find_last_catalog("{odd}\n{line}\n") == odd.size + 1 + line.size
}
