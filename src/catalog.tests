import ./session { Session }

// What a catalog may say for a message, where NAME stands for its name.
table Entry       | written: Str                                | is_filled_in: Bool {
  words           | `NAME:"words"`                              | true
  space           | `NAME:{"text":" "}`                         | true
  empty_term      | `NAME:"{-none}"`                            | true
  broken          | `NAME:"{"`                                  | true
  no_text         | `NAME:{}`                                   | true
  filled_in_later | `NAME:"",NAME:"words"`                      | true
  empty           | `NAME:""`                                   | false
  empty_text      | `NAME:{"text":""}`                          | false
  styled          | `NAME:{"text":"","styles":{"n":"price"}}`   | false
  badly_styled    | `NAME:{"text":"","styles":7,"note":"todo"}` | false
  emptied_later   | `NAME:"words",NAME:""`                      | false
}

const tags: List<Text> = ["fr-CA", "fr", "en-GB", "en"]

// For each of those locales, an entry for each of the messages m0, m1 and m2.
type Entries = [[Entry; 3]; 4]

// All that a caller is told, when it renders and audits the entries that `is_sent` picks.
fn replies_to(entries: Entries, is_sent: fn(Entry) -> Bool) -> List<Text> {
  var session = Session()
  now = Clock.monotonic()
  for at, tag in tags {
    var members = List<Text>()
    for number, entry in entries[at] {
      if is_sent(entry) {
        members.push(entry.written.replace("NAME", json.quote("m{number}")))
      }
    }

    line = json.object().text("type", "catalog").text("locale", tag).raw("terms", `{"none":""}`)
    session.receive(line.raw("messages", "\{{members.join(",")}}").finish(), now)
  }

  session.receive(
    `{"type":"render","id":"b","locale":"fr-CA","fallback":["en-GB"],`
      + `"messages":[{"name":"m0"},{"name":"m1"},{"name":"m2"}]}`,
    now,
  )
  session.receive(`{"type":"audit","id":"a","locale":"fr-CA","source":"en-GB"}`, now)
  while session.work(now) {}
  while session.has_background_work() { session.work_in_background() }
  session.take_replies().map(each => each.line())
}

test "entries that nobody has filled in change no sentence and no audit" (entries: Entries) {
  expect replies_to(entries, _ => true) == replies_to(entries, entry => entry.is_filled_in)
}

test "an entry is only missing if nobody has filled it in" {
  entry = each(Entry.all)
  replies = replies_to([[entry; 3]; 4], _ => true)
  expect replies.any(reply => reply.contains("missing_message")) == not entry.is_filled_in
}
