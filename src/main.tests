// These tests run the real main on a simulated network and clock.
import tasks
import server/scenarios { checkpoint, send_sigterm, wait, write_bytes }
import ./model { Action, Model }
import ./scenes/caller { answers, load, refusal_of, send }
import ./scenes/lines {
  batch_line, catalog_line, done, hi, hi_batch, hi_catalog, loaded, need_catalog, sentence,
}

with scenarios

pub fn with_server(scenario: fn()) {
  scenarios.run(main, settings: ["--listen", "127.0.0.1:8090"], scenario)
}

const french = hi_catalog("fr", "Salut")
const salut = sentence("fr", "Salut")

test "a batch is rendered from the catalog that was sent" {
  with_server(() => {
    expect send("app", [`{"type":"catalog","locale":"fr","messages":{"hi":"Salut"}}`])
      == [`{"type":"loaded","locale":"fr"}`]
    expect send("app", [`{"type":"render","id":"b","locale":"fr","messages":[{"name":"hi"}]}`]) == [
      `{"type":"message","id":"b","index":0,"locale":"fr","text":"Salut","skipped":[]}`,
      `{"type":"done","id":"b"}`,
    ]
  })
}

test "a message that can't be read doesn't fail its batch" {
  odd = each(
    `7`,
    `{"name":"hi","values":{"a":[[]]}}`,
    `{"name":"hi","values":{"a":1e999}}`,
    `{"name":"hi","values":{"a":NaN}}`,
    `{"name":"hi","locale":"?"}`,
    `{"name":"hi","valeus":{}}`,
    `{"name":"hi","name":7}`,
    "[".repeat(500) + "]".repeat(500),
  )
  with_server(() => {
    replies = send("app", [french, hi_batch("fr", messages: [hi, odd])])
    expect replies.size == 4 and replies[1] == salut and replies[3] == done()
    expect replies[2].starts_with(`{"type":"unreadable","id":"b","index":1,`)
  })
}

test "a faulty request is refused, and the connection carries on" {
  with_server(() => {
    refusal = `{"type":"refused","id":"b","locale":"?",`
      + `"reason":"\"locale\": must be a language tag, such as pt-BR"}`
    expect send("app", [hi_batch("?")]) == [refusal]
    expect send("app", [french, hi_batch("fr")])[1..] == [salut, done()]
  })
}

test "a line that isn't a request closes the connection" {
  with_server(() => {
    reply = write_bytes("app", "{each("hello", "[]", `{"type":"eat"}`)}\n{french}\n", 1s)
    expect reply.bytes().starts_with(`{"type":"goodbye"`)
    expect not reply.bytes().contains("loaded")
    expect reply.is_closed()
  })
}

test "a shutdown doesn't wait for an idle client" {
  with_server(() => {
    _ = send("app", [french])
    since = checkpoint()
    send_sigterm()
    expect since.exit_codes() == [0]
    expect checkpoint().at - since.at < 1000
  })
}

const hi_in_canada = hi_batch("fr-CA", deadline_ms: 3000)
const late_salut = sentence("fr", "Salut", late: "fr-CA")

test "a missing catalog is asked for, while ready messages go ahead" {
  with_server(() => {
    _ = send("app", [french])
    batch = hi_batch("fr", messages: [`{"name":"hi","locale":"de"}`, hi])
    expect send("app", [batch]) == [need_catalog("de"), sentence("fr", "Salut", index: 1)]
    expect send("app", [hi_batch("fr", id: "c")]) == [sentence("fr", "Salut", id: "c"), done("c")]
    expect send("app", [hi_catalog("de", "Hallo")])
      == [loaded("de"), sentence("de", "Hallo"), done()]
  })
}

test "a regional locale falls back at the deadline, and not before" {
  with_server(() => {
    start = checkpoint().at
    expect send("app", [hi_in_canada]) == [need_catalog("fr-CA"), need_catalog("fr")]
    overhead = checkpoint().at - start  // what a scene adds to a reply that comes at once
    expect send("app", [french]) == [loaded("fr")]

    // Half of a line doesn't hold it up.
    reply = write_bytes("app", `{"type":"cat`, 10s)
    expect reply.bytes() == "{late_salut}\n{done()}\n"
    expect checkpoint().at - start == 3000 + overhead
  })
}

test "a caller that has no such catalog doesn't have to wait for the deadline" {
  with_server(() => {
    _ = send("app", [french, hi_in_canada])
    replies = send("app", [`{"type":"no_catalog","locale":"fr-ca"}`])
    expect replies.size == 2 and replies[0].contains(`"code":"no_catalog"`) and replies[1] == done()
    expect send("app", [hi_in_canada]) == replies
  })
}

test "a callback isn't repeated until it has gone unanswered for a while" {
  with_server(() => {
    impatient = hi_batch("fr-CA", deadline_ms: 0)
    expect send("app", [french, impatient])[1..] == [need_catalog("fr-CA"), late_salut, done()]
    expect send("app", [impatient]) == [late_salut, done()]
    wait(5s)
    expect send("app", [impatient]) == [need_catalog("fr-CA"), late_salut, done()]
  })
}

test "a batch beyond the limit on waiting falls back at once, and the others get their catalog" {
  ids = List.filled_by(1000, i => "{i + 1}")
  with_server(() => {
    _ = send("app", [french])
    pages = (ids + ["1001"]).map(id => hi_batch("fr-CA", id, deadline_ms: 60_000))
    expect send("app", [pages.join("\n")])
      == [need_catalog("fr-CA"), sentence("fr", "Salut", id: "1001", late: "fr-CA"), done("1001")]
    expect send("app", [hi_catalog("fr-CA", "Allô")])[1..]
      == ids.flat_map(id => [sentence("fr-CA", "Allô", id), done(id)])
  })
}

test "an id can't be used twice at once" {
  with_server(() => {
    expect send("app", [hi_in_canada, hi_in_canada])[2..]
      == [`{"type":"refused","id":"b","reason":"an unfinished request has this id"}`]
  })
}

test "waiting messages are answered before the connection is closed" {
  with_server(() => {
    _ = send("app", [french, hi_batch("fr-CA", deadline_ms: 60_000)])
    if each(true, false) { send_sigterm() }
    replies = send("app", ["nonsense"])
    expect replies[..2] == [late_salut, done()]
    expect replies.size == 3 and replies[2].starts_with(`{"type":"goodbye"`)
  })
}

type Actions = List<Action> where it.size <= 12

// An action is taken at each even second, and deadlines fall on the odd ones.
test "the server answers when a plain model does, and is silent until then" (actions: Actions) {
  with_server(() => {
    var plain = Model()
    start = checkpoint().at
    for action in actions + List.filled(5, Action.wait) {
      now = start + 1000 * plain.time
      line = plain.act(action)
      plain.check(exchange_at(now, line))
      expect exchange_at(now + 800, "") == ""
      plain.pass(1)
      plain.check(exchange_at(now + 1050, ""))
      plain.pass(1)
    }
  })
}

fn exchange_at(time_ms: Int, text: Str) -> Text {
  wait(Duration.from_ms(time_ms - checkpoint().at))
  write_bytes("app", text, 50ms).bytes().utf8_lossy()
}

test "clients that act at once each get their own translations" {
  with_server(() => {
    texts = simulate(only: [], () => tasks.map_index(3, i => {
      _ = send("app {i}", [hi_batch("fr")])
      send("app {i}", [hi_catalog("fr", "Salut {i}")])[1]
    }))

    expect texts == List.filled_by(3, i => sentence("fr", "Salut {i}"))
  })
}

// The bytes of a line, with `broken` in place of its ?.
fn with_bytes(line: Str, broken: [u8]) -> List<u8> { line.bytes.replace("?", broken) }

test "a character that's cut short is read as U+FFFD, and the connection goes on" {
  with_server(() => {
    load("en", `"messages":{"hi":"Hi {who}"}`)
    messages = ["Ann", "Zo?", "Zoé"].map(who => `{"name":"hi","values":{"who":"` + who + `"}}`)
    expect answers(with_bytes(batch_line("en", messages.join(",")), [0xC3]))
      == ["b/0 en: Hi Ann", "b/1 en: Hi Zo\u{FFFD}", "b/2 en: Hi Zoé", "b/done"]
    expect answers(batch_line("en", messages[0])) == ["b/0 en: Hi Ann", "b/done"]
  })
}

test "a message whose name isn't UTF-8 fails by itself" {
  with_server(() => {
    load("en", `"messages":{"hi":"Hello"}`)
    expect answers(with_bytes(batch_line("en", `{"name":"hi"},{"name":"h?i"}`), [0xFF]))
      == ["b/0 en: Hello", "b/1 en missing_message, failed", "b/done"]
  })
}

test "a catalog in Latin-1 is refused, and only a line that's no request ends the connection" {
  with_server(() => {
    load("fr", `"messages":{"cafe":"Café"}`)
    latin = with_bytes(catalog_line("fr", `"messages":{"cafe":"Th?"}`), [0xE9])
    expect refusal_of(latin).contains("UTF-8")
    expect answers(batch_line("fr", `{"name":"cafe"}`)) == ["b/0 fr: Café", "b/done"]

    reply = write_bytes("app", [0xFF, 0xFE, '\n'], 1s)
    expect reply.bytes().starts_with(`{"type":"goodbye"`) and reply.is_closed()
  })
}
