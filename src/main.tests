// Scenes run the real main on a simulated network and clock. These are about lines and
// connections, and scenes/ has a file for each other topic.
import json
import tasks
import server/scenarios { checkpoint, send_sigterm, write_bytes }
import ./scenes/caller { answers, load, refusal_of, send }
import ./scenes/lines { batch_line, catalog_line, done, hi, hi_batch, hi_catalog, sentence }

with scenarios

pub fn with_server(scenario: fn()) {
  scenarios.run(main, settings: ["--listen", "127.0.0.1:8090"], scenario)
}

const french = hi_catalog("fr", "Salut")
const salut = sentence("fr", "Salut")

test "a batch is rendered from the catalog that was sent" {
  with_server(() => {
    expect send("app", [`{"type":"catalog","locale":"fr","messages":{"hi":"Salut"}}`])
      == [`{"type":"loaded","locale":"fr"}`]
    expect send("app", [`{"type":"render","id":"b","locale":"fr","messages":[{"name":"hi"}]}`]) == [
      `{"type":"message","id":"b","index":0,"locale":"fr","text":"Salut","skipped":[]}`,
      `{"type":"done","id":"b"}`,
    ]
  })
}

test "a message that can't be read doesn't fail its batch" {
  odd = each(
    `7`,
    `{"name":"hi","values":{"a":[[]]}}`,
    `{"name":"hi","values":{"a":1e999}}`,
    `{"name":"hi","values":{"a":NaN}}`,
    `{"name":"hi","locale":"?"}`,
    `{"name":"hi","valeus":{}}`,
    `{"name":"hi","name":7}`,
    "[".repeat(500) + "]".repeat(500),
  )
  with_server(() => {
    replies = send("app", [french, hi_batch("fr", messages: [hi, odd])])
    expect replies.size == 4 and replies[1] == salut and replies[3] == done()
    expect replies[2].starts_with(`{"type":"unreadable","id":"b","index":1,`)
  })
}

test "a faulty request is refused, and the connection carries on" {
  with_server(() => {
    refusal = `{"type":"refused","id":"b","locale":"?",`
      + `"reason":"\"locale\": must be a language tag, such as pt-BR"}`
    expect send("app", [hi_batch("?")]) == [refusal]
    expect send("app", [french, hi_batch("fr")])[1..] == [salut, done()]
  })
}

// By default, it's at each of the limits on a batch.
fn full_batch(
  id: Str = longest_id,
  fallback: Str = "de fr es it",
  deadline_ms: Int = 60_000,
  size: Size = 10_000,
) -> Text {
  json.object()
    .text("type", "render")
    .text("id", id)
    .text("locale", "en")
    .texts("fallback", fallback.words().map(tag => copy tag))
    .int("deadline_ms", deadline_ms)
    .raw_list("messages", List<Text>.filled(size, hi))
    .finish()
}

const longest_id = "é".repeat(128)

test "a batch may be at all of its limits, and is refused if it's past one" {
  with_server(() => {
    load("en", `"messages":{"hi":"Hi"}`)
    for line in [
      full_batch(id: longest_id + "é"),
      full_batch(id: ""),
      full_batch(fallback: "de fr es it pt"),
      full_batch(deadline_ms: 60_001),
      full_batch(size: 10_001),
    ] {
      expect answers(line) == ["refused en"]
    }

    expect send("app", [full_batch()])
      == List.filled_by(10_000, index => sentence("en", "Hi", longest_id, index))
        + [done(longest_id)]
  })
}

test "a line that isn't a request closes the connection" {
  with_server(() => {
    reply = write_bytes("app", "{each("hello", "[]", `{"type":"eat"}`)}\n{french}\n", 1s)
    expect reply.bytes().starts_with(`{"type":"goodbye"`)
    expect not reply.bytes().contains("loaded")
    expect reply.is_closed()
  })
}

test "a shutdown doesn't wait for an idle client" {
  with_server(() => {
    _ = send("app", [french])
    since = checkpoint()
    send_sigterm()
    expect since.exit_codes() == [0]
    expect checkpoint().at - since.at < 1000
  })
}

test "clients that act at once each get their own translations" {
  with_server(() => {
    texts = simulate(only: [], () => tasks.map_index(3, i => {
      _ = send("app {i}", [hi_batch("fr")])
      send("app {i}", [hi_catalog("fr", "Salut {i}")])[1]
    }))

    expect texts == List.filled_by(3, i => sentence("fr", "Salut {i}"))
  })
}

// The bytes of a line, with `broken` in place of its ?.
fn with_bytes(line: Str, broken: [u8]) -> List<u8> { line.bytes.replace("?", broken) }

test "a character that's cut short is read as U+FFFD, and the connection goes on" {
  with_server(() => {
    load("en", `"messages":{"hi":"Hi {who}"}`)
    messages = ["Ann", "Zo?", "Zoé"].map(who => `{"name":"hi","values":{"who":"` + who + `"}}`)
    expect answers(with_bytes(batch_line("en", messages.join(",")), [0xC3]))
      == ["b/0 en: Hi Ann", "b/1 en: Hi Zo\u{FFFD}", "b/2 en: Hi Zoé", "b/done"]
    expect answers(batch_line("en", messages[0])) == ["b/0 en: Hi Ann", "b/done"]
  })
}

test "a message whose name isn't UTF-8 fails by itself" {
  with_server(() => {
    load("en", `"messages":{"hi":"Hello"}`)
    expect answers(with_bytes(batch_line("en", `{"name":"hi"},{"name":"h?i"}`), [0xFF]))
      == ["b/0 en: Hello", "b/1 en missing_message, failed", "b/done"]
  })
}

test "a catalog in Latin-1 is refused, and only a line that's no request ends the connection" {
  with_server(() => {
    load("fr", `"messages":{"cafe":"Café"}`)
    latin = with_bytes(catalog_line("fr", `"messages":{"cafe":"Th?"}`), [0xE9])
    expect refusal_of(latin).contains("UTF-8")
    expect answers(batch_line("fr", `{"name":"cafe"}`)) == ["b/0 fr: Café", "b/done"]

    reply = write_bytes("app", [0xFF, 0xFE, '\n'], 1s)
    expect reply.bytes().starts_with(`{"type":"goodbye"`) and reply.is_closed()
  })
}
