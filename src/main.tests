// These tests run the real main on a simulated network and clock.
import server/scenarios { checkpoint, send_sigterm, write_bytes }

with scenarios

fn with_server(scenario: fn()) {
  scenarios.run(main, settings: ["--listen", "127.0.0.1:8090"], scenario)
}

// Sends lines on the named connection, which stays open, and returns the lines that come back.
fn send(connection: Str, lines: [Str]) -> List<Text> {
  text = lines.map(line => line + "\n").join("")
  write_bytes(connection, text, 100ms).bytes().utf8_lossy().lines().map(line => copy line)
}

const french = `{"type":"catalog","locale":"fr","messages":{"hi":"Salut"}}`
const hi_in_french = `{"type":"render","id":"b","locale":"fr","messages":[{"name":"hi"}]}`
const salut = `{"type":"message","id":"b","index":0,"locale":"fr","text":"Salut","skipped":[]}`
const done = `{"type":"done","id":"b"}`

test "a batch is rendered from the catalog that was sent" {
  with_server(() => {
    expect send("app", [french]) == [`{"type":"loaded","locale":"fr"}`]
    expect send("app", [hi_in_french]) == [salut, done]
  })
}

test "a message that can't be read doesn't fail its batch" {
  odd = each(
    `7`,
    `{"name":"hi","values":{"a":[]}}`,
    `{"name":"hi","locale":"?"}`,
    `{"name":"hi","valeus":{}}`,
    `{"name":"hi","name":7}`,
    "[".repeat(500) + "]".repeat(500),
  )
  with_server(() => {
    replies = send("app", [french, hi_in_french.replace("}]", "},{odd}]")])
    expect replies.size == 4 and replies[1] == salut and replies[3] == done
    expect replies[2].starts_with(`{"type":"unreadable","id":"b","index":1,`)
  })
}

test "a faulty request is refused, and the connection carries on" {
  with_server(() => {
    refusal = `{"type":"refused","id":"b","locale":"?",`
      + `"reason":"\"locale\": must be a language tag, such as pt-BR"}`
    expect send("app", [hi_in_french.replace("fr", "?")]) == [refusal]
    expect send("app", [french, hi_in_french])[1..] == [salut, done]
  })
}

test "a line that isn't a request closes the connection" {
  with_server(() => {
    reply = write_bytes("app", "{each("hello", "[]", `{"type":"eat"}`)}\n{french}\n", 1s)
    expect reply.bytes().starts_with(`{"type":"goodbye"`)
    expect not reply.bytes().contains("loaded")
    expect reply.is_closed()
  })
}

test "a shutdown doesn't wait for an idle client" {
  with_server(() => {
    _ = send("app", [french])
    since = checkpoint()
    send_sigterm()
    expect since.exit_codes() == [0]
    expect checkpoint().at - since.at < 1000
  })
}
