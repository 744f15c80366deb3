// Callbacks for missing catalogs, and the deadlines that messages wait until.
import server/scenarios { checkpoint, send_sigterm, wait, write_bytes }
import ../main { with_server }
import ../model { Action, Model }
import ./caller { send }
import ./lines { done, hi, hi_batch, hi_catalog, loaded, need_catalog, sentence }

with scenarios

const french = hi_catalog("fr", "Salut")
const hi_in_canada = hi_batch("fr-CA", deadline_ms: 3000)
const late_salut = sentence("fr", "Salut", late: "fr-CA")

test "a missing catalog is asked for, while ready messages go ahead" {
  with_server(() => {
    _ = send("app", [french])
    batch = hi_batch("fr", messages: [`{"name":"hi","locale":"de"}`, hi])
    expect send("app", [batch]) == [need_catalog("de"), sentence("fr", "Salut", index: 1)]
    expect send("app", [hi_batch("fr", id: "c")]) == [sentence("fr", "Salut", id: "c"), done("c")]
    expect send("app", [hi_catalog("de", "Hallo")])
      == [loaded("de"), sentence("de", "Hallo"), done()]
  })
}

test "a regional locale falls back at the deadline, and not before" {
  with_server(() => {
    start = checkpoint().at
    expect send("app", [hi_in_canada]) == [need_catalog("fr-CA"), need_catalog("fr")]
    overhead = checkpoint().at - start  // what a scene adds to a reply that comes at once
    expect send("app", [french]) == [loaded("fr")]

    // Half of a line doesn't hold it up.
    reply = write_bytes("app", `{"type":"cat`, 10s)
    expect reply.bytes() == "{late_salut}\n{done()}\n"
    expect checkpoint().at - start == 3000 + overhead
  })
}

test "a caller that has no such catalog doesn't have to wait for the deadline" {
  with_server(() => {
    _ = send("app", [french, hi_in_canada])
    replies = send("app", [`{"type":"no_catalog","locale":"fr-ca"}`])
    expect replies.size == 2 and replies[0].contains(`"code":"no_catalog"`) and replies[1] == done()
    expect send("app", [hi_in_canada]) == replies
  })
}

test "a callback isn't repeated until it has gone unanswered for a while" {
  with_server(() => {
    impatient = hi_batch("fr-CA", deadline_ms: 0)
    expect send("app", [french, impatient])[1..] == [need_catalog("fr-CA"), late_salut, done()]
    expect send("app", [impatient]) == [late_salut, done()]
    wait(5s)
    expect send("app", [impatient]) == [need_catalog("fr-CA"), late_salut, done()]
  })
}

test "a batch beyond the limit on waiting falls back at once, and the others get their catalog" {
  ids = List.filled_by(1000, i => "{i + 1}")
  with_server(() => {
    _ = send("app", [french])
    pages = (ids + ["1001"]).map(id => hi_batch("fr-CA", id, deadline_ms: 60_000))
    expect send("app", [pages.join("\n")])
      == [need_catalog("fr-CA"), sentence("fr", "Salut", id: "1001", late: "fr-CA"), done("1001")]
    expect send("app", [hi_catalog("fr-CA", "Allô")])[1..]
      == ids.flat_map(id => [sentence("fr-CA", "Allô", id), done(id)])
  })
}

test "an id can't be used twice at once" {
  with_server(() => {
    expect send("app", [hi_in_canada, hi_in_canada])[2..]
      == [`{"type":"refused","id":"b","reason":"an unfinished request has this id"}`]
  })
}

test "waiting messages are answered before the connection is closed" {
  with_server(() => {
    _ = send("app", [french, hi_batch("fr-CA", deadline_ms: 60_000)])
    if each(true, false) { send_sigterm() }
    replies = send("app", ["nonsense"])
    expect replies[..2] == [late_salut, done()]
    expect replies.size == 3 and replies[2].starts_with(`{"type":"goodbye"`)
  })
}

type Actions = List<Action> where it.size <= 12

// An action is taken at each even second, and deadlines fall on the odd ones.
test "the server answers when a plain model does, and is silent until then" (actions: Actions) {
  with_server(() => {
    var plain = Model()
    start = checkpoint().at
    for action in actions + List.filled(5, Action.wait) {
      now = start + 1000 * plain.time
      line = plain.act(action)
      plain.check(exchange_at(now, line))
      expect exchange_at(now + 800, "") == ""
      plain.pass(1)
      plain.check(exchange_at(now + 1050, ""))
      plain.pass(1)
    }
  })
}

fn exchange_at(time_ms: Int, text: Str) -> Text {
  wait(Duration.from_ms(time_ms - checkpoint().at))
  write_bytes("app", text, 50ms).bytes().utf8_lossy()
}
