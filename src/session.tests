import json
import ./model { Action, Model }

fn Session.settle(edit self, now: MonotonicTime) -> List<Text> {
  @pass_time(now)
  while @work(now) {}
  @take_replies().filter_map(each => match each {
    :message(said) => "{said.id}/{said.index} {said.text}"
    :failed(failure) => "{failure.id}/{failure.index} failed"
    :done(done) => "{done.id} done"
    :refused(refusal) => "refused: {refusal.reason}"
    else => none
  })
}

fn Session.send(edit self, take line: json.Writer, now: MonotonicTime) -> List<Text> {
  @receive(line.finish(), now)
  @settle(now)
}

fn request_of(kind: Str, tag: Str) -> json.Writer {
  json.object().text("type", kind).text("locale", tag)
}

fn batch_of(id: Str, tag: Str, seconds: Int, messages: [Text]) -> json.Writer {
  request_of("render", tag)
    .text("id", id)
    .int("deadline_ms", seconds * 1000)
    .raw_list("messages", messages)
}

fn Session.lines(edit self, now: MonotonicTime) -> Text {
  @pass_time(now)
  while @work(now) {}
  @take_replies().map(each => each.line()).join("")
}

fn check_against_model(steps: [(Action, Seconds)]) {
  var session = Session(), plain = Model()
  start = Clock.monotonic()
  for (action, seconds) in steps {
    line = plain.act(action)
    if not line.is_empty() { session.receive(line, start + 1s * plain.time) }
    plain.check(session.lines(start + 1s * plain.time))
    plain.pass(seconds)
    plain.check(session.lines(start + 1s * plain.time))
  }

  session.end_input()
  plain.end_input()
  plain.check(session.lines(start + 1s * plain.time))
  expect session.is_idle()
}

type Seconds = Int where 0 <= it <= 5

test "each answer and callback is sent once, as soon as a plain model would send it" (
  steps: List<(Action, Seconds)>,
) {
  check_against_model(steps)
}

test "so they are when many catalogs come while the batches wait" (actions: List<Action>) {
  check_against_model(actions.map(action => (action, Seconds(0))))
}

table Tag | text: Str | tries: Str {
  canada  | "fr-CA"   | "fr-CA fr"
  french  | "fr"      | "fr"
  frisian | "fry"     | "fry"
  german  | "de"      | "de"
}

fn Session.count_steps(edit self, take line: json.Writer, now: MonotonicTime) -> Int {
  @receive(line.finish(), now)
  var steps = 0
  while @work(now) { steps += 1 }
  steps
}

test "a catalog costs a step for each message that might use it, however they're split up" (
  batches: List<List<Tag>>,
  catalogs: List<Tag>,
) {
  var session = Session()
  now = Clock.monotonic()
  for id, tags in batches {
    messages = tags.map(tag => json.object().text("name", "m").text("locale", tag.text).finish())
    expect session.count_steps(batch_of("{id}", "en", 1, messages), now) <= tags.size + 1
  }

  for news in catalogs {
    users = batches.sum(tags => tags.count(tag => tag.tries.words().has(news.text)))
    steps = session.count_steps(padded_catalog(news.text, 0), now)
    expect steps <= users + session.take_replies().count(each => each is :done(_))
  }
}

fn padded_catalog(tag: Str, size: Size) -> json.Writer {
  request_of("catalog", tag)
    .object("messages", json.object().text("m", tag).text("x", "x".repeat(size)))
}

const one_message: List<Text> = [`{"name":"m"}`]

test "a catalog that doesn't fit is refused, and room can be made for it" {
  var session = Session(Quotas { shelf_bytes: 10_000 })
  now = Clock.monotonic()
  expect session.send(padded_catalog("fr", 6000), now).is_empty()
  expect session.send(padded_catalog("fr", 7000), now).is_empty()

  refusal = "refused: this connection's catalogs would be over 10000 bytes"
  expect session.send(padded_catalog("de", 6000), now) == [refusal]
  expect session.send(padded_catalog("fr", 10_000), now) == [refusal]
  expect session.send(batch_of("b", "fr", 1, one_message), now) == ["b/0 fr", "b done"]

  expect session.send(request_of("no_catalog", "fr"), now).is_empty()
  expect session.send(padded_catalog("de", 6000), now).is_empty()
}

test "a batch that has no room to wait is answered at once" {
  var session = Session(each(Quotas { waiting_jobs: 1 }, Quotas { waiting_bytes: 100 }))
  now = Clock.monotonic()
  _ = session.send(padded_catalog("fr", 0), now)
  expect session.send(batch_of("a", "fr-CA", 1, one_message), now).is_empty()
  expect session.send(batch_of("b", "fr-CA", 1, one_message), now) == ["b/0 fr", "b done"]
  expect session.settle(now + 1s) == ["a/0 fr", "a done"]
  expect session.send(batch_of("c", "fr-CA", 1, one_message), now + 1s).is_empty()
}

test "each of a great many locales is asked for, though not all of them are remembered" {
  var session = Session()
  now = Clock.monotonic()
  for id in ["a", "b"] {
    messages = List.filled_by(
      6000,
      i => json.object().text("name", "m").text("locale", "en-{id}x{i}x").finish(),
    )
    session.receive(batch_of(id, "en", 1, messages).finish(), now)
    callbacks =
      session.lines(now).lines().filter(line => line.contains(`"need_catalog","locale":"en-`))
    expect callbacks.size == 6000 and Set.of(callbacks.map(line => copy line)).size == 6000
  }
}

test "audits take turns, and only so many run at once" {
  var session = Session(Quotas { audits: 2 })
  now = Clock.monotonic()
  _ = session.send(request_of("catalog", "en").raw("messages", `{"x":"{","y":"{"}`), now)
  replies = ["a", "a", "b", "c"].flat_map(
    id => session.send(request_of("audit", "en").text("source", "en").text("id", id), now)
  )
  expect replies == [
    "refused: an unfinished request has this id",
    "refused: this connection already has 2 audits",
  ]

  while session.has_background_work() { session.work_in_background() }
  finders = session.take_replies()
    .filter_map(each => if each is :finding(found) { copy found.id } else { none })
  expect finders == ["a", "b", "a", "b"]
}
