import json

fn Session.settle(edit self, now: MonotonicTime) -> List<Text> {
  @pass_time(now)
  while @work(now) {}
  @take_replies().filter_map(each => match each {
    :message(said) => "{said.id}/{said.index} {said.text}"
    :failed(failure) => "{failure.id}/{failure.index} failed"
    :done(done) => "{done.id} done"
    :refused(refusal) => "refused: {refusal.reason}"
    else => none
  })
}

fn Session.send(edit self, take line: json.Writer, now: MonotonicTime) -> List<Text> {
  @receive(line.finish(), now)
  @settle(now)
}

fn request_of(kind: Str, tag: Str) -> json.Writer {
  json.object().text("type", kind).text("locale", tag)
}

fn batch_of(id: Str, tag: Str, seconds: Int, messages: [Text]) -> json.Writer {
  request_of("render", tag)
    .text("id", id)
    .int("deadline_ms", seconds * 1000)
    .raw_list("messages", messages)
}

// A small world, with one message, in which every batch falls back to English.
table Place | tag: Str {
  canada    | "fr-CA"
  france    | "fr"
  england   | "en"
}

type Stock = good | broken | lacking | no_catalog
type Seconds = Int where 0 <= it <= 2
type Places = List<Place> where it.size <= 3
type Action = render(Places, Seconds) | supply(Place, Stock) | tick

data ModelBatch { id: Text, deadline: Int, unanswered: List<(Int, Place)> }
data Model { stock: Map<Text, Stock> = Map(), batches: List<ModelBatch> = [], time: Int = 0 }

// Returns none if the message has to wait.
fn Model.answer(self, place: Place, deadline: Int) -> Text? {
  for each in Place.all[Int(place)..] {
    if @stock.get(each.tag) == some(:good) { return "in {each.tag}" }
    if not @stock.has(each.tag) and @time < deadline { return none }
  }

  "failed"
}

fn Model.settle(edit self) -> List<Text> {
  var replies = List<Text>(), unfinished = List<ModelBatch>()
  for each in @batches {
    var unanswered = List<(Int, Place)>()
    for (index, place) in each.unanswered {
      match @answer(place, each.deadline) {
        some(text) => replies.push("{each.id}/{index} {text}")
        none => unanswered.push((index, place))
      }
    }

    if unanswered.is_empty() {
      replies.push("{each.id} done")
    } else {
      unfinished.push(ModelBatch { ..each, unanswered })
    }
  }

  @batches = unfinished
  replies
}

fn supply_of(place: Place, stock: Stock) -> json.Writer {
  messages = match stock {
    :good => json.object().text("m", "in {place.tag}")
    :broken => json.object().text("m", `{-missing}`)
    :lacking => json.object()
    :no_catalog => return request_of("no_catalog", place.tag)
  }

  request_of("catalog", place.tag).object("messages", messages)
}

test "each message is answered once, as soon as a plain model can answer it" (
  actions: List<Action>,
) {
  var session = Session(), model = Model {}
  start = Clock.monotonic()
  for number, action in actions + [:tick, :tick] {
    if action is :tick { model.time += 1 }
    now = start + 1s * model.time
    replies = match action {
      :render(places, seconds) => {
        unanswered = List.filled_by(places.size, i => (Int(i), places[i]))
        model.batches.push(ModelBatch {
          id: "{number}",
          deadline: model.time + seconds,
          unanswered,
        })

        messages =
          places.map(place => json.object().text("name", "m").text("locale", place.tag).finish())
        session.send(batch_of("{number}", "de", seconds, messages).texts("fallback", ["en"]), now)
      }
      :supply(place, stock) => {
        model.stock[place.tag] = stock
        session.send(supply_of(place, stock), now)
      }
      :tick => session.settle(now)
    }

    expect replies.sorted() == model.settle().sorted()
  }

  expect session.is_idle()
}

fn padded_catalog(tag: Str, size: Size) -> json.Writer {
  request_of("catalog", tag)
    .object("messages", json.object().text("m", tag).text("x", "x".repeat(size)))
}

const one_message: List<Text> = [`{"name":"m"}`]

test "a catalog that doesn't fit is refused, and room can be made for it" {
  var session = Session(Quotas { shelf_bytes: 10_000 })
  now = Clock.monotonic()
  expect session.send(padded_catalog("fr", 6000), now).is_empty()
  expect session.send(padded_catalog("fr", 7000), now).is_empty()

  refusal = "refused: this connection's catalogs would be over 10000 bytes"
  expect session.send(padded_catalog("de", 6000), now) == [refusal]
  expect session.send(padded_catalog("fr", 10_000), now) == [refusal]
  expect session.send(batch_of("b", "fr", 1, one_message), now) == ["b/0 fr", "b done"]

  expect session.send(request_of("no_catalog", "fr"), now).is_empty()
  expect session.send(padded_catalog("de", 6000), now).is_empty()
}

test "a batch that has no room to wait is answered at once" {
  var session = Session(each(Quotas { waiting_jobs: 1 }, Quotas { waiting_bytes: 100 }))
  now = Clock.monotonic()
  _ = session.send(padded_catalog("fr", 0), now)
  expect session.send(batch_of("a", "fr-CA", 1, one_message), now).is_empty()
  expect session.send(batch_of("b", "fr-CA", 1, one_message), now) == ["b/0 fr", "b done"]
  expect session.settle(now + 1s) == ["a/0 fr", "a done"]
  expect session.send(batch_of("c", "fr-CA", 1, one_message), now + 1s).is_empty()
}

test "audits take turns, and only so many run at once" {
  var session = Session(Quotas { audits: 2 })
  now = Clock.monotonic()
  _ = session.send(request_of("catalog", "en").raw("messages", `{"x":"{","y":"{"}`), now)
  replies = ["a", "a", "b", "c"].flat_map(
    id => session.send(request_of("audit", "en").text("source", "en").text("id", id), now)
  )
  expect replies == [
    "refused: an unfinished request has this id",
    "refused: this connection already has 2 audits",
  ]

  while session.has_background_work() { session.work_in_background() }
  finders = session.take_replies()
    .filter_map(each => if each is :finding(found) { copy found.id } else { none })
  expect finders == ["a", "b", "a", "b"]
}
