// A plain model of batches, callbacks and deadlines, written from README.md. It looks at every
// message again after each event, and shares no code with the server.
import json

// A small world with one message. `tries` lists a locale and its broader ones.
table Place   | tag: Str     | tries: Str {
  taiwan      | "zh-Hant-TW" | "zh-Hant-TW zh-Hant zh"
  traditional | "zh-Hant"    | "zh-Hant zh"
  chinese     | "zh"         | "zh"
  finland     | "fi-FI"      | "fi-FI fi"
  finnish     | "fi"         | "fi"
  filipino    | "fil"        | "fil"
}

// A needy catalog can only say the message if it has a value. A faulty one is refused.
type Stock = good | needy | broken | lacking | blank | no_catalog | faulty
type Item = usual(has_value: Bool) | elsewhere(Place) | malformed

// These are odd, so that none ends at the very moment of an action in a scene.
table Patience | seconds: Int {
  brief        | 1
  usual        | 3
  long         | 11
  zero         | 0
}

type Items = List<Item> where it.size <= 3
type Fallbacks = List<Place> where it.size <= 2
data Order { place: Place, fallback: Fallbacks, items: Items, patience: Patience }
pub type Action = render(Order) | supply(Place, Stock) | wait

data Batch { id: Text, deadline: Int, unanswered: List<Unanswered> }
data Unanswered { index: Int, chain: List<Text>, has_value: Bool }

pub type Model {
  stock: Map<Text, Stock> = Map(),
  asked_at: Map<Text, Int> = Map(),
  batches: List<Batch> = [],
  batch_count: Int = 0,
  replies: List<Text> = [],
  pub readonly time: Int = 0,
}

pub fn Model.new() -> Model { Model {} }

// Returns the line to send for an action, and takes it in the model.
pub fn Model.act(edit self, action: Action) -> Text {
  match action {
    :render(order) => @render(order).finish() + "\n"
    :supply(place, stock) => @supply(place.tag, stock).finish() + "\n"
    :wait => ""
  }
}

pub fn Model.pass(edit self, seconds: Int) { @time += seconds }

// After the end of input, nothing waits.
pub fn Model.end_input(edit self) {
  for edit batch in @batches { batch.deadline = @time }
}

fn Model.render(edit self, order: Order) -> json.Writer {
  @batch_count += 1
  id = "b{@batch_count}"
  var batch = Batch { id, deadline: @time + order.patience.seconds, unanswered: [] }
  for index, item in order.items {
    if item is :malformed {
      @replies.push("{id}/{index} unreadable")
      continue
    }

    own = if item is :elsewhere(place) { place } else { order.place }
    var chain = List<Text>()
    for place in [own] + order.fallback {
      for tag in place.tries.words() { chain.push_unique(tag) }
    }

    message = Unanswered { index, chain, has_value: item is :usual(true) }
    @ask_if_held_up(message)
    batch.unanswered.push(message)
  }

  @batches.push(batch)
  json.object()
    .text("type", "render")
    .text("id", id)
    .text("locale", order.place.tag)
    .texts("fallback", order.fallback.map(place => copy place.tag))
    .int("deadline_ms", order.patience.seconds * 1000)
    .raw_list("messages", order.items.map(item => match item {
      :usual(false) => `{"name":"m"}`
      :usual(true) => `{"name":"m","values":{"who":"Ann"}}`
      :elsewhere(place) => json.object().text("name", "m").text("locale", place.tag).finish()
      :malformed => `{"name":7}`
    }))
}

fn Model.supply(edit self, tag: Str, stock: Stock) -> json.Writer {
  written = tag.upper_ascii().replace("-", "_")  // The spelling mustn't matter.
  if stock is :faulty {
    @replies.push("refused {written}")
  } else {
    @stock[tag] = stock
    if stock is not :no_catalog { @replies.push("loaded {tag}") }
    for message in @batches.flat_map(batch => batch.unanswered) {
      if message.chain.has(tag) { @ask_if_held_up(message) }
    }
  }

  line = json.object()
    .text("type", if stock is :no_catalog { "no_catalog" } else { "catalog" })
    .text("locale", written)
  match stock {
    :good => line.object("messages", json.object().text("m", "in {tag}"))
    :needy => line.object("messages", json.object().text("m", "\{who} in {tag}"))
    :broken => line.raw("messages", `{"m":"half {-missing}"}`)
    :blank => line.raw("messages", `{"m":""}`)
    :lacking | :no_catalog => line
    :faulty => line.raw("messages", `{"m":"never said"}`).raw("numbers", `{"decimal":""}`)
  }
}

fn Model.ask_if_held_up(edit self, message: Unanswered) {
  if @answer(message, is_late: false) is not none { return }
  for tag in message.chain {
    if @stock.has(tag) or (@asked_at.get(tag) is some(then) and @time < then + 5) { continue }
    @asked_at[tag] = @time
    @replies.push("need_catalog {tag}")
  }
}

// Returns none if the message has to wait.
fn Model.answer(self, message: Unanswered, is_late: Bool) -> Text? {
  var skipped = ""
  for tag in message.chain {
    code = match @stock.get(tag) {
      some(:good) => return "{skipped}{tag}: in {tag}"
      some(:needy) if message.has_value => return "{skipped}{tag}: Ann in {tag}"
      some(:needy) => "missing_value"
      some(:broken) => "missing_term"
      some(:lacking | :blank) => "missing_message"
      some(:no_catalog) => "no_catalog"
      none | some(:faulty) => if is_late { "late_catalog" } else { return none }
    }

    skipped.add("{tag} {code}, ")
  }

  "{skipped}failed"
}

// Expects the server to have sent just what's due by now, with each `done` after its answers.
pub fn Model.check(edit self, lines: Str) {
  var due = replace(edit @replies, []), unfinished = List<Batch>()
  for batch in @batches {
    var unanswered = List<Unanswered>()
    for message in batch.unanswered {
      match @answer(message, is_late: @time >= batch.deadline) {
        some(text) => due.push("{batch.id}/{message.index} {text}")
        none => unanswered.push(message)
      }
    }

    if unanswered.is_empty() {
      due.push("{batch.id}/done")
    } else {
      unfinished.push(Batch { ..batch, unanswered })
    }
  }

  @batches = unfinished
  sent = lines.lines().map(line => summary(json.parse(line).root()))
  expect sent.sorted() == due.sorted()
  for at, each in sent {
    if each.strip_suffix("done") is some(id) {
      expect not sent[at + 1..].any(later => later.starts_with(id))
    }
  }
}

pub fn summary(reply: json.Node) -> Text {
  kind = reply.at("type").text()
  if kind is "need_catalog" | "loaded" | "refused" { return "{kind} {reply.at("locale").text()}" }

  id = reply.at("id").text()
  if kind == "done" { return "{id}/done" }
  name = "{id}/{reply.at("index").int()}"
  if kind == "unreadable" { return "{name} unreadable" }
  skipped = reply.at("skipped")
    .list(0, 100, each => "{each.at("locale").text()} {each.at("code").text()}, ")
    .join("")
  if kind == "failed" { return "{name} {skipped}failed" }
  "{name} {skipped}{reply.at("locale").text()}: {reply.at("text").text()}"
}
