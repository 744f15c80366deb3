// Lines of the protocol, for scenes to send and to expect. They're written out here, and not by the
// server's own types.
import json

// `members` are those of a JSON object, and may be written on several lines.
pub fn catalog_line(tag: Str, members: Str) -> Text {
  `{"type":"catalog","locale":"` + tag + `",` + members.replace("\n", " ") + "}"
}

// A catalog that has just the message hi.
pub fn hi_catalog(tag: Str, text: Str) -> Text {
  catalog_line(tag, `"messages":{"hi":` + json.quote(text) + "}")
}

// A batch that falls back to English, and doesn't wait.
pub fn batch_line(tag: Str, messages: Str) -> Text {
  with_messages(render_in(tag, "b").texts("fallback", ["en"]).int("deadline_ms", 0), messages)
}

pub const hi = `{"name":"hi"}`

// A batch that has no fallback, and by default has just the message hi and the usual deadline.
pub fn hi_batch(tag: Str, id: Str = "b", deadline_ms: Int? = none, messages: [Str] = [hi]) -> Text {
  with_messages(render_in(tag, id).int("deadline_ms", deadline_ms), messages.join(","))
}

fn render_in(tag: Str, id: Str) -> json.Writer {
  json.object().text("type", "render").text("id", id).text("locale", tag)
}

// The writer would refuse messages that aren't JSON, and some scenes send those.
fn with_messages(take members: json.Writer, messages: Str) -> Text {
  members.finish().trim_suffix("}") + `,"messages":[` + messages + "]}"
}

// An audit against English, which doesn't wait unless it's given a deadline, or none for the usual.
pub fn audit_line(tag: Str, deadline_ms: Int? = 0) -> Text {
  json.object()
    .text("type", "audit")
    .text("id", "a")
    .text("locale", tag)
    .text("source", "en")
    .int("deadline_ms", deadline_ms)
    .finish()
}

pub fn loaded(tag: Str) -> Text { `{"type":"loaded","locale":"` + tag + `"}` }

pub fn need_catalog(tag: Str) -> Text { `{"type":"need_catalog","locale":"` + tag + `"}` }

// A `message` reply. `late` is a locale that was passed over for missing the deadline.
pub fn sentence(tag: Str, text: Str, id: Str = "b", index: Int = 0, late: Str? = none) -> Text {
  skipped = if late is some(missed) {
    `[{"locale":"` + missed + `","code":"late_catalog","detail":"the catalog didn't come in time"}]`
  } else {
    "[]"
  }

  json.object()
    .text("type", "message")
    .text("id", id)
    .int("index", index)
    .text("locale", tag)
    .text("text", text)
    .raw("skipped", skipped)
    .finish()
}

pub fn done(id: Str = "b") -> Text { `{"type":"done","id":"` + id + `"}` }

// The finding for a message that isn't translated.
pub fn untranslated(tag: Str, name: Str, values: Str) -> Text {
  json.object()
    .text("type", "finding")
    .text("id", "a")
    .text("name", name)
    .raw("values", values)
    .text("locale", tag)
    .text("code", "missing_message")
    .text("detail", "it isn't translated")
    .finish()
}

pub fn audited(messages: Int, findings: Int, missing: [Text] = [], canceled: Bool = false) -> Text {
  json.object()
    .text("type", "audited")
    .text("id", "a")
    .int("messages", messages)
    .int("findings", findings)
    .texts("missing_catalogs", missing)
    .bool("canceled", canceled)
    .finish()
}
