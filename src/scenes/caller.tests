// What a caller does in a scene. Unless another is named, it uses the connection "app".
import json
import server/scenarios { write_bytes }
import ./lines { audit_line, batch_line, catalog_line }
import ../model

// Sends lines on the named connection, which stays open, and returns the lines that come back.
pub fn send(connection: Str, lines: [Str]) -> List<Text> {
  text = lines.map(line => line + "\n").join("")
  write_bytes(connection, text, 100ms).bytes().utf8_lossy().lines().map(line => copy line)
}

// Sends a line, and returns the replies as the model words them.
pub fn answers(line: [u8]) -> List<Text> {
  replies = write_bytes("app", concat([line, "\n"]), 100ms).bytes().utf8() else panic("not UTF-8")
  replies.lines().map(reply => model.summary(json.parse(reply).root()))
}

pub fn load(tag: Str, members: Str) {
  expect answers(catalog_line(tag, members)) == ["loaded {tag}"]
}

// Loads a catalog with these members and messages.
pub fn load_with(tag: Str, wording: Str, messages: [Text]) {
  load(tag, wording + `,"messages":{` + messages.join(",") + "}")
}

// One of a catalog's messages. `styles` has the members of an object.
pub fn styled(name: Str, text: Str, styles: Str) -> Text {
  json.quote(name) + ":" + json.object().text("text", text).raw("styles", "\{{styles}}").finish()
}

// Loads en, with the message m, which prints its value x in this style.
pub fn load_style(style: Str) {
  load_with("en", `"styles":{"s":` + style + "}", [styled("m", `{x}`, `"x":"s"`)])
}

// Renders the message once for each of the values, which it knows as `value_name`.
pub fn said(tag: Str, name: Str, value_name: Str, values: [Str]) -> List<Text> {
  messages = values.map(value => {
    json.object().text("name", name).object("values", json.object().raw(value_name, value)).finish()
  })

  var replies = answers(batch_line(tag, messages.join(",")))
  expect replies.pop() == "b/done"
  replies.map(reply => copy (reply.cut(' ').1 else ""))
}

// Sends a line that has to be refused, and returns the reason.
pub fn refusal_of(line: [u8]) -> Text {
  reply = json.parse(write_bytes("app", concat([line, "\n"]), 100ms).bytes())
  expect reply.at("type").text() == "refused"
  reply.at("reason").text()
}

// Audits a locale against English, and returns its findings, each as "de pay code {values}: detail"
// and then any text in quotes.
pub fn findings_in(tag: Str) -> List<Text> {
  var replies = send("app", [audit_line(tag)])
  end = json.parse(replies.pop() else panic("there was no reply"))
  expect end.at("type").text() == "audited" and end.at("findings").int() == replies.size
  replies.map(line => {
    reply = json.parse(line)
    fault = ["locale", "name", "code"].map(name => reply.at(name).text()).join(" ")
    text = if reply.at("text").has_value() { " " + reply.at("text").json() } else { "" }
    "{fault} {reply.at("values").json()}: {reply.at("detail").text()}{text}"
  })
}
