// What a caller wants said: a message's name, and the values to put in it.
import json

pub data Message { name: Text, values: Values = Map() }
pub type Values = Map<Text, Value>
pub type Value = text(Text)

// Reads the name and the values of one of a batch's messages. A null counts as no value.
pub fn read(node: json.Node) -> Message fails json.Error {
  var message = Message { name: node.at("name").text() }
  if not node.at("values").has_value() { return message }
  for member in node.at("values").entries() {
    if member.value.has_value() { message.values[member.name] = read_value(member.value) }
  }

  message
}

fn read_value(node: json.Node) -> Value {
  match node.value() {
    :text(text) => :text(text)
    :bool(is_true) => :text("{is_true}")
    else => fail node.error("must be a string, a boolean or null")
  }
}
