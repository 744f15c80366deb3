// One locale's translations.
import json

pub data Catalog { messages: Map<Text, Text> }

// Reads the members of a `catalog` request.
pub fn read(request: json.Node) -> Catalog fails json.Error {
  var messages = Map<Text, Text>()
  for member in request.at("messages").entries() { messages[member.name] = member.value.text() }
  Catalog { messages }
}
