// Helpers that the tests share.
import json
import ./catalog { Catalog }
import ./message { Message }

pub fn catalog_of(text: Str) -> Catalog { catalog.read(json.parse(text).root()) }

pub fn message_of(name: Str, values: Str) -> Message {
  message.read(json.parse(json.object().text("name", name).raw("values", values).finish()).root())
}
