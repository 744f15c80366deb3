// One locale's translations. A fault in one is kept with it, and doesn't spoil the others.
import json
import ./problem { Problem }
import ./template { Part }

pub data Catalog { messages: Map<Text, Entry> }
pub type Entry = usable(Translation) | broken(Problem)
pub data Translation { parts: List<Part> }

// Reads the members of a `catalog` request.
pub fn read(request: json.Node) -> Catalog fails json.Error {
  var messages = Map<Text, Entry>()
  for member in request.at("messages").entries() {
    messages[member.name] = :usable(read_translation(member.value)) catch problem {
      :broken(problem)
    }
  }

  Catalog { messages }
}

fn read_translation(node: json.Node) -> Translation fails Problem {
  Translation { parts: read_parts(node) }
}

fn read_parts(node: json.Node) -> List<Part> fails Problem {
  text = node.as_text() else fail Problem { code: :bad_syntax, detail: "its text isn't a string" }
  template.parse(text) catch e {
    fail Problem { code: :bad_syntax, detail: "at byte {e.offset}, {e.reason}" }
  }
}
