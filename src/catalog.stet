// One locale's translations. A fault in one is kept with it, and doesn't spoil the others.
import json
import ./problem { Problem }
import ./template { Part }

pub data Catalog {
  messages: Map<Text, Checked<Translation>>,
  terms: Map<Text, Checked<List<Part>>>,
}

pub type Checked<T> = usable(T) | broken(Problem)
pub data Translation { parts: List<Part> }

// Reads the members of a `catalog` request.
pub fn read(request: json.Node) -> Catalog fails json.Error {
  Catalog {
    messages: read_each(request.at("messages"), read_translation),
    terms: read_each(request.at("terms"), read_parts),
  }
}

// Reads the members of an object that may be left out.
fn read_each<T: Owned>(
  node: json.Node,
  read_one: fn(json.Node) -> T fails Problem,
) -> Map<Text, Checked<T>> {
  var entries = Map<Text, Checked<T>>()
  if not node.has_value() { return entries }
  for member in node.entries() {
    entries[member.name] = :usable(read_one(member.value)) catch problem { :broken(problem) }
  }

  entries
}

fn read_translation(node: json.Node) -> Translation fails Problem {
  Translation { parts: read_parts(node) }
}

fn read_parts(node: json.Node) -> List<Part> fails Problem {
  text = node.as_text() else fail Problem { code: :bad_syntax, detail: "its text isn't a string" }
  template.parse(text) catch e {
    fail Problem { code: :bad_syntax, detail: "at byte {e.offset}, {e.reason}" }
  }
}
