fn complaint(text: Str) -> Text {
  _ = parse(text) catch e { return "{e.offset}: {e.reason}" }
  "none"
}

test complaint {
  ""                          => "none"
  `{ a , select , b {} }`     => "none"
  `{-a, b: c, d: e}`          => "none"
  `{-a, b}`                   => "6: expected :"
  `{-a, b: c, b: d}`          => "12: b is given twice"
  `{a, plural, onw {}}`       => "15: onw isn't a plural form"
  `{a, plural, =x {}}`        => "14: expected a number"
  `{a, plural, =1 {} =01 {}}` => "21: there are two branches for =1"
  `{a, number}`               => "10: expected plural, select or selectordinal"
  `a}`                        => "1: this } closes nothing"
  `{a`                        => "2: expected }"
  `{}`                        => "1: expected a name"
  `{a, select,}`              => "11: expected a name"
  `{a, select, b {x}`         => "17: expected }"
  `{a, select, b {} b {}}`    => "18: there are two branches for b"
  `\n`                        => `1: a backslash must be followed by {, }, # or \`
}

test "deep nesting is an error, and doesn't overflow the stack" {
  nested = `{a, select, b {`
  expect parse(nested.repeat(32) + "}}".repeat(32)) succeeds
  expect complaint(nested.repeat(10_000)) == "495: choices are nested over 32 deep"
}

test "names and arguments are limited" {
  expect complaint("\{{"a".repeat(129)}}") == "130: a name is over 128 bytes"
  arguments = List.filled_by(9, i => ",a{i}:b").join("")
  expect complaint("\{-t{arguments}}") == "44: a term has over 8 arguments"
}

test "any text can be escaped" (text: Text) {
  escaped = text.replace(`\`, `\\`).replace(`{`, `\{`).replace(`}`, `\}`).replace("#", `\#`)
  expected: List<Part> = if text.is_empty() { [] } else { [:text(text)] }
  expect parse(escaped) == expected
}

type Name = a | b | c
type Node = value(Name) | hash | term(Name, Name?) | choice(Name, Kind, List<Node>, List<Node>)

// Returns a template, and the parts that it should be read as. Some text comes before each node.
fn written(nodes: [Node], counted: Name?, space: Str) -> (Text, List<Part>) {
  var text = "", parts = List<Part>()
  for node in nodes {
    (source, part): (Text, Part) = match node {
      :value(name) => ("\{_{name}_}", :value(name.name))
      :hash => ("#", if counted is some(name) { :count(name.name) } else { :text("#") })
      :term(name, none) => ("\{_-{name}_}", :term(TermUse { name: name.name, arguments: [] }))
      :term(name, some(key)) => (
        "\{-{name}_,_{key}_:_x_}",
        :term(TermUse {
          name: name.name,
          arguments: [Argument { name: key.name, value: :text("x") }],
        }),
      )
      :choice(name, kind, first, second) => {
        inner = if kind is :select { counted } else { some(name) }
        (one, one_parts) = written(first, inner, space)
        (other, other_parts) = written(second, inner, space)
        branches = [
          Branch { key: "one", parts: one_parts },
          Branch { key: "other", parts: other_parts },
        ]
        (
          "\{_{name}_,_{kind}_,_one_\{{one}}_other_\{{other}}_}",
          :choice(Choice { name: name.name, kind, branches }),
        )
      }
    }

    text.add(" l'été " + source.replace("_", space))
    parts.extend([:text(" l'été "), part])
  }

  (text, parts)
}

test "a template is read as it was written, however it's spaced" (nodes: List<Node>) {
  (text, parts) = written(nodes, none, each("", " ", "\n\t"))
  expect parse(text) == parts
}
