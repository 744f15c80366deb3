// Tells an audit which values a sentence prints. It takes the renderer's own choices, and makes no
// text.
part of render

// The values that are printed, and not just chosen by. The translation has to render with them.
pub fn printed_values(catalog: Catalog, translation: Translation, values: Values) -> Set<Text> {
  var draft = Draft {}, names = Set<Text>()
  draft.find_printed(
    Context { catalog, translation, values },
    translation.parts,
    edit names,
  ) catch _ {
    panic("a sentence that renders can make each of its choices")
  }

  names
}

fn Draft.find_printed(edit self, context: Context, parts: [Part], edit names: Set<Text>)
    fails GaveUp | Problem {
  for part in parts {
    match part {
      :text(_) => {}
      :value(name) | :count(name) => if @argument(name) is none { names.add(name) }
      // allow(may-not-terminate): it follows a sentence that the renderer has finished.
      :choice(choice) =>
        @find_printed(context, choice.branches[@choose(context, choice)].parts, edit names)
      :term(term) => {
        some(:usable(inner)) = context.catalog.terms.get(term.name)
          else panic("a sentence that renders has each of its terms")
        @open_terms.push(term)
        @find_printed(context, inner, edit names)
        _ = @open_terms.pop()
      }
    }
  }
}
