// Renders one message from one catalog. Nothing here can reach another catalog, which is why a
// sentence never mixes languages.
import ./catalog { Catalog }
import ./message { Message, Value, Values }
import ./problem { Code, Problem }
import ./template { Choice, Part, TermUse, max_name_size }

const max_text_size = 1 << 20
const max_steps = 10_000
pub const max_term_depth = 16
const max_problems = 16

// A message that meets any problem has no text at all.
pub type Rendering = whole(Text) | broken(List<Problem>)

pub fn render(catalog: Catalog, message: Message) -> Rendering {
  translation = match catalog.messages.get(message.name) {
    some(:usable(found)) => found
    some(:broken(problem)) => return :broken([problem])
    none => return :broken([Problem { code: :missing_message, detail: "it isn't translated" }])
  }

  var draft = Draft {}
  draft.add_parts(Context { catalog, values: message.values }, translation.parts) catch GaveUp {} {}
  if draft.problems.is_empty() { :whole(draft.text) } else { :broken(draft.problems) }
}

// What stays the same throughout a message.
type Context { catalog: read Catalog, values: read Values }

// A draft carries on past a problem, so that one fault doesn't hide the next.
type Draft {
  text: Text = "",
  problems: List<Problem> = [],
  open_terms: List<TermUse> = [],  // the terms that are being added, with the innermost last
  steps_left: Size = max_steps,
}

// The draft has reached a limit, and has noted at least one problem.
type GaveUp {}

fn Draft.add_parts(edit self, context: Context, parts: [Part]) fails GaveUp {
  for part in parts {
    @spend(1)
    match part {
      :text(text) => @add_text(text)
      :value(name) => @add_value(context, name)
      :choice(choice) => @add_choice(context, choice)
      :term(term) => @add_term(context, term)
    }
  }
}

fn Draft.add_text(edit self, text: Str) {
  if @text.size + text.size > max_text_size { @give_up("it's over {max_text_size} bytes long") }
  @text.add(text)
}

fn Draft.add_value(edit self, context: Context, name: Str) {
  match @value(context, name) {
    some(:text(text)) => @add_text(text)
    none => @note(:missing_value, "there's no value for {name}")
  }
}

fn Draft.add_choice(edit self, context: Context, choice: Choice) fails GaveUp {
  @spend(choice.branches.size)

  // An app often doesn't know a gender, so a select needs no value.
  key = match @value(context, choice.name) {
    some(:text(text)) => text[..]
    none => "other"
  }

  branch = choice.branches.first_where(each => each.key == key)
    else choice.branches.first_where(each => each.key == "other")
    else return @note(
      :missing_branch,
      "{choice.name} has no branch for {key.first_bytes(max_name_size)}",
    )
  @add_parts(context, branch.parts)
}

fn Draft.add_term(edit self, context: Context, term: TermUse) fails GaveUp {
  if @open_terms.any(open => open.name == term.name) {
    return @note(:term_cycle, "-{term.name} contains itself")
  }

  if @open_terms.size >= max_term_depth { @give_up("terms are nested over {max_term_depth} deep") }
  entry = context.catalog.terms.get(term.name)
    else return @note(:missing_term, "there's no term -{term.name}")
  @open_terms.push(term)
  match entry {
    :usable(parts) => @add_parts(context, parts)
    :broken(problem) => @note(problem.code, problem.detail)
  }

  _ = @open_terms.pop()
}

// A term's argument hides the message's value of the same name.
fn Draft.value(self, context: Context, name: Str) -> Value? {
  for term in reverse @open_terms {
    if term.arguments.first_where(each => each.name == name) is some(found) {
      return :text(found.text)
    }
  }

  copy (try context.values.get(name))
}

fn Draft.note(edit self, code: Code, detail: Str) {
  place = if @open_terms.last() is some(term) { "in -{term.name}, " } else { "" }
  @problems.push_unique(Problem { code, detail: place + detail })
  if @problems.size >= max_problems { fail GaveUp {} }
}

fn Draft.spend(edit self, steps: Size) {
  if steps > @steps_left { @give_up("it takes over {max_steps} steps") }
  @steps_left -= steps
}

fn Draft.give_up(edit self, detail: Str) -> never {
  @problems.push(Problem { code: :too_large, detail })
  fail GaveUp {}
}
