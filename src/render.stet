// Renders one message from one catalog. Nothing here can reach another catalog, which is why a
// sentence never mixes languages.
import ./catalog { Catalog }
import ./message { Message, Value, Values }
import ./problem { Code, Problem }
import ./template { Choice, Part, max_name_size }

const max_text_size = 1 << 20
const max_steps = 10_000
const max_problems = 16

// A message that meets any problem has no text at all.
pub type Rendering = whole(Text) | broken(List<Problem>)

pub fn render(catalog: Catalog, message: Message) -> Rendering {
  translation = match catalog.messages.get(message.name) {
    some(:usable(found)) => found
    some(:broken(problem)) => return :broken([problem])
    none => return :broken([Problem { code: :missing_message, detail: "it isn't translated" }])
  }

  var draft = Draft {}
  draft.add_parts(Context { values: message.values }, translation.parts) catch GaveUp {} {}
  if draft.problems.is_empty() { :whole(draft.text) } else { :broken(draft.problems) }
}

// What stays the same throughout a message.
type Context { values: read Values }

// A draft carries on past a problem, so that one fault doesn't hide the next.
type Draft { text: Text = "", problems: List<Problem> = [], steps_left: Size = max_steps }

// The draft has reached a limit, and has noted at least one problem.
type GaveUp {}

fn Draft.add_parts(edit self, context: Context, parts: [Part]) fails GaveUp {
  for part in parts {
    @spend(1)
    match part {
      :text(text) => @add_text(text)
      :value(name) => @add_value(context, name)
      :choice(choice) => @add_choice(context, choice)
    }
  }
}

fn Draft.add_text(edit self, text: Str) {
  if @text.size + text.size > max_text_size { @give_up("it's over {max_text_size} bytes long") }
  @text.add(text)
}

fn Draft.add_value(edit self, context: Context, name: Str) {
  match context.values.get(name) {
    some(:text(text)) => @add_text(text)
    none => @note(:missing_value, "there's no value for {name}")
  }
}

fn Draft.add_choice(edit self, context: Context, choice: Choice) fails GaveUp {
  @spend(choice.branches.size)

  // An app often doesn't know a gender, so a select needs no value.
  key = match context.values.get(choice.name) {
    some(:text(text)) => text[..]
    none => "other"
  }

  branch = choice.branches.first_where(each => each.key == key)
    else choice.branches.first_where(each => each.key == "other")
    else return @note(
      :missing_branch,
      "{choice.name} has no branch for {key.first_bytes(max_name_size)}",
    )
  @add_parts(context, branch.parts)
}

fn Draft.note(edit self, code: Code, detail: Str) {
  @problems.push_unique(Problem { code, detail })
  if @problems.size >= max_problems { fail GaveUp {} }
}

fn Draft.spend(edit self, steps: Size) {
  if steps > @steps_left { @give_up("it takes over {max_steps} steps") }
  @steps_left -= steps
}

fn Draft.give_up(edit self, detail: Str) -> never {
  @problems.push(Problem { code: :too_large, detail })
  fail GaveUp {}
}
