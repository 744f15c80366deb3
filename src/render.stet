// Renders one message from one catalog. Nothing here can reach another catalog, which is why a
// sentence never mixes languages.
part printed_values, wording

import ./catalog { AnyStyle, Catalog, Checked, Translation }
import ./date { Date }
import ./message { Message, Value, ValueKind, Values }
import ./pattern { Pattern }
import ./plural { Rules, form_for }
import ./problem { Code, Problem, wrong_kind, wrong_value }
import ./style { Displayed, Style }
import ./template { Choice, Kind, Part, TermUse, max_name_size }

const max_text_size = 1 << 20
const max_steps = 10_000
pub const max_term_depth = 16
const max_problems = 16

// A message that meets any problem has no text at all.
pub type Rendering = whole(text: Text, gaps: List<Gap>) | broken(List<Problem>)

// A choice took `other` for want of a branch for `key`, or for want of a value if that's none.
pub data Gap { name: Text, kind: Kind, key: Text?, term: Text? }

pub fn Rendering.problems(self) -> List<Problem> {
  if self is :broken(problems) { problems } else { [] }
}

pub fn untranslated() -> Problem {
  Problem { code: :missing_message, detail: "it isn't translated" }
}

pub fn render(catalog: Catalog, message: Message) -> Rendering {
  // It gives just the sentence that wording.stet defines, or if there's one, fails only for its
  // size.
  claim match result {
    :whole(text, _) => can_say(catalog, message) and text.bytes == sentence(catalog, message)
    :broken(problems) =>
      problems.size > 0 and (not can_say(catalog, message) or problems[0].code is :too_large)
  }

  translation = match catalog.messages.get(message.name) {
    some(:usable(found)) => found
    some(:broken(problem)) => return :broken([problem])
    none => return :broken([untranslated()])
  }

  var draft = Draft {}
  draft.add_parts(
    Context { catalog, translation, values: message.values },
    translation.parts,
  ) catch GaveUp {} {}
  if draft.problems.is_empty() { :whole(draft.text, draft.gaps) } else { :broken(draft.problems) }
}

// What stays the same throughout a message.
type Context { catalog: read Catalog, translation: read Translation, values: read Values }

// A draft carries on past a problem, so that one fault doesn't hide the next.
type Draft {
  text: Text = "",
  problems: List<Problem> = [],
  gaps: List<Gap> = [],
  open_terms: List<TermUse> = [],  // the terms that are being added, with the innermost last
  steps_left: Size = max_steps,
}

// The draft has reached a limit, and has noted at least one problem.
type GaveUp {}

// If all is well so far, the draft has gained that text. Otherwise it has a problem.
spec fn Draft.has_added(self, before: Draft, is_well: Bool, added: [u8]) -> Bool {
  if before.problems.is_empty() and is_well {
    @problems.is_empty()
      and @text.bytes == before.text.bytes + added
      and identical(@open_terms, before.open_terms)
  } else {
    not @problems.is_empty()
  }
}

spec fn Draft.has_given_up(self, before: Draft, is_well: Bool) -> Bool {
  not @problems.is_empty()
    and (not (before.problems.is_empty() and is_well) or @problems[0].code is :too_large)
}

fn Draft.add_parts(edit self, context: Context, parts: [Part]) fails GaveUp {
  spec terms = old @open_terms
  spec is_well = every part in parts { is_sound(context, terms, part) }
  claim if fails {
    @has_given_up(old self, is_well)
  } else {
    @has_added(old self, is_well, all_words(context, terms, parts))
  }

  for at, part in parts {
    invariant @has_added(
      old self,
      every each in parts[..at] { is_sound(context, terms, each) },
      all_words(context, terms, parts[..at]),
    )

    // allow(may-not-terminate): terms nest at most max_term_depth deep, and each has a limited depth.
    @add_part(context, part) catch Problem(problem) { @note(problem) }
  }
}

fn Draft.add_part(edit self, context: Context, part: Part) fails GaveUp | Problem {
  spec is_well = is_sound(context, old @open_terms, part)
  claim if succeeds {
    @has_added(old self, is_well, words(context, old @open_terms, part))
  }

  claim if fails GaveUp(_) { @has_given_up(old self, is_well) }
  claim if fails Problem(_) { not is_well }

  @spend(1)
  match part {
    :text(text) => @add_text(text)
    :value(name) => @add_value(context, name)
    :count(name) => @add_text(@displayed(context, name).text(context.catalog.symbols))
    :choice(choice) => @add_parts(context, choice.branches[@choose(context, choice)].parts)
    :term(term) => @add_term(context, term)
  }
}

fn Draft.add_text(edit self, text: Str) {
  if @text.size + text.size > max_text_size { @give_up("it's over {max_text_size} bytes long") }
  @text.add(text)
}

fn Draft.add_term(edit self, context: Context, term: TermUse) fails GaveUp | Problem {
  spec is_well = is_sound(context, old @open_terms, :term(term))
  claim if succeeds {
    @has_added(old self, is_well, words(context, old @open_terms, :term(term)))
  }

  claim if fails GaveUp(_) { @has_given_up(old self, is_well) }
  claim if fails Problem(_) { not is_well }

  if @open_terms.any(open => open.name == term.name) {
    fail_with(:term_cycle, "-{term.name} contains itself")
  }

  if @open_terms.size >= max_term_depth { @give_up("terms are nested over {max_term_depth} deep") }
  entry = context.catalog.terms.get(term.name)
    else fail_with(:missing_term, "there's no term -{term.name}")
  @open_terms.push(term)
  match entry {
    :usable(parts) => @add_parts(context, parts)
    :broken(problem) => @note(problem)
  }

  _ = @open_terms.pop()
}

// Returns the position of the branch to take.
fn Draft.choose(edit self, context: Context, choice: Choice) -> Size {
  claim if succeeds {
    branch_taken(context, @open_terms, choice) == some(Int(result))
      and @has_added(old self, true, [])
  }

  claim if fails GaveUp(_) { @has_given_up(old self, true) }
  claim if fails Problem(_) { branch_taken(context, old @open_terms, choice) is none }

  @spend(choice.branches.size)
  key: Text? = match choice.kind {
    :select => @select_key(context, choice.name)
    :plural => @plural_key(context, choice, context.catalog.plurals)
    :selectordinal => @plural_key(context, choice, context.catalog.ordinals)
  }

  if key is some(wanted) and choice.find(wanted) is some(position) { return position }
  position = choice.find("other")
    else fail_with(:missing_branch, "{choice.name} has no branch for {key else "other"}")
  @gaps.push(Gap { name: choice.name, kind: choice.kind, key, term: @open_terms.last()?.name })
  position
}

fn Draft.select_key(self, context: Context, name: Str) -> Text? {
  // An app often doesn't know a gender, so a select can do without its value.
  sent = try @value(context, name)
  match sent {
    :text(text) => text.first_bytes(max_name_size + 4)  // What's left is still longer than any key.
    else => fail wrong_value(name, sent.kind(), "a select needs text")
  }
}

fn Draft.plural_key(edit self, context: Context, choice: Choice, checked: Checked<Rules>) -> Text {
  // No rules would help with these, so they come before any fault in the rules.
  match @value(context, choice.name) {
    some(:date(_)) => fail wrong_value(choice.name, :date, "can't be counted")
    some(:list(_)) if choice.kind is :selectordinal =>
      fail wrong_value(choice.name, :list, "a selectordinal needs a number")
    else => {}
  }

  rules = checked.value()
  displayed = @displayed(context, choice.name)
  if displayed.exactly() is some(number) {
    exact = template.exact_key(number)
    if choice.find(exact) is not none { return exact }
  }

  @spend(rules.cost())
  rules.form_of(displayed).name
}

fn Draft.add_value(edit self, context: Context, name: Str) fails GaveUp | Problem {
  spec text = printed(context, old @open_terms, name)
  claim if succeeds { text is some(added) and @has_added(old self, true, added) }
  claim if fails GaveUp(_) { @has_given_up(old self, true) }
  claim if fails Problem(_) { text is none }

  match @value(context, name) {
    some(:text(sent)) => {
      // A style is for the message's value, and not for an argument that hides it.
      if not context.translation.styles.has(name) or @argument(name) is not none {
        return @add_text(sent)
      }

      fail context.catalog.misfit(context.translation, name, :text)
    }
    some(:date(sent)) => match context.required_style(name, :date) {
      :date(shape) => @add_date(context, name, sent, shape)
      else => fail context.catalog.misfit(context.translation, name, :date)
    }
    some(:list(items)) => match context.required_style(name, :list) {
      :list(joiners) => @add_text(joiners.join(items))
      else => fail context.catalog.misfit(context.translation, name, :list)
    }
    some(:number(_)) | none => @add_text(@displayed(context, name).text(context.catalog.symbols))
  }
}

// It's added a piece at a time, since names have no limit but the sentence's.
fn Draft.add_date(edit self, context: Context, name: Str, sent: Date, shape: Pattern)
    fails GaveUp | Problem {
  spec is_well = every piece in shape.pieces { piece.can_show(sent) }
  claim if succeeds {
    is_well
      and @has_added(
        old self,
        true,
        shape.spelling(sent, context.catalog.symbols, shape.pieces.size),
      )
  }

  claim if fails GaveUp(_) { @has_given_up(old self, true) }
  claim if fails Problem(_) { not is_well }

  for piece in shape.pieces {
    @add_text(
      piece.shown(sent, context.catalog.symbols)
        else fail_with(:wrong_value, "{name} has no time, and its style shows one")
    )
  }
}

fn Context.required_style(self, name: Str, kind: ValueKind) -> read AnyStyle {
  @catalog.style_of(@translation, name)
    else fail_with(:bad_style, "{name} is {kind.noun}, and needs a style")
}

fn Draft.displayed(self, context: Context, name: Str) -> Displayed {
  claim if counted(context, @open_terms, name) is some(number) {
    succeeds and result == number
  } else {
    fails
  }

  match @value(context, name) {
    some(:number(number)) =>
      context.catalog.number_style_of(context.translation, name).display(number)
    some(:list(items)) => style.display_length(items.size)
    some(other) => fail wrong_kind(name, other.kind(), :number)
    none => fail_with(:missing_value, "there's no value for {name}")
  }
}

// A term's argument hides the message's value of the same name.
fn Draft.value(self, context: Context, name: Str) -> read Value? {
  @argument(name) else context.values.get(name)
}

fn Draft.argument(self, name: Str) -> read Value? {
  claim result == argument_in(@open_terms, name)

  for term in reverse @open_terms {
    if term.arguments.first_where(each => each.name == name) is some(found) { return found.value }
  }

  none
}

fn Draft.note(edit self, problem: Problem) {
  place = if @open_terms.last() is some(term) { "in -{term.name}, " } else { "" }
  @problems.push_unique(Problem { ..problem, detail: place + problem.detail })
  if @problems.size >= max_problems { fail GaveUp {} }
}

fn Draft.spend(edit self, steps: Size) {
  if steps > @steps_left { @give_up("it takes over {max_steps} steps") }
  @steps_left -= steps
}

fn Draft.give_up(edit self, detail: Str) -> never {
  @problems.push(Problem { code: :too_large, detail })
  fail GaveUp {}
}

fn fail_with(code: Code, detail: Str) -> never { fail Problem { code, detail } }
