// Works out how a translation uses its values, in all of its branches and terms.
import ./catalog { Catalog, StyleKind, Translation }
import ./number { Number }
import ./render { max_term_depth }
import ./template { Choice, Kind, Part, TermUse }

const max_steps = 10_000

pub data Survey {
  usages: Map<Text, Usage> = Map(),

  // For each choice, the sorted names of its value and those of the choices around it. Only they
  // decide whether one of its branches is reached.
  nests: Set<List<Text>> = Set(),
  is_complete: Bool = true,
}

pub fn Survey.prints(self, name: Str) -> Bool {
  @usages.get(name) is some(usage) and usage.is_printed
}

pub fn Survey.printed(self) -> List<Text> { @usages.keys().filter(name => @prints(name)) }

pub data Usage {
  style_kind: StyleKind? = none,
  is_printed: Bool = false,
  is_cardinal: Bool = false,
  is_ordinal: Bool = false,
  exact: Set<Number> = Set(),  // the numbers that have a branch of their own
  keys: Set<Text> = Set(),     // the branches of its selects
}

pub fn Usage.is_counted(self) -> Bool { @is_cardinal or @is_ordinal }

pub fn Usage.is_number(self) -> Bool { @style_kind is some(:number) or @is_counted() }

// Returns none for text.
pub fn Usage.kind(self) -> StyleKind? {
  if @style_kind is none and @is_counted() { :number } else { @style_kind }
}

pub fn of(catalog: Catalog, translation: Translation) -> Survey {
  var walk = Walk {}
  walk.visit(catalog, translation.parts, [])
  for name, _ in translation.styles {
    kind = catalog.style_kind_of(translation, name)

    // Its style is enough to make a value a date or a list, even if the text has no use for it.
    if walk.found.usages.has(name) or (kind is not :number and walk.spend()) {
      walk.found.usages.get_or_insert(name, Usage {}).style_kind = kind
    }
  }

  walk.found
}

type Walk {
  found: Survey = Survey {},
  open_terms: List<TermUse> = [],
  steps_left: Size = max_steps,
}

fn Walk.visit(edit self, catalog: Catalog, parts: [Part], nest: [Text]) {
  for part in parts {
    if not @spend() { return }
    match part {
      :text(_) => {}
      :value(name) | :count(name) => if not @is_argument(name) {
        @found.usages.get_or_insert(name, Usage {}).is_printed = true
      }
      // allow(may-not-terminate): terms nest at most max_term_depth deep, and each has a limited depth.
      :choice(choice) => @visit_choice(catalog, choice, nest)
      :term(term) => @visit_term(catalog, term, nest)
    }
  }
}

fn Walk.visit_choice(edit self, catalog: Catalog, choice: Choice, outer: [Text]) {
  var nest = copy outer
  is_value = not @is_argument(choice.name)
  if is_value {
    nest.push_unique(choice.name)
    nest.sort()
    @found.nests.add(nest)
  }

  for branch in choice.branches {
    if not @spend() { return }
    if is_value {
      @found.usages.get_or_insert(choice.name, Usage {}).add_branch(choice.kind, branch.key)
    }

    @visit(catalog, branch.parts, nest)
  }
}

fn Usage.add_branch(edit self, kind: Kind, key: Str) {
  match kind {
    :select => _ = @keys.add(key)
    :plural => @is_cardinal = true
    :selectordinal => @is_ordinal = true
  }

  if template.exact_number(key) is some(exact) { @exact.add(exact) }
}

// A term that can't be entered is left for the renderer to complain about.
fn Walk.visit_term(edit self, catalog: Catalog, term: TermUse, nest: [Text]) {
  if @open_terms.size >= max_term_depth or @open_terms.any(open => open.name == term.name) {
    return
  }

  some(:usable(parts)) = catalog.terms.get(term.name) else return
  @open_terms.push(term)
  @visit(catalog, parts, nest)
  _ = @open_terms.pop()
}

fn Walk.is_argument(self, name: Str) -> Bool {
  @open_terms.any(term => term.arguments.any(each => each.name == name))
}

fn Walk.spend(edit self) -> Bool {
  if @steps_left == 0 {
    @found.is_complete = false
    return false
  }

  @steps_left -= 1
  true
}
