// What a sentence has to say. The renderer is proved to agree with this, and none of it runs.
part of render

// Whether the catalog has a translation, and the values reach no fault in it.
pub spec fn can_say(catalog: Catalog, message: Message) -> Bool {
  catalog.messages.get(message.name) is some(:usable(translation))
    and every part in translation.parts {
      is_sound(Context { catalog, translation, values: message.values }, [], part)
    }
}

pub spec fn sentence(catalog: Catalog, message: Message) -> [u8] {
  some(:usable(translation)) = catalog.messages.get(message.name) else return []
  all_words(Context { catalog, translation, values: message.values }, [], translation.parts)
}

// `terms` are those that the parts are inside, with the innermost last.
spec fn all_words(context: Context, terms: [TermUse], parts: [Part]) -> [u8] {
  decreases (max(max_term_depth - terms.size, 0), parts.sum(part => weight(part)), 1)

  last = parts.last() else return []
  all_words(context, terms, parts[..parts.size - 1]) + words(context, terms, last)
}

spec fn words(context: Context, terms: [TermUse], part: Part) -> [u8] {
  decreases (max(max_term_depth - terms.size, 0), weight(part), 0)

  match part {
    :text(text) => text.bytes
    :value(name) => printed(context, terms, name) else []
    :count(name) => {
      count = counted(context, terms, name) else return []
      count.spelling(context.catalog.symbols)
    }
    :choice(choice) => {
      at = branch_taken(context, terms, choice) else return []
      all_words(context, terms, choice.branches[at].parts)
    }
    :term(term) => {
      some(:usable(parts)) = context.catalog.terms.get(term.name) else return []
      if terms.size >= max_term_depth { return [] }
      all_words(context, terms + [term], parts)
    }
  }
}

spec fn is_sound(context: Context, terms: [TermUse], part: Part) -> Bool {
  decreases (max(max_term_depth - terms.size, 0), weight(part))

  match part {
    :text(_) => true
    :value(name) => printed(context, terms, name) is not none
    :count(name) => counted(context, terms, name) is not none
    :choice(choice) => branch_taken(context, terms, choice) is some(at)
      and every inner in choice.branches[at].parts { is_sound(context, terms, inner) }
    :term(term) => context.catalog.terms.get(term.name) is some(:usable(parts))
      and terms.size < max_term_depth
      and (every open in terms { open.name != term.name })
      and every inner in parts { is_sound(context, terms + [term], inner) }
  }
}

spec fn weight(part: Part) -> Int {
  claim result >= 1

  :choice(choice) = part else return 1
  1 + choice.branches.sum(branch => branch.parts.sum(inner => weight(inner)))
}

// Rule 1 is here. This is the one number that a name stands for, in the whole sentence and all of
// its terms. `printed` spells it out, and `counted` gives it to a plural.
spec fn shown(context: Context, name: Str) -> Displayed? {
  some(:number(sent)) = context.values.get(name) else return none
  if not context.translation.styles.has(name) { return Style {}.display(sent) }
  some(:number(style)) = given_style(context, name) else return none
  style.display(sent)
}

// Returns none unless the message gives the value a sound style of this same catalog.
spec fn given_style(context: Context, name: Str) -> AnyStyle? {
  style_name = try context.translation.styles.get(name)
  some(:usable(style)) = context.catalog.styles.get(style_name)?.style else return none
  style
}

// What a plural chooses by, and what its # spells out. For a list, that's how many items it has.
spec fn counted(context: Context, terms: [TermUse], name: Str) -> Displayed? {
  if argument_in(terms, name) is not none { return none }
  if context.values.get(name) is some(:list(items)) { return style.display_length(items.size) }
  shown(context, name)
}

spec fn printed(context: Context, terms: [TermUse], name: Str) -> [u8]? {
  if argument_in(terms, name) is some(:text(text)) { return text.bytes }
  if context.values.get(name) is some(:text(text)) {
    return if context.translation.styles.has(name) { none } else { text.bytes }
  }

  if context.values.get(name) is some(:date(sent)) {
    some(:date(shape)) = given_style(context, name) else return none
    if any piece in shape.pieces { not piece.can_show(sent) } { return none }
    return shape.spelling(sent, context.catalog.symbols, shape.pieces.size)
  }

  if context.values.get(name) is some(:list(items)) {
    some(:list(joiners)) = given_style(context, name) else return none
    return joiners.spelling(items, items.size)
  }

  (try shown(context, name)).spelling(context.catalog.symbols)
}

spec fn branch_taken(context: Context, terms: [TermUse], choice: Choice) -> Int? {
  claim if result is some(at) { 0 <= at < choice.branches.size }

  // An exact branch is only said of a number that's shown as exactly that number, with no mark.
  claim if result is some(at)
      and choice.kind is not :select
      and choice.branches[at].key.bytes.first() == '=' {
    counted(context, terms, choice.name) is some(count)
      and choice.branches[at].key.bytes[1..] == count.number.spelling()
      and not count.is_capped
  }

  key = match choice.kind {
    :select => match argument_in(terms, choice.name) else context.values.get(choice.name) {
      some(:text(text)) => text.bytes
      some(:number(_) | :date(_) | :list(_)) => return none
      none => "other".bytes
    }
    :plural => try plural_key_of(context, terms, choice, context.catalog.plurals)
    :selectordinal => try plural_key_of(context, terms, choice, context.catalog.ordinals)
  }

  branch_for(choice, key) else branch_for(choice, "other".bytes)
}

spec fn plural_key_of(
  context: Context,
  terms: [TermUse],
  choice: Choice,
  checked: Checked<Rules>,
) -> [u8]? {
  :usable(rules) = checked else return none
  if choice.kind is :selectordinal and context.values.get(choice.name) is some(:list(_)) {
    return none
  }

  count = try counted(context, terms, choice.name)
  exact = "=".bytes + count.number.spelling()
  if not count.is_capped and branch_for(choice, exact) is not none { return exact }
  form_for(rules, count.number).name.bytes
}

spec fn branch_for(choice: Choice, key: [u8]) -> Int? {
  choice.branches.find_where(branch => branch.key.bytes == key)
}

spec fn argument_in(terms: [TermUse], name: Str) -> Value? {
  claim result is none | some(:text(_))

  term = try terms.last()
  term.arguments.first_where(each => each.name == name)?.value
    else argument_in(terms[..terms.size - 1], name)
}
