// Finds a few numbers, or lengths of a list, that between them take every path through a plural.
import ./message { max_list_size }
import ./number { Number }
import ./plural { Form, Rules }
import ./style { Style, display_length }

// Rules that name more constants or moduli than these are only partly probed. No language's do.
const max_constants = 100
const max_moduli = 10

// Returns a number for each exact one that the style can show, and one more for each combination of
// forms that the rules can give. They're numbers for a caller to send, before the style is applied.
pub fn for_plural(rule_sets: [Rules], style: Style, exact: Set<Number>) -> List<Number> {
  var probes = List<Number>(), seen = Set<(Number?, List<Form>)>()
  var tried = guesses(rule_sets, style) + exact.keys() + lookalikes(exact.keys())
  if style.cap is some(cap) { tried.append(past_cap(tried, cap)) }
  for shown in tried {
    // Reading it back leaves out a number that's too long to be sent.
    value = number.parse(shown.times_ten_to(-style.scale).plain()) else continue
    displayed = style.display(value)
    matched: Number? = if displayed.exactly() is some(each) and exact.has(each) {
      each
    } else {
      none
    }

    if seen.add((matched, rule_sets.map(rules => rules.form_of(displayed)))) { probes.push(value) }
  }

  probes
}

// Returns each exact number that a list's length can be, and the shortest other length of each
// form.
pub fn for_list(rules: Rules, exact: Set<Number>) -> List<Size> {
  var lengths = List<Size>(), seen = Set<Form>()
  for length in 0..=max_list_size {
    displayed = display_length(length)
    if exact.has(displayed.number) or seen.add(rules.form_of(displayed)) { lengths.push(length) }
  }

  lengths
}

// A branch for =1 may hide a form that 1.0, 1001 or -1 still takes. The negative ones come last,
// since they make the worst examples.
fn lookalikes(exact: [Number]) -> List<Number> {
  longer = exact.map(each => each.plain() + if each.fraction.is_empty() { ".0" } else { "0" })
  larger = exact.map(each => "100{each.plain()}")
  opposite = exact.map(each => "-{each.plain()}")
  (longer + larger + opposite).filter_map(text => number.parse(text))
}

// Negative numbers aren't capped, so they still take the forms that a cap hides.
fn past_cap(tried: [Number], cap: Size) -> List<Number> {
  tried.filter(each => each.is_over(cap)).filter_map(each => number.parse("-{each.plain()}"))
}

// A form can only change at the end of a range, so those ends are tried as whole numbers, beyond
// each modulus, and as decimal places. The plainest come first, since they make the best examples.
fn guesses(rule_sets: [Rules], style: Style) -> List<Number> {
  var constants = Set.of(List.filled_by(13, i => Int(i))), moduli = Set.of([1000])
  for rules in rule_sets {
    for relation in rules.rules.flat_map(rule => rule.alternatives.join([])) {
      if relation.modulus is some(modulus) { moduli.add(modulus) }
      for range in relation.ranges { constants.extend([range.low, range.high + 1]) }
    }
  }

  ends = constants.keys().sorted().first_items(max_constants).map(each => each)
  var texts = List<Text>()
  for offset in [0] + moduli.keys().sorted().first_items(max_moduli) {
    for end in ends { texts.push("{i128(offset) + end}") }
  }

  // A rule may go by the last decimal place, and a style may pad a short fraction with zeros.
  fewest = style.min_decimals else -style.scale
  widths = Set.of([1, 2, max(fewest, 1), style.max_decimals else 1])
  for end in ends {
    texts.extend(["{end}.5", "{end}.0"])
    for width in widths { texts.push("0.{end.zero_pad(width)}") }
  }

  // A cap hides the larger numbers, so their forms are sought among more of the small ones. The cap
  // itself may be shown with fewer places than any other number.
  if style.cap is some(cap) {
    for small in 0..100 { texts.push("{small}") }
    texts.push("{cap + 1}")
    for width in widths {
      for small in 0..100 { texts.push("{small}e-{width}") }
    }
  }

  texts.filter_map(text => number.parse(text))
}
