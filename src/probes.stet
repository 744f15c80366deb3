// Finds a few numbers that between them take every path through a plural.
import ./number { Number }
import ./plural { Form, Rules }
import ./style { Style }

// Rules that name more constants or moduli than these are only partly probed. No language's do.
const max_constants = 100
const max_moduli = 10

// Returns a number for each exact one that the style can show, and one more for each combination of
// forms that the rules can give. They're numbers for a caller to send, before the style is applied.
pub fn for_plural(rule_sets: [Rules], style: Style, exact: Set<Number>) -> List<Number> {
  var probes = List<Number>(), seen = Set<(Number?, List<Form>)>()

  // Rules ignore the sign, so -1 reaches the form that a branch for =1 hides.
  opposites = exact.filter_map(each => number.parse("-{each.plain()}"))
  for shown in guesses(rule_sets, style) + exact.keys() + opposites {
    // Reading it back leaves out a number that's too long to be sent.
    value = number.parse(shown.times_ten_to(-style.scale).plain()) else continue
    displayed = style.display(value)
    matched: Number? = if exact.has(displayed.number) { displayed.number } else { none }
    if seen.add((matched, rule_sets.map(rules => rules.form_of(displayed)))) { probes.push(value) }
  }

  probes
}

// A form can only change at the end of a range, so those ends are tried as whole numbers, beyond
// each modulus, and as decimal places. The plainest come first, since they make the best examples.
fn guesses(rule_sets: [Rules], style: Style) -> List<Number> {
  var constants = Set.of(List.filled_by(13, i => Int(i))), moduli = Set.of([1000])
  for rules in rule_sets {
    for relation in rules.rules.flat_map(rule => rule.alternatives.join([])) {
      if relation.modulus is some(modulus) { moduli.add(modulus) }
      for range in relation.ranges { constants.extend([range.low, range.high + 1]) }
    }
  }

  ends = constants.keys().sorted().first_items(max_constants).map(each => each)
  var texts = List<Text>()
  for offset in [0] + moduli.keys().sorted().first_items(max_moduli) {
    for end in ends { texts.push("{i128(offset) + end}") }
  }

  for end in ends {
    texts.extend(["{end}.5", "{end}.0", "0.{end}", "0.{end.zero_pad(2)}"])
    if style.max_decimals is some(places) { texts.push("0.{end.zero_pad(places)}") }
  }

  texts.filter_map(text => number.parse(text))
}
