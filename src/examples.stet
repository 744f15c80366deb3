// Makes up values that between them reach every branch of a translation.
import ./catalog { Catalog, Translation }
import ./message { Value, Values }
import ./number { Number }
import ./plural { Rules }
import ./probes
import ./survey { Survey, Usage }

const max_examples = 10_000
const max_probed_values = 16

// What to try for one value, where none is to leave it out. The first is used by default.
type Candidates = List<Value?> where it.size > 0

// Values are only combined within a nest, so ten choices in a row cost their sum and not their
// product.
pub type Examples {
  candidates: Map<Text, Candidates>,
  nests: Deque<List<Text>>,
  combination: Size = 0,  // the next one to give, of the first nest
  given: Size = 0,
  pub readonly is_complete: Bool,
}

// `sent` is the survey of the source's message, which stands for what the app sends.
pub fn Examples.new(catalog: Catalog, translation: Translation, sent: Survey) -> Examples {
  used = survey.of(catalog, translation)
  var examples = Examples {
    candidates: Map(),
    nests: Deque(),
    is_complete: sent.is_complete and used.is_complete,
  }

  for nest in used.nests { examples.nests.push_back(nest) }
  if used.nests.is_empty() { examples.nests.push_back([]) }

  var probed = 0
  for name, source in sent.usages {
    target = used.usages.get(name) else Usage {}

    // A value that the source only shows could be of either kind.
    if not source.is_number() and not (source.keys.is_empty() and target.is_number()) {
      examples.candidates[name] = texts(name, source, target)
    } else if target.is_counted() and probed < max_probed_values {
      probed += 1
      examples.candidates[name] = numbers(catalog, translation, name, target)
    } else {
      if target.is_counted() { examples.is_complete = false }
      examples.candidates[name] = [any_number()]
    }
  }

  // A translation may select on a gender that the source has no use for.
  for name, target in used.usages {
    if sent.usages.has(name) { continue }
    var candidates: Candidates = [none]
    for key in target.keys { candidates.push(some(:text(key))) }
    examples.candidates[name] = candidates
  }

  examples
}

// For a translation that's missing or unreadable, which any values will show.
pub fn Examples.just_one(sent: Survey) -> Examples {
  var examples = Examples { candidates: Map(), nests: Deque(), is_complete: true }
  examples.nests.push_back([])
  for name, usage in sent.usages {
    examples.candidates[name] = if usage.is_number() {
      [any_number()]
    } else {
      texts(name, usage, Usage {})
    }
  }

  examples
}

fn texts(name: Str, source: Usage, target: Usage) -> Candidates {
  if source.keys.is_empty() and target.keys.is_empty() { return [some(:text("<{name}>"))] }
  var candidates: Candidates = [some(:text("other"))]
  for key in source.keys.union(target.keys) {
    if key != "other" { candidates.push(some(:text(key))) }
  }

  candidates
}

// If the rules or the style are broken, any number will show that.
fn numbers(catalog: Catalog, translation: Translation, name: Str, usage: Usage) -> Candidates {
  var rule_sets = List<Rules>()
  if usage.is_cardinal and catalog.plurals is :usable(rules) { rule_sets.push(rules) }
  if usage.is_ordinal and catalog.ordinals is :usable(rules) { rule_sets.push(rules) }
  style = catalog.number_style_of(translation, name) catch _ { return [any_number()] }
  found: List<Value?> =
    probes.for_plural(rule_sets, style, usage.exact).map(each => some(:number(each)))
  Candidates.of(found) else panic("zero is always a probe")
}

fn any_number() -> Value? { :number(number.parse("2") else panic("2 is a number")) }

pub fn Examples.next(edit self) -> Values? {
  nest = try @nests.first()
  if @given >= max_examples {
    @is_complete = false
    return none
  }

  // The combination is read as a number with a digit for each value of the nest.
  var values = Values(), rest = @combination, is_last = true
  for name, candidates in @candidates {
    var pick = 0
    if nest.has(name) {
      pick = rest % candidates.size
      rest /= candidates.size
      if pick < candidates.size - 1 { is_last = false }
    }

    if candidates[pick] is some(value) { values[name] = value }
  }

  @given += 1
  @combination += 1
  if is_last {
    _ = @nests.pop_front()
    @combination = 0
  }

  values
}
