// Makes up values that between them reach every branch of a translation.
import ./catalog { Catalog, StyleKind, Translation }
import ./date
import ./message { Value, Values }
import ./number { Number }
import ./plural { Rules }
import ./probes
import ./survey { Survey, Usage }

const max_examples = 10_000
const max_probed_values = 16

// What to try for one value. The first is used by default.
type Candidates = List<Candidate> where it.size > 0

// A list is only built when it's tried, since there may be one of every length.
type Candidate = left_out | value(Value) | list(length: Size)

// Values are only combined within a nest, so ten choices in a row cost their sum and not their
// product.
pub type Examples {
  candidates: Map<Text, Candidates>,
  nests: Deque<List<Text>>,
  combination: Size = 0,  // the next one to give, of the first nest
  given: Size = 0,
  pub readonly is_complete: Bool,
}

// `sent` is the survey of the source's message, which stands for what the app sends.
pub fn Examples.new(catalog: Catalog, translation: Translation, sent: Survey) -> Examples {
  used = survey.of(catalog, translation)
  var examples = Examples {
    candidates: Map(),
    nests: Deque(),
    is_complete: sent.is_complete and used.is_complete,
  }

  for nest in used.nests { examples.nests.push_back(nest) }
  if used.nests.is_empty() { examples.nests.push_back([]) }

  var probed = 0
  for name, source in sent.usages {
    target = used.usages.get(name) else Usage {}

    // A value that the source only shows could be text or a number.
    is_guessed_number = source.keys.is_empty() and target.is_number()
    kind = source.kind()
      else if is_guessed_number {
        StyleKind.number
      } else {
        examples.candidates[name] = texts(name, source, target)
        continue
      }

    needs_probes = match kind {
      :number => target.is_counted()
      :list => target.is_cardinal
      :date | :date_and_time => false
    }

    if needs_probes and probed < max_probed_values {
      probed += 1
      examples.candidates[name] = if kind is :list {
        lists(catalog, target)
      } else {
        numbers(catalog, translation, name, target)
      }
    } else {
      if needs_probes { examples.is_complete = false }
      examples.candidates[name] = [any_of(kind)]
    }
  }

  // A translation may select on a gender that the source has no use for.
  for name, target in used.usages {
    if sent.usages.has(name) { continue }
    var candidates: Candidates = [:left_out]
    for key in target.keys { candidates.push(:value(:text(key))) }
    examples.candidates[name] = candidates
  }

  examples
}

// For a translation that's missing or unreadable, which any values will show.
pub fn Examples.just_one(sent: Survey) -> Examples {
  var examples = Examples { candidates: Map(), nests: Deque(), is_complete: true }
  examples.nests.push_back([])
  for name, usage in sent.usages {
    examples.candidates[name] = if usage.kind() is some(kind) {
      [any_of(kind)]
    } else {
      texts(name, usage, Usage {})
    }
  }

  examples
}

fn texts(name: Str, source: Usage, target: Usage) -> Candidates {
  if source.keys.is_empty() and target.keys.is_empty() { return [:value(:text("<{name}>"))] }
  var candidates: Candidates = [:value(:text("other"))]
  for key in source.keys.union(target.keys) {
    if key != "other" { candidates.push(:value(:text(key))) }
  }

  candidates
}

// If the rules or the style are broken, any number will show that.
fn numbers(catalog: Catalog, translation: Translation, name: Str, usage: Usage) -> Candidates {
  var rule_sets = List<Rules>()
  if usage.is_cardinal and catalog.plurals is :usable(rules) { rule_sets.push(rules) }
  if usage.is_ordinal and catalog.ordinals is :usable(rules) { rule_sets.push(rules) }
  style = catalog.number_style_of(translation, name) catch _ { return [any_of(:number)] }
  found: List<Candidate> =
    probes.for_plural(rule_sets, style, usage.exact).map(each => :value(:number(each)))
  Candidates.of(found) else panic("zero is always a probe")
}

// If the rules are broken, any list will show that.
fn lists(catalog: Catalog, usage: Usage) -> Candidates {
  :usable(rules) = catalog.plurals else return [any_of(:list)]
  found: List<Candidate> = probes.for_list(rules, usage.exact).map(length => :list(length))
  Candidates.of(found) else panic("zero is always a probe")
}

fn any_of(kind: StyleKind) -> Candidate {
  match kind {
    :number => :value(:number(number.of_count(2)))
    :date => any_date("2027-01-08")
    :date_and_time => any_date("2027-01-08T14:05:09")
    :list => :list(2)
  }
}

fn any_date(text: Str) -> Candidate {
  :value(:date(date.parse(text) else panic("it's a real date")))
}

pub fn Examples.next(edit self) -> Values? {
  nest = try @nests.first()
  if @given >= max_examples {
    @is_complete = false
    return none
  }

  // The combination is read as a number with a digit for each value of the nest.
  var values = Values(), rest = @combination, is_last = true
  for name, candidates in @candidates {
    var pick = 0
    if nest.has(name) {
      pick = rest % candidates.size
      rest /= candidates.size
      if pick < candidates.size - 1 { is_last = false }
    }

    match candidates[pick] {
      :left_out => {}
      :value(value) => values[name] = value
      :list(length) => values[name] = :list(List.filled_by(length, at => "<{at + 1}>"))
    }
  }

  @given += 1
  @combination += 1
  if is_last {
    _ = @nests.pop_front()
    @combination = 0
  }

  values
}
