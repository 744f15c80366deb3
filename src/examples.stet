// Makes up values that between them reach every branch of a translation.
import ./catalog { Catalog, StyleKind, Translation }
import ./date
import ./message { Value, Values }
import ./number { Number }
import ./plural { Rules }
import ./probes
import ./survey { Survey, Usage }

const max_examples = 10_000
const max_probed_values = 16

// What to try for one value. The first is used by default.
type Candidates = List<Candidate> where it.size > 0

// A list is only built when it's tried, since there may be one of every length.
type Candidate = left_out | value(Value) | list(length: Size)

// Values are only combined within a nest, so ten choices in a row cost their sum and not their
// product.
pub type Examples {
  candidates: Map<Text, Candidates>,
  nests: Deque<List<Text>>,
  combination: Size = 0,  // the next one to give, of the first nest
  given: Size = 0,
  pub readonly is_complete: Bool,
}

// `sent` is the survey of the source's message, which stands for what the app sends.
pub fn Examples.new(catalog: Catalog, translation: Translation, sent: Survey) -> Examples {
  used = survey.of(catalog, translation)
  var examples = Examples.unprobed(sent, used)

  // Probing is slow, so only the first few values get it.
  counted = counted_values(sent, used)
  for each in counted.first_items(max_probed_values) {
    examples.candidates[each.name] = if each.kind is :list {
      lists(catalog, each.usage)
    } else {
      numbers(catalog, translation, each.name, each.usage)
    }
  }

  examples.is_complete = sent.is_complete and used.is_complete and counted.size <= max_probed_values
  examples
}

// For a translation that's missing or unreadable, which any values will show.
pub fn Examples.just_one(sent: Survey) -> Examples { Examples.unprobed(sent, Survey {}) }

// These reach each branch of a select, but have just one of each number, date and list. `used` is
// the survey of the translation.
fn Examples.unprobed(sent: Survey, used: Survey) -> Examples {
  var candidates = Map<Text, Candidates>()
  for name, source in sent.usages {
    target = used.usages.get(name) else Usage {}
    candidates[name] = match kind_to_send(source, target) {
      some(kind) => [any_of(kind)]
      none => texts(name, source, target)
    }
  }

  for name, target in used.usages {
    if not sent.usages.has(name) { candidates[name] = unsent(target) }
  }

  var nests = Deque<List<Text>>()
  for nest in used.nests { nests.push_back(nest) }
  if nests.is_empty() { nests.push_back([]) }
  Examples { candidates, nests, is_complete: true }
}

// Returns none for text. A value that the source only shows could be text or a number, so there
// the translation is trusted.
fn kind_to_send(source: Usage, target: Usage) -> StyleKind? {
  source.kind() else if source.keys.is_empty() and target.is_number() { :number } else { none }
}

// A number or a list that's sent, and that the translation chooses a form by.
type Counted { name: Str, kind: StyleKind, usage: read Usage }

fn counted_values(sent: Survey, used: Survey) -> List<Counted> {
  var counted = List<Counted>()
  for name, source in sent.usages {
    usage = used.usages.get(name) else continue
    kind = kind_to_send(source, usage) else continue
    is_counted = match kind {
      :number => usage.is_counted()
      :list => usage.is_cardinal
      :date | :date_and_time => false
    }

    if is_counted { counted.push(Counted { name, kind, usage }) }
  }

  counted
}

// A translation may select on a gender that the source has no use for.
fn unsent(target: Usage) -> Candidates {
  var candidates: Candidates = [:left_out]
  for key in target.keys { candidates.push(:value(:text(key))) }
  candidates
}

fn texts(name: Str, source: Usage, target: Usage) -> Candidates {
  if source.keys.is_empty() and target.keys.is_empty() { return [:value(:text("<{name}>"))] }
  var candidates: Candidates = [:value(:text("other"))]
  for key in source.keys.union(target.keys) {
    if key != "other" { candidates.push(:value(:text(key))) }
  }

  candidates
}

// If the rules or the style are broken, any number will show that.
fn numbers(catalog: Catalog, translation: Translation, name: Str, usage: Usage) -> Candidates {
  var rule_sets = List<Rules>()
  if usage.is_cardinal and catalog.plurals is :usable(rules) { rule_sets.push(rules) }
  if usage.is_ordinal and catalog.ordinals is :usable(rules) { rule_sets.push(rules) }
  style = catalog.number_style_of(translation, name) catch _ { return [any_of(:number)] }
  found: List<Candidate> =
    probes.for_plural(rule_sets, style, usage.exact).map(each => :value(:number(each)))
  Candidates.of(found) else panic("zero is always a probe")
}

// If the rules are broken, any list will show that.
fn lists(catalog: Catalog, usage: Usage) -> Candidates {
  :usable(rules) = catalog.plurals else return [any_of(:list)]
  found: List<Candidate> = probes.for_list(rules, usage.exact).map(length => :list(length))
  Candidates.of(found) else panic("zero is always a probe")
}

fn any_of(kind: StyleKind) -> Candidate {
  match kind {
    :number => :value(:number(number.of_count(2)))
    :date => any_date("2027-01-08")
    :date_and_time => any_date("2027-01-08T14:05:09")
    :list => :list(2)
  }
}

fn any_date(text: Str) -> Candidate {
  :value(:date(date.parse(text) else panic("it's a real date")))
}

pub fn Examples.next(edit self) -> Values? {
  nest = try @nests.first()
  if @given >= max_examples {
    @is_complete = false
    return none
  }

  // The combination is read as a number with a digit for each value of the nest.
  var values = Values(), rest = @combination, is_last = true
  for name, candidates in @candidates {
    var pick = 0
    if nest.has(name) {
      pick = rest % candidates.size
      rest /= candidates.size
      if pick < candidates.size - 1 { is_last = false }
    }

    match candidates[pick] {
      :left_out => {}
      :value(value) => values[name] = value
      :list(length) => values[name] = :list(List.filled_by(length, at => "<{at + 1}>"))
    }
  }

  @given += 1
  @combination += 1
  if is_last {
    _ = @nests.pop_front()
    @combination = 0
  }

  values
}
