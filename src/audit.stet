// Looks for missing and broken translations, one example at a time. The examples are only guesses.
// It's the real renderer that judges each, so a finding is always something that a user could meet.
import ./catalog { Catalog, Checked, Translation }
import ./examples { Examples }
import ./locale { Locale }
import ./message { Message, Values }
import ./problem { Code, Problem }
import ./render { Gap, Rendering }
import ./reply { Audited, Finding, Named, Reply }
import ./request { Refusal }
import ./shelf { Shelf }
import ./survey { Survey }

// Each finding holds all of its example's values, and there may be one for each value.
const max_findings_per_step = 16

pub type Audit {
  pub readonly id: Text,
  locale: Locale,
  targets: List<Locale>,
  sources: List<Locale>,
  names: Deque<Text>? = none,  // the messages that are left, once it has begun
  check: Check? = none,
  missing_catalogs: List<Text> = [],
  message_count: Int = 0,
  finding_count: Int = 0,
  pub readonly is_finished: Bool = false,
}

// The message that's being checked. `original` is none unless it's translated from another catalog.
type Check {
  name: Text,
  examples: Examples,
  original: Survey?,
  unfinished: Values? = none,  // an example that may have more findings
  reported: Set<Problem> = Set(),
  may_drop_values: Bool = true,
}

pub fn Audit.new(take id: Text, audited: Locale, source: Locale) -> Audit {
  Audit { id, locale: audited, targets: locale.chain([audited]), sources: locale.chain([source]) }
}

pub fn Audit.wanted(self, shelf: Shelf) -> List<Locale> { shelf.unknown_among(@targets + @sources) }

pub fn Audit.step(edit self, shelf: Shelf) -> List<Reply> {
  if @check is not none { return @try_next_example(shelf) }
  edit names = @names else return @begin(shelf)
  name = names.pop_front() else return [@end(is_canceled: false)]
  @message_count += 1
  @begin_message(shelf, name)
}

pub fn Audit.end(edit self, is_canceled: Bool) -> Reply {
  @is_finished = true
  :audited(Audited {
    id: @id,
    messages: @message_count,
    findings: @finding_count,
    missing_catalogs: @missing_catalogs,
    canceled: is_canceled,
  })
}

fn Audit.begin(edit self, shelf: Shelf) -> List<Reply> {
  // Without a source nothing would count as missing, which could be taken for a pass.
  if @sources.all(each => shelf.catalog(each) is none) {
    @is_finished = true
    return [:refused(Refusal { id: @id, reason: "there's no catalog for the source" })]
  }

  var names = Deque<Text>(), seen = Set<Text>()
  for each in @sources + @targets {
    match shelf.catalog(each) {
      some(catalog) => for name, _ in catalog.messages {
        if seen.add(name) { names.push_back(name) }
      }
      none => _ = @missing_catalogs.push_unique(each.tag)
    }
  }

  @names = names
  []
}

fn Audit.begin_message(edit self, shelf: Shelf, name: Str) -> List<Reply> {
  source = closest(shelf, @sources, name)
  target = closest(shelf, @targets, name)

  // If the source can't say what the app sends, the translation is taken at its word.
  model = usable(source) else usable(target)
  sent = if model is some((catalog, translation)) {
    survey.of(catalog, translation)
  } else {
    Survey {}
  }

  examples = if usable(target) is some((catalog, translation)) {
    Examples(catalog, translation, sent)
  } else {
    Examples.just_one(sent)
  }

  is_translated = usable(source) is not none and source?.locale != target?.locale
  @check = Check { name, examples, original: if is_translated { sent } else { none } }
  []
}

fn Audit.try_next_example(edit self, shelf: Shelf) -> List<Reply> {
  edit check = @check else panic("no message is being checked")
  values = (check.unfinished.take() else check.examples.next()) else {
    replies: List<Reply> = if check.examples.is_complete {
      []
    } else {
      [:partly_checked(Named { id: @id, name: check.name })]
    }

    @check = none
    return replies
  }

  example = Message { name: check.name, values }
  var replies = List<Reply>()
  for finding in check.findings_for(example, shelf, @targets, @locale, @id) {
    @finding_count += 1
    replies.push(:finding(finding))
  }

  if replies.size == max_findings_per_step { check.unfinished = example.values }
  replies
}

// Renders an example, and returns the first faults that it reaches and that aren't yet reported.
fn Check.findings_for(
  edit self,
  example: Message,
  shelf: Shelf,
  targets: [Locale],
  audited: Locale,
  id: Str,
) -> List<Finding> {
  // A finding names the message and the values that were rendered, and a fault that they reach.
  claim every finding in result {
    finding.name == example.name and identical(finding.values, message.to_json(example.values))
  }

  claim every finding in result { is_reached(finding, example, shelf, targets) }

  target = closest(shelf, targets, example.name)
  rendering: Rendering = match target {
    some(found) => render.render(found.catalog, example)
    none => :broken([render.untranslated()])
  }

  problems = match rendering {
    :whole(_, gaps) => gaps.filter_map(gap => suspicion(gap, example.values, @original))
      + @drops(target, example.values)
    :broken(found) => found
  }

  var findings = List<Finding>()
  for problem in problems {
    invariant every finding in findings { is_reached(finding, example, shelf, targets) }

    if findings.size == max_findings_per_step { break }
    if not @reported.add(problem) { continue }
    findings.push(Finding {
      id,
      name: example.name,
      values: message.to_json(example.values),
      locale: target?.locale.tag else audited.tag,
      code: problem.code,
      detail: problem.detail,
      text: if rendering is :whole(text, _) { text } else { none },
    })
  }

  findings
}

spec fn is_reached(finding: Finding, example: Message, shelf: Shelf, targets: [Locale]) -> Bool {
  if every each in targets { not has_message(shelf, each, example.name) } {
    return finding.code is :missing_message
  }

  any each in targets {
    each.tag == finding.locale
      and shelf.catalog(each) is some(catalog)
      and match render.render(catalog, example) {
        :broken(problems) => problems.has(Problem { code: finding.code, detail: finding.detail })
        :whole(text, gaps) => finding.text == text
          and (is_drop(finding.code) or (finding.code is :uses_other and gaps.size > 0))
      }
  }
}

spec fn is_drop(code: Code) -> Bool { code is :drops_style | :drops_value }

spec fn has_message(shelf: Shelf, each: Locale, name: Str) -> Bool {
  shelf.catalog(each) is some(catalog) and catalog.messages.has(name)
}

// What the source has and the translation leaves out, as an example that renders shows it.
fn Check.drops(edit self, target: Found?, values: Values) -> List<Problem> {
  claim every problem in result { is_drop(problem.code) }

  original = @original else return []
  (catalog, translation) = usable(target) else return []
  var problems = dropped_styles(original, catalog, translation, values)

  // These are the same for every example, so the search stops once it finds nothing new.
  if @may_drop_values {
    lost = dropped_values(original, catalog, translation).filter(each => not @reported.has(each))
    @may_drop_values = not lost.is_empty()
    problems.append(lost)
  }

  problems
}

fn dropped_values(original: Survey, catalog: Catalog, translation: Translation) -> List<Problem> {
  claim every problem in result { problem.code is :drops_value }

  // A translation that's too large to survey may print a value in the part that wasn't seen.
  used = survey.of(catalog, translation)
  if not used.is_complete { return [] }
  original.usages.keys()
    .filter(name => original.prints(name) and not used.prints(name))
    .map(name => {
      Problem { code: :drops_value, detail: "{name} is printed in the source, and not here" }
    })
}

fn dropped_styles(
  original: Survey,
  catalog: Catalog,
  translation: Translation,
  values: Values,
) -> List<Problem> {
  claim every problem in result { problem.code is :drops_style }

  unstyled = original.usages
    .filter((name, usage) => usage.style_kind is some(:number) and not translation.styles.has(name))
    .keys()
  if unstyled.is_empty() { return [] }
  printed = render.printed_values(catalog, translation, values)
  unstyled.filter(name => printed.has(name)).map(name => {
    Problem { code: :drops_style, detail: "{name} has a style in the source, and none here" }
  })
}

// Returns none for a gap that's just what `other` is for, such as a gender that the source doesn't
// single out either, or a term that's used without its argument.
fn suspicion(gap: Gap, values: Values, original: Survey?) -> Problem? {
  claim if result is some(problem) { problem.code is :uses_other }

  // English often has just =1 and other, which would otherwise be reported for "-1 files".
  if gap.kind is not :select
      and values.get(gap.name) is some(:number(count))
      and count.is_negative {
    return none
  }

  place = if gap.term is some(term) { "in -{term}, " } else { "" }
  key = gap.key else {
    if gap.term is not none { return none }
    return Problem { code: :uses_other, detail: "the source has no value {gap.name} to select on" }
  }

  if gap.kind is :select and not (try (try original).usages.get(gap.name)).keys.has(key) {
    return none
  }

  Problem { code: :uses_other, detail: "{place}{gap.name} has no branch for {key}" }
}

type Found { locale: Locale, catalog: read Catalog, entry: read Checked<Translation> }

// A regional catalog may leave a message to a broader one, so only the first that has it counts.
fn closest(shelf: Shelf, chain: [Locale], name: Str) -> Found? {
  claim match result {
    some(found) => chain.has(found.locale)
      and has_message(shelf, found.locale, name)
      and shelf.catalog(found.locale) is some(held)
      and identical(held, found.catalog)
    none => every each in chain { not has_message(shelf, each, name) }
  }

  for each in chain {
    catalog = shelf.catalog(each) else continue
    if catalog.messages.get(name) is some(entry) { return Found { locale: each, catalog, entry } }
  }

  none
}

fn usable(found: Found?) -> (read Catalog, read Translation)? {
  some(Found { catalog, entry: :usable(translation), .. }) = found else return none
  (catalog, translation)
}
