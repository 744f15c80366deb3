// Steps through an audit, a message and an example at a time. The examples are only guesses, and
// judge.stet says what's wrong with each.
import ./examples { Examples }
import ./judge { Judge, Scope, closest, is_reached, usable }
import ./locale { Locale }
import ./message { Message }
import ./reply { Audited, Finding, Named, Reply }
import ./request { Refusal }
import ./shelf { Shelf }
import ./survey { Survey }

// Each finding holds all of its example's values, and there may be one for each value.
const max_findings_per_step = 16

pub type Audit {
  pub readonly scope: Scope,
  names: Deque<Text>? = none,  // the messages that are left, once it has begun
  check: Check? = none,
  missing_catalogs: List<Text> = [],
  message_count: Int = 0,
  finding_count: Int = 0,
  pub readonly is_finished: Bool = false,
}

// The message that's being checked. `example` is the one in hand, until they run out.
type Check { name: Text, examples: Examples, example: Message? = none, judge: Judge }

pub fn Audit.new(take id: Text, audited: Locale, source: Locale) -> Audit {
  targets = locale.chain([audited])
  Audit { scope: Scope { id, locale: audited, targets, sources: locale.chain([source]) } }
}

pub fn Audit.wanted(self, shelf: Shelf) -> List<Locale> {
  shelf.unknown_among(@scope.targets + @scope.sources)
}

pub fn Audit.step(edit self, shelf: Shelf) -> List<Reply> {
  if @check is not none { return @continue_message(shelf) }
  edit names = @names else return @begin(shelf)
  name = names.pop_front() else return [@end(is_canceled: false)]
  @message_count += 1
  @begin_message(shelf, name)
}

pub fn Audit.end(edit self, is_canceled: Bool) -> Reply {
  @is_finished = true
  :audited(Audited {
    id: @scope.id,
    messages: @message_count,
    findings: @finding_count,
    missing_catalogs: @missing_catalogs,
    canceled: is_canceled,
  })
}

fn Audit.begin(edit self, shelf: Shelf) -> List<Reply> {
  // Without a source nothing would count as missing, which could be taken for a pass.
  if @scope.sources.all(each => shelf.catalog(each) is none) {
    @is_finished = true
    return [:refused(Refusal { id: @scope.id, reason: "there's no catalog for the source" })]
  }

  var names = Deque<Text>(), seen = Set<Text>()
  for each in @scope.sources + @scope.targets {
    match shelf.catalog(each) {
      some(catalog) => for name, _ in catalog.messages {
        if seen.add(name) { names.push_back(name) }
      }
      none => _ = @missing_catalogs.push_unique(each.tag)
    }
  }

  @names = names
  []
}

fn Audit.begin_message(edit self, shelf: Shelf, name: Str) -> List<Reply> {
  source = closest(shelf, @scope.sources, name)
  target = closest(shelf, @scope.targets, name)

  // If the source can't say what the app sends, the translation is taken at its word.
  model = usable(source) else usable(target)
  sent = if model is some((catalog, translation)) {
    survey.of(catalog, translation)
  } else {
    Survey {}
  }

  examples = if usable(target) is some((catalog, translation)) {
    Examples(catalog, translation, sent)
  } else {
    Examples.just_one(sent)
  }

  is_translated = usable(source) is not none and source?.locale != target?.locale
  var check = Check { name, examples, judge: Judge(if is_translated { sent } else { none }) }
  check.take_next_example()
  @check = check
  []
}

fn Audit.continue_message(edit self, shelf: Shelf) -> List<Reply> {
  edit check = @check else panic("no message is being checked")
  var replies = List<Reply>()
  if check.example is none {
    if not check.examples.is_complete {
      replies.push(:partly_checked(Named { id: @scope.id, name: check.name }))
    }

    @check = none
    return replies
  }

  for finding in check.next_findings(@scope, shelf) {
    @finding_count += 1
    replies.push(:finding(finding))
  }

  replies
}

// The first faults that the example in hand reaches, and that aren't yet reported. If they fill the
// step, it stays in hand and is judged again, since its catalog may be replaced meanwhile.
fn Check.next_findings(edit self, scope: Scope, shelf: Shelf) -> List<Finding> {
  // A finding names the message and the values that were rendered, and a fault that they reach.
  claim every finding in result {
    old @example is some(example)
      and finding.name == example.name
      and identical(finding.values, message.to_json(example.values))
      and is_reached(finding, example, shelf, scope.targets)
  }

  example = @example else panic("no example is in hand")
  verdict = @judge.verdict(example, scope, shelf)
  var findings = List<Finding>()
  for problem in verdict.problems {
    if @judge.report(problem) { findings.push(verdict.finding(problem, example, scope)) }
    if findings.size == max_findings_per_step { return findings }
  }

  @take_next_example()
  findings
}

fn Check.take_next_example(edit self) {
  @example = if @examples.next() is some(values) { Message { name: @name, values } } else { none }
}
