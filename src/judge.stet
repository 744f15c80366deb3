// Says what's wrong with a translation, for one example of its values. It's the real renderer that
// decides, so a finding is always something that a user could meet.
import ./catalog { Catalog, Checked, Translation }
import ./locale { Locale }
import ./message { Message, Values }
import ./problem { Code, Problem }
import ./render { Gap, Rendering }
import ./reply { Finding }
import ./shelf { Shelf }
import ./survey { Survey }

// What an audit is of. `targets` are the locale and its broader ones, and `sources` the source's.
pub data Scope { id: Text, locale: Locale, targets: List<Locale>, sources: List<Locale> }

// It judges the examples of one message.
pub type Judge {
  original: Survey?,   // none unless the message is translated from another catalog
  sought: List<Text>,  // the values that the source prints, until the search for them is over
  reported: Set<Problem> = Set(),
}

// What became of an example. `locale` is the catalog that was tried, and `text` is what it said.
pub data Verdict { locale: Text, text: Text?, problems: List<Problem> }

pub fn Judge.new(take original: Survey?) -> Judge {
  sought = if original is some(sent) { sent.printed() } else { List<Text>() }
  Judge { original, sought }
}

pub fn Judge.verdict(edit self, example: Message, scope: Scope, shelf: Shelf) -> Verdict {
  // Each problem makes a finding that's real.
  claim every problem in result.problems {
    if result.finding(problem, example, scope) returns finding {
      is_reached(finding, example, shelf, scope.targets)
    }
  }

  target = closest(shelf, scope.targets, example.name)
    else return Verdict { locale: scope.locale.tag, text: none, problems: [render.untranslated()] }

  match render.render(target.catalog, example) {
    :broken(problems) => Verdict { locale: target.locale.tag, text: none, problems }
    :whole(text, gaps) => {
      suspicions = gaps.filter_map(gap => suspicion(gap, example.values, @original))
      Verdict {
        locale: target.locale.tag,
        text,
        problems: suspicions + @drops(target, example.values),
      }
    }
  }
}

// Returns false if the problem has been reported already.
pub fn Judge.report(edit self, problem: Problem) -> Bool { @reported.add(problem) }

pub fn Verdict.finding(self, problem: Problem, example: Message, scope: Scope) -> Finding {
  Finding {
    id: scope.id,
    name: example.name,
    values: message.to_json(example.values),
    locale: @locale,
    code: problem.code,
    detail: problem.detail,
    text: @text,
  }
}

pub spec fn is_reached(
  finding: Finding,
  example: Message,
  shelf: Shelf,
  targets: [Locale],
) -> Bool {
  if every each in targets { not has_message(shelf, each, example.name) } {
    return finding.code is :missing_message
  }

  any each in targets {
    each.tag == finding.locale
      and shelf.catalog(each) is some(catalog)
      and match render.render(catalog, example) {
        :broken(problems) => problems.has(Problem { code: finding.code, detail: finding.detail })
        :whole(text, gaps) => finding.text == text
          and (is_drop(finding.code) or (finding.code is :uses_other and gaps.size > 0))
      }
  }
}

spec fn is_drop(code: Code) -> Bool { code is :drops_style | :drops_value }

spec fn has_message(shelf: Shelf, each: Locale, name: Str) -> Bool {
  shelf.catalog(each) is some(catalog) and catalog.messages.has(name)
}

// What the source has and the translation leaves out, as an example that renders shows it.
fn Judge.drops(edit self, target: Found, values: Values) -> List<Problem> {
  claim every problem in result { is_drop(problem.code) }

  original = @original else return []
  :usable(translation) = target.entry else return []

  // Every example loses the same values, so the search is over once it finds nothing new.
  lost =
    dropped_values(@sought, target.catalog, translation).filter(each => not @reported.has(each))
  if lost.is_empty() { @sought.clear() }
  dropped_styles(original, target.catalog, translation, values) + lost
}

fn dropped_values(sought: [Text], catalog: Catalog, translation: Translation) -> List<Problem> {
  claim every problem in result { problem.code is :drops_value }

  if sought.is_empty() { return [] }

  // A translation that's too large to survey may print a value in the part that wasn't seen.
  used = survey.of(catalog, translation)
  if not used.is_complete { return [] }
  sought.filter(name => not used.prints(name)).map(name => {
    Problem { code: :drops_value, detail: "{name} is printed in the source, and not here" }
  })
}

fn dropped_styles(
  original: Survey,
  catalog: Catalog,
  translation: Translation,
  values: Values,
) -> List<Problem> {
  claim every problem in result { problem.code is :drops_style }

  unstyled = original.usages
    .filter((name, usage) => usage.style_kind is some(:number) and not translation.styles.has(name))
    .keys()
  if unstyled.is_empty() { return [] }
  printed = render.printed_values(catalog, translation, values)
  unstyled.filter(name => printed.has(name)).map(name => {
    Problem { code: :drops_style, detail: "{name} has a style in the source, and none here" }
  })
}

// Returns none for a gap that's just what `other` is for, such as a gender that the source doesn't
// single out either, or a term that's used without its argument.
fn suspicion(gap: Gap, values: Values, original: Survey?) -> Problem? {
  claim if result is some(problem) { problem.code is :uses_other }

  // English often has just =1 and other, which would otherwise be reported for "-1 files".
  if gap.kind is not :select
      and values.get(gap.name) is some(:number(count))
      and count.is_negative {
    return none
  }

  place = if gap.term is some(term) { "in -{term}, " } else { "" }
  key = gap.key else {
    if gap.term is not none { return none }
    return Problem { code: :uses_other, detail: "the source has no value {gap.name} to select on" }
  }

  if gap.kind is :select and not (try (try original).usages.get(gap.name)).keys.has(key) {
    return none
  }

  Problem { code: :uses_other, detail: "{place}{gap.name} has no branch for {key}" }
}

pub data Found { locale: Locale, catalog: read Catalog, entry: read Checked<Translation> }

// A regional catalog may leave a message to a broader one, so only the first that has it counts.
pub fn closest(shelf: Shelf, chain: [Locale], name: Str) -> Found? {
  claim match result {
    some(found) => chain.has(found.locale)
      and has_message(shelf, found.locale, name)
      and shelf.catalog(found.locale) is some(held)
      and identical(held, found.catalog)
    none => every each in chain { not has_message(shelf, each, name) }
  }

  for each in chain {
    catalog = shelf.catalog(each) else continue
    if catalog.messages.get(name) is some(entry) { return Found { locale: each, catalog, entry } }
  }

  none
}

pub fn usable(found: Found?) -> (read Catalog, read Translation)? {
  some(Found { catalog, entry: :usable(translation), .. }) = found else return none
  (catalog, translation)
}
