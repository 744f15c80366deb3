// Plural rules, in the syntax of Unicode's CLDR, such as `v = 0 and i % 10 = 2..4`.
import scan { ParseError, Scanner }
import ./number { Digit, Number, leading }
import ./style { Displayed }

pub type Form = zero | one | two | few | many | other

// A number takes the form of the first rule that it meets, or else `other`.
pub data Rules { rules: List<Rule> }

// A number meets a rule if it meets all the relations of any one alternative.
pub data Rule { form: Form, alternatives: List<List<Relation>>, text_size: RuleSize }
pub data Relation { operand: Operand, modulus: Modulus?, is_negated: Bool, ranges: List<Range> }
pub data Range { low: Constant, high: Constant }

pub type Operand =
  | n  // the number without its sign
  | i  // its whole part
  | v  // how many decimal places it has
  | w  // the same, without trailing zeros
  | f  // those places, as a whole number
  | t  // the same, without trailing zeros
  | c  // the exponent of a compact number such as 1.2M, which is never shown here
  | e  // an older name for c

const max_constant = 1_000_000_000_000_000
pub type Constant = Int where 0 <= it <= max_constant
pub type Modulus = Int where 1 <= it <= max_constant

// What the rules mean, in arithmetic that has no limits, as CLDR defines it.
pub spec fn form_for(rules: Rules, shown: Number) -> Form {
  rules.rules.first_where(rule => meets(shown, rule))?.form else :other
}

spec fn meets(shown: Number, rule: Rule) -> Bool {
  any relations in rule.alternatives {
    every relation in relations { is_in_ranges(shown, relation) != relation.is_negated }
  }
}

// A range only holds whole numbers, so 3.5 isn't in 3..10, and nor is any remainder of it.
spec fn is_in_ranges(shown: Number, relation: Relation) -> Bool {
  if relation.operand is :n and significant_places(shown) > 0 { return false }
  value = remainder(operand_of(shown, relation.operand), relation.modulus)
  any range in relation.ranges { range.low <= value <= range.high }
}

spec fn operand_of(shown: Number, operand: Operand) -> Int {
  match operand {
    :n | :i => leading(shown.whole, shown.whole.size)
    :v => shown.fraction.size
    :w => significant_places(shown)
    :f => leading(shown.fraction, shown.fraction.size)
    :t => leading(shown.fraction[..significant_places(shown)], significant_places(shown))
    :c | :e => 0
  }
}

spec fn significant_places(shown: Number) -> Int {
  if shown.fraction.find_last_where(digit => digit != 0) is some(last) { last + 1 } else { 0 }
}

spec fn remainder(value: Int, modulus: Modulus?) -> Int {
  if modulus is some(divisor) { value % divisor } else { value }
}

// This takes a Displayed, so that no plural can be chosen for a number that hasn't been rounded.
pub fn Rules.form_of(self, displayed: Displayed) -> Form {
  claim result == form_for(self, displayed.number)

  @rules.first_where(rule => rule.is_met_by(displayed.number))?.form else :other
}

// Roughly how much work `form_of` is, in the renderer's steps.
pub fn Rules.cost(self) -> Size { @rules.sum(rule => rule.text_size) / 8 }

fn Rule.is_met_by(self, number: Number) -> Bool {
  claim result == meets(number, self)

  @alternatives.any(relations => relations.all(relation => relation.is_met_by(number)))
}

fn Relation.is_met_by(self, number: Number) -> Bool {
  claim result == (is_in_ranges(number, self) != @is_negated)

  value = @value_for(number) else return @is_negated
  @ranges.any(range => range.low <= value <= range.high) != @is_negated
}

// Returns none for a value that can't be in any range, because it isn't whole or is too large.
fn Relation.value_for(self, number: Number) -> Int? {
  match @operand {
    :n => if number.significant_fraction().is_empty() { @digits_value(number.whole) } else { none }
    :i => @digits_value(number.whole)
    :v => @reduced(number.fraction.size)
    :w => @reduced(number.significant_fraction().size)
    :f => @digits_value(number.fraction)
    :t => @digits_value(number.significant_fraction())
    :c | :e => 0
  }
}

fn Relation.digits_value(self, digits: [Digit]) -> Int? {
  claim match result {
    some(found) => found == remainder(leading(digits, digits.size), @modulus)
    none => @modulus is none and leading(digits, digits.size) > max_constant
  }

  var value: Constant = 0
  for at, digit in digits {
    invariant remainder(value, @modulus) == remainder(leading(digits, at), @modulus)

    if @modulus is some(modulus) {
      proof same_remainders(value, leading(digits, at), digit, modulus)
    }

    // Division is slow, so it's put off until the value no longer fits.
    next = value * 10 + digit
    value = Constant.of(next) else try Constant.of(@reduced(next))
  }

  @reduced(value)
}

proof fn same_remainders(a: Int, b: Int, digit: Int, modulus: Int) {
  require a >= 0, b >= 0, digit >= 0, modulus > 0, a % modulus == b % modulus
  claim (a * 10 + digit) % modulus == (b * 10 + digit) % modulus
}

fn Relation.reduced(self, value: Int) -> Int { value % (@modulus else return value) }

const max_rule_size = 500
pub type RuleSize = Int where 0 <= it <= max_rule_size

const digit_bytes = ascii_set("0123456789")
const letters = ascii_set_where(byte => byte.is_letter())

// CLDR's samples, which begin with @, are ignored, so that its rules can be pasted in whole.
pub fn parse_rule(form: Form, text: Str) -> Rule fails ParseError {
  var input = scan.new(text.cut('@').0)
  text_size =
    RuleSize.of(input.remaining()) else fail input.error("it's over {max_rule_size} bytes long")
  var alternatives = List<List<Relation>>()
  if form is :other {
    if input.skip_to_token() is not none { fail input.error("other can't have a condition") }
    return Rule { form, alternatives, text_size }
  }

  while alternatives.is_empty() or input.eat_keyword("or", letters) {
    var relations: List<Relation> = [parse_relation(edit input)]
    while input.eat_keyword("and", letters) { relations.push(parse_relation(edit input)) }
    alternatives.push(relations)
  }

  input.expect_end()
  Rule { form, alternatives, text_size }
}

fn parse_relation(edit input: Scanner) -> Relation {
  operand = Operand.from_name(input.eat_word(letters))
    else fail input.error("expected n, i, v, w, f, t, c or e")
  var modulus: Modulus? = none
  if input.eat_token("%") {
    modulus =
      some(Modulus.of(parse_constant(edit input)) else fail input.error("can't divide by 0"))
  }

  is_negated = input.eat_token("!=")
  if not is_negated { input.expect_token("=") }

  var ranges = List<Range>()
  while ranges.is_empty() or input.eat_token(",") {
    low = parse_constant(edit input)
    high = if input.eat_token("..") { parse_constant(edit input) } else { low }
    if high < low { fail input.error("this range is backward") }
    ranges.push(Range { low, high })
  }

  Relation { operand, modulus, is_negated, ranges }
}

fn parse_constant(edit input: Scanner) -> Constant {
  if input.eat_word(digit_bytes).to_int() is some(value) and value <= max_constant { return value }
  fail input.error("expected a whole number of at most {max_constant}")
}
