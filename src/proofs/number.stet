// Lemmas about the values of lists of digits.
part of number

// Zeros at either end don't change what some digits are worth.
pub proof fn same_digits(a: [Digit], b: [Digit], offset: Int, count: Int) {
  require every at in min(0, -offset)..count { digit_at(a, at) == digit_at(b, at + offset) }
  claim leading(a, count) == leading(b, count + offset)
  decreases max(count - min(0, -offset), 0)

  if count > min(0, -offset) { same_digits(a, b, offset, count - 1) }
}

// A carry that stops at `stop` has added one.
proof fn carry_adds_one(before: [Digit], after: [Digit], stop: Int, count: Int) {
  require 0 <= stop < count <= before.size, after.size == before.size
  require every at in 0..stop { after[at] == before[at] }
  require after[stop] == before[stop] + 1
  require every at in stop + 1..count { before[at] == 9 and after[at] == 0 }
  claim leading(after, count) == leading(before, count) + 1
  decreases count

  if count - 1 > stop { carry_adds_one(before, after, stop, count - 1) }
}

pub proof fn more_digits_are_more(digits: [Digit], fewer: Int, count: Int) {
  require 0 <= fewer <= count
  claim leading(digits, fewer) <= leading(digits, count)
  decreases count

  if fewer < count { more_digits_are_more(digits, fewer, count - 1) }
}
