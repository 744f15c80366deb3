test "a turn is half as long as the rest before it, from a rest of 4 ms up to a turn of 20 ms" {
  (rest, turn): (Duration, Duration?) = each((3ms, none), (4ms, 2ms), (30ms, 15ms), (1s, 20ms))
  var turns = AuditTurns()
  start = Clock.monotonic()
  expect turns.due_until(start) is none
  expect turns.due_until(start + rest).map(end => end - (start + rest)) == turn
}

test "a rest begins at the end of a turn, or when there's an audit again" {
  var turns = AuditTurns()
  start = Clock.monotonic()
  turns.end_turn(start)
  expect turns.due_until(start + 10ms) == start + 15ms
  turns.reset()
  expect turns.due_until(start + 1s) is none
}
