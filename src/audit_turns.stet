// Shares a busy connection's time between its batches and its audits. Turns go by time and not by
// steps, since one step can take a thousand times as long as another.

// A turn is half as long as the rest before it, within these limits.
const min_rest = 4ms
const max_turn = 20ms

pub type AuditTurns { resting_since: MonotonicTime? = none }

pub fn AuditTurns.new() -> AuditTurns { AuditTurns {} }

// If a turn is due, returns when it has to end. The first call begins the first rest.
pub fn AuditTurns.due_until(edit self, now: MonotonicTime) -> MonotonicTime? {
  since = @resting_since else now
  @resting_since = since
  if now - since < min_rest { none } else { now + min((now - since) / 2, max_turn) }
}

pub fn AuditTurns.end_turn(edit self, now: MonotonicTime) { @resting_since = now }

// Time with no audit to run doesn't count as a rest.
pub fn AuditTurns.reset(edit self) { @resting_since = none }
