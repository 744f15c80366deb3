// Takes a connection's input into its buffer, before the session is ready for it.
import tasks
import server/listener { Connection, EndReason }
import ./request { max_line_size }
import ./session { Quotas, Session }

// A caller may send all that its session can keep, before it reads anything more.
pub const max_unread_input = Quotas {}.shelf_bytes + Quotas {}.waiting_bytes

// A catalog behind that much still counts, so there has to be room for its own line too.
const max_read_ahead = max_unread_input + max_line_size + "\r".size

const read_ahead_interval = 20ms  // Each read may move all of the unread input.
const never_woken = tasks.Notify.new()

// Waits that long for any input, and then takes in what has arrived, up to the longest line.
pub fn wait_for_input(edit connection: Connection, patience: Duration) {
  is_full = take_in(edit connection, max_line_size + "\r".size, patience)
  if is_full and not connection.buffered().has('\n') { fail EndReason.too_long }
}

// While a message or an audit waits, the caller's writes mustn't be held up, or a catalog that it
// sent at once would be late for being behind others.
pub type ReadAhead { next_read: MonotonicTime }

pub fn ReadAhead.new(now: MonotonicTime) -> ReadAhead { ReadAhead { next_read: now } }

pub fn ReadAhead.is_due(self, now: MonotonicTime) -> Bool { now >= @next_read }

pub fn ReadAhead.read(edit self, edit connection: Connection, session: Session) {
  // If the input has ended, wait_for_input will see that too.
  if session.has_waiting() {
    _ = take_in(edit connection, max_read_ahead, 0s) catch _ { false }
  }

  @next_read = Clock.monotonic() + read_ahead_interval
}

// Reads all that has arrived. Returns true if it stopped with over `limit` bytes unread.
fn take_in(edit connection: Connection, limit: Size, patience: Duration) -> Bool {
  var timeout = patience
  while connection.buffered_size() <= limit {
    woken_by = connection.wait_for_more_input_or(never_woken, timeout, () => false) catch :idle {
      // The listener takes a line that's been left unread for one that the caller hasn't finished.
      if connection.buffered().has('\n') { return false }
      fail EndReason.idle
    }

    if woken_by is not :input { return false }
    timeout = 0s
  }

  true
}
