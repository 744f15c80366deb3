// Decides when a connection looks at its deadlines, and which waits then end.
import ./backlog { Backlog }
import ./session { Session }

// A look may read ahead and search the input, so a queue of requests doesn't get one after each.
const look_interval = 20ms

pub type Deadlines { backlog: Backlog, next_look: MonotonicTime }

pub fn Deadlines.new(now: MonotonicTime) -> Deadlines {
  Deadlines { backlog: Backlog(now), next_look: now }
}

pub fn Deadlines.is_look_due(self, now: MonotonicTime) -> Bool { now >= @next_look }

pub fn Deadlines.end_look(edit self, now: MonotonicTime) { @next_look = now + look_interval }

// Each line that the session is given has to be counted here, with its ending.
pub fn Deadlines.take_line(edit self, size: Size) { @backlog.take_line(size) }

// Ends each wait whose deadline has come, unless a catalog that came in time is still queued.
// `unread` has to hold all that had arrived by `now`, and hasn't been taken.
pub fn Deadlines.end_waits(edit self, edit session: Session, unread: [u8], now: MonotonicTime) {
  @backlog.search(unread, now)
  session.pass_time(@backlog.caught_up_to())
}
