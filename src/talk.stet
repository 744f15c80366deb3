// Carries lines between one connection and its session. intake.stet, deadlines.stet and
// audit_turns.stet each keep the time for one thing that has to happen between lines.
//
// Reading a large line or planning an audit can take a while, so those run in `serving.yielding`,
// which lets other connections go on.
import net
import serving
import tasks
import server/listener { Connection, EndReason }
import ./audit_turns { AuditTurns }
import ./deadlines { Deadlines }
import ./intake { ReadAhead, max_unread_input }
import ./reply { Goodbye, Reply }
import ./request { NotARequest, max_line_size }
import ./session { Session }

pub const options: listener.Options = listener.Options {
  shutdown_timeout: 4s,
  idle_timeout: 10m,  // This is long because a connection's catalogs end with it.
  read_timeout: 60s,
  files_per_connection: 0,
  memory_per_connection: 4 << 20,
  limits: tasks.Limits { cpu: :per_slice(10s), memory: 1 << 30 },
}

const write_size = 64 << 10
const shutdown_check_interval = 250ms

// A caller that has closed its side may have gone altogether, so its audits don't run for ever.
const audit_time_after_close = 30s

// `output` holds replies back, so that many small ones share a write.
type Talk {
  session: Session = Session(),
  output: Text = "",
  read_ahead: ReadAhead,
  deadlines: Deadlines,
  audit_turns: AuditTurns = AuditTurns(),
}

// Whatever ends the requests, the batches that were accepted are still answered if that's possible.
pub fn handle_connection(edit connection: Connection) {
  now = Clock.monotonic()
  var talk = Talk { read_ahead: ReadAhead(now), deadlines: Deadlines(now) }
  talk.serve(edit connection) catch e {
    if e is EndReason(:aborted | :stopped(_)) { fail EndReason.aborted }
    talk.finish(edit connection, if e is EndReason(:closed) { audit_time_after_close } else { 0s })
    match e {
      EndReason(end) => fail end

      // This closes the connection, since the client may be speaking some other protocol.
      NotARequest(fault) => connection.send(goodbye(fault.reason))
    }
  }
}

fn Talk.serve(edit self, edit connection: Connection) {
  loop {
    @flush(edit connection)
    if @session.is_idle() {
      connection.mark_idle()
      @receive_line(edit connection)
    }

    var end: EndReason? = none
    if not @session.is_idle() {
      @wait_for_input(edit connection) catch e { end = e }
    }

    input = connection.buffered()
    taken = if end is none { first_lines(input) } else { input }
    for _ in 0..taken.count(byte => byte == '\n') {
      @receive_line(edit connection)
      if @deadlines.is_look_due(Clock.monotonic()) { @look_at_deadlines(edit connection) }
    }

    if end is some(reason) { fail reason }
    @look_at_deadlines(edit connection)

    // A turn only comes after a rest, so it's this step that gives audits all of any spare time.
    @work_in_background()
    @work(edit connection)
  }
}

// A long queue is taken in parts, so that a shutdown is noticed between them.
fn first_lines(input: [u8]) -> [u8] {
  if input.size <= max_line_size { return input }
  input.first_items(max_line_size + input[max_line_size..].find_or_end('\n') + 1)
}

fn Talk.look_at_deadlines(edit self, edit connection: Connection) {
  // This is read before the input, so that a catalog which came in time isn't taken for late just
  // because the session was busy.
  now = Clock.monotonic()
  if @session.next_deadline() is some(deadline) and deadline <= now {
    @read_ahead.read(edit connection, @session)
    serving.yielding(() => @deadlines.end_waits(edit @session, connection.buffered(), now))
    @work(edit connection)
  }

  @deadlines.end_look(Clock.monotonic())
}

// Waits for input or the next deadline, and then takes in all that has arrived.
fn Talk.wait_for_input(edit self, edit connection: Connection) {
  @flush(edit connection)
  if listener.is_draining() { fail EndReason.draining }
  var patience = shutdown_check_interval
  if @session.next_deadline() is some(deadline) {
    patience = min(patience, max(deadline - Clock.monotonic(), 0s))
  }

  if @session.has_background_work() or connection.buffered().has('\n') { patience = 0s }
  intake.wait_for_input(edit connection, patience)
}

// What a line makes ready is answered before the next is read, which holds back a fast sender.
fn Talk.receive_line(edit self, edit connection: Connection) {
  line = connection.read_line(max_line_size)
  @deadlines.take_line(line.size + if connection.had_crlf { "\r\n".size } else { "\n".size })
  now = Clock.monotonic()
  serving.yielding(() => @session.receive(line, now))
  @work(edit connection)
}

fn Talk.finish(edit self, edit connection: Connection, audit_time: Duration) {
  @session.end_input()
  @work(edit connection)
  limit = Clock.monotonic() + audit_time
  while not @session.is_idle() {
    if Clock.monotonic() < limit and not listener.is_draining() {
      @work_in_background()
    } else {
      @session.cancel_audits()
    }

    @pass_on_replies(edit connection)
    @flush(edit connection)
  }

  @flush(edit connection)
  connection.mark_idle()
}

fn Talk.work(edit self, edit connection: Connection) {
  loop {
    @pass_on_replies(edit connection)
    now = Clock.monotonic()
    if @read_ahead.is_due(now) { @read_ahead.read(edit connection, @session) }
    has_worked = @session.work(now)
    @give_audits_a_turn(edit connection, now)
    if not has_worked { return }
  }
}

// On a busy connection, one round of `serve` can take seconds, so its one step would starve an
// audit.
fn Talk.give_audits_a_turn(edit self, edit connection: Connection, now: MonotonicTime) {
  if not @session.has_background_work() { return @audit_turns.reset() }
  limit = @audit_turns.due_until(now) else return

  // Writing their findings is part of the turn, or a slow reader would leave batches no time.
  while @session.has_background_work() and Clock.monotonic() < limit {
    @work_in_background()
    @pass_on_replies(edit connection)
  }

  @audit_turns.end_turn(Clock.monotonic())
}

fn Talk.work_in_background(edit self) { serving.yielding(() => @session.work_in_background()) }

// This also gives other connections their turn.
fn Talk.pass_on_replies(edit self, edit connection: Connection) {
  replies = @session.take_replies()
  for each in replies { @output.add(each.line()) }

  // A callback goes at once, so that the caller can fetch while the rest of the batch is rendered.
  if @output.size >= write_size or replies.any(each => each is :need_catalog(_)) {
    @flush(edit connection)
  }

  if not tasks.yield_now() { fail EndReason.aborted }
}

// It reads meanwhile, or it and a caller that's sending catalogs would wait for each other.
fn Talk.flush(edit self, edit connection: Connection) {
  if @output.is_empty() { return }
  connection.send_while_reading(replace(edit @output, ""), max_unread_input)
}

fn goodbye(reason: Str) -> Text { Reply.goodbye(Goodbye { reason }).line() }

// The listener calls this whenever a connection ends, unless handle_connection returned normally.
pub fn send_goodbye(socket: net.Conn, end: EndReason) {
  reason = match end {
    :full => "the server is full"
    :draining => "the server is shutting down"
    :idle => "the connection was silent for too long"
    :too_long => "a line was over {max_line_size} bytes"
    :stopped(_) | :closed | :aborted => return
  }

  _ = Net.write(socket, goodbye(reason))
}
