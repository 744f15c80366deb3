// All that the server knows about one connection. Nothing here waits, or reads the clock.
import ./audit { Audit }
import ./batch { Batch, has_same_answers, index_answered_by }
import ./locale { Locale }
import ./reply { About, Done, Reply }
import ./request { NotARequest, Refusal, Request, StartAudit }
import ./shelf { Holding, Shelf }

// A callback that's still unanswered after this long is repeated for the next message to need it.
const callback_interval = 5s
const max_remembered_callbacks = 10_000

// What one connection may keep. Bytes are those of the lines that it sent.
pub data Quotas {
  shelf_bytes: Size = 32 << 20,
  waiting_jobs: Size = 1000,
  waiting_bytes: Size = 16 << 20,
  audits: Size = 16,
}

pub type Session {
  quotas: Quotas,
  shelf: Shelf,
  asked_at: Map<Locale, MonotonicTime> = Map(),
  jobs: List<Job> = [],         // oldest first
  resting_count: Size = 0,      // how many of the oldest are known to need no step
  audits: List<AuditJob> = [],  // in the order of their turns
  replies: List<Reply> = [],
}
  // Whatever has been sent or dropped, no message is left waiting for a catalog that it doesn't
  // need.
  claim every job in @jobs { job.batch.waits_rightly(@shelf) }

  // No batch gives up on its catalogs while it still has a deadline.
  claim every job in @jobs { job.deadline is none or not job.batch.is_late }

  // The search for work skips no batch that has any.
  claim @resting_count <= @jobs.size
    and every at in 0..@resting_count { not @jobs[at].needs_step() }

// A job with no deadline asks for what's missing, but doesn't wait for it.
type Job { batch: Batch, deadline: MonotonicTime?, line_size: Size }

// An audit begins once it has no deadline left.
type AuditJob { audit: Audit, deadline: MonotonicTime? }

pub fn Session.new(quotas: Quotas = Quotas {}) -> Session {
  Session { quotas, shelf: Shelf(quotas.shelf_bytes) }
}

pub fn Session.take_replies(edit self) -> List<Reply> { replace(edit @replies, []) }

pub fn Session.is_idle(self) -> Bool { @jobs.is_empty() and @audits.is_empty() }

pub fn Session.has_waiting(self) -> Bool {
  @jobs.any(job => job.batch.has_waiting()) or @audits.any(job => job.deadline is not none)
}

pub fn Session.receive(edit self, line: [u8], now: MonotonicTime) fails NotARequest {
  @carry_out(request.parse(line), line.size, now) catch Refusal(refusal) {
    @replies.push(:refused(refusal))
  }
}

fn Session.carry_out(edit self, take order: Request, line_size: Size, now: MonotonicTime)
    fails Refusal {
  match take order {
    :render(render) => {
      @check_is_unused(render.id)
      deadline = @deadline_for(render.patience, line_size, now)
      @jobs.push(Job {
        batch: Batch(render.id, render.fallback, render.items),
        deadline,
        line_size,
      })
    }
    :catalog(locale, catalog) => {
      @shelve(locale, :loaded(catalog), line_size)
      @replies.push(:loaded(About { locale: locale.tag }))
    }
    :no_catalog(locale) => @shelve(locale, :absent, line_size)
    :audit(start) => @start_audit(start, now)
    :cancel(id) => {
      at = @audits.find_where(job => job.audit.scope.id == id)
        else fail Refusal { id, reason: "no unfinished audit has this id" }
      var job = @audits.remove(at)
      @replies.push(job.audit.end(is_canceled: true))
    }
  }
}

fn Session.check_is_unused(self, id: Str) {
  if @jobs.any(job => job.batch.id == id) or @audits.any(job => job.audit.scope.id == id) {
    fail Refusal { id, reason: "an unfinished request has this id" }
  }
}

fn Session.start_audit(edit self, start: StartAudit, now: MonotonicTime) {
  @check_is_unused(start.id)
  if @audits.size >= @quotas.audits {
    fail Refusal { id: start.id, reason: "this connection already has {@quotas.audits} audits" }
  }

  audit = Audit(start.id, start.locale, start.source)
  wanted = audit.wanted(@shelf)
  for locale in wanted { @ask_for(locale, now) }
  @audits.push(AuditJob {
    audit,
    deadline: if wanted.is_empty() { none } else { now + start.patience },
  })
}

// A job that has no room to wait isn't refused, since many of its messages may be ready.
fn Session.deadline_for(
  self,
  patience: Duration,
  line_size: Size,
  now: MonotonicTime,
) -> MonotonicTime? {
  has_room = @jobs.size < @quotas.waiting_jobs
    and @jobs.sum(job => i128(job.line_size)) + line_size <= @quotas.waiting_bytes
  if has_room and patience > 0s { now + patience } else { none }
}

fn Session.shelve(edit self, locale: Locale, take holding: Holding, line_size: Size) {
  if not @shelf.put(locale, holding, line_size) {
    reason = "this connection's catalogs would be over {@shelf.capacity} bytes"
    fail Refusal { locale: locale.tag, reason }
  }

  @asked_at.swap_remove(locale)
  @resting_count = 0
  for edit job in @jobs { job.batch.hear_of(locale) }
  for edit job in @audits {
    if job.audit.wanted(@shelf).is_empty() { job.deadline = none }
  }
}

// Takes a step in the oldest batch that needs one. Returns false if they're all waiting.
pub fn Session.work(edit self, now: MonotonicTime) -> Bool {
  // It only rests when every unanswered message is waiting, and has a deadline to wait for.
  claim if not result {
    identical(self, old self)
      and every job in @jobs { job.batch.is_held_up() and job.deadline is not none }
  }

  claim if result {
    any at in 0..(old @jobs).size { @has_served(old self, at) }
  }

  at = @resting_count
    + (@jobs[@resting_count..].find_where(job => job.needs_step()) else return false)
  @resting_count = at
  edit job = @jobs[at]
  if job.batch.has_work() {
    match job.batch.step(@shelf) {
      :answer(answer) => @replies.push(answer)
      :wants(locales) => for locale in locales { @ask_for(locale, now) }
    }
  } else if job.batch.is_finished() {
    @replies.push(:done(Done { id: job.batch.id }))
    _ = @jobs.remove(at)
  } else {
    job.batch.stop_waiting()
  }

  true
}

// A batch is only dropped when it's finished, and with a `done`. A message only counts as answered
// when its answer is added to the replies, and the other batches are left as they were.
spec fn Session.has_served(self, before: Session, at: Int) -> Bool {
  if not 0 <= at < before.jobs.size or @replies.size < before.replies.size { return false }
  was = before.jobs[at].batch
  added = @replies[before.replies.size..]
  if not identical(@replies[..before.replies.size], before.replies[..]) { return false }
  if was.is_finished() {
    return identical(@jobs[..], before.jobs.without(at))
      and added is [:done(done)]
      and done.id == was.id
  }

  some(job) = @jobs.get(at) else return false
  identical(@jobs[..], before.jobs.with_item_at(at, job))
    and job.deadline == before.jobs[at].deadline
    and if added is [answer] and index_answered_by(answer, was.id) is some(index) {
      not was.is_answered(index) and every i: Int {
        job.batch.is_answered(i) == (i == index or was.is_answered(i))
      }
    } else {
      has_same_answers(job.batch, was) and every each in added { each is :need_catalog(_) }
    }
}

fn Job.needs_step(self) -> Bool {
  @batch.has_work() or @batch.is_finished() or @deadline is none
}

pub fn Session.has_background_work(self) -> Bool { @audits.any(job => job.deadline is none) }

// Takes a step in the audit whose turn it is, if any.
pub fn Session.work_in_background(edit self) {
  claim identical(@jobs, old @jobs) and identical(@shelf, old @shelf)

  var job = @audits.remove(@audits.find_where(each => each.deadline is none) else return)
  @replies.append(job.audit.step(@shelf))
  if not job.audit.is_finished { @audits.push(job) }
}

pub fn Session.cancel_audits(edit self) {
  for edit job in @audits { @replies.push(job.audit.end(is_canceled: true)) }
  @audits.clear()
}

fn Session.ask_for(edit self, locale: Locale, now: MonotonicTime) {
  if @asked_at.get(locale) is some(then) and now < then + callback_interval { return }

  // Forgetting only means that a callback may be repeated early.
  if @asked_at.size >= max_remembered_callbacks { @asked_at.clear() }
  @asked_at[locale] = now
  @replies.push(:need_catalog(About { locale: locale.tag }))
}

pub fn Session.next_deadline(self) -> MonotonicTime? {
  // The connection wakes in time for each batch.
  claim every job in @jobs {
    if job.deadline is some(deadline) { result is some(next) and next <= deadline }
  }

  (@jobs.filter_map(job => job.deadline) + @audits.filter_map(job => job.deadline)).min()
}

pub fn Session.pass_time(edit self, now: MonotonicTime) {
  // A batch stops waiting at its deadline, and not before.
  claim @jobs.size == old @jobs.size and every at, job in old @jobs {
    identical(@jobs[at].batch, job.batch)
      and @jobs[at].deadline
        == if job.deadline is some(deadline) and now < deadline { job.deadline } else { none }
  }

  @drop_deadlines(deadline => deadline <= now)
}

// No more requests will be read, so no catalog is worth waiting for.
pub fn Session.end_input(edit self) { @drop_deadlines(_ => true) }

fn Session.drop_deadlines(edit self, is_over: fn(MonotonicTime) -> Bool) {
  @resting_count = 0
  for edit job in @jobs {
    if job.deadline is some(deadline) and is_over(deadline) { job.deadline = none }
  }

  for edit job in @audits {
    if job.deadline is some(deadline) and is_over(deadline) { job.deadline = none }
  }
}
