// A batch that's being answered. It takes one message at a time, so that its connection can send
// replies and give way to others in between.
import ./fallback
import ./locale { Locale }
import ./reply { Failed, Rendered, Reply, Unreadable }
import ./request { Item }
import ./shelf { Shelf }

type Progress = ready | waiting | answered

pub type Batch {
  pub readonly id: Text,
  fallback: List<Locale>,
  items: List<Item>,
  progress: List<Progress>,
  cursor: Size = 0,              // the first message that has never been looked at
  woken: Deque<Size> = Deque(),  // the ready ones before that
  waiting_count: Size = 0,

  // The messages that have had to wait, under their own locale and each broader one.
  waiters: Map<Locale, List<Size>> = Map(),
  pub readonly is_late: Bool = false,
}
  claim @progress.size == @items.size and @cursor <= @items.size
  claim every index in @cursor..@items.size { @progress[index] is :ready }
  claim every index: Size {
    @woken.count(each => each == index)
      == if index < @cursor and @progress[index] is :ready { 1 } else { 0 }
  }

  claim @waiting_count == @progress.count(each => each is :waiting)

  // News of a locale can find each message that has waited, and has yet to be answered.
  claim every index in 0..@cursor {
    if @progress[index] is not :answered {
      @items[index] is :readable(wanted, _) and every each: Locale {
        if each.can_stand_in_for(wanted) { is_listed(@waiters, each, index) }
      }
    }
  }

  // No message waits after the deadline.
  claim if @is_late { @waiting_count == 0 }

spec fn is_listed(waiters: Map<Locale, List<Size>>, under: Locale, index: Int) -> Bool {
  waiters.get(under) is some(listed) and any each in listed { each == index }
}

pub spec fn Batch.is_answered(self, index: Int) -> Bool { @progress.get(index) is some(:answered) }

pub spec fn Batch.is_waiting(self, index: Int) -> Bool { @progress.get(index) is some(:waiting) }

// Each message that's waiting still lacks a catalog that's closer than any that can say it.
pub spec fn Batch.waits_rightly(self, shelf: Shelf) -> Bool {
  every index, item in @items {
    if @is_waiting(index) {
      item is :readable(wanted, message)
        and fallback.must_wait(shelf, chain_for(wanted, @fallback), message)
    }
  }
}

pub spec fn has_same_answers(a: Batch, b: Batch) -> Bool {
  a.id == b.id
    and a.items.size == b.items.size
    and every i in 0..a.items.size { a.is_answered(i) == b.is_answered(i) }
}

// Returns none unless it's the answer to a message of the batch with that id.
pub spec fn index_answered_by(answer: Reply, batch_id: Str) -> Int? {
  match answer {
    :message(Rendered { id, index, .. })
        | :failed(Failed { id, index, .. })
        | :unreadable(Unreadable { id, index, .. }) if id == batch_id => index
    else => none
  }
}

pub fn Batch.new(take id: Text, take fallback: List<Locale>, take items: List<Item>) -> Batch {
  claim result.items.size == items.size and every i in 0..items.size { not result.is_answered(i) }
  claim every shelf: Shelf { result.waits_rightly(shelf) }

  progress = List.filled(items.size, Progress.ready)
  Batch { id, fallback, items, progress }
}

// Some messages are unanswered, and each of those is waiting.
pub spec fn Batch.is_held_up(self) -> Bool {
  (every i in 0..@items.size { @is_answered(i) or @is_waiting(i) })
    and any i in 0..@items.size { @is_waiting(i) }
}

pub fn Batch.has_work(self) -> Bool { not @woken.is_empty() or @cursor < @items.size }

pub fn Batch.has_waiting(self) -> Bool { @waiting_count > 0 }

fn Batch.next_index(self) -> Size { @woken.first() else @cursor }

pub fn Batch.is_finished(self) -> Bool {
  claim result == (not @has_work() and every i in 0..@items.size { @is_answered(i) })

  not @has_work() and @waiting_count == 0
}

pub type Step = answer(Reply) | wants(List<Locale>)

// Looks at the next ready message. One that has to wait wants all the unknown catalogs of its
// chain, so that a broader one is already there at the deadline.
pub fn Batch.step(edit self, shelf: Shelf) -> Step {
  require @has_work()
  spec next = (old self).next_index()

  // An answer is for a message that had none, and whatever it says, the others are left as they
  // were.
  claim match result {
    :answer(given) => index_answered_by(given, @id) is some(at)
      and at == next
      and not (old self).is_answered(at)
      and @is_answered(at)
      and every i in 0..@items.size { i == at or @progress[i] == (old @progress)[i] }
    :wants(_) => has_same_answers(self, old self)
  }

  claim identical(@items, old @items) and @id == old @id and @fallback == old @fallback
  claim if (old self).waits_rightly(shelf) { @waits_rightly(shelf) }

  // A readable message gets just what the fallback decides, labeled with the locale that was used.
  claim if @items[next] is :readable(wanted, message) {
    match fallback.resolve(shelf, chain_for(wanted, @fallback), message, @is_late) {
      :said(used, text, skipped) => result is :answer(:message(said))
        and said.locale == used.tag
        and said.text == text
        and said.skipped == skipped
      :failed(skipped) => result is :answer(:failed(failure)) and failure.skipped == skipped
      :waiting => result is :wants(locales) and every each: Locale {
        locales.has(each) == (is_tried(each, wanted, @fallback) and shelf.get(each) is none)
      }
    }
  }

  // Each step deals with a message that was ready, and after the deadline it answers it.
  claim (old @progress)[next] is :ready and @progress[next] is not :ready
  claim if @is_late { result is not :wants(_) }

  index = @next_index()
  is_new = @woken.pop_front() is none
  if is_new { @cursor += 1 }
  id = @id
  answer: Reply = match @items[index] {
    :unreadable(reason) => :unreadable(Unreadable { id, index, reason })
    :readable(wanted, message) => {
      chain = chain_for(wanted, @fallback)
      match fallback.resolve(shelf, chain, message, @is_late) {
        :said(used, text, skipped) =>
          :message(Rendered { id, index, locale: used.tag, text, skipped })
        :failed(skipped) => :failed(Failed { id, index, skipped })
        :waiting => {
          @progress[index] = :waiting
          @waiting_count += 1
          if is_new { add_waiter(edit @waiters, index, wanted, chain) }
          return :wants(shelf.unknown_among(chain))
        }
      }
    }
  }

  @progress[index] = :answered
  :answer(answer)
}

fn add_waiter(edit waiters: Map<Locale, List<Size>>, index: Size, wanted: Locale, chain: [Locale]) {
  claim every each in chain {
    if each.can_stand_in_for(wanted) { is_listed(waiters, each, index) }
  }

  claim every each: Locale {
    every other: Int {
      if is_listed(old waiters, each, other) { is_listed(waiters, each, other) }
    }
  }

  for each in chain {
    if each.covers(wanted) { waiters.get_or_insert(each, []).push(index) }
  }
}

spec fn is_tried(each: Locale, wanted: Locale, fallbacks: [Locale]) -> Bool {
  each.can_stand_in_for(wanted) or any other in fallbacks { each.can_stand_in_for(other) }
}

fn chain_for(wanted: Locale, fallbacks: [Locale]) -> List<Locale> {
  // The message's own locale is first, then its broader ones, and then each fallback in the same
  // way.
  claim result.first() == wanted and locale.is_closest_first(result, [wanted] + fallbacks)
  claim every each: Locale { result.has(each) == is_tried(each, wanted, fallbacks) }

  locale.chain([wanted] + fallbacks)
}

// Tries again the waiting messages that news of this locale might help.
pub fn Batch.hear_of(edit self, news: Locale) {
  claim has_same_answers(self, old self)

  // No message is left waiting if that locale is one that it would try.
  claim every index, item in @items {
    if @is_waiting(index) {
      (old self).is_waiting(index)
        and not (item is :readable(wanted, _) and is_tried(news, wanted, @fallback))
    }
  }

  claim every before: Shelf {
    every after: Shelf {
      if (old self).waits_rightly(before) and after.differs_only_in(news, before) {
        @waits_rightly(after)
      }
    }
  }

  if @fallback.any(each => news.covers(each)) { return @wake_all() }
  listed = @waiters.get(news) else return
  for at, index in listed {
    invariant every each in listed[..at] { not @is_waiting(each) }

    @wake(index)
  }
}

// From now on, messages do without the catalogs that haven't come.
pub fn Batch.stop_waiting(edit self) {
  claim @is_late and has_same_answers(self, old self)

  @wake_all()
  @is_late = true
}

fn Batch.wake_all(edit self) {
  for index in 0..@cursor { @wake(index) }
}

fn Batch.wake(edit self, index: Size) {
  if @progress.get(index) is not some(:waiting) { return }
  @progress[index] = :ready
  @waiting_count -= 1
  @woken.push_back(index)
}
