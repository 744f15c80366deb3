// A batch that's being answered. It takes one message at a time, so that its connection can send
// replies and give way to others in between.
import ./fallback
import ./locale { Locale }
import ./reply { Failed, Rendered, Reply, Unreadable }
import ./request { Item }
import ./shelf { Shelf }

type Progress = ready | waiting | answered

pub type Batch {
  pub readonly id: Text,
  fallback: List<Locale>,
  items: List<Item>,
  progress: List<Progress>,
  cursor: Size,
  waiting_count: Size,
  pub readonly is_late: Bool,
}
  claim @progress.size == @items.size and @cursor <= @items.size
  claim every index in 0..@cursor { @progress[index] is not :ready }
  claim @waiting_count == @progress.count(each => each is :waiting)

  // No message waits after the deadline.
  claim if @is_late { @waiting_count == 0 }

pub spec fn Batch.is_answered(self, index: Int) -> Bool { @progress.get(index) is some(:answered) }

pub spec fn Batch.is_waiting(self, index: Int) -> Bool { @progress.get(index) is some(:waiting) }

// Each message that's waiting still lacks a catalog that's closer than any that can say it.
pub spec fn Batch.waits_rightly(self, shelf: Shelf) -> Bool {
  every index, item in @items {
    if @is_waiting(index) {
      item is :readable(wanted, message)
        and fallback.must_wait(shelf, chain_for(wanted, @fallback), message)
    }
  }
}

pub spec fn has_same_answers(a: Batch, b: Batch) -> Bool {
  a.id == b.id
    and a.items.size == b.items.size
    and every i in 0..a.items.size { a.is_answered(i) == b.is_answered(i) }
}

// Returns none unless it's the answer to a message of the batch with that id.
pub spec fn index_answered_by(answer: Reply, batch_id: Str) -> Int? {
  match answer {
    :message(Rendered { id, index, .. })
        | :failed(Failed { id, index, .. })
        | :unreadable(Unreadable { id, index, .. }) if id == batch_id => index
    else => none
  }
}

pub fn Batch.new(take id: Text, take fallback: List<Locale>, take items: List<Item>) -> Batch {
  claim result.items.size == items.size and every i in 0..items.size { not result.is_answered(i) }
  claim every shelf: Shelf { result.waits_rightly(shelf) }

  progress = List.filled(items.size, Progress.ready)
  Batch { id, fallback, items, progress, cursor: 0, waiting_count: 0, is_late: false }
}

// Some messages are unanswered, and each of those is waiting.
pub spec fn Batch.is_held_up(self) -> Bool {
  (every i in 0..@items.size { @is_answered(i) or @is_waiting(i) })
    and any i in 0..@items.size { @is_waiting(i) }
}

pub fn Batch.has_work(self) -> Bool { @cursor < @items.size }

pub fn Batch.is_finished(self) -> Bool {
  claim result == (not @has_work() and every i in 0..@items.size { @is_answered(i) })

  not @has_work() and @waiting_count == 0
}

pub type Step = answer(Reply) | wants(List<Locale>) | nothing

// Looks at the next message. One that has to wait wants all the unknown catalogs of its chain, so
// that a broader one is already there at the deadline.
pub fn Batch.step(edit self, shelf: Shelf) -> Step {
  require @has_work()

  // An answer is for a message that had none, and whatever it says, the others are left as they
  // were.
  claim match result {
    :answer(given) => index_answered_by(given, @id) is some(at)
      and at == old @cursor
      and not (old self).is_answered(at)
      and @is_answered(at)
      and every i in 0..@items.size { i == at or @progress[i] == (old @progress)[i] }
    :wants(_) | :nothing => has_same_answers(self, old self)
  }

  claim identical(@items, old @items) and @id == old @id and @fallback == old @fallback
  claim if (old self).waits_rightly(shelf) { @waits_rightly(shelf) }

  // A readable message gets just what the fallback decides, labeled with the locale that was used.
  claim if result is not :nothing and @items[old @cursor] is :readable(wanted, message) {
    match fallback.resolve(shelf, chain_for(wanted, @fallback), message, @is_late) {
      :said(used, text, skipped) => result is :answer(:message(said))
        and said.locale == used.tag
        and said.text == text
        and said.skipped == skipped
      :failed(skipped) => result is :answer(:failed(failure)) and failure.skipped == skipped
      :waiting => result is :wants(locales) and every each: Locale {
        locales.has(each) == (is_tried(each, wanted, @fallback) and shelf.get(each) is none)
      }
    }
  }

  // No ready message is skipped, and after the deadline each one is answered.
  claim @cursor == old @cursor + 1
  claim (result is :nothing) == ((old @progress)[old @cursor] is not :ready)
  claim if @is_late { result is not :wants(_) }

  index = @cursor
  @cursor += 1
  if @progress[index] is not :ready { return :nothing }
  id = @id
  answer: Reply = match @items[index] {
    :unreadable(reason) => :unreadable(Unreadable { id, index, reason })
    :readable(wanted, message) => {
      chain = chain_for(wanted, @fallback)
      match fallback.resolve(shelf, chain, message, @is_late) {
        :said(used, text, skipped) =>
          :message(Rendered { id, index, locale: used.tag, text, skipped })
        :failed(skipped) => :failed(Failed { id, index, skipped })
        :waiting => {
          @progress[index] = :waiting
          @waiting_count += 1
          return :wants(shelf.unknown_among(chain))
        }
      }
    }
  }

  @progress[index] = :answered
  :answer(answer)
}

spec fn is_tried(each: Locale, wanted: Locale, fallbacks: [Locale]) -> Bool {
  each.can_stand_in_for(wanted) or any other in fallbacks { each.can_stand_in_for(other) }
}

fn chain_for(wanted: Locale, fallbacks: [Locale]) -> List<Locale> {
  // The message's own locale is first, then its broader ones, and then each fallback in the same
  // way.
  claim result.first() == wanted and locale.is_closest_first(result, [wanted] + fallbacks)
  claim every each: Locale { result.has(each) == is_tried(each, wanted, fallbacks) }

  locale.chain([wanted] + fallbacks)
}

// Tries again the waiting messages that news of this locale might help.
pub fn Batch.hear_of(edit self, news: Locale) {
  claim has_same_answers(self, old self)

  // No message is left waiting if that locale is one that it would try.
  claim every index, item in @items {
    if @is_waiting(index) {
      (old self).is_waiting(index)
        and not (item is :readable(wanted, _) and is_tried(news, wanted, @fallback))
    }
  }

  claim every before: Shelf {
    every after: Shelf {
      if (old self).waits_rightly(before) and after.differs_only_in(news, before) {
        @waits_rightly(after)
      }
    }
  }

  is_fallback = @fallback.any(each => news.covers(each))
  for index in 0..@items.size {
    if @progress[index] is not :waiting { continue }
    if is_fallback or @items[index] is :readable(wanted, _) and news.covers(wanted) { @wake(index) }
  }
}

// From now on, messages do without the catalogs that haven't come.
pub fn Batch.stop_waiting(edit self) {
  claim @is_late and has_same_answers(self, old self)

  for index in 0..@items.size {
    if @progress[index] is :waiting { @wake(index) }
  }

  @is_late = true
}

fn Batch.wake(edit self, index: Size) {
  require index < @progress.size and @progress[index] is :waiting

  @progress[index] = :ready
  @waiting_count -= 1
  @cursor = min(@cursor, index)
}
