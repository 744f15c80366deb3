// A batch that's being answered. It takes one message at a time, so that its connection can send
// replies and give way to others in between.
import ./fallback
import ./locale { Locale }
import ./reply { Failed, Rendered, Reply, Unreadable }
import ./request { Item }
import ./shelf { Shelf }

type Progress = ready | waiting | answered

pub type Batch {
  pub readonly id: Text,
  fallback: List<Locale>,
  items: List<Item>,
  progress: List<Progress>,  // one for each item
  cursor: Size,              // No message before this one is ready.
  waiting_count: Size,
  is_late: Bool,
}

pub fn Batch.new(take id: Text, take fallback: List<Locale>, take items: List<Item>) -> Batch {
  progress = List.filled(items.size, Progress.ready)
  Batch { id, fallback, items, progress, cursor: 0, waiting_count: 0, is_late: false }
}

pub fn Batch.has_work(self) -> Bool { @cursor < @items.size }

pub fn Batch.is_finished(self) -> Bool { not @has_work() and @waiting_count == 0 }

pub type Step = answer(Reply) | wants(List<Locale>) | nothing

// Looks at the next message. One that has to wait wants all the unknown catalogs of its chain, so
// that a broader one is already there at the deadline.
pub fn Batch.step(edit self, shelf: Shelf) -> Step {
  require @has_work()

  index = @cursor
  @cursor += 1
  if @progress[index] is not :ready { return :nothing }
  id = @id
  answer: Reply = match @items[index] {
    :unreadable(reason) => :unreadable(Unreadable { id, index, reason })
    :readable(wanted, message) => {
      chain = locale.chain([wanted] + @fallback)
      match fallback.resolve(shelf, chain, message, @is_late) {
        :said(used, text, skipped) =>
          :message(Rendered { id, index, locale: used.tag, text, skipped })
        :failed(skipped) => :failed(Failed { id, index, skipped })
        :waiting => {
          @progress[index] = :waiting
          @waiting_count += 1
          return :wants(shelf.unknown_among(chain))
        }
      }
    }
  }

  @progress[index] = :answered
  :answer(answer)
}

// Tries again the waiting messages that news of this locale might help.
pub fn Batch.hear_of(edit self, news: Locale) {
  is_fallback = @fallback.any(each => news.covers(each))
  for index in 0..@items.size {
    if @progress[index] is not :waiting { continue }
    if is_fallback or @items[index] is :readable(wanted, _) and news.covers(wanted) { @wake(index) }
  }
}

// From now on, messages do without the catalogs that haven't come.
pub fn Batch.stop_waiting(edit self) {
  @is_late = true
  for index in 0..@items.size {
    if @progress[index] is :waiting { @wake(index) }
  }
}

fn Batch.wake(edit self, index: Size) {
  @progress[index] = :ready
  @waiting_count -= 1
  @cursor = min(@cursor, index)
}
