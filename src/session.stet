// All that the server knows about one connection. Nothing here waits.
import ./fallback
import ./locale
import ./reply { About, Done, Failed, Rendered, Reply, Unreadable }
import ./request { NotARequest, Refusal, Render }
import ./shelf { Shelf }

pub type Session { shelf: Shelf = Shelf() }

pub fn Session.new() -> Session { Session {} }

pub fn Session.receive(edit self, line: [u8], edit replies: List<Reply>) fails NotARequest {
  parsed = request.parse(line) catch Refusal(refusal) { return replies.push(:refused(refusal)) }
  match take parsed {
    :render(batch) => @render(batch, edit replies)
    :catalog(locale, catalog) => {
      replies.push(:loaded(About { locale: locale.tag }))
      @shelf.put(locale, catalog)
    }
  }
}

fn Session.render(self, batch: Render, edit replies: List<Reply>) {
  for index in 0..batch.items.size { replies.push(@answer(batch, index)) }
  replies.push(:done(Done { id: batch.id }))
}

fn Session.answer(self, batch: Render, index: Size) -> Reply {
  id = batch.id
  match batch.items[index] {
    :unreadable(reason) => :unreadable(Unreadable { id, index, reason })
    :readable(wanted, message) => match fallback.resolve(
      @shelf,
      locale.chain([wanted] + batch.fallback),
      message,
    ) {
      :said(used, text, skipped) =>
        :message(Rendered { id, index, locale: used.tag, text, skipped })
      :failed(skipped) => :failed(Failed { id, index, skipped })
    }
  }
}
