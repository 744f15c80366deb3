// All that the server knows about one connection. Nothing here waits.
import ./catalog { Catalog }
import ./locale { Locale }
import ./problem { Problem }
import ./render { Rendering }
import ./reply { About, Done, Failed, Rendered, Reply, Skipped, Unreadable }
import ./request { Item, NotARequest, Refusal, Render }

pub type Session { catalogs: Map<Locale, Catalog> = Map() }

pub fn Session.new() -> Session { Session {} }

pub fn Session.receive(edit self, line: [u8], edit replies: List<Reply>) fails NotARequest {
  parsed = request.parse(line) catch Refusal(refusal) { return replies.push(:refused(refusal)) }
  match take parsed {
    :render(batch) => @render(batch, edit replies)
    :catalog(locale, catalog) => {
      replies.push(:loaded(About { locale: locale.tag }))
      @catalogs[locale] = catalog
    }
  }
}

fn Session.render(self, batch: Render, edit replies: List<Reply>) {
  for index, item in batch.items { replies.push(@answer(batch.id, index, item)) }
  replies.push(:done(Done { id: batch.id }))
}

fn Session.answer(self, id: Str, index: Int, item: Item) -> Reply {
  match item {
    :unreadable(reason) => :unreadable(Unreadable { id, index, reason })
    :readable(locale, message) => {
      rendering: Rendering = match @catalogs.get(locale) {
        some(catalog) => render.render(catalog, message)
        none => :broken([Problem { code: :no_catalog, detail: "there's no such catalog" }])
      }

      match rendering {
        :whole(text) => :message(Rendered { id, index, locale: locale.tag, text })
        :broken(found) => {
          problems =
            found.map(each => Skipped { locale: locale.tag, code: each.code, detail: each.detail })
          :failed(Failed { id, index, problems })
        }
      }
    }
  }
}
