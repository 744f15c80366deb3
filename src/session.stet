// All that the server knows about one connection. Nothing here waits.
import ./catalog { Catalog }
import ./locale { Locale }
import ./reply { About, Done, Failed, Rendered, Reply, Skipped }
import ./request { NotARequest, Refusal, Render }

pub type Session { catalogs: Map<Locale, Catalog> = Map() }

pub fn Session.new() -> Session { Session {} }

pub fn Session.receive(edit self, line: [u8], edit replies: List<Reply>) fails NotARequest {
  parsed = request.parse(line) catch Refusal(refusal) { return replies.push(:refused(refusal)) }
  match take parsed {
    :render(batch) => @render(batch, edit replies)
    :catalog(locale, catalog) => {
      replies.push(:loaded(About { locale: locale.tag }))
      @catalogs[locale] = catalog
    }
  }
}

fn Session.render(self, batch: Render, edit replies: List<Reply>) {
  for index, name in batch.names {
    text = @text(batch.locale, name) catch skipped {
      replies.push(:failed(Failed { id: batch.id, index, problems: [skipped] }))
      continue
    }

    replies.push(:message(Rendered { id: batch.id, index, locale: batch.locale.tag, text }))
  }

  replies.push(:done(Done { id: batch.id }))
}

fn Session.text(self, locale: Locale, name: Str) -> Text fails Skipped {
  catalog = @catalogs.get(locale)
    else fail Skipped { locale: locale.tag, code: :no_catalog, detail: "there's no such catalog" }
  catalog.messages.get(name)
    else fail Skipped { locale: locale.tag, code: :missing_message, detail: "it isn't translated" }
}
