// Decides which locale a message is said in.
import json { Json }
import ./locale { Locale }
import ./message { Message }
import ./problem { Code, Problem }
import ./render { Rendering }
import ./shelf { Shelf }

pub type Outcome =
  | said(locale: Locale, text: Text, skipped: List<Skipped>)
  | failed(skipped: List<Skipped>)

// Why a locale's catalog wasn't used.
pub data Skipped is Json { locale: Text, code: Code, detail: Text }

// Tries each locale of `chain` in turn, on the whole message.
pub fn resolve(shelf: Shelf, chain: [Locale], message: Message) -> Outcome {
  var skipped = List<Skipped>()
  for locale in chain {
    match attempt(shelf, locale, message) {
      :whole(text) => return :said(locale, text, skipped)
      :broken(problems) => for problem in problems {
        skipped.push(Skipped { locale: locale.tag, code: problem.code, detail: problem.detail })
      }
    }
  }

  :failed(skipped)
}

fn attempt(shelf: Shelf, locale: Locale, message: Message) -> Rendering {
  catalog = shelf.catalog(locale)
    else return :broken([Problem { code: :no_catalog, detail: "there's no such catalog" }])
  render.render(catalog, message)
}
