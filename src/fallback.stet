// Decides which locale a message is said in.
import json { Json }
import ./locale { Locale }
import ./message { Message }
import ./problem { Code, Problem }
import ./render { Rendering }
import ./shelf { Shelf }

pub type Outcome =
  | said(locale: Locale, text: Text, skipped: List<Skipped>)
  | failed(skipped: List<Skipped>)
  | waiting

// Why a locale's catalog wasn't used.
pub data Skipped is Json { locale: Text, code: Code, detail: Text }

// Tries each locale of `chain` in turn, on the whole message. Until it's late, it doesn't pass
// over a catalog that may yet come.
pub fn resolve(shelf: Shelf, chain: [Locale], message: Message, is_late: Bool) -> Outcome {
  var skipped = List<Skipped>()
  for locale in chain {
    if not is_late and shelf.get(locale) is none { return :waiting }
    match attempt(shelf, locale, message) {
      :whole(text, _) => return :said(locale, text, skipped)
      :broken(problems) => for problem in problems {
        skipped.push(Skipped { locale: locale.tag, code: problem.code, detail: problem.detail })
      }
    }
  }

  :failed(skipped)
}

fn attempt(shelf: Shelf, locale: Locale, message: Message) -> Rendering {
  match shelf.get(locale) {
    some(:loaded(catalog)) => render.render(catalog, message)
    some(:absent) => :broken([Problem { code: :no_catalog, detail: "there's no such catalog" }])
    none => :broken([Problem { code: :late_catalog, detail: "the catalog didn't come in time" }])
  }
}
