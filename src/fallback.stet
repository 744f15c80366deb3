// Decides which locale a message is said in.
import json { Json }
import ./locale { Locale }
import ./message { Message }
import ./problem { Code, Problem }
import ./render { Rendering }
import ./shelf { Shelf }

pub type Outcome =
  | said(locale: Locale, text: Text, skipped: List<Skipped>)
  | failed(skipped: List<Skipped>)
  | waiting

// Why a locale's catalog wasn't used.
pub data Skipped is Json { locale: Text, code: Code, detail: Text }

// Tries each locale of `chain` in turn, on the whole message. Until it's late, it doesn't pass
// over a catalog that may yet come.
pub fn resolve(shelf: Shelf, chain: [Locale], message: Message, is_late: Bool) -> Outcome {
  // The text is all from one catalog, and no closer one could say it or is still worth waiting for.
  claim if result is :said(used, text, _) {
    shelf.catalog(used) is some(catalog)
      and render.render(catalog, message) is :whole(whole_text, _)
      and text == whole_text
  }

  claim if result is :said(used, _, _) {
    any at in 0..chain.size {
      chain[at] == used and are_passed_over(shelf, chain[..at], message, is_late)
    }
  }

  // It waits just when it's before the deadline, and for a catalog that's closer than any that can
  // say it.
  claim (result is :waiting) == (not is_late and must_wait(shelf, chain, message))

  // It only fails when there's nothing left to try.
  claim if result is :failed(_) { are_passed_over(shelf, chain, message, is_late) }

  var skipped = List<Skipped>()
  for at, locale in chain {
    invariant are_passed_over(shelf, chain[..at], message, is_late)

    if not is_late and shelf.get(locale) is none { return :waiting }
    match attempt(shelf, locale, message) {
      :whole(text, _) => return :said(locale, text, skipped)
      :broken(problems) => for problem in problems {
        skipped.push(Skipped { locale: locale.tag, code: problem.code, detail: problem.detail })
      }
    }
  }

  :failed(skipped)
}

pub spec fn must_wait(shelf: Shelf, chain: [Locale], message: Message) -> Bool {
  any at in 0..chain.size {
    shelf.get(chain[at]) is none and are_passed_over(shelf, chain[..at], message, false)
  }
}

spec fn are_passed_over(shelf: Shelf, locales: [Locale], message: Message, is_late: Bool) -> Bool {
  every locale in locales {
    match shelf.get(locale) {
      some(:loaded(catalog)) => render.render(catalog, message) is :broken(_)
      some(:absent) => true
      none => is_late
    }
  }
}

fn attempt(shelf: Shelf, locale: Locale, message: Message) -> Rendering {
  match shelf.get(locale) {
    some(:loaded(catalog)) => render.render(catalog, message)
    some(:absent) => :broken([Problem { code: :no_catalog, detail: "there's no such catalog" }])
    none => :broken([Problem { code: :late_catalog, detail: "the catalog didn't come in time" }])
  }
}
