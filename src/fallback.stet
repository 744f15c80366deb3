// Decides which locale a message is said in.
import json { Json }
import ./locale { Locale }
import ./message { Message }
import ./problem { Code, Problem }
import ./render { Rendering }
import ./shelf { Shelf }

pub type Outcome =
  | said(locale: Locale, text: Text, skipped: List<Skipped>)
  | failed(skipped: List<Skipped>)
  | waiting

// Why a locale's catalog wasn't used.
pub data Skipped is Json { locale: Text, code: Code, detail: Text }

// Tries each locale of `chain` in turn, on the whole message. Until it's late, it doesn't pass
// over a catalog that may yet come.
pub fn resolve(shelf: Shelf, chain: [Locale], message: Message, is_late: Bool) -> Outcome {
  // The text is all from one catalog, and no closer one could say it or is still worth waiting for.
  claim if result is :said(used, text, _) {
    shelf.catalog(used) is some(catalog)
      and render.render(catalog, message) is :whole(whole_text, _)
      and text == whole_text
  }

  claim if result is :said(used, _, _) {
    any at in 0..chain.size {
      chain[at] == used and are_passed_over(shelf, chain[..at], message, is_late)
    }
  }

  // It waits just when it's before the deadline, and for a catalog that's closer than any that can
  // say it.
  claim (result is :waiting) == (not is_late and must_wait(shelf, chain, message))

  // It only fails when there's nothing left to try.
  claim if result is :failed(_) { are_passed_over(shelf, chain, message, is_late) }

  // A reply gives a reason for each locale that was passed over, and for no other.
  claim match result {
    :said(used, _, reasons) => any at in 0..chain.size {
      chain[at] == used and explains(reasons, chain[..at])
    }
    :failed(reasons) => explains(reasons, chain)
    :waiting => true
  }

  var skipped = List<Skipped>()
  for at, locale in chain {
    invariant are_passed_over(shelf, chain[..at], message, is_late)

    if not is_late and shelf.get(locale) is none { return :waiting }
    match attempt(shelf, locale, message) {
      :whole(text, _) => return :said(locale, text, skipped)
      :broken(problems) => for count, problem in problems {
        invariant explains(skipped, chain[..if count == 0 { at } else { at + 1 }])

        spec before = skipped
        skipped.push(Skipped { locale: locale.tag, code: problem.code, detail: problem.detail })
        proof one_more_reason(before, skipped[before.size], chain, at)
      }
    }
  }

  :failed(skipped)
}

pub spec fn must_wait(shelf: Shelf, chain: [Locale], message: Message) -> Bool {
  any at in 0..chain.size {
    shelf.get(chain[at]) is none and are_passed_over(shelf, chain[..at], message, false)
  }
}

spec fn are_passed_over(shelf: Shelf, locales: [Locale], message: Message, is_late: Bool) -> Bool {
  every locale in locales {
    match shelf.get(locale) {
      some(:loaded(catalog)) => render.render(catalog, message) is :broken(_)
      some(:absent) => true
      none => is_late
    }
  }
}

spec fn explains(reasons: [Skipped], locales: [Locale]) -> Bool {
  (every locale in locales {
    any reason in reasons { reason.locale == locale.tag }
  })
    and every reason in reasons {
      any locale in locales { reason.locale == locale.tag }
    }
}

proof fn one_more_reason(reasons: [Skipped], next: Skipped, chain: [Locale], at: Int) {
  require 0 <= at < chain.size, next.locale == chain[at].tag
  require explains(reasons, chain[..at]) or explains(reasons, chain[..at + 1])
  claim explains(reasons + [next], chain[..at + 1])
}

fn attempt(shelf: Shelf, locale: Locale, message: Message) -> Rendering {
  claim if result is :broken(problems) { problems.size > 0 }

  match shelf.get(locale) {
    some(:loaded(catalog)) => render.render(catalog, message)
    some(:absent) => :broken([Problem { code: :no_catalog, detail: "there's no such catalog" }])
    none => :broken([Problem { code: :late_catalog, detail: "the catalog didn't come in time" }])
  }
}
