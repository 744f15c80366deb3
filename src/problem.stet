// Why a message can't be rendered.
import ./message { ValueKind }

// Callers' programs read these names, so they're part of the protocol.
pub type Code =
  | no_catalog
  | late_catalog
  | missing_message
  | bad_syntax
  | missing_term
  | term_cycle
  | bad_rules
  | bad_style
  | missing_value
  | wrong_value
  | missing_branch
  | too_large
  | uses_other  // Only an audit reports this and the rest, since the message is still rendered.
  | drops_style
  | drops_value

// The detail is for people, and its wording may change.
pub data Problem { code: Code, detail: Text }

// The complaint ends a sentence that begins as "n is a date, and".
pub fn wrong_value(name: Str, kind: ValueKind, complaint: Str) -> Problem {
  Problem { code: :wrong_value, detail: "{name} is {kind.noun}, and {complaint}" }
}

pub fn wrong_kind(name: Str, kind: ValueKind, wanted: ValueKind) -> Problem {
  wrong_value(name, kind, "has to be {wanted.noun}")
}
