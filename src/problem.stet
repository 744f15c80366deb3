// Why a message can't be rendered.

// Callers' programs read these names, so they're part of the protocol.
pub type Code =
  | no_catalog
  | late_catalog
  | missing_message
  | bad_syntax
  | missing_term
  | term_cycle
  | bad_rules
  | bad_style
  | missing_value
  | wrong_value
  | missing_branch
  | too_large
  | uses_other  // Only an audit reports this and the rest, since the message is still rendered.
  | drops_style
  | drops_value

// The detail is for people, and its wording may change.
pub data Problem { code: Code, detail: Text }
