// Why a message can't be rendered.
import json { Json }

// Callers' programs read these names, so they're part of the protocol.
pub type Code = no_catalog | missing_message

// The detail is for people, and its wording may change.
pub data Problem is Json { code: Code, detail: Text }
