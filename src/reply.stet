// What the server sends. Each reply is one line of JSON.
import json { Json }
import ./fallback { Skipped }
import ./request { Refusal }

pub type Reply =
  | message(Rendered)
  | failed(Failed)
  | unreadable(Unreadable)
  | done(Done)
  | need_catalog(About)
  | loaded(About)
  | refused(Refusal)
  | goodbye(Goodbye)

pub Reply is Json { tag = :member("type") }

// `index` is the message's position in its batch.
pub data Rendered { id: Text, index: Int, locale: Text, text: Text, skipped: List<Skipped> }
pub data Failed { id: Text, index: Int, skipped: List<Skipped> }
pub data Unreadable { id: Text, index: Int, reason: Text }

pub data Done { id: Text }
pub data About { locale: Text }
pub data Goodbye { reason: Text }

pub fn Reply.line(self) -> Text { json.encode(self) + "\n" }
