// What the server sends. Each reply is one line of JSON.
import json { Json }
import ./problem { Code }
import ./request { Refusal }

pub type Reply =
  | message(Rendered)
  | failed(Failed)
  | unreadable(Unreadable)
  | done(Done)
  | loaded(About)
  | refused(Refusal)
  | goodbye(Goodbye)

pub Reply is Json { tag = :member("type") }

// `index` is the message's position in its batch.
pub data Rendered { id: Text, index: Int, locale: Text, text: Text }
pub data Failed { id: Text, index: Int, problems: List<Skipped> }
pub data Unreadable { id: Text, index: Int, reason: Text }

// Why a locale's catalog wasn't used.
pub data Skipped { locale: Text, code: Code, detail: Text }

pub data Done { id: Text }
pub data About { locale: Text }
pub data Goodbye { reason: Text }

pub fn Reply.line(self) -> Text { json.encode(self) + "\n" }
