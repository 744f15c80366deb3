// What the server sends. Each reply is one line of JSON.
import json { Json, RawJson }
import ./fallback { Skipped }
import ./problem { Code }
import ./request { Refusal }

pub type Reply =
  | message(Rendered)
  | failed(Failed)
  | unreadable(Unreadable)
  | done(Done)
  | finding(Finding)
  | partly_checked(Named)
  | audited(Audited)
  | need_catalog(About)
  | loaded(About)
  | refused(Refusal)
  | goodbye(Goodbye)

pub Reply is Json { tag = :member("type") }

// `index` is the message's position in its batch.
pub data Rendered { id: Text, index: Int, locale: Text, text: Text, skipped: List<Skipped> }
pub data Failed { id: Text, index: Int, skipped: List<Skipped> }
pub data Unreadable { id: Text, index: Int, reason: Text }

// `locale` is the catalog that's at fault.
pub data Finding {
  id: Text,
  name: Text,
  values: Map<Text, RawJson>,
  locale: Text,
  code: Code,
  detail: Text,
  text: Text?,  // what a user would read, if the message is still rendered
}

pub data Named { id: Text, name: Text }

pub data Audited {
  id: Text,
  messages: Int,
  findings: Int,
  missing_catalogs: List<Text>,
  canceled: Bool,
}

pub data Done { id: Text }
pub data About { locale: Text }
pub data Goodbye { reason: Text }

pub fn Reply.line(self) -> Text { json.encode(self) + "\n" }
