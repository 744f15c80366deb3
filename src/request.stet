// What a caller may send. Each request is one line of JSON.
import json
import ./catalog { Catalog }
import ./json_text { without_non_finite }
import ./locale { Locale }
import ./message { Message }

pub const max_line_size = 4 << 20
const max_batch_size = 10_000
const max_fallbacks = 4
const default_deadline_ms = 1000
const max_deadline_ms = 60_000
const max_id_length = 128

pub type Request =
  | render(Render)
  | catalog(locale: Locale, catalog: Catalog)
  | no_catalog(Locale)
  | audit(StartAudit)
  | cancel(id: Text)

// `patience` is how long to wait for catalogs.
pub data Render { id: Text, patience: Duration, fallback: List<Locale>, items: List<Item> }

pub data StartAudit { id: Text, patience: Duration, locale: Locale, source: Locale }

// A message that can't be read fails by itself, and not with its batch.
pub type Item = readable(locale: Locale, message: Message) | unreadable(reason: Text)

// The line isn't in this protocol at all.
pub data NotARequest { reason: Text }

// The line is a request, but it can't be carried out.
pub data Refusal { id: Text? = none, locale: Text? = none, reason: Text }

pub fn parse(line: [u8]) -> Request fails NotARequest | Refusal {
  // These options, and the second try, keep one message's odd values from making the whole line
  // unreadable.
  options = json.Options { allow_duplicates: true, keep_deeper_raw: true }
  document = json.parse_with(line, options) catch _ {
    json.parse_with(without_non_finite(line).utf8_lossy(), options) catch e {
      fail NotARequest { reason: "{e}" }
    }
  }

  root = document.root()
  read(root, is_utf8: line.utf8() is not none) catch json.Error(e) {
    fail Refusal { id: echo(root.at("id")), locale: echo(root.at("locale")), reason: "{e}" }
  }
}

fn echo(node: json.Node) -> Text? { copy (try node.as_text()) }

// A request's `type`.
pub type Kind = render | catalog | no_catalog | audit | cancel

fn read(root: json.Node, is_utf8: Bool) -> Request {
  kind = Kind.from_name(root.at("type").as_text() else "")
    else fail NotARequest { reason: `"type" isn't a kind of request` }

  // A batch can do with U+FFFD for its broken characters, but a catalog would be garbled for good.
  if not is_utf8 and kind is not :render { fail root.error("must be in UTF-8") }
  match kind {
    :render => :render(read_render(root))
    :catalog => {
      root.deny_unknown_names([
        "type", "locale", "messages", "terms", "plurals", "ordinals", "numbers", "date_names",
        "styles",
      ])
      :catalog(read_locale(root.at("locale")), catalog.read(root))
    }
    :no_catalog => {
      root.deny_unknown_names(["type", "locale"])
      :no_catalog(read_locale(root.at("locale")))
    }
    :audit => :audit(read_audit(root))
    :cancel => {
      root.deny_unknown_names(["type", "id"])
      :cancel(read_id(root))
    }
  }
}

fn read_render(root: json.Node) -> Render {
  root.deny_unknown_names(["type", "id", "locale", "fallback", "deadline_ms", "messages"])
  usual_locale = read_locale(root.at("locale"))
  Render {
    id: read_id(root),
    patience: read_patience(root.at("deadline_ms")),
    fallback: root.at("fallback").opt_list(0, max_fallbacks, read_locale) else [],
    items: root.at("messages").list(0, max_batch_size, node => {
      read_item(node, usual_locale) catch e { :unreadable("{e}") }
    }),
  }
}

fn read_item(node: json.Node, usual_locale: Locale) -> Item {
  node.deny_unknown_names(["name", "values", "locale"])
  own_locale = node.at("locale")
  :readable(
    if own_locale.has_value() { read_locale(own_locale) } else { usual_locale },
    message.read(node),
  )
}

fn read_audit(root: json.Node) -> StartAudit {
  root.deny_unknown_names(["type", "id", "locale", "source", "deadline_ms"])
  StartAudit {
    id: read_id(root),
    patience: read_patience(root.at("deadline_ms")),
    locale: read_locale(root.at("locale")),
    source: read_locale(root.at("source")),
  }
}

fn read_id(root: json.Node) -> Text { root.at("id").text(1, max_id_length) }

fn read_locale(node: json.Node) -> Locale {
  locale.parse(node.text()) else fail node.error("must be a language tag, such as pt-BR")
}

fn read_patience(node: json.Node) -> Duration {
  Duration.from_ms(node.opt_int(0, max_deadline_ms) else default_deadline_ms)
}
