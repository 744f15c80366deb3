// Works on a line of JSON as it's written, without parsing or checking it.
import json

// The string at the start, with its quotes, or else one byte. A string that isn't closed takes all.
pub fn first_token(bytes: [u8]) -> [u8] {
  claim result.size <= bytes.size

  if bytes.first() != '"' { return bytes.first_items(1) }
  var at = 1
  while at < bytes.size {
    if bytes[at] == '"' { return bytes[..at + 1] }
    at += if bytes[at] == '\\' { 2 } else { 1 }
  }

  bytes
}

// It's empty if that isn't a JSON string.
pub fn text_of(token: [u8]) -> Text { json.unquote(token.utf8_lossy()) else "" }

// These aren't JSON, but some libraries write them, as Python's does.
const non_finite_words: List<Text> = ["NaN", "Infinity", "-Infinity"]

// Each becomes a number that's too large for any use, so it only spoils what holds it.
pub fn without_non_finite(line: [u8]) -> List<u8> {
  var mended = List<u8>(), rest = line
  while not rest.is_empty() {
    if non_finite_words.first_where(each => rest.starts_with(each)) is some(word) {
      mended.extend(" 1e999 ")
      rest = rest[word.size..]
    } else {
      token = first_token(rest)
      mended.extend(token)
      rest = rest[token.size..]
    }
  }

  mended
}
