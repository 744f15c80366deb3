// How a catalog writes lists.
import json { Json }

type Joiner = Text where it.size <= 64

pub data Joiners is Json { between: Joiner, last: Joiner? = none, pair: Joiner? = none }

pub fn Joiners.join(self, items: [Text]) -> Text {
  claim result.bytes == @spelling(items, items.size)

  last = @last else @between
  final = if items.size == 2 { @pair else last } else { last }
  var text = ""
  for at, item in items {
    if at > 0 {
      text.add(if at == items.size - 1 { final } else { @between })
    }

    text.add(item)
  }

  text
}

// Each of the first `count` items, once and in order, with nothing else but the joining words.
pub spec fn Joiners.spelling(self, items: [Text], count: Int) -> [u8] {
  if not 0 < count <= items.size { return [] }
  @spelling(items, count - 1) + @word_before(count, items.size) + items[count - 1].bytes
}

// `place` counts from 1.
spec fn Joiners.word_before(self, place: Int, length: Int) -> [u8] {
  if place == 1 { return [] }
  if length == 2 and @pair is some(pair) { return pair.bytes }
  if place == length and @last is some(last) { return last.bytes }
  @between.bytes
}
