table Line   | text: Str                             | is_catalog: Bool {
  catalog    | `{"locale":"fr","type":"catalog"}`    | true
  no_catalog | `{"type":"no_catalog","locale":"fr"}` | true
  batch      | `{"messages":[{"name":"catalog"}],"type":"render"}` | false
  cancel     | `{"type":"cancel","id":"catalog"}`    | false
}

// A line is split at `cut`, and a search may come between its two pieces.
type Step = send(Line, cut: u8, is_searched_between: Bool) | search | take_line

// `seen_at` is the first search after all of it had arrived. Searches are numbered from 1.
data Sent { line: Line, seen_at: Int }

test "a deadline is put off just while a catalog that had come when it was seen is unread" (
  steps: List<Step>,
  ends_with_crlf: Bool,
) {
  start = Clock.monotonic()
  ending = if ends_with_crlf { "\r\n" } else { "\n" }
  var backlog = Backlog(start), unread = "", sent = Deque<Sent>(), searches = 0
  for step in steps {
    match step {
      :send(line, cut, is_searched_between) => {
        text = line.text + ending
        at = Int(cut) % text.size
        unread.add(text[..at])
        if is_searched_between {
          searches += 1
          backlog.search(unread, start + 1s * searches)
        }

        unread.add(text[at..])
        sent.push_back(Sent { line, seen_at: searches + 1 })
      }
      :search => {
        searches += 1
        backlog.search(unread, start + 1s * searches)
      }
      :take_line => if sent.pop_front() is some(first) {
        size = first.line.text.size + ending.size
        unread = copy unread[size..]
        backlog.take_line(size)
      }
    }

    for due_at in 1..=searches {
      is_put_off = backlog.caught_up_to() < start + 1s * due_at
      expect is_put_off == sent.any(each => each.line.is_catalog and each.seen_at <= due_at)
    }

    expect backlog.caught_up_to() <= start + 1s * searches
  }
}
