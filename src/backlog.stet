// Keeps track of the catalogs in the input that a session has yet to be given. Only they may put a
// deadline off. A place in the input is counted in bytes, from the connection's start.
import ./json_text { first_token, text_of }
import ./request { Kind }

pub type Backlog {
  taken: Size = 0,     // where the first unread line begins
  searched: Size = 0,  // where the next search begins, so that no line is searched twice
  searched_at: MonotonicTime,
  catalogs: Deque<Queued> = Deque(),  // the last one that each search found, until it's taken
}

// `came_after` is the time of the search before the one that found it.
type Queued { end: Size, came_after: MonotonicTime }

pub fn Backlog.new(now: MonotonicTime) -> Backlog { Backlog { searched_at: now } }

// `unread` has to hold all that had arrived by `now`, and hasn't been taken.
pub fn Backlog.search(edit self, unread: [u8], now: MonotonicTime) {
  fresh = unread.slice(@searched - @taken, unread.size) else panic("input only goes by `take_line`")
  if find_last_catalog(fresh) is some(at) {
    @catalogs.push_back(Queued { end: place_after(@searched, at + 1), came_after: @searched_at })
  }

  if fresh.find_last('\n') is some(at) { @searched = place_after(@searched, at + 1) }
  @searched_at = now
}

// The size includes the line's ending.
pub fn Backlog.take_line(edit self, size: Size) {
  @taken = place_after(@taken, size)
  @searched = max(@searched, @taken)
  if @catalogs.first() is some(next) and next.end <= @taken { _ = @catalogs.pop_front() }
}

fn place_after(start: Size, size: Size) -> Size {
  Size.of(start + size) else panic("a connection sends under 2^56 bytes")
}

// Each catalog that had arrived by this time has been taken, so deadlines up to it may pass.
pub fn Backlog.caught_up_to(self) -> MonotonicTime {
  @catalogs.first()?.came_after else @searched_at
}

// Where the last whole line that's a `catalog` or a `no_catalog` has its newline.
fn find_last_catalog(lines: [u8]) -> Size? {
  claim if result is some(at) { at < lines.size }

  var end = try lines.find_last('\n')
  loop {
    (before, line) = lines[..end].cut_last('\n')
    if is_catalog(line else before) { return end }
    if line is none { return none }
    end = before.size
  }
}

// This reads just the line's own members, which costs far less than `request.parse`. It doesn't
// check the JSON, so it may also pass a catalog that's faulty.
fn is_catalog(line: [u8]) -> Bool {
  var rest = line, depth = 0, name: Text? = none, kind: Kind? = none
  while rest.first() is some(byte) {
    token = first_token(rest)
    rest = rest[token.size..]
    match byte {
      '{' | '[' => depth += 1
      '}' | ']' => depth -= 1
      ',' if depth == 1 => name = none
      '"' if depth == 1 => match name {
        none => {
          name = text_of(token)

          // No catalog has an id, so there's seldom any need to look through a batch's messages.
          if name == "id" { return false }
        }
        some("type") => kind = Kind.from_name(text_of(token))
        else => {}
      }
      else => {}
    }
  }

  kind is some(:catalog | :no_catalog)
}
