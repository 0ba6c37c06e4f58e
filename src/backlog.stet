// What a client has sent, and the relay has yet to answer.
import ./protocol
import ./wire

// A backlog is edited in a shared port, where a panic would end the relay.
must only panic explicitly

// The relay reads no further ahead than this. README.md gives the limit.
const full_size = 64 << 10

// A connection's tasks share its backlog through this, and each connection provides its own. One
// for the whole relay couldn't grow when memory is short, and then any request would end its
// connection.
pub shared port SharedBacklog = Backlog {
  add,
  remove_first_line,
  first_line,
  is_full,
  may_have_objection,
  last_input_at,
}

pub type Backlog {
  bytes: List<u8> = [],  // whole lines, and then perhaps the start of another
  // Where the last whole `OBJECT` ends, or 0. A search for one after each reply would be too slow.
  objections_end: Size = 0,
  last_input_at: MonotonicTime,
}

pub type FirstLine = whole(List<u8>) | unfinished | too_long

pub fn Backlog.new(now: MonotonicTime) -> Backlog { Backlog { last_input_at: now } }

pub fn Backlog.add(edit self, bytes: [u8], now: MonotonicTime) {
  var at = if @bytes.find_last('\n') is some(end) { end + 1 } else { 0 }

  // `extend` would double a full backlog's memory, and keep that as long as the connection lasts.
  @bytes = concat([@bytes, bytes])
  @last_input_at = now
  while @bytes[at..].cut('\n') is (line, some(rest)) {
    at = @bytes.size - rest.size
    if protocol.is_objection(line) { @objections_end = at }
  }
}

pub fn Backlog.last_input_at(self) -> MonotonicTime { @last_input_at }

pub fn Backlog.is_full(self) -> Bool { @bytes.size >= full_size }

pub fn Backlog.first_line(self) -> FirstLine {
  (start, rest) = @bytes.cut('\n')
  line = start.strip_suffix("\r") else start
  if line.size > wire.max_line_size { return :too_long }
  if rest is none { :unfinished } else { :whole(line) }
}

pub fn Backlog.remove_first_line(edit self) {
  at = @bytes.find('\n') else return
  @bytes.remove_range(0, at + 1)
  @objections_end = max(@objections_end - (at + 1), 0)
}

// Behind a full backlog there may be anything.
pub fn Backlog.may_have_objection(self) -> Bool { @objections_end > 0 or @is_full() }
