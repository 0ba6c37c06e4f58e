// What a client has sent, and the relay has yet to answer.
import ./protocol
import ./wire

// A backlog is edited in a shared port, where a panic would end the relay.
must only panic explicitly

// The relay reads no further ahead than this. README.md gives the limit.
const full_size = 64 << 10

// This has whole lines, and then perhaps the start of another.
pub type Backlog { bytes: List<u8> = [] }

pub type FirstLine = whole(List<u8>) | unfinished | too_long

pub fn Backlog.new() -> Backlog { Backlog {} }

pub fn Backlog.add(edit self, bytes: [u8]) { @bytes.extend(bytes) }

pub fn Backlog.is_full(self) -> Bool { @bytes.size >= full_size }

pub fn Backlog.first_line(self) -> FirstLine {
  (start, rest) = @bytes.cut('\n')
  line = start.strip_suffix("\r") else start
  if line.size > wire.max_line_size { return :too_long }
  if rest is none { :unfinished } else { :whole(line) }
}

pub fn Backlog.remove_first_line(edit self) {
  if @bytes.find('\n') is some(at) { @bytes.remove_range(0, at + 1) }
}

// Behind a full backlog there may be anything.
pub fn Backlog.may_have_objection(self) -> Bool {
  if @is_full() { return true }
  end = @bytes.find_last('\n') else return false
  @bytes[..end].split('\n').any(line => protocol.is_objection(line))
}
