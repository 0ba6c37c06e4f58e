// How a scene talks to the relay.
import net
import tasks
import server/scenarios { write_bytes }

pub const longest_text: Text = "x".repeat(16_000)

// A socket holds 64 KB that its client hasn't read, and the relay may hold back as much again. So
// before it has sent this many of the longest lines, the relay has to wait for the client.
pub const lines_to_stall = (2 * (64 << 10)).ceil_div(longest_text.size) + 1

// ## Named connections

// Sends a request on the named connection, which stays open, and returns the lines that arrive.
pub fn send(connection: Str, request: Str) -> List<Text> {
  lines_of(write_bytes(connection, "{request}\n", 5s))
}

pub fn receive(connection: Str) -> List<Text> { lines_of(write_bytes(connection, "", 200ms)) }

// Sends a request, and returns its reply without the notices around it.
pub fn reply_to(connection: Str, request: Str) -> List<Text> {
  send(connection, request).filter(line => not line.starts_with("* "))
}

// Sends a command that has to succeed.
pub fn order(connection: Str, command: Str) { expect send(connection, command).has("OK") }

pub fn lines_of(reply: scenarios.Reply) -> List<Text> {
  reply.bytes().utf8_lossy().lines().map(brief)
}

// Leaves out an entry's number and time, and a refusal's explanation.
fn brief(line: Str) -> Text {
  words = line.words().list()
  match words {
    ["ERR", word, ..] => "ERR {word}"
    ["*", _, _, ..] => "* {words[3..].join(" ")}"
    [_, at, ..] if at.ends_with("Z") => words[2..].join(" ")
    else => line
  }
}

// ## Slow connections

// Joins on a socket that takes lines only when it's told to. A named connection takes them whenever
// it sends, so it can't speak while it's behind.
pub fn join_slowly(code: Str) -> net.Conn {
  socket = net.connect("127.0.0.1", scenarios.port)
  socket.add("JOIN {code}\n")
  expect catch_up(socket)[0].starts_with("OK ")
  _ = receive("nora")
  socket
}

pub fn catch_up(socket: net.Conn) -> List<Text> {
  var taken = List<u8>()
  while tasks.limit_waits(100ms, () => Net.read(socket, edit taken, 64 << 10)) is :ok(_) {}
  taken.utf8_lossy().lines().map(brief)
}
