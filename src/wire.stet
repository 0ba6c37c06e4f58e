// The forms that lines take on a connection.
import server/listener { Connection }
import ./refusal { Refusal }
import ./words

pub const max_line_size = words.max_prose_size + 100

pub fn send_listing(edit connection: Connection, lines: [Text]) {
  connection.send("OK {lines.size}\n")
  for line in lines { connection.send("{line}\n") }
}

pub fn send_refusal(edit connection: Connection, refusal: Refusal) {
  connection.send("ERR {refusal.name} {refusal.explanation}\n")
}
