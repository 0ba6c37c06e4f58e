// Handles one connection. A write gets its reply only once it's on disk.
import error
import net
import server/auth_throttle
import server/config
import server/listener { Connection }
import server/rules
import ./protocol
import ./refusal { Refusal }
import ./state { database }
import ./words

const max_greeting_size = 1_024
const max_line_size = words.max_prose_size + 100

pub const options: listener.Options = listener.Options {
  shutdown_timeout: 4s,
  files_per_connection: 0,
  memory_per_connection: 128 << 10,
}

pub fn handle_connection(edit connection: Connection, notaries: config.Tokens) {
  converse(edit connection, notaries) catch e {
    match e {
      Refusal(refusal) => send_refusal(edit connection, refusal)
      error.Error(failure) => {
        Log.line("can't save a change: {failure}")
        connection.send("ERR down the relay can't save, so that may or may not have been done\n")
      }
      listener.EndReason(reason) => fail reason
    }
  }
}

// A refusal that reaches this far ends the connection.
fn converse(edit connection: Connection, notaries: config.Tokens) {
  connection.mark_idle()
  match protocol.parse_greeting(connection.read_line(max_greeting_size)) {
    :notary(token) => {
      :valid(notary) =
        auth_throttle.verify_token_text(connection.socket, token, notaries) else fail Refusal.denied
      connection.send("OK {notary}\n")
      serve_desk(edit connection, notary)
    }
  }
}

fn serve_desk(edit connection: Connection, notary: Str) {
  loop {
    connection.mark_idle()
    line = connection.read_line(max_line_size)
    {
      match protocol.parse_desk_request(line) {
        :new(title) => {
          id = database.change(rules.no_caller(), (state, _) => state.add_reading(notary, title))
          connection.send("OK {id.1}\n")
        }
        :list => send_listing(
          edit connection,
          database.state().readings_of(notary).map(row => "{row.key().1} {row.value().title}"),
        )
      }
    } catch Refusal(refusal) {
      send_refusal(edit connection, refusal)
    }
  }
}

fn send_listing(edit connection: Connection, lines: [Text]) {
  connection.send("OK {lines.size}\n")
  for line in lines { connection.send("{line}\n") }
}

fn send_refusal(edit connection: Connection, refusal: Refusal) {
  connection.send("ERR {refusal.name} {refusal.explanation}\n")
}

// The listener calls this whenever a connection ends, unless handle_connection returned normally.
pub fn send_goodbye(socket: net.Conn, reason: listener.EndReason) {
  goodbye = match reason {
    :full => "BYE full\n"
    :idle => "BYE silent\n"
    :draining => "BYE stopping\n"
    :too_long => "BYE too_long\n"
    :stopped(_) | :closed | :aborted => return
  }

  _ = Net.write(socket, goodbye)
}
