// Handles a connection from its greeting until it enters a reading.
import error
import net
import server/auth_throttle
import server/config
import server/listener { Connection }
import server/rules
import ./invitations
import ./protocol
import ./refusal { Refusal }
import ./relay
import ./reports
import ./state { database }
import ./wire

const max_greeting_size = 1_024

pub fn options(silence: Duration) -> listener.Options {
  listener.Options {
    idle_timeout: silence,
    write_timeout: silence,
    shutdown_timeout: 4s,
    files_per_connection: 0,
    memory_per_connection: 128 << 10,
  }
}

pub fn handle_connection(edit connection: Connection, notaries: config.Tokens) {
  claim before relay.attend(_, pass) {
    match pass {
      :notary((notary, _)) => has_signed_in(notary)
      :code(hash) => any protocol.parse_greeting(_) returned :join(code) {
        invitations.hash(code) == hash
      }
    }
  }

  claim before state.State.add_reading(_, notary, _, _) { has_signed_in(notary) }
  claim before reports.readings(_, notary) { has_signed_in(notary) }

  converse(edit connection, notaries) catch e {
    match e {
      Refusal(refusal) => wire.send_refusal(edit connection, refusal)
      error.Error(failure) => {
        Log.line("can't save a change: {failure}")
        connection.send("ERR down the relay can't save, so that may or may not have been done\n")
      }
      listener.EndReason(reason) => fail reason
    }
  }
}

spec fn has_signed_in(notary: Str) -> Bool {
  any auth_throttle.verify_token_text(_, _, _) returned :valid(name) { name == notary }
}

// A refusal that reaches this far ends the connection.
fn converse(edit connection: Connection, notaries: config.Tokens) {
  connection.mark_idle()
  match protocol.parse_greeting(connection.read_line(max_greeting_size)) {
    :notary(token) => {
      :valid(notary) =
        auth_throttle.verify_token_text(connection.socket, token, notaries) else fail Refusal.denied
      connection.send("OK {notary}\n")
      serve_desk(edit connection, notary)
    }
    // A code has 128 random bits, so guesses needn't be throttled.
    :join(code) => relay.attend(edit connection, :code(invitations.hash(code)))
  }
}

fn serve_desk(edit connection: Connection, notary: Str) {
  loop {
    connection.mark_idle()
    line = connection.read_line(wire.max_line_size)
    {
      match protocol.parse_desk_request(line) {
        :ping => connection.send("OK\n")
        :new(title) => {
          (_, number) = database.change(
            rules.no_caller(),
            (state, tx) => state.add_reading(notary, title, tx.now),
          )
          connection.send("OK {number}\n")
        }
        :list =>
          wire.send_lines(edit connection, wire.listing(reports.readings(database.state(), notary)))
        :chair(number) => return relay.attend(edit connection, :notary((notary, number)))
      }
    } catch Refusal(refusal) {
      wire.send_refusal(edit connection, refusal)
    }
  }
}

// The listener calls this whenever a connection ends, unless handle_connection returned normally.
pub fn send_goodbye(socket: net.Conn, reason: listener.EndReason) {
  goodbye = match reason {
    :full => "BYE full\n"
    :idle => "BYE silent\n"
    :draining => "BYE stopping\n"
    :too_long => "BYE too_long\n"
    :stopped(_) | :closed | :aborted => return
  }

  _ = Net.write(socket, goodbye)
}
