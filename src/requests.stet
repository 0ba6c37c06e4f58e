// Answers one request from a connection that attends a reading.
import server/listener { Connection }
import server/saved_state
import ./attendance { Session }
import ./awaited
import ./commands
import ./dropouts
import ./invitations
import ./listings
import ./notices { Relayed }
import ./protocol { Command }
import ./refusal { Refusal }
import ./reports
import ./state { database }
import ./wire

pub fn respond(edit connection: Connection, session: Session, relayed: Relayed, line: [u8]) {
  claim before commands.run(_, sender, command, _, _) {
    sender == session and any protocol.parse_request(parsed) returned :command(sent) {
      parsed == line and sent == command
    }
  }

  claim before commands.revoke(_, sender, person) {
    sender == session and any protocol.parse_request(parsed) returned :revoke(named) {
      parsed == line and named == person
    }
  }

  // It's told only of its own reading.
  claim before reports.answer(_, viewer, _) { viewer == session }
  claim before listings.send_record(_, id) { id == session.reading }
  claim before listings.send_objections(_, id) { id == session.reading }
  claim before listings.send_deed(_, viewer) { viewer == session }
  claim before Connection.send(_, reply) {
    if protocol.parse_request returned :ping { reply == "OK\n" }
  }

  // **No `CLOSE` is carried out without asking who its reading has to wait for.**
  claim before commands.run(_, _, command, _, _) {
    if command is :notary(:close) { awaited.codes_after_yielding(session.reading) returned _ }
  }

  // **`DEED` changes nothing.** Nor is it a hearing, which is saved, and noted in `relayed`.
  claim if protocol.parse_request returned :deed { saved_state.Database.change never called }

  match protocol.parse_request(line) {
    :ping => connection.send("OK\n")
    :record => listings.send_record(edit connection, session.reading)
    :objections => listings.send_objections(edit connection, session.reading)
    :deed => listings.send_deed(edit connection, session)
    :query(query) =>
      wire.send_lines(edit connection, reports.answer(database.state(), session, query))
    :command(command) => connection.send("{carry_out(session, relayed, command)}\n")
    :revoke(person) => {
      dropouts.change(session.reading, (state, _) => commands.revoke(edit state, session, person))
      connection.send("OK\n")
    }
  }
}

// Saves the command's change, and returns its reply. `ACK` and `CLOSE` also depend on what only the
// running relay knows. They check that last, since any other refusal says more.
fn carry_out(session: Session, relayed: Relayed, command: Command) -> Text {
  spare_code = invitations.new_code()
  match command {
    :caller(:acknowledge(number, version)) =>
      acknowledge(session, command, spare_code, relayed.has_clause(number, version))
    :notary(:close) => close(session, command, spare_code)
    else => dropouts.change(session.reading, (state, now) => {
      commands.run(edit state, session, command, spare_code, now)
    })
  }
}

// A change can see a `READ` that's still being saved, and so hasn't been sent to anyone.
fn acknowledge(session: Session, command: Command, spare_code: Str, was_sent: Bool) -> Text {
  dropouts.change(session.reading, (state, now) => {
    reply = commands.run(edit state, session, command, spare_code, now)
    if not was_sent { fail Refusal.unheard }
    reply
  })
}

fn close(session: Session, command: Command, spare_code: Str) -> Text {
  codes = awaited.codes_after_yielding(session.reading)
  dropouts.change(session.reading, (state, now) => {
    claim if succeeds {
      every code in codes { state.holder_of(code) is none }
    }

    reply = commands.run(edit state, session, command, spare_code, now)
    commands.check_nobody_is_awaited(state, codes)
    reply
  })
}
