// Passes on each new entry in a reading's record. The record does the job of an outbox, so a slow
// client delays nobody else, and nothing is relayed before it's on disk.
import server/listener { Connection }
import ./attendance { Session }
import ./deed { ClauseNumber, Version }
import ./goodbyes { Goodbye }
import ./state { database, State }

// How far into the record a connection has got, and the last version of each clause that it was
// sent.
pub type Relayed { pub readonly entries: Int, clauses: Map<ClauseNumber, Version> = Map() }

pub fn Relayed.new(entries_before: Int) -> Relayed { Relayed { entries: entries_before } }

pub fn Relayed.has_clause(self, number: ClauseNumber, version: Version) -> Bool {
  @clauses.get(number) == version
}

// Sends the entries that are new to it. If this session has ended, it stops there and returns why.
pub fn send_new(edit connection: Connection, session: Session, edit relayed: Relayed) -> Goodbye? {
  claim before State.entry(_, id, _) { id == session.reading }

  while database.state().entry(session.reading, relayed.entries + 1) is some(entry) {
    relayed.entries += 1
    connection.send("* {entry.line(relayed.entries)}\n")
    match entry.event {
      :left(attendee, reason) if attendee == session.attendee => return :left(reason)
      :read_out(number, version, _, _) => {
        connection.flush()  // `send` holds lines back while requests are waiting.
        relayed.clauses[number] = version
      }
      else => {}
    }
  }

  goodbyes.unrecorded(session)
}
