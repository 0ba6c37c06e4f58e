// Sends the three replies that can be large: `RECORD`, `OBJECTIONS` and `DEED`. Each is made a line
// at a time, as the client takes it, and shows how things stood when it began.
import server/listener { Connection }
import ./attendance { Session }
import ./deed_listing
import ./reports
import ./state { database, ReadingId, State }

pub fn send_record(edit connection: Connection, id: ReadingId) {
  claim before State.entry(_, read, _) { read == id }
  claim before State.record_size(_, read) { read == id }

  size = database.state().record_size(id)
  connection.send("OK {size}\n")
  for number in 1..=size {
    entry = database.state().entry(id, number) else panic("a record has no gaps")
    connection.send("{entry.line(number)}\n")
  }
}

pub fn send_objections(edit connection: Connection, id: ReadingId) {
  claim before State.reading(_, read) { read == id }
  claim before State.record_size(_, read) { read == id }

  (count, last_entry) = {
    saved = database.state()
    (saved.reading(id).objections_made, saved.record_size(id))
  }

  connection.send("OK {count}\n")
  for number in 1..=count {
    line = reports.objection_line(database.state(), id, number, last_entry)
    connection.send("{line}\n")
  }
}

pub fn send_deed(edit connection: Connection, session: Session) {
  claim before deed_listing.outline(_, viewer) { viewer == session }
  claim before deed_listing.line(_, id, _) { id == session.reading }

  items = deed_listing.outline(database.state(), session)
  connection.send("OK {items.size}\n")
  for item in items {
    line = deed_listing.line(database.state(), session.reading, item)
    connection.send("{line}\n")
  }
}
