// Tells when a connection has to be put out of its reading, and why.
import tasks
import ./attendance { Session }
import ./record { LeaveReason }
import ./replacements { Replacements }
import ./state { database }

// How long a connection has to take its last lines, once it's replaced or its code is revoked.
const time_to_leave = 2s

const replaced_or_revoked = tasks.Notify.new()

// A revocation is never on record, so it isn't a LeaveReason.
pub type Goodbye = left(LeaveReason) | revoked

pub fn Goodbye.line(self) -> Text {
  match self {
    :left(reason) => "BYE {reason.name}\n"
    :revoked => "BYE revoked\n"
  }
}

// A goodbye that's due without an entry to say so, as is every one after a reading's end.
pub fn unrecorded(session: Session) -> Goodbye? {
  if database.state().is_revoked(session.reading, session.attendee) { return :revoked }
  if Replacements.is_replaced(session) { :left(:replaced) } else { none }
}

// This is woken when one of the attendee's connections may be due such a goodbye.
pub fn signal(session: Session) -> tasks.Notify {
  replaced_or_revoked.derive_from_text("{session.reading} {session.attendee.label()}")
}

// Waits until the connection has been replaced or its code revoked, and its time to leave is up.
pub fn wait_until_overdue(session: Session) {
  _ = tasks.race(
    () => signal(session).wait_until(forever, () => Replacements.is_replaced(session)),
    () => signal_when_revoked(session),
  )
  _ = tasks.sleep(time_to_leave)
}

// This goes by the store, since the notary's connection may end while her REVOKE is being saved.
fn signal_when_revoked(session: Session) {
  Session { reading: id, attendee, .. } = session
  while not database.state().is_revoked(id, attendee) {
    news = database.watch(state => state.is_revoked(id, attendee)) catch e {
      panic("the tables are in memory, but can't be watched: {e}")
    }

    if not news.key.wait_until(forever, () => news.is_due()) { return }
  }

  signal(session).wake_all()
}
