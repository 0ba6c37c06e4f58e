// Tracks each attendee's newest connection, so that nobody can hold more than one. The store can't
// do that, since it saves nothing about a reading that has ended.
import ./attendance { Session }
import ./reading { Attendee, ConnectionKey }
import ./state { ReadingId }

pub shared port Replacements = Newest { note_arrival, is_replaced }

type Arrival { key: ConnectionKey, entries_before: Int }

pub type Newest { arrivals: Map<(ReadingId, Attendee), Arrival> = Map() }

pub fn new() -> Newest { Newest {} }

// Two arrivals may be noted in another order than they were saved in, and then the record decides.
// Returns the connection that gives way, if any does.
pub fn Newest.note_arrival(edit self, session: Session, entries_before: Int) -> ConnectionKey? {
  who = (session.reading, session.attendee)
  noted = @arrivals.get(who)
  if noted is some(other) and other.entries_before > entries_before { return session.key }
  @arrivals[who] = Arrival { key: session.key, entries_before }
  noted?.key
}

pub fn Newest.is_replaced(self, session: Session) -> Bool {
  @arrivals.get((session.reading, session.attendee))?.key != session.key
}
