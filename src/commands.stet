// The commands that change a reading. Each edits a draft of the State, which is discarded if the
// command is refused.
import ./attendance { Session }
import ./protocol { NotaryCommand }
import ./refusal { Refusal }
import ./state { State }

// Returns the reply.
pub fn run_for_notary(
  edit state: State,
  session: Session,
  command: NotaryCommand,
  now: Moment,
) -> Text {
  id = session.reading
  if not state.is_attended_on(id, session.attendee, session.key) { fail Refusal.gone }
  match command {
    :party(name, side, rule) => state.update(id, now, (reading, events) => {
      reading.add_party(name, side, rule)
      events.push(:party(name, side, rule))
      "OK"
    })
  }
}
