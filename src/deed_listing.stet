// The reply to `DEED`. A deed can take 8 MB, and can be amended while a slow client takes it. So
// the reply begins with an outline, which points into the record for each text that has been read
// out.
import ./attendance { Session }
import ./deed { ClauseNumber, Version }
import ./state { ReadingId, State }
import ./words { Prose }

pub type Wording =
  | on_record(entry: Int)
  | unread(Prose)  // It's copied, since an amendment would leave no trace of it.
  | withheld

pub data Item { number: ClauseNumber, version: Version, wording: Wording }

// Clauses are added in order of number, and never removed, so they need no sorting.
pub fn outline(state: State, session: Session) -> List<Item> {
  // **A caller is only given texts that the record shows were read out.**
  claim if succeeds and session.attendee is not :notary {
    every item in result {
      item.wording is :withheld
        or (item.wording is :on_record(entry)
          and state.is_read_at(session.reading, item.number, entry))
    }
  }

  state.reading(session.reading).deed.clauses.map((number, clause) => {
    Item { number, version: clause.version, wording: wording_for(state, session, number) }
  })
}

fn wording_for(state: State, session: Session, number: ClauseNumber) -> Wording {
  if state.entry_with_text(session.reading, number) is some(entry) { return :on_record(entry) }

  // Callers see no text before it has been read.
  if session.attendee is :notary { :unread(state.text(session.reading, number)) } else { :withheld }
}

// `state` may be later than the outline's.
pub fn line(state: State, id: ReadingId, item: Item) -> Text {
  match text_of(state, id, item.wording) {
    some(text) => "{item.number} {item.version} {text}"
    none => "{item.number} {item.version}"
  }
}

fn text_of(state: State, id: ReadingId, wording: Wording) -> Prose? {
  match wording {
    :on_record(entry) => {
      some(:read_out(_, _, _, text)) =
        state.entry(id, entry)?.event else panic("an entry never changes")
      text
    }
    :unread(text) => text
    :withheld => none
  }
}
