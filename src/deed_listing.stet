// The reply to `DEED`. A deed can take 8 MB, and can be amended while a slow client takes it. So
// the reply begins with an outline, which points into the record for each text that has been read
// out.
import ./attendance { Session }
import ./deed { ClauseNumber, Version }
import ./state { ReadingId, State, closed_deed_has_been_read }
import ./words { Prose }

pub type Wording =
  | on_record(entry: Int)
  | unread(Prose)  // It's copied, since an amendment would leave no trace of it.
  | withheld

pub data Item { number: ClauseNumber, version: Version, wording: Wording }

// Clauses are added in order of number, and never removed, so they need no sorting.
pub fn outline(state: State, session: Session) -> List<Item> {
  // It has each clause once, at its current version.
  claim if succeeds {
    state.readings.row(session.reading) is some(saved)
      and result.size == saved.deed.clauses.size
      and every number, _ in saved.deed.clauses {
        any item in result { item.number == number }
      }
  }

  claim if succeeds {
    every item in result { is_true_item(state, session, item) }
  }

  // **A caller is only given texts that the record shows were read out.**
  claim if succeeds and session.attendee is not :notary {
    every item in result {
      item.wording is :withheld
        or (item.wording is :on_record(entry)
          and state.is_read_at(session.reading, item.number, entry))
    }
  }

  state.reading(session.reading).deed.clauses.map((number, clause) => {
    Item { number, version: clause.version, wording: wording_for(state, session, number) }
  })
}

fn wording_for(state: State, session: Session, number: ClauseNumber) -> Wording {
  if state.entry_with_text(session.reading, number) is some(entry) { return :on_record(entry) }

  // Callers see no text before it has been read.
  if session.attendee is :notary { :unread(state.text(session.reading, number)) } else { :withheld }
}

// `state` may be later than the outline's.
pub fn line(state: State, id: ReadingId, item: Item) -> Text {
  match text_of(state, id, item.wording) {
    some(text) => "{item.number} {item.version} {text}"
    none => "{item.number} {item.version}"
  }
}

fn text_of(state: State, id: ReadingId, wording: Wording) -> Prose? {
  match wording {
    :on_record(entry) => {
      some(:read_out(_, _, _, text)) =
        state.entry(id, entry)?.event else panic("an entry never changes")
      text
    }
    :unread(text) => text
    :withheld => none
  }
}

// ## For proofs

spec fn is_true_item(state: State, session: Session, item: Item) -> Bool {
  id = session.reading
  state.clause_of(id, item.number)?.version == item.version and match item.wording {
    :on_record(entry) => state.is_read_at(id, item.number, entry)
      and not state.is_amended_after(id, item.number, entry)
    :unread(text) => session.attendee is :notary and state.text_of(id, item.number) == text
    :withheld => session.attendee is not :notary and not state.has_been_read(id, item.number)
  }
}

// A line has the version and the text that were current when the outline was made, whatever has
// happened since. Just those texts are left out that a caller mayn't see yet.
pub proof fn line_shows_the_outlined_deed(
  state: State,
  later: State,
  session: Session,
  item: Item,
) {
  require state.has_true_amendments(), later.follows(state), is_true_item(state, session, item)
  claim if line(later, session.reading, item) returns shown {
    if session.attendee is :notary or state.has_been_read(session.reading, item.number) {
      state.text_of(session.reading, item.number) is some(text)
        and shown == "{item.number} {item.version} {text}"
    } else {
      shown == "{item.number} {item.version}"
    }
  }
}

// **Once a reading has closed, everyone is given the versions and texts that the parties
// acknowledged,** which `closed_deed_was_heard_and_acknowledged` shows to be the current ones.
pub proof fn closed_deed_is_listed_in_full(
  state: State,
  later: State,
  session: Session,
  item: Item,
) {
  require state.has_true_records(), state.has_closed_with_parties(session.reading)
  require state.has_true_amendments(), later.follows(state), is_true_item(state, session, item)
  claim if line(later, session.reading, item) returns shown {
    state.clause_of(session.reading, item.number)?.version == item.version
      and state.text_of(session.reading, item.number) is some(text)
      and shown == "{item.number} {item.version} {text}"
  }

  closed_deed_has_been_read(state, session.reading, item.number)
}
