// Proves that what a connection is told doesn't depend on what it mayn't know: any code, any other
// reading, or for a caller, the text of a clause that hasn't been read out. None of this runs.
import ./attendance { Session }
import ./protocol { Query }
import ./refusal { Refusal }
import ./reports
import ./state { State }

type Outcome = replied(List<Text>) | refused(Refusal)

fn outcome_of(state: State, session: Session, query: Query) -> Outcome {
  :replied(reports.answer(state, session, query) catch refusal { return :refused(refusal) })
}

// The two states may differ in anything that `looks_the_same` leaves out.
pub fn secrets_change_no_answer(
  one: State,
  other: State,
  session: Session,
  query: Query,
) -> ProofOnly<Bool> fails nothing {
  proved require one.looks_the_same(other, session.reading, session.attendee)
  claim result

  first = outcome_of(one, session, query)
  second = outcome_of(other, session, query)
  proof_only(identical(first, second))
}
