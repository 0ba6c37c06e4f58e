// Proves that what a connection is told doesn't depend on what it mayn't know: any code, any other
// reading, or for a caller, the text of a clause that hasn't been read out. None of this runs.
import ./attendance { Session }
import ./commands
import ./protocol { CallerCommand, Query }
import ./refusal { Refusal }
import ./reports
import ./state { State }

type Outcome = replied(List<Text>) | refused(Refusal)

fn outcome_of_query(state: State, session: Session, query: Query) -> Outcome {
  :replied(reports.answer(state, session, query) catch refusal { return :refused(refusal) })
}

// The two states may differ in anything that `looks_the_same` leaves out.
pub fn secrets_change_no_answer(
  one: State,
  other: State,
  session: Session,
  query: Query,
) -> ProofOnly<Bool> fails nothing {
  proved require one.looks_the_same(other, session.reading, session.attendee)
  claim result

  first = outcome_of_query(one, session, query)
  second = outcome_of_query(other, session, query)
  proof_only(identical(first, second))
}

fn outcome_of_request(
  edit state: State,
  session: Session,
  request: CallerCommand,
  spare_code: Str,
  now: Moment,
) -> Outcome {
  reply = commands.run(edit state, session, :caller(request), spare_code, now) catch refusal {
    return :refused(refusal)
  }

  :replied([reply])
}

// The same for `ACK`, `ASK` and `OBJECT`, but with equal invitations, which have each code's
// quotas.
pub fn secrets_change_no_reply_to_a_caller(
  edit one: State,
  edit other: State,
  session: Session,
  request: CallerCommand,
  spare_code: Str,
  now: Moment,
) -> ProofOnly<Bool> fails nothing {
  proved require one.looks_the_same(other, session.reading, session.attendee)
  proved require one.has_same_invitations(other)
  claim result

  first = outcome_of_request(edit one, session, request, spare_code, now)
  second = outcome_of_request(edit other, session, request, spare_code, now)
  proof_only(identical(first, second))
}
