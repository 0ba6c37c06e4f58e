// Serves a connection from when it enters a reading until it ends. It takes turns at sending the
// notices that are due and answering a request, and waits when there's neither.
import tasks
import server/listener { Connection }
import ./attendance { Pass, Session }
import ./awaited { Awaited }
import ./backlog { Backlog, SharedBacklog }
import ./dropouts
import ./goodbyes { Goodbye }
import ./intake { Intake }
import ./notices { Relayed }
import ./protocol
import ./reading { ConnectionKey }
import ./refusal { Refusal }
import ./replacements { Replacements }
import ./requests
import ./silence
import ./state { database, State }
import ./wire

// How a round of notices and replies ended.
type Round = caught_up(has_replied: Bool) | put_out(Goodbye)

pub fn attend(edit connection: Connection, pass: Pass) {
  claim before attendance.arrive(_, shown, _, _) { shown == pass }
  claim before serve(_, session, _, _) { is_session_of(pass, session) }
  claim before requests.respond(_, session, _, _) { is_session_of(pass, session) }
  claim before notices.send_new(_, session, _) { is_session_of(pass, session) }

  key = ConnectionKey(Random.below(Int.max_value()))

  // This comes first, because a change that fails or is stopped may still have been saved.
  tracked = dropouts.track(attendance.session_for(database.state(), pass, key))
  session = tracked.session

  // After this refusal the notary goes on outside any reading, so it comes before any read ahead.
  if not database.state().readings.has(session.reading) { fail Refusal.no_reading }
  _tracked_for_closing = awaited.track(session, pass, connection.socket)
  with SharedBacklog = Backlog(Clock.monotonic()) {
    intake = Intake.open(connection, key)
    entries_before = enter(session, pass, intake)

    silence_limit = connection.idle_timeout
    tasks.cancel_when(
      () => serve(edit connection, session, intake, entries_before),
      () => drop_when_overdue(session, silence_limit),
    ) catch e {
      intake.fill_now()  // There may be an objection behind whatever ended the connection.
      fail e
    }
  }
}

// Returns how many entries came before the arrival's own.
fn enter(session: Session, pass: Pass, intake: Intake) -> Int {
  Session { reading: id, key, .. } = session
  entries_before = intake.fill_during(
    () => dropouts.change(id, (state, now) => attendance.arrive(edit state, pass, key, now))
  ) catch Refusal(refusal) {
    Awaited.disregard(key)
    fail refusal
  }

  if Replacements.note_arrival(session, entries_before) is some(older) {
    Awaited.disregard(older)
    goodbyes.signal(session).wake_all()
  }

  Awaited.note_arrival(key)
  entries_before
}

// A client that has stopped reading would never get to its goodbye, and would keep its slot. So its
// connection is cut when this returns.
fn drop_when_overdue(session: Session, silence_limit: Duration) {
  _ = tasks.race(
    () => goodbyes.wait_until_overdue(session),
    // The connection can't end during a save, and the dropout mustn't wait for that.
    () => if silence.wait_until_overdue(session.reading, silence_limit) {
      dropouts.note_end(session)
    },
  )
}

fn serve(edit connection: Connection, session: Session, intake: Intake, entries_before: Int) {
  // Whatever it's asked, it looks at no other reading's entries or revocations.
  claim before State.entry(_, read, _) { read == session.reading }
  claim before State.entries_about(_, read, _) { read == session.reading }
  claim before State.entry_with_text(_, read, _) { read == session.reading }
  claim before State.is_revoked(_, read, _) { read == session.reading }

  title = database.state().reading(session.reading).title
  intake.fill_during(() => connection.send("OK {session.attendee.label()} {title}\n"))
  var relayed = Relayed(entries_before)
  loop {
    match intake.fill_during(() => catch_up(edit connection, session, intake, edit relayed)) {
      :put_out(goodbye) => return connection.send(goodbye.line())
      :caught_up(has_replied) => {
        timeout = silence.time_left(session.reading, connection.idle_timeout, has_replied)
        wait_for_more(edit connection, session, intake, relayed, timeout)
      }
    }
  }
}

// Sends every notice and reply that's due, unless the session ends first.
fn catch_up(
  edit connection: Connection,
  session: Session,
  intake: Intake,
  edit relayed: Relayed,
) -> Round {
  var has_replied = false
  loop {
    // This comes before each request, so that a connection that has been put out learns no more.
    if notices.send_new(edit connection, session, edit relayed) is some(goodbye) {
      return :put_out(goodbye)
    }

    request = intake.next_request(edit connection) else break
    requests.respond(edit connection, session, relayed, request) catch Refusal(refusal) {
      wire.send_refusal(edit connection, refusal)
    }

    // An objection isn't answered while `send` holds its reply back.
    if protocol.is_objection(request) { connection.flush() }
    intake.note_answered()
    has_replied = true
    if not tasks.yield_now() { fail listener.EndReason.aborted }
  }

  connection.flush()
  :caught_up(has_replied)
}

// Waits for input or news, which is the next entry, or once the record is complete, a goodbye.
fn wait_for_more(
  edit connection: Connection,
  session: Session,
  intake: Intake,
  relayed: Relayed,
  timeout: Duration,
) {
  (id, next) = (session.reading, relayed.entries + 1)
  news = database.watch(state => state.entry(id, next) is not none)
  signal = if database.state().has_ended(id) { goodbyes.signal(session) } else { news.key }
  intake.wait_for_input_or(
    edit connection,
    signal,
    timeout,
    () => news.is_due() or goodbyes.unrecorded(session) is not none,
  )
}

spec fn is_session_of(pass: Pass, session: Session) -> Bool {
  any attendance.session_for(_, shown, _) returned found { shown == pass and found == session }
}
