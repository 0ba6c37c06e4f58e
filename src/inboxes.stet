// Takes in each connection's requests as they arrive, however long their replies have to wait. So
// `CLOSE` can see an objection that isn't on record yet, or that was lost with its connection.
import net
import tasks
import server/listener { Connection, EndReason }
import ./attendance { Pass, Session }
import ./backlog { Backlog, FirstLine }
import ./invitations { CodeHash }
import ./reading { ConnectionKey }
import ./state { ReadingId }

const read_size = 4 << 10
const room_made = tasks.Notify.new()

// ## All the connections

pub shared port Inboxes = Unanswered {
  open,
  note_arrival,
  disregard,
  close,
  add,
  remove_first_line,
  first_line,
  is_full,
  last_input_at,
  possible_objectors,
}

type Stage = arriving | attending | disregarded

type Sender {
  reading: ReadingId,
  pass: Pass,
  last_input_at: MonotonicTime,
  backlog: Backlog = Backlog(),
  stage: Stage = :arriving,
}

// The caller's code, unless nothing that this connection sends can hold up the closing.
fn Sender.code(self) -> CodeHash? {
  if @pass is :code(code) and @stage is not :disregarded { code } else { none }
}

pub type Unanswered {
  senders: Map<ConnectionKey, Sender> = Map(),
  // The codes of those whose `JOIN` or `OBJECT` may have been lost, and who haven't been back.
  unheard: Map<CodeHash, ReadingId> = Map(),
}

pub fn new() -> Unanswered { Unanswered {} }

pub fn Unanswered.open(edit self, session: Session, pass: Pass, now: MonotonicTime) {
  @senders[session.key] = Sender { reading: session.reading, pass, last_input_at: now }
}

pub fn Unanswered.note_arrival(edit self, key: ConnectionKey) {
  code = @senders[key].code() else return
  @senders[key].stage = :attending
  @unheard.swap_remove(code)
}

// For a connection that was refused, or whose caller has since joined on another.
pub fn Unanswered.disregard(edit self, key: ConnectionKey) {
  if edit @senders.get(key) is some(sender) { sender.stage = :disregarded }
}

pub fn Unanswered.close(edit self, key: ConnectionKey, has_lost_input: Bool) {
  sender = @senders.swap_remove(key) else return
  code = sender.code() else return
  if has_lost_input or sender.stage is :arriving or sender.backlog.may_have_objection() {
    @unheard[code] = sender.reading
  }
}

pub fn Unanswered.add(edit self, key: ConnectionKey, bytes: [u8], now: MonotonicTime) {
  edit sender = @senders[key]
  sender.backlog.add(bytes)
  sender.last_input_at = now
}

pub fn Unanswered.remove_first_line(edit self, key: ConnectionKey) {
  @senders[key].backlog.remove_first_line()
}

pub fn Unanswered.first_line(self, key: ConnectionKey) -> FirstLine {
  @senders[key].backlog.first_line()
}

pub fn Unanswered.is_full(self, key: ConnectionKey) -> Bool { @senders[key].backlog.is_full() }

pub fn Unanswered.last_input_at(self, key: ConnectionKey) -> MonotonicTime {
  @senders[key].last_input_at
}

pub fn Unanswered.possible_objectors(self, id: ReadingId) -> List<CodeHash> {
  var codes = @unheard.filter_map((code, reading) => if reading == id { code } else { none })
  for _, sender in @senders {
    if sender.reading == id
        and sender.code() is some(code)
        and sender.backlog.may_have_objection() {
      codes.push(code)
    }
  }

  codes
}

// The codes of the callers for whom a reading's closing has to wait.
pub fn awaited(id: ReadingId) -> List<CodeHash> {
  _ = tasks.sleep(0s)  // The other connections first take in what has reached their sockets.
  Inboxes.possible_objectors(id)
}

// ## One connection

// Once a connection has an inbox, all of its input has to go through that.
pub unique type Inbox { key: ConnectionKey, socket: net.ConnId } cleanup close(key, socket)

// A panic or a limit closes the socket first, and then there's no telling what was in it.
fn close(key: ConnectionKey, socket: net.ConnId) {
  fill_now(key, socket)
  Inboxes.close(key, has_lost_input: not Net.is_open(socket))
}

pub fn open(connection: Connection, session: Session, pass: Pass) -> Inbox {
  Inboxes.open(session, pass, Clock.monotonic())
  inbox = Inbox { key: session.key, socket: connection.socket }
  inbox.add(connection.buffered())
  inbox
}

fn Inbox.add(self, bytes: [u8]) { Inboxes.add(@key, bytes, Clock.monotonic()) }

pub fn Inbox.time_silent(self) -> Duration { Clock.monotonic() - Inboxes.last_input_at(@key) }

// Runs `work`, which mustn't read from the connection, and takes in what arrives meanwhile.
pub fn Inbox.fill_during<T: Owned, E>(self, work: fn() -> T fails E) -> T fails E {
  tasks.cancel_when(work, () => {
    while room_made.derive(Int(@key)).wait_until(forever, () => not Inboxes.is_full(@key)) {
      var bytes = List<u8>()
      if Net.read(@socket, edit bytes, read_size) is not :ok(_) { break }
      @add(bytes)
      fill_now(@key, @socket)
    }

    // A client that has finished sending is still owed its replies.
    _ = tasks.sleep(forever)
  })
}

// Takes in all that has arrived and fits. This doesn't wait, so no `CLOSE` can come between its
// reads.
fn fill_now(key: ConnectionKey, socket: net.ConnId) {
  while not Inboxes.is_full(key) {
    var bytes = List<u8>()
    _ = Net.read_some(socket, edit bytes, read_size)
    if bytes.is_empty() { return }
    Inboxes.add(key, bytes, Clock.monotonic())
  }
}

// Waits until there's input to look at, or `has_news` is true.
pub fn Inbox.wait_for_input_or(
  self,
  edit connection: Connection,
  signal: tasks.Notify,
  timeout: Duration,
  has_news: concurrent nonblocking fn() -> Bool,
) {
  if Inboxes.first_line(@key) is not :unfinished { return }
  connection.skip(connection.buffered_size())
  connection.mark_idle()
  match connection.wait_for_input_or(signal, timeout, has_news) {
    :input => {
      @add(connection.buffered())
      fill_now(@key, @socket)
    }
    :condition_met => {}
    :timed_out => fail EndReason.idle
  }
}

// The oldest request, which stays in the inbox until `note_answered`.
pub fn Inbox.next_request(self, edit connection: Connection) -> List<u8>? {
  match Inboxes.first_line(@key) {
    :whole(line) => {
      // `send` joins replies while the connection has unread input. So it keeps its copy of a line
      // until now, and throughout a flood.
      if not Inboxes.is_full(@key) { connection.skip(connection.buffered().find_or_end('\n') + 1) }
      line
    }
    :unfinished => none
    :too_long => {
      connection.mark_idle()
      fail EndReason.too_long
    }
  }
}

pub fn Inbox.note_answered(self) {
  was_full = Inboxes.is_full(@key)
  Inboxes.remove_first_line(@key)
  if was_full {
    fill_now(@key, @socket)
    room_made.derive(Int(@key)).wake_all()
  }
}
