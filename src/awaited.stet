// Tracks the callers for whom `CLOSE` has to wait, since they may have made an objection that isn't
// on record. This is kept in memory, because saving may be just what failed.
import net
import tasks
import ./attendance { Pass, Session }
import ./invitations { CodeHash }
import ./reading { ConnectionKey }
import ./state { ReadingId }

// A panic in a shared port would end the relay.
must only panic explicitly

pub shared port Awaited = Callers { open, note_arrival, note_backlog, disregard, close, of_reading }

type Caller {
  reading: ReadingId,
  code: CodeHash,
  has_arrived: Bool = false,
  may_be_objecting: Bool = false,
}

pub type Callers {
  connected: Map<ConnectionKey, Caller> = Map(),
  // The codes of those whose `JOIN` or `OBJECT` may have been lost, and who haven't been back.
  cut_off: Map<CodeHash, ReadingId> = Map(),
}

pub fn new() -> Callers { Callers {} }

pub fn Callers.open(edit self, key: ConnectionKey, reading: ReadingId, code: CodeHash) {
  @connected[key] = Caller { reading, code }
}

pub fn Callers.note_arrival(edit self, key: ConnectionKey) {
  edit caller = @connected.get(key) else return
  caller.has_arrived = true
  @cut_off.swap_remove(caller.code)
}

pub fn Callers.note_backlog(edit self, key: ConnectionKey, may_have_objection: Bool) {
  edit caller = @connected.get(key) else return
  caller.may_be_objecting = may_have_objection
}

// For a connection that was refused, or whose caller has since joined on another.
pub fn Callers.disregard(edit self, key: ConnectionKey) { @connected.swap_remove(key) }

pub fn Callers.close(edit self, key: ConnectionKey, has_lost_input: Bool) {
  caller = @connected.swap_remove(key) else return
  if has_lost_input or caller.may_be_objecting or not caller.has_arrived {
    @cut_off[caller.code] = caller.reading
  }
}

pub fn Callers.of_reading(self, id: ReadingId) -> List<CodeHash> {
  @cut_off.filter_map((code, reading) => if reading == id { code } else { none })
    + @connected.filter_map((_, it) => if it.reading == id and it.may_be_objecting {
      it.code
    } else {
      none
    })
}

// However a connection ends, even in a panic, its Tracked is dropped.
pub unique type Tracked { key: ConnectionKey, socket: net.ConnId } cleanup note_end(key, socket)

pub fn track(session: Session, pass: Pass, socket: net.ConnId) -> Tracked {
  tracked = Tracked { key: session.key, socket }
  if pass is :code(code) { Awaited.open(session.key, session.reading, code) }
  tracked
}

// A panic or a limit closes the socket first, and then there's no telling what was in it.
fn note_end(key: ConnectionKey, socket: net.ConnId) {
  Awaited.close(key, has_lost_input: not Net.is_open(socket))
}

// Lets the other connections take in what has reached their sockets, and then lists the codes that
// the reading has to wait for.
pub fn codes_after_yielding(id: ReadingId) -> List<CodeHash> {
  _ = tasks.sleep(0s)
  Awaited.of_reading(id)
}
