// Moves a connection's requests into its backlog as they arrive, however long their replies have to
// wait. So an objection holds up the closing at once, and a `PING` breaks a silence.
import net
import tasks
import server/listener { Connection, EndReason }
import ./awaited { Awaited }
import ./backlog { SharedBacklog }
import ./reading { ConnectionKey }

const read_size = 4 << 10
const room_made = tasks.Notify.new()

// Once a connection has an intake, all of its input has to go through that.
pub type Intake { key: ConnectionKey, socket: net.ConnId }

pub fn Intake.open(connection: Connection, key: ConnectionKey) -> Intake {
  intake = Intake { key, socket: connection.socket }
  intake.add(connection.buffered())
  intake
}

fn Intake.add(self, bytes: [u8]) {
  SharedBacklog.add(bytes, Clock.monotonic())
  Awaited.note_backlog(@key, SharedBacklog.may_have_objection())
}

// Runs `work`, which mustn't read from the connection, and takes in what arrives meanwhile.
pub fn Intake.fill_during<T: Owned, E>(self, work: fn() -> T fails E) -> T fails E {
  tasks.cancel_when(work, () => {
    while room_made.derive(Int(@key)).wait_until(forever, () => not SharedBacklog.is_full()) {
      var bytes = List<u8>()
      if Net.read(@socket, edit bytes, read_size) is not :ok(_) { break }
      @add(bytes)
      @fill_now()
    }

    // A client that has finished sending is still owed its replies.
    _ = tasks.sleep(forever)
  })
}

// Takes in all that has arrived and fits. This doesn't wait, so no `CLOSE` can come between its
// reads.
pub fn Intake.fill_now(self) {
  while not SharedBacklog.is_full() {
    var bytes = List<u8>()
    _ = Net.read_some(@socket, edit bytes, read_size)
    if bytes.is_empty() { return }
    @add(bytes)
  }
}

// Waits until there's input to look at, or `has_news` is true. Fails with `:idle` after `timeout`.
pub fn Intake.wait_for_input_or(
  self,
  edit connection: Connection,
  signal: tasks.Notify,
  timeout: Duration,
  has_news: concurrent nonblocking fn() -> Bool,
) {
  if SharedBacklog.first_line() is not :unfinished { return }
  connection.skip(connection.buffered_size())  // It has all been copied to the backlog.
  connection.mark_idle()  // Every request has its reply, so a shutdown needn't wait.
  match connection.wait_for_input_or(signal, timeout, has_news) {
    :input => {
      @add(connection.buffered())
      @fill_now()
    }
    :condition_met => {}
    :timed_out => fail EndReason.idle
  }
}

// The oldest request, which stays in the backlog until `note_answered`.
pub fn Intake.next_request(self, edit connection: Connection) -> List<u8>? {
  match SharedBacklog.first_line() {
    :whole(line) => {
      count_off_request(edit connection)
      line
    }
    :unfinished => none
    :too_long => {
      // The listener takes a connection to be partway through a reply until it's marked idle. It
      // would then reset this one, and the client wouldn't get `BYE too_long`.
      connection.mark_idle()
      fail EndReason.too_long
    }
  }
}

// Requests that arrive together get their replies in one write, since `Connection.send` holds a
// reply back as long as the connection's own buffer has input. So what the connection has read is
// left there when it's copied to the backlog. It's never parsed, and only stands for the requests
// still to come. This drops a line of it for each request, so that the last reply goes out at once.
fn count_off_request(edit connection: Connection) {
  // Many more requests are coming, so replies should go on being held back.
  if SharedBacklog.is_full() { return }
  connection.skip(connection.buffered().find_or_end('\n') + 1)
}

pub fn Intake.note_answered(self) {
  was_full = SharedBacklog.is_full()
  SharedBacklog.remove_first_line()
  Awaited.note_backlog(@key, SharedBacklog.may_have_objection())
  if was_full {
    @fill_now()
    room_made.derive(Int(@key)).wake_all()
  }
}
