// Judges when a connection has been silent for too long. One that's idle is told `BYE silent` when
// its `time_left` runs out. One that's busy, with a save or with lines that its client doesn't
// take, can't be told, and is cut once it's overdue.
import tasks
import ./backlog { SharedBacklog }
import ./state { database, ReadingId }

// How long a busy connection has to become idle. It's short, since it counts as present meanwhile.
const grace = 500ms

fn time_silent() -> Duration { Clock.monotonic() - SharedBacklog.last_input_at() }

// After the end, nobody's presence matters, so the time spent on taking a reply isn't silence.
fn may_take_its_time(id: ReadingId) -> Bool { database.state().has_ended(id) }

// How much longer a connection that's going idle may stay silent.
pub fn time_left(id: ReadingId, limit: Duration, has_just_replied: Bool) -> Duration {
  if has_just_replied and may_take_its_time(id) { limit } else { limit - time_silent() }
}

// Returns false if it's canceled first.
pub fn wait_until_overdue(id: ReadingId, limit: Duration) -> Bool {
  while tasks.sleep(limit - time_silent()) is :woke {
    // This sleep is separate so that a relay that was held up reads its input before it judges.
    _ = tasks.sleep(grace)
    if may_take_its_time(id) { _ = tasks.sleep(forever) }
    if time_silent() >= limit + grace { return true }
  }

  false
}
