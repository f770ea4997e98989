// Reads a worker's lines, and knows a time that each surely arrived after. When one is read says
// nothing about that, since the server may have been paused meanwhile. So once a deadline has
// passed, the lines that have arrived are counted, and only those that follow them are late.
// drops.stet says what that's for.
import tasks
import server/listener
import server/saved_state { Watch }
import ./protocol { max_line_size }
import ./timing { silence_timeout }

// `arrived_after` is none if the line may have arrived before the latest count.
pub data Line { bytes: List<u8>, arrived_after: MonotonicTime? }

pub type Event =
  | line(Line)
  | woken    // No line came before the change that was watched for, or the time for a count.
  | counted  // The lines have just been counted, so `in_contact_until` may have more to tell.

// What the latest count found. `unread` is how many of the counted lines are left.
type Count = not_taken | lines(at: MonotonicTime, unread: Int) | hung_up(at: MonotonicTime)

pub type Inbox {
  // The worker surely sent a line at this time or later, so it wasn't silent for too long until
  // `silence_timeout` after it.
  spoke_after: MonotonicTime,
  count: Count = :not_taken,
}

// Call this as soon as the connection's first line has been read.
pub fn Inbox.new() -> Inbox { Inbox { spoke_after: Clock.monotonic() } }

pub fn Inbox.next_event(
  edit self,
  edit connection: listener.Connection,
  change: Watch,
  deadline: MonotonicTime?,
) -> Event {
  count_at = @next_count(deadline)
  if has_passed(count_at) {
    @count = count_arrived_lines(edit connection)
    return :counted
  }

  bytes = read_line(edit connection, change, count_at) else return :woken
  arrived_after = @read_until()
  if arrived_after is some(time) { @spoke_after = time }
  if @count is :lines(at, unread) and unread > 0 { @count = :lines(at, unread - 1) }
  :line(Line { bytes, arrived_after })
}

// The worker had neither hung up nor fallen silent by this time, and all that it had sent has been
// read.
pub fn Inbox.in_contact_until(self) -> MonotonicTime? {
  min(try @read_until(), @spoke_after + silence_timeout)
}

// There are two counts for a deadline. The earlier tells whether the worker had been silent for too
// long by then.
fn Inbox.next_count(self, deadline: MonotonicTime?) -> MonotonicTime? {
  due = try deadline
  [due - silence_timeout, due].first_where(time => not @has_counted_since(time))
}

fn Inbox.has_counted_since(self, time: MonotonicTime) -> Bool {
  match @count {
    :not_taken => false
    :lines(at, _) | :hung_up(at) => at >= time
  }
}

// Every line that had arrived by this time has been read.
fn Inbox.read_until(self) -> MonotonicTime? {
  if @count is :lines(at, 0) { at } else { none }
}

// If the connection has ended, reading finds that out again, after the last line.
fn count_arrived_lines(edit connection: listener.Connection) -> Count {
  at = Clock.monotonic()
  loop {
    match Net.peek(connection.socket) {
      :quiet => return :lines(at, connection.buffered().count(byte => byte == '\n'))
      :has_input => connection.fill_buffer() catch _ { return :hung_up(at) }
      :broken => return :hung_up(at)
    }
  }
}

// Returns none if `change` or `wake_at` is due first.
fn read_line(
  edit connection: listener.Connection,
  change: Watch,
  wake_at: MonotonicTime?,
) -> List<u8>? {
  due = wake_at
    else return connection.read_line_or(max_line_size, change.key, () => change.is_due())

  // A read that timed out would end the connection, so another task wakes this one.
  tasks.cancel_when(
    () => connection.read_line_or(
      max_line_size,
      change.key,
      () => change.is_due() or has_passed(due),
    ),
    () => {
      _ = tasks.sleep(due - Clock.monotonic())
      change.key.wake_all()
      _ = tasks.sleep(forever)
    },
  )
}

fn has_passed(time: MonotonicTime?) -> Bool { time is some(due) and Clock.monotonic() >= due }
