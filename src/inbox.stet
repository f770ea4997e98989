// Reads a worker's lines, and knows a time that each surely arrived after. When one is read says
// nothing about that, since the server may have been paused meanwhile. So once a deadline has
// passed, the lines that have arrived are counted, and only those that follow them are late.
import tasks
import server/listener
import server/saved_state { Watch }
import ./protocol { max_line_size }
import ./timing { silence_timeout }

pub data Line { bytes: List<u8>, arrived_after: MonotonicTime? }

pub type Inbox {
  spoke_after: MonotonicTime,
  counted_at: MonotonicTime = MonotonicTime.distant_past(),
  unread: Int? = none,  // Of the lines that had arrived by then, unless the connection had ended.
}

// Call this as soon as the connection's first line has been read.
pub fn Inbox.new() -> Inbox { Inbox { spoke_after: Clock.monotonic() } }

// Returns none if `change` is due first, or the lines have just been counted.
pub fn Inbox.next_line(
  edit self,
  edit connection: listener.Connection,
  change: Watch,
  deadline: MonotonicTime?,
) -> Line? {
  wake_at = @next_count(deadline)
  if has_passed(wake_at) {
    @counted_at = Clock.monotonic()
    @unread = count_arrived_lines(edit connection)
    return none
  }

  line = Line {
    bytes: try read_line(edit connection, change, wake_at),
    arrived_after: @read_until(),
  }

  if line.arrived_after is some(time) { @spoke_after = time }
  if @unread is some(count) and count > 0 { @unread = count - 1 }
  line
}

// The worker had neither hung up nor fallen silent by this time, and all that it had sent has been
// read.
pub fn Inbox.in_contact_until(self) -> MonotonicTime? {
  min(try @read_until(), @spoke_after + silence_timeout)
}

// The earlier count tells whether the worker had been silent for too long by the deadline.
fn Inbox.next_count(self, deadline: MonotonicTime?) -> MonotonicTime? {
  due = try deadline
  [due - silence_timeout, due].first_where(time => @counted_at < time)
}

fn Inbox.read_until(self) -> MonotonicTime? {
  if @unread == 0 { @counted_at } else { none }
}

// Returns none if the connection has ended. Reading finds that out again, after the last line.
fn count_arrived_lines(edit connection: listener.Connection) -> Int? {
  loop {
    match Net.peek(connection.socket) {
      :quiet => return connection.buffered().count(byte => byte == '\n')
      :has_input => connection.fill_buffer() catch _ { return none }
      :broken => return none
    }
  }
}

fn read_line(
  edit connection: listener.Connection,
  change: Watch,
  wake_at: MonotonicTime?,
) -> List<u8>? {
  due = wake_at
    else return connection.read_line_or(max_line_size, change.key, () => change.is_due())

  // A read that timed out would end the connection, so another task wakes this one.
  tasks.cancel_when(
    () => connection.read_line_or(
      max_line_size,
      change.key,
      () => change.is_due() or has_passed(due),
    ),
    () => {
      _ = tasks.sleep(due - Clock.monotonic())
      change.key.wake_all()
      _ = tasks.sleep(forever)
    },
  )
}

fn has_passed(time: MonotonicTime?) -> Bool { time is some(due) and Clock.monotonic() >= due }
