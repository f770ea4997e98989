// Tells how far the server's clock has been set while it's running, by comparing it with the
// monotonic clock, which nobody can set.
import uuid

pub shared port ThisRun = Run { get }

// One run of the server, from its start to its end.
pub type Run { pub readonly id: Text, began_at: Moment, began: MonotonicTime }

pub fn Run.new() -> Run {
  Run { id: "{uuid.v4(Random.bytes(16))}", began_at: Clock.now(), began: Clock.monotonic() }
}

pub fn Run.get(self) -> Run { self }

// What the clock would have shown at that instant, if nobody had set it during this run.
pub fn Run.unset_time(self, instant: MonotonicTime) -> Moment { @began_at + (instant - @began) }
