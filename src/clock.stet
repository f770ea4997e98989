// Tells how far the server's clock has been set while it's running, by comparing it with the
// monotonic clock, which nobody can set.
import uuid
import ./state { State }

const smallest_step = 50ms  // Two clocks can't be read at once, so they always differ a little.

pub shared port ThisRun = Run { get }

// One run of the server, from its start to its end.
pub type Run { pub readonly id: Text, began_at: Moment, began: MonotonicTime }

pub fn Run.new() -> Run {
  Run { id: "{uuid.v4(Random.bytes(16))}", began_at: Clock.now(), began: Clock.monotonic() }
}

pub fn Run.get(self) -> Run { self }

// What the clock shows at that instant, if it hasn't been set since the State last followed it.
pub fn Run.time_at(self, instant: MonotonicTime, state: State) -> Moment {
  @began_at + (instant - @began) + state.clock_offset(@id)
}

pub fn Run.instant_of(self, time: Moment, state: State) -> MonotonicTime {
  @began + (time - @time_at(@began, state))
}

// How far the clock has been set since the State last followed it, judging by the time of a change.
pub fn Run.new_step(self, now: Moment, state: State) -> Duration? {
  expected = @time_at(Clock.monotonic(), state)

  // That time is also behind if the change has waited for others in its batch.
  was_set_back = max(now, Clock.now()) <= expected - smallest_step
  if was_set_back or now >= expected + smallest_step { now - expected } else { none }
}
