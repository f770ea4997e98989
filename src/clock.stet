// Tells how far the server's clock has been set while it's running, by comparing it with the
// monotonic clock, which nobody can set.
import uuid
import ./state { State }

pub shared port ThisRun = Run { get }

// One run of the server, from its start to its end.
pub type Run { pub readonly id: Text, began_at: Moment, began: MonotonicTime }

pub fn Run.new() -> Run {
  Run { id: "{uuid.v4(Random.bytes(16))}", began_at: Clock.now(), began: Clock.monotonic() }
}

pub fn Run.get(self) -> Run { self }

// What the clock shows at that instant, if it hasn't been set since the State last followed it.
pub fn Run.time_at(self, instant: MonotonicTime, state: State) -> Moment {
  @began_at + (instant - @began) + state.clock_offset(@id)
}

pub fn Run.instant_of(self, time: Moment, state: State) -> MonotonicTime {
  @began + (time - @time_at(@began, state))
}
