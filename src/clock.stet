// Tells how far the server's clock has been set while it's running, by comparing it with the
// monotonic clock, which nobody can set. Graces and times to stop are then moved to match.
import uuid
import ./order { Name }
import ./state { State }
import ./terms { keeps_the_rules }
import ./worker { Link, Stopping }

const smallest_step = 50ms  // Two clocks can't be read at once, so they always differ a little.

pub shared port ThisRun = Run { get }

// One run of the server, from its start to its end.
pub type Run { pub readonly id: Text, began_at: Moment, began: MonotonicTime }

pub fn Run.new() -> Run {
  Run { id: "{uuid.v4(Random.bytes(16))}", began_at: Clock.now(), began: Clock.monotonic() }
}

pub fn Run.get(self) -> Run { self }

// What the clock shows at that instant, if it hasn't been set since the State last followed it.
pub fn Run.time_at(self, instant: MonotonicTime, state: State) -> Moment {
  @began_at + (instant - @began) + state.clock_offset(@id)
}

pub fn Run.instant_of(self, time: Moment, state: State) -> MonotonicTime {
  @began + (time - @time_at(@began, state))
}

// How far the clock has been set since the State last followed it, judging by the time of a change.
pub fn Run.new_step(self, now: Moment, state: State) -> Duration? {
  expected = @time_at(Clock.monotonic(), state)

  // That time is also behind if the change has waited for others in its batch.
  was_set_back = max(now, Clock.now()) <= expected - smallest_step
  if was_set_back or now >= expected + smallest_step { now - expected } else { none }
}

// During this run of the server, the clock has been set forward by `step`, which may be negative.
pub fn follow_clock(edit state: State, run: Str, step: Duration, now: Moment) {
  claim keeps_the_rules(old state, state, now)
  claim identical(state.jobs, (old state).jobs)
  claim state.clock_offset(run) == (old state).clock_offset(run) + step

  // **Setting the clock costs a member no time,** and gives it none.
  claim every name: Name { has_the_same_time_left(name, old state, state, step, now) }

  workers = state.workers.all().to_list()
  for at, (name, worker) in workers {
    invariant every i in at..workers.size { state.workers.row(workers[i].0) == workers[i].1 }
    invariant every other: Name {
      if any row in workers[..at] { row.0 == other } {
        has_the_same_time_left(other, old state, state, step, now)
      } else {
        state.workers.row(other) == (old state).workers.row(other)
      }
    }

    if worker.link is :absent(_) or worker.duty is :stopping(_) {
      state.edit_worker(name, member => member.follow_clock(step, now))
    }
  }

  state.set_clock_offset(run, state.clock_offset(run) + step)
}

// ## The terms of the claims

// The end of its grace has moved by `step`, and if it's stopping, so have its time to stop and the
// time that it's forgotten. None is further off than if it had just begun. Nothing else has
// changed.
spec fn has_the_same_time_left(
  name: Name,
  before: State,
  after: State,
  step: Duration,
  now: Moment,
) -> Bool {
  earlier = before.workers.row(name) else return after.workers.row(name) is none
  later = after.workers.row(name) else return false
  grace = if earlier.duty is :stopping(was) and earlier.link is :away(_) { was.grace } else { 0 }
  runs_until = now + Duration.from_seconds(grace)
  link: Link = match earlier.link {
    :absent(until) => :absent(min(until + step, now + Duration.from_seconds(earlier.grace)))
    :away(until) if earlier.duty is :stopping(_) => :away(min(until + step, runs_until + 5m))
    else => earlier.link
  }

  :stopping(stopping) = earlier.duty else return later == earlier.with_link(link)
  later == earlier.with_link(link).with_duty(:stopping(Stopping {
    ..stopping,
    stop_by: min(stopping.stop_by + step, runs_until + 30s),
    booked_until: stopping.booked_until else stopping.stop_by,
  }))
}
