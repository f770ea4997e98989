// The terms that the claims about requests, losses and passes share. Nothing here runs.
import ./order { JobId, Name }
import ./state { State }
import ./timing { Grace }
import ./worker { Worker }

// What `State.rules` needs to know about a request, and that it changes no time limit.
pub spec fn keeps_the_rules(before: State, after: State, now: Moment) -> Bool {
  not before.is_consistent()
    or (after.is_consistent()
      and after.is_fair_to_jobs(before, now)
      and after.keeps_bookings(before, now)
      and keeps_limits(before, after))
}

spec fn keeps_limits(before: State, after: State) -> Bool {
  every id: JobId {
    if before.jobs.row(id) is some(earlier) and after.jobs.row(id) is some(later) {
      later.order == earlier.order
    }
  }
}

// If this worker was on that job, it now has 30 seconds to stop, after its grace if it was absent.
// Otherwise its duty is as it was.
pub spec fn is_recalled_from(
  id: JobId,
  before: State,
  after: State,
  name: Name,
  now: Moment,
) -> Bool {
  is_told_to_stop(id, before, after, name, may_run_until(before, name, false, now) + 30s)
}

pub spec fn is_told_to_stop(
  id: JobId,
  before: State,
  after: State,
  name: Name,
  stop_by: Moment,
) -> Bool {
  worker = before.workers.row(name) else return true
  duty = after.workers.row(name)?.duty else return false
  assignment = worker.assignment() else return duty == worker.duty
  if assignment.job != id { return duty == worker.duty }
  duty is :stopping(stopping)
    and stopping.assignment == assignment
    and stopping.had_started == (worker.duty is :running(_, _, _))
    and stopping.stop_by == stop_by
}

// When the grace of a member that's out of contact runs out. Any other has to begin stopping now.
pub spec fn may_run_until(state: State, name: Name, has_departed: Bool, now: Moment) -> Moment {
  worker = state.workers.row(name) else return now
  if worker.link is :absent(until) { return until }
  if has_departed { now + Duration.from_seconds(grace_in_hand(worker)) } else { now }
}

pub spec fn grace_in_hand(worker: Worker) -> Grace {
  match worker.duty {
    :running(_, _, _) => worker.grace
    :stopping(stopping) if stopping.had_started and not stopping.has_disappeared => stopping.grace
    else => 0
  }
}

pub spec fn has_run_out_of_grace(state: State, name: Name, now: Moment) -> Bool {
  state.workers.row(name)?.link is some(:absent(until)) and now >= until
}

// It started this job with a grace, and for all that the server knows, it's running it at that
// time. While that's so, `is_consistent` rules out another attempt.
spec fn may_run_at(state: State, name: Name, id: JobId, time: Moment) -> Bool {
  worker = state.workers.row(name) else return false
  match worker.duty {
    :idle | :offered(_) => false
    :running(assignment, _, _) => assignment.job == id
      and worker.grace > 0
      and not (worker.link is :absent(until) and time >= until + 30s)
    :stopping(stopping) => worker.may_be_running(id)
      and stopping.grace > 0
      and if worker.link is :away(forgotten_at) {
        time < stopping.stop_by and time < forgotten_at
      } else {
        not stopping.has_disappeared
      }
  }
}

// Its job waits for it for as long as it did before.
pub spec fn is_still_awaited(name: Name, before: State, after: State, now: Moment) -> Bool {
  is_awaited_through_grace(name, false, before, after, now)
}

// The same, except that if its connection has just ended, that's until 30 seconds after its grace.
pub spec fn is_awaited_through_grace(
  name: Name,
  has_departed: Bool,
  before: State,
  after: State,
  now: Moment,
) -> Bool {
  every id: JobId {
    every time: Moment {
      if now <= time
          and may_run_at(before, name, id, time)
          and (not has_departed or time < may_run_until(before, name, true, now) + 30s) {
        may_run_at(after, name, id, time)
      }
    }
  }
}

// If the job depended on one of these workers, it's waiting again. Otherwise it's as it was.
pub spec fn is_queued_if_lost(
  id: JobId,
  is_lost: fn(Name) -> Bool,
  before: State,
  after: State,
) -> Bool {
  earlier = before.jobs.row(id) else return after.jobs.row(id) is none
  later = after.jobs.row(id) else return false
  if any name in earlier.depends_on() { is_lost(name) } {
    later.is_same_attempt(earlier) and later.phase is :waiting
  } else {
    later == earlier
  }
}
