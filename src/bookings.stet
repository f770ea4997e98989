// What the schedule counts on, by the declared time limits. Nothing here runs.
part of state

// When the worker is due to be free. One that's away counts as if it were back.
pub spec fn State.free_at(self, worker: Worker, now: Moment) -> Moment {
  busy_until = match worker.duty {
    :idle => now
    :offered(assignment) | :running(assignment, _, _) =>
      @jobs.row(assignment.job)?.held_until() else now
    :stopping(stopping) => stopping.booked_until else stopping.stop_by
  }

  max(max(busy_until, worker.rests_until), now)
}

// No worker is due to be free any later than it was in `before`.
pub spec fn State.keeps_bookings(self, before: State, now: Moment) -> Bool {
  every name: Name {
    if before.workers.row(name) is some(earlier) and @workers.row(name) is some(later) {
      @free_at(later, now) <= before.free_at(earlier, now)
    }
  }
}
