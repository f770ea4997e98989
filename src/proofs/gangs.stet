// The terms that the proofs in gangs.stet use along the way.
part of gangs

// A member that's on the job's current attempt is told to stop it.
spec fn recalled(member: Worker?, id: JobId, job: Job, recall: Recall, now: Moment) -> Worker? {
  worker = try member
  assignment = Assignment { job: id, attempt: job.attempt }
  held_until = job.held_until() else return worker
  if worker.assignment() != assignment { return worker }
  worker.with_duty(:stopping(Stopping {
    assignment,
    cause: recall.cause,
    had_started: worker.duty is :running(_, _, _),
    stop_by: min(now + stop_timeout, held_until),
  }))
}

// Nothing about the workers has changed, except that some may rest.
spec fn only_rests(before: State, after: State) -> Bool {
  every name: Name {
    if before.workers.row(name) is some(earlier) {
      after.workers.row(name) is some(later)
        and later.memory == earlier.memory
        and later.link == earlier.link
        and later.duty == earlier.duty
    } else {
      after.workers.row(name) is none
    }
  }
}
