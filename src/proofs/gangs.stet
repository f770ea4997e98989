// The terms that the proofs in gangs.stet use along the way.
part of gangs

// A member that's on the job's current attempt is told to stop it.
spec fn recalled(
  before: State,
  name: Name,
  id: JobId,
  job: Job,
  recall: Recall,
  now: Moment,
) -> Worker? {
  worker = try before.workers.row(name)
  assignment = Assignment { job: id, attempt: job.attempt }
  held_until = job.held_until() else return worker
  if worker.assignment() != assignment { return worker }
  worker.with_duty(:stopping(Stopping {
    assignment,
    cause: recall.cause,
    had_started: worker.duty is :running(_, _, _),
    stop_by: now + stop_timeout,
    booked_until: min(now + stop_timeout, held_until),
    has_disappeared: worker.link is :away(_),
    was_ready: job.is_ready(name),
    grace: if worker.duty is :running(_, _, _) { worker.grace } else { 0 },
  }))
}

// Nothing about the workers has changed, except that some may rest, until that time at the latest.
spec fn only_rests(before: State, after: State, until: Moment) -> Bool {
  every name: Name {
    if before.workers.row(name) is some(earlier) {
      after.workers.row(name) is some(later)
        and later.memory == earlier.memory
        and later.link == earlier.link
        and later.duty == earlier.duty
        and later.rests_until <= max(earlier.rests_until, until)
    } else {
      after.workers.row(name) is none
    }
  }
}

// The jobs are as they were, and so is each worker, apart from its rest.
spec fn only_rests_change(before: State, after: State) -> Bool {
  (every id: JobId { after.jobs.row(id) == before.jobs.row(id) }) and every name: Name {
    if before.workers.row(name) is some(earlier) {
      after.workers.row(name) is some(later)
        and later.memory == earlier.memory
        and later.link == earlier.link
        and later.duty == earlier.duty
    } else {
      after.workers.row(name) is none
    }
  }
}

spec fn has_noted(departures: [Departure], before: State, after: State, now: Moment) -> Bool {
  has_lost(name => departs(before, name, departures), before, after, now)
}

// These workers have disappeared, and no others.
spec fn has_lost(is_lost: fn(Name) -> Bool, before: State, after: State, now: Moment) -> Bool {
  (every id: JobId { is_queued_if_lost(id, is_lost, before, after) }) and every name: Name {
    if before.workers.row(name) is some(earlier) {
      after.workers.row(name) is some(later)
        and later.memory == earlier.memory
        and (if is_lost(name) {
          later.link == :away(now + away_timeout)
        } else {
          later.link == earlier.link
        })
        and ((is_lost(name) and earlier.duty is :stopping(_))
          or follows_its_job(name, before, after, now))
    } else {
      after.workers.row(name) is none
    }
  }
}

// No worker has changed, apart from resting and being recalled from an attempt that's over.
spec fn only_recalls(before: State, after: State, now: Moment) -> Bool {
  every name: Name {
    if before.workers.row(name) is some(earlier) {
      after.workers.row(name) is some(later)
        and later.memory == earlier.memory
        and later.link == earlier.link
        and follows_its_job(name, before, after, now)
    } else {
      after.workers.row(name) is none
    }
  }
}

// The worker has been recalled if its job has no gang any more. Otherwise its duty is as it was.
spec fn follows_its_job(name: Name, before: State, after: State, now: Moment) -> Bool {
  worker = before.workers.row(name) else return true
  if worker.assignment() is some(assignment) and after.jobs.row(assignment.job)?.gang() is none {
    is_recalled_from(assignment.job, before, after, name, now)
      and after.workers.row(name) is some(later)
      and later.duty is :stopping(stopping)
      and stopping.cause is not :failed
      and (later.link is :away(_) or not stopping.has_disappeared)
  } else {
    after.workers.row(name)?.duty == worker.duty
  }
}

spec fn is_overdue(state: State, id: JobId, now: Moment) -> Bool {
  state.jobs.row(id) is some(job) and job.gang() is some(gang) and gang.deadline <= now
}

// If the job was due, its attempt is over. Otherwise it's as it was.
spec fn has_expired(id: JobId, is_due: Bool, before: State, after: State) -> Bool {
  earlier = before.jobs.row(id) else return after.jobs.row(id) is none
  later = after.jobs.row(id) else return false
  if not is_due { return later == earlier }
  later.is_same_attempt(earlier)
    and if earlier.phase is :offered(_) {
      later.phase is :waiting
    } else {
      later.is_timing_out(earlier)
    }
}

// The worker is as it was, unless it had been away for too long, its time to stop had run out, or
// it has signed in again and so has stopped.
spec fn is_kept_unless_late(name: Name, before: State, after: State, now: Moment) -> Bool {
  earlier = before.workers.row(name) else return after.workers.row(name) is none
  later = after.workers.row(name) else return earlier.is_forgotten(now)
  later == earlier
    or (earlier.duty is :stopping(stopping)
      and (now >= stopping.stop_by or (stopping.has_disappeared and earlier.link is :connected(_)))
      and later.duty is :idle
      and later.link == if earlier.link is :away(_) { earlier.link } else { :away(now + 5m) })
}
