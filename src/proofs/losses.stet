// The terms that the proofs in losses.stet use along the way.
part of losses

// A member that's on the job's current attempt is told to stop it, and may have missed its offer.
spec fn recalled(
  before: State,
  name: Name,
  id: JobId,
  job: Job,
  recall: Recall,
  now: Moment,
) -> Worker? {
  worker = try before.workers.row(name)
  assignment = Assignment { job: id, attempt: job.attempt }
  held_until = job.held_until() else return worker
  if worker.assignment() != assignment { return worker }
  has_accepted = job.has_accepted(name)
  has_missed = worker.link is :absent(_)
    or (recall.cause is :declined and recall.member == name)
    or (recall.cause is :unanswered and not has_accepted)
    or (recall.cause is :disappeared and recall.member == name and not has_accepted)
  rested = if has_missed { worker.with_miss(has_accepted, now, held_until) } else { worker }
  rested.without_absence().with_duty(:stopping(Stopping {
    assignment,
    cause: recall.cause,
    had_started: worker.duty is :running(_, _, _),
    stop_by: may_run_until(before, name, false, now) + stop_timeout,
    booked_until: min(now + stop_timeout, held_until),
    has_disappeared: worker.link is not :connected(_),
    had_only_accepted: has_accepted and worker.duty is :offered(_),
    grace: if worker.duty is :running(_, _, _) { worker.grace } else { 0 },
  }))
}

// The jobs are as they were, and so is each worker, apart from its rest.
spec fn only_rests_change(before: State, after: State) -> Bool {
  (every id: JobId { after.jobs.row(id) == before.jobs.row(id) }) and every name: Name {
    if before.workers.row(name) is some(earlier) {
      after.workers.row(name) is some(later)
        and later.memory == earlier.memory
        and later.grace == earlier.grace
        and later.link == earlier.link
        and later.duty == earlier.duty
    } else {
      after.workers.row(name) is none
    }
  }
}

// Nothing has changed, except that those which have departed while running with a grace are absent.
spec fn only_absences(departures: [Departure], before: State, after: State, now: Moment) -> Bool {
  (every id: JobId { after.jobs.row(id) == before.jobs.row(id) }) and every name: Name {
    if before.workers.row(name) is some(earlier)
        and runs_with_grace(earlier)
        and departs(before, name, departures) {
      after.workers.row(name)
        == earlier.with_link(:absent(now + Duration.from_seconds(earlier.grace)))
    } else {
      after.workers.row(name) == before.workers.row(name)
    }
  }
}

spec fn has_noted(departures: [Departure], before: State, after: State, now: Moment) -> Bool {
  has_lost(name => departs(before, name, departures), before, after, now)
}

// These workers have disappeared, and no others.
pub spec fn has_lost(is_lost: fn(Name) -> Bool, before: State, after: State, now: Moment) -> Bool {
  (every id: JobId { is_queued_if_lost(id, is_lost, before, after) }) and every name: Name {
    if before.workers.row(name) is some(earlier) {
      after.workers.row(name) is some(later)
        and later.memory == earlier.memory
        and later.grace == earlier.grace
        and if is_lost(name) {
          is_gone(earlier, later, now)
        } else {
          follows_its_job(name, before, after, now)
        }
    } else {
      after.workers.row(name) is none
    }
  }
}

// It has just disappeared. Only one that was already stopping has its grace still to come.
spec fn is_gone(earlier: Worker, later: Worker, now: Moment) -> Bool {
  if earlier.duty is :stopping(was) and grace_in_hand(earlier) > 0 {
    grace_end = now + Duration.from_seconds(was.grace)
    return later.link == :away(grace_end + away_timeout)
      and later.duty is :stopping(stopping)
      and stopping.assignment == was.assignment
      and stopping.had_started
      and stopping.grace == was.grace
      and stopping.stop_by == grace_end + stop_timeout
  }

  later.link == :away(now + away_timeout)
    and if earlier.assignment() is some(assignment) {
      later.duty is :stopping(stopping)
        and stopping.assignment == assignment
        and stopping.had_started == (earlier.duty is :running(_, _, _))
        and stopping.stop_by == now + stop_timeout
    } else {
      later.assignment() is none
    }
}

// If it was on an attempt, it's booked for its time to stop, but no longer than its job had it.
pub spec fn is_booked_to_stop(name: Name, before: State, after: State, now: Moment) -> Bool {
  assignment = before.workers.row(name)?.assignment() else return true
  before.jobs.row(assignment.job)?.held_until() is some(held_until)
    and after.workers.row(name)?.duty is some(:stopping(stopping))
    and stopping.booked_until == min(now + stop_timeout, held_until)
}

// No worker has changed, apart from resting and being recalled from an attempt that's over.
pub spec fn only_recalls(before: State, after: State, now: Moment) -> Bool {
  every name: Name {
    if before.workers.row(name) is some(earlier) {
      after.workers.row(name) is some(later)
        and later.memory == earlier.memory
        and later.grace == earlier.grace
        and follows_its_job(name, before, after, now)
    } else {
      after.workers.row(name) is none
    }
  }
}

// The worker has been recalled if its job has no gang any more. Otherwise it's as it was.
spec fn follows_its_job(name: Name, before: State, after: State, now: Moment) -> Bool {
  worker = before.workers.row(name) else return true
  if worker.assignment() is some(assignment) and after.jobs.row(assignment.job)?.gang() is none {
    is_recalled_from(assignment.job, before, after, name, now)
      and after.workers.row(name) is some(later)
      and later.duty is :stopping(stopping)
      and stopping.cause is not :failed
      and stopping.grace == grace_in_hand(worker)
      and stopping.has_disappeared == (worker.link is not :connected(_))
      and later.link
        == if worker.link is :absent(until) { :away(until + away_timeout) } else { worker.link }
  } else {
    after.workers.row(name)?.duty == worker.duty and after.workers.row(name)?.link == worker.link
  }
}
