// What the schedule counts on, by the declared time limits. Nothing here runs.
part of state

// When the worker is due to be free. One that's away counts as if it were back.
pub spec fn State.free_at(self, worker: Worker, now: Moment) -> Moment {
  busy_until = match worker.duty {
    :idle => now
    :offered(assignment) | :running(assignment, _, _) =>
      @jobs.row(assignment.job)?.held_until() else now
    :stopping(stopping) => stopping.booked_until else stopping.stop_by
  }

  max(max(busy_until, worker.rests_until), now)
}

// No worker is due to be free any later than it was in `before`.
pub spec fn State.keeps_bookings(self, before: State, now: Moment) -> Bool {
  every name: Name {
    if before.workers.row(name) is some(earlier) and @workers.row(name) is some(later) {
      @free_at(later, now) <= before.free_at(earlier, now)
    }
  }
}

// Enough different machines with enough memory are due to be free by that time.
pub spec fn State.can_start_by(self, need: Need, time: Moment, now: Moment) -> Bool {
  any names: List<Name> { @are_free_by(names, need, time, now) }
}

pub spec fn State.are_free_by(self, names: [Name], need: Need, time: Moment, now: Moment) -> Bool {
  names.size >= need.machines and names.all_distinct(name => name) and every name in names {
    @workers.row(name) is some(worker)
      and worker.memory >= need.memory
      and @free_at(worker, now) <= time
  }
}

// The same as `can_start_by`, if the job `longer` were to hold its machines until `until`.
pub spec fn State.can_start_despite(
  self,
  longer: JobId,
  until: Moment,
  need: Need,
  time: Moment,
  now: Moment,
) -> Bool {
  any names: List<Name> {
    @are_free_by(names, need, time, now) and every name in names {
      until <= time or @workers.row(name)?.assignment()?.job != longer
    }
  }
}

pub spec fn State.is_queued(self, id: JobId) -> Bool {
  @jobs.row(id)?.phase is some(:waiting | :failing(_))
}

// The job has a reserved start that's no later than `time`, and the machines for it. Or else an
// older job has the reservation, or has been given an offer since `before`. If that job only has
// the reservation while it recovers, the machines for this one still have to be there.
pub spec fn State.reserves_by(self, id: JobId, time: Moment, before: State, now: Moment) -> Bool {
  job = @jobs.row(id) else return false
  (@reservations.row(id) is some(reserved) and reserved.start <= time and @can_meet(id, now))
    or any older: JobId {
      older < id
        and ((@reservations.row(older) is not none
            and @is_queued(older)
            and (not @is_recovering(older, now) or @can_start_by(job.order.need, time, now)))
          or @jobs.row(older)?.attempt != before.jobs.row(older)?.attempt)
    }
}

// If the job has the reservation, it's queued, and its machines are due to be free in time.
pub spec fn State.can_meet(self, id: JobId, now: Moment) -> Bool {
  reserved = @reservations.row(id) else return true
  @is_queued(id)
    and @jobs.row(id) is some(job)
    and @can_start_by(job.order.need, max(reserved.start, now), now)
}

// **No delay.** Whatever the change from `before` was, a job that had the machines for its reserved
// start still has them, for that time or an earlier one. It may only give way to an older job.
pub spec fn State.keeps_reservation(self, before: State, now: Moment) -> Bool {
  every id: JobId {
    if before.reservations.row(id) is some(promised)
        and before.can_meet(id, now)
        and @is_queued(id)
        and @jobs.row(id) is some(job)
        and @keeps_machines(before, job.order.need) {
      @reserves_by(id, max(promised.start, now), before, now)
    }
  }
}

// No time limit may push back this job's start. It has the reservation, or is first in the queue,
// or the job with the reservation is recovering.
pub spec fn State.is_owed_start(self, id: JobId, now: Moment) -> Bool {
  @is_queued(id)
    and (@reservations.row(id) is not none
      or (every older: JobId { older >= id or not @is_queued(older) })
      or any holder: JobId {
        @reservations.row(holder) is not none
          and @can_meet(holder, now)
          and @is_recovering(holder, now)
      })
}

// No machine that had enough memory has been forgotten, or has come back with too little.
pub spec fn State.keeps_machines(self, before: State, need: Need) -> Bool {
  every name: Name {
    if before.workers.row(name) is some(earlier) and earlier.memory >= need.memory {
      @workers.row(name) is some(later) and later.memory >= need.memory
    }
  }
}

// **No needless wait.** No job is left waiting that could be offered to idle workers now, unless
// it might keep them past an older job's reserved start, or an older job holds it up.
pub spec fn State.leaves_no_gap(self, now: Moment) -> Bool {
  every id: JobId {
    if @jobs.row(id) is some(job)
        and job.phase is :waiting
        and not @is_being_stopped(id)
        and not @might_delay(id, job.order.need, now)
        and not @is_held_up(id, now) {
      not any names: List<Name> { @are_idle_for(names, job.order.need, now) }
    }
  }
}

pub spec fn State.might_delay(self, id: JobId, need: Need, now: Moment) -> Bool {
  any older: JobId {
    older < id
      and @reservations.row(older) is some(reserved)
      and reserved.start < held_until(need, now)
  }
}

// The job with the reservation is recovering, and one between that and this is still queued,
// though the machines could run it.
pub spec fn State.is_held_up(self, id: JobId, now: Moment) -> Bool {
  any holder: JobId {
    @reservations.row(holder) is not none and @is_recovering(holder, now) and any older: JobId {
      holder < older < id
        and @is_queued(older)
        and @jobs.row(older) is some(job)
        and @could_ever_run(job.order.need)
    }
  }
}

pub spec fn State.could_ever_run(self, need: Need) -> Bool {
  any names: List<Name> { @are_enough_for(names, need) }
}

pub spec fn State.are_enough_for(self, names: [Name], need: Need) -> Bool {
  names.size >= need.machines and names.all_distinct(name => name) and every name in names {
    @workers.row(name) is some(worker) and worker.memory >= need.memory
  }
}

pub spec fn State.are_idle_for(self, names: [Name], need: Need, now: Moment) -> Bool {
  names.size >= need.machines and names.all_distinct(name => name) and every name in names {
    @workers.row(name) is some(worker)
      and worker.memory >= need.memory
      and worker.duty is :idle
      and worker.link is :connected(_)
      and worker.rests_until <= now
  }
}

// A member of an earlier attempt may still be running the job.
pub spec fn State.is_being_stopped(self, id: JobId) -> Bool {
  any name: Name {
    @workers.row(name) is some(worker) and worker.may_be_running(id)
  }
}

// It shows `recalled=disappeared`, and the worker in its `by` is away or resting.
pub spec fn State.is_recovering_from_loss(self, id: JobId, now: Moment) -> Bool {
  recall = @jobs.row(id)?.last_recall else return false
  recall.cause is :disappeared
    and recall.member is some(name)
    and @workers.row(name) is some(worker)
    and (worker.link is :away(_) or worker.rests_until > now)
}

// Its last attempt has been recalled, and may not keep it waiting for long. A failing job counts,
// since its members are stopping. While such a job has the reservation, the order is strict.
pub spec fn State.is_recovering(self, id: JobId, now: Moment) -> Bool {
  @is_being_stopped(id) or @is_recovering_from_loss(id, now)
}
