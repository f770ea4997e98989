// What it means for the jobs and the workers to agree. Nothing here runs: `State.rules` has it
// proved that every change keeps it true.
part of state

pub spec fn State.is_consistent(self) -> Bool {
  (every id: JobId {
    if @jobs.row(id) is some(job) { @has_its_members(id, job) }
  })
    and (every name: Name {
      if @workers.row(name) is some(worker) { @has_sound_duty(name, worker) }
    })
}

pub proof fn new_state_is_consistent() { claim State {}.is_consistent() }

// A job has all of its machines or none. A worker has just one duty, so they have no other job.
pub spec fn State.has_its_members(self, id: JobId, job: Job) -> Bool {
  current = Assignment { job: id, attempt: job.attempt }
  match job.phase {
    :offered(gang) => is_whole(gang, job)
      and every name in gang.members { @workers.row(name)?.duty == :offered(current) }
    :running(gang) => is_whole(gang, job) and every name in gang.awaited {
      @workers.row(name)?.duty is some(:running(assignment, _, _)) and assignment == current
    }
    :failing(names) => names.size > 0 and every name in names {
      @workers.row(name) is some(worker)
        and worker.link is :connected(_)
        and worker.duty is :stopping(stopping)
        and stopping.assignment == current
        and stopping.cause is :failed | :timed_out
        and job.last_recall?.cause == stopping.cause
        and stopping.had_started
    }
    :waiting | :ended(_, _) => true
  }
}

spec fn is_whole(gang: Gang, job: Job) -> Bool {
  gang.members.size == job.order.need.machines
    and gang.members.all_distinct(name => name)
    and (every name in gang.awaited { gang.members.has(name) })
}

// A worker is only on an attempt while that lasts, and while it's connected or absent. It's only
// absent while it's running with a grace.
pub spec fn State.has_sound_duty(self, name: Name, worker: Worker) -> Bool {
  if worker.link is :absent(_) and not runs_with_grace(worker) { return false }
  match worker.duty {
    :idle => true
    :offered(assignment) => @jobs.row(assignment.job) is some(job)
      and can_work_on(worker, job, assignment)
      and job.phase is :offered(gang)
      and gang.members.has(name)
    :running(assignment, _, _) => @jobs.row(assignment.job) is some(job)
      and can_work_on(worker, job, assignment)
      and job.phase is :running(gang)
      and gang.awaited.has(name)

    // While it may still be running its job, or may have died, that job has no other attempt, and
    // only its owner can end it.
    :stopping(stopping) => {
      if stopping.cause is :failed | :timed_out and stopping.has_disappeared { return false }
      if not stopping.had_started { return stopping.cause is not :failed | :timed_out }
      match @jobs.row(stopping.assignment.job)?.phase {
        some(:offered(_) | :running(_) | :ended(:failed | :timed_out, _)) => false
        some(:failing(names)) => names.has(name)
        some(:waiting | :ended(_, _)) | none => true
      }
    }
  }
}

spec fn can_work_on(worker: Worker, job: Job, assignment: Assignment) -> Bool {
  job.attempt == assignment.attempt
    and worker.link is not :away(_)
    and worker.memory >= job.order.need.memory
}

pub spec fn runs_with_grace(worker: Worker) -> Bool {
  worker.duty is :running(_, _, _) and worker.grace > 0
}

pub spec fn State.shows_absent(self, name: Name) -> Bool {
  @workers.row(name)?.link is some(:absent(_))
}

pub spec fn State.has_absent_member(self, job: Job) -> Bool {
  any name in job.depends_on() { @shows_absent(name) }
}

// ## What no change may do

// Whatever the change from `before` was, it hasn't cost anyone their job or run a failed one again.
pub spec fn State.is_fair_to_jobs(self, before: State, now: Moment) -> Bool {
  every id: JobId {
    if before.jobs.row(id) is some(job) { @is_fair_to(id, job, before, now) }
  }
}

spec fn State.is_fair_to(self, id: JobId, earlier: Job, before: State, now: Moment) -> Bool {
  later = @jobs.row(id) else return earlier.phase is :ended(_, _)
  if later.owner != earlier.owner or later.as_submitted() != earlier.as_submitted() { return false }
  if later.order != earlier.order and not later.follows_limit(earlier, now) { return false }

  // While a member is absent, its job goes on waiting for it, unless it's queued again or canceled.
  if before.has_absent_member(earlier) and later.phase is :ended(:canceled, _) { return true }
  if not later.is_queued_again(earlier) and any name in earlier.depends_on() {
    before.shows_absent(name)
      and not (later.attempt == earlier.attempt
        and later.phase is :running(gang)
        and gang.awaited.has(name))
  } {
    return false
  }

  // A member that's cut off before its time to stop is up gets the job queued again.
  if any name in earlier.depends_on() {
    @cuts_off(name, before) and before.has_time_left(name, now)
  } {
    return later.is_queued_again(earlier)
  }

  match earlier.phase {
    // While its members all stay connected, a failing job can only go on failing, or end. Unless
    // it's canceled, that's in the way that it was recalled for.
    :failing(names) => (any name in names { @cuts_off(name, before) })
      or (later.attempt == earlier.attempt
        and later.last_recall == earlier.last_recall
        and (later.phase is :failing(_) | :ended(:canceled, _) or later.has_ended_as_recalled()))
    :ended(_, _) => later == earlier
    :waiting | :offered(_) | :running(_) => true
  }
}

// The connection that the worker had in `before` has ended, whichever side ended it, or its absence
// has. That leaves out a member which is still running, under its grace.
spec fn State.cuts_off(self, name: Name, before: State) -> Bool {
  @workers.row(name)?.link != before.workers.row(name)?.link
    and not (before.workers.row(name) is some(earlier)
      and runs_with_grace(earlier)
      and @workers.row(name)?.duty == earlier.duty)
}

// Once its time to stop is up, it's the server that may end a member's connection.
spec fn State.has_time_left(self, name: Name, now: Moment) -> Bool {
  some(:stopping(stopping)) = @workers.row(name)?.duty else return true
  now < stopping.stop_by
}
