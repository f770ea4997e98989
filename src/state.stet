// The stored data, and the rules that every change to it has to follow.
part consistency, bookings

import error
import server/rules
import server/saved_state
import server/store
import ./job { Gang, Job }
import ./order { JobId, Name, Need, Order }
import ./refusal { Refusal }
import ./timing { held_until }
import ./worker { Assignment, Duty, Worker }

const max_open_jobs = 10_000
const max_open_jobs_per_owner = 1_000
const max_jobs_kept = 100_000
const max_workers = 2_048

pub data JobIndexes {
  name: store.Index<(Text, Text)>,
  open: store.Index<JobId>,  // The jobs that haven't ended, oldest first.
  open_by_owner: store.Index<Text>,
  deadline: store.Index<Moment>,
  ended: store.Index<Moment>,
}

pub JobIndexes is store.Indexes<JobId, Job> {
  fn add_keys(edit self, id: JobId, job: Job) {
    @name.add_unique((job.owner, job.order.name))
    if job.gang() is some(gang) { @deadline.add(gang.deadline) }
    if job.phase is :ended(_, at) {
      @ended.add(at)
    } else {
      @open.add(id)
      @open_by_owner.add(job.owner)
    }
  }
}

pub data Reservation { start: Moment }

// How far forward the clock has been set during one run of the server. The graces and the times to
// stop have been moved to match.
pub data ClockSetting { offset: Duration }

pub type State {
  pub readonly jobs: store.Table<JobId, Job, store.InMemory, JobIndexes> = store.Table(),
  pub readonly workers: store.Table<Name, Worker> = store.Table(),

  // This has one row at most. A change to a plain field would wake every worker's connection.
  pub readonly reservations: store.Table<JobId, Reservation> = store.Table(),

  // So has this. Its key is the run's id.
  pub readonly clock_settings: store.Table<Text, ClockSetting> = store.Table(),
}

pub fn State.new() -> State { State {} }

pub State is store.Tables

pub State is saved_state.Stored {
  // This runs after every change, and nothing is saved if a rule is broken.
  fn rules(before: State, after: State, edit tx: saved_state.Tx) {
    jobs_are_kept = after.jobs.all_changes(before.jobs, (_, old_job, new_job) => {
      earlier = old_job else return true
      later = new_job else return earlier.phase is :ended(_, _)
      later.owner == earlier.owner and later.as_submitted() == earlier.as_submitted()
    })

    tx.guard_rule("a job is never replaced, or removed before it ends", jobs_are_kept)

    duties_match = after.workers.all_changes(before.workers, (_, _, worker) => {
      changed = worker else return true
      after.agrees_with(changed.duty)
    })

    tx.guard_rule("a worker only starts the attempt that its whole gang accepted", duties_match)

    gangs_are_recalled = after.jobs.all_changes(before.jobs, (id, old_job, new_job) => {
      earlier = old_job else return true
      gang = earlier.gang() else return true
      if new_job is some(later) and later.gang() is not none and later.attempt == earlier.attempt {
        return true
      }

      ended = Assignment { job: id, attempt: earlier.attempt }
      not gang.members.any(
        name => after.workers.get(name) is some(worker) and worker.assignment() == ended
      )
    })

    tx.guard_rule("no member is left on an attempt that's over", gangs_are_recalled)

    // Only tests skip this, to break the rules above on purpose.
    if not tx.skips_proof {
      proved require if before.is_consistent() { after.is_consistent() }
      proved require if before.is_consistent() { after.is_fair_to_jobs(before, tx.now) }
      proved require if before.is_consistent() { after.keeps_reservation(before, tx.now) }
      proved require if before.is_consistent() {
        jobs_are_kept and duties_match and gangs_are_recalled
      }
    }
  }
}

// Whether the job is on the same attempt as a worker with this duty, and at the same stage.
fn State.agrees_with(self, duty: Duty) -> Bool {
  match duty {
    :offered(assignment) => @jobs.read(
      assignment.job,
      job => job.attempt == assignment.attempt and job.phase is :offered(_),
    ) == true
    :running(assignment, _, _) => @jobs.read(
      assignment.job,
      job => job.attempt == assignment.attempt and job.phase is :running(_),
    ) == true
    :idle | :stopping(_) => true
  }
}

pub const database = saved_state.Database<State>.new()

// Runs `apply` on a draft of the State, and waits until its edits are on disk. If it fails, they're
// discarded.
pub fn save<T: Copy + Owned>(apply: saved_state.Edit<State, T, Refusal>) -> T {
  database.change(rules.no_caller(), apply) catch error.Error(failure) {
    Log.line("can't save a change: {failure}")
    fail Refusal.down
  }
}

// ## Jobs

pub fn State.job(self, id: JobId) -> Job { @jobs.get(id) else fail Refusal.missing }

pub fn State.is_failing(self, assignment: Assignment) -> Bool {
  @jobs.read(assignment.job, job => job.attempt == assignment.attempt and job.phase is :failing(_))
    == true
}

// The members that haven't confirmed and are absent, in order of rank.
pub fn State.absent_members(self, gang: Gang) -> List<Name> {
  gang.awaited.filter(name => @is_absent(name))
}

// Returns the job as it is after the edit.
pub fn State.edit_job(edit self, id: JobId, make_edit: fn(edit Job) fails Refusal) -> Job {
  var job = @job(id)
  make_edit(edit job)
  @jobs.put(id, job)
  job
}

// Sending the same order again returns the same id, so it's safe to retry after a lost reply.
pub fn State.submit(edit self, owner: Str, order: Order, max_kept: Int = max_jobs_kept) -> JobId {
  claim if (old self).is_consistent() { @is_consistent() }
  claim if succeeds {
    @jobs.row(result) is some(job) and job.owner == owner and job.as_submitted() == order
  }

  // No other job changes, except that some which have ended may be forgotten.
  claim every id: JobId {
    if (old self).jobs.row(id) is some(job) {
      @jobs.row(id) == job or (@jobs.row(id) is none and job.phase is :ended(_, _))
    }
  }

  if @jobs.find(it => it.name, (owner, order.name)) is some((id, earlier)) {
    if earlier.as_submitted() != order { fail Refusal.name_taken }
    return id
  }

  if @jobs.all_by(it => it.open).count() >= max_open_jobs
      or @jobs.count_by(it => it.open_by_owner, owner) >= max_open_jobs_per_owner {
    fail Refusal.full
  }

  id: JobId = (@jobs.all().reversed().limit(1).keys().first() else 0) + 1
  @jobs.insert(id, Job(owner, order))

  // This comes after the insert, so the highest id is always in the table and none is used twice.
  excess = max(@jobs.size() - max_kept, 0)
  spec inserted = self
  for ended in @jobs.all_by(it => it.ended).limit(excess).keys() {
    invariant every other: JobId {
      @jobs.row(other) == inserted.jobs.row(other)
        or (@jobs.row(other) is none and inserted.jobs.row(other)?.phase is some(:ended(_, _)))
    }

    @jobs.remove(ended)
  }

  id
}

pub fn State.set_reservation(edit self, reservation: (JobId, Moment)?) {
  claim every id: JobId {
    @reservations.row(id)?.start
      == if reservation is some((holder, start)) and holder == id { some(start) } else { none }
  }

  holders = @reservations.all().keys()
  for at, id in holders {
    invariant every other: JobId {
      @reservations.row(other) is none or reservation?.0 == other or holders[at..].has(other)
    }

    if reservation?.0 != id { @reservations.remove(id) }
  }

  // Most passes change nothing, and then nothing should be written.
  if reservation is some((id, start)) and @reservations.get(id)?.start != start {
    @reservations.put(id, Reservation { start })
  }
}

// ## Workers

pub fn State.worker(self, name: Name) -> Worker {
  @workers.get(name) else panic("a worker is known while it has a duty")
}

pub fn State.is_absent(self, name: Name) -> Bool {
  @workers.read(name, worker => worker.link is :absent(_)) == true
}

pub fn State.add_worker(edit self, name: Name, take worker: Worker) {
  if @workers.size() >= max_workers { fail Refusal.full }
  @workers.insert(name, worker)
}

pub fn State.edit_worker(edit self, name: Name, make_edit: fn(edit Worker)) {
  if not @workers.update(name, make_edit) { panic("a worker is only edited while it's known") }
}

pub fn State.forget_worker(edit self, name: Name) { @workers.remove(name) }

// ## The clock

pub fn State.clock_offset(self, run: Str) -> Duration { @clock_settings.get(run)?.offset else 0s }

pub fn State.set_clock_offset(edit self, run: Str, offset: Duration) {
  claim @clock_offset(run) == offset

  for earlier in @clock_settings.all().keys() { @clock_settings.remove(earlier) }
  @clock_settings.put(run, ClockSetting { offset })
}
