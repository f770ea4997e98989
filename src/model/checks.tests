// The rules in NOTES.md, as checks of the State against the record of a random day.
import ../job { Job }
import ../order { JobId, Name }
import ../state { State }
import ../worker { Assignment, Worker }
import ./record { Record }

// What has to hold after every step.
pub fn check_rules(state: State, record: Record, now: Moment) {
  for (id, job) in state.jobs.all().to_list() { check_job(state, record, id, job) }
  for (name, worker) in state.workers.all().to_list() { check_worker(state, record, name, worker) }
  check_failures(state, record)
  check_overlaps(state, record, now)
}

// A worker that's away is known for just 5 minutes, whatever it was doing.
pub fn check_forgetting(state: State, record: Record, now: Moment) {
  for name, agent in record.agents {
    if agent.away_since is some(since) { expect state.workers.has(name) == (now < since + 5m) }
  }
}

fn check_job(state: State, record: Record, id: JobId, job: Job) {
  assignment = Assignment { job: id, attempt: job.attempt }
  expect job.order.need.time_limit == record.limits[id]
  if job.phase is :running(gang) { expect gang.deadline == record.deadline(assignment) }

  attempt = record.attempts.get(assignment) else return
  expect attempt.members.size == job.order.need.machines
  if job.phase is :ended(:completed, _) {
    expect attempt.members.all((_, member) => member.has_confirmed)
  }

  // While an attempt lasts, every member that hasn't confirmed is still on it. Afterward none is.
  for name, member in attempt.members {
    is_on_it = state.workers.get(name)?.assignment() == assignment
    expect is_on_it == (job.gang() is not none and not member.has_confirmed)
  }
}

// A job ends as failed or timed out just when that's what its calculation did, and none of its
// machines was lost.
pub fn check_failures(state: State, record: Record) {
  for (id, job) in state.jobs.all().to_list() {
    if job.phase is :ended(outcome, _) and outcome is :failed | :timed_out {
      attempt = record.attempts[Assignment { job: id, attempt: job.attempt }]
      expect attempt.failure?.outcome == outcome and not attempt.has_lost_member
    }
  }

  for assignment, attempt in record.attempts {
    failure = attempt.failure else continue
    job = state.job(assignment.job)
    if job.phase is :ended(:canceled, _) and job.attempt == assignment.attempt { continue }
    is_queued_again = job.phase is :waiting or job.attempt > assignment.attempt
    expect is_queued_again == attempt.has_lost_member
    if not is_queued_again and attempt.members.all((_, member) => member.has_left) {
      expect job.phase is :ended(outcome, _) and outcome == failure.outcome
    }
  }
}

// No job is offered again while a member of an earlier attempt may still be running it.
fn check_overlaps(state: State, record: Record, now: Moment) {
  for assignment, attempt in record.attempts {
    if state.job(assignment.job).attempt == assignment.attempt { continue }
    for _, member in attempt.members {
      if member.may_run_until is some(until) { expect now >= until }

      // One with a grace may have lost contact without the server's knowing.
      expect member.grace == 0 or member.has_left
    }
  }
}

fn check_worker(state: State, record: Record, name: Name, worker: Worker) {
  agent = record.agents[name]
  expect worker.memory == agent.memory and worker.grace == agent.grace
  grace_end = record.absent_until(name)
  expect grace_end == if worker.link is :absent(until) { some(until) } else { none }
  assignment = worker.assignment() else return
  job = state.job(assignment.job)
  expect assignment.attempt == job.attempt
  expect worker.link is :connected(_) or grace_end is not none
  expect worker.memory >= job.order.need.memory
  if worker.duty is not :running(_, _, _) { return }

  // All have accepted, and nobody is still running an earlier attempt.
  expect record.attempts[assignment].members.all((_, member) => member.has_accepted)
  expect not is_being_stopped(state, assignment.job)
}

fn is_being_stopped(state: State, id: JobId) -> Bool {
  state.workers.all().values().any(worker => {
    worker.duty is :stopping(stopping) and stopping.had_started and stopping.assignment.job == id
  })
}

// ## Reserved starts

// The reserved starts that jobs are still owed.
pub type Promises { starts: Map<JobId, Moment> = Map(), after_last_pass: State = State.new() }

pub fn Promises.new() -> Promises { Promises {} }

// A reservation may only move back if a machine that was large enough has gone for good or become
// too small, or an older job has a new offer.
fn is_still_owed(id: JobId, earlier: State, later: State) -> Bool {
  job = later.jobs.get(id) else panic("it was lost")
  if job.phase is not :waiting | :failing(_) { return false }
  needed = job.order.need.memory
  for (name, worker) in earlier.workers.all().to_list() {
    if worker.memory >= needed and (later.workers.get(name)?.memory else 0) < needed {
      return false
    }
  }

  for older in 1..id {
    if later.jobs.get(older)?.attempt != earlier.jobs.get(older)?.attempt { return false }
  }

  true
}

// A job is still owed its start while an older one has the reservation and is being stopped, or
// is waiting for the member that it lost.
pub fn Promises.check_pass(edit self, state: State, now: Moment) {
  @starts.retain((id, _) => is_still_owed(id, @after_last_pass, state))
  @after_last_pass = copy state
  reservation = state.reservations.all().to_list().first()
  for id, promised in @starts {
    (holder, current) = reservation else panic("it was dropped")
    expect holder < id or (holder == id and current.start <= max(promised, now))
  }

  (holder, current) = reservation else return
  is_recovering_from_loss = state.job(holder).last_recall is some(recall)
    and recall.cause is :disappeared
    and recall.member is some(name)
    and state.workers.get(name) is some(lost)
    and (lost.link is :away(_) or now < lost.rests_until)
  if not is_being_stopped(state, holder) and not is_recovering_from_loss { @starts.clear() }
  @starts[holder] = current.start
}
