// How a member is lost, how its gang is then recalled, and what that costs it.
//
// When a worker's connection ends, the next pass is given its Departure.
// - If it's running with a grace, it's only *absent*. Its job goes on, and it may resume. It
//   disappears if its grace runs out, or if its gang is recalled for any reason.
// - Any other worker *disappears* at once, and so does one that signs in again with WORKER.
//
// A job that was waiting for a member which disappears is queued again, and its whole gang is
// recalled. That includes the lost member, which may still be running it.
//
// A member that declines, doesn't answer or disappears has *missed* its offer, and has to rest
// before its next one. The section "Missed offers" has both of the rules that decide that.
part proofs/losses

import ./job { Job, Recall }
import ./order { JobId, Name }
import ./state { runs_with_grace, State }
import ./terms {
  grace_in_hand, has_run_out_of_grace, is_queued_if_lost, is_recalled_from, may_run_until,
}
import ./timing { away_timeout, stop_timeout }
import ./worker { Assignment, Stopping, Worker }

// A worker's connection that has ended.
pub data Departure { name: Name, session: Text }

// ## Absences

// This leaves `note_departures` just those that have disappeared.
pub fn note_absences(edit state: State, departures: [Departure], now: Moment) {
  claim only_absences(departures, old state, state, now)

  for at, departure in departures {
    invariant only_absences(departures[..at], old state, state, now)

    if is_current(state, departure) and state.worker(departure.name).can_be_absent() {
      state.edit_worker(departure.name, worker => worker.note_absence(now))
    }
  }
}

pub fn end_graces(edit state: State, now: Moment) {
  claim if (old state).is_consistent() { succeeds }
  claim if (old state).is_consistent() { state.keeps_bookings(old state, now) }
  claim if (old state).is_consistent() { state.is_consistent() }
  claim if (old state).is_consistent() { only_recalls(old state, state, now) }
  claim if (old state).is_consistent() {
    every id: JobId {
      is_queued_if_lost(id, name => has_run_out_of_grace(old state, name, now), old state, state)
    }
  }

  workers = state.workers.all().to_list()
  for at, (name, worker) in workers {
    invariant if (old state).is_consistent() { state.is_consistent() }
    invariant if (old state).is_consistent() { state.keeps_bookings(old state, now) }
    invariant if (old state).is_consistent() { only_recalls(old state, state, now) }
    invariant if (old state).is_consistent() {
      every id: JobId {
        is_queued_if_lost(
          id,
          other => has_run_out_of_grace(old state, other, now)
            and any row in workers[..at] { row.0 == other },
          old state,
          state,
        )
      }
    }

    if not (worker.link is :absent(until) and now >= until) { continue }

    // It may just have been recalled along with another member.
    assignment = state.worker(name).assignment() else continue
    recall_gang(edit state, assignment.job, Recall { cause: :disappeared, member: name }, now)
  }
}

// A member's absence may be why the job failed or ran out of time, so it takes the blame.
pub fn unless_absent(state: State, job: Job, recall: Recall) -> Recall {
  claim if job.phase is :running(_) and state.has_absent_member(job) {
    result.cause is :disappeared
  } else {
    result == recall
  }

  :running(gang) = job.phase else return recall
  first = state.absent_members(gang).first() else return recall
  Recall { cause: :disappeared, member: first }
}

// ## Disappearances

pub fn note_departures(edit state: State, departures: [Departure], now: Moment) {
  proved require every name: Name {
    if state.workers.row(name) is some(worker) and runs_with_grace(worker) {
      not departs(state, name, departures)
    }
  }

  claim if (old state).is_consistent() { succeeds }
  claim if (old state).is_consistent() { state.keeps_bookings(old state, now) }
  claim if (old state).is_consistent() {
    state.is_consistent() and has_noted(departures, old state, state, now)
  }

  var gone = Set<Name>()  // A connection only ends once, however often it's listed.
  for at, departure in departures {
    invariant every name: Name { gone.has(name) == departs(state, name, departures[..at]) }

    if is_current(state, departure) { gone.add(departure.name) }
  }

  lose_workers(edit state, gone.keys(), now)
}

// The worker may have come back on a new connection since.
fn is_current(state: State, departure: Departure) -> Bool {
  state.workers.get(departure.name) is some(worker) and worker.has_session(departure.session)
}

// These workers have disappeared, all at once.
pub fn lose_workers(edit state: State, names: [Name], now: Moment) {
  proved require names.all_distinct(name => name)

  // One that's running with a grace only gives that up by signing in again, which it does alone.
  proved require names.size == 1 or every name in names {
    state.workers.row(name) is some(worker) and not runs_with_grace(worker)
  }

  claim if (old state).is_consistent() { succeeds }
  claim if (old state).is_consistent() { state.keeps_bookings(old state, now) }
  claim if (old state).is_consistent() { state.is_consistent() }
  claim if (old state).is_consistent() { has_lost(name => names.has(name), old state, state, now) }
  claim if (old state).is_consistent() and names.size == 1 {
    is_booked_to_stop(names[0], old state, state, now)
  }

  // This comes first, since one member's recall would shorten the booking, and so the rest, of
  // another that was lost with it.
  for name in names {
    invariant if (old state).is_consistent() { state.keeps_bookings(old state, now) }
    invariant only_rests_change(old state, state)

    void_acceptance(edit state, name, now)
  }

  for at, name in names {
    invariant if (old state).is_consistent() { state.is_consistent() }
    invariant if (old state).is_consistent() { state.keeps_bookings(old state, now) }
    invariant if (old state).is_consistent() {
      has_lost(other => names[..at].has(other), old state, state, now)
    }

    invariant if (old state).is_consistent() and at == 1 {
      is_booked_to_stop(names[0], old state, state, now)
    }

    prove not names[..at].has(name)
    prove every other: Name {
      names[..at + 1].has(other) == (names[..at].has(other) or other == name)
    }

    disappear(edit state, name, now)
  }
}

fn disappear(edit state: State, name: Name, now: Moment) {
  claim if (old state).is_consistent() { succeeds }
  claim if (old state).is_consistent() { state.keeps_bookings(old state, now) }
  claim if (old state).is_consistent() { has_lost(other => other == name, old state, state, now) }
  claim if (old state).is_consistent() { is_booked_to_stop(name, old state, state, now) }
  claim if (old state).is_consistent() { state.is_consistent() }

  if state.worker(name).duty is :stopping(stopping) {
    return disappear_while_stopping(edit state, name, stopping, now)
  }

  state.edit_worker(name, worker => worker.disconnect(now))
  assignment = state.worker(name).assignment() else return
  recall_gang(edit state, assignment.job, Recall { cause: :disappeared, member: name }, now)
}

// It may never have heard its recall, so a job that will run again has to wait for it afresh. Its
// death may also be why the job failed or ran out of time.
fn disappear_while_stopping(edit state: State, name: Name, stopping: Stopping, now: Moment) {
  proved require state.workers.row(name)?.duty == :stopping(stopping)
  claim succeeds
  claim if (old state).is_consistent() { state.keeps_bookings(old state, now) }
  claim if (old state).is_consistent() { has_lost(other => other == name, old state, state, now) }
  claim if (old state).is_consistent() { state.is_consistent() }

  state.edit_worker(name, worker => worker.disconnect(now))
  if not stopping.had_started or stopping.has_disappeared { return }
  id = stopping.assignment.job
  is_open = state.jobs.get(id)?.phase is some(:failing(_) | :waiting)
  if is_open or stopping.grace > 0 { state.edit_worker(name, worker => worker.recall_again(now)) }
  if is_open {
    recall_gang(edit state, id, Recall { cause: :disappeared, member: name }, now)
  }
}

// ## The recall

// Every attempt that doesn't complete ends here, and its absent members disappear.
pub fn recall_gang(edit state: State, id: JobId, recall: Recall, now: Moment) {
  claim fails == ((old state).jobs.row(id)?.phase is none | some(:ended(_, _)))
  claim if succeeds { state.jobs.differs_only_at(old state.jobs, id) }
  claim if succeeds { state.keeps_bookings(old state, now) }
  claim if succeeds {
    (old state).jobs.row(id) is some(earlier)
      and state.jobs.row(id) is some(later)
      and later.follows_recall(earlier, recall)
      and every name: Name {
        state.workers.row(name)
          == if earlier.gang() is some(gang) and gang.members.has(name) {
            recalled(old state, name, id, earlier, recall, now)
          } else {
            (old state).workers.row(name)
          }
      }
  }

  before = state.job(id)
  _ = state.edit_job(id, job => job.recall(recall, now))
  gang = before.gang() else return
  held_until = before.held_until() else panic("a job with a gang holds its machines")
  assignment = Assignment { job: id, attempt: before.attempt }
  for at, name in gang.members {
    invariant every other: Name {
      state.workers.row(other)
        == if gang.members[..at].has(other) {
          recalled(old state, other, id, before, recall, now)
        } else {
          (old state).workers.row(other)
        }
    }

    // A member that has confirmed isn't recalled, and may have been forgotten since.
    if not state.workers.has(name) { continue }
    has_accepted = before.has_accepted(name)
    state.edit_worker(name, worker => {
      if worker.assignment() != assignment { return }
      if misses_offer(name, worker, has_accepted, recall) {
        worker.note_miss(has_accepted, now, held_until)
      }

      worker.recall(assignment, recall.cause, has_accepted, now, held_until)
    })
  }
}

// ## Missed offers

// Whether the recall is a missed offer for a member that's still on the attempt.
fn misses_offer(name: Name, worker: Worker, has_accepted: Bool, recall: Recall) -> Bool {
  if worker.link is :absent(_) { return true }
  match recall.cause {
    :declined => recall.member == name
    :unanswered => not has_accepted

    // An agent that crashes at each offer and comes straight back mustn't get the next one at once.
    // If it had accepted, `void_acceptance` has seen to that.
    :disappeared => recall.member == name and not has_accepted
    :failed | :timed_out | :canceled => false
  }
}

// A member that disappears between its acceptance and its last word has missed the offer after all.
fn void_acceptance(edit state: State, name: Name, now: Moment) {
  claim if (old state).is_consistent() { succeeds and state.keeps_bookings(old state, now) }
  claim only_rests_change(old state, state)

  worker = state.worker(name)
  if worker.last_rest > 0s { return }  // It hasn't accepted since its last miss.
  booked_until = match worker.duty {
    :idle => return
    :offered(assignment) | :running(assignment, _, _) => {
      job = state.job(assignment.job)
      if not job.has_accepted(name) { return }
      job.held_until() else panic("a worker's job has machines")
    }
    :stopping(stopping) => {
      if not stopping.had_started and not stopping.had_only_accepted { return }
      stopping.booking()
    }
  }

  state.edit_worker(name, member => member.note_miss(had_accepted: true, now, booked_until))
}

// ## The terms of the claims

pub spec fn loses_member(state: State, job: Job, departures: [Departure], now: Moment) -> Bool {
  any name in job.depends_on() {
    has_run_out_of_grace(state, name, now)
      or (departs(state, name, departures)
        and state.workers.row(name) is some(worker)
        and not runs_with_grace(worker))
  }
}

// The connection that it's known by has ended.
pub spec fn departs(state: State, name: Name, departures: [Departure]) -> Bool {
  some(:connected(session)) = state.workers.row(name)?.link else return false
  any departure in departures { departure.name == name and departure.session == session }
}
