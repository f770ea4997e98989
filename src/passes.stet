// One scheduling pass, which is all that happens because time has passed or a connection has ended.
// It edits a draft of the State, and never waits.
import ./dispatch
import ./drops { Contacts, is_kept_unless_late, may_have_left_in_time }
import ./job { Recall }
import ./losses { departs, Departure, loses_member, only_recalls }
import ./order { JobId, Name, Need }
import ./state { State }
import ./terms { is_awaited_through_grace, is_told_to_stop, may_run_until }

// Makes one scheduling pass. Departures come before deadlines, so a job whose time limit passed
// while the server was down is queued again, and isn't timed out.
pub fn advance(edit state: State, departures: [Departure], contacts: Contacts, now: Moment) {
  claim if (old state).is_consistent() { succeeds }
  claim if (old state).is_consistent() { state.is_consistent() }
  claim if (old state).is_consistent() { state.is_fair_to_jobs(old state, now) }
  claim if (old state).is_consistent() { state.keeps_reservation(old state, now) }
  claim if (old state).is_consistent() { state.leaves_no_gap(now) }
  claim if (old state).is_consistent() {
    every id: JobId { state.can_meet(id, now) }
  }

  // A job keeps its start through any number of passes in which an older one is recovering from a
  // recall, though it has no reservation meanwhile.
  claim if (old state).is_consistent() {
    every id: JobId {
      every time: Moment {
        if state.is_queued(id)
            and state.jobs.row(id) is some(job)
            and state.keeps_machines(old state, job.order.need)
            and (old state).can_start_by(job.order.need, time, now) {
          state.reserves_by(id, time, old state, now)
        }
      }
    }
  }

  // **What becomes of each job.** A departure comes first, so it's never taken for a failure.
  claim if (old state).is_consistent() {
    every id: JobId {
      if (old state).jobs.row(id) is some(earlier) {
        state.jobs.row(id) is some(later)
          and if loses_member(old state, earlier, departures, now) {
            later.is_queued_again(earlier)
          } else {
            match earlier.phase {
              :waiting => later.is_queued_again(earlier)
              :offered(gang) => if now < gang.deadline {
                later == earlier
              } else {
                later.is_queued_again(earlier)
              }
              :running(gang) => if now < gang.deadline {
                later == earlier
              } else if any name in gang.awaited {
                (old state).shows_absent(name) or departs(old state, name, departures)
              } {
                later.is_queued_again(earlier)
              } else {
                later.is_same_attempt(earlier) and later.is_timing_out(earlier)
              }
              // Time alone can't tell a slow member from one that has died.
              :failing(_) | :ended(_, _) => later == earlier
            }
          }
      } else {
        state.jobs.row(id) is none
      }
    }
  }

  // The whole gang of an attempt that's over is recalled, however late the pass is. A member that's
  // out of contact has until 30 seconds after its grace, and is let go if that has already passed.
  claim if (old state).is_consistent() {
    every name: Name {
      spec stop_by = may_run_until(old state, name, departs(old state, name, departures), now) + 30s
      if (old state).workers.row(name)?.assignment() is some(assignment)
          and (old state).jobs.row(assignment.job) is some(earlier)
          and state.jobs.row(assignment.job) != earlier
          and now < stop_by {
        is_told_to_stop(assignment.job, old state, state, name, stop_by)
      }
    }
  }

  // **No second run.** A member that started with a grace keeps its job from being offered again,
  // for as long as it seems to be connected, and then until 30 seconds after its grace.
  claim if (old state).is_consistent() {
    every name: Name {
      is_awaited_through_grace(name, departs(old state, name, departures), old state, state, now)
    }
  }

  // **No drop for the server's own lateness.** However late the pass is, a recalled member is left
  // as it is while it may have stopped or disappeared in time.
  claim if (old state).is_consistent() {
    every name: Name {
      if may_have_left_in_time(old state, name, contacts)
          and not departs(old state, name, departures) {
        state.workers.row(name)?.duty == (old state).workers.row(name)?.duty
          and state.workers.row(name)?.link == (old state).workers.row(name)?.link
      }
    }
  }

  losses.note_absences(edit state, departures, now)
  losses.note_departures(edit state, departures, now)
  losses.end_graces(edit state, now)
  expire_all(edit state, now)
  give_up_on_workers(edit state, contacts, now)

  // Nothing so far has made a machine free later, so whatever could start in time still can.
  prove if (old state).is_consistent() { state.keeps_bookings(old state, now) }
  prove every need: Need {
    every time: Moment {
      if (old state).is_consistent()
          and state.keeps_machines(old state, need)
          and (old state).can_start_by(need, time, now) {
        state.can_start_by(need, time, now)
      }
    }
  }

  prove every id: JobId {
    if (old state).is_consistent() {
      state.jobs.row(id)?.attempt == (old state).jobs.row(id)?.attempt
        and state.jobs.row(id)?.order == (old state).jobs.row(id)?.order
    }
  }

  dispatch.make_offers(edit state, now)

  // A failing job has only changed if one of its members has been cut off.
  prove every name: Name {
    if (old state).is_consistent() and departs(old state, name, departures) {
      state.workers.row(name)?.link is not some(:connected(_))
    }
  }

  prove every id: JobId {
    if (old state).is_consistent() and (old state).jobs.row(id)?.phase is some(:failing(names)) {
      state.jobs.row(id) == (old state).jobs.row(id)
        or any name in names { departs(old state, name, departures) }
    }
  }
}

fn expire_all(edit state: State, now: Moment) {
  claim if (old state).is_consistent() { succeeds }
  claim if (old state).is_consistent() { state.keeps_bookings(old state, now) }
  claim if (old state).is_consistent() { state.is_consistent() }
  claim if (old state).is_consistent() {
    every id: JobId {
      has_expired(id, is_overdue(old state, id, now), old state, state)
    }
  }

  claim if (old state).is_consistent() { only_recalls(old state, state, now) }

  overdue = state.jobs.all_by(it => it.deadline).through(now).keys()
  prove every id: JobId { overdue.has(id) == is_overdue(state, id, now) }
  for at, id in overdue {
    invariant if (old state).is_consistent() { state.is_consistent() }
    invariant if (old state).is_consistent() { state.keeps_bookings(old state, now) }
    invariant if (old state).is_consistent() {
      every other: JobId {
        has_expired(other, overdue[..at].has(other), old state, state)
      }
    }

    invariant if (old state).is_consistent() { only_recalls(old state, state, now) }

    expire(edit state, id, now)
  }
}

fn expire(edit state: State, id: JobId, now: Moment) {
  claim if (old state).jobs.has(id) { succeeds }
  claim if succeeds and (old state).is_consistent() { state.keeps_bookings(old state, now) }
  claim if succeeds { (old state).jobs.row(id)?.gang() is not none }
  claim if succeeds {
    every other: JobId { has_expired(other, other == id, old state, state) }
  }

  claim if succeeds and (old state).is_consistent() { only_recalls(old state, state, now) }
  claim if succeeds and (old state).is_consistent() { state.is_consistent() }

  job = state.job(id)
  recall = match job.phase {
    :offered(gang) => Recall { cause: :unanswered, member: gang.awaited[0] }
    :running(gang) =>
      losses.unless_absent(state, job, Recall { cause: :timed_out, member: gang.awaited[0] })
    :waiting | :failing(_) | :ended(_, _) => panic("only a job with a gang has a deadline")
  }

  losses.recall_gang(edit state, id, recall, now)
}

// Forgets the workers that have been away for too long, and drops those that are too slow to stop.
fn give_up_on_workers(edit state: State, contacts: Contacts, now: Moment) {
  claim if (old state).is_consistent() { state.keeps_bookings(old state, now) }
  claim if (old state).is_consistent() { state.is_consistent() }
  claim every name: Name { is_kept_unless_late(name, old state, state, now) }
  claim every name: Name {
    if may_have_left_in_time(old state, name, contacts) {
      state.workers.row(name) == (old state).workers.row(name)
    }
  }

  workers = state.workers.all().to_list()
  for at, (name, worker) in workers {
    invariant if (old state).is_consistent() { state.is_consistent() }
    invariant every i in at..workers.size { state.workers.row(workers[i].0) == workers[i].1 }

    if worker.is_forgotten(now) {
      state.forget_worker(name)
    } else {
      drops.drop_in_pass(edit state, name, worker, contacts, now)
    }
  }
}

// ## The terms of the claims

spec fn is_overdue(state: State, id: JobId, now: Moment) -> Bool {
  state.jobs.row(id) is some(job) and job.gang() is some(gang) and gang.deadline <= now
}

// If the job was due, its attempt is over. Otherwise it's as it was.
spec fn has_expired(id: JobId, is_due: Bool, before: State, after: State) -> Bool {
  earlier = before.jobs.row(id) else return after.jobs.row(id) is none
  later = after.jobs.row(id) else return false
  if not is_due { return later == earlier }
  later.is_same_attempt(earlier)
    and if earlier.phase is :offered(_) or before.has_absent_member(earlier) {
      later.phase is :waiting
    } else {
      later.is_timing_out(earlier)
    }
}
