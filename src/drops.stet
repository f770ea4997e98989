// How a recalled member stops, or is dropped for being too slow. It has 30 seconds to say STOPPED.
// A drop counts as its stop, and ends its connection.
//
// The time alone doesn't show that it's slow. It may have died, and then its job is queued again
// (losses.stet). Or the server may have been paused, with the STOPPED still unread. So a drop needs
// evidence, which is gathered like this:
// 1. When its time is up, inbox.stet counts the lines that have arrived. Those may have come in
//    time, and any that follows them is *surely late*.
// 2. Once worker_session.stet has answered the counted lines, it notes in presence.stet that the
//    member was still in contact, unless it had hung up or fallen silent.
// 3. For most members that's enough, and the next pass drops them by `drop_in_pass`.
// 4. But a member may have died only just before, and for some that matters too much. One of those
//    is dropped by `drop_at_line`, at a surely late line other than its STOPPED. If none comes, its
//    silence ends its connection, and it has disappeared.
// 5. Either way, its session finds that it's no longer stored as connected, and says DROPPED.
import ./order { JobId, Name }
import ./refusal { Refusal }
import ./state { State }
import ./terms { keeps_the_rules }
import ./worker { Assignment, Stopping, Worker }

// A time by which each of some workers surely hadn't disappeared, or said anything that's unread.
pub type Contacts = Map<Text, Moment>

// If it has really died, dropping it would end a failing job that should be queued again, or let
// another attempt start during its grace.
fn is_only_dropped_at_a_line(state: State, stopping: Stopping) -> Bool {
  stopping.has_grace_left() or state.is_failing(stopping.assignment)
}

// The member has stopped, or is being dropped for a late line.
pub fn finish_stopping(edit state: State, name: Name, assignment: Assignment, now: Moment) {
  proved require state.workers.row(name)?.duty is some(:stopping(stopping))
    and stopping.assignment == assignment
  claim if (old state).is_consistent() { state.keeps_bookings(old state, now) }
  claim if (old state).is_consistent() { state.is_consistent() }
  claim succeeds
  claim if (old state).is_consistent() {
    every id: JobId { has_counted_stop(id, old state, state, name) }
  }

  claim state.jobs.differs_only_at(old state.jobs, assignment.job)
  claim state.workers.differs_only_at(old state.workers, name)
  claim (old state).workers.row(name) is some(before)
    and state.workers.row(name) == before.with_duty(:idle)

  state.edit_worker(name, worker => worker.release())
  if state.is_failing(assignment) {
    _ = state.edit_job(assignment.job, job => job.note_stopped(name, now))
  }
}

// ## At a late line

// If a line that arrived after that time gets this member dropped, the attempt that it should have
// stopped.
pub fn overdue_stop(state: State, name: Name, time: Moment) -> Assignment? {
  some(:stopping(stopping)) = state.workers.get(name)?.duty else return none
  if time < stopping.stop_by or not is_only_dropped_at_a_line(state, stopping) { return none }
  stopping.assignment
}

// A line that surely arrived too late shows that the member is slow, and hasn't died.
pub fn drop_at_line(edit state: State, name: Name, arrived_after: Moment, now: Moment) {
  claim if succeeds { keeps_the_rules(old state, state, now) }
  claim succeeds
    == ((old state).workers.row(name)?.duty is some(:stopping(own))
      and arrived_after >= own.stop_by
      and now >= own.stop_by
      and ((own.grace > 0 and not own.has_disappeared)
        or ((old state).jobs.row(own.assignment.job) is some(job)
          and job.phase is :failing(_)
          and job.attempt == own.assignment.attempt)))
  claim if succeeds and (old state).is_consistent() {
    every id: JobId { has_counted_stop(id, old state, state, name) }
  }

  claim if succeeds { state.workers.row(name)?.link == :away(now + 5m) }

  assignment = overdue_stop(state, name, min(arrived_after, now)) else fail Refusal.stale
  finish_stopping(edit state, name, assignment, now)
  state.edit_worker(name, worker => worker.disconnect(now))
}

// ## In a pass

// Does nothing unless the worker is stopping, and this pass has reason to give up on it.
pub fn drop_in_pass(
  edit state: State,
  name: Name,
  worker: Worker,
  contacts: Contacts,
  now: Moment,
) {
  proved require state.workers.row(name) == worker
  claim is_kept_unless_late(name, old state, state, now)
  claim if may_have_left_in_time(old state, name, contacts) { state.workers.row(name) == worker }
  claim every other: Name {
    other == name or state.workers.row(other) == (old state).workers.row(other)
  }

  claim if (old state).is_consistent() { state.is_consistent() }
  claim if (old state).is_consistent() { state.keeps_bookings(old state, now) }

  :stopping(stopping) = worker.duty else return
  is_due = is_out_of_time(worker, stopping, contacts.get(name), now)
    or delays_older_job(state, worker, now)
  if not is_due or is_only_dropped_at_a_line(state, stopping) { return }
  state.edit_worker(name, overdue => overdue.release())
  if worker.link is :connected(_) { state.edit_worker(name, overdue => overdue.disconnect(now)) }
}

// For a member that's away, the time is all that there is to go by. But after a pause of the
// server, one that seems to be connected may long have stopped or gone.
fn is_out_of_time(
  worker: Worker,
  stopping: Stopping,
  in_contact_until: Moment?,
  now: Moment,
) -> Bool {
  now >= stopping.stop_by
    and (worker.link is not :connected(_)
      or (in_contact_until is some(until) and until >= stopping.stop_by))
}

// Whether the extra time that a worker has to stop is keeping an older job from its reserved start.
// A worker that has come back can do without it, since an agent stops its task before it signs in.
pub fn delays_older_job(state: State, worker: Worker, now: Moment) -> Bool {
  :stopping(stopping) = worker.duty else return false
  (id, reservation) = state.reservations.all().to_list().first() else return false
  stopping.has_disappeared
    and worker.link is :connected(_)
    and now >= max(stopping.booking(), reservation.start)
    and id < stopping.assignment.job
    and state.jobs.read(id, job => worker.memory >= job.order.need.memory) == true
}

// ## The terms of the claims

// If the job was failing, it no longer waits for this worker. Any other job is as it was.
pub spec fn has_counted_stop(id: JobId, before: State, after: State, name: Name) -> Bool {
  earlier = before.jobs.row(id) else return after.jobs.row(id) is none
  later = after.jobs.row(id) else return false
  :failing(names) = earlier.phase else return later == earlier
  later.is_same_attempt(earlier)
    and later.last_recall == earlier.last_recall
    and later.awaits_just(names, other => other != name)
}

// It's stopping, and seems to be connected, but isn't known to have been so when its time was up.
pub spec fn may_have_left_in_time(state: State, name: Name, contacts: Contacts) -> Bool {
  state.workers.row(name) is some(worker)
    and worker.link is :connected(_)
    and worker.duty is :stopping(stopping)
    and not stopping.has_disappeared
    and not (contacts.get(name) is some(until) and until >= stopping.stop_by)
}

// The worker is as it was, unless it had been away for too long, its time to stop had run out, or
// it has signed in again and so has stopped.
pub spec fn is_kept_unless_late(name: Name, before: State, after: State, now: Moment) -> Bool {
  earlier = before.workers.row(name) else return after.workers.row(name) is none
  later = after.workers.row(name) else return earlier.is_forgotten(now)
  later == earlier
    or (earlier.duty is :stopping(stopping)
      and not stopping.has_grace_left()
      and (now >= stopping.stop_by or (stopping.has_disappeared and earlier.link is :connected(_)))
      and later.duty is :idle
      and later.link == if earlier.link is :connected(_) { :away(now + 5m) } else { earlier.link })
}
