// What each request does to a job and its workers. Each function edits a draft of the State, which
// is discarded if the request is refused. Nothing here waits.
import ./dispatch
import ./drops { has_counted_stop }
import ./job { Recall }
import ./losses { has_lost, is_booked_to_stop }
import ./order { JobId, Mebibytes, Name, Need, Seconds }
import ./refusal { Refusal }
import ./state { State }
import ./terms {
  has_run_out_of_grace, is_queued_if_lost, is_recalled_from, is_still_awaited, is_told_to_stop,
  keeps_the_rules,
}
import ./timing { Grace }
import ./worker { Assignment, Worker }

// ## What researchers ask

pub fn cancel(edit state: State, researcher: Str, id: JobId, now: Moment) {
  claim if succeeds { keeps_the_rules(old state, state, now) }
  claim if succeeds { state.jobs.differs_only_at(old state.jobs, id) }

  // **Only mine.** An open job can be canceled by its owner, and by nobody else.
  claim succeeds
    == ((old state).jobs.row(id) is some(job)
      and job.owner == researcher
      and job.phase is not :ended(_, _))
  claim if succeeds { state.jobs.row(id)?.phase is some(:ended(:canceled, _)) }
  claim if succeeds and (old state).is_consistent() {
    every name: Name { is_recalled_from(id, old state, state, name, now) }
  }

  if state.job(id).owner != researcher { fail Refusal.not_yours }
  losses.recall_gang(edit state, id, Recall { cause: :canceled }, now)
}

pub fn change_limit(
  edit state: State,
  researcher: Str,
  id: JobId,
  time_limit: Seconds,
  now: Moment,
) {
  claim if succeeds and (old state).is_consistent() {
    state.is_consistent()
      and state.is_fair_to_jobs(old state, now)
      and state.keeps_reservation(old state, now)
  }

  claim if fails { identical(state, old state) }
  claim state.jobs.differs_only_at(old state.jobs, id)
  claim identical(state.workers, (old state).workers)

  // **Only mine.** The owner's job gets that limit, and keeps its attempt and its start.
  claim if succeeds {
    (old state).jobs.row(id) is some(earlier)
      and earlier.owner == researcher
      and state.jobs.row(id) is some(later)
      and later.order.need.time_limit == time_limit
      and later.follows_limit(earlier, now)
  }

  // Only a longer limit for a running job can be refused for another's sake.
  claim if (old state).jobs.row(id) is some(earlier)
      and earlier.owner == researcher
      and earlier.allows_limit(time_limit, now) {
    succeeds
      or (earlier.phase is :running(_)
        and time_limit > earlier.order.need.time_limit
        and any other: JobId { (old state).is_queued(other) })
  }

  // **No delay.** A job that's owed its start can have its machines as early as before.
  claim every other: JobId {
    every time: Moment {
      if (old state).is_owed_start(other, now)
          and (old state).jobs.row(other) is some(waiting)
          and (old state).can_start_by(waiting.order.need, time, now) {
        state.can_start_by(waiting.order.need, time, now)
      }
    }
  }

  var job = state.job(id)
  if job.owner != researcher { fail Refusal.not_yours }
  is_longer = time_limit > job.order.need.time_limit
  job.set_limit(time_limit, now)
  if is_longer and job.held_until() is some(until) {
    if dispatch.sets_back_a_start(state, id, until, now) { fail Refusal.refused }
  }

  _ = state.edit_job(id, stored => { stored = copy job })

  // Only this job's machines may be free any later than they were.
  prove every need: Need {
    every time: Moment {
      spec had_room = if is_longer and job.held_until() is some(until) {
        (old state).can_start_despite(id, until, need, time, now)
      } else {
        (old state).can_start_by(need, time, now)
      }

      if had_room { state.can_start_by(need, time, now) }
    }
  }
}

// ## What workers say

// The caller has made sure that no other connection has this name.
pub fn join(
  edit state: State,
  name: Name,
  memory: Mebibytes,
  grace: Grace,
  session: Str,
  now: Moment,
) {
  require state.workers.get(name)?.has_session(session) != true
  claim if succeeds { keeps_the_rules(old state, state, now) }
  claim if (old state).is_consistent() and (old state).workers.size() < 2_048 { succeeds }
  claim if succeeds {
    state.workers.row(name) is some(worker)
      and worker.memory == memory
      and worker.grace == grace
      and worker.has_session(session)
  }

  // Signing in again counts as a disappearance. This worker has stopped by then, so it may be let
  // off its own recall once its booking is over.
  claim if succeeds
      and (old state).is_consistent()
      and (old state).workers.row(name)?.assignment() is some(assignment) {
    spec is_late =
      (old state).jobs.row(assignment.job)?.held_until() is some(until) and now >= until
    every other: Name {
      if other == name {
        is_late or is_told_to_stop(assignment.job, old state, state, name, now + 30s)
      } else {
        is_recalled_from(assignment.job, old state, state, other, now)
      }
    }
  }

  // It has at most 30 seconds to stop, and any other member's grace is still waited out.
  claim if succeeds and state.workers.row(name)?.duty is some(:stopping(own)) {
    own.stop_by <= now + 30s
  }

  claim if succeeds and (old state).is_consistent() {
    every other: Name {
      other == name or is_still_awaited(other, old state, state, now)
    }
  }

  claim if succeeds and (old state).is_consistent() {
    every id: JobId {
      is_queued_if_lost(id, other => other == name, old state, state)
    }
  }

  if not state.workers.has(name) {
    return state.add_worker(name, Worker(memory, session, grace))
  }

  // No pass may have noticed yet that its last connection ended.
  losses.lose_workers(edit state, [name], now)
  prove if (old state).is_consistent() { has_lost(other => other == name, old state, state, now) }
  prove if (old state).is_consistent() { is_booked_to_stop(name, old state, state, now) }
  prove if (old state).is_consistent()
      and (old state).workers.row(name)?.assignment() is some(assignment) {
    every other: Name {
      other == name or is_recalled_from(assignment.job, old state, state, other, now)
    }
  }

  prove if (old state).is_consistent() {
    every other: Name {
      other == name or is_still_awaited(other, old state, state, now)
    }
  }

  state.edit_worker(name, worker => worker.reconnect(memory, grace, session, now))
  if drops.delays_older_job(state, state.worker(name), now) {
    state.edit_worker(name, worker => worker.release())
  }
}

// The caller has made sure that no other connection has this name. So if the worker is still stored
// as connected, no pass has noticed yet that it's absent.
pub fn resume(edit state: State, name: Name, assignment: Assignment, session: Str, now: Moment) {
  claim if succeeds { keeps_the_rules(old state, state, now) }
  claim if (old state).is_consistent() {
    succeeds
      == ((old state).jobs.row(assignment.job) is some(job)
        and job.phase is :running(gang)
        and job.attempt == assignment.attempt
        and gang.awaited.has(name)
        and now < gang.deadline
        and (old state).workers.row(name) is some(member)
        and member.grace > 0
        and not has_run_out_of_grace(old state, name, now))
  }

  // **Resuming costs nothing.** All that changes is the worker's connection.
  claim every id: JobId { state.jobs.row(id) == (old state).jobs.row(id) }
  claim state.workers.differs_only_at(old state.workers, name)
  claim if succeeds {
    (old state).workers.row(name) is some(before)
      and state.workers.row(name) is some(after)
      and after == before.with_link(after.link)
      and after.has_session(session)
  }

  worker = state.workers.get(name) else fail Refusal.stale
  if not worker.can_be_absent() or worker.assignment() != assignment { fail Refusal.stale }
  if worker.link is :absent(until) and now >= until { fail Refusal.stale }

  // It was absent at the time limit, so the next pass has to queue the job again, not time it out.
  deadline = state.jobs.read(assignment.job, job => job.gang()?.deadline)
  if not (deadline is some(some(limit)) and now < limit) { fail Refusal.stale }
  state.edit_worker(name, absent => absent.resume(session))
}

pub fn accept(edit state: State, name: Name, assignment: Assignment, now: Moment) {
  claim if succeeds { keeps_the_rules(old state, state, now) }
  claim if succeeds { state.jobs.differs_only_at(old state.jobs, assignment.job) }
  claim succeeds
    == ((old state).jobs.row(assignment.job) is some(job)
      and job.phase is :offered(gang)
      and job.attempt == assignment.attempt
      and gang.awaited.has(name)
      and now < gang.deadline)

  // The acceptance is counted for this worker alone, and the last one starts the job.
  claim if succeeds and (old state).jobs.row(assignment.job)?.phase is some(:offered(before)) {
    spec left = before.awaited.filter(other => other != name)
    match state.jobs.row(assignment.job)?.phase {
      some(:offered(after)) => left.size > 0 and after.awaited == left
      some(:running(after)) => left.size == 0 and after.awaited == before.members
      else => false
    }
  }

  job = state.edit_job(assignment.job, job => job.accept(name, assignment.attempt, now))
  state.edit_worker(name, worker => worker.note_acceptance())
  :running(gang) = job.phase else return
  spec accepted = state
  for rank, member in gang.members {
    invariant every other: Name {
      if accepted.workers.row(other) is some(before) {
        state.workers.row(other) is some(after)
          and after == before.with_duty(after.duty)
          and if gang.members[..rank].has(other) {
            after.duty is :running(started, _, _) and started == assignment
          } else {
            after == before
          }
      } else {
        state.workers.row(other) is none
      }
    }

    state.edit_worker(member, worker => worker.start(assignment, rank, gang.members[0]))
  }
}

// A member that has accepted may still withdraw, until the job starts.
pub fn decline(edit state: State, name: Name, assignment: Assignment, now: Moment) {
  claim if succeeds { keeps_the_rules(old state, state, now) }
  claim if succeeds { state.jobs.differs_only_at(old state.jobs, assignment.job) }
  claim if (old state).is_consistent() {
    succeeds == ((old state).workers.row(name)?.duty == :offered(assignment))
  }

  // The job is queued again, and the rest of its gang is recalled.
  claim if succeeds { state.jobs.row(assignment.job)?.phase == :waiting }
  claim if succeeds and (old state).is_consistent() {
    every other: Name {
      other == name or is_recalled_from(assignment.job, old state, state, other, now)
    }
  }

  if state.workers.get(name)?.duty != :offered(assignment) { fail Refusal.stale }
  losses.recall_gang(edit state, assignment.job, Recall { cause: :declined, member: name }, now)
  state.edit_worker(name, worker => worker.release())  // It has nothing to stop.
}

// A member that has confirmed is free for other work, and the job no longer depends on it.
pub fn confirm(edit state: State, name: Name, assignment: Assignment, now: Moment) {
  claim if succeeds { keeps_the_rules(old state, state, now) }
  claim if succeeds { state.jobs.differs_only_at(old state.jobs, assignment.job) }
  claim succeeds
    == ((old state).jobs.row(assignment.job) is some(job)
      and job.phase is :running(gang)
      and job.attempt == assignment.attempt
      and gang.awaited.has(name)
      and now < gang.deadline
      and not (old state).shows_absent(name))

  // The confirmation is counted for this worker alone, and the last one completes the job.
  claim if succeeds and (old state).jobs.row(assignment.job)?.phase is some(:running(before)) {
    spec left = before.awaited.filter(other => other != name)
    match state.jobs.row(assignment.job)?.phase {
      some(:running(after)) => left.size > 0 and after.awaited == left
      some(:ended(:completed, _)) => left.size == 0
      else => false
    }
  }

  if state.is_absent(name) { fail Refusal.stale }
  _ = state.edit_job(assignment.job, job => job.confirm(name, assignment.attempt, now))
  state.edit_worker(name, worker => worker.release())
}

pub fn report_failure(edit state: State, name: Name, assignment: Assignment, now: Moment) {
  claim if succeeds { keeps_the_rules(old state, state, now) }
  claim if succeeds { state.jobs.differs_only_at(old state.jobs, assignment.job) }
  claim if (old state).is_consistent() {
    succeeds
      == ((old state).workers.row(name)?.duty is some(:running(own, _, _))
        and own == assignment
        and not (old state).shows_absent(name))
  }

  // The other members that haven't confirmed are recalled, and the job waits for each of them. If
  // one is absent, the job is queued again.
  claim if succeeds {
    (old state).jobs.row(assignment.job) is some(earlier)
      and earlier.phase is :running(gang)
      and state.jobs.row(assignment.job) is some(job)
      and if (old state).has_absent_member(earlier) {
        job.phase is :waiting and job.last_recall?.cause == :disappeared
      } else {
        job.last_recall?.cause == :failed and job.awaits_just(gang.awaited, other => other != name)
      }
  }

  claim if succeeds and (old state).is_consistent() {
    every other: Name {
      other == name or is_still_awaited(other, old state, state, now)
    }
  }

  claim if succeeds and (old state).is_consistent() {
    every other: Name {
      other == name or is_recalled_from(assignment.job, old state, state, other, now)
    }
  }

  some(:running(current, _, _)) = state.workers.get(name)?.duty else fail Refusal.stale
  if current != assignment or state.is_absent(name) { fail Refusal.stale }
  recall =
    losses.unless_absent(state, state.job(assignment.job), Recall { cause: :failed, member: name })
  state.edit_worker(name, worker => worker.release())
  losses.recall_gang(edit state, assignment.job, recall, now)
}

pub fn report_stopped(edit state: State, name: Name, assignment: Assignment, now: Moment) {
  claim if succeeds { keeps_the_rules(old state, state, now) }
  claim if succeeds { state.jobs.differs_only_at(old state.jobs, assignment.job) }
  claim succeeds
    == ((old state).workers.row(name)?.duty is some(:stopping(own))
      and own.assignment == assignment)
  claim if succeeds and (old state).is_consistent() {
    every id: JobId { has_counted_stop(id, old state, state, name) }
  }

  some(:stopping(stopping)) = state.workers.get(name)?.duty else fail Refusal.stale
  if stopping.assignment != assignment { fail Refusal.stale }
  drops.finish_stopping(edit state, name, assignment, now)
}
