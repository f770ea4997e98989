// Describes the State to the planner, and makes the offers that it decides on.
part proofs/dispatch

import ./job { Recall }
import ./order { JobId, Name, Need }
import ./planner { granted, Machine, Request }
import ./setbacks
import ./state { State }
import ./timing
import ./worker { Assignment, Worker }

// The open jobs. `waiting` and `requests` are in the same order, which is oldest first.
type Backlog {
  waiting: List<JobId> = [],
  requests: List<Request> = [],
  held_until: Map<JobId, Moment> = Map(),  // For each job that has machines.
}

pub fn make_offers(edit state: State, now: Moment) {
  claim succeeds
  claim if (old state).is_consistent() { state.is_consistent() }
  claim only_offers(old state, state, now)
  claim if (old state).is_consistent() { state.leaves_no_gap(now) }

  // With every offer made, the machines are there for the reserved start.
  claim if (old state).is_consistent() {
    every id: JobId { state.can_meet(id, now) }
  }

  // A job that's left queued is reserved the first time at which it could have had its machines.
  claim if (old state).is_consistent() {
    every id: JobId {
      every time: Moment {
        if state.is_queued(id)
            and state.jobs.row(id) is some(job)
            and (old state).can_start_by(job.order.need, time, now) {
          state.reserves_by(id, time, old state, now)
        }
      }
    }
  }

  workers = in_order_of_use(state)
  backlog = read_backlog(state, jobs_being_stopped(workers), now)
  var machines = workers.map(((_, worker)) => as_machine(worker, backlog, now))
  reservation = planner.plan(edit machines, backlog.requests, now)

  // The planner saw the workers as they are, so it missed no earlier start.
  prove describes(machines, state, workers, now)
  prove every need: Need {
    every time: Moment {
      if state.can_start_by(need, time, now) {
        planner.free_by(machines, need, time) >= need.machines
      }
    }
  } by {
    planner_counts_enough(machines, state, workers, need, time, now)
  }

  // A failing job always has a member that's stopping, so only waiting jobs can have grants.
  prove every id: JobId {
    if state.is_consistent() and state.jobs.row(id)?.phase is some(:failing(names)) {
      state.workers.row(names[0]) is some(worker) and worker.may_be_running(id)
    }
  }

  prove every position, id in backlog.waiting {
    if state.is_consistent() and backlog.requests[position].can_start {
      not state.is_being_stopped(id) and state.jobs.row(id)?.phase == :waiting
    }
  }

  prove if state.is_consistent() {
    is_sound_plan(state, workers, machines, backlog.waiting, now)
  }

  offer_all(edit state, workers, machines, backlog.waiting, now)

  // The offers match the grants, so the machines that the planner counted on are really there.
  prove every i, machine in machines {
    if (old state).is_consistent() {
      state.workers.row(workers[i].0) is some(worker)
        and worker.memory == machine.memory
        and state.free_at(worker, now) <= max(machine.grant?.until else machine.free_at, now)
    }
  }

  prove if (old state).is_consistent() and reservation is some(reserved) {
    state.can_start_by(reserved.need, max(reserved.start, now), now)
  } by {
    if reservation is some(kept) {
      reserved_machines_are_free(machines, state, workers, kept, now)
    }
  }

  // A worker that's still idle is one that the planner had left over.
  prove every need: Need {
    if (old state).is_consistent() {
      every names: List<Name> {
        if state.are_idle_for(names, need, now) {
          planner.left_for(machines, need) >= need.machines
        }
      }
    }
  } by {
    planner_counts_idle(machines, state, workers, need, now)
  }

  // The offers don't change which jobs are recovering, or which the machines could run.
  prove every id: JobId {
    state.is_being_stopped(id) == (old state).is_being_stopped(id)
  }

  prove every id: JobId {
    if (old state).is_consistent() and state.is_queued(id) {
      state.is_recovering_from_loss(id, now) == (old state).is_recovering_from_loss(id, now)
    }
  }

  prove every need: Need {
    if (old state).is_consistent() and planner.large_enough(machines, need) >= need.machines {
      state.could_ever_run(need)
    }
  } by {
    large_machines_are_known(machines, state, workers, need)
  }

  state.set_reservation(
    reservation.map(reserved => (backlog.waiting[reserved.position], reserved.start))
  )

  prove every position, id in backlog.waiting {
    spec need = backlog.requests[position].need
    if reservation is some(reserved)
        and reserved.position < position
        and reserved.start < timing.held_until(need, now) {
      state.might_delay(id, need, now)
    }
  } by {
    if reservation is some(kept) { earlier_is_older(state, backlog, kept, now) }
  }

  prove every position, id in backlog.waiting {
    if (old state).is_consistent()
        and planner.is_held_up(machines, backlog.requests, position, reservation) {
      state.is_held_up(id, now)
    }
  }

  // The planner's strict order is for just the jobs that are recovering.
  prove if (old state).is_consistent() and reservation is some(reserved) {
    spec holder = backlog.waiting[reserved.position]
    state.is_queued(holder)
      and state.reservations.row(holder)?.start == reserved.start
      and state.is_recovering(holder, now) == backlog.requests[reserved.position].is_recovering
  }

  prove every position, id in backlog.waiting {
    if (old state).is_consistent() and granted(machines, position) > 0 {
      not state.is_queued(id) and state.jobs.row(id)?.attempt != (old state).jobs.row(id)?.attempt
    }
  }

  // If no offer was made, every job that could start by some time still can.
  prove every need: Need {
    every time: Moment {
      if (old state).is_consistent()
          and (every machine in machines { machine.grant is none })
          and (old state).can_start_by(need, time, now) {
        state.can_start_by(need, time, now)
      }
    }
  }
}

// Whether holding this job's machines until that time would push back a start that a job is owed.
pub fn sets_back_a_start(state: State, id: JobId, until: Moment, now: Moment) -> Bool {
  proved require state.jobs.row(id)?.held_until() is some(booked) and booked <= until
  claim if result {
    any other: JobId { state.is_queued(other) }
  }

  claim every other: JobId {
    every time: Moment {
      if not result
          and state.is_owed_start(other, now)
          and state.jobs.row(other) is some(job)
          and state.can_start_by(job.order.need, time, now) {
        state.can_start_despite(id, until, job.order.need, time, now)
      }
    }
  }

  workers = in_order_of_use(state)
  var backlog = read_backlog(state, jobs_being_stopped(workers), now)
  machines = workers.map(((_, worker)) => as_machine(worker, backlog, now))
  backlog.held_until[id] = until
  held_longer = workers.map(((_, worker)) => as_machine(worker, backlog, now))

  prove every need: Need {
    every time: Moment {
      if state.can_start_by(need, time, now) {
        planner.free_by(machines, need, time) >= need.machines
      }
    }
  } by {
    planner_counts_enough(machines, state, workers, need, time, now)
  }

  prove every need: Need {
    every time: Moment {
      if planner.free_by(held_longer, need, time) >= need.machines {
        state.can_start_despite(id, until, need, time, now)
      }
    }
  } by {
    counted_machines_are_free(held_longer, state, workers, id, until, need, time, now)
  }

  first = planner.first_that_could_run(machines, backlog.requests)
  needs = owed_needs(state, backlog, first)
  prove needs.size == 0 or state.is_queued(backlog.waiting[0])

  // Those are the needs of all the jobs that are owed a start, and could have one.
  prove every position, other in backlog.waiting {
    position == 0 or (backlog.waiting[0] < other and state.is_queued(backlog.waiting[0]))
  }

  prove every holder: JobId {
    if state.reservations.row(holder) is not none
        and state.is_queued(holder)
        and state.is_recovering(holder, now) {
      every request in backlog.requests { needs.has(request.need) }
    }
  }

  prove every position, other in backlog.waiting {
    spec need = backlog.requests[position].need
    if state.is_owed_start(other, now) and planner.large_enough(machines, need) >= need.machines {
      needs.has(need)
    }
  }

  prove every other: JobId {
    if state.is_owed_start(other, now) and state.jobs.row(other) is some(job) {
      spec need = job.order.need
      needs.has(need) or planner.large_enough(machines, need) < need.machines
    }
  }

  prove every other: JobId {
    every time: Moment {
      if state.is_owed_start(other, now)
          and state.jobs.row(other) is some(job)
          and state.can_start_by(job.order.need, time, now) {
        needs.has(job.order.need)
      }
    }
  }

  setbacks.sets_back_any(machines, held_longer, needs)
}

// What the job with the reservation needs, or what each queued job does if the order is strict. The
// stored reservation may be out of date, so the job that's first in line counts as having it too.
fn owed_needs(state: State, backlog: Backlog, first: Int?) -> List<Need> {
  proved require backlog.requests.size == backlog.waiting.size
  claim result.size <= backlog.waiting.size
  claim every position, id in backlog.waiting {
    if position == first or state.reservations.row(id) is not none {
      result.has(backlog.requests[position].need)
        and (not backlog.requests[position].is_recovering
          or every request in backlog.requests { result.has(request.need) })
    }
  }

  var needs = List<Need>()
  for position, id in backlog.waiting {
    if position != first and not state.reservations.has(id) { continue }
    holder = backlog.requests[position]
    if holder.is_recovering { return backlog.requests.map(request => request.need) }
    needs.push(holder.need)
  }

  needs
}

// Doubtful machines are used last. Small ones go first, to leave the large for jobs that need them.
fn in_order_of_use(state: State) -> List<(Name, Worker)> {
  claim lists_workers(state, result)

  state.workers.all().to_list().sorted_by(((_, worker)) => (worker.is_doubtful(), worker.memory))
}

// These mustn't start again yet, or two attempts could write the same output at once.
fn jobs_being_stopped(workers: [(Name, Worker)]) -> Set<JobId> {
  claim every id: JobId {
    result.has(id) == any (_, worker) in workers { worker.may_be_running(id) }
  }

  var ids = Set<JobId>()
  for (_, worker) in workers {
    if worker.duty is :stopping(stopping) and stopping.had_started {
      ids.add(stopping.assignment.job)
    }
  }

  ids
}

// Whether this recall was for the disappearance of a worker that's still away or resting.
fn is_recovering_from_loss(state: State, recall: Recall?, now: Moment) -> Bool {
  some(Recall { cause: :disappeared, member: some(name) }) = recall else return false
  state.workers.read(name, worker => worker.link is :away(_) or now < worker.rests_until) == true
}

fn read_backlog(state: State, being_stopped: Set<JobId>, now: Moment) -> Backlog {
  claim every id: JobId {
    result.held_until.get(id) == state.jobs.row(id)?.held_until()
  }

  claim every id: JobId { result.waiting.has(id) == state.is_queued(id) }
  claim is_oldest_first(result.waiting)
  claim result.asks_for(state, being_stopped, now)

  var backlog = Backlog {}
  var open = state.jobs.all_by(it => it.open).keys()
  prove every i in 1..open.size { open[i - 1] <= open[i] }
  prove every j in 0..open.size {
    every i in 0..j { open[i] <= open[j] }
  }

  open.dedup()  // No job comes twice, but the store only tells a proof their order.
  prove every i in 1..open.size { open[i - 1] <= open[i] }
  prove every i in 1..open.size { open[i - 1] < open[i] }
  prove is_oldest_first(open)
  prove every id: JobId {
    open.has(id) == (state.jobs.row(id) is some(job) and job.phase is not :ended(_, _))
  }

  for at, id in open {
    invariant every other: JobId {
      backlog.held_until.get(other)
        == if open[..at].has(other) { state.jobs.row(other)?.held_until() } else { none }
    }

    invariant every other: JobId {
      backlog.waiting.has(other) == (open[..at].has(other) and state.is_queued(other))
    }

    invariant is_oldest_first(backlog.waiting)
    invariant backlog.asks_for(state, being_stopped, now)

    (need, held_until, recall) = state.jobs.read(
      id,
      job => (job.order.need, job.held_until(), job.last_recall),
    ) else panic("an index only has stored jobs")
    if held_until is some(until) {
      backlog.held_until[id] = until
    } else {
      can_start = not being_stopped.has(id)
      is_recovering = not can_start or is_recovering_from_loss(state, recall, now)
      backlog.waiting.push(id)
      backlog.requests.push(Request { need, can_start, is_recovering })
    }
  }

  backlog
}

// A worker that's away may be back at any moment, so it's expected as soon as it would be free.
fn as_machine(worker: Worker, backlog: Backlog, now: Moment) -> Machine {
  busy_until = match worker.duty {
    :idle => now
    :offered(assignment) | :running(assignment, _, _) =>
      backlog.held_until.get(assignment.job) else panic("a worker's job has machines")
    :stopping(stopping) => stopping.booking()
  }

  Machine {
    memory: worker.memory,
    is_idle: worker.can_be_offered(now),
    free_at: max(max(busy_until, worker.rests_until), now),
    is_doubtful: worker.is_doubtful(),
  }
}

fn offer_all(
  edit state: State,
  workers: [(Name, Worker)],
  machines: [Machine],
  waiting: [JobId],
  now: Moment,
) {
  proved require lists_workers(state, workers)
    and machines.size == workers.size
    and is_oldest_first(waiting)
  claim if every id in waiting { (old state).jobs.has(id) } { succeeds }
  claim if succeeds
      and (old state).is_consistent()
      and is_sound_plan(old state, workers, machines, waiting, now) {
    state.is_consistent()
  }

  claim if succeeds { only_offers(old state, state, now) }
  claim if succeeds and is_sound_plan(old state, workers, machines, waiting, now) {
    follows_grants(old state, state, workers, machines, waiting, _ => true, now)
  }

  spec is_sound = state.is_consistent() and is_sound_plan(state, workers, machines, waiting, now)
  gangs = group_by_job(workers, machines)
  for position, members in gangs {
    invariant only_offers(old state, state, now)
    invariant if is_sound_plan(old state, workers, machines, waiting, now) {
      follows_grants(
        old state,
        state,
        workers,
        machines,
        waiting,
        other => not _rest.has(other),
        now,
      )
    }

    invariant if is_sound { state.is_consistent() }
    invariant if is_sound {
      every other, names in gangs {
        if _rest.has(other) { can_offer(state, waiting[other], names, now) }
      }
    }

    offer(edit state, waiting[position], members, now)
  }
}

// The members of each new gang, by its job's position in the queue.
fn group_by_job(workers: [(Name, Worker)], machines: [Machine]) -> Map<Int, List<Name>> {
  proved require machines.size == workers.size and workers.all_distinct(row => row.0)
  claim are_grouped(result, workers, machines)

  var gangs = Map<Int, List<Name>>()
  for i, machine in machines {
    invariant are_grouped(gangs, workers, machines[..i])

    grant = machine.grant else continue
    gangs.get_or_insert(grant.position, []).push(workers[i].0)
  }

  gangs
}

fn offer(edit state: State, id: JobId, members: List<Name>, now: Moment) {
  claim succeeds == (old state).jobs.has(id)
  claim if succeeds and (old state).is_consistent() and can_offer(old state, id, members, now) {
    state.is_consistent()
  }

  claim if succeeds {
    state.jobs.differs_only_at(old state.jobs, id) and only_offers(old state, state, now)
  }

  claim if succeeds {
    (old state).jobs.row(id) is some(earlier)
      and state.jobs.row(id) is some(later)
      and later.follows_offer(earlier, members, now)
      and are_offered(old state, state, members, Assignment { job: id, attempt: later.attempt })
  }

  job = state.edit_job(id, job => job.offer(members, now))
  assignment = Assignment { job: id, attempt: job.attempt }
  for at, name in members {
    invariant are_offered(old state, state, members[..at], assignment)
    invariant every earlier in members[..at] {
      (old state).workers.row(earlier)?.can_be_offered(now) == true
    }

    state.edit_worker(name, worker => worker.offer(assignment, now))
  }
}

// Nothing has changed, except that waiting jobs have been offered to idle workers.
pub spec fn only_offers(before: State, after: State, now: Moment) -> Bool {
  (every id: JobId {
    after.jobs.row(id) == before.jobs.row(id)
      or (before.jobs.row(id) is some(earlier)
        and earlier.phase is :waiting
        and after.jobs.row(id) is some(later)
        and later.phase is :offered(_)
        and later.is_queued_again(earlier))
  })
    and every name: Name {
      after.workers.row(name) == before.workers.row(name)
        or (before.workers.row(name) is some(earlier)
          and earlier.can_be_offered(now)
          and after.workers.row(name) is some(later)
          and later.duty is :offered(_)
          and later == earlier.with_duty(later.duty))
    }
}
