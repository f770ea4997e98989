// Describes the State to the planner, and makes the offers that it decides on.
part proofs/dispatch

import ./job { Recall }
import ./order { JobId, Name, Need }
import ./planner { granted, Machine, Request }
import ./setbacks
import ./state { State }
import ./timing
import ./worker { Assignment, Worker }

// The open jobs. `waiting` and `requests` are in the same order, which is oldest first.
type Backlog {
  waiting: List<JobId> = [],
  requests: List<Request> = [],
  held_until: Map<JobId, Moment> = Map(),  // For each job that has machines.
}

// What the planner is told. `workers` and `machines` are in the same order, which is that of use.
type Cluster { workers: List<(Name, Worker)>, machines: List<Machine>, backlog: Backlog }

pub fn make_offers(edit state: State, now: Moment) {
  claim succeeds
  claim if (old state).is_consistent() { state.is_consistent() }
  claim only_offers(old state, state, now)
  claim if (old state).is_consistent() { state.leaves_no_gap(now) }

  // With every offer made, the machines are there for the reserved start.
  claim if (old state).is_consistent() {
    every id: JobId { state.can_meet(id, now) }
  }

  // A job that's left queued is reserved the first time at which it could have had its machines.
  claim if (old state).is_consistent() {
    every id: JobId {
      every time: Moment {
        if state.is_queued(id)
            and state.jobs.row(id) is some(job)
            and (old state).can_start_by(job.order.need, time, now) {
          state.reserves_by(id, time, old state, now)
        }
      }
    }
  }

  var cluster = survey(state, now)
  reservation = planner.plan(edit cluster.machines, cluster.backlog.requests, now)
  proof grants_can_be_offered(cluster, state, now)

  waiting = cluster.backlog.waiting
  offer_all(edit state, cluster.workers, cluster.machines, waiting, now)
  state.set_reservation(reservation.map(reserved => (waiting[reserved.position], reserved.start)))
  proof workers_follow_plan(cluster, reservation, old state, state, now)
  proof queue_follows_plan(cluster, reservation, old state, state, now)
  proof first_start_is_reserved(cluster, reservation, old state, state, now)
}

// Whether holding this job's machines until that time would push back a start that a job is owed.
pub fn sets_back_a_start(state: State, id: JobId, until: Moment, now: Moment) -> Bool {
  proved require state.jobs.row(id)?.held_until() is some(booked) and booked <= until
  claim if result {
    any other: JobId { state.is_queued(other) }
  }

  claim every other: JobId {
    every time: Moment {
      if not result
          and state.is_owed_start(other, now)
          and state.jobs.row(other) is some(job)
          and state.can_start_by(job.order.need, time, now) {
        state.can_start_despite(id, until, job.order.need, time, now)
      }
    }
  }

  var cluster = survey(state, now)
  first = planner.first_that_could_run(cluster.machines, cluster.backlog.requests)
  needs = owed_needs(state, cluster.backlog, first)
  proof planner_misses_no_start(cluster, state, now)
  proof no_owed_start_is_left_out(cluster, first, needs, state, now)

  cluster.backlog.held_until[id] = until
  held_longer = as_machines(cluster.workers, cluster.backlog, now)
  proof counted_machines_are_free(held_longer, state, cluster.workers, id, until, now)

  setbacks.sets_back_any(cluster.machines, held_longer, needs)
}

// What the job with the reservation needs, or what each queued job does if the order is strict. The
// stored reservation may be out of date, so the job that's first in line counts as having it too.
fn owed_needs(state: State, backlog: Backlog, first: Int?) -> List<Need> {
  proved require backlog.requests.size == backlog.waiting.size
  claim result.size <= backlog.waiting.size
  claim backlog.owes(result, first, state)

  var needs = List<Need>()
  for position, id in backlog.waiting {
    if position != first and not state.reservations.has(id) { continue }
    holder = backlog.requests[position]
    if holder.is_recovering { return backlog.requests.map(request => request.need) }
    needs.push(holder.need)
  }

  needs
}

// ## Describing the cluster

fn survey(state: State, now: Moment) -> Cluster {
  claim result.shows(state, now)
  claim every machine in result.machines { machine.grant is none }
  claim every id: JobId {
    result.backlog.held_until.get(id) == state.jobs.row(id)?.held_until()
  }

  workers = in_order_of_use(state)
  backlog = read_backlog(state, jobs_being_stopped(workers), now)
  machines = as_machines(workers, backlog, now)
  Cluster { workers, machines, backlog }
}

// Doubtful machines are used last. Small ones go first, to leave the large for jobs that need them.
fn in_order_of_use(state: State) -> List<(Name, Worker)> {
  claim lists_workers(state, result)

  state.workers.all().to_list().sorted_by(((_, worker)) => (worker.is_doubtful(), worker.memory))
}

// These mustn't start again yet, or two attempts could write the same output at once.
fn jobs_being_stopped(workers: [(Name, Worker)]) -> Set<JobId> {
  claim every id: JobId {
    result.has(id) == any (_, worker) in workers { worker.may_be_running(id) }
  }

  var ids = Set<JobId>()
  for (_, worker) in workers {
    if worker.duty is :stopping(stopping) and stopping.had_started {
      ids.add(stopping.assignment.job)
    }
  }

  ids
}

// Whether this recall was for the disappearance of a worker that's still away or resting.
fn is_recovering_from_loss(state: State, recall: Recall?, now: Moment) -> Bool {
  some(Recall { cause: :disappeared, member: some(name) }) = recall else return false
  state.workers.read(name, worker => worker.link is :away(_) or now < worker.rests_until) == true
}

fn read_backlog(state: State, being_stopped: Set<JobId>, now: Moment) -> Backlog {
  claim every id: JobId {
    result.held_until.get(id) == state.jobs.row(id)?.held_until()
  }

  claim every id: JobId { result.waiting.has(id) == state.is_queued(id) }
  claim is_oldest_first(result.waiting)
  claim result.asks_for(state, being_stopped, now)

  var backlog = Backlog {}
  var open = state.jobs.all_by(it => it.open).keys()
  prove every i in 1..open.size { open[i - 1] <= open[i] }
  prove every j in 0..open.size {
    every i in 0..j { open[i] <= open[j] }
  }

  open.dedup()  // No job comes twice, but the store only tells a proof their order.
  prove every i in 1..open.size { open[i - 1] <= open[i] }
  prove every i in 1..open.size { open[i - 1] < open[i] }
  prove is_oldest_first(open)
  prove every id: JobId {
    open.has(id) == (state.jobs.row(id) is some(job) and job.phase is not :ended(_, _))
  }

  for at, id in open {
    invariant every other: JobId {
      backlog.held_until.get(other)
        == if open[..at].has(other) { state.jobs.row(other)?.held_until() } else { none }
    }

    invariant every other: JobId {
      backlog.waiting.has(other) == (open[..at].has(other) and state.is_queued(other))
    }

    invariant is_oldest_first(backlog.waiting)
    invariant backlog.asks_for(state, being_stopped, now)

    (need, held_until, recall) = state.jobs.read(
      id,
      job => (job.order.need, job.held_until(), job.last_recall),
    ) else panic("an index only has stored jobs")
    if held_until is some(until) {
      backlog.held_until[id] = until
    } else {
      can_start = not being_stopped.has(id)
      is_recovering = not can_start or is_recovering_from_loss(state, recall, now)
      backlog.waiting.push(id)
      backlog.requests.push(Request { need, can_start, is_recovering })
    }
  }

  backlog
}

fn as_machines(workers: [(Name, Worker)], backlog: Backlog, now: Moment) -> List<Machine> {
  workers.map(((_, worker)) => as_machine(worker, backlog, now))
}

// A worker that's away may be back at any moment, so it's expected as soon as it would be free.
fn as_machine(worker: Worker, backlog: Backlog, now: Moment) -> Machine {
  busy_until = match worker.duty {
    :idle => now
    :offered(assignment) | :running(assignment, _, _) =>
      backlog.held_until.get(assignment.job) else panic("a worker's job has machines")
    :stopping(stopping) => stopping.booking()
  }

  Machine {
    memory: worker.memory,
    is_idle: worker.can_be_offered(now),
    free_at: max(max(busy_until, worker.rests_until), now),
    is_doubtful: worker.is_doubtful(),
  }
}

// ## Making the offers

fn offer_all(
  edit state: State,
  workers: [(Name, Worker)],
  machines: [Machine],
  waiting: [JobId],
  now: Moment,
) {
  proved require lists_workers(state, workers)
    and machines.size == workers.size
    and is_oldest_first(waiting)
  claim if every id in waiting { (old state).jobs.has(id) } { succeeds }
  claim if succeeds
      and (old state).is_consistent()
      and is_sound_plan(old state, workers, machines, waiting, now) {
    state.is_consistent()
  }

  claim if succeeds { only_offers(old state, state, now) }
  claim if succeeds and is_sound_plan(old state, workers, machines, waiting, now) {
    follows_grants(old state, state, workers, machines, waiting, _ => true, now)
  }

  spec is_sound = state.is_consistent() and is_sound_plan(state, workers, machines, waiting, now)
  gangs = group_by_job(workers, machines)
  for position, members in gangs {
    invariant only_offers(old state, state, now)
    invariant if is_sound_plan(old state, workers, machines, waiting, now) {
      follows_grants(
        old state,
        state,
        workers,
        machines,
        waiting,
        other => not _rest.has(other),
        now,
      )
    }

    invariant if is_sound { state.is_consistent() }
    invariant if is_sound {
      every other, names in gangs {
        if _rest.has(other) { can_offer(state, waiting[other], names, now) }
      }
    }

    offer(edit state, waiting[position], members, now)
  }
}

// The members of each new gang, by its job's position in the queue.
fn group_by_job(workers: [(Name, Worker)], machines: [Machine]) -> Map<Int, List<Name>> {
  proved require machines.size == workers.size and workers.all_distinct(row => row.0)
  claim are_grouped(result, workers, machines)

  var gangs = Map<Int, List<Name>>()
  for i, machine in machines {
    invariant are_grouped(gangs, workers, machines[..i])

    grant = machine.grant else continue
    gangs.get_or_insert(grant.position, []).push(workers[i].0)
  }

  gangs
}

fn offer(edit state: State, id: JobId, members: List<Name>, now: Moment) {
  claim succeeds == (old state).jobs.has(id)
  claim if succeeds and (old state).is_consistent() and can_offer(old state, id, members, now) {
    state.is_consistent()
  }

  claim if succeeds {
    state.jobs.differs_only_at(old state.jobs, id) and only_offers(old state, state, now)
  }

  claim if succeeds {
    (old state).jobs.row(id) is some(earlier)
      and state.jobs.row(id) is some(later)
      and later.follows_offer(earlier, members, now)
      and are_offered(old state, state, members, Assignment { job: id, attempt: later.attempt })
  }

  job = state.edit_job(id, job => job.offer(members, now))
  assignment = Assignment { job: id, attempt: job.attempt }
  for at, name in members {
    invariant are_offered(old state, state, members[..at], assignment)
    invariant every earlier in members[..at] {
      (old state).workers.row(earlier)?.can_be_offered(now) == true
    }

    state.edit_worker(name, worker => worker.offer(assignment, now))
  }
}

// ## The terms of the claims

// Nothing has changed, except that waiting jobs have been offered to idle workers.
pub spec fn only_offers(before: State, after: State, now: Moment) -> Bool {
  (every id: JobId {
    after.jobs.row(id) == before.jobs.row(id)
      or (before.jobs.row(id) is some(earlier)
        and earlier.phase is :waiting
        and after.jobs.row(id) is some(later)
        and later.phase is :offered(_)
        and later.is_queued_again(earlier))
  })
    and every name: Name {
      after.workers.row(name) == before.workers.row(name)
        or (before.workers.row(name) is some(earlier)
          and earlier.can_be_offered(now)
          and after.workers.row(name) is some(later)
          and later.duty is :offered(_)
          and later == earlier.with_duty(later.duty))
    }
}
