// The terms that the proofs in dispatch.stet use along the way.
part of dispatch

// The list has each worker once.
spec fn lists_workers(state: State, workers: [(Name, Worker)]) -> Bool {
  workers.all_distinct(row => row.0)
    and (every (name, worker) in workers { state.workers.row(name) == worker })
    and every name: Name {
      state.workers.row(name) is none or any (other, _) in workers { other == name }
    }
}

spec fn is_oldest_first(ids: [JobId]) -> Bool {
  every j in 0..ids.size {
    every i in 0..j { ids[i] < ids[j] }
  }
}

spec fn Backlog.asks_for(self, state: State, being_stopped: Set<JobId>, now: Moment) -> Bool {
  @requests.size == @waiting.size and every position, id in @waiting {
    state.jobs.row(id) is some(job)
      and @requests[position].need == job.order.need
      and @requests[position].can_start == not being_stopped.has(id)
      and @requests[position].is_recovering
        == (being_stopped.has(id) or state.is_recovering_from_loss(id, now))
  }
}

// Each machine with a grant can be offered that job, which gets just as many as it asked for.
spec fn is_sound_plan(
  state: State,
  workers: [(Name, Worker)],
  machines: [Machine],
  waiting: [JobId],
  now: Moment,
) -> Bool {
  machines.size == workers.size and every i, machine in machines {
    if machine.grant is some(grant) {
      waiting.get(grant.position) is some(id)
        and state.jobs.row(id) is some(job)
        and job.phase is :waiting
        and not state.is_being_stopped(id)
        and granted(machines, grant.position) == job.order.need.machines
        and workers[i].1.can_be_offered(now)
        and workers[i].1.memory >= job.order.need.memory
    }
  }
}

spec fn are_grouped(
  gangs: Map<Int, List<Name>>,
  workers: [(Name, Worker)],
  machines: [Machine],
) -> Bool {
  machines.size <= workers.size
    and (every position: Int { gangs.has(position) or granted(machines, position) == 0 })
    and (every position, members in gangs {
      members.size > 0
        and members.size == granted(machines, position)
        and members.all_distinct(name => name)
        and every name in members {
          any i, machine in machines {
            workers[i].0 == name and machine.grant?.position == position
          }
        }
    })
    and every i, machine in machines {
      if machine.grant is some(grant) {
        gangs.get(grant.position) is some(members) and members.has(workers[i].0)
      }
    }
}

spec fn can_offer(state: State, id: JobId, members: [Name], now: Moment) -> Bool {
  job = state.jobs.row(id) else return false
  job.phase is :waiting
    and not state.is_being_stopped(id)
    and members.size == job.order.need.machines
    and members.all_distinct(name => name)
    and every name in members {
      state.workers.row(name) is some(worker)
        and worker.can_be_offered(now)
        and worker.memory >= job.order.need.memory
    }
}

// These workers have the offer, and the rest are as they were.
spec fn are_offered(before: State, after: State, names: [Name], assignment: Assignment) -> Bool {
  every name: Name {
    if names.has(name) {
      before.workers.row(name) is some(worker)
        and after.workers.row(name) == worker.with_duty(:offered(assignment))
    } else {
      after.workers.row(name) == before.workers.row(name)
    }
  }
}

// The workers have the offers that these grants stand for, and the others are as they were.
spec fn follows_grants(
  before: State,
  after: State,
  workers: [(Name, Worker)],
  machines: [Machine],
  waiting: [JobId],
  is_done: fn(Int) -> Bool,
  now: Moment,
) -> Bool {
  machines.size == workers.size
    and (every i, machine in machines {
      spec (name, earlier) = workers[i]
      if machine.grant is some(grant) and is_done(grant.position) {
        after.workers.row(name) is some(later)
          and later.duty is :offered(assignment)
          and later == earlier.with_duty(later.duty)
          and waiting.get(grant.position) == assignment.job
      } else {
        after.workers.row(name) == earlier
      }
    })
    and every position, id in waiting {
      if granted(machines, position) > 0 and is_done(position) {
        before.jobs.row(id) is some(earlier)
          and after.jobs.row(id) is some(later)
          and later.phase is :offered(_)
          and later.attempt == earlier.attempt + 1
          and later.held_until() == timing.held_until(earlier.order.need, now)
      } else {
        after.jobs.row(id) == before.jobs.row(id)
      }
    }
}

// The names of the workers whose machines pass the test.
spec fn names_where(
  workers: [(Name, Worker)],
  machines: [Machine],
  passes: fn(Machine) -> Bool,
) -> [Name] {
  require workers.size == machines.size, workers.all_distinct(row => row.0)
  decreases workers.size
  claim result.size == machines.count(passes) and result.all_distinct(name => name)
  claim every name: Name {
    result.has(name) == any i, machine in machines { workers[i].0 == name and passes(machine) }
  }

  if workers.size == 0 { return [] }
  last = workers.size - 1
  earlier = names_where(workers[..last], machines[..last], passes)
  if passes(machines[last]) { earlier + [workers[last].0] } else { earlier }
}

// The planner has been told each worker's memory, and when it's due to be free.
spec fn describes(
  machines: [Machine],
  state: State,
  workers: [(Name, Worker)],
  now: Moment,
) -> Bool {
  lists_workers(state, workers) and machines.size == workers.size and every i, machine in machines {
    machine.memory == workers[i].1.memory and machine.free_at == state.free_at(workers[i].1, now)
  }
}

// If a job could start by that time, the planner can count enough machines for it.
proof fn planner_counts_enough(
  machines: [Machine],
  state: State,
  workers: [(Name, Worker)],
  need: Need,
  time: Moment,
  now: Moment,
) {
  require describes(machines, state, workers, now)
  claim if state.can_start_by(need, time, now) {
    planner.free_by(machines, need, time) >= need.machines
  }

  counted = names_where(
    workers,
    machines,
    machine => machine.memory >= need.memory and machine.free_at <= time,
  )
  prove every names: List<Name> {
    if state.are_free_by(names, need, time, now) { counted.size >= need.machines }
  } by {
    pigeonhole(names, name => name, counted)
  }
}

// If idle workers could take a job, the planner can count enough machines that have no grant.
proof fn planner_counts_idle(
  machines: [Machine],
  state: State,
  workers: [(Name, Worker)],
  need: Need,
  now: Moment,
) {
  require workers.size == machines.size, workers.all_distinct(row => row.0)
  require every name: Name {
    if state.workers.row(name) is some(worker) and worker.can_be_offered(now) {
      any i, machine in machines {
        workers[i].0 == name
          and machine.is_idle
          and machine.grant is none
          and machine.memory == worker.memory
      }
    }
  }

  claim every names: List<Name> {
    if state.are_idle_for(names, need, now) { planner.left_for(machines, need) >= need.machines }
  } by {
    pigeonhole(
      names,
      name => name,
      names_where(workers, machines, machine => planner.is_open_to(machine, need)),
    )
  }
}

// If the planner can count enough machines for the reserved start, the workers are free by then.
proof fn reserved_machines_are_free(
  machines: [Machine],
  state: State,
  workers: [(Name, Worker)],
  reserved: planner.Reservation,
  now: Moment,
) {
  require workers.size == machines.size, workers.all_distinct(row => row.0)
  require machines.count(machine => planner.is_free_in_time(machine, reserved))
    >= reserved.need.machines
  require every i, machine in machines {
    state.workers.row(workers[i].0) is some(worker)
      and worker.memory == machine.memory
      and state.free_at(worker, now) <= max(machine.grant?.until else machine.free_at, now)
  }

  claim state.can_start_by(reserved.need, max(reserved.start, now), now)

  names = names_where(workers, machines, machine => planner.is_free_in_time(machine, reserved))
  prove state.are_free_by(names, reserved.need, max(reserved.start, now), now)
}

// If the planner can count enough machines with that job held for longer, the workers are free.
proof fn counted_machines_are_free(
  machines: [Machine],
  state: State,
  workers: [(Name, Worker)],
  longer: JobId,
  until: Moment,
  need: Need,
  time: Moment,
  now: Moment,
) {
  require workers.size == machines.size, workers.all_distinct(row => row.0)
  require every i, machine in machines {
    state.workers.row(workers[i].0) is some(worker)
      and worker.memory == machine.memory
      and state.free_at(worker, now) <= machine.free_at
      and (worker.assignment()?.job != longer or until <= machine.free_at)
  }

  claim if planner.free_by(machines, need, time) >= need.machines {
    state.can_start_despite(longer, until, need, time, now)
  }

  names = names_where(
    workers,
    machines,
    machine => machine.memory >= need.memory and machine.free_at <= time,
  )
  prove if names.size >= need.machines { state.are_free_by(names, need, time, now) }
}

// If the planner can count enough machines with the memory, the workers could run the job.
proof fn large_machines_are_known(
  machines: [Machine],
  state: State,
  workers: [(Name, Worker)],
  need: Need,
) {
  require workers.size == machines.size, workers.all_distinct(row => row.0)
  require planner.large_enough(machines, need) >= need.machines
  require every i, machine in machines { state.workers.row(workers[i].0)?.memory == machine.memory }
  claim state.could_ever_run(need)

  names = names_where(workers, machines, machine => machine.memory >= need.memory)
  prove state.are_enough_for(names, need)
}

// An earlier position in the queue is an older job.
proof fn earlier_is_older(
  state: State,
  backlog: Backlog,
  reserved: planner.Reservation,
  now: Moment,
) {
  require is_oldest_first(backlog.waiting), backlog.requests.size == backlog.waiting.size
  require 0 <= reserved.position < backlog.waiting.size
  require state.reservations.row(backlog.waiting[reserved.position])?.start == reserved.start
  claim every position, id in backlog.waiting {
    spec need = backlog.requests[position].need
    if reserved.position < position and reserved.start < timing.held_until(need, now) {
      state.might_delay(id, need, now)
    }
  }
}
