// The terms and the lemmas that the proofs in dispatch.stet use along the way. Nothing here runs.
part of dispatch

// The list has each worker once.
spec fn lists_workers(state: State, workers: [(Name, Worker)]) -> Bool {
  workers.all_distinct(row => row.0)
    and (every (name, worker) in workers { state.workers.row(name) == worker })
    and every name: Name {
      state.workers.row(name) is none or any (other, _) in workers { other == name }
    }
}

spec fn is_oldest_first(ids: [JobId]) -> Bool {
  every j in 0..ids.size {
    every i in 0..j { ids[i] < ids[j] }
  }
}

spec fn Backlog.asks_for(self, state: State, being_stopped: Set<JobId>, now: Moment) -> Bool {
  @requests.size == @waiting.size and every position, id in @waiting {
    state.jobs.row(id) is some(job)
      and @requests[position].need == job.order.need
      and @requests[position].can_start == not being_stopped.has(id)
      and @requests[position].is_recovering
        == (being_stopped.has(id) or state.is_recovering_from_loss(id, now))
  }
}

// `needs` has that of the job at `first` and of the one with the reservation. If either is
// recovering, it has every queued job's.
spec fn Backlog.owes(self, needs: [Need], first: Int?, state: State) -> Bool {
  @requests.size == @waiting.size and every position, id in @waiting {
    if position == first or state.reservations.row(id) is not none {
      needs.has(@requests[position].need)
        and (not @requests[position].is_recovering
          or every request in @requests { needs.has(request.need) })
    }
  }
}

// Each machine with a grant can be offered that job, which gets just as many as it asked for.
spec fn is_sound_plan(
  state: State,
  workers: [(Name, Worker)],
  machines: [Machine],
  waiting: [JobId],
  now: Moment,
) -> Bool {
  machines.size == workers.size and every i, machine in machines {
    if machine.grant is some(grant) {
      waiting.get(grant.position) is some(id)
        and state.jobs.row(id) is some(job)
        and job.phase is :waiting
        and not state.is_being_stopped(id)
        and granted(machines, grant.position) == job.order.need.machines
        and workers[i].1.can_be_offered(now)
        and workers[i].1.memory >= job.order.need.memory
    }
  }
}

spec fn are_grouped(
  gangs: Map<Int, List<Name>>,
  workers: [(Name, Worker)],
  machines: [Machine],
) -> Bool {
  machines.size <= workers.size
    and (every position: Int { gangs.has(position) or granted(machines, position) == 0 })
    and (every position, members in gangs {
      members.size > 0
        and members.size == granted(machines, position)
        and members.all_distinct(name => name)
        and every name in members {
          any i, machine in machines {
            workers[i].0 == name and machine.grant?.position == position
          }
        }
    })
    and every i, machine in machines {
      if machine.grant is some(grant) {
        gangs.get(grant.position) is some(members) and members.has(workers[i].0)
      }
    }
}

spec fn can_offer(state: State, id: JobId, members: [Name], now: Moment) -> Bool {
  job = state.jobs.row(id) else return false
  job.phase is :waiting
    and not state.is_being_stopped(id)
    and members.size == job.order.need.machines
    and members.all_distinct(name => name)
    and every name in members {
      state.workers.row(name) is some(worker)
        and worker.can_be_offered(now)
        and worker.memory >= job.order.need.memory
    }
}

// These workers have the offer, and the rest are as they were.
spec fn are_offered(before: State, after: State, names: [Name], assignment: Assignment) -> Bool {
  every name: Name {
    if names.has(name) {
      before.workers.row(name) is some(worker)
        and after.workers.row(name) == worker.with_duty(:offered(assignment))
    } else {
      after.workers.row(name) == before.workers.row(name)
    }
  }
}

// The workers have the offers that these grants stand for, and the others are as they were.
spec fn follows_grants(
  before: State,
  after: State,
  workers: [(Name, Worker)],
  machines: [Machine],
  waiting: [JobId],
  is_done: fn(Int) -> Bool,
  now: Moment,
) -> Bool {
  machines.size == workers.size
    and (every i, machine in machines {
      spec (name, earlier) = workers[i]
      if machine.grant is some(grant) and is_done(grant.position) {
        after.workers.row(name) is some(later)
          and later.duty is :offered(assignment)
          and later == earlier.with_duty(later.duty)
          and waiting.get(grant.position) == assignment.job
      } else {
        after.workers.row(name) == earlier
      }
    })
    and every position, id in waiting {
      if granted(machines, position) > 0 and is_done(position) {
        before.jobs.row(id) is some(earlier)
          and after.jobs.row(id) is some(later)
          and later.phase is :offered(_)
          and later.attempt == earlier.attempt + 1
          and later.held_until() == timing.held_until(earlier.order.need, now)
      } else {
        after.jobs.row(id) == before.jobs.row(id)
      }
    }
}

// The names of the workers whose machines pass the test.
spec fn names_where(
  workers: [(Name, Worker)],
  machines: [Machine],
  passes: fn(Machine) -> Bool,
) -> [Name] {
  require workers.size == machines.size, workers.all_distinct(row => row.0)
  decreases workers.size
  claim result.size == machines.count(passes) and result.all_distinct(name => name)
  claim every name: Name {
    result.has(name) == any i, machine in machines { workers[i].0 == name and passes(machine) }
  }

  if workers.size == 0 { return [] }
  last = workers.size - 1
  earlier = names_where(workers[..last], machines[..last], passes)
  if passes(machines[last]) { earlier + [workers[last].0] } else { earlier }
}

// The planner has been told each worker's memory, and when it's due to be free.
spec fn describes(
  machines: [Machine],
  state: State,
  workers: [(Name, Worker)],
  now: Moment,
) -> Bool {
  lists_workers(state, workers) and machines.size == workers.size and every i, machine in machines {
    machine.memory == workers[i].1.memory and machine.free_at == state.free_at(workers[i].1, now)
  }
}

// Apart from any grants, the planner has been told the truth about every worker and queued job.
spec fn Cluster.shows(self, state: State, now: Moment) -> Bool {
  describes(@machines, state, @workers, now)
    and (every i, machine in @machines { machine.is_idle == @workers[i].1.can_be_offered(now) })
    and (every id: JobId { @backlog.waiting.has(id) == state.is_queued(id) })
    and is_oldest_first(@backlog.waiting)
    and @backlog.requests.size == @backlog.waiting.size
    and every position, id in @backlog.waiting {
      spec request = @backlog.requests[position]
      state.jobs.row(id) is some(job)
        and request.need == job.order.need
        and request.can_start == not state.is_being_stopped(id)
        and request.is_recovering == state.is_recovering(id, now)
    }
}

// The State has gone from `before` to `after` by making just the offers that the planner granted.
spec fn Cluster.was_offered(self, before: State, after: State, now: Moment) -> Bool {
  @shows(before, now)
    and (every machine in @machines { planner.has_sound_grant(machine, @backlog.requests, now) })
    and is_sound_plan(before, @workers, @machines, @backlog.waiting, now)
    and only_offers(before, after, now)
    and follows_grants(before, after, @workers, @machines, @backlog.waiting, _ => true, now)
}

// ## The lemmas of `make_offers` and `sets_back_a_start`

// The planner saw the workers as they are, so it missed no earlier start.
proof fn planner_misses_no_start(cluster: Cluster, state: State, now: Moment) {
  require cluster.shows(state, now)
  claim every need: Need {
    every time: Moment {
      if state.can_start_by(need, time, now) {
        planner.free_by(cluster.machines, need, time) >= need.machines
      }
    }
  } by {
    planner_counts_enough(cluster.machines, state, cluster.workers, need, time, now)
  }
}

proof fn grants_can_be_offered(cluster: Cluster, state: State, now: Moment) {
  require cluster.shows(state, now)
  require every machine in cluster.machines {
    planner.has_sound_grant(machine, cluster.backlog.requests, now)
  }

  require every position, request in cluster.backlog.requests {
    granted(cluster.machines, position) == 0
      or granted(cluster.machines, position) == request.need.machines
  }

  claim if state.is_consistent() {
    is_sound_plan(state, cluster.workers, cluster.machines, cluster.backlog.waiting, now)
  }

  // A failing job always has a member that's stopping, so only waiting jobs can have grants.
  prove every id: JobId {
    if state.is_consistent() and state.jobs.row(id)?.phase is some(:failing(names)) {
      state.workers.row(names[0]) is some(worker) and worker.may_be_running(id)
    }
  }
}

// Once the offers are made, what the planner says of its machines is true of the workers.
proof fn workers_follow_plan(
  cluster: Cluster,
  reservation: planner.Reservation?,
  before: State,
  after: State,
  now: Moment,
) {
  require if before.is_consistent() { cluster.was_offered(before, after, now) }
  require if reservation is some(reserved) {
    cluster.machines.count(machine => planner.is_free_in_time(machine, reserved))
      >= reserved.need.machines
  }

  claim if before.is_consistent() and reservation is some(reserved) {
    after.can_start_by(reserved.need, max(reserved.start, now), now)
  }

  // A worker that's still idle is one that the planner had left over.
  claim every need: Need {
    if before.is_consistent() {
      every names: List<Name> {
        if after.are_idle_for(names, need, now) {
          planner.left_for(cluster.machines, need) >= need.machines
        }
      }
    }
  } by {
    planner_counts_idle(cluster.machines, after, cluster.workers, need, now)
  }

  // If no offer was made, every job that could start by some time still can.
  claim every need: Need {
    every time: Moment {
      if before.is_consistent()
          and (every machine in cluster.machines { machine.grant is none })
          and before.can_start_by(need, time, now) {
        after.can_start_by(need, time, now)
      }
    }
  }

  if not before.is_consistent() { return }

  // The offers match the grants, so the machines that the planner counted on are really there.
  prove every i, machine in cluster.machines {
    after.workers.row(cluster.workers[i].0) is some(worker)
      and worker.memory == machine.memory
      and after.free_at(worker, now) <= max(machine.grant?.until else machine.free_at, now)
  }

  if reservation is some(reserved) {
    reserved_machines_are_free(cluster.machines, after, cluster.workers, reserved, now)
  }
}

// Once the reservation is stored too, what the planner says of its queue is true of the jobs.
proof fn queue_follows_plan(
  cluster: Cluster,
  reservation: planner.Reservation?,
  before: State,
  after: State,
  now: Moment,
) {
  require if before.is_consistent() { cluster.was_offered(before, after, now) }
  require if reservation is some(reserved) {
    0 <= reserved.position < cluster.backlog.waiting.size
      and granted(cluster.machines, reserved.position) == 0
      and after.reservations.row(cluster.backlog.waiting[reserved.position])?.start
        == reserved.start
  }

  // The planner's strict order is for just the jobs that are recovering.
  claim if before.is_consistent() and reservation is some(reserved) {
    spec holder = cluster.backlog.waiting[reserved.position]
    after.is_queued(holder)
      and after.is_recovering(holder, now)
        == cluster.backlog.requests[reserved.position].is_recovering
  }

  claim every id: JobId {
    if before.is_consistent() { after.is_being_stopped(id) == before.is_being_stopped(id) }
  }

  claim every position, id in cluster.backlog.waiting {
    if before.is_consistent()
        and reservation is some(reserved)
        and reserved.position < position
        and reserved.start < timing.held_until(cluster.backlog.requests[position].need, now) {
      after.might_delay(id, cluster.backlog.requests[position].need, now)
    }
  }

  claim every position, id in cluster.backlog.waiting {
    if before.is_consistent()
        and planner.is_held_up(cluster.machines, cluster.backlog.requests, position, reservation) {
      after.is_held_up(id, now)
    }
  }

  claim every position, id in cluster.backlog.waiting {
    if before.is_consistent() and granted(cluster.machines, position) > 0 {
      not after.is_queued(id) and after.jobs.row(id)?.attempt != before.jobs.row(id)?.attempt
    }
  }

  if not before.is_consistent() { return }

  // The offers don't change which jobs are recovering, or which the machines could run.
  prove every id: JobId { after.is_being_stopped(id) == before.is_being_stopped(id) }

  prove every need: Need {
    if planner.large_enough(cluster.machines, need) >= need.machines { after.could_ever_run(need) }
  } by {
    large_machines_are_known(cluster.machines, after, cluster.workers, need)
  }

  if reservation is some(reserved) { earlier_is_older(after, cluster.backlog, reserved, now) }
}

// A job that's left queued is reserved its first start, unless an older job comes first.
proof fn first_start_is_reserved(
  cluster: Cluster,
  reservation: planner.Reservation?,
  before: State,
  after: State,
  now: Moment,
) {
  require if before.is_consistent() { cluster.was_offered(before, after, now) }
  require if before.is_consistent() {
    every id: JobId { after.can_meet(id, now) }
  }

  require if reservation is some(reserved) {
    0 <= reserved.position < cluster.backlog.waiting.size
      and granted(cluster.machines, reserved.position) == 0
      and after.reservations.row(cluster.backlog.waiting[reserved.position])?.start
        == reserved.start
  }

  require planner.reserves_first_start(cluster.machines, cluster.backlog.requests, reservation)
  require planner.is_strict_if_recovering(cluster.machines, cluster.backlog.requests, reservation)
  claim if before.is_consistent() {
    every id: JobId {
      every time: Moment {
        if after.is_queued(id)
            and after.jobs.row(id) is some(job)
            and before.can_start_by(job.order.need, time, now) {
          after.reserves_by(id, time, before, now)
        }
      }
    }
  }

  if not before.is_consistent() { return }
  planner_misses_no_start(cluster, before, now)
  queue_follows_plan(cluster, reservation, before, after, now)
  waiting = cluster.backlog.waiting
  prove every need: Need {
    every time: Moment {
      if (every machine in cluster.machines { machine.grant is none })
          and before.can_start_by(need, time, now) {
        after.can_start_by(need, time, now)
      }
    }
  }

  prove every position, id in waiting {
    every time: Moment {
      if after.is_queued(id)
          and before.can_start_by(cluster.backlog.requests[position].need, time, now) {
        after.reserves_by(id, time, before, now)
      }
    }
  } by {
    cases every earlier in 0..=position { granted(cluster.machines, earlier) == 0 }
  }
}

// `needs` has those of all the jobs that are owed a start, and could have one.
proof fn no_owed_start_is_left_out(
  cluster: Cluster,
  first: Int?,
  needs: [Need],
  state: State,
  now: Moment,
) {
  require cluster.shows(state, now), needs.size <= cluster.backlog.waiting.size
  require every position, request in cluster.backlog.requests {
    if planner.large_enough(cluster.machines, request.need) >= request.need.machines {
      first is some(oldest) and 0 <= oldest <= position
    }
  }

  require cluster.backlog.owes(needs, first, state)
  claim needs.size == 0 or any id: JobId { state.is_queued(id) }
  claim every id: JobId {
    every time: Moment {
      if state.is_owed_start(id, now)
          and state.jobs.row(id) is some(job)
          and state.can_start_by(job.order.need, time, now) {
        needs.has(job.order.need)
      }
    }
  }

  backlog = cluster.backlog
  planner_misses_no_start(cluster, state, now)
  prove every position, id in backlog.waiting {
    position == 0 or (backlog.waiting[0] < id and state.is_queued(backlog.waiting[0]))
  }

  prove every holder: JobId {
    if state.reservations.row(holder) is not none
        and state.is_queued(holder)
        and state.is_recovering(holder, now) {
      every request in backlog.requests { needs.has(request.need) }
    }
  }
}

// ## Counting machines

// If a job could start by that time, the planner can count enough machines for it.
proof fn planner_counts_enough(
  machines: [Machine],
  state: State,
  workers: [(Name, Worker)],
  need: Need,
  time: Moment,
  now: Moment,
) {
  require describes(machines, state, workers, now)
  claim if state.can_start_by(need, time, now) {
    planner.free_by(machines, need, time) >= need.machines
  }

  counted = names_where(
    workers,
    machines,
    machine => machine.memory >= need.memory and machine.free_at <= time,
  )
  prove every names: List<Name> {
    if state.are_free_by(names, need, time, now) { counted.size >= need.machines }
  } by {
    pigeonhole(names, name => name, counted)
  }
}

// If idle workers could take a job, the planner can count enough machines that have no grant.
proof fn planner_counts_idle(
  machines: [Machine],
  state: State,
  workers: [(Name, Worker)],
  need: Need,
  now: Moment,
) {
  require workers.size == machines.size, workers.all_distinct(row => row.0)
  require every name: Name {
    if state.workers.row(name) is some(worker) and worker.can_be_offered(now) {
      any i, machine in machines {
        workers[i].0 == name
          and machine.is_idle
          and machine.grant is none
          and machine.memory == worker.memory
      }
    }
  }

  claim every names: List<Name> {
    if state.are_idle_for(names, need, now) { planner.left_for(machines, need) >= need.machines }
  } by {
    pigeonhole(
      names,
      name => name,
      names_where(workers, machines, machine => planner.is_open_to(machine, need)),
    )
  }
}

// If the planner can count enough machines for the reserved start, the workers are free by then.
proof fn reserved_machines_are_free(
  machines: [Machine],
  state: State,
  workers: [(Name, Worker)],
  reserved: planner.Reservation,
  now: Moment,
) {
  require workers.size == machines.size, workers.all_distinct(row => row.0)
  require machines.count(machine => planner.is_free_in_time(machine, reserved))
    >= reserved.need.machines
  require every i, machine in machines {
    state.workers.row(workers[i].0) is some(worker)
      and worker.memory == machine.memory
      and state.free_at(worker, now) <= max(machine.grant?.until else machine.free_at, now)
  }

  claim state.can_start_by(reserved.need, max(reserved.start, now), now)

  names = names_where(workers, machines, machine => planner.is_free_in_time(machine, reserved))
  prove state.are_free_by(names, reserved.need, max(reserved.start, now), now)
}

// If the planner can count enough machines with that job held for longer, the workers are free.
proof fn counted_machines_are_free(
  machines: [Machine],
  state: State,
  workers: [(Name, Worker)],
  longer: JobId,
  until: Moment,
  now: Moment,
) {
  require workers.size == machines.size, workers.all_distinct(row => row.0)
  require every i, machine in machines {
    state.workers.row(workers[i].0) is some(worker)
      and worker.memory == machine.memory
      and state.free_at(worker, now) <= machine.free_at
      and (worker.assignment()?.job != longer or until <= machine.free_at)
  }

  claim every need: Need {
    every time: Moment {
      if planner.free_by(machines, need, time) >= need.machines {
        state.can_start_despite(longer, until, need, time, now)
      }
    }
  } by {
    spec names = names_where(
      workers,
      machines,
      machine => machine.memory >= need.memory and machine.free_at <= time,
    )
    prove state.are_free_by(names, need, time, now)
  }
}

// If the planner can count enough machines with the memory, the workers could run the job.
proof fn large_machines_are_known(
  machines: [Machine],
  state: State,
  workers: [(Name, Worker)],
  need: Need,
) {
  require workers.size == machines.size, workers.all_distinct(row => row.0)
  require planner.large_enough(machines, need) >= need.machines
  require every i, machine in machines { state.workers.row(workers[i].0)?.memory == machine.memory }
  claim state.could_ever_run(need)

  names = names_where(workers, machines, machine => machine.memory >= need.memory)
  prove state.are_enough_for(names, need)
}

// An earlier position in the queue is an older job.
proof fn earlier_is_older(
  state: State,
  backlog: Backlog,
  reserved: planner.Reservation,
  now: Moment,
) {
  require is_oldest_first(backlog.waiting), backlog.requests.size == backlog.waiting.size
  require 0 <= reserved.position < backlog.waiting.size
  require state.reservations.row(backlog.waiting[reserved.position])?.start == reserved.start
  claim every position, id in backlog.waiting {
    spec need = backlog.requests[position].need
    if reserved.position < position and reserved.start < timing.held_until(need, now) {
      state.might_delay(id, need, now)
    }
  }
}
