// Describes the State to the planner, and makes the offers that it decides on.
import ./order { JobId, Name }
import ./planner { Machine, Request }
import ./state { State }
import ./worker { Assignment, Worker }

// The open jobs. `waiting` and `requests` are in the same order, which is oldest first.
type Backlog {
  waiting: List<JobId> = [],
  requests: List<Request> = [],
  held_until: Map<JobId, Moment> = Map(),  // For each job that has machines.
}

pub fn make_offers(edit state: State, now: Moment) {
  // Doubtful machines are used last. Small ones go first, to leave the large for jobs that need
  // them.
  workers =
    state.workers.all().to_list().sorted_by(((_, worker)) => (worker.is_doubtful(), worker.memory))
  backlog = read_backlog(state, jobs_being_stopped(workers))
  var machines = workers.map(((_, worker)) => as_machine(worker, backlog, now))
  reservation = planner.plan(edit machines, backlog.requests, now)

  var gangs = Map<JobId, List<Name>>()
  for i, machine in machines {
    grant = machine.grant else continue
    gangs.get_or_insert(backlog.waiting[grant.position], []).push(workers[i].0)
  }

  for id, members in gangs { offer(edit state, id, members, now) }
  state.set_reservation(
    reservation.map(reserved => (backlog.waiting[reserved.position], reserved.start))
  )
}

// These mustn't start again yet, or two attempts could write the same output at once.
fn jobs_being_stopped(workers: [(Name, Worker)]) -> Set<JobId> {
  var ids = Set<JobId>()
  for (_, worker) in workers {
    if worker.duty is :stopping(stopping) and stopping.had_started {
      ids.add(stopping.assignment.job)
    }
  }

  ids
}

fn read_backlog(state: State, being_stopped: Set<JobId>) -> Backlog {
  var backlog = Backlog {}
  for row in state.jobs.all_by(it => it.open) {
    (id, job) = (row.key(), row.value())
    if job.held_until() is some(until) {
      backlog.held_until[id] = until
    } else {
      backlog.waiting.push(id)
      backlog.requests.push(Request { need: job.order.need, can_start: not being_stopped.has(id) })
    }
  }

  backlog
}

// A worker that's away may be back at any moment, so it's expected as soon as it would be free.
fn as_machine(worker: Worker, backlog: Backlog, now: Moment) -> Machine {
  busy_until = match worker.duty {
    :idle => now
    :offered(assignment) | :running(assignment, _, _) =>
      backlog.held_until.get(assignment.job) else panic("a worker's job has machines")
    :stopping(stopping) => stopping.booked_until else stopping.stop_by
  }

  Machine {
    memory: worker.memory,
    is_idle: worker.can_be_offered(now),
    free_at: max(max(busy_until, worker.rests_until), now),
    is_doubtful: worker.is_doubtful(),
  }
}

fn offer(edit state: State, id: JobId, members: List<Name>, now: Moment) {
  job = state.edit_job(id, job => job.offer(members, now))
  assignment = Assignment { job: id, attempt: job.attempt }
  for name in members {
    state.edit_worker(name, worker => worker.offer(assignment, now))
  }
}
