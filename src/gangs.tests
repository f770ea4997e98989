// Random days in a small cluster. What the workers have said is recorded apart from the State, and
// the rules in NOTES.md are checked against that record after every step.
import random
import server/saved_state
import ./order { Need, Order }

const machines: List<(Name, Mebibytes)> = [("a", 1), ("b", 1), ("c", 2), ("d", 2), ("e", 2)]
const time_limits: List<order.Seconds> = [1, 20, 100, 500]

// A worker's name, a job and an attempt.
type Said = (Name, JobId, Int)

type World {
  state: State = State.new(),
  now: Moment = Moment.from_seconds(1_800_000_000),
  departures: List<Departure> = [],
  accepted: Set<Said> = Set(),
  confirmed: Set<Said> = Set(),
  gangs: Map<(JobId, Int), List<Name>> = Map(),  // Who was offered each attempt.
  step_count: Int = 0,
}

// Makes a change as the store would, and returns false if it was refused.
fn World.change(edit self, apply: fn(edit State, Moment) fails Refusal) -> Bool {
  var draft = copy @state, tx = saved_state.fake_tx("", @now)
  apply(edit draft, @now) catch _ { return false }
  saved_state.run_rules(@state, draft, edit tx)
  expect tx.broken_rule is none
  @state = draft
  true
}

fn World.submit(edit self, need: Need) {
  order = Order { name: "{@step_count}", need, task: "x" }
  expect @change((state, _) => { _ = state.submit("ann", order) })
}

fn World.join(edit self, name: Name, memory: Mebibytes) {
  session = "{@step_count}"
  expect @change((state, now) => join(edit state, name, memory, session, now))
}

fn World.accept(edit self, name: Name, assignment: Assignment) {
  if @change((state, now) => accept(edit state, name, assignment, now)) {
    @accepted.add((name, assignment.job, assignment.attempt))
  }
}

fn World.confirm(edit self, name: Name, assignment: Assignment) {
  if @change((state, now) => confirm(edit state, name, assignment, now)) {
    @confirmed.add((name, assignment.job, assignment.attempt))
  }
}

// Has a worker give the answer that a sound agent would.
fn World.obey(edit self, name: Name) {
  worker = @state.workers.get(name) else return
  match worker.duty {
    :idle => {}
    :offered(assignment) => @accept(name, assignment)
    :running(assignment, _, _) => @confirm(name, assignment)
    :stopping(stopping) =>
      expect @change((state, _) => report_stopped(edit state, name, stopping.assignment))
  }
}

fn World.take_random_step(edit self, edit rng: random.Rng) {
  @step_count += 1
  (name, memory) = machines[rng.below(machines.size)]
  worker = @state.workers.get(name)
  some(:connected(session)) = worker?.link else return @join(name, memory)

  any_job: JobId = 1 + rng.below(@state.jobs.size() + 1)
  guess = Assignment { job: any_job, attempt: rng.below(3) }
  own = @state.worker(name).assignment() else guess
  is_running = @state.worker(name).duty is :running(_, _, _)
  match rng.below(40) {
    0..=2 => @submit(Need {
      machines: 1 + rng.below(1 + rng.below(6)),
      memory: 1 + rng.below(2),
      time_limit: time_limits[rng.below(time_limits.size)],
    })
    3 => _ = @change((state, now) => cancel(edit state, "ann", any_job, now))
    4 => @departures.push(Departure { name, session })
    5 => @join(name, memory)
    6 => @accept(name, guess)
    7 => @confirm(name, guess)
    8 => _ = @change((state, _) => report_stopped(edit state, name, guess))
    9 => _ = @change((state, now) => report_failure(edit state, name, own, now))
    10..=13 => _ = @change((state, now) => decline(edit state, name, own, now))
    14..=16 => @now = @now + 1s * rng.below(12)
    17 => @now = @now + 1s * rng.below(100)
    18..=20 => @obey(name)
    else => if not is_running { @obey(name) }
  }
}

fn World.make_pass(edit self) {
  departures = replace(edit @departures, [])
  expect @change((state, now) => advance(edit state, departures, now))
  for (name, worker) in @state.workers.all().to_list() {
    :offered(assignment) = worker.duty else continue
    @gangs.get_or_insert((assignment.job, assignment.attempt), []).push_unique(name)
  }
}

fn World.check_job(self, id: JobId, job: Job) {
  gang = @gangs.get((id, job.attempt)) else return
  expect gang.size == job.order.need.machines
  if job.phase is :ended(:completed, _) {
    expect gang.all(name => @confirmed.has((name, id, job.attempt)))
  }

  // While an attempt lasts, every member that hasn't confirmed is still on it. Afterward none is.
  for name in gang {
    is_on_it = @state.workers.get(name) is some(worker)
      and worker.assignment() == Assignment { job: id, attempt: job.attempt }
    expect is_on_it == (job.gang() is not none and not @confirmed.has((name, id, job.attempt)))
  }
}

fn World.check_worker(self, worker: Worker) {
  assignment = worker.assignment() else return
  job = @state.job(assignment.job)
  expect assignment.attempt == job.attempt
  expect worker.link is :connected(_) and worker.memory >= job.order.need.memory
  if worker.duty is not :running(_, _, _) { return }

  gang = @gangs.get((assignment.job, assignment.attempt)) else panic("it was never offered")
  expect gang.all(member => @accepted.has((member, assignment.job, assignment.attempt)))

  // Nobody is still running an earlier attempt.
  expect not @state.workers.all().values().any(other => {
    other.duty is :stopping(stopping)
      and stopping.had_started
      and stopping.assignment.job == assignment.job
  })
}

// A reservation may only move back if a machine has gone for good, or an older job has a new offer.
fn World.check_reservation(self, earlier: State) {
  (id, promised) = earlier.reservations.all().to_list().first() else return
  if @state.job(id).phase is not :waiting { return }
  if earlier.workers.all().keys().any(name => not @state.workers.has(name)) { return }
  for older in 1..id {
    if @state.job(older).attempt != earlier.job(older).attempt { return }
  }

  (holder, current) = @state.reservations.all().to_list().first() else panic("it was dropped")
  expect holder < id or (holder == id and current.start <= max(promised.start, @now))
}

test "whatever workers do, the rules hold, and once they behave every job that fits ends" (
  seed: u64,
) {
  var world = World {}, rng = random.new(seed), after_last_pass = State.new()
  for _ in 0..300 {
    world.take_random_step(edit rng)
    if rng.below(3) > 0 {
      world.make_pass()
      world.check_reservation(after_last_pass)
      after_last_pass = copy world.state
    }

    for (id, job) in world.state.jobs.all().to_list() { world.check_job(id, job) }
    for worker in world.state.workers.all().values() { world.check_worker(worker) }
  }

  world.step_count += 1
  for (name, memory) in machines { world.join(name, memory) }
  world.now = world.now + 1h
  for _ in 0..3 * world.state.jobs.size() + 3 {
    for (name, _) in machines { world.obey(name) }
    world.make_pass()
  }

  for job in world.state.jobs.all().values() {
    need = job.order.need
    fits = machines.count(((_, memory)) => memory >= need.memory) >= need.machines
    expect job.phase is :ended(_, _) or not fits
  }
}

test "a worker that keeps declining a filler doesn't rest past the reserved start" {
  var world = World {}
  for (name, memory) in machines[..2] { world.join(name, memory) }
  for (count, time_limit) in [(1, 500), (2, 500), (1, 1)] {
    world.step_count += 1
    world.submit(Need { machines: count, memory: 1, time_limit })
  }

  world.make_pass()
  world.obey("a")
  promised = world.now + 530s
  for _ in 0..490 {
    if world.state.worker("b").duty is :offered(assignment) {
      expect world.change((state, now) => decline(edit state, "b", assignment, now))
    }

    world.now = world.now + 1s
    world.make_pass()
    expect world.state.reservations.get(2)?.start == promised
  }
}
