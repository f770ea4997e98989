// Random days in a small cluster. The World makes each request of the State, and notes it in a
// record of its own (model/record.tests). After every step, model/checks.tests compares the two.
import random
import server/saved_state
import ./drops { Contacts }
import ./losses { Departure }
import ./model/checks { Promises }
import ./model/record { Agent, Record }
import ./order { JobId, Mebibytes, Name, Need, Order, Seconds, Task }
import ./passes
import ./refusal { Refusal }
import ./reports
import ./requests
import ./state { State }
import ./timing { Grace }
import ./worker { Assignment }

const machines: List<(Name, Mebibytes)> = [("a", 1), ("b", 1), ("c", 2), ("d", 2), ("e", 2)]
const time_limits: List<Seconds> = [1, 20, 100, 500]

const usual_graces: List<Grace> = [0, 5, 20, 20, 400]

type World {
  state: State = State.new(),
  record: Record = Record {},
  promises: Promises = Promises(),
  now: Moment = Moment.from_seconds(1_800_000_000),
  departures: List<Departure> = [],  // For the next pass.
  sessions_opened: Int = 0,
  next_graces: List<Grace> = [0],  // Those who sign in take these in turn, over and over.
  task: Task = "x",                // What each job is to run.
}

// ## Setting up

fn draw_graces(has_graces: Bool, edit rng: random.Rng) -> List<Grace> {
  if not has_graces { return [0] }
  List.filled_by(7, _ => usual_graces[rng.below(usual_graces.size)])
}

// A job that any machine has the memory for.
fn small(count: Int, time_limit: Seconds) -> Need {
  Need { machines: count, memory: 1, time_limit }
}

// A job for up to that many machines, though usually for few.
fn draw_need(most: Int, time_limit: Seconds, edit rng: random.Rng) -> Need {
  Need {
    machines: 1 + rng.below(1 + rng.below(most)),
    memory: 1 + rng.below(1 + rng.below(3)),
    time_limit,
  }
}

// Every machine has signed in, these jobs have been submitted, and those that fit have started.
fn world_running(needs: [Need], graces: List<Grace>) -> World {
  var world = World { next_graces: graces }
  world.join_all(machines)
  world.submit_all(needs)
  world.make_pass()
  world.obey_all()
  world
}

// Every machine has signed in, with any amount of memory.
fn world_of_mixed_sizes(edit rng: random.Rng) -> World {
  var world = World {}
  for (name, _) in machines { world.join(name, 1 + rng.below(3)) }
  world
}

// ## Requests

// Makes a change as the store would, and returns false if it was refused.
fn World.change(edit self, apply: fn(edit State, Moment) fails Refusal) -> Bool {
  var draft = copy @state, tx = saved_state.fake_tx("", @now)
  apply(edit draft, @now) catch _ { return false }
  saved_state.run_rules(@state, draft, edit tx)
  expect tx.broken_rule is none

  @record.note_still_running(@now)
  @state = draft
  @note_starts_and_ends()
  true
}

fn World.note_starts_and_ends(edit self) {
  for assignment in @record.attempts.keys() {
    job = @state.job(assignment.job)
    if job.attempt == assignment.attempt and job.phase is :running(_) {
      @record.note_start(assignment, @now)
    } else if job.attempt != assignment.attempt or job.phase is not :offered(_) {
      @record.note_end(assignment, @now)
    }
  }
}

fn World.submit(edit self, need: Need) {
  order = Order { name: "job-{@record.limits.size + 1}", need, task: @task }
  var id: JobId = 1
  expect @change((state, _) => { id = state.submit("ann", order) })
  @record.limits[id] = need.time_limit
}

fn World.submit_all(edit self, needs: [Need]) {
  for need in needs { @submit(need) }
}

fn World.cancel(edit self, id: JobId) -> ignorable Bool {
  is_canceled = @change((state, now) => requests.cancel(edit state, "ann", id, now))
  if is_canceled { @record.canceled.add(id) }
  is_canceled
}

// Only a longer limit for a running job can be refused because of the other jobs.
fn World.change_limit(edit self, id: JobId, seconds: Seconds) -> Bool {
  expect not @change((state, now) => requests.change_limit(edit state, "bo", id, seconds, now))
  job = @state.jobs.get(id) else return false
  is_running = job.phase is :running(_)
    and @now
      < @record.started_at(Assignment { job: id, attempt: job.attempt })
        + 1s * min(seconds, @record.limits[id])
  holds_longer = is_running and seconds > @record.limits[id]
  is_granted = @change((state, now) => requests.change_limit(edit state, "ann", id, seconds, now))
  if not holds_longer { expect is_granted == (is_running or job.phase is :waiting) }
  if is_granted { @record.limits[id] = seconds }
  is_granted
}

// The owner of some job changes its limit, by a little or a lot.
fn World.change_any_limit(edit self, edit rng: random.Rng) {
  open = @state.jobs.all_by(it => it.open).keys()
  id: JobId = if rng.below(8) == 0 { 1 + rng.below(9) } else { rng.choice(open) else 1 }
  nearby = max((@record.limits.get(id) else 1) + rng.below(41) - 20, 1)
  _ = @change_limit(id, if rng.below(2) == 0 { nearby } else { 1 + rng.below(600) })
}

fn World.open_session(edit self) -> Text {
  @sessions_opened += 1
  "{@sessions_opened}"
}

fn World.join(edit self, name: Name, memory: Mebibytes) {
  session = @open_session()
  grace = @next_graces[0]
  @next_graces = @next_graces[1..] + [grace]
  @record.note_sign_in(name, Agent { memory, grace }, @now)
  expect @change((state, now) => requests.join(edit state, name, memory, grace, session, now))
}

fn World.join_all(edit self, some_machines: [(Name, Mebibytes)]) {
  for (name, memory) in some_machines { @join(name, memory) }
}

// The next pass hears that the worker's connection has ended, if it had one.
fn World.hang_up(edit self, name: Name) {
  some(:connected(session)) = @state.workers.get(name)?.link else return
  @departures.push(Departure { name, session })
}

fn World.is_connected(self, name: Name) -> Bool {
  @state.workers.get(name)?.link is some(:connected(_))
}

// The worker's last connection has ended, whether or not a pass has noticed.
fn World.resume(edit self, name: Name, assignment: Assignment) {
  session = @open_session()
  is_welcome = @record.may_resume(name, assignment, @now)
  expect @change((state, now) => requests.resume(edit state, name, assignment, session, now))
    == is_welcome
  if is_welcome { @record.note_resume(name, assignment) }
}

// A worker that's away signs in at once. One that's absent may take its time.
fn World.come_back(edit self, name: Name, memory: Mebibytes, edit rng: random.Rng) {
  own = @record.running(name) else return @join(name, memory)
  match rng.below(8) {
    0 => @join(name, memory)
    1..=3 => @resume(name, own)
    4 => @resume(name, Assignment { job: 1 + rng.below(own.job), attempt: rng.below(3) })
    else => @now = @now + 1s * rng.below(12)
  }
}

fn World.accept(edit self, name: Name, assignment: Assignment) {
  if @change((state, now) => requests.accept(edit state, name, assignment, now)) {
    @record.note_acceptance(name, assignment)
  }
}

fn World.confirm(edit self, name: Name, assignment: Assignment) {
  if @change((state, now) => requests.confirm(edit state, name, assignment, now)) {
    @record.note_confirmation(name, assignment)
  }
}

fn World.report_failure(edit self, name: Name, assignment: Assignment) {
  if @change((state, now) => requests.report_failure(edit state, name, assignment, now)) {
    @record.note_failure(name, assignment, @now)
  }
}

fn World.report_stopped(edit self, name: Name, assignment: Assignment) -> Bool {
  is_taken = @change((state, now) => requests.report_stopped(edit state, name, assignment, now))
  if is_taken { @record.note_stop(name, assignment) }
  is_taken
}

fn World.ping(edit self, name: Name) {
  overdue = @record.overdue_stop(name, @now)
  expect @change((state, now) => drops.drop_at_line(edit state, name, now, now))
    == (overdue is not none)
  if overdue is some(assignment) { @record.note_drop_at_line(name, assignment, @now) }
}

// Has a worker give the answer that a sound agent would.
fn World.obey(edit self, name: Name) {
  worker = @state.workers.get(name) else return
  match worker.duty {
    :idle => {}
    :offered(assignment) => @accept(name, assignment)
    :running(assignment, _, _) => @confirm(name, assignment)
    :stopping(stopping) => expect @report_stopped(name, stopping.assignment)
  }
}

fn World.obey_all(edit self) {
  for (name, _) in machines { @obey(name) }
}

// ## Random steps

// A worker, and the memory that it would sign in with, which isn't always what it had before.
fn draw_machine(edit rng: random.Rng) -> (Name, Mebibytes) {
  (name, usual) = machines[rng.below(machines.size)]
  (name, if rng.below(3) == 0 { 1 + rng.below(3) } else { usual })
}

fn World.take_random_step(edit self, edit rng: random.Rng) {
  (name, memory) = draw_machine(edit rng)
  if not @is_connected(name) { return @come_back(name, memory, edit rng) }

  any_job: JobId = 1 + rng.below(@state.jobs.size() + 1)
  guess = Assignment { job: any_job, attempt: rng.below(3) }
  own = @state.worker(name).assignment() else guess
  is_running = @state.worker(name).duty is :running(_, _, _)
  match rng.below(44) {
    0..=2 => @submit(Need {
      machines: 1 + rng.below(1 + rng.below(6)),
      memory: 1 + rng.below(2 + rng.below(2)),
      time_limit: time_limits[rng.below(time_limits.size)],
    })
    3 => @cancel(any_job)
    4 => @hang_up(name)
    5 => @join(name, memory)
    6 => @accept(name, guess)
    7 => @confirm(name, guess)
    8 => _ = @report_stopped(name, guess)
    9 => @report_failure(name, own)
    10..=13 => _ = @change((state, now) => requests.decline(edit state, name, own, now))
    14..=16 => @now = @now + 1s * rng.below(12)
    17 => @now = @now + 1s * rng.below(100)
    18..=20 => @obey(name)
    21 => @ping(name)
    22 => @resume(name, own)
    23..=26 => @change_any_limit(edit rng)
    else => if not is_running { @obey(name) }
  }
}

// The steps that decide how a running gang's attempt ends. `take_random_step` seldom has several of
// them meet.
fn World.take_closing_step(edit self, assignment: Assignment, edit rng: random.Rng) {
  (name, memory) = draw_machine(edit rng)
  if not @is_connected(name) { return @come_back(name, memory, edit rng) }
  match rng.below(46) {
    0 => @cancel(assignment.job)
    1..=3 => @hang_up(name)
    4..=5 => @join(name, memory)
    6..=8 => @confirm(name, assignment)
    9..=14 => _ = @report_stopped(name, assignment)
    15..=24 => @report_failure(name, assignment)
    25..=28 => @ping(name)
    29 => @resume(name, assignment)
    30..=35 => @change_any_limit(edit rng)
    else => @now = @now + 1s * rng.below(15)
  }
}

// ## Passes

fn World.make_pass(edit self) {
  departures = replace(edit @departures, [])
  @note_departures(departures)
  @record.note_deadlines(@now)
  unharmed = @record.unharmed_jobs()

  before = copy @state
  var contacts = Contacts()
  for name in before.workers.all().keys() { contacts[name] = @now }
  expect @change((state, now) => passes.advance(edit state, departures, contacts, now))
  @note_drops_and_offers(before)

  for id in unharmed { expect @state.job(id) == before.job(id) }
  checks.check_forgetting(@state, @record, @now)
  @promises.check_pass(@state, @now)
}

fn World.note_departures(edit self, departures: [Departure]) {
  var noted = Set<Name>()  // A connection only ends once, however often it's listed.
  for departure in departures {
    is_current = @state.workers.get(departure.name)?.link == :connected(departure.session)
    if is_current and noted.add(departure.name) { @record.note_departure(departure.name, @now) }
  }
}

fn World.note_drops_and_offers(edit self, before: State) {
  for (name, worker) in before.workers.all().to_list() {
    has_gone = worker.link is :connected(_) and @state.worker(name).link is :away(_)
    if not has_gone or @record.agents[name].away_since is not none { continue }
    :stopping(stopping) = worker.duty else panic("only a recalled member may be dropped")
    @record.note_drop_in_pass(name, stopping.assignment, @now)
  }

  for (name, worker) in @state.workers.all().to_list() {
    if worker.duty is :offered(assignment) { @record.note_offer(name, assignment) }
  }
}

// ## Whole days

// Takes that many steps, with a pass after most, and checks the rules after each.
fn World.run(
  edit self,
  steps: Int,
  edit rng: random.Rng,
  take_step: fn(edit World, edit random.Rng),
) {
  for _ in 0..steps {
    take_step(edit self, edit rng)
    if rng.below(3) > 0 { @make_pass() }
    checks.check_rules(@state, @record, @now)
  }
}

// Has every worker behave from now on, and checks that each job that fits ends.
fn World.finish(edit self) {
  @join_all(machines)
  @now = @now + 1h
  for _ in 0..3 * @state.jobs.size() + 3 {
    @obey_all()
    @make_pass()
  }

  checks.check_failures(@state, @record)
  for job in @state.jobs.all().values() {
    need = job.order.need
    fits = machines.count(((_, memory)) => memory >= need.memory) >= need.machines
    expect job.phase is :ended(_, _) or not fits
  }
}

// Has a worker put off each answer until the last second, and never finish before it's recalled.
fn World.drag_out(edit self, name: Name) {
  match @state.worker(name).duty {
    :idle | :running(_, _, _) => {}
    :offered(assignment) => {
      if @state.job(assignment.job).gang()?.deadline == @now + 1s { @accept(name, assignment) }
    }
    :stopping(stopping) => if stopping.stop_by <= @now + 1s { @obey(name) }
  }
}

test "the oldest job is offered by its reserved start, however long the fillers take" (seed: u64) {
  var rng = random.new(seed), world = world_of_mixed_sizes(edit rng)
  var promise: (JobId, Moment)? = none
  are_greedy = each(false, true)
  for _ in 0..200 {
    if rng.below(5) == 0 { world.submit(draw_need(5, 1 + rng.below(40), edit rng)) }
    if are_greedy and promise is not none {
      for id in 1..=world.record.limits.size {
        if world.state.job(id).phase is not :running(_) { continue }
        _ = world.change_limit(id, world.record.limits[id] + 1 + rng.below(10))
      }
    }

    for (name, _) in machines { world.drag_out(name) }
    world.make_pass()
    if promise is some((id, start)) and world.state.job(id).attempt == 0 {
      // An older job that has overrun comes first, until its members have stopped.
      is_behind = world.state.reservations.all().keys().any(holder => {
        holder < id and world.state.jobs.get(holder)?.phase is some(:failing(_))
      })

      expect world.now < start or is_behind
    } else {
      promise = world.state.reservations.all().to_list().first().map(((id, it)) => (id, it.start))
    }

    world.now = world.now + 1s
  }
}

test "whatever workers do, the rules hold, and once they behave every job that fits ends" (
  seed: u64,
) {
  var rng = random.new(seed)
  var world = World { next_graces: draw_graces(each(false, true), edit rng) }
  world.run(300, edit rng, (current, draws) => current.take_random_step(edit draws))
  world.finish()
}

test "in whatever order members fail, stop and disappear, a job gets the outcome it's due" (
  seed: u64,
) {
  var rng = random.new(seed)
  has_graces = each(false, true)
  for _ in 0..5 {
    // Job 3 fills the gap before job 2, which waits for job 1's machine.
    limit: Seconds = 1 + rng.below(100)
    needs = [small(1, limit), small(5, limit), small(1 + rng.below(4), limit)]
    var world = world_running(needs, draw_graces(has_graces, edit rng))
    expect world.state.job(3).phase is :running(_)
    if rng.below(2) == 0 { world.obey("a") }

    attempt = Assignment { job: 3, attempt: 1 }
    world.run(40, edit rng, (current, draws) => current.take_closing_step(attempt, edit draws))
    world.finish()
  }
}

test "however an older job's run ends, no younger job pushes back a reserved start" (seed: u64) {
  var rng = random.new(seed)
  has_graces = each(false, true)
  for _ in 0..5 {
    // Job 2 waits for job 1's machines, and the rest may be too long for the gap.
    needs = [small(2 + rng.below(2), 1 + rng.below(100))]
    var world = world_running(needs, draw_graces(has_graces, edit rng))
    for count in [4 + rng.below(2), 1 + rng.below(6), 1 + rng.below(2)] {
      world.submit(small(count, 1 + rng.below(500)))
    }

    world.make_pass()
    attempt = Assignment { job: 1, attempt: 1 }
    world.run(20, edit rng, (current, draws) => current.take_closing_step(attempt, edit draws))
    world.finish()
  }
}

// The planner is the judge here: the limit is forced on a copy, and a pass shows what it did.
test "among sound machines, a longer limit is refused just if it would delay the reservation" (
  seed: u64,
) {
  var rng = random.new(seed), world = world_of_mixed_sizes(edit rng)
  for _ in 0..40 {
    world.submit(draw_need(6, 50 + rng.below(200), edit rng))
    world.make_pass()
    for (name, _) in machines {
      if world.state.worker(name).duty is :offered(_) or rng.below(6) == 0 { world.obey(name) }
    }

    world.now = world.now + 1s
    world.make_pass()
    worker = world.state.worker(draw_machine(edit rng).0)
    :running(assignment, _, _) = worker.duty else continue
    id = assignment.job
    seconds: Seconds = world.record.limits[id] + 1 + rng.below(1 + rng.below(300))

    var forced = copy world.state
    _ = forced.edit_job(id, job => job.set_limit(seconds, world.now))
    passes.advance(edit forced, [], Map(), world.now)
    is_delayed = world.state.reservations.all()
      .to_list()
      .any(((holder, reserved)) => forced.reservations.get(holder) != reserved)

    expect world.change_limit(id, seconds) == not is_delayed
  }
}

test "however an older job's run ends, no filler's new limit pushes back a reserved start" (
  seed: u64,
) {
  var rng = random.new(seed)
  has_graces = each(false, true)
  for _ in 0..5 {
    // Job 2 waits for job 1's machines, and job 3 fills the gap.
    needs = [small(2, 100), small(4 + rng.below(2), 100), small(1 + rng.below(2), 60)]
    var world = world_running(needs, draw_graces(has_graces, edit rng))
    expect world.state.job(3).phase is :running(_)
    attempt = Assignment { job: 1, attempt: 1 }
    world.run(20, edit rng, (current, draws) => match draws.below(3) {
      0 => _ = current.change_limit(3, 1 + draws.below(300))
      else => current.take_closing_step(attempt, edit draws)
    })
  }
}

// A member's connection ends, and it may be a long time before a pass can save that.
fn World.lose_member(edit self, edit rng: random.Rng) {
  @hang_up(machines[rng.below(2)].0)
  @now = @now + 1s * rng.below(if rng.below(4) == 0 { 150 } else { 10 })
}

test "however late its members are lost, a job never has two attempts running" (seed: u64) {
  var rng = random.new(seed)
  has_graces = each(false, true)
  for _ in 0..10 {
    // The job runs on a and b, and the others could take it over at once.
    needs = [small(2, 1 + rng.below(100))]
    var world = world_running(needs, draw_graces(has_graces, edit rng))
    attempt = Assignment { job: 1, attempt: 1 }
    world.run(20, edit rng, (current, draws) => match draws.below(3) {
      0 => current.lose_member(edit draws)
      else => current.take_closing_step(attempt, edit draws)
    })
  }
}

test "a member that's listed twice as departed is still known until 5 minutes after its grace" {
  var world = World { next_graces: [20] }
  world.join("a", 1)
  world.submit(small(1, 100))
  world.make_pass()
  world.obey("a")
  expect world.cancel(1)
  for _ in 0..2 { world.hang_up("a") }
  expect world.departures.size == 2
  for (wait, is_known) in [(0s, true), (5m, true), (20s, false)] {
    world.now = world.now + wait
    world.make_pass()
    expect world.state.workers.has("a") == is_known
  }
}

// All that a researcher can ask to see.
fn World.visible(self) -> List<Text> {
  statuses = @state.jobs.all().keys().map(id => reports.status(@state, id) catch _ { "" })
  statuses + [reports.queue(@state, none), reports.workers(@state)]
}

test "nothing that a researcher can see depends on a task" (seed: u64) {
  var one = World { task: "x", next_graces: usual_graces }
  var other = World { task: "é".repeat(512), next_graces: usual_graces }
  var draws = random.new(seed), same_draws = random.new(seed)
  for _ in 0..20 {
    one.run(5, edit draws, (world, rng) => world.take_random_step(edit rng))
    other.run(5, edit same_draws, (world, rng) => world.take_random_step(edit rng))
    expect one.visible() == other.visible()
  }
}

test "a worker that keeps declining a filler doesn't rest past the reserved start" {
  var world = World {}
  world.join_all(machines[..2])
  world.submit_all([small(1, 500), small(2, 500), small(1, 1)])
  world.make_pass()
  world.obey("a")
  promised = world.now + 530s
  for _ in 0..490 {
    if world.state.worker("b").duty is :offered(assignment) {
      expect world.change((state, now) => requests.decline(edit state, "b", assignment, now))
    }

    world.now = world.now + 1s
    world.make_pass()
    expect world.state.reservations.get(2)?.start == promised
  }
}

// Whether the reservation has a sound machine to spare for each of these that it could have used.
fn can_spare(state: State, names: [Name]) -> Bool {
  (holder, reserved) = state.reservations.all().to_list().first() else return true
  need = state.job(holder).order.need
  sound = state.workers.all().values().count(worker => {
    is_late = worker.assignment() is some(assignment)
      and state.job(assignment.job).held_until() is some(until)
      and until > reserved.start
    worker.memory >= need.memory and worker.last_rest == 0s and not is_late
  })

  sound - names.count(name => state.worker(name).memory >= need.memory) >= need.machines
}

test "no job gets a machine when it may take one that's sounder, or as sound and smaller" (
  seed: u64,
) {
  var rng = random.new(seed)
  for _ in 0..20 {
    // Some of the workers have missed an offer, and have rested.
    var world = World {}
    for name in ["a", "b", "c", "d", "e", "f", "g", "h"] {
      world.join(name, 1 + rng.below(3))
      if rng.below(3) > 0 { continue }
      world.state.edit_worker(name, worker => worker.note_miss(false, world.now, world.now))
    }

    // Job 2 often waits for job 1's machines, and the rest could use smaller ones.
    for id in 1..=5 {
      need = Need {
        machines: if id <= 2 { 1 + id + rng.below(3) } else { 1 + rng.below(2) },
        memory: if id <= 2 { 2 } else { 1 + rng.below(1 + rng.below(3)) },
        time_limit: 1 + rng.below(100 * id),
      }

      world.submit(need)
      before = copy world.state
      world.make_pass()
      attempt = world.record.attempts.get(Assignment { job: id, attempt: 1 }) else continue
      members = attempt.members.keys()
      reserved_memory: Int? = match before.reservations.all().to_list().first() {
        some((holder, reserved)) if reserved.start < world.now + need.duration() + 40s =>
          before.job(holder).order.need.memory
        else => none
      }

      for (name, idle) in world.state.workers.all().to_list() {
        if idle.duty is not :idle or idle.memory < need.memory { continue }
        for member in members {
          taken = before.worker(member)
          is_better = (idle.last_rest > 0s, idle.memory) < (taken.last_rest > 0s, taken.memory)
          is_extra = reserved_memory is some(least) and taken.memory < least <= idle.memory
          expect not is_better or (is_extra and not can_spare(before, members + [name]))
        }
      }
    }
  }
}

// ## Rests

// What an offer does to a's run of misses. After a recall, a is only booked for 30 seconds.
type Verdict = missed | missed_after_recall | kept | never_asked

// What becomes of an offer to a and b, once that many of them have accepted it, a first.
table Response         | acceptances: Int | verdict: Verdict {
  declined             | 0                | :missed
  withdrawn            | 1                | :missed
  ignored              | 0                | :missed
  crashed              | 0                | :missed
  crashed_accepted     | 1                | :missed
  crashed_running      | 2                | :missed
  crashed_twice        | 2                | :missed
  restarted            | 2                | :missed
  crashed_undermined   | 1                | :missed_after_recall
  crashed_failing      | 2                | :missed_after_recall
  crashed_canceled     | 2                | :missed_after_recall
  crashed_before_asked | 0                | :never_asked
  undermined           | 1                | :kept
  completed            | 2                | :kept
  crashed_done         | 2                | :kept
  crashed_failed       | 2                | :kept
  crashed_stopped      | 2                | :kept
  dropped              | 2                | :kept
}

fn World.respond(edit self, response: Response, assignment: Assignment) {
  members: List<Name> = ["a", "b"]
  for name in members[..response.acceptances] { @accept(name, assignment) }
  match response {
    :declined | :withdrawn =>
      expect @change((state, now) => requests.decline(edit state, "a", assignment, now))
    :undermined | :crashed_undermined | :crashed_before_asked =>
      expect @change((state, now) => requests.decline(edit state, "b", assignment, now))
    :crashed_canceled | :crashed_stopped | :dropped => expect @cancel(assignment.job)
    :crashed_failing => @report_failure("b", assignment)
    :crashed_failed => @report_failure("a", assignment)
    :completed | :crashed_done => @confirm("a", assignment)
    :crashed_twice => @join("a", 1)
    :restarted => for name in reverse members {
      expect @is_connected(name)
      @hang_up(name)
    }
    :ignored | :crashed | :crashed_accepted | :crashed_running => {}
  }

  if response is :crashed_stopped { @obey("a") }
  if response is :ignored { @now = @now + 10s }
  if response is :dropped { @now = @now + 30s }
  if response is :ignored | :dropped | :restarted { @make_pass() }
  if response is :dropped | :restarted {
    for name in members { @join(name, 1) }
  }

  if response.name.starts_with("crashed") { @join("a", 1) }
}

test "a worker's rest doubles with each offer in a row that it lets down" (
  responses: [Response; 12],
) {
  var world = World {}, rest = 0s
  world.join_all(machines[..2])
  for response in responses {
    world.submit(small(2, 7_200))
    world.make_pass()
    :offered(assignment) = world.state.worker("a").duty else panic("there was no offer")
    world.respond(response, assignment)

    doubled = min(max(rest * 2, 10s), 1h)
    (next_rest, wait) = match response.verdict {
      :missed => (doubled, doubled)
      :missed_after_recall => (doubled, min(doubled, 30s))
      :kept => (0s, 0s)
      :never_asked => (rest, 0s)
    }

    rest = next_rest
    expect max(world.state.worker("a").rests_until, world.now) == world.now + wait
    expect world.state.worker("a").is_doubtful() == (rest > 0s)

    world.obey_all()
    world.now = world.now + 1h
  }
}
