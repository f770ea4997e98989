const now = Moment.from_seconds(1_800_000_000)

fn idle(memory: Mebibytes = 8) -> Machine {
  Machine { memory, is_idle: true, free_at: now, is_doubtful: false }
}

fn busy(time: Duration, memory: Mebibytes = 8) -> Machine {
  Machine { memory, is_idle: false, free_at: now + time, is_doubtful: false }
}

fn job(machines: order.MachineCount, time_limit: order.Seconds, memory: Mebibytes = 8) -> Request {
  Request { need: Need { machines, memory, time_limit }, can_start: true, is_recovering: false }
}

// Shows each machine's job, and then which job has the reservation and how far off it is.
fn planned(take machines: List<Machine>, queue: [Request]) -> Text {
  reservation = plan(edit machines, queue, now)
  jobs =
    machines.map(machine => if machine.grant is some(grant) { "{grant.position}" } else { "-" })
  reserved = reservation else return jobs.join("")
  "{jobs.join("")}, {reserved.position} in {(reserved.start - now).seconds()}"
}

test "jobs that fit are placed oldest first" {
  expect planned([], []) == ""
  expect planned([idle(), idle(), idle()], [job(2, 60), job(1, 60)]) == "001"
  expect planned([idle(), idle(), idle()], [job(2, 60), job(2, 60)]) == "00-, 1 in 100"
}

test "a job fills the gap only if it's sure to be gone by the reserved start" {
  expect planned([busy(100s), idle()], [job(2, 9), job(1, 61), job(1, 60)]) == "-2, 0 in 100"
}

test "long jobs share the machines that the reservation can spare" {
  machines: List<Machine> = [busy(100s), busy(100s), idle(), idle()]
  expect planned(machines, [job(3, 9), job(2, 999), job(1, 999), job(1, 999)]) == "--2-, 0 in 100"
}

test "a long job may have a machine that's too small for the reservation" {
  machines: List<Machine> = [busy(100s, 64), idle(64), idle(8)]
  expect planned(machines, [job(2, 9, 64), job(1, 999), job(1, 999)]) == "--1, 0 in 100"
}

test "a job that can never run doesn't hold up the rest" {
  expect planned([busy(100s), idle()], [job(3, 9), job(1, 9, 64), job(2, 9)]) == "--, 2 in 100"
}

test "a job that can't start yet keeps its machines" {
  held = Request { ..job(2, 9), can_start: false, is_recovering: true }
  expect planned([idle(), idle(), idle()], [held, job(1, 9), job(1, 9)]) == "1--, 0 in 0"
}

test "behind a job that can't start yet, the first that's left waiting holds up the rest" {
  machines: List<Machine> = [busy(30s), idle(), idle(), idle()]
  held = Request { ..job(1, 9), can_start: false, is_recovering: true }
  expect planned(machines, [held, job(1, 9), job(4, 9), job(1, 9)]) == "-1--, 0 in 0"
  expect planned(machines, [held, held, job(1, 9)]) == "----, 0 in 0"
  expect planned(machines, [held, job(5, 9), job(1, 9, 64), job(1, 9)]) == "-3--, 0 in 0"
  expect planned([busy(100s), idle()], [job(2, 9), held, job(1, 9)]) == "-2, 0 in 100"
}

test "a job that's waiting for a lost member keeps the order strict, until it can be placed" {
  machines: List<Machine> = [busy(10s, 64), idle(64), idle()]
  younger: List<Request> = [job(3, 9), job(1, 999)]
  expect planned(machines, [Request { ..job(2, 9, 64), is_recovering: true }] + younger)
    == "---, 0 in 10"
  expect planned(machines, [job(2, 9, 64)] + younger) == "--2, 0 in 10"
  expect planned(machines, [
    Request { ..job(1, 99, 64), is_recovering: true },
    job(3, 9),
    job(1, 9),
  ]) == "-02, 1 in 139"
}

test "a doubtful machine can't stand in for a sound one" {
  doubtful = Machine { ..busy(20s), is_doubtful: true }
  expect planned([doubtful, busy(20s), idle()], [job(2, 9), job(1, 999)]) == "---, 0 in 20"
  expect planned([busy(20s), busy(20s), idle()], [job(2, 9), job(1, 999)]) == "--1, 0 in 20"
}

// ## A plain model, which tries every set of machines

type Small = Int where 1 <= it <= 3
data SmallMachine { memory: Small, busy_for: Small? }

data SmallJob {
  machines: Small,
  memory: Small,
  minutes: Small,
  is_stopping: Bool,
  is_recovering_from_loss: Bool,
}

// The first second at which enough machines are free, or none if that never comes.
fn model_start(machines: [Machine], need: Need) -> Int? {
  for second in 0..=300 by 20 {
    var free = 0
    for machine in machines {
      free_at = if machine.grant is some(grant) { grant.until } else { machine.free_at }
      if machine.memory >= need.memory and free_at <= now + 1s * second { free += 1 }
    }

    if free >= need.machines { return second }
  }

  none
}

fn model_can_place(machines: [Machine], need: Need, oldest: Need?) -> Bool {
  for chosen in 0..(1 << machines.size) {
    var after = copy machines, count = 0
    for i, edit machine in after {
      if ((chosen >> i) & 1) == 0 or not machine.is_idle or machine.grant is not none { continue }
      if machine.memory < need.memory { continue }
      machine.grant = Grant { position: 0, until: now + 1s * (need.time_limit + 40) }
      count += 1
    }

    if count != need.machines { continue }
    waiting = oldest else return true
    if model_start(after, waiting) == model_start(machines, waiting) { return true }
  }

  false
}

test "a job that isn't held up is placed exactly when some choice doesn't delay the oldest" (
  pool: [SmallMachine; 5],
  jobs: List<SmallJob>,
) {
  var machines = pool.map(machine => {
    if machine.busy_for is some(n) { busy(80s * n, machine.memory) } else { idle(machine.memory) }
  })

  queue = jobs.map(small => Request {
    ..job(small.machines, 60 * small.minutes, small.memory),
    can_start: not small.is_stopping,
    is_recovering: small.is_stopping or small.is_recovering_from_loss,
  })

  reservation = plan(edit machines, queue, now)

  var oldest: Need? = none, is_strict = false, is_blocked = false
  for position, request in queue {
    before = machines.map(machine => {
      is_older = machine.grant is some(grant) and grant.position < position
      if is_older { copy machine } else { Machine { ..machine, grant: none } }
    })

    was_placed = machines.any(machine => machine.grant?.position == position)
    is_its_turn = request.can_start and not is_blocked
    expect was_placed == (is_its_turn and model_can_place(before, request.need, oldest))

    if was_placed { continue }
    second = model_start(before, request.need) else continue
    if is_strict { is_blocked = true }
    if oldest is none {
      oldest = request.need
      is_strict = request.is_recovering
      expect reservation == Reservation { position, need: request.need, start: now + 1s * second }
    }
  }

  expect (reservation is none) == (oldest is none)
}
