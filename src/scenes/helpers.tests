// What the scenes share. A scene is a test that runs the real main on a simulated network, disk and
// clock.
import time
import server/scenarios {
  checkpoint, close, kill, move_clock, power_loss, send_sigterm, start, wait, write_bytes,
}
import ../main as program

with scenarios

// ## The server

pub fn with_server(scenario: fn()) {
  scenarios.run(
    program.main,
    settings: [
      "--listen",
      "127.0.0.1:8090",
      "RESEARCHER_TOKENS=ann:ann-0123456789abcdef,bo:bo-0123456789abcdef",
      "WORKER_TOKENS=cluster:cluster-0123456789abcdef",
    ],
    scenario,
  )
}

pub type Stop = kill | power_loss | sigterm

// Stops the server, closes these connections, and starts it again after the outage. Meanwhile the
// clock is set forward by `clock_step`.
pub fn restart_after(
  outage: Duration,
  connections: [Str],
  stop: Stop = :kill,
  clock_step: Duration = 0s,
) {
  match stop {
    :kill => kill()
    :power_loss => power_loss()
    :sigterm => send_sigterm()
  }

  for connection in connections { close(connection) }
  wait(outage)
  move_clock(clock_step)
  start(["--listen", "127.0.0.1:8090"])
}

// ## Connections

// Sends a line on the named connection, which stays open, and returns the lines that arrive.
pub fn send(connection: Str, line: Str) -> Text {
  write_bytes(connection, "{line}\n", 1s).bytes().utf8_lossy().trim_end()
}

// Returns the lines that the connection has been sent since it was last read.
pub fn receive(connection: Str) -> Text {
  write_bytes(connection, "", 100ms).bytes().utf8_lossy().trim_end()
}

// The reply to a greeting on a new connection, which the server has to close.
pub fn refusal_of(greeting: Str) -> Text {
  reply = write_bytes("refused", "{greeting}\n", 1s)
  expect reply.is_closed()
  close("refused")
  reply.bytes().utf8_lossy().trim_end()
}

// ## Signing in

pub fn sign_in(connection: Str, researcher: Str = "ann") {
  expect send(connection, "RESEARCHER {researcher}-0123456789abcdef") == "OK"
}

pub fn greet_as(worker: Str, memory: Int = 1024) -> Text {
  "WORKER cluster-0123456789abcdef {worker} {memory}"
}

pub fn greet_with_grace(worker: Str, grace: Int = 20) -> Text {
  "{greet_as(worker, 65_536)} {grace}"
}

pub fn resume_as(worker: Str, attempt: Str = "1 1") -> Text {
  "RESUME cluster-0123456789abcdef {worker} {attempt}"
}

// Each worker's connection has the worker's name.
pub fn join(workers: [Str]) {
  for worker in workers { expect send(worker, greet_as(worker)) == "OK" }
}

// Like `join`, but each has 65536 MiB. A grace of 0 is left out of the greeting.
pub fn join_large(workers: [Str], grace: Int = 0) {
  for worker in workers {
    greeting = if grace == 0 { greet_as(worker, 65_536) } else { greet_with_grace(worker, grace) }
    expect send(worker, greeting) == "OK"
  }
}

// ## What Ann can see

// Returns one field of a job's status, as seen on the connection "ann", or "" if it's left out.
pub fn field(id: Int, key: Str) -> Text {
  for word in send("ann", "STATUS {id}").words() {
    if word.strip_prefix("{key}=") is some(value) { return value }
  }

  ""
}

// The job's state, why it was last recalled, and by whom.
pub fn standing(id: Int) -> Text {
  "{field(id, "state")} {field(id, "recalled")} {field(id, "by")}"
}

// The worker's line in WORKERS, or "" if it has been forgotten.
pub fn listing_of(worker: Str) -> Text {
  listing = send("ann", "WORKERS")
  listing.lines().first_where(line => line.starts_with("worker={worker} ")) else ""
}

// How many whole seconds after `loss` the worker's rest ends, as WORKERS shows it.
pub fn rest_of(worker: Str, loss: scenarios.Checkpoint) -> Int? {
  line = listing_of(worker)
  until = try line.cut_text("rests_until=").1
  (moment(until).ms() - loss.at) / 1_000
}

pub fn moment(text: Str) -> Moment { time.parse(text) else panic("it isn't a time") }

// ## Letting time pass

// Lets time pass, during which these workers stay in touch and are told nothing.
pub fn keep_alive(workers: [Str], seconds: Int) {
  for _ in 0..seconds by 10 {
    wait(10s)
    for worker in workers { expect send(worker, "PING") == "OK" }
  }
}

// Waits until that many real seconds after `since`, however the clock has been set.
pub fn wait_until(since: scenarios.Checkpoint, seconds: Int) {
  wait(max(time_until(since, seconds), 0s))
}

// Like `wait_until`, but these workers stay in touch until the last 5 seconds, and are told
// nothing.
pub fn keep_alive_until(workers: [Str], since: scenarios.Checkpoint, seconds: Int) {
  while time_until(since, seconds) > 5s {
    wait(4s)
    for worker in workers { expect send(worker, "PING") == "OK" }
  }

  wait_until(since, seconds)
}

fn time_until(since: scenarios.Checkpoint, seconds: Int) -> Duration {
  Duration.from_ms(since.since + 1_000 * seconds - checkpoint().since)
}

// ## Steps that many scenes take

// Has these workers accept the offer that each is holding. `attempt` is a job's id and its number.
pub fn accept_all(workers: [Str], attempt: Str) {
  for worker in workers { expect receive(worker).starts_with("OFFER {attempt} ") }
  replies = workers.map(worker => send(worker, "ACCEPT {attempt}"))
  for rank, worker in workers {
    lines = "{replies[rank]}\n{receive(worker)}".words().list().join(" ")
    expect lines == "OK START {attempt} {rank} {workers[0]}"
  }
}

// Closes a worker's connection and signs it in again. Returns when that was, to within a second.
pub fn crash(worker: Str, attempt: Str) -> scenarios.Checkpoint {
  loss = checkpoint()
  close(worker)
  expect send(worker, greet_as(worker, 65_536)) == "OK\nRECALL {attempt} disappeared"
  loss
}

pub fn submit_big_and_week() {
  expect send("ann", "SUBMIT big 4 32768 3600 invert") == "OK 2"
  expect send("ann", "SUBMIT week 1 32768 604800 stack") == "OK 3"
}

// These idle workers are offered job 1 again at about that many seconds after `since`.
pub fn expect_second_attempt(
  workers: [Str],
  idle: [Str],
  since: scenarios.Checkpoint,
  seconds: Int,
) {
  keep_alive_until(idle, since, seconds - 2)
  for worker in idle { expect receive(worker) == "" }
  wait_until(since, seconds + 3)
  for worker in workers { expect receive(worker) == "OFFER 1 2 2 32768 86400 migrate" }
}

// ## Where scenes begin

// Job 1, which has 60 seconds, has just been offered to a and b, which have no grace.
pub fn with_offer(scenario: fn()) {
  with_server(() => {
    sign_in("ann")
    join(["a", "b"])
    expect send("ann", "SUBMIT north 2 1 60 x") == "OK 1"
    scenario()
  })
}

// Attempt 1 of job 1 has just started on a and b, and Ann has signed in. Every worker has 65536 MiB
// and that grace, unless a is given its own.
pub fn with_running_job(
  idle: [Str],
  grace: Int,
  scenario: fn(),
  grace_of_a: Int? = none,
  job: Str = "north-sea 2 32768 86400 migrate",
) {
  with_server(() => {
    sign_in("ann")
    join_large(["a"], grace_of_a else grace)
    join_large(["b"], grace)
    join_large(idle, grace)
    expect send("ann", "SUBMIT {job}") == "OK 1"
    accept_all(["a", "b"], "1 1")
    scenario()
  })
}
