// Changing a job's time limit.
import tasks
import server/scenarios { checkpoint, close, wait }
import ./helpers {
  accept_all, field, greet_as, greet_with_grace, moment, receive, restart_after, resume_as, send,
  sign_in, Stop, wait_until, with_running_job, with_server,
}

with scenarios

// The request gets that error, and changes nothing that a researcher can see.
fn expect_error(line: Str, word: Str = "refused", connection: Str = "ann") {
  before = [send("ann", "QUEUE"), send("ann", "WORKERS")]
  expect send(connection, line) == "ERR {word}"
  expect [send("ann", "QUEUE"), send("ann", "WORKERS")] == before
}

// Job 2 waits for all three machines, and job 3 has just started on c to fill its gap.
fn with_filler(scenario: fn()) {
  with_running_job(idle: ["c"], grace: 20, () => {
    expect send("ann", "SUBMIT big 3 32768 3600 invert") == "OK 2"
    expect send("ann", "SUBMIT filler 1 32768 600 stack") == "OK 3"
    accept_all(["c"], "3 1")
    scenario()
  })
}

// The longest limit with which job 3 would have stopped by job 2's reserved start.
fn longest_filler() -> Int {
  600 + (moment(field(2, "reserved")) - 30s - moment(field(3, "deadline"))).ms() / 1_000
}

// Job 2 started on c a second after job 1, for twice as long, and job 3 waits.
fn with_gulf(waiting: Str, scenario: fn()) {
  with_running_job(idle: ["c"], grace: 20, () => {
    wait(1s)
    expect send("ann", "SUBMIT gulf 1 32768 172800 migrate") == "OK 2"
    accept_all(["c"], "2 1")
    expect send("ann", "SUBMIT {waiting}") == "OK 3"
    scenario()
  })
}

// ## The job's own limit

test "a waiting job fills the gap once its limit is short enough, and can't change it on offer" {
  with_running_job(idle: ["c"], grace: 20, () => {
    expect send("ann", "SUBMIT big 3 32768 3600 invert") == "OK 2"
    expect send("ann", "SUBMIT week 1 32768 604800 stack") == "OK 3"
    expect receive("c") == ""
    expect send("ann", "LIMIT 3 600") == "OK"
    expect receive("c") == "OFFER 3 1 1 32768 600 stack"
    expect_error("LIMIT 3 300")
  })
}

test "a job is known by the line that submitted it, however often its limit changes" {
  with_server(() => {
    sign_in("ann")
    expect send("ann", "SUBMIT north 2 1 60 x") == "OK 1"
    for seconds in [120, 30, 60, 90] {
      expect send("ann", "LIMIT 1 {seconds}") == "OK"
      expect send("ann", "SUBMIT north 2 1 60 x") == "OK 1" and field(1, "seconds") == "{seconds}"
      for other in [120, 30, 90] { expect_error("SUBMIT north 2 1 {other} x", "name_taken") }
    }
  })
}

test "a running job is timed out by a shorter limit, unless that has already passed" {
  with_running_job(idle: ["c"], grace: 20, () => {
    began = checkpoint()
    wait(2s)
    expect_error("LIMIT 1 1")
    expect send("ann", "LIMIT 1 5") == "OK"
    wait_until(began, 7)
    for worker in ["a", "b"] { expect receive(worker) == "RECALL 1 1 timed_out" }
    expect_error("LIMIT 1 86400")

    for worker in ["a", "b"] { expect send(worker, "STOPPED 1 1") == "OK" }
    expect field(1, "state") == "timed_out"
    expect_error("LIMIT 1 86400", "ended")
  })
}

test "a shorter limit has moved the reservation forward by the time that it's acknowledged" {
  with_running_job(idle: ["c"], grace: 20, () => {
    expect send("ann", "SUBMIT big 3 32768 3600 invert") == "OK 2"
    earlier = moment(field(2, "reserved")) - 82_800s
    big = "job=2 name=big owner=ann machines=3 memory=32768"
    waiting = "attempt=0 state=waiting reserved={earlier}"
    expect send("ann", "LIMIT 1 3600\nSTATUS 2") == "OK\nOK {big} seconds=3600 {waiting}"
    expect send("ann", "LIMIT 2 7200") == "OK"
    expect send("ann", "QUEUE").ends_with("\n{big} seconds=7200 {waiting}")
  })
}

test "a running job with a longer limit outlasts its old one, and its members are told nothing" {
  with_running_job(idle: ["c"], grace: 20, job: "north-sea 2 32768 5 migrate", () => {
    began = checkpoint()
    deadline = moment(field(1, "deadline"))
    wait(2s)
    for _ in 0..2 {
      expect send("ann", "LIMIT 1 20") == "OK"
      expect field(1, "seconds") == "20" and moment(field(1, "deadline")) == deadline + 15s
    }

    wait_until(began, 10)
    for worker in ["a", "b"] { expect send(worker, "DONE 1 1") == "OK" }
    expect send("ann", "STATUS 1").contains(" attempt=1 state=completed ")
  })
}

test "only its owner can change a job's limit, and only within the range" {
  with_running_job(idle: ["c"], grace: 20, () => {
    sign_in("bo", "bo")
    expect_error("LIMIT 1 60", "not_yours", "bo")
    expect_error("LIMIT 9 60", "missing")
    for line in ["LIMIT 1 0", "LIMIT 1 31622401", "LIMIT 1"] { expect_error(line, "bad") }
    expect send("c", "LIMIT 1 60") == "ERR unknown"
    expect field(1, "seconds") == "86400"
    expect send("ann", "LIMIT 1 31622400") == "OK"
  })
}

test "a new limit survives a restart, and the line that submitted the job doesn't undo it" {
  with_running_job(idle: ["c"], grace: 20, () => {
    expect send("ann", "LIMIT 1 172800") == "OK"
    deadline = field(1, "deadline")
    restart_after(0s, ["ann", "a", "b", "c"], each(Stop.all))
    for rank, worker in ["a", "b"] {
      expect send(worker, resume_as(worker)) == "OK\nSTART 1 1 {rank} a"
    }

    sign_in("ann")
    expect send("ann", "STATUS 1")
      .contains(" seconds=172800 attempt=1 state=running deadline={deadline} ")
    expect send("ann", "SUBMIT north-sea 2 32768 86400 migrate") == "OK 1"
    expect field(1, "seconds") == "172800"
    expect_error("SUBMIT north-sea 2 32768 172800 migrate", "name_taken")
  })
}

test "a job keeps its new limit when it's queued again" {
  with_running_job(idle: ["c"], grace: 20, () => {
    close("b")
    wait(1s)
    expect field(1, "absent") == "b"
    expect send("ann", "LIMIT 1 172800") == "OK"
    expect send("b", greet_with_grace("b")) == "OK\nRECALL 1 1 disappeared"
    expect send("a", "STOPPED 1 1") == "RECALL 1 1 disappeared\nOK"
    expect send("b", "STOPPED 1 1") == "OK"
    for worker in ["a", "c"] { expect receive(worker) == "OFFER 1 2 2 32768 172800 migrate" }
  })
}

test "whatever fails, an acknowledged limit is kept, and a retry doesn't move the deadline twice" {
  with_running_job(idle: ["c", "d"], grace: 20, grace_of_a: 900, () => {
    expect send("b", "DONE 1 1") == "OK"
    deadline = moment(field(1, "deadline"))
    reply = simulate(() => send("ann", "LIMIT 1 172800"))

    close("ann")
    sign_in("ann")
    if reply == "OK" { expect field(1, "seconds") == "172800" }
    expect send("ann", "LIMIT 1 172800") == "OK" and moment(field(1, "deadline")) == deadline + 24h
  })
}

// ## Other jobs' starts

test "a filler may take the whole gap, and no more" {
  with_filler(() => {
    reserved = field(2, "reserved")
    longest = longest_filler()
    expect_error("LIMIT 3 {longest + 1}")
    expect send("ann", "LIMIT 3 {longest}") == "OK" and field(2, "reserved") == reserved

    // Now the reserved start waits for the filler alone.
    for worker in ["a", "b"] { expect send(worker, "DONE 1 1") == "OK" }
    expect send("ann", "LIMIT 3 600") == "OK"
    expect_error("LIMIT 3 601")
    expect send("ann", "LIMIT 3 600\nCANCEL 2\nLIMIT 3 604800") == "OK\nOK\nOK"
  })
}

test "a filler may outlast the gap if a sound machine can stand in for its own" {
  with_filler(() => {
    reserved = field(2, "reserved")
    expect send("small", greet_as("small")) == "OK"
    expect send("d", greet_with_grace("d")) == "OK"
    close("d")
    wait(1s)
    expect_error("LIMIT 3 604800")

    expect send("d", greet_with_grace("d")) == "OK"
    expect send("ann", "LIMIT 3 604800") == "OK" and field(2, "reserved") == reserved
  })
}

test "of two fillers that ask at once for the one spare machine, just one gets it" {
  with_filler(() => {
    expect send("d", greet_with_grace("d")) == "OK"
    sign_in("bo", "bo")
    expect send("bo", "SUBMIT other 1 32768 600 stack") == "OK 4"
    accept_all(["d"], "4 1")
    expect send("ann", "LIMIT 1 3600") == "OK"
    reserved = field(2, "reserved")

    lines: List<(Str, Str)> = [("ann", "LIMIT 3 604800"), ("bo", "LIMIT 4 604800")]
    replies = simulate(only: [], () => tasks.map(lines, ((owner, line)) => send(owner, line)))
    expect replies.sorted() == ["ERR refused", "OK"] and field(2, "reserved") == reserved
  })
}

test "a filler can't push back the next job's start while an older job is failing, or as it ends" {
  with_filler(() => {
    expect send("a", "FAILED 1 1") == "OK"
    expect field(1, "reserved") != "" and field(2, "reserved") == ""
    expect_error("LIMIT 3 604800")

    lines: List<(Str, Str)> = [("ann", "LIMIT 3 604800"), ("b", "STOPPED 1 1")]
    replies = simulate(only: [], () => tasks.map(lines, ((sender, line)) => send(sender, line)))
    expect replies[0] == "ERR refused"
    expect moment(field(2, "reserved")) == moment(field(3, "deadline")) + 30s
  })
}

test "a filler needn't leave room for a job that has no reservation" {
  with_running_job(idle: ["c"], grace: 20, () => {
    for line in [
      "huge 9 32768 3600", "pair 2 32768 3600", "big 3 32768 3600", "filler 1 32768 600",
    ] {
      expect send("ann", "SUBMIT {line} x").starts_with("OK ")
    }

    accept_all(["c"], "5 1")
    reserved = moment(field(3, "reserved"))
    expect send("ann", "LIMIT 5 604800") == "OK" and moment(field(3, "reserved")) == reserved
  })
}

test "an older job's longer limit can't push back a younger job's reserved start" {
  with_running_job(idle: ["c"], grace: 20, () => {
    sign_in("bo", "bo")
    expect send("bo", "SUBMIT big 3 32768 3600 invert") == "OK 2"
    expect send("bo", "SUBMIT week 1 32768 604800 stack") == "OK 3"
    for seconds in [31_622_400, 700_000, 86_401] { expect_error("LIMIT 1 {seconds}") }
    expect receive("c") == ""

    expect send("ann", "LIMIT 1 3600") == "OK"
    expect_error("LIMIT 1 86400")
    for id in [3, 2] { expect send("bo", "CANCEL {id}") == "OK" }
    expect send("ann", "LIMIT 1 86400") == "OK"
  })
}

test "an older job may run on until a younger job's reserved start" {
  with_gulf("big 3 32768 3600 invert", () => {
    reserved = field(3, "reserved")
    expect send("ann", "LIMIT 1 172800") == "OK"
    expect_error("LIMIT 1 180000")
    expect field(3, "reserved") == reserved
  })
}

test "an older job may run past a younger job's reserved start on a machine that it can spare" {
  with_gulf("pair 2 32768 3600 invert", () => {
    reserved = field(3, "reserved")
    expect_error("LIMIT 1 172800")
    expect send("ann", "LIMIT 2 31622400") == "OK" and field(3, "reserved") == reserved
  })
}

test "while the order is strict, a longer limit can't push back a younger job's earliest start" {
  with_gulf("big 3 32768 3600 invert", () => {
    reserved = field(3, "reserved")
    expect send("a", "FAILED 1 1") == "OK"
    expect_error("LIMIT 2 604800")
    expect send("b", "STOPPED 1 1") == "RECALL 1 1 failed\nOK"
    expect field(3, "reserved") == reserved
  })
}
