// These tests run the real main on a simulated network, disk and clock.
import tasks
import time
import server/scenarios { checkpoint, close, send_sigterm, set_disk_fault, wait, write_bytes }
import ./scenes/helpers {
  accept_all, field, greet_as, greet_with_grace, join, keep_alive, keep_alive_until, moment,
  receive, restart_after, resume_as, send, sign_in, Stop, wait_until, with_offer, with_running_job,
  with_server,
}

with scenarios

// ## Researchers

test "a wrong token, or a line that's too long or isn't a command, closes the connection" {
  with_server(() => {
    for (lines, expected) in [
      ("RESEARCHER guess\n", "ERR denied\n"),
      ("RESEARCHER cluster-0123456789abcdef\n", "ERR denied\n"),
      ("WORKER ann-0123456789abcdef a 1\n", "ERR denied\n"),
      ("{greet_as("a")}\n", "OK\nERR unknown\n"),
      ("RESEARCHER {"x".repeat(2_048)}\n", "ERR bad\n"),
      ("", "ERR unknown\n"),
      ("RESEARCHER ann-0123456789abcdef\nHELLO\n", "OK\nERR unknown\n"),
    ] {
      reply = write_bytes("stranger {lines.trim()}", "{lines}SUBMIT a 1 1 1 x\n", 1s)
      expect reply.bytes().utf8_lossy() == expected and reply.is_closed()
    }

    sign_in("ann")
    expect send("ann", "SUBMIT b 1 1 1 x") == "OK 1"
  })
}

test "a task that isn't UTF-8 is refused, and the connection stays open" {
  with_server(() => {
    sign_in("ann")
    latin_1: [u8] = [0xe5]
    reply = write_bytes("ann", concat(["SUBMIT a 1 1 1 migrate /data/", latin_1, "sgard\n"]), 1s)
    expect reply.bytes().utf8_lossy() == "ERR bad\n"
    expect send("ann", "SUBMIT a 1 1 1 migrate /data/åsgard") == "OK 1"
  })
}

test "a job survives a power failure, and sending it again doesn't queue it twice" {
  with_server(() => {
    sign_in("before")
    expect send("before", "SUBMIT north 4 1024 60 migrate north") == "OK 1"

    restart_after(0s, [], :power_loss)
    sign_in("ann")
    expect send("ann", "SUBMIT north 5 1024 60 migrate north") == "ERR name_taken"
    expect send("ann", "SUBMIT south 4 1024 60 migrate south") == "OK 2"
    expect send("ann", "SUBMIT north 4 1024 60 migrate north") == "OK 1"

    sign_in("bo", "bo")
    expect send("bo", "SUBMIT north 4 1024 60 migrate north") == "OK 3"
  })
}

test "the same job sent on several connections at once is queued once" {
  with_server(() => {
    for i in 0..3 { sign_in("ann-{i}") }
    replies = simulate(only: [], () => tasks.map_index(3, i => send("ann-{i}", "SUBMIT a 1 1 1 x")))
    expect replies == ["OK 1", "OK 1", "OK 1"]
  })
}

test "only its owner can cancel a job, which then leaves the queue" {
  with_server(() => {
    sign_in("ann")
    sign_in("bo", "bo")
    expect send("ann", "SUBMIT north 4 1024 60 x") == "OK 1"
    expect send("bo", "SUBMIT south 1 512 5 x") == "OK 2"
    north = "job=1 name=north owner=ann machines=4 memory=1024 seconds=60 attempt=0"
    south = "job=2 name=south owner=bo machines=1 memory=512 seconds=5 attempt=0"
    expect send("bo", "QUEUE") == "OK 2\n{north} state=waiting\n{south} state=waiting"

    expect send("bo", "CANCEL 1") == "ERR not_yours"
    expect send("ann", "CANCEL 3") == "ERR missing"
    expect send("ann", "CANCEL 1") == "OK"
    expect send("ann", "CANCEL 1") == "ERR ended"
    expect send("ann", "STATUS 1").starts_with("OK {north} state=canceled ended=")
    expect send("ann", "QUEUE") == "OK 1\n{south} state=waiting"
    expect send("ann", "QUEUE 2") == "OK 0"
  })
}

test "a shutdown doesn't wait for an idle client" {
  with_server(() => {
    sign_in("ann")
    since = checkpoint()
    send_sigterm()
    expect since.exit_codes() == [0]
    expect checkpoint().at - since.at < 1000
  })
}

// ## Workers

test "a worker that hangs up or falls silent is away, and is later forgotten" {
  with_server(() => {
    sign_in("ann")
    join(["a", "b", "c"])
    close("b")
    keep_alive(["a"], 40)
    expect send("ann", "WORKERS").lines() == [
      "OK 3",
      "worker=a memory=1024 link=connected state=idle",
      "worker=b memory=1024 link=away state=idle",
      "worker=c memory=1024 link=away state=idle",
    ]

    expect send("b", greet_as("b", 64)) == "OK"
    keep_alive(["a", "b"], 300)
    expect send("ann", "WORKERS").lines() == [
      "OK 2",
      "worker=a memory=1024 link=connected state=idle",
      "worker=b memory=64 link=connected state=idle",
    ]
  })
}

test "of several agents that call in at once with one name, just one gets it" {
  with_server(() => {
    replies = simulate(only: [], () => tasks.map_index(3, i => send("agent-{i}", greet_as("a"))))
    expect replies.sorted() == ["ERR name_taken", "ERR name_taken", "OK"]
    expect send("latecomer", greet_as("a")) == "ERR name_taken"
  })
}

// ## Gangs

test "a job starts once all have accepted, and completes once all have confirmed" {
  with_server(() => {
    sign_in("ann")
    join(["a"])
    expect send("ann", "SUBMIT north 2 512 60 rtm  --line 7") == "OK 1"
    expect receive("a") == ""
    expect send("small", greet_as("small", 511)) == "OK"
    expect send("b", greet_as("b")) == "OK\nOFFER 1 1 2 512 60 rtm  --line 7"
    expect receive("a") == "OFFER 1 1 2 512 60 rtm  --line 7"

    expect send("a", "ACCEPT 1 1") == "OK"
    for (worker, line) in [
      ("a", "ACCEPT 1 1"),
      ("small", "ACCEPT 1 1"),
      ("b", "ACCEPT 1 2"),
      ("b", "DONE 1 1"),
    ] {
      expect send(worker, line) == "ERR stale"
    }

    expect send("b", "ACCEPT 1") == "ERR bad"
    expect field(1, "state") == "offered"
      and field(1, "members") == "a,b"
      and field(1, "awaited") == "b"
    expect send("b", "ACCEPT 1 1") == "OK\nSTART 1 1 1 a"
    expect receive("a") == "START 1 1 0 a"

    expect send("a", "DONE 1 1") == "OK"
    expect send("a", "DONE 1 1") == "ERR stale"
    expect field(1, "state") == "running"
    expect send("b", "DONE 1 1") == "OK"
    expect field(1, "state") == "completed"
  })
}

test "members that answer at the same time start once and complete once" {
  with_server(() => {
    workers: List<Str> = ["a", "b", "c"]
    sign_in("ann")
    join(workers)
    expect send("ann", "SUBMIT north 3 1 60 x") == "OK 1"
    for worker in workers { expect receive(worker) == "OFFER 1 1 3 1 60 x" }

    simulate(only: [], () => {
      replies = tasks.map(workers, worker => "{send(worker, "ACCEPT 1 1")}\n{receive(worker)}")
      for rank, reply in replies { expect reply.trim_end() == "OK\nSTART 1 1 {rank} a" }
      expect tasks.map(workers, worker => send(worker, "DONE 1 1")) == ["OK", "OK", "OK"]
    })

    expect field(1, "state") == "completed"
  })
}

// ## Changing a time limit

// The request gets that error, and changes nothing that a researcher can see.
fn expect_error(line: Str, word: Str = "refused", connection: Str = "ann") {
  before = [send("ann", "QUEUE"), send("ann", "WORKERS")]
  expect send(connection, line) == "ERR {word}"
  expect [send("ann", "QUEUE"), send("ann", "WORKERS")] == before
}

test "a waiting job fills the gap once its limit is short enough, and can't change it on offer" {
  with_running_job(idle: ["c"], grace: 20, () => {
    expect send("ann", "SUBMIT big 3 32768 3600 invert") == "OK 2"
    expect send("ann", "SUBMIT week 1 32768 604800 stack") == "OK 3"
    expect receive("c") == ""
    expect send("ann", "LIMIT 3 600") == "OK"
    expect receive("c") == "OFFER 3 1 1 32768 600 stack"
    expect_error("LIMIT 3 300")
  })
}

test "a job is known by the line that submitted it, however often its limit changes" {
  with_server(() => {
    sign_in("ann")
    expect send("ann", "SUBMIT north 2 1 60 x") == "OK 1"
    for seconds in [120, 30, 60, 90] {
      expect send("ann", "LIMIT 1 {seconds}") == "OK"
      expect send("ann", "SUBMIT north 2 1 60 x") == "OK 1" and field(1, "seconds") == "{seconds}"
      for other in [120, 30, 90] { expect_error("SUBMIT north 2 1 {other} x", "name_taken") }
    }
  })
}

test "a running job is timed out by a shorter limit, unless that has already passed" {
  with_running_job(idle: ["c"], grace: 20, () => {
    began = checkpoint()
    wait(2s)
    expect_error("LIMIT 1 1")
    expect send("ann", "LIMIT 1 5") == "OK"
    wait_until(began, 7)
    for worker in ["a", "b"] { expect receive(worker) == "RECALL 1 1 timed_out" }
    expect_error("LIMIT 1 86400")

    for worker in ["a", "b"] { expect send(worker, "STOPPED 1 1") == "OK" }
    expect field(1, "state") == "timed_out"
    expect_error("LIMIT 1 86400", "ended")
  })
}

test "a shorter limit has moved the reservation forward by the time that it's acknowledged" {
  with_running_job(idle: ["c"], grace: 20, () => {
    expect send("ann", "SUBMIT big 3 32768 3600 invert") == "OK 2"
    earlier = moment(field(2, "reserved")) - 82_800s
    big = "job=2 name=big owner=ann machines=3 memory=32768"
    waiting = "attempt=0 state=waiting reserved={earlier}"
    expect send("ann", "LIMIT 1 3600\nSTATUS 2") == "OK\nOK {big} seconds=3600 {waiting}"
    expect send("ann", "LIMIT 2 7200") == "OK"
    expect send("ann", "QUEUE").ends_with("\n{big} seconds=7200 {waiting}")
  })
}

test "a running job with a longer limit outlasts its old one, and its members are told nothing" {
  with_running_job(idle: ["c"], grace: 20, job: "north-sea 2 32768 5 migrate", () => {
    began = checkpoint()
    deadline = moment(field(1, "deadline"))
    wait(2s)
    for _ in 0..2 {
      expect send("ann", "LIMIT 1 20") == "OK"
      expect field(1, "seconds") == "20" and moment(field(1, "deadline")) == deadline + 15s
    }

    wait_until(began, 10)
    for worker in ["a", "b"] { expect send(worker, "DONE 1 1") == "OK" }
    expect send("ann", "STATUS 1").contains(" attempt=1 state=completed ")
  })
}

test "only its owner can change a job's limit, and only within the range" {
  with_running_job(idle: ["c"], grace: 20, () => {
    sign_in("bo", "bo")
    expect_error("LIMIT 1 60", "not_yours", "bo")
    expect_error("LIMIT 9 60", "missing")
    for line in ["LIMIT 1 0", "LIMIT 1 31622401", "LIMIT 1"] { expect_error(line, "bad") }
    expect send("c", "LIMIT 1 60") == "ERR unknown"
    expect field(1, "seconds") == "86400"
    expect send("ann", "LIMIT 1 31622400") == "OK"
  })
}

test "a new limit survives a restart, and the line that submitted the job doesn't undo it" {
  with_running_job(idle: ["c"], grace: 20, () => {
    expect send("ann", "LIMIT 1 172800") == "OK"
    deadline = field(1, "deadline")
    restart_after(0s, ["ann", "a", "b", "c"], each(Stop.all))
    for rank, worker in ["a", "b"] {
      expect send(worker, resume_as(worker)) == "OK\nSTART 1 1 {rank} a"
    }

    sign_in("ann")
    expect send("ann", "STATUS 1")
      .contains(" seconds=172800 attempt=1 state=running deadline={deadline} ")
    expect send("ann", "SUBMIT north-sea 2 32768 86400 migrate") == "OK 1"
    expect field(1, "seconds") == "172800"
    expect_error("SUBMIT north-sea 2 32768 172800 migrate", "name_taken")
  })
}

test "a job keeps its new limit when it's queued again" {
  with_running_job(idle: ["c"], grace: 20, () => {
    close("b")
    wait(1s)
    expect field(1, "absent") == "b"
    expect send("ann", "LIMIT 1 172800") == "OK"
    expect send("b", greet_with_grace("b")) == "OK\nRECALL 1 1 disappeared"
    expect send("a", "STOPPED 1 1") == "RECALL 1 1 disappeared\nOK"
    expect send("b", "STOPPED 1 1") == "OK"
    for worker in ["a", "c"] { expect receive(worker) == "OFFER 1 2 2 32768 172800 migrate" }
  })
}

// Job 2 waits for all three machines, and job 3 has just started on c to fill its gap.
fn with_filler(scenario: fn()) {
  with_running_job(idle: ["c"], grace: 20, () => {
    expect send("ann", "SUBMIT big 3 32768 3600 invert") == "OK 2"
    expect send("ann", "SUBMIT filler 1 32768 600 stack") == "OK 3"
    accept_all(["c"], "3 1")
    scenario()
  })
}

// The longest limit with which job 3 would have stopped by job 2's reserved start.
fn longest_filler() -> Int {
  600 + (moment(field(2, "reserved")) - 30s - moment(field(3, "deadline"))).ms() / 1_000
}

test "a filler may take the whole gap, and no more" {
  with_filler(() => {
    reserved = field(2, "reserved")
    longest = longest_filler()
    expect_error("LIMIT 3 {longest + 1}")
    expect send("ann", "LIMIT 3 {longest}") == "OK" and field(2, "reserved") == reserved

    // Now the reserved start waits for the filler alone.
    for worker in ["a", "b"] { expect send(worker, "DONE 1 1") == "OK" }
    expect send("ann", "LIMIT 3 600") == "OK"
    expect_error("LIMIT 3 601")
    expect send("ann", "LIMIT 3 600\nCANCEL 2\nLIMIT 3 604800") == "OK\nOK\nOK"
  })
}

test "a filler may outlast the gap if a sound machine can stand in for its own" {
  with_filler(() => {
    reserved = field(2, "reserved")
    expect send("small", greet_as("small")) == "OK"
    expect send("d", greet_with_grace("d")) == "OK"
    close("d")
    wait(1s)
    expect_error("LIMIT 3 604800")

    expect send("d", greet_with_grace("d")) == "OK"
    expect send("ann", "LIMIT 3 604800") == "OK" and field(2, "reserved") == reserved
  })
}

test "of two fillers that ask at once for the one spare machine, just one gets it" {
  with_filler(() => {
    expect send("d", greet_with_grace("d")) == "OK"
    sign_in("bo", "bo")
    expect send("bo", "SUBMIT other 1 32768 600 stack") == "OK 4"
    accept_all(["d"], "4 1")
    expect send("ann", "LIMIT 1 3600") == "OK"
    reserved = field(2, "reserved")

    lines: List<(Str, Str)> = [("ann", "LIMIT 3 604800"), ("bo", "LIMIT 4 604800")]
    replies = simulate(only: [], () => tasks.map(lines, ((owner, line)) => send(owner, line)))
    expect replies.sorted() == ["ERR refused", "OK"] and field(2, "reserved") == reserved
  })
}

test "a filler can't push back the next job's start while an older job is failing, or as it ends" {
  with_filler(() => {
    expect send("a", "FAILED 1 1") == "OK"
    expect field(1, "reserved") != "" and field(2, "reserved") == ""
    expect_error("LIMIT 3 604800")

    lines: List<(Str, Str)> = [("ann", "LIMIT 3 604800"), ("b", "STOPPED 1 1")]
    replies = simulate(only: [], () => tasks.map(lines, ((sender, line)) => send(sender, line)))
    expect replies[0] == "ERR refused"
    expect moment(field(2, "reserved")) == moment(field(3, "deadline")) + 30s
  })
}

test "a filler needn't leave room for a job that has no reservation" {
  with_running_job(idle: ["c"], grace: 20, () => {
    for line in [
      "huge 9 32768 3600", "pair 2 32768 3600", "big 3 32768 3600", "filler 1 32768 600",
    ] {
      expect send("ann", "SUBMIT {line} x").starts_with("OK ")
    }

    accept_all(["c"], "5 1")
    reserved = moment(field(3, "reserved"))
    expect send("ann", "LIMIT 5 604800") == "OK" and moment(field(3, "reserved")) == reserved
  })
}

test "an older job's longer limit can't push back a younger job's reserved start" {
  with_running_job(idle: ["c"], grace: 20, () => {
    sign_in("bo", "bo")
    expect send("bo", "SUBMIT big 3 32768 3600 invert") == "OK 2"
    expect send("bo", "SUBMIT week 1 32768 604800 stack") == "OK 3"
    for seconds in [31_622_400, 700_000, 86_401] { expect_error("LIMIT 1 {seconds}") }
    expect receive("c") == ""

    expect send("ann", "LIMIT 1 3600") == "OK"
    expect_error("LIMIT 1 86400")
    for id in [3, 2] { expect send("bo", "CANCEL {id}") == "OK" }
    expect send("ann", "LIMIT 1 86400") == "OK"
  })
}

// Job 2 started on c a second after job 1, for twice as long, and job 3 waits.
fn with_gulf(waiting: Str, scenario: fn()) {
  with_running_job(idle: ["c"], grace: 20, () => {
    wait(1s)
    expect send("ann", "SUBMIT gulf 1 32768 172800 migrate") == "OK 2"
    accept_all(["c"], "2 1")
    expect send("ann", "SUBMIT {waiting}") == "OK 3"
    scenario()
  })
}

test "an older job may run on until a younger job's reserved start" {
  with_gulf("big 3 32768 3600 invert", () => {
    reserved = field(3, "reserved")
    expect send("ann", "LIMIT 1 172800") == "OK"
    expect_error("LIMIT 1 180000")
    expect field(3, "reserved") == reserved
  })
}

test "an older job may run past a younger job's reserved start on a machine that it can spare" {
  with_gulf("pair 2 32768 3600 invert", () => {
    reserved = field(3, "reserved")
    expect_error("LIMIT 1 172800")
    expect send("ann", "LIMIT 2 31622400") == "OK" and field(3, "reserved") == reserved
  })
}

test "while the order is strict, a longer limit can't push back a younger job's earliest start" {
  with_gulf("big 3 32768 3600 invert", () => {
    reserved = field(3, "reserved")
    expect send("a", "FAILED 1 1") == "OK"
    expect_error("LIMIT 2 604800")
    expect send("b", "STOPPED 1 1") == "RECALL 1 1 failed\nOK"
    expect field(3, "reserved") == reserved
  })
}

test "whatever fails, an acknowledged limit is kept, and a retry doesn't move the deadline twice" {
  with_running_job(idle: ["c", "d"], grace: 20, grace_of_a: 900, () => {
    expect send("b", "DONE 1 1") == "OK"
    deadline = moment(field(1, "deadline"))
    reply = simulate(() => send("ann", "LIMIT 1 172800"))

    close("ann")
    sign_in("ann")
    if reply == "OK" { expect field(1, "seconds") == "172800" }
    expect send("ann", "LIMIT 1 172800") == "OK" and moment(field(1, "deadline")) == deadline + 24h
  })
}

// ## Privacy

// Two runs of the same scene differ by a few milliseconds. gangs.tests compares the times too.
fn without_times(reply: Str) -> Text {
  lines = reply.lines().map(line => {
    words = line.words().map(word => {
      (key, value) = word.cut('=')
      if value is some(text) and time.parse(text) is not none { key } else { word }
    })

    words.join(" ")
  })

  lines.join("\n")
}

// Everything that Bo is told while he probes Ann's job at each stage of its life. He tries to
// cancel it and change its limit, and submits guesses at its task, under its name and under others.
fn told_to_bo(task: Str) -> List<Text> {
  var told = List<Text>()
  with_server(() => {
    sign_in("ann")
    sign_in("bo", "bo")
    join(["a", "b"])
    for (connection, line) in [
      ("ann", "SUBMIT north 2 1 60 {task}"),
      ("a", "ACCEPT 1 1"),
      ("b", "ACCEPT 1 1"),
      ("a", "FAILED 1 1"),
      ("b", "STOPPED 1 1"),
    ] {
      expect send(connection, line).lines().any(reply => reply is "OK" | "OK 1")
      for probe in [
        "SUBMIT north 2 1 60 strike oil",
        "SUBMIT copy 2 1 60 strike oil",
        "LIMIT 1 30",
        "LIMIT 2 30",
        "CANCEL 1",
        "CANCEL 2",
        "CANCEL 3",
        "STATUS 1",
        "STATUS 9",
        "QUEUE",
        "QUEUE 1",
        "WORKERS",
      ] {
        told.push(without_times(send("bo", probe)))
      }
    }
  })

  told
}

test "what one researcher is told never depends on another's task" {
  told = told_to_bo("strike oil")
  expect told == told_to_bo(each("strike gas", "x".repeat(1_024)))
  for stage in ["offered", "running", "failing", "failed"] {
    expect told.any(reply => reply.starts_with("OK job=1 ") and reply.contains("state={stage}"))
  }
}

// ## Failures of the server

test "after a restart, a running job is queued again and keeps its machines from younger jobs" {
  with_offer(() => {
    accept_all(["a", "b"], "1 1")
    expect send("ann", "SUBMIT long 1 1 600 x") == "OK 2"

    // The server comes back after the job's time limit.
    restart_after(0s, ["ann", "a", "b"], each(Stop.power_loss, Stop.sigterm), clock_step: 1h)

    sign_in("ann")
    expect field(1, "state") == "waiting" and field(1, "recalled") == "disappeared"
    expect send("a", greet_as("a")) == "OK\nRECALL 1 1 disappeared"
    expect send("a", "STOPPED 1 1") == "OK"
    keep_alive(["a"], 60)
    expect send("b", greet_as("b")) == "OK\nOFFER 1 2 2 1 60 x"
    expect receive("a") == "OFFER 1 2 2 1 60 x"
  })
}

test "nobody is told to start while the last acceptance can't be saved" {
  with_offer(() => {
    expect send("a", "ACCEPT 1 1") == "OFFER 1 1 2 1 60 x\nOK"
    set_disk_fault(:full)
    expect send("b", "ACCEPT 1 1") == "OFFER 1 1 2 1 60 x\nERR down"
    expect receive("a") == ""

    // A departure is made good once the disk works again.
    close("b")
    wait(2s)
    set_disk_fault(:ok)
    wait(2s)
    expect receive("a") == "RECALL 1 1 disappeared"
  })
}

test "a gang that's recalled after a long disk outage still has 30 seconds to stop" {
  with_offer(() => {
    accept_all(["a", "b"], "1 1")
    join(["c", "d"])
    keep_alive(["a", "b", "c", "d"], 50)
    set_disk_fault(:full)
    keep_alive(["a", "b", "c", "d"], 40)
    close("b")
    wait(1s)
    set_disk_fault(:ok)
    repair = checkpoint()
    wait(2s)
    expect receive("a") == "RECALL 1 1 disappeared"

    keep_alive_until(["a", "c", "d"], repair, 28)
    expect field(1, "state") == "waiting" and field(1, "attempt") == "1"
    wait_until(repair, 32)
    accept_all(["c", "d"], "1 2")
  })
}

// These run many times, each with a different fault inside `simulate`: a crash, a power loss, a
// full disk or a failed sync, at each write and sync in turn.
test "whatever fails, an acknowledged job is kept, and a retry doesn't queue it twice" {
  with_server(() => {
    sign_in("before")
    reply = simulate(() => send("before", "SUBMIT north 2 1 60 x"))

    sign_in("ann")
    if reply == "OK 1" { expect field(1, "state") == "waiting" }
    expect send("ann", "SUBMIT north 2 1 60 x") == "OK 1"
  })
}

test "whatever fails, a job is complete if its last confirmation was acknowledged, or else queued" {
  with_offer(() => {
    accept_all(["a", "b"], "1 1")
    replies = simulate(() => tasks.map(["a", "b"], worker => send(worker, "DONE 1 1")))

    for connection in ["ann", "a", "b"] { close(connection) }
    wait(5s)
    sign_in("ann")
    outcome = field(1, "state")
    expect outcome == "completed" or (outcome == "waiting" and replies != ["OK", "OK"])
  })
}

test "whatever fails as a member resumes, trying again saves its job" {
  with_running_job(idle: ["c", "d"], grace: 20, grace_of_a: 900, () => {
    expect send("b", "DONE 1 1") == "OK"
    close("a")
    _ = simulate(() => send("a", resume_as("a")))

    for connection in ["ann", "a"] { close(connection) }
    wait(5s)
    expect send("a", resume_as("a")) == "OK\nSTART 1 1 0 a"
    expect send("a", "DONE 1 1") == "OK"
    sign_in("ann")
    expect field(1, "state") == "completed" and field(1, "attempt") == "1"
  })
}
