// Jobs that fail or overrun, and how they're told apart from those that lose a member.
import tasks
import server/scenarios { checkpoint, close, wait }
import ./helpers {
  accept_all, field, greet_as, join, join_large, keep_alive, keep_alive_until, receive,
  restart_after, send, sign_in, standing, wait_until, with_offer, with_running_job,
}

with scenarios

// ## Failures that a member reports

test "a failure or a cancellation recalls the gang and ends the job" {
  with_offer(() => {
    accept_all(["a", "b"], "1 1")
    (connection, line, outcome) =
      each(("b", "FAILED 1 1", "failed"), ("ann", "CANCEL 1", "canceled"))
    expect send(connection, line) == "OK"
    expect send("a", "STOPPED 1 1") == "RECALL 1 1 {outcome}\nOK"
    expect field(1, "state") == outcome
  })
}

test "a job is queued again if a member was already silent when another reported failure" {
  with_running_job(idle: ["c"], grace: 0, () => {
    silence = checkpoint()
    expect send("b", "PING") == "OK"
    wait(5s)
    expect send("a", "FAILED 1 1") == "OK"
    expect standing(1) == "failing failed a"
    expect send("ann", "QUEUE").starts_with("OK 1\njob=1 ")
    keep_alive_until(["a", "c"], silence, 32)
    expect standing(1) == "waiting disappeared b"

    keep_alive_until(["a", "c"], silence, 57)
    expect receive("a") == "" and receive("c") == ""
    wait_until(silence, 62)
    for worker in ["a", "c"] { expect receive(worker) == "OFFER 1 2 2 32768 86400 migrate" }
  })
}

test "a job is queued again if a member's connection closes just after another reported failure" {
  with_running_job(idle: ["c"], grace: 0, () => {
    expect send("a", "FAILED 1 1") == "OK"
    close("b")
    expect receive("a") == ""
    expect standing(1) == "waiting disappeared b"

    expect send("b", greet_as("b", 65_536)).starts_with("OK\nRECALL 1 1 ")
    expect send("b", "STOPPED 1 1") == "OK"
    for worker in ["a", "c"] { expect receive(worker) == "OFFER 1 2 2 32768 86400 migrate" }
  })
}

test "a job is queued again if the server restarts just after a member reported failure" {
  with_running_job(idle: ["c"], grace: 0, () => {
    expect send("a", "FAILED 1 1") == "OK"
    restart_after(0s, ["ann", "a", "b", "c"])

    sign_in("ann")
    join_large(["a", "c"])
    expect send("b", greet_as("b", 65_536)).starts_with("OK\nRECALL 1 1 ")
    expect send("b", "STOPPED 1 1") == "OK"
    for worker in ["a", "c"] { expect receive(worker) == "OFFER 1 2 2 32768 86400 migrate" }
    expect standing(1) == "offered disappeared b"
  })
}

test "a failing job ends once its recalled member has stopped, whoever hangs up after their part" {
  with_running_job(idle: ["c"], grace: 0, () => {
    expect send("a", "FAILED 1 1") == "OK"
    close("a")
    expect receive("b") == "RECALL 1 1 failed"
    for line in ["FAILED 1 1", "DONE 1 1"] { expect send("b", line) == "ERR stale" }
    expect standing(1) == "failing failed a"

    expect send("b", "STOPPED 1 1") == "OK"
    expect standing(1) == "failed failed a"
    close("b")
    wait(2s)
    expect standing(1) == "failed failed a"
  })
}

test "a job fails at once if its other members have all confirmed" {
  with_running_job(idle: ["c"], grace: 0, () => {
    expect send("b", "DONE 1 1") == "OK"
    close("b")
    expect send("a", "FAILED 1 1") == "OK"
    expect standing(1) == "failed failed a"
  })
}

test "a job is queued again if a member dies late in its recall" {
  with_running_job(idle: ["c", "d"], grace: 0, () => {
    report = checkpoint()
    expect send("a", "FAILED 1 1") == "OK"
    expect receive("b") == "RECALL 1 1 failed"
    last_line = each(4, 15, 25, 29)
    keep_alive_until(["a", "c", "d"], report, last_line)
    expect send("b", "PING") == "OK"
    keep_alive_until(["a", "c", "d"], report, last_line + 28)
    expect standing(1) == "failing failed a"
    wait_until(report, last_line + 32)
    expect standing(1) == "waiting disappeared b"
  })
}

test "a failing job that's canceled isn't brought back by a disappearance" {
  with_running_job(idle: ["c"], grace: 0, () => {
    expect send("a", "FAILED 1 1") == "OK"
    expect send("ann", "CANCEL 1") == "OK"
    close("b")
    keep_alive(["a", "c"], 70)
    expect standing(1) == "canceled failed a" and field(1, "attempt") == "1"
  })
}

test "a member that's lost after its job's time limit still has 30 seconds to stop" {
  with_offer(() => {
    accept_all(["a", "b"], "1 1")
    join(["c"])
    keep_alive(["a", "b", "c"], 50)
    expect send("a", "FAILED 1 1") == "OK"
    expect receive("b") == "RECALL 1 1 failed"
    keep_alive(["a", "b", "c"], 20)
    close("b")
    keep_alive_until(["a", "c"], checkpoint(), 28)
    expect standing(1) == "waiting disappeared b"
    expect send("b", greet_as("b")) == "OK\nRECALL 1 1 disappeared"
    expect send("b", "STOPPED 1 1") == "OK"
    for worker in ["a", "c"] { expect receive(worker) == "OFFER 1 2 2 1 60 x" }
  })
}

test "a failing job doesn't time out" {
  with_offer(() => {
    accept_all(["a", "b"], "1 1")
    keep_alive(["a", "b"], 50)
    expect send("a", "FAILED 1 1") == "OK"
    expect receive("b") == "RECALL 1 1 failed"
    keep_alive(["a", "b"], 20)
    expect send("b", "STOPPED 1 1") == "OK"
    expect standing(1) == "failed failed a"
  })
}

test "of members that report failure at the same time, one is heard and the other is recalled" {
  with_running_job(idle: ["c"], grace: 0, () => {
    replies = simulate(only: [], () => tasks.map(["a", "b"], worker => send(worker, "FAILED 1 1")))
    (first, second) = if replies[0] == "OK" { ("a", "b") } else { ("b", "a") }
    expect replies.count(reply => reply.contains("ERR stale")) == 1
    expect standing(1) == "failing failed {first}"
    expect send(second, "STOPPED 1 1").ends_with("OK")
    expect standing(1) == "failed failed {first}"
  })
}

// ## Overruns

test "a job is queued again if a member died just before its time limit" {
  with_running_job(idle: ["c", "d"], grace: 0, job: "quick 2 32768 20 stack", () => {
    began = checkpoint()
    expect send("a", "DONE 1 1") == "OK"
    keep_alive_until(["a", "c", "d"], began, 22)
    expect standing(1) == "failing timed_out b"
    keep_alive_until(["a", "c", "d"], began, 32)
    expect standing(1) == "waiting disappeared b"

    keep_alive_until(["a", "c", "d"], began, 57)
    expect receive("a") == "" and receive("c") == ""
    wait_until(began, 63)
    for worker in ["a", "c"] { expect receive(worker) == "OFFER 1 2 2 32768 20 stack" }
  })
}

test "a job that overruns ends once its members have stopped, or at once if it's canceled" {
  with_running_job(idle: ["c", "d"], grace: 0, job: "quick 2 32768 20 stack", () => {
    began = checkpoint()
    expect send("a", "DONE 1 1") == "OK"
    keep_alive_until(["a", "b", "c", "d"], began, 19)
    wait_until(began, 22)
    expect receive("b") == "RECALL 1 1 timed_out"
    expect send("b", "DONE 1 1") == "ERR stale"
    (connection, line, outcome) =
      each(("b", "STOPPED 1 1", "timed_out"), ("ann", "CANCEL 1", "canceled"))
    expect send(connection, line) == "OK"
    expect standing(1) == "{outcome} timed_out b"

    close("b")
    keep_alive(["a", "c", "d"], 70)
    expect standing(1) == "{outcome} timed_out b" and field(1, "attempt") == "1"
  })
}
