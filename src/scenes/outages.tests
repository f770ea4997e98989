// Restarts of the server, and faults of its disk.
import tasks
import server/scenarios { checkpoint, close, set_disk_fault, wait }
import ./helpers {
  accept_all, field, greet_as, join, join_large, keep_alive, keep_alive_until, receive,
  restart_after, resume_as, send, sign_in, Stop, wait_until, with_offer, with_running_job,
  with_server,
}

with scenarios

test "after a restart, a running job is queued again and keeps its machines from younger jobs" {
  with_offer(() => {
    accept_all(["a", "b"], "1 1")
    expect send("ann", "SUBMIT long 1 1 600 x") == "OK 2"

    // The server comes back after the job's time limit.
    restart_after(0s, ["ann", "a", "b"], each(Stop.power_loss, Stop.sigterm), clock_step: 1h)

    sign_in("ann")
    expect field(1, "state") == "waiting" and field(1, "recalled") == "disappeared"
    expect send("a", greet_as("a")) == "OK\nRECALL 1 1 disappeared"
    expect send("a", "STOPPED 1 1") == "OK"
    keep_alive(["a"], 60)
    expect send("b", greet_as("b")) == "OK\nOFFER 1 2 2 1 60 x"
    expect receive("a") == "OFFER 1 2 2 1 60 x"
  })
}

test "nobody is told to start while the last acceptance can't be saved" {
  with_offer(() => {
    expect send("a", "ACCEPT 1 1") == "OFFER 1 1 2 1 60 x\nOK"
    set_disk_fault(:full)
    expect send("b", "ACCEPT 1 1") == "OFFER 1 1 2 1 60 x\nERR down"
    expect receive("a") == ""

    // A departure is made good once the disk works again.
    close("b")
    wait(2s)
    set_disk_fault(:ok)
    wait(2s)
    expect receive("a") == "RECALL 1 1 disappeared"
  })
}

test "a gang that's recalled after a long disk outage still has 30 seconds to stop" {
  with_offer(() => {
    accept_all(["a", "b"], "1 1")
    join(["c", "d"])
    keep_alive(["a", "b", "c", "d"], 50)
    set_disk_fault(:full)
    keep_alive(["a", "b", "c", "d"], 40)
    close("b")
    wait(1s)
    set_disk_fault(:ok)
    repair = checkpoint()
    wait(2s)
    expect receive("a") == "RECALL 1 1 disappeared"

    keep_alive_until(["a", "c", "d"], repair, 28)
    expect field(1, "state") == "waiting" and field(1, "attempt") == "1"
    wait_until(repair, 32)
    accept_all(["c", "d"], "1 2")
  })
}

test "a grace only begins once the loss has been saved" {
  with_running_job(idle: [], grace: 20, () => {
    set_disk_fault(:full)
    close("b")
    keep_alive(["a"], 30)
    set_disk_fault(:ok)
    keep_alive(["a"], 10)
    expect field(1, "state") == "running" and field(1, "attempt") == "1"
    expect field(1, "absent") == "b"
    expect send("b", resume_as("b")) == "OK\nSTART 1 1 1 a" and receive("a") == ""
  })
}

test "a job times out if its confirmation can't be saved until its time limit has passed" {
  with_server(() => {
    sign_in("ann")
    join_large(["a"])
    expect send("ann", "SUBMIT quick 1 32768 10 stack") == "OK 1"
    accept_all(["a"], "1 1")
    set_disk_fault(:full)
    expect send("a", "DONE 1 1") == "ERR down"
    wait(15s)
    set_disk_fault(:ok)
    wait(2s)
    expect receive("a") == "RECALL 1 1 timed_out"
    expect send("a", "DONE 1 1") == "ERR stale"
    expect send("a", "STOPPED 1 1") == "OK" and field(1, "state") == "timed_out"
  })
}

// These run many times, each with a different fault inside `simulate`: a crash, a power loss, a
// full disk or a failed sync, at each write and sync in turn.
test "whatever fails, an acknowledged job is kept, and a retry doesn't queue it twice" {
  with_server(() => {
    sign_in("before")
    reply = simulate(() => send("before", "SUBMIT north 2 1 60 x"))

    sign_in("ann")
    if reply == "OK 1" { expect field(1, "state") == "waiting" }
    expect send("ann", "SUBMIT north 2 1 60 x") == "OK 1"
  })
}

test "whatever fails, a job is complete if its last confirmation was acknowledged, or else queued" {
  with_offer(() => {
    accept_all(["a", "b"], "1 1")
    replies = simulate(() => tasks.map(["a", "b"], worker => send(worker, "DONE 1 1")))

    for connection in ["ann", "a", "b"] { close(connection) }
    wait(5s)
    sign_in("ann")
    outcome = field(1, "state")
    expect outcome == "completed" or (outcome == "waiting" and replies != ["OK", "OK"])
  })
}

test "whatever fails as a member resumes, trying again saves its job" {
  with_running_job(idle: ["c", "d"], grace: 20, grace_of_a: 900, () => {
    expect send("b", "DONE 1 1") == "OK"
    close("a")
    _ = simulate(() => send("a", resume_as("a")))

    for connection in ["ann", "a"] { close(connection) }
    wait(5s)
    expect send("a", resume_as("a")) == "OK\nSTART 1 1 0 a"
    expect send("a", "DONE 1 1") == "OK"
    sign_in("ann")
    expect field(1, "state") == "completed" and field(1, "attempt") == "1"
  })
}
