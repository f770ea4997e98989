// Members that decline, ignore an offer or disappear, and the rests that follow.
import server/scenarios { checkpoint, close, wait }
import ./helpers {
  accept_all, crash, field, greet_as, join, join_large, keep_alive, keep_alive_until, listing_of,
  receive, rest_of, send, sign_in, wait_until, with_offer, with_running_job, with_server,
}

with scenarios

// ## Recalls

test "when a member declines, the job goes to another gang, which has to accept it afresh" {
  with_offer(() => {
    join(["c"])
    expect send("a", "ACCEPT 1 1") == "OFFER 1 1 2 1 60 x\nOK"
    expect send("b", "DECLINE 1 1") == "OFFER 1 1 2 1 60 x\nOK"
    expect receive("a") == "RECALL 1 1 declined"
    expect field(1, "state") == "waiting" and field(1, "by") == "b"

    expect send("a", "STOPPED 1 2") == "ERR stale"
    expect send("a", "STOPPED 1 1") == "OK\nOFFER 1 2 2 1 60 x"
    expect send("c", "ACCEPT 1 2") == "OFFER 1 2 2 1 60 x\nOK"
    expect send("a", "ACCEPT 1 1") == "ERR stale"
    expect send("a", "ACCEPT 1 2") == "OK\nSTART 1 2 0 a"
  })
}

test "a member that doesn't answer has the gang recalled, and rests before its next offer" {
  with_offer(() => {
    expect send("a", "ACCEPT 1 1") == "OFFER 1 1 2 1 60 x\nOK"
    expect receive("b") == "OFFER 1 1 2 1 60 x"
    wait(11s)
    expect send("b", "ACCEPT 1 1") == "RECALL 1 1 unanswered\nERR stale"
    expect send("b", "STOPPED 1 1") == "OK"
    expect send("a", "STOPPED 1 1") == "RECALL 1 1 unanswered\nOK"

    // The job keeps its machines meanwhile.
    expect send("ann", "SUBMIT long 1 1 600 x") == "OK 2"
    wait(11s)
    accept_all(["a", "b"], "1 2")
  })
}

test "a member that keeps accepting and then declining doesn't keep the other machines idle" {
  with_offer(() => {
    expect send("ann", "SUBMIT short 1 1 20 x") == "OK 2"
    for attempt, rest in [10, 20, 40] {
      assignment = "1 {attempt + 1}"
      expect send("a", "ACCEPT {assignment}") == "OFFER {assignment} 2 1 60 x\nOK"
      expect send("a", "DECLINE {assignment}") == "OK"
      refusal = checkpoint()
      expect send("b", "STOPPED {assignment}").ends_with("OK")
      keep_alive_until(["a", "b"], refusal, rest - 1)
      expect field(1, "state") == "waiting"
      wait_until(refusal, rest + 2)
    }

    // The next rest is long enough to leave a gap.
    expect send("a", "ACCEPT 1 4") == "OFFER 1 4 2 1 60 x\nOK"
    expect send("a", "DECLINE 1 4") == "OK"
    expect send("b", "STOPPED 1 4").ends_with("OK\nOFFER 2 1 1 1 20 x")
  })
}

test "a job whose member disappears isn't started again until that member must have stopped" {
  with_offer(() => {
    accept_all(["a", "b"], "1 1")
    join(["c"])
    close("b")
    expect receive("a") == "RECALL 1 1 disappeared"
    expect send("a", "DONE 1 1") == "ERR stale"
    expect send("a", "STOPPED 1 1") == "OK"

    // The machine that's gone can't stand in for c, so this job doesn't get c.
    expect send("ann", "SUBMIT long 1 1 600 x") == "OK 2"
    keep_alive(["a", "c"], 20)
    wait(11s)
    accept_all(["a", "c"], "1 2")
  })
}

test "a job also waits for a second member that turns out to have been cut off" {
  with_offer(() => {
    accept_all(["a", "b"], "1 1")
    join(["c", "d"])
    silence = checkpoint()
    expect send("a", "PING") == "OK"
    close("b")

    // The recall never reaches a, which may take 30 seconds to find that it has to stop.
    keep_alive_until(["c", "d"], silence, 57)
    expect field(1, "state") == "waiting" and field(1, "attempt") == "1"
    wait_until(silence, 62)
    accept_all(["c", "d"], "1 2")
  })
}

test "a confirmation of an attempt that's recalled doesn't count for the next" {
  with_offer(() => {
    accept_all(["a", "b"], "1 1")
    expect send("a", "DONE 1 1") == "OK"
    close("b")
    wait(1s)
    expect send("b", greet_as("b")) == "OK\nRECALL 1 1 disappeared"
    expect send("b", "STOPPED 1 1") == "OK"
    wait(10s)
    accept_all(["a", "b"], "1 2")
    expect send("b", "DONE 1 2") == "OK"
    expect field(1, "state") == "running" and field(1, "awaited") == "a"
  })
}

test "canceling an offer recalls every member, and the next job waits until they've all stopped" {
  with_server(() => {
    sign_in("ann")
    join_large(["a", "b"])
    expect send("ann", "SUBMIT north-sea 2 32768 3600 migrate") == "OK 1"
    for worker in ["a", "b"] { expect receive(worker) == "OFFER 1 1 2 32768 3600 migrate" }
    expect send("a", "ACCEPT 1 1") == "OK"
    for worker in ["a", "b"] { expect listing_of(worker).ends_with(" state=offered job=1") }

    expect send("ann", "CANCEL 1") == "OK"
    for worker in ["a", "b"] {
      expect receive(worker) == "RECALL 1 1 canceled"
      expect listing_of(worker).ends_with(" state=stopping job=1")
    }

    expect send("b", "ACCEPT 1 1") == "ERR stale"
    expect field(1, "state") == "canceled"
    expect send("ann", "STATUS 1").ends_with(" recalled=canceled")

    expect send("ann", "SUBMIT gulf 2 32768 3600 migrate") == "OK 2"
    expect send("a", "STOPPED 1 1") == "OK"
    for worker in ["a", "b"] { expect receive(worker) == "" }
    offer = "OFFER 2 1 2 32768 3600 migrate"
    expect send("b", "STOPPED 1 1") == "OK\n{offer}" and receive("a") == offer
  })
}

// ## Machines that crash

test "a member that crashes after it has started rests, and a sound machine takes its place" {
  with_running_job(idle: ["c", "d"], grace: 0, () => {
    loss = crash("a", "1 1")
    expect send("a", "STOPPED 1 1") == "OK"
    offer = "OFFER 1 2 2 32768 86400 migrate"
    expect send("b", "STOPPED 1 1") == "RECALL 1 1 disappeared\nOK\n{offer}"
    expect receive("c") == offer
    expect rest_of("a", loss) == 10 and rest_of("b", loss) is none
  })
}

test "a member's rest doubles with each crash in a row, until it finishes a job" {
  with_running_job(idle: [], grace: 0, () => {
    for (attempt, rest) in [(1, 10), (2, 20)] {
      loss = crash("a", "1 {attempt}")
      for worker in ["a", "b"] { expect send(worker, "STOPPED 1 {attempt}").ends_with("OK") }
      keep_alive_until(["a", "b"], loss, rest - 1)
      expect field(1, "state") == "waiting"
      wait_until(loss, rest + 2)
      accept_all(["b", "a"], "1 {attempt + 1}")
    }

    for worker in ["a", "b"] { expect send(worker, "DONE 1 3") == "OK" }
    expect send("ann", "SUBMIT gulf 2 32768 86400 migrate") == "OK 2"
    accept_all(["a", "b"], "2 1")
    loss = crash("a", "2 1")
    expect rest_of("a", loss) == 10
  })
}
