// Which job is offered next: reserved starts, filling gaps, and the order during a recall.
import time
import server/scenarios { checkpoint, close, wait }
import ./helpers {
  accept_all, field, greet_as, join, join_large, keep_alive, keep_alive_until, moment, receive,
  restart_after, send, sign_in, standing, submit_big_and_week, wait_until, with_offer,
  with_running_job, with_server,
}

with scenarios

// ## Filling gaps

test "a short job fills the gap, and a long one waits for the big job" {
  with_server(() => {
    sign_in("ann")
    join(["a", "b"])
    expect send("ann", "SUBMIT first 1 1 600 x") == "OK 1"
    accept_all(["a"], "1 1")
    expect send("ann", "SUBMIT big 2 1 600 x") == "OK 2"
    reserved = field(2, "reserved")
    expect time.parse(reserved) == time.parse(field(1, "deadline")).map(deadline => deadline + 30s)

    expect send("ann", "SUBMIT long 1 1 600 x") == "OK 3"
    expect send("ann", "SUBMIT short 1 1 500 x") == "OK 4"
    accept_all(["b"], "4 1")
    expect field(2, "reserved") == reserved and field(3, "reserved") == ""

    expect send("b", "DONE 4 1") == "OK"
    expect send("a", "DONE 1 1") == "OK\nOFFER 2 1 2 1 600 x"
    expect receive("b") == "OFFER 2 1 2 1 600 x"
  })
}

test "a job that's too big for the cluster gets the reservation once enough machines have come" {
  with_server(() => {
    sign_in("ann")
    join_large(["a", "b"])
    expect send("ann", "SUBMIT big 3 32768 3600 invert") == "OK 1"
    expect send("ann", "SUBMIT day 1 32768 86400 migrate") == "OK 2"
    accept_all(["a"], "2 1")
    expect field(1, "state") == "waiting" and field(1, "reserved") == ""

    join_large(["c"])
    expect moment(field(1, "reserved")) == moment(field(2, "deadline")) + 30s
    expect send("ann", "SUBMIT week 1 32768 604800 stack") == "OK 3"
    for worker in ["a", "b", "c"] { expect receive(worker) == "" }

    offer = "OFFER 1 1 3 32768 3600 invert"
    expect send("a", "DONE 2 1") == "OK\n{offer}"
    for worker in ["b", "c"] { expect receive(worker) == offer }
  })
}

test "a job that runs past the reserved start takes a spare machine before one that missed" {
  with_server(() => {
    sign_in("ann")
    join(["small"])
    expect send("ann", "SUBMIT probe 1 1024 60 check") == "OK 1"
    expect send("small", "DECLINE 1 1") == "OFFER 1 1 1 1024 60 check\nOK"
    expect send("ann", "CANCEL 1") == "OK"
    join_large(["a", "b", "c", "d"], grace: 20)
    expect send("ann", "SUBMIT north-sea 2 32768 86400 migrate") == "OK 2"
    accept_all(["a", "b"], "2 1")
    expect send("ann", "SUBMIT big 3 32768 3600 invert") == "OK 3"
    reserved = field(3, "reserved")
    keep_alive(["small", "a", "b", "c", "d"], 10)

    expect send("ann", "SUBMIT week 1 1024 604800 stack") == "OK 4"
    expect send("c", "ACCEPT 4 1") == "OFFER 4 1 1 1024 604800 stack\nOK\nSTART 4 1 0 c"
    expect send("ann", "SUBMIT week-2 1 1024 604800 stack") == "OK 5"
    expect receive("small") == "OFFER 5 1 1 1024 604800 stack" and receive("d") == ""
    expect field(3, "reserved") == reserved
  })
}

test "an absent worker makes no other machine count as spare" {
  with_running_job(idle: ["c", "d"], grace: 20, () => {
    is_absent = each(true, false)
    if is_absent { close("b") }
    expect send("ann", "SUBMIT big 3 32768 3600 invert") == "OK 2"
    expect send("ann", "SUBMIT week 1 32768 604800 stack") == "OK 3"
    expect field(3, "state") == if is_absent { "waiting" } else { "offered" }
  })
}

// ## Younger jobs during a recall

test "a failure doesn't give away the machines that were reserved for the next job" {
  with_running_job(idle: ["c", "d"], grace: 0, () => {
    submit_big_and_week()
    expect send("a", "FAILED 1 1") == "OK"
    expect receive("b") == "RECALL 1 1 failed"
    for worker in ["a", "c", "d"] { expect receive(worker) == "" }

    offer = "OFFER 2 1 4 32768 3600 invert"
    expect send("b", "STOPPED 1 1") == "OK\n{offer}"
    for worker in ["a", "c", "d"] { expect receive(worker) == offer }
    expect field(1, "state") == "failed" and field(3, "state") == "waiting"
  })
}

test "a lost member doesn't give away the machines that were reserved for the next job" {
  with_running_job(idle: ["c", "d"], grace: 0, () => {
    submit_big_and_week()
    close("b")
    expect receive("a") == "RECALL 1 1 disappeared"
    expect send("a", "STOPPED 1 1") == "OK"
    for worker in ["a", "c", "d"] { expect receive(worker) == "" }

    expect send("b", greet_as("b", 65_536)) == "OK\nRECALL 1 1 disappeared"
    expect send("b", "STOPPED 1 1") == "OK"
    accept_all(["a", "c"], "1 2")
    expect moment(field(2, "reserved")) == moment(field(1, "deadline")) + 30s
    keep_alive_until(["a", "b", "c", "d"], checkpoint(), 15)
    expect field(3, "attempt") == "0"
  })
}

test "a job that could never run doesn't hold up the rest during a failure" {
  with_running_job(idle: ["c", "d"], grace: 0, () => {
    expect send("a", "FAILED 1 1") == "OK"
    expect send("ann", "SUBMIT huge 9 32768 3600 invert") == "OK 2"
    expect send("ann", "SUBMIT week 1 32768 604800 stack") == "OK 3"
    expect receive("a") == "OFFER 3 1 1 32768 604800 stack"
  })
}

test "after a restart, a younger job doesn't take a machine from the second recalled job" {
  with_running_job(idle: ["c", "d"], grace: 0, () => {
    expect send("ann", "SUBMIT gulf 2 32768 86400 migrate") == "OK 2"
    accept_all(["c", "d"], "2 1")
    expect send("ann", "SUBMIT week 1 32768 604800 stack") == "OK 3"
    restart_after(0s, ["ann", "a", "b", "c", "d"])

    recall = checkpoint()
    sign_in("ann")
    members: List<(Str, Int)> = [("a", 1), ("c", 2), ("b", 1), ("d", 2)]
    for (worker, id) in members {
      expect send(worker, greet_as(worker, 65_536)) == "OK\nRECALL {id} 1 disappeared"
    }

    for (worker, id) in members { expect send(worker, "STOPPED {id} 1") == "OK" }
    wait_until(recall, 8)
    for (worker, _) in members { expect receive(worker) == "" }

    wait_until(recall, 12)
    accept_all(["a", "b"], "1 2")
    accept_all(["c", "d"], "2 2")
    expect field(3, "attempt") == "0"
  })
}

test "a younger job doesn't take a small machine while a lost member is away or resting" {
  with_server(() => {
    sign_in("ann")
    join_large(["a", "b"])
    expect send("c", greet_as("c", 16_384)) == "OK"
    expect send("ann", "SUBMIT north-sea 2 32768 86400 migrate") == "OK 1"
    accept_all(["a", "b"], "1 1")
    expect send("ann", "SUBMIT big 3 8192 3600 invert") == "OK 2"
    expect send("ann", "SUBMIT week 1 8192 604800 stack") == "OK 3"

    loss = checkpoint()
    close("b")
    expect receive("a") == "RECALL 1 1 disappeared"
    expect send("a", "STOPPED 1 1") == "OK"
    offer = "OFFER 1 2 2 32768 86400 migrate"
    is_back_at_once = each(false, true)
    if is_back_at_once {
      expect send("b", greet_as("b", 65_536)) == "OK\nRECALL 1 1 disappeared"
      expect send("b", "STOPPED 1 1") == "OK"
      keep_alive_until(["a", "b", "c"], loss, 9)
      expect receive("a") == ""
      wait_until(loss, 12)
      expect receive("b") == offer
    } else {
      keep_alive_until(["a", "c"], loss, 40)
      expect send("b", greet_as("b", 65_536)) == "OK\n{offer}"
    }

    expect receive("a") == offer and receive("c") == ""
    expect moment(field(2, "reserved")) == moment(field(1, "deadline")) + 24h + 30s
  })
}

test "a time limit doesn't give away the machines that were reserved for the next job" {
  with_running_job(idle: ["c", "d"], grace: 0, job: "quick 2 32768 20 stack", () => {
    began = checkpoint()
    expect send("a", "DONE 1 1") == "OK"
    submit_big_and_week()
    keep_alive_until(["a", "b", "c", "d"], began, 19)
    wait_until(began, 22)
    expect standing(1) == "failing timed_out b" and field(1, "reserved") != ""
    for worker in ["a", "c", "d"] { expect receive(worker) == "" }
    expect send("b", "STOPPED 1 1") == "RECALL 1 1 timed_out\nOK\nOFFER 2 1 4 32768 3600 invert"
  })
}

test "a member that disappears keeps younger jobs waiting for no more than 5 minutes" {
  with_offer(() => {
    accept_all(["a", "b"], "1 1")
    loss = checkpoint()
    close("b")
    expect receive("a") == "RECALL 1 1 disappeared"
    expect send("a", "STOPPED 1 1") == "OK"
    expect send("ann", "SUBMIT long 1 1 600 x") == "OK 2"
    keep_alive_until(["a"], loss, 298)
    expect receive("a") == ""
    wait_until(loss, 302)
    expect receive("a") == "OFFER 2 1 1 1 600 x"
  })
}

test "a filler's member that disappears while it's failing doesn't push back the reservation" {
  with_server(() => {
    sign_in("ann")
    join(["a", "b", "c"])
    expect send("ann", "SUBMIT first 1 1 600 x") == "OK 1"
    accept_all(["a"], "1 1")
    expect send("ann", "SUBMIT big 3 1 600 x") == "OK 2"
    expect send("ann", "SUBMIT filler 2 1 60 x") == "OK 3"
    accept_all(["b", "c"], "3 1")
    expect send("a", "DONE 1 1") == "OK"

    report = checkpoint()
    expect send("b", "FAILED 3 1") == "OK"
    reserved = field(2, "reserved")
    keep_alive_until(["a", "b"], report, 20)
    close("c")
    wait(2s)
    expect standing(3) == "waiting disappeared c" and field(2, "reserved") == reserved

    // Whether c is back before or after the reserved start, job 2 doesn't wait for its STOPPED.
    is_back_early = each(true, false)
    if is_back_early {
      expect send("c", greet_as("c")) == "OK\nRECALL 3 1 disappeared"
    }

    keep_alive_until(["a", "b"], report, 32)
    if is_back_early {
      expect receive("c") == "DROPPED"
      close("c")
    }

    expect send("c", greet_as("c")) == "OK\nOFFER 2 1 3 1 600 x"
  })
}

test "a failing job keeps its place and its reservation until it ends" {
  with_running_job(idle: ["c"], grace: 0, () => {
    expect send("a", "FAILED 1 1") == "OK"
    expect send("ann", "SUBMIT week 2 32768 604800 stack") == "OK 2"
    expect receive("a") == "" and receive("c") == ""
    expect field(1, "reserved") != ""

    expect send("b", "STOPPED 1 1") == "RECALL 1 1 failed\nOK\nOFFER 2 1 2 32768 604800 stack"
    expect receive("a") == "OFFER 2 1 2 32768 604800 stack"
    expect standing(1) == "failed failed a"
  })
}
