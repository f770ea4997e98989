// Members with a grace, which may ride out a lost connection or a restart of the server.
import tasks
import server/scenarios { checkpoint, close, wait }
import ./helpers {
  accept_all, expect_second_attempt, field, greet_as, greet_with_grace, join_large,
  keep_alive_until, listing_of, receive, refusal_of, rest_of, restart_after, resume_as, send,
  sign_in, standing, Stop, wait_until, with_running_job, with_server,
}

with scenarios

// ## Graces

test "a worker has the grace that it last signed in with" {
  with_server(() => {
    sign_in("ann")
    expect send("greedy", greet_with_grace("e", 901)) == "ERR bad"
    expect send("e", greet_with_grace("e", 900)) == "OK"
    expect listing_of("e") == "worker=e memory=65536 link=connected state=idle grace=900"

    close("e")
    expect send("e", each(greet_as("e", 65_536), greet_with_grace("e", 0))) == "OK"
    expect listing_of("e") == "worker=e memory=65536 link=connected state=idle"
  })
}

test "a job waits out the grace of a member that falls silent after its recall" {
  with_running_job(idle: ["c", "d"], grace: 20, grace_of_a: 0, () => {
    loss = checkpoint()
    close("a")
    expect receive("b") == "RECALL 1 1 disappeared"
    expect refusal_of(resume_as("a")) == "ERR stale"
    expect send("a", greet_as("a", 65_536)) == "OK\nRECALL 1 1 disappeared"
    expect send("a", "STOPPED 1 1") == "OK"
    wait_until(loss, 5)
    expect send("b", "PING") == "OK"

    expect_second_attempt(["c", "d"], ["a", "c", "d"], loss, 85)
    expect receive("b") == ""
  })
}

test "a lost member has at most 30 seconds to stop once it signs in, whatever its graces" {
  with_server(() => {
    sign_in("ann")
    (old_grace, new_grace) = each((900, 0), (900, 900), (0, 900))
    expect send("a", greet_with_grace("a", old_grace)) == "OK"
    expect send("ann", "SUBMIT north-sea 1 32768 86400 migrate") == "OK 1"
    accept_all(["a"], "1 1")
    expect send("ann", "CANCEL 1") == "OK"
    loss = checkpoint()
    close("a")
    expect send("a", greet_with_grace("a", new_grace)) == "OK\nRECALL 1 1 canceled"
    keep_alive_until(["a"], loss, 28)
    expect receive("a") == ""
    wait_until(loss, 32)
    expect receive("a") == "DROPPED"
  })
}

test "a member that's lost while it's stopping is known until 5 minutes after its grace" {
  with_running_job(idle: ["c", "d"], grace: 20, grace_of_a: 900, () => {
    expect send("b", "FAILED 1 1") == "OK"
    loss = checkpoint()
    close("a")
    for seconds in [400, 800] {
      keep_alive_until(["b", "c", "d"], loss, seconds)
      expect standing(1) == "waiting disappeared a"
    }

    expect_second_attempt(["b", "c"], ["b", "c", "d"], loss, 930)
    wait_until(loss, 935)
    wait(260s)
    expect listing_of("a").contains("link=away state=idle")
    wait(7s)
    expect listing_of("a") == ""
  })
}

// ## Absent members

test "a job goes on while a member is absent, and is queued again when its grace runs out" {
  with_running_job(idle: ["c", "d"], grace: 20, () => {
    loss = checkpoint()
    close("b")
    keep_alive_until(["a", "c", "d"], loss, 18)
    expect field(1, "state") == "running" and field(1, "absent") == "b" and receive("a") == ""
    expect listing_of("b") == "worker=b memory=65536 link=absent state=running job=1 grace=20"

    wait_until(loss, 22)
    expect send("a", "STOPPED 1 1") == "RECALL 1 1 disappeared\nOK"
    expect standing(1) == "waiting disappeared b" and field(1, "absent") == ""
    expect listing_of("b").contains("link=away") and rest_of("b", loss) == 30
    expect refusal_of(resume_as("b")) == "ERR stale"
    expect_second_attempt(["a", "c"], ["a", "c", "d"], loss, 50)
  })
}

test "a failure while a member is absent gets the job queued again, once that member has stopped" {
  with_running_job(idle: ["c", "d"], grace: 20, () => {
    loss = checkpoint()
    close("b")
    wait_until(loss, 3)
    expect send("a", "FAILED 1 1") == "OK"
    expect standing(1) == "waiting disappeared b"
    expect rest_of("b", loss) == 13 and rest_of("a", loss) is none
    if each(true, false) {
      return expect_second_attempt(["a", "c"], ["a", "c", "d"], loss, 50)
    }

    wait_until(loss, 5)
    expect send("b", greet_with_grace("b")) == "OK\nRECALL 1 1 disappeared"
    expect receive("a") == "" and rest_of("b", loss) == 13
    expect send("b", "STOPPED 1 1") == "OK"
    for worker in ["a", "c"] { expect receive(worker) == "OFFER 1 2 2 32768 86400 migrate" }
  })
}

test "the time limit while a member is absent gets the job queued again" {
  with_running_job(idle: ["c", "d"], grace: 20, job: "quick 2 32768 5 stack", () => {
    close("b")
    wait(7s)
    expect receive("a") == "RECALL 1 1 disappeared"
    expect standing(1) == "waiting disappeared b"
  })
}

test "a cancellation while a member is absent ends the job at once" {
  with_running_job(idle: ["c", "d"], grace: 20, job: "quick 2 32768 5 stack", () => {
    close("b")
    wait(2s)
    expect send("ann", "CANCEL 1") == "OK"
    expect field(1, "state") == "canceled" and receive("a") == "RECALL 1 1 canceled"
    expect listing_of("b").contains("link=away") and refusal_of(resume_as("b")) == "ERR stale"
  })
}

test "an absent member that signs in afresh has disappeared, and so have the others" {
  with_running_job(idle: ["c", "d"], grace: 20, () => {
    loss = checkpoint()
    for worker in ["a", "b"] { close(worker) }
    wait_until(loss, 5)
    expect send("b", greet_with_grace("b")) == "OK\nRECALL 1 1 disappeared"
    expect send("b", "STOPPED 1 1") == "OK"
    expect standing(1) == "waiting disappeared b"
    expect rest_of("a", loss) == 15 and rest_of("b", loss) == 15
    expect_second_attempt(["c", "d"], ["b", "c", "d"], loss, 50)
  })
}

test "absent members go by rank, and the one whose grace runs out first takes the blame" {
  with_server(() => {
    sign_in("ann")
    for rank, worker in ["c", "b", "a"] {
      expect send(worker, "{greet_as(worker, 1 + rank)} 20") == "OK"
    }

    expect send("ann", "SUBMIT north 3 1 600 x") == "OK 1"
    accept_all(["c", "b", "a"], "1 1")
    loss = checkpoint()
    close("a")
    wait(5s)
    close("b")
    wait(1s)
    expect field(1, "absent") == "b,a"

    has_failed = each(true, false)
    if has_failed { expect send("c", "FAILED 1 1") == "OK" }
    wait_until(loss, 22)
    expect field(1, "by") == if has_failed { "b" } else { "a" }
  })
}

test "a grace changes nothing for a worker that's idle or only has an offer" {
  with_running_job(idle: ["c", "d"], grace: 20, () => {
    expect send("ann", "SUBMIT gulf 2 32768 86400 migrate") == "OK 2"
    if each(true, false) { expect send("c", "ACCEPT 2 1").ends_with("OK") }
    close("c")
    expect receive("d").ends_with("RECALL 2 1 disappeared")
    expect send("a", "DONE 1 1") == "OK"
    close("a")
    wait(1s)
    for worker in ["a", "c"] { expect listing_of(worker).contains("link=away") }
    expect field(1, "state") == "running" and field(1, "absent") == ""
    wait(301s)
    for worker in ["a", "c"] { expect listing_of(worker) == "" }
  })
}

// ## Resuming

test "a member that resumes finishes its job as if nothing had happened" {
  with_running_job(idle: ["c", "d"], grace: 20, () => {
    loss = checkpoint()
    close("b")
    wait(2s)
    expect field(1, "state") == "running" and field(1, "absent") == "b"
    expect listing_of("b") == "worker=b memory=65536 link=absent state=running job=1 grace=20"
    expect send("a", "DONE 1 1") == "OK"
    expect field(1, "state") == "running"

    wait_until(loss, 10)
    expect send("b", resume_as("b")) == "OK\nSTART 1 1 1 a"
    expect not send("ann", "STATUS 1").contains("absent")
    expect send("b", "DONE 1 1") == "OK"
    expect field(1, "attempt") == "1" and field(1, "state") == "completed"
    expect field(1, "recalled") == ""
    expect listing_of("b") == "worker=b memory=65536 link=connected state=idle grace=20"
  })
}

test "running jobs ride out a restart of the server, however it stopped and for however long" {
  with_running_job(idle: ["c", "d"], grace: 20, () => {
    expect send("ann", "SUBMIT gulf 2 32768 86400 migrate") == "OK 2"
    accept_all(["c", "d"], "2 1")
    expect send("ann", "SUBMIT week 1 32768 604800 stack") == "OK 3"
    deadlines = [field(1, "deadline"), field(2, "deadline")]
    restart_after(each(5s, 10m), ["ann", "a", "b", "c", "d"], each(Stop.all))

    listening = checkpoint()
    members: List<(Str, Str, Str)> = [
      ("a", "1 1", "0 a"),
      ("b", "1 1", "1 a"),
      ("c", "2 1", "0 c"),
      ("d", "2 1", "1 c"),
    ]
    simulate(only: [], () => {
      _ = tasks.map(members, ((worker, attempt, place)) => {
        expect send(worker, resume_as(worker, attempt)) == "OK\nSTART {attempt} {place}"
      })
    })

    sign_in("ann")
    keep_alive_until(["a", "b", "c", "d"], listening, 35)
    for (worker, _, _) in members { expect receive(worker) == "" }
    for id in 1..=2 {
      expect field(id, "state") == "running" and field(id, "attempt") == "1"
    }

    expect [field(1, "deadline"), field(2, "deadline")] == deadlines
  })
}

test "a restart doesn't extend a grace that has begun" {
  with_running_job(idle: ["c", "d"], grace: 20, () => {
    loss = checkpoint()
    expect send("a", "DONE 1 1") == "OK"
    close("b")
    wait(5s)
    restart_after(each(10s, 30s), ["ann", "a", "c", "d"])
    sign_in("ann")
    join_large(["c", "d"], grace: 20)
    wait_until(loss, 22)
    expect refusal_of(resume_as("b")) == "ERR stale" and standing(1) == "waiting disappeared b"
    expect_second_attempt(["c", "d"], ["c", "d"], loss, 50)
  })
}

test "a job whose time limit passes while the server is down is queued again" {
  with_running_job(idle: ["c", "d"], grace: 20, job: "quick 2 32768 5 stack", () => {
    restart_after(10s, ["ann", "a", "b", "c", "d"])
    for worker in ["b", "a"] { expect refusal_of(resume_as(worker)) == "ERR stale" }
    sign_in("ann")
    expect standing(1) == "waiting disappeared a"
  })
}

test "a member that fell silent can resume, and each absence has a full grace" {
  with_running_job(idle: ["c", "d"], grace: 20, () => {
    for _ in 0..2 {
      silence = checkpoint()
      expect send("b", "PING") == "OK"
      keep_alive_until(["a", "c", "d"], silence, 28)
      expect refusal_of(resume_as("b")) == "ERR name_taken"
      keep_alive_until(["a", "c", "d"], silence, 48)
      expect field(1, "absent") == "b"
      close("b")
      expect send("b", resume_as("b")) == "OK\nSTART 1 1 1 a"
    }
  })
}

test "a RESUME that's refused changes nothing" {
  with_running_job(idle: ["c", "d"], grace: 20, () => {
    for attempt in ["1 1", "1 2"] {
      expect refusal_of(resume_as("b", attempt)) == "ERR name_taken"
    }

    for worker in ["b", "c"] { close(worker) }
    for (greeting, expected) in [
      (resume_as("b", "1 2"), "ERR stale"),
      (resume_as("b", "2 1"), "ERR stale"),
      (resume_as("c"), "ERR stale"),
      (resume_as("nobody"), "ERR stale"),
      ("RESUME ann-0123456789abcdef b 1 1", "ERR denied"),
      (resume_as("b", "1"), "ERR bad"),
      (resume_as("b", "1 1 1"), "ERR bad"),
      (resume_as("b/"), "ERR bad"),
    ] {
      expect refusal_of(greeting) == expected
    }

    expect send("b", resume_as("b")) == "OK\nSTART 1 1 1 a"
    expect receive("a") == "" and listing_of("nobody") == ""
  })
}

test "a recalled member can't resume" {
  with_running_job(idle: ["c", "d"], grace: 20, () => {
    expect send("a", "FAILED 1 1") == "OK"
    close("b")
    expect refusal_of(resume_as("b")) == "ERR stale" and standing(1) == "waiting disappeared b"
  })
}

test "of a RESUME and a FAILED at the same time, either may come first, and the job follows it" {
  with_running_job(idle: ["c", "d"], grace: 20, () => {
    close("b")
    lines: List<(Str, Text)> = [("a", "FAILED 1 1"), ("b", resume_as("b"))]
    replies = simulate(only: [], () => tasks.map(lines, ((worker, line)) => send(worker, line)))
    expect replies[0] == "OK"
    if replies[1] == "ERR stale" {
      expect standing(1) == "waiting disappeared b"
    } else {
      expect replies[1].ends_with("RECALL 1 1 failed") and standing(1) == "failing failed a"
    }
  })
}
