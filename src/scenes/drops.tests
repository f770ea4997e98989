// When a member that's too slow to stop is dropped, even if the server is paused meanwhile.
import random
import server/scenarios { checkpoint, close, move_clock, wait, write_bytes }
import ./helpers {
  accept_all, crash, field, keep_alive, keep_alive_until, listing_of, receive, rest_of, send,
  standing, wait_until, with_offer, with_running_job,
}

with scenarios

// Stops the server as SIGSTOP would, and returns at once.
fn pause_for(time: Duration) { scenarios.main_host().pause(time) }

// Sends a line that many seconds after `since`, while the server is paused.
fn send_unheard(connection: Str, line: Str, since: scenarios.Checkpoint, seconds: Int) {
  wait_until(since, seconds)
  expect write_bytes(connection, "{line}\n", 10ms).bytes().is_empty()
}

// Has job 1 given up for that cause, so that b is recalled and a has done its part. Returns when
// that was, to within a second.
fn recall_b(cause: Str) -> scenarios.Checkpoint {
  if cause == "timed_out" { move_clock(24h) }
  recall = checkpoint()
  match cause {
    "failed" => expect send("a", "FAILED 1 1") == "OK"
    "timed_out" => expect send("ann", "SUBMIT asks-for-a-pass 9 1 1 x") == "OK 2"
    "canceled" => expect send("ann", "CANCEL 1") == "OK"
    else => _ = crash("a", "1 1")
  }

  if cause != "failed" { expect send("a", "STOPPED 1 1").ends_with("OK") }
  expect receive("b") == "RECALL 1 1 {cause}"
  recall
}

// What a recalled member does before its time to stop is up.
type Parting = hangs_up | is_silent | stops

// ## Late lines

test "a job is recalled at its time limit, and ends when a member that won't stop is dropped" {
  with_offer(() => {
    accept_all(["a", "b"], "1 1")
    keep_alive(["a", "b"], 50)
    wait(11s)
    for worker in ["a", "b"] { expect receive(worker) == "RECALL 1 1 timed_out" }
    expect field(1, "state") == "failing"

    expect send("a", "STOPPED 1 1") == "OK"
    keep_alive(["a", "b"], 20)
    wait(10s)
    reply = write_bytes("b", "PING\n", 1s)
    expect reply.bytes() == "OK\nDROPPED\n" and reply.is_closed()
    expect send("a", "PING") == "OK"
    expect standing(1) == "timed_out timed_out a"
  })
}

test "a member of a failing job is dropped at its first late line, unless that's its STOPPED" {
  with_running_job(idle: ["c", "d"], grace: 0, () => {
    report = checkpoint()
    expect send("a", "FAILED 1 1") == "OK"
    expect receive("b") == "RECALL 1 1 failed"
    keep_alive_until(["a", "c", "d"], report, each(15, 25))
    expect send("b", "PING") == "OK"
    keep_alive_until(["a", "c", "d"], report, 35)
    expect receive("b") == "" and standing(1) == "failing failed a"

    (line, expected) = each(
      ("PING", "OK\nDROPPED"),
      ("DONE 1 1", "ERR stale\nDROPPED"),
      ("STOPPED 1 2", "ERR stale\nDROPPED"),
      ("STOPPED 1", "ERR bad\nDROPPED"),
      ("HELLO", "ERR unknown"),
      ("STOPPED 1 1", "OK"),
    )
    expect send("b", line) == expected
    close("b")
    wait(2s)
    expect standing(1) == "failed failed a" and rest_of("b", report) is none
  })
}

test "a recalled member with a grace is only dropped at a late line" {
  with_running_job(idle: ["c", "d"], grace: 20, grace_of_a: 0, () => {
    recall = checkpoint()
    is_open = each(true, false)
    if is_open { close("a") } else { expect send("ann", "CANCEL 1") == "OK" }
    expect receive("b").starts_with("RECALL 1 1 ")
    keep_alive_until(["b", "c", "d"], recall, 25)
    keep_alive_until(["c", "d"], recall, 40)
    expect receive("b") == "" and field(1, "attempt") == "1"

    offer = "OFFER 1 2 2 32768 86400 migrate"
    (line, expected) =
      each(("PING", "OK\nDROPPED"), ("STOPPED 1 1", if is_open { "OK\n{offer}" } else { "OK" }))
    expect send("b", line) == expected
    expect (receive("c") == offer) == is_open and rest_of("b", recall) is none
  })
}

// ## Pauses of the server

test "a job is queued again if a member disappears during a pause, though its line is read late" {
  with_running_job(idle: ["c"], grace: 20, () => {
    recall = recall_b(each("failed", "timed_out"))
    (from, last_line, to) = each((26, 27, 31), (1, 5, 32))
    keep_alive_until(["a", "b", "c"], recall, from)
    pause_for(1s * (to - from))
    send_unheard("b", "PING", recall, last_line)
    wait_until(recall, last_line + 1)
    close("b")
    wait_until(recall, to + 3)
    expect standing(1) == "waiting disappeared b"
  })
}

test "lines that may have arrived in time during a pause drop nobody, and the next one does" {
  with_running_job(idle: ["c"], grace: 20, () => {
    recall = recall_b("failed")
    keep_alive_until(["a", "b", "c"], recall, 26)
    pause_for(5s)
    for seconds in [27, 29] { send_unheard("b", "PING", recall, seconds) }
    wait_until(recall, 35)
    expect field(1, "state") == "failing" and receive("b") == "OK\nOK"
    wait_until(recall, 37)
    expect send("b", "PING") == "OK\nDROPPED" and field(1, "state") == "failed"
  })
}

test "a member that stops and hangs up during a pause has stopped" {
  with_running_job(idle: ["c"], grace: 20, () => {
    recall = recall_b("failed")
    keep_alive_until(["a", "b", "c"], recall, 26)
    pause_for(5s)
    send_unheard("b", "PING", recall, 27)
    send_unheard("b", "STOPPED 1 1", recall, 28)
    close("b")
    wait_until(recall, 34)
    expect standing(1) == "failed failed a"
  })
}

test "whatever the recall and the pause, a member that's gone or has stopped in time isn't dropped" {
  grace = each(0, 20)
  with_running_job(idle: ["c"], grace: grace, () => {
    cause = each("failed", "timed_out", "canceled", "disappeared")
    parting = each(Parting.all)
    var rng = random.new(u64(each(0..4)))
    from = 1 + rng.below(27)
    to = 30 + rng.below(from)  // test/long_pause.py has a pause of over 30 seconds.

    recall = recall_b(cause)
    keep_alive_until(["a", "c"], recall, from)
    if parting is not :is_silent { expect send("b", "PING") == "OK" }
    for worker in ["a", "c"] { expect send(worker, "PING") == "OK" }
    pause_for(1s * (to - from))
    if parting is not :is_silent {
      for _ in 0..rng.below(4) {
        send_unheard("b", "PING", recall, from + rng.below(29 - from))
      }

      if parting is :stops { send_unheard("b", "STOPPED 1 1", recall, from) }
      close("b")
    }

    wait_until(recall, to + 3)
    is_lost = parting is not :stops
    duty = if is_lost and (grace > 0 or cause != "canceled") { "stopping" } else { "idle" }
    expect listing_of("b").contains("link=away state={duty}")
    expect (rest_of("b", recall) is not none) == is_lost
    is_queued = cause == "disappeared" or (is_lost and cause != "canceled")
    outcome = if field(1, "attempt") == "2" { "offered again" } else { field(1, "state") }
    expect outcome
      == if not is_queued { cause } else if is_lost { "waiting" } else { "offered again" }
  })
}

test "a line that may have come before the recall doesn't show that a member is still in contact" {
  with_running_job(idle: ["c"], grace: 0, () => {
    began = checkpoint()
    pause_for(5s)
    send_unheard("b", "DONE 9 9\nDONE 9 9\nPING", began, 1)  // The PING is read after the CANCEL.
    send_unheard("ann", "CANCEL 1", began, 2)
    wait_until(began, 40)
    expect receive("ann") == "OK" and not receive("b").contains("DROPPED")
    expect rest_of("b", began) is not none
  })
}

test "a line drops a member as soon as it's surely late, however it's split" {
  with_running_job(idle: ["c"], grace: 20, () => {
    recall = recall_b("failed")
    keep_alive_until(["a", "b", "c"], recall, 29)
    (early, late) = each(("PING\n", "PING"), ("PING\nPI", "NG"))
    expect write_bytes("b", early, 100ms).bytes() == "OK\n"
    wait_until(recall, 30)
    wait(200ms)
    expect send("b", late) == "OK\nDROPPED"
  })
}

test "a member with no grace is dropped after a pause, once it has had its replies" {
  with_running_job(idle: ["c"], grace: 0, () => {
    recall = recall_b("canceled")
    keep_alive_until(["a", "b", "c"], recall, 26)
    pause_for(5s)
    for seconds in [27, 29] { send_unheard("b", "PING", recall, seconds) }
    wait_until(recall, 32)
    expect receive("b") == "OK\nOK\nDROPPED"
  })
}
