// What setting the server's clock does to graces, times to stop and time limits.
import random
import server/scenarios { checkpoint, close, move_clock, wait }
import ./helpers {
  expect_second_attempt, field, join_large, keep_alive_until, receive, restart_after, resume_as,
  send, standing, wait_until, with_running_job,
}

with scenarios

// Until that many seconds after `since`, the clock is set every few seconds, mostly forward. These
// workers stay in touch, and are told nothing.
fn meddle_with_clock(workers: [Str], since: scenarios.Checkpoint, seconds: Int, seed: u64) {
  var rng = random.new(seed)
  for at in 2..seconds by 4 {
    wait_until(since, at)
    size = [700ms, 5s, 40s, 20m, 48h][rng.below(5)]
    move_clock(if rng.below(4) == 0 { -size } else { size })
    for worker in workers { expect send(worker, "PING") == "OK" }
  }
}

type Loss = cut_off | restart | lost_then_recalled | recalled_then_lost

test "setting the clock forward doesn't shorten an absent member's grace" {
  with_running_job(idle: ["c", "d"], grace: 20, grace_of_a: 900, () => {
    loss = checkpoint()
    close("a")
    wait(3s)
    move_clock(20m)
    keep_alive_until(["b", "c", "d"], loss, 63)
    expect field(1, "state") == "running" and field(1, "attempt") == "1"
    expect field(1, "absent") == "a" and receive("b") == ""
    if each(true, false) {
      expect send("a", resume_as("a")) == "OK\nSTART 1 1 0 a"
      return
    }

    for seconds in [500, 898] { keep_alive_until(["b", "c", "d"], loss, seconds) }
    expect receive("b") == ""
    wait_until(loss, 902)
    expect send("b", "STOPPED 1 1") == "RECALL 1 1 disappeared\nOK"
    expect_second_attempt(["b", "c"], ["b", "c", "d"], loss, 930)
  })
}

test "however a member is lost and the clock is set, its job waits its grace and 30 seconds" {
  (grace, kind) = each(
    (0, Loss.cut_off),
    (0, Loss.recalled_then_lost),
    (20, Loss.cut_off),
    (20, Loss.restart),
    (20, Loss.lost_then_recalled),
    (20, Loss.recalled_then_lost),
  )
  with_running_job(idle: ["c", "d"], grace: 20, grace_of_a: grace, () => {
    if kind is :recalled_then_lost { expect send("b", "FAILED 1 1") == "OK" }
    if kind is :cut_off | :restart { expect send("b", "DONE 1 1") == "OK" }
    if kind is :restart { restart_after(0s, ["ann", "b", "c", "d"]) }
    loss = checkpoint()
    close("a")
    if kind is :restart { join_large(["b", "c", "d"], grace: 20) }

    wait_until(loss, 1)
    if kind is :lost_then_recalled { expect send("b", "FAILED 1 1") == "OK" }
    meddle_with_clock(["b", "c", "d"], loss, grace + 26, u64(each(0..5)))
    expect_second_attempt(["b", "c"], ["b", "c", "d"], loss, grace + 30)
  })
}

test "however the clock is set, a member can resume for just its grace" {
  with_running_job(idle: ["c", "d"], grace: 20, () => {
    loss = checkpoint()
    close("a")
    (seconds, expected) = each((18, "OK\nSTART 1 1 0 a"), (22, "ERR stale"))
    wait_until(loss, 18)
    move_clock(each(5s, 20m, -40s, -20m))
    wait_until(loss, seconds)
    expect send("a", resume_as("a")) == expected
  })
}

test "however the clock is set, a member is recalled once, and has 30 seconds to stop" {
  with_running_job(idle: ["c", "d"], grace: 20, grace_of_a: each(0, 20), () => {
    recall = checkpoint()
    expect send("ann", "CANCEL 1") == "OK" and receive("a") == "RECALL 1 1 canceled"
    meddle_with_clock(["a"], recall, 28, u64(each(0..5)))
    wait_until(recall, 32)
    expect send("a", "PING").ends_with("DROPPED")
  })
}

test "a grace goes by the clock across a restart, but not by a change from before that" {
  with_running_job(idle: ["c", "d"], grace: 20, grace_of_a: 900, () => {
    close("a")
    wait(2s)
    move_clock(each(20m, -20m))
    wait(2s)
    (step, expected) = each((0s, "OK\nSTART 1 1 0 a"), (15m, "ERR stale"))
    restart_after(0s, [], clock_step: step)
    expect send("a", resume_as("a")) == expected
  })
}

test "a clock that's put right after a restart leaves a member no more than its whole grace" {
  with_running_job(idle: ["c", "d"], grace: 20, () => {
    close("a")
    wait(1s)
    expect send("b", each("DONE 1 1", "FAILED 1 1")) == "OK"
    restart_after(0s, ["b", "c"], clock_step: -1h)
    join_large(["b", "c"], grace: 20)
    move_clock(1h)
    expect_second_attempt(["b", "c"], ["b", "c"], checkpoint(), 50)
  })
}

test "a time limit goes by the clock" {
  with_running_job(idle: ["c", "d"], grace: 20, () => {
    move_clock(24h)
    wait(2s)
    expect standing(1) == "failing timed_out a"
  })
}
