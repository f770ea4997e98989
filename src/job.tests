import ./order { Need }

const noon = Moment.from_seconds(1_800_000_000)

// A job of one minute, offered to a and b at noon.
fn offered_job() -> Job {
  need = Need { machines: 2, memory: 1, time_limit: 60 }
  var job = Job("ann", Order { name: "north", need, task: "migrate" })
  job.offer(["a", "b"], noon)
  job
}

fn running_job() -> Job {
  var job = offered_job()
  job.accept("a", 1, noon)
  job.accept("b", 1, noon + 5s)
  job
}

test "neither a repeat nor a stranger can accept for a member" {
  var job = offered_job()
  job.accept("a", 1, noon)
  expect job.accept("a", 1, noon) fails :stale
  expect job.accept("c", 1, noon) fails :stale
  expect job.confirm("b", 1, noon) fails :stale
  expect job.phase is :offered(_)
}

test "an acceptance of an earlier attempt doesn't count for the next" {
  var job = offered_job()
  job.accept("a", 1, noon)
  job.recall(Recall { cause: :declined, member: "b" }, noon)
  job.offer(["a", "b"], noon)
  expect job.accept("a", 1, noon) fails :stale
  job.accept("b", 2, noon)
  expect job.phase is :offered(_)
  job.accept("a", 2, noon)
  expect job.phase is :running(_)
}

test "an answer at the deadline is too late" {
  var offered = offered_job(), running = running_job()
  expect offered.accept("a", 1, noon + 10s) fails :stale
  expect running.confirm("a", 1, noon + 65s) fails :stale
  running.confirm("a", 1, noon + 64s)
}

test "a job is complete once every member has confirmed, and then can't be recalled" {
  var job = running_job()
  job.confirm("b", 1, noon + 6s)
  expect job.phase is :running(_)
  job.confirm("a", 1, noon + 7s)
  expect job.phase == :ended(:completed, noon + 7s)
  expect job.recall(Recall { cause: :canceled }, noon + 8s) fails :ended
}

test "a new limit is refused at the old deadline or the new one" {
  var job = running_job()
  expect job.set_limit(30, noon + 35s) fails :refused
  expect job.set_limit(each(60, 600), noon + 65s) fails :refused
  expect job == running_job()
  job.set_limit(30, noon + 35s - 1ms)
  expect job.gang()?.deadline == noon + 35s
}

test "the schedule allows for accepting, running and stopping" {
  expect offered_job().held_until() == noon + 100s
  expect running_job().held_until() == noon + 95s
}
