const noon = Moment.from_seconds(1_800_000_000)

// A member that an early build recalled at noon, when no booking was saved.
fn recalled_by_early_build() -> Worker {
  assignment = Assignment { job: 1, attempt: 1 }
  stopping = Stopping { assignment, cause: :failed, had_started: true, stop_by: noon + 30s }
  Worker { memory: 1, link: :connected("session"), duty: :stopping(stopping) }
}

test "a recall from an early build stays booked until its first time to stop" {
  var worker = recalled_by_early_build()
  expect worker.duty is :stopping(before) and before.booking() == noon + 30s

  if each(true, false) {
    worker.recall_again(noon + 20s)
  } else {
    worker.follow_clock(20s, noon + 20s)
  }

  :stopping(after) = worker.duty else panic("it's still stopping")
  expect after.stop_by == noon + 50s and after.booking() == noon + 30s
}
