type Small = Int where 1 <= it <= 4
data SmallMachine { memory: Small, free_at: Small, delay: Small?, is_doubtful: Bool }

fn SmallMachine.booked(self, delay: Int) -> Machine {
  free_at = Moment.from_seconds(@free_at + delay)
  Machine { memory: @memory, is_idle: false, free_at, is_doubtful: @is_doubtful }
}

// A plain model, which tries each second in turn for one job.
fn model_is_set_back(pool: [SmallMachine], need: Need) -> Bool {
  for second in 1..=4 {
    ready = pool.filter(machine => machine.memory >= need.memory and machine.free_at <= second)
    if ready.size < need.machines { continue }
    kept = ready.filter(machine => machine.free_at + (machine.delay else 0) <= second)
    return kept != ready and kept.count(machine => not machine.is_doubtful) < need.machines
  }

  false
}

test "judging a queue at once is the same as judging each of its jobs" (
  pool: List<SmallMachine>,
  jobs: List<(Small, Small)>,
) {
  before = pool.map(machine => machine.booked(0))
  after = pool.map(machine => machine.booked(machine.delay else 0))
  needs = jobs.map(((machines, memory)) => Need { machines, memory, time_limit: 1 })
  unharmed = needs.filter(need => not model_is_set_back(pool, need))
  expect not sets_back_any(before, after, unharmed)
  for need in needs {
    expect sets_back_any(before, after, unharmed + [need]) == model_is_set_back(pool, need)
  }
}
