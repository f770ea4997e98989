import ./job { Recall }
import ./order { Name, Need }

fn order_named(name: Name) -> Order {
  Order { name, need: Need { machines: 1, memory: 1, time_limit: 1 }, task: "x" }
}

fn State.cancel_at(edit self, id: JobId, second: Int) {
  _ = @edit_job(id, job => job.recall(Recall { cause: :canceled }, Moment.from_seconds(second)))
}

fn is_allowed(before: State, make_edit: fn(edit State) fails Refusal) -> Bool {
  var after = copy before, tx = saved_state.fake_tx("", Moment.epoch())
  make_edit(edit after)
  saved_state.run_rules(before, after, edit tx)
  tx.broken_rule is none
}

test "a researcher who has used up their quota doesn't shut out the others" {
  var state = State.new()
  for i in 0..1_000 { _ = state.submit("ann", order_named("{i}")) }
  expect state.submit("ann", order_named("more")) fails :full
  expect state.submit("ann", order_named("0")) == 1
  expect state.submit("bo", order_named("more")) == 1_001

  state.cancel_at(1, 0)
  expect state.submit("ann", order_named("more")) == 1_002
}

test "the job that ended first is forgotten first, and its id isn't used again" {
  var state = State.new()
  for name in ["a", "b", "c"] { _ = state.submit("ann", order_named(name), max_kept: 3) }
  state.cancel_at(3, 10)
  state.cancel_at(2, 20)
  expect state.submit("ann", order_named("d"), max_kept: 3) == 4
  expect state.jobs.all().keys() == [1, 2, 4]
}

test "a change that loses an open job is refused" {
  var state = State.new()
  _ = state.submit("ann", order_named("a"))
  expect not is_allowed(state, draft => draft.jobs.remove(1))
  expect not is_allowed(state, draft => draft.jobs.put(1, Job("bo", order_named("a"))))

  state.cancel_at(1, 0)
  expect is_allowed(state, draft => draft.jobs.remove(1))
}

const first_attempt = Assignment { job: 1, attempt: 1 }

// Job 1 has been offered to a.
fn state_with_offer() -> State {
  var state = State.new()
  _ = state.submit("ann", order_named("north"))
  state.add_worker("a", Worker(1, "session"))
  _ = state.edit_job(1, job => job.offer(["a"], Moment.epoch()))
  state.edit_worker("a", worker => worker.offer(first_attempt, Moment.epoch()))
  state
}

test "a change that starts a worker before its job is refused" {
  has_accepted = each(false, true)
  is_saved = is_allowed(state_with_offer(), draft => {
    if has_accepted {
      _ = draft.edit_job(1, job => job.accept("a", 1, Moment.epoch()))
    }

    draft.edit_worker("a", worker => worker.start(first_attempt, 0, "a"))
  })

  expect is_saved == has_accepted
}

test "a change that gives up an attempt without recalling its gang is refused" {
  is_recalled = each(false, true)
  is_saved = is_allowed(state_with_offer(), draft => {
    draft.cancel_at(1, 0)
    if is_recalled {
      now = Moment.epoch()
      draft.edit_worker(
        "a",
        worker => worker.recall(first_attempt, :canceled, false, now, now + 41s),
      )
    }
  })

  expect is_saved == is_recalled
}
