// One job, and the rules for changing it. Other modules can't write its fields.
//
//     waiting -> offered -> running -> ended
//
// A recall takes it back to waiting, or ends it. If a member reports failure or time runs out, the
// job is failing until its members have stopped, since the cause may be that one of them has died.
must only panic explicitly

import server/store
import ./order { Name, Order, Seconds }
import ./refusal { Refusal }
import ./timing { accept_timeout, held_until, stop_timeout }

// The workers of one attempt, in order of rank. `awaited` has those that have yet to accept it or,
// once it's running, to confirm it. They have until `deadline`.
pub data Gang { members: List<Name>, awaited: List<Name>, deadline: Moment }

pub type Outcome = completed | failed | timed_out | canceled

pub type Phase =
  | waiting
  | offered(Gang)
  | running(Gang)
  | ended(outcome: Outcome, at: Moment)
  | failing(stopping: List<Name>)  // These members were recalled, and have yet to stop.

// Why an attempt was given up, and what becomes of its job. With no outcome, it's queued again.
pub table Cause | outcome: Outcome? {
  declined      | none
  unanswered    | none
  disappeared   | none
  failed        | :failed
  timed_out     | :timed_out
  canceled      | :canceled
}

// `member` is a worker that caused it.
pub data Recall { cause: Cause, member: Name? = none }

pub type Job {
  pub readonly owner: Text,
  pub readonly order: Order,  // This has the time limit that applies now.
  pub readonly phase: Phase = :waiting,
  pub readonly attempt: Int = 0,              // The number of the latest offer, counting from 1.
  pub readonly last_recall: Recall? = none,   // While it's failing, this says how it will end.
  pub readonly first_limit: Seconds? = none,  // What it was submitted with, once that's changed.
}
  claim every method {
    @owner == old @owner and @as_submitted() == (old self).as_submitted()
  }
  claim every method {
    if old @phase is :ended(_, _) { @phase == old @phase }
  }

  // Nothing else changes a job's time limit, or moves its deadline while it's running.
  claim every method except [set_limit] { @order == old @order }
  claim every method except [set_limit] {
    if old @phase is :running(before) and @phase is :running(after) {
      after.deadline == before.deadline
    }
  }

  // Only an acceptance starts a job, and only a confirmation completes it.
  claim every method except [accept] {
    if @phase is :running(_) { old @phase is :running(_) }
  }
  claim every method except [confirm] {
    if @phase is :ended(:completed, _) { old @phase is :ended(:completed, _) }
  }

  // A job only fails or times out when it's recalled or a member stops, and a failing job is only
  // queued again by a recall.
  claim every method except [recall, note_stopped] {
    if @phase is :ended(:failed | :timed_out, _) or old @phase is :failing(_) {
      @phase == old @phase
    }
  }

  // Each offer has a number of its own, so an answer to one never counts for another.
  claim every method except [offer] { @attempt == old @attempt }

pub Job is store.Row

pub fn Job.new(owner: Str, order: Order) -> Job { Job { owner, order } }

pub fn Job.as_submitted(self) -> Order {
  @order.with_limit(@first_limit else @order.need.time_limit)
}

pub fn Job.gang(self) -> read Gang? {
  match @phase {
    :offered(gang) | :running(gang) => gang
    :waiting | :failing(_) | :ended(_, _) => none
  }
}

// Whether this member has accepted the attempt that's on offer or running.
pub fn Job.has_accepted(self, member: Name) -> Bool {
  @phase is :running(_) or (@phase is :offered(gang) and not gang.awaited.has(member))
}

// The latest that this attempt can keep its machines.
pub fn Job.held_until(self) -> Moment? {
  match @phase {
    :offered(gang) => gang.deadline + @order.need.duration() + stop_timeout
    :running(gang) => gang.deadline + stop_timeout
    :waiting | :failing(_) | :ended(_, _) => none
  }
}

pub fn Job.offer(edit self, members: List<Name>, now: Moment) {
  require @phase is :waiting, members.size == @order.need.machines
  claim @attempt == old @attempt + 1
  claim @phase is :offered(gang) and gang.members == members and gang.awaited == members
  claim @held_until() == held_until(@order.need, now)

  @attempt += 1
  @phase = :offered(Gang { members, awaited: members, deadline: now + accept_timeout })
}

pub fn Job.accept(edit self, worker: Name, attempt: Int, now: Moment) {
  claim succeeds
    == (old @phase is :offered(gang)
      and attempt == @attempt
      and now < gang.deadline
      and gang.awaited.has(worker))
  claim if fails { self == old self }

  // **Starting.** The job starts exactly when its last member accepts. Then all of them have to
  // confirm it, and they get the whole of its time limit.
  claim if succeeds and old @phase is :offered(before) {
    if every name in before.awaited { name == worker } {
      @phase is :running(after)
        and after.members == before.members
        and after.awaited == before.members
        and after.deadline == now + @order.need.duration()
    } else {
      @phase is :offered(after) and counts_only(worker, before, after)
    }
  }

  // No answer makes the job keep its machines for longer than the schedule allowed for.
  claim if old @held_until() is some(before) { @held_until() is some(after) and after <= before }

  :offered(gang) = @phase else fail Refusal.stale
  @check_awaits(gang, worker, attempt, now)
  rest = gang.without(worker)
  @phase = if rest.awaited.is_empty() {
    :running(Gang { ..rest, awaited: rest.members, deadline: now + @order.need.duration() })
  } else {
    :offered(rest)
  }
}

pub fn Job.confirm(edit self, worker: Name, attempt: Int, now: Moment) {
  claim succeeds
    == (old @phase is :running(gang)
      and attempt == @attempt
      and now < gang.deadline
      and gang.awaited.has(worker))
  claim if fails { self == old self }

  // **Completing.** The job is complete exactly when its last member confirms.
  claim if succeeds and old @phase is :running(before) {
    if every name in before.awaited { name == worker } {
      @phase is :ended(:completed, _)
    } else {
      @phase is :running(after) and counts_only(worker, before, after)
    }
  }

  :running(gang) = @phase else fail Refusal.stale
  @check_awaits(gang, worker, attempt, now)
  rest = gang.without(worker)
  @phase = if rest.awaited.is_empty() { :ended(:completed, now) } else { :running(rest) }
}

// A running job's limit still counts from its start.
pub fn Job.set_limit(edit self, time_limit: Seconds, now: Moment) {
  claim succeeds == (old self).allows_limit(time_limit, now)
  claim if fails { self == old self }
  claim if succeeds {
    @order.need.time_limit == time_limit and @follows_limit(old self, now)
  }

  match @phase {
    :waiting => {}
    :running(gang) => {
      deadline = gang.deadline + Duration.from_seconds(time_limit - @order.need.time_limit)
      if now >= min(gang.deadline, deadline) { fail Refusal.refused }
      @phase = :running(Gang { ..gang, deadline })
    }
    :offered(_) | :failing(_) => fail Refusal.refused
    :ended(_, _) => fail Refusal.ended
  }

  @first_limit = @first_limit else @order.need.time_limit
  @order = @order.with_limit(time_limit)
}

// Gives up the current attempt, if there is one, along with all the answers to it.
pub fn Job.recall(edit self, recall: Recall, now: Moment) {
  require recall.cause is not :failed | :timed_out or @phase is :running(_)
  claim fails == (old @phase is :ended(_, _))
  claim @phase is :waiting | :ended(_, _)
    or (recall.cause is :failed | :timed_out and @phase is :failing(_))

  // A job is never lost because a worker failed to accept it or disappeared.
  claim if succeeds and recall.cause is :declined | :unanswered | :disappeared {
    @phase is :waiting
  }

  // **Failing.** One member's word doesn't end a job while another has yet to confirm it.
  claim if succeeds and recall.cause is :failed and old @phase is :running(gang) {
    if every name in gang.awaited { recall.member == name } {
      @phase is :ended(:failed, _)
    } else {
      @phase == :failing(gang.awaited.filter(name => recall.member != name))
    }
  }

  claim if succeeds and recall.cause is not :failed { @phase is not :ended(:failed, _) }

  // A time limit waits for every member that hasn't confirmed.
  claim if succeeds and recall.cause is :timed_out and old @phase is :running(gang) {
    @phase == :failing(gang.awaited)
  }

  if @phase is :ended(_, _) { fail Refusal.ended }
  if @gang() is not none or (@phase is :failing(_) and recall.cause is :disappeared) {
    @last_recall = recall
  }

  @phase = if recall.cause is :failed and @phase is :running(gang) {
    @failing_until_stopped(gang.awaited.filter(name => recall.member != name), now)
  } else if recall.cause is :timed_out and @phase is :running(gang) {
    :failing(gang.awaited)
  } else if recall.cause.outcome is some(outcome) {
    :ended(outcome, now)
  } else {
    :waiting
  }
}

// A recalled member of a failing job has stopped, or was dropped while it was still in contact.
pub fn Job.note_stopped(edit self, worker: Name, now: Moment) {
  require @phase is :failing(_)

  // The job ends exactly when the last of them is accounted for.
  claim if old @phase is :failing(before) {
    if every name in before { name == worker } {
      @phase is :ended(_, _)
        and (@has_ended_as_recalled() or @last_recall?.cause is not some(:failed | :timed_out))
    } else {
      @phase == :failing(before.filter(name => name != worker))
    }
  }

  :failing(stopping) = @phase else panic("it's required to be failing")
  @phase = @failing_until_stopped(stopping.filter(name => name != worker), now)
}

fn Job.failing_until_stopped(self, stopping: List<Name>, now: Moment) -> Phase {
  if not stopping.is_empty() { return :failing(stopping) }
  :ended(@last_recall?.cause.outcome else panic("a job is failing because of its last recall"), now)
}

fn Job.check_awaits(self, gang: Gang, worker: Name, attempt: Int, now: Moment) {
  if attempt != @attempt or now >= gang.deadline or not gang.awaited.has(worker) {
    fail Refusal.stale
  }
}

fn Gang.without(self, worker: Name) -> Gang {
  Gang { ..self, awaited: @awaited.filter(name => name != worker) }
}

// ## The terms of the claims

// This worker's answer has been counted, and nobody else's.
spec fn counts_only(worker: Name, before: Gang, after: Gang) -> Bool {
  after.members == before.members
    and after.deadline == before.deadline
    and after.awaited == before.awaited.filter(name => name != worker)
}

spec fn Job.is_same_order(self, other: Job) -> Bool {
  @owner == other.owner and @order == other.order and @first_limit == other.first_limit
}

pub spec fn Job.is_same_attempt(self, other: Job) -> Bool {
  @is_same_order(other) and @attempt == other.attempt
}

// It's waiting, or it has been running for less than both its old limit and this one.
pub spec fn Job.allows_limit(self, time_limit: Seconds, now: Moment) -> Bool {
  :running(gang) = @phase else return @phase is :waiting
  difference = Duration.from_seconds(time_limit) - @order.need.duration()
  now < gang.deadline and now < gang.deadline + difference
}

// What a new time limit makes of the job `before`. A deadline moves by the difference.
pub spec fn Job.follows_limit(self, before: Job, now: Moment) -> Bool {
  before.allows_limit(@order.need.time_limit, now)
    and @owner == before.owner
    and @as_submitted() == before.as_submitted()
    and @attempt == before.attempt
    and @last_recall == before.last_recall
    and if before.phase is :running(earlier) {
      @phase is :running(later)
        and later.members == earlier.members
        and later.awaited == earlier.awaited
        and later.deadline
          == earlier.deadline + (@order.need.duration() - before.order.need.duration())
    } else {
      @phase is :waiting
    }
}

pub spec fn Job.is_same_but_for_task(self, other: Job) -> Bool {
  self == Job { ..other, order: Order { ..other.order, task: @order.task } }
}

// What a recall makes of the job `before`.
pub spec fn Job.follows_recall(self, before: Job, recall: Recall) -> Bool {
  if not @is_same_attempt(before) { return false }
  match recall.cause {
    :declined | :unanswered | :disappeared => @phase is :waiting
      and (before.phase is not :waiting or self == before)
      and (before.gang() is none or @last_recall == recall)
    :timed_out => @is_timing_out(before)
    :canceled => @phase is :ended(:canceled, _)
      and (before.gang() is not none or @last_recall == before.last_recall)
    :failed => before.phase is :running(gang)
      and @last_recall == recall
      and @awaits_just(gang.awaited, name => recall.member != name)
  }
}

// It's failing because of its time limit, until each member that hadn't confirmed has stopped.
pub spec fn Job.is_timing_out(self, before: Job) -> Bool {
  before.phase is :running(gang)
    and @phase == :failing(gang.awaited)
    and @last_recall?.cause == :timed_out
}

pub spec fn Job.has_ended_as_recalled(self) -> Bool {
  match @last_recall?.cause {
    some(:failed) => @phase is :ended(:failed, _)
    some(:timed_out) => @phase is :ended(:timed_out, _)
    else => false
  }
}

// It's failing until those of `names` that are left have stopped, or has ended if there are none.
pub spec fn Job.awaits_just(self, names: [Name], is_left: fn(Name) -> Bool) -> Bool {
  if any name in names { is_left(name) } {
    @phase is :failing(left)
      and every name: Name { left.has(name) == (names.has(name) and is_left(name)) }
  } else {
    @has_ended_as_recalled()
  }
}

// The members that haven't confirmed this attempt, reported its failure or stopped it.
pub spec fn Job.depends_on(self) -> [Name] {
  match @phase {
    :offered(gang) => gang.members
    :running(gang) => gang.awaited
    :failing(names) => names
    :waiting | :ended(_, _) => []
  }
}

// It's waiting after the attempt that `before` was on, or has already been offered again.
pub spec fn Job.is_queued_again(self, before: Job) -> Bool {
  @is_same_order(before)
    and ((@phase is :waiting and @attempt == before.attempt)
      or (@phase is :offered(_) and @attempt == before.attempt + 1))
}

// What an offer makes of the job `before`.
pub spec fn Job.follows_offer(self, before: Job, members: [Name], now: Moment) -> Bool {
  @is_same_order(before)
    and @attempt == before.attempt + 1
    and @phase is :offered(gang)
    and gang.members == members
    and gang.awaited == members
    and gang.deadline == now + accept_timeout
}
