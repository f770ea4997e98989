// One machine, and the rules for changing it. Other modules can't write its fields.
must only panic explicitly

import server/store
import ./job { Cause }
import ./order { JobId, Mebibytes, Name }
import ./timing { away_timeout, end_of_grace, first_rest, Grace, longest_rest, stop_timeout }

pub type Link =
  | connected(session: Text)  // Each connection has a session id of its own.
  | away(until: Moment)       // It has disappeared, and is forgotten at that time.
  | absent(until: Moment)     // It's still on its running job, and may resume until that time.

// One attempt at one job.
pub data Assignment { job: JobId, attempt: Int }

// A recall that the worker has yet to confirm. See drops.stet for what follows `stop_by`.
pub data Stopping {
  assignment: Assignment,
  cause: Cause,
  had_started: Bool,
  stop_by: Moment,

  // Every recall sets this, so only data from an early build lacks it. Code reads it by `booking`.
  booked_until: Moment? = none,

  // Its disappearance has been allowed for in `stop_by`, which happens just once. This stays true
  // when it signs in again.
  has_disappeared: Bool = false,
  had_only_accepted: Bool = false,  // It had accepted, but the attempt never started.
  grace: Grace = 0,                 // What it had when it started, if it did.
}

pub Stopping is store.Row { had_only_accepted as "was_ready" }

// When the schedule counts on the worker to be free. The early builds went by `stop_by`.
pub fn Stopping.booking(self) -> Moment { @booked_until else @stop_by }

// The booking stays where it was, since a later one could push back a reserved start.
fn Stopping.with_stop_by(self, stop_by: Moment) -> Stopping {
  Stopping { ..self, stop_by, booked_until: @booking() }
}

// If it lost contact now, it could go on running for its grace.
pub fn Stopping.has_grace_left(self) -> Bool { @grace > 0 and not @has_disappeared }

// What the worker has been told to do. `leader` is the member whose rank is 0.
pub type Duty =
  | idle
  | offered(Assignment)
  | running(assignment: Assignment, rank: Int, leader: Name)
  | stopping(Stopping)

pub type Worker {
  pub readonly memory: Mebibytes,
  pub readonly link: Link,
  pub readonly duty: Duty = :idle,
  pub readonly last_rest: Duration = 0s,  // This is zero unless it missed the last offer it had.
  pub readonly rests_until: Moment = Moment.epoch(),
  pub readonly forgiven_rest: Duration = 0s,  // What `last_rest` was before its last acceptance.
  pub readonly grace: Grace = 0,
}

pub Worker is store.Row

pub fn Worker.new(memory: Mebibytes, session: Str, grace: Grace = 0) -> Worker {
  Worker { memory, link: :connected(session), grace }
}

pub fn Worker.has_session(self, session: Str) -> Bool {
  @link is :connected(current) and current == session
}

pub fn Worker.can_be_offered(self, now: Moment) -> Bool {
  @duty is :idle and @link is :connected(_) and now >= @rests_until
}

// Whether there's reason to think that it won't accept its next offer.
pub fn Worker.is_doubtful(self) -> Bool { @link is not :connected(_) or @last_rest > 0s }

// The attempt that it has been offered or is running.
pub fn Worker.assignment(self) -> Assignment? {
  match @duty {
    :offered(assignment) | :running(assignment, _, _) => assignment
    :idle | :stopping(_) => none
  }
}

// Whether losing its connection would only make it absent.
pub fn Worker.can_be_absent(self) -> Bool { @grace > 0 and @duty is :running(_, _, _) }

pub fn Worker.is_forgotten(self, now: Moment) -> Bool { @link is :away(until) and now >= until }

// An agent stops its task before it signs in, so there's no more need to wait out its old grace.
pub fn Worker.reconnect(edit self, memory: Mebibytes, grace: Grace, session: Str, now: Moment) {
  @memory = memory
  @grace = grace
  @link = :connected(session)
  if @duty is :stopping(stopping) {
    @duty = :stopping(Stopping { ..stopping, stop_by: min(stopping.stop_by, now + stop_timeout) })
  }
}

pub fn Worker.resume(edit self, session: Str) { @link = :connected(session) }

pub fn Worker.disconnect(edit self, now: Moment) { @link = :away(now + away_timeout) }

pub fn Worker.note_absence(edit self, now: Moment) {
  require @link is :connected(_), @can_be_absent()

  @link = :absent(end_of_grace(@grace, now))
}

pub fn Worker.offer(edit self, assignment: Assignment, now: Moment) {
  require @can_be_offered(now)

  @duty = :offered(assignment)
}

pub fn Worker.note_acceptance(edit self) { @forgiven_rest = replace(edit @last_rest, 0s) }

// `held_until` is how long the missed job had booked it for. A longer rest could let a job that was
// only filling a gap push back the reservation.
pub fn Worker.note_miss(edit self, had_accepted: Bool, now: Moment, held_until: Moment) {
  claim @rests_until <= held_until

  // An acceptance that's taken back or broken doesn't end a run of misses.
  if had_accepted { @last_rest = @forgiven_rest }
  @last_rest = min(max(@last_rest * 2, first_rest), longest_rest)
  @rests_until = min(now + @last_rest, held_until)
}

pub fn Worker.start(edit self, assignment: Assignment, rank: Int, leader: Name) {
  require @duty == :offered(assignment)

  @duty = :running(assignment, rank, leader)
}

// However late the recall is, the worker gets its whole time to stop. But it isn't booked past
// `held_until`, as that could push back a reservation. One that's absent disappears, and its time
// to stop counts from the end of its grace.
pub fn Worker.recall(
  edit self,
  assignment: Assignment,
  cause: Cause,
  has_accepted: Bool,
  now: Moment,
  held_until: Moment,
) {
  require @assignment() == assignment

  var runs_until = now
  if @link is :absent(grace_end) {
    runs_until = grace_end
    @disconnect(runs_until)
  }

  @duty = :stopping(Stopping {
    assignment,
    cause,
    had_started: @duty is :running(_, _, _),
    stop_by: runs_until + stop_timeout,
    booked_until: min(now + stop_timeout, held_until),
    has_disappeared: @link is :away(_),
    had_only_accepted: has_accepted and @duty is :offered(_),
    grace: if @duty is :running(_, _, _) { @grace } else { 0 },
  })
}

// The worker disappeared while it was stopping, so its time to stop begins again, after its grace.
pub fn Worker.recall_again(edit self, now: Moment) {
  :stopping(stopping) = @duty else panic("only a worker that's stopping is recalled again")
  grace_end = end_of_grace(stopping.grace, now)
  @disconnect(grace_end)
  @duty = :stopping(Stopping {
    ..stopping.with_stop_by(grace_end + stop_timeout),
    cause: if stopping.cause is :canceled { :canceled } else { :disappeared },
    has_disappeared: true,
  })
}

// The clock has been set forward by `step`, or back if that's negative. A grace and a time to stop
// are in real seconds, so they move with it. But no more than the whole of one is ever left, since
// the step may only put right a clock that was slow at a restart.
pub fn Worker.follow_clock(edit self, step: Duration, now: Moment) {
  if @link is :absent(until) {
    @link = :absent(min(until + step, end_of_grace(@grace, now)))
  }

  :stopping(stopping) = @duty else return
  var runs_until = now
  if @link is :away(until) {
    runs_until = end_of_grace(stopping.grace, now)
    @link = :away(min(until + step, runs_until + away_timeout))
  }

  @duty = :stopping(stopping.with_stop_by(min(stopping.stop_by + step, runs_until + stop_timeout)))
}

// The worker is running nothing.
pub fn Worker.release(edit self) { @duty = :idle }

// ## The terms of other modules' claims

pub spec fn Worker.with_duty(self, duty: Duty) -> Worker { Worker { ..self, duty } }

// It was recalled after that job had started, and hasn't stopped yet.
pub spec fn Worker.may_be_running(self, id: JobId) -> Bool {
  @duty is :stopping(stopping) and stopping.had_started and stopping.assignment.job == id
}

pub spec fn Worker.with_link(self, link: Link) -> Worker { Worker { ..self, link } }

// If it's absent, it has now disappeared.
pub spec fn Worker.without_absence(self) -> Worker {
  :absent(grace_end) = @link else return self
  @with_link(:away(grace_end + away_timeout))
}

// It has missed its offer, as if it had never accepted.
pub spec fn Worker.with_miss(self, had_accepted: Bool, now: Moment, held_until: Moment) -> Worker {
  earlier = if had_accepted { @forgiven_rest } else { @last_rest }
  rest = min(max(earlier * 2, first_rest), longest_rest)
  Worker { ..self, last_rest: rest, rests_until: min(now + rest, held_until) }
}
