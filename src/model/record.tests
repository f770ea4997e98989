// What the workers of a random day have said and been told, and what should follow from that. It
// never looks at the State, so that the State can be checked against it.
import ../job { Outcome }
import ../order { JobId, Mebibytes, Name, Seconds }
import ../timing { Grace }
import ../worker { Assignment }

pub type Record {
  pub agents: Map<Name, Agent> = Map(),
  pub attempts: Map<Assignment, Attempt> = Map(),
  pub limits: Map<JobId, Seconds> = Map(),  // The last that each job's owner was granted.
  pub canceled: Set<JobId> = Set(),
}

// A worker, as it last signed in.
pub type Agent {
  pub memory: Mebibytes,
  pub grace: Grace,
  pub away_since: Moment? = none,  // When it was dropped, or found gone and out of grace.
}

pub type Attempt {
  pub members: Map<Name, Member> = Map(),  // Those who were offered it.
  pub started_at: Moment? = none,
  pub ended_at: Moment? = none,  // When it was completed or recalled.
  pub failure: Failure? = none,
  pub has_lost_member: Bool = false,  // One disappeared before it had left.
}

// A member said that the attempt had failed, or a pass found it past its time limit.
pub data Failure { outcome: Outcome, at: Moment }

// One worker's part in one attempt.
pub type Member {
  pub has_accepted: Bool = false,
  pub has_confirmed: Bool = false,
  pub has_left: Bool = false,  // It has said its last word, been dropped or disappeared.
  pub grace: Grace = 0,        // What it had when it started, if it did.
  pub absent_until: Moment? = none,
  pub may_run_until: Moment? = none,  // It started, and isn't known to have stopped.
}

// ## What should follow

pub fn Attempt.is_running(self) -> Bool { @started_at is not none and @ended_at is none }

// It's a member that hasn't left.
fn Attempt.awaits(self, name: Name) -> Bool { @members.get(name)?.has_left == false }

// The attempt that this worker has started, and has neither left nor been recalled from.
pub fn Record.running(self, name: Name) -> Assignment? {
  for assignment, attempt in @attempts {
    if attempt.is_running() and attempt.awaits(name) { return assignment }
  }

  none
}

pub fn Record.started_at(self, assignment: Assignment) -> Moment {
  @attempts[assignment].started_at else panic("it never started")
}

pub fn Record.deadline(self, assignment: Assignment) -> Moment {
  @started_at(assignment) + 1s * @limits[assignment.job]
}

// When its grace runs out, if it's absent.
pub fn Record.absent_until(self, name: Name) -> Moment? {
  @attempts[try @running(name)].members[name].absent_until
}

pub fn Record.may_resume(self, name: Name, assignment: Assignment, now: Moment) -> Bool {
  @running(name) == assignment
    and @attempts[assignment].members[name].grace > 0
    and not (@absent_until(name) is some(grace_end) and now >= grace_end)
    and now < @deadline(assignment)
}

// A line gets a worker dropped just if it was recalled 30 seconds ago and hasn't left, and either
// its job is failing or it started with a grace.
pub fn Record.overdue_stop(self, name: Name, now: Moment) -> Assignment? {
  for assignment, attempt in @attempts {
    if not attempt.awaits(name) { continue }
    is_failing = not attempt.has_lost_member and not @canceled.has(assignment.job)
    has_grace = attempt.members[name].grace > 0
    if is_failing and attempt.failure is some(failure) and now >= failure.at + 30s {
      return assignment
    }

    if has_grace and attempt.ended_at is some(recalled_at) and now >= recalled_at + 30s {
      return assignment
    }
  }

  none
}

// The running jobs that a pass has no reason to touch.
pub fn Record.unharmed_jobs(self) -> List<JobId> {
  @attempts.filter_map((assignment, attempt) => {
    is_unharmed = attempt.is_running() and attempt.failure is none and not attempt.has_lost_member
    if is_unharmed { assignment.job } else { none }
  })
}

// ## What the server did

pub fn Record.note_offer(edit self, name: Name, assignment: Assignment) {
  _ = @attempts.get_or_insert(assignment, Attempt {}).members.get_or_insert(name, Member {})
}

pub fn Record.note_start(edit self, assignment: Assignment, now: Moment) {
  if @attempts[assignment].started_at is not none { return }
  @attempts[assignment].started_at = now
  for name in @attempts[assignment].members.keys() {
    @attempts[assignment].members[name].grace = @agents[name].grace
  }
}

// An absent member disappears when its attempt is given up.
pub fn Record.note_end(edit self, assignment: Assignment, now: Moment) {
  if @attempts[assignment].ended_at is not none { return }
  @attempts[assignment].ended_at = now
  for name, member in copy @attempts[assignment].members {
    if member.absent_until is some(grace_end) { @note_disappearance(name, grace_end) }
  }
}

pub fn Record.note_drop_at_line(edit self, name: Name, assignment: Assignment, now: Moment) {
  @attempts[assignment].members[name].has_left = true
  @agents[name].away_since = now
}

// For all that a pass knows, a member that it drops has just died.
pub fn Record.note_drop_in_pass(edit self, name: Name, assignment: Assignment, now: Moment) {
  if @attempts[assignment].awaits(name) { @attempts[assignment].has_lost_member = true }
  @note_drop_at_line(name, assignment, now)
}

// ## What the workers did

// An agent stops its task before it signs in.
pub fn Record.note_sign_in(edit self, name: Name, agent: Agent, now: Moment) {
  if @agents.has(name) { @note_disappearance(name, now) }
  @agents[name] = copy agent
  for _, edit attempt in @attempts {
    if attempt.members.has(name) { attempt.members[name].may_run_until = none }
  }
}

pub fn Record.note_resume(edit self, name: Name, assignment: Assignment) {
  @attempts[assignment].members[name].absent_until = none
}

pub fn Record.note_acceptance(edit self, name: Name, assignment: Assignment) {
  @attempts[assignment].members[name].has_accepted = true
}

pub fn Record.note_confirmation(edit self, name: Name, assignment: Assignment) {
  @attempts[assignment].members[name].has_confirmed = true
  @note_stop(name, assignment)
}

pub fn Record.note_failure(edit self, name: Name, assignment: Assignment, now: Moment) {
  @attempts[assignment].failure = Failure { outcome: :failed, at: now }
  @note_stop(name, assignment)
}

pub fn Record.note_stop(edit self, name: Name, assignment: Assignment) {
  @attempts[assignment].members[name].has_left = true
  @attempts[assignment].members[name].may_run_until = none
}

// A pass has found that the worker's connection has ended.
pub fn Record.note_departure(edit self, name: Name, now: Moment) {
  var grace_end = now
  for _, attempt in @attempts {
    if attempt.started_at is not none and attempt.awaits(name) {
      grace_end = now + 1s * attempt.members[name].grace
    }
  }

  if @running(name) is some(assignment) and grace_end > now {
    @attempts[assignment].members[name].absent_until = grace_end
    @attempts[assignment].members[name].may_run_until = grace_end + 30s
  } else {
    @note_disappearance(name, grace_end)
  }
}

fn Record.note_disappearance(edit self, name: Name, grace_end: Moment) {
  @agents[name].away_since = grace_end
  for _, edit attempt in @attempts {
    if not attempt.awaits(name) { continue }
    attempt.has_lost_member = true
    attempt.members[name].has_left = true
    attempt.members[name].absent_until = none

    // It may never have heard a recall, so its time to stop only begins when its grace runs out.
    if attempt.started_at is not none { attempt.members[name].may_run_until = grace_end + 30s }
  }
}

// ## What time did

// A member that's running now, and hasn't been lost, would need 30 seconds to stop.
pub fn Record.note_still_running(edit self, now: Moment) {
  for _, edit attempt in @attempts {
    if not attempt.is_running() { continue }
    for _, edit member in attempt.members {
      if not member.has_left and member.absent_until is none { member.may_run_until = now + 30s }
    }
  }
}

// A pass finds the graces and the time limits that have run out.
pub fn Record.note_deadlines(edit self, now: Moment) {
  for name in @agents.keys() {
    if @absent_until(name) is some(grace_end) and now >= grace_end {
      @note_disappearance(name, grace_end)
    }
  }

  for assignment in @attempts.keys() {
    if @attempts[assignment].is_running() and now >= @deadline(assignment) {
      @attempts[assignment].failure = Failure { outcome: :timed_out, at: now }
    }
  }
}
