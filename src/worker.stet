// One machine, and the rules for changing it. Other modules can't write its fields.
must only panic explicitly

import server/store
import ./order { JobId, Mebibytes, Name }
import ./timing { away_timeout }

// Each connection has a session id of its own.
pub type Link = connected(session: Text) | away(until: Moment)

// One attempt at one job.
pub data Assignment { job: JobId, attempt: Int }

// What the worker has been told to do. `leader` is the member whose rank is 0.
pub type Duty =
  | idle
  | offered(Assignment)
  | running(assignment: Assignment, rank: Int, leader: Name)

pub type Worker {
  pub readonly memory: Mebibytes,
  pub readonly link: Link,
  pub readonly duty: Duty = :idle,
}

pub Worker is store.Row

pub fn Worker.new(memory: Mebibytes, session: Str) -> Worker {
  Worker { memory, link: :connected(session) }
}

pub fn Worker.has_session(self, session: Str) -> Bool {
  @link is :connected(current) and current == session
}

pub fn Worker.can_be_offered(self) -> Bool { @duty is :idle and @link is :connected(_) }

pub fn Worker.is_forgotten(self, now: Moment) -> Bool { @link is :away(until) and now >= until }

pub fn Worker.reconnect(edit self, memory: Mebibytes, session: Str) {
  @memory = memory
  @link = :connected(session)
}

pub fn Worker.disconnect(edit self, now: Moment) { @link = :away(now + away_timeout) }

pub fn Worker.offer(edit self, assignment: Assignment) {
  require @can_be_offered()

  @duty = :offered(assignment)
}

pub fn Worker.start(edit self, assignment: Assignment, rank: Int, leader: Name) {
  require @duty == :offered(assignment)

  @duty = :running(assignment, rank, leader)
}

// The worker is running nothing.
pub fn Worker.release(edit self) { @duty = :idle }
