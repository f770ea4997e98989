// How long the server waits for a worker.
import ./order { Need }

pub const accept_timeout = 10s   // for every member to accept an offer
pub const stop_timeout = 30s     // for a member to stop after a recall
pub const silence_timeout = 30s  // for any line, before the worker counts as having disappeared

// How many seconds an agent may keep its task running after it has lost contact.
pub type Grace = Int where 0 <= it <= 900

// How long the schedule still counts on a worker that has disappeared. Without this, a restart of
// the server or of one agent would let younger jobs take the machines that a big job is waiting
// for.
pub const away_timeout = 5m

// A worker that fails to accept an offer gets no other for a while. That doubles each time in a
// row.
pub const first_rest = 10s
pub const longest_rest = 1h

// The latest that a job which is offered now can keep its machines. Its members may take until the
// last moment to accept, run to the time limit, and then take until the last moment to stop.
pub fn held_until(need: Need, now: Moment) -> Moment {
  claim result == now + 10s + need.duration() + 30s

  now + accept_timeout + need.duration() + stop_timeout
}

// When the grace of a worker that's lost now runs out.
pub fn end_of_grace(grace: Grace, now: Moment) -> Moment { now + Duration.from_seconds(grace) }
