// How long the server waits for a worker.
import ./order { Need }

pub const accept_timeout = 10s  // for every member to accept an offer
pub const stop_timeout = 30s    // for a member to stop after a recall

// The latest that a job which is offered now can keep its machines. Its members may take until the
// last moment to accept, run to the time limit, and then take until the last moment to stop.
pub fn held_until(need: Need, now: Moment) -> Moment {
  now + accept_timeout + need.duration() + stop_timeout
}
