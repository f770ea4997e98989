// One machine, and the rules for changing it. Other modules can't write its fields.
must only panic explicitly

import server/store
import ./order { Mebibytes }
import ./timing { away_timeout }

// Each connection has a session id of its own.
pub type Link = connected(session: Text) | away(until: Moment)

pub type Worker { pub readonly memory: Mebibytes, pub readonly link: Link }

pub Worker is store.Row

pub fn Worker.new(memory: Mebibytes, session: Str) -> Worker {
  Worker { memory, link: :connected(session) }
}

pub fn Worker.has_session(self, session: Str) -> Bool {
  @link is :connected(current) and current == session
}

pub fn Worker.is_forgotten(self, now: Moment) -> Bool { @link is :away(until) and now >= until }

pub fn Worker.reconnect(edit self, memory: Mebibytes, session: Str) {
  @memory = memory
  @link = :connected(session)
}

pub fn Worker.disconnect(edit self, now: Moment) { @link = :away(now + away_timeout) }
