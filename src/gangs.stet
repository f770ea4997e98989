// What each request does to a job and its workers. Each function edits a draft of the State, which
// is discarded if the request is refused. Nothing here waits.
import ./job { Recall }
import ./order { JobId, Mebibytes, Name }
import ./refusal { Refusal }
import ./state { State }
import ./worker { Worker }

// A worker's connection that has ended.
pub data Departure { name: Name, session: Text }

pub fn cancel(edit state: State, researcher: Str, id: JobId, now: Moment) {
  if state.job(id).owner != researcher { fail Refusal.not_yours }
  _ = state.edit_job(id, job => job.recall(Recall { cause: :canceled }, now))
}

// The caller has made sure that no other connection has this name.
pub fn join(edit state: State, name: Name, memory: Mebibytes, session: Str) {
  if not state.workers.has(name) { return state.add_worker(name, Worker(memory, session)) }
  state.edit_worker(name, worker => worker.reconnect(memory, session))
}

// Makes one scheduling pass.
pub fn advance(edit state: State, departures: [Departure], now: Moment) {
  for departure in departures {
    // The worker may have come back on a new connection since.
    if state.workers.get(departure.name) is some(worker) and worker.has_session(departure.session) {
      disappear(edit state, departure.name, now)
    }
  }

  for (name, worker) in state.workers.all().to_list() {
    if worker.is_forgotten(now) { state.forget_worker(name) }
  }
}

fn disappear(edit state: State, name: Name, now: Moment) {
  state.edit_worker(name, worker => worker.disconnect(now))
}
