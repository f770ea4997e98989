// What each request does to a job and its workers. Each function edits a draft of the State, which
// is discarded if the request is refused. Nothing here waits.
import ./dispatch
import ./job { Recall }
import ./order { JobId, Mebibytes, Name }
import ./refusal { Refusal }
import ./state { State }
import ./worker { Assignment, Worker }

// A worker's connection that has ended.
pub data Departure { name: Name, session: Text }

pub fn cancel(edit state: State, researcher: Str, id: JobId, now: Moment) {
  if state.job(id).owner != researcher { fail Refusal.not_yours }
  _ = state.edit_job(id, job => job.recall(Recall { cause: :canceled }, now))
}

// The caller has made sure that no other connection has this name.
pub fn join(edit state: State, name: Name, memory: Mebibytes, session: Str) {
  if not state.workers.has(name) { return state.add_worker(name, Worker(memory, session)) }
  state.edit_worker(name, worker => worker.reconnect(memory, session))
}

pub fn accept(edit state: State, name: Name, assignment: Assignment, now: Moment) {
  job = state.edit_job(assignment.job, job => job.accept(name, assignment.attempt, now))
  :running(gang) = job.phase else return
  for rank, member in gang.members {
    state.edit_worker(member, worker => worker.start(assignment, rank, gang.members[0]))
  }
}

// A member that has confirmed is free for other work, and the job no longer depends on it.
pub fn confirm(edit state: State, name: Name, assignment: Assignment, now: Moment) {
  _ = state.edit_job(assignment.job, job => job.confirm(name, assignment.attempt, now))
  state.edit_worker(name, worker => worker.release())
}

// Makes one scheduling pass.
pub fn advance(edit state: State, departures: [Departure], now: Moment) {
  for departure in departures {
    // The worker may have come back on a new connection since.
    if state.workers.get(departure.name) is some(worker) and worker.has_session(departure.session) {
      disappear(edit state, departure.name, now)
    }
  }

  for (name, worker) in state.workers.all().to_list() {
    if worker.is_forgotten(now) { state.forget_worker(name) }
  }

  dispatch.make_offers(edit state, now)
}

fn disappear(edit state: State, name: Name, now: Moment) {
  state.edit_worker(name, worker => worker.disconnect(now))
}
