// What each request does to a job and its workers. Each function edits a draft of the State, which
// is discarded if the request is refused. Nothing here waits.
import ./job { Recall }
import ./order { JobId }
import ./refusal { Refusal }
import ./state { State }

pub fn cancel(edit state: State, researcher: Str, id: JobId, now: Moment) {
  if state.job(id).owner != researcher { fail Refusal.not_yours }
  _ = state.edit_job(id, job => job.recall(Recall { cause: :canceled }, now))
}
