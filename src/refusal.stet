// Why a request was refused. The client gets "ERR" and the case's name.
pub type Refusal =
  | unknown     // There's no such command for this kind of client.
  | bad         // An argument is missing, extra, malformed or out of range.
  | denied      // The token is wrong.
  | name_taken  // A connected worker has that name, or a different job of this researcher's does.
  | missing     // There's no such job.
  | not_yours   // The job is another researcher's.
  | stale       // The server isn't waiting for that answer from this worker, or for it to resume.
  | ended       // The job has already ended.
  | refused     // The job's time limit can't be changed to that now.
  | full        // A quota is used up.
  | down        // The change couldn't be saved for sure, so it may or may not have been made.
