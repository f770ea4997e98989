// The terms that the proofs in gangs.stet use along the way.
part of gangs

spec fn is_overdue(state: State, id: JobId, now: Moment) -> Bool {
  state.jobs.row(id) is some(job) and job.gang() is some(gang) and gang.deadline <= now
}

// If the job was due, its attempt is over. Otherwise it's as it was.
spec fn has_expired(id: JobId, is_due: Bool, before: State, after: State) -> Bool {
  earlier = before.jobs.row(id) else return after.jobs.row(id) is none
  later = after.jobs.row(id) else return false
  if not is_due { return later == earlier }
  later.is_same_attempt(earlier)
    and if earlier.phase is :offered(_) or before.has_absent_member(earlier) {
      later.phase is :waiting
    } else {
      later.is_timing_out(earlier)
    }
}
