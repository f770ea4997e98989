# Notes

## Open questions about the spec
None is open.

## Rules that must always hold
1. My job never starts until every one of its machines has accepted the same attempt.
2. My job gets all the machines that I asked for, each with enough memory and no other job, or none.
3. No younger job pushes back the start that was reserved for mine, either by filling a gap while
   mine is the oldest, or when an older job fails or times out. While my job has the reservation,
   no change of any job's time limit pushes it back either.
4. My job isn't called complete until every member has confirmed the same attempt.
5. If a member fails to accept, or disappears before it has confirmed, reported failure, stopped or
   been dropped, the whole gang is recalled. My job is queued again in its old place, even after
   another member's `FAILED`, unless I've canceled it.
6. A job that the server has acknowledged is never lost, and nobody but me can cancel it or change
   its time limit.
7. A job that fails or overruns while all its machines stay in contact ends as `failed` or
   `timed_out`, whichever it did, and never runs again.
8. My job never ends as `failed` or `timed_out` because a member was absent, and a pause of the
   server never turns a member's disappearance into a drop.
9. A lost connection or a restart of the server costs my running job nothing, if each absent member
   resumes within its grace, before the attempt is given up for another reason.
10. My job is never offered again while a member that lost contact may still be running it under its
    grace, even if the running server's clock is set forward.
11. Once a change of its time limit gets `OK`, my job is timed out by that limit and no earlier one,
    even after a restart. A change that's refused leaves everything as it was.
12. Nothing that another researcher is told depends on my job's task.

## Other rules

### The schedule
- Jobs are served in the order they were submitted. Any job can hold the reservation, whatever its
  size, and only one does at a time. So only the strict order protects a second recalled job.
- A job that needs more machines than the server knows of waits without a reservation, and the next
  oldest gets one. Once enough have called in, it has first claim again, but it waits for the jobs
  that began meanwhile.
- While the order is strict, the first younger job that's failing or can't be offered holds up the
  rest, unless the known machines could never run it.
- The schedule books a job's machines for 40 seconds more than its time limit, which is the time to
  accept and to stop.
- A reservation moves forward when jobs end early. An older job that's failing takes it over until
  its members have stopped, and a recalled job keeps it while its members are stopping.
- A longer limit is judged as if the job that's first in line already had the reservation, even if
  no pass has given it that yet.
- A worker that disappears still counts toward a reservation for 5 minutes, so younger jobs can't
  take the oldest job's machines during a restart. Then it's forgotten.
- Among the machines that a job may take, those that missed their last offer are used last, and
  otherwise the smallest are used first. For a job that runs past the reserved start, they include
  as many as the reservation can spare. A worker that's away or absent, or that missed its last
  offer, never makes another count as spare.

### Attempts
- A job is queued again without limit, so one that crashes its machines keeps coming back until its
  owner cancels it.
- A member that has accepted may still decline, until the job starts.
- A member that has confirmed is free for other work at once, and may disappear without a recall. If
  the job is recalled later, its confirmation is void.
- A time limit takes up to a second to notice. A `FAILED` that comes first still counts.
- A failing job's time limit no longer applies. If it's canceled, it ends at once, and still shows
  `recalled=failed` or `recalled=timed_out`.
- Neither a time limit nor a grace that has begun pauses while the server can't save. So if `DONE`
  gets `ERR down` until the limit has passed, a job that finished in time is recalled for
  `timed_out`.

### Losing a member
- A lost connection is a disappearance at once, unless the worker is running a job and has a grace.
  A restart of the server loses every connection.
- `by` names the first member that was seen to disappear, except after a `FAILED` or the time limit,
  when it names the absent member with the lowest rank.
- A `RESUME` is stale once the grace has run out or the time limit has passed, even if no pass has
  noticed that yet.
- If a started member is lost before its `STOPPED`, its job waits afresh until 30 seconds after its
  grace, once for each member. That's the grace that it started with, which may be 0. The schedule
  still goes by the earlier booking. If the member has signed in again and an older job's reserved
  start is waiting for it, it's given up on at that start, because of rule 3.

### Dropping a member
- A recalled member that's connected has its whole 30 seconds to stop, however late the recall is.
- For a member that's only dropped at a late line, a line has arrived once its last byte has, and it
  gets its reply before the `DROPPED`. Until then its job waits for it, and no job can have that
  machine, even at a reserved start. A grace no longer makes it such a member once it has
  disappeared.
- Any other member is dropped when its 30 seconds are up, but only once the server has read all that
  it had sent by then, and found it still in contact.

### Rests
- A worker that declines an offer, ignores it or disappears before answering gets no offer for 10
  seconds. That doubles each time in a row, up to an hour, but never outlasts the time that the
  missed job had booked it for.
- A member that accepts, and then declines, or disappears before its `DONE`, `FAILED` or `STOPPED`,
  has missed that offer too, once for each attempt, as if it had never accepted. That holds after a
  recall, and for a restart of the server, but not for being dropped, or for an absence that it
  resumes from. Its rest never outlasts the time that it was booked for when it disappeared.

### Everything else
- A job's name belongs to it until the job is forgotten, so running it again takes a new name.
- Every researcher can see every job, apart from its task. Anyone with a worker token can be offered
  a job, and so see its task.
- A researcher's connection is closed after 10 minutes of silence.
- Offers, rests, reserved starts and the 5 minutes for an idle worker that's away go by the server's
  clock, as time limits do.
