# Notes

## Open questions about the spec
None is open. The owner has settled these:
- **May a running job's longer limit push back a younger job's reserved start?** No. It makes no
  difference which job is older (rule 19).
- **What if the oldest job needs more machines than the server knows of?** No start can be worked
  out for it, so it waits without a reservation, and the next oldest job gets one. The other choice
  would let one mistyped job stop the whole queue. Once enough machines have called in, it has first
  claim again, but it waits for the jobs that began meanwhile.
- **What if a job runs past its time limit, or a member says that the calculation failed?** The
  group is recalled and the job ends. It isn't queued again, since it would most likely do the same.
  But it first waits for the recalled members, in case one of them has died (rules 7, 8, 11 and 12).
- **How often is a job queued again?** Without limit. A job that crashes its machines keeps coming
  back until its owner cancels it.
- **Is a lost connection a disappearance?** Yes, at once, unless the worker is running a job and has
  a grace. It's then absent, and may resume. A restart of the server loses every connection.
- **Is the memory need for each machine, or for the whole job?** For each machine. A machine works
  on one job at a time.
- **Should a recalled job keep its machines even if it isn't the oldest?** There's one reservation.
  Only the strict order during a recall, below, protects a second recalled job.
- **Should time limits pause while the server can't save?** No. If `DONE` gets `ERR down` until the
  limit has passed, a job that finished in time is recalled for `timed_out`.
- **May a member that has signed in again be given up on early?** Yes, at an older job's reserved
  start.
- **Should the strict order last once a recalled job's members have stopped?** Yes, while the job
  with the reservation shows `recalled=disappeared`, and the worker in its `by` is away or resting.
- **Should the strict order wait for every member that disappeared?** No, it goes by the one worker
  in `by`. README.md gives the limitation.

## Rules that must always hold
1. My job never starts until every one of its machines has accepted the same attempt.
2. My job gets all the machines that I asked for, each with enough memory and no other job, or none.
3. When my job is the oldest, no job that fills a gap pushes back its reserved start.
4. My job isn't called complete until every member has confirmed the same attempt.
5. If a member fails to accept or disappears, the whole group is recalled, and my job is queued
   again in its old place.
6. A job that the server has acknowledged is never lost, and nobody but me can cancel it.
7. If a member disappears before it has confirmed, reported failure or stopped, another member's
   `FAILED` never costs me my job or its place.
8. A calculation that fails while all its machines stay in contact ends as `failed`, and never runs
   again.
9. Nothing that another researcher is told depends on my job's task.
10. When an older job fails or times out, no younger job pushes back the start that was reserved for
    mine.
11. If a member disappears before it has confirmed, reported failure, stopped or been dropped, my
    job is queued again in its old place, unless I've canceled it.
12. A job that overruns while all its machines stay in contact ends as `timed_out`, and never runs
    again.
13. A lost connection or a restart of the server costs my running job nothing, if each absent member
    resumes within its grace, before the attempt is given up for another reason.
14. My job is never offered again while a member that lost contact may still be running it under its
    grace.
15. My job never ends as `failed` or `timed_out` because a member was absent, and never completes
    without that member's confirmation.
16. Nobody but me can change my job's time limit.
17. Once a change of its time limit gets `OK`, my job is timed out by that limit and no earlier one,
    even after a restart.
18. A change of a time limit that's refused leaves everything as it was.
19. While my job has the reservation, no change of any job's time limit pushes back its start.
20. Setting a running server's clock forward never gets my job offered again while a lost member has
    grace left.
21. A pause of the server never turns a member's disappearance into a drop.

## Other rules
- Jobs are served in the order they were submitted. Any job can hold the reservation, whatever its
  size, and only one does at a time.
- While the job with the reservation is failing, is waiting for started members to stop, or was
  recalled for the disappearance of a worker that's away or resting, younger jobs are offered
  strictly in order. The first one that's failing or can't be offered holds up the rest, unless the
  known machines could never run it.
- A job's time limit counts from its start. The schedule books its machines for 40 seconds more,
  which is the time to accept and to stop.
- A reservation moves back only if a machine is lost or comes back with less memory, or an older job
  takes its turn. An older job that's failing takes its turn too, until its members have stopped. A
  reservation moves forward when jobs end early or are given shorter limits.
- A longer limit is judged as if the job that's first in line already had the reservation, even if
  no pass has given it that yet.
- A member that has confirmed is free for other work at once, and may disappear without a recall. If
  the job is recalled later, its confirmation is void.
- A member that has accepted may still decline, until the job starts. It then rests as if it had
  never accepted.
- A job that had started isn't offered again until each recalled member has stopped or been given up
  on. It keeps its reservation meanwhile.
- A grace begins only once the server has been able to save the loss, and a later restart doesn't
  extend it. It changes nothing for a worker that's idle or only has an offer.
- An absent member disappears when its grace runs out, when it signs in with `WORKER`, or when its
  attempt is given up for any reason. After a `FAILED` or the time limit, `by` names the absent
  member with the lowest rank. Otherwise it names the first member that was seen to disappear.
- A `RESUME` is stale once the grace has run out or the time limit has passed, even if no pass has
  noticed that yet. A grace that has begun doesn't pause while the server can't save.
- A recalled member that's connected has 30 seconds to stop, however late the recall is. It can't
  resume, so losing its connection is a disappearance at once.
- If a started member is lost before its `STOPPED`, its job waits until 30 seconds after its grace
  runs out, once for each member. That's the grace that it started with, which may be 0. Signing in
  with `WORKER` leaves it at most 30 seconds. The schedule still goes by the earlier booking. If the
  member has signed in again and an older job's reserved start is waiting for it, it's given up on
  at that start, because of rule 3.
- A member of a failing job, or one that started with a grace and hasn't disappeared, is only
  dropped at a line that surely arrived after its 30 seconds to stop. A line has arrived once its
  last byte has. If that line is its `STOPPED`, it has stopped. Any other line gets its reply first.
  Until then its job waits for it, and no job can have that machine, even at a reserved start.
- Any other member is dropped when its 30 seconds are up, but only once the server has read all that
  it had sent by then, and found it still in contact.
- A time limit takes up to a second to notice. A `FAILED` that comes first still counts.
- A failing job's time limit no longer applies. If it's canceled, it ends at once, and still shows
  `recalled=failed` or `recalled=timed_out`.
- A worker that declines an offer, ignores it or disappears before answering gets no offer for 10
  seconds. That doubles each time in a row, up to an hour, but never outlasts the time that the
  missed job had booked it for.
- A member that disappears after accepting, and before its `DONE`, `FAILED` or `STOPPED`, has missed
  that offer too, once for each attempt, as if it had never accepted. That holds after a recall, and
  for a restart of the server, but not for being dropped, or for an absence that it resumes from.
  Its rest never outlasts the time that it was booked for when it disappeared.
- A worker that disappears still counts toward a reservation for 5 minutes, so younger jobs can't
  take the oldest job's machines during a restart. Then it's forgotten. For a started member that's
  lost before its `STOPPED`, the 5 minutes begin when its grace runs out.
- A worker that's away or absent, or that missed its last offer, never makes another machine count
  as spare.
- Among the machines that a job may take, those that missed their last offer are used last, and
  otherwise the smallest are used first. For a job that runs past the reserved start, they include
  as many as the reservation can spare.
- While a worker is connected, no other connection can take its name. Any worker token can sign in
  under any name.
- A job's name belongs to it until the job is forgotten, so running it again takes a new name.
- Every researcher can see every job, apart from its task. Anyone with a worker token can be offered
  a job, and so see its task.
- A researcher's connection is closed after 10 minutes of silence.
- Deadlines go by the server's clock, so setting it forward can time jobs out. So do offers, rests,
  reserved starts and the 5 minutes for an idle worker that's away. But while the server is running,
  a grace and any member's time to stop are in real seconds, whichever way the clock is set.
