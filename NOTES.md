# Notes

## Open questions about the spec
- **What if the oldest job needs more machines than the server knows of?** No start can be worked
  out for it, so it waits without a reservation, and the next oldest job gets one. The other choice
  would let one mistyped job stop the whole queue. Once enough machines have called in, it has first
  claim again, but it waits for the jobs that began meanwhile.
- **What if a job runs past its time limit, or a member says that the calculation failed?** The
  group is recalled and the job ends. It isn't queued again, since it would most likely do the same.
- **How often is a job queued again?** Without limit. A job that crashes its machines keeps coming
  back until its owner cancels it.
- **Is a lost connection a disappearance?** Yes, at once. So restarting the server recalls every
  group, and its job starts over.
- **Is the memory need for each machine, or for the whole job?** For each machine. A machine works
  on one job at a time.

## Rules that must always hold
1. My job never starts until every one of its machines has accepted the same attempt.
2. My job gets all the machines that I asked for, each with enough memory and no other job, or none.
3. When my job is the oldest, no job that fills a gap pushes back its reserved start.
4. My job isn't called complete until every member has confirmed the same attempt.
5. If a member fails to accept or disappears, the whole group is recalled, and my job is queued
   again in its old place.
6. A job that the server has acknowledged is never lost, and nobody but me can cancel it.
