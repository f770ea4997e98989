# Reviews

## 2027-01-07, of 394d88d

Tried on the built server, over real sockets: odd text, huge numbers, and lines that are too long or
cut off; wrong tokens and another researcher's job; repeats; workers that fall silent, stop in
mid-line or flood it; `LIMIT` at the edge of a gap, during a failure and across restarts; a data
folder that's cut short, linked or already in use; 101,000 jobs; two gangs of 1,024 at once; and
many `LIMIT`s at once on a full cluster. Disk faults and changes of the clock weren't tried.

### Bugs

**1. One researcher's `LIMIT`s hold up every change, and another's finished job ends as `timed_out`.**

Input:
1. 1,984 workers of 65536 MiB each run a one-machine job, with limits spread from 2 to 24 hours.
2. 7,500 jobs wait, each for 1 to 64 machines of 32768 MiB.
3. 60 workers of 1024 MiB sign in. Bob submits 60 jobs of `1 1024 3600`, which start on them.
4. Job 1's worker disconnects, signs in with `WORKER`, says `STOPPED 1 1` and disconnects again. Job 1
   now has the reservation and shows `recalled=disappeared`, so the order is strict.
5. Ann's running job 2 has 6 seconds left. Bob sends `LIMIT job 7200` for each of his jobs, on 60
   connections at once. A second later, job 2's only member says `DONE 2 1`.

Right answer: `OK`, and job 2 is `completed`. Its last member confirmed 5 seconds before the
deadline, on a live connection, and the disk was sound. Without step 4, that's what happens, and all
60 `LIMIT`s take 0.4 seconds.

What it did, in three runs of three: the `LIMIT`s took 13 to 18 seconds, and a `SUBMIT` waited as
long. The `DONE` got `ERR stale`, the member was recalled, and job 2 ended as `timed_out`, so it never
runs again. `PING` and `STATUS` were answered at once throughout. With 40 `LIMIT`s, a `DONE` that was
10 seconds early was lost in one run of two. With 448 large workers and 2,000 waiting jobs, 40 took
under a second.

**2. A job is offered to a worker that missed its last offer, while a sound one is free (minor).**

Input: worker `small`, of 1024 MiB, declines a job, which is then canceled. Workers a, b, c and d have
65536 MiB. `run 2 32768 86400 x` runs on a and b, and `big 3 32768 3600 x` waits with the reservation.
Once `small` has rested for its 10 seconds, send `SUBMIT long 1 1024 604800 x`.

Right answer: c gets the offer. It's idle, and the reservation can spare it. NOTES.md says "Among the
idle machines that fit, those that missed their last offer are used last".

What it did: `small` got the offer. When it declined again, attempt 2 went to c.

### Gaps for the owner to decide

README.md or NOTES.md allows each of these, and each was seen.
- **A longer limit can keep the oldest waiting job out for a year.** Ann's 60-second job was running,
  and Bob's was reserved to follow it. Her `LIMIT 1 31622400` moved his start back by 366 days. This
  is the open question in NOTES.md.
- **One dead machine with a long grace can idle the rest.** A job on all four workers was recalled
  while one, with a grace of 900 seconds, was absent. 75 seconds later, the other three were still
  idle and a 1-second job was still waiting. The recalled job's `reserved` kept showing the present,
  though it couldn't be offered for about 14 more minutes.
- **One worker that always declines can keep long jobs waiting without end.** With two workers, the
  oldest job needed both, and one declined each offer. The sound one stayed idle for the 75 seconds
  watched, while a one-machine job of 9,000 seconds waited. The gap is only ever the other's rest,
  which is an hour at most.
- **Any worker token can take over an absent member.** A new connection resumed as b and said `DONE`,
  and the job completed. Nothing ties a name to the token that signed it in.
- **One researcher can make the server forget everyone's ended jobs.** There's no quota on them, and
  submitting and canceling 101,000 jobs took 9 seconds, here under ten names. A forgotten job gets
  `ERR missing`, and sending its `SUBMIT` again queues it anew.
- **The strict order goes by one lost member.** With two lost, a week-long job took the small machine,
  and the next job's reserved start moved back by a week. The owner has already settled this one.
