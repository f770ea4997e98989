# Reviews

The bugs in the two reviews below have been fixed, except that a grace still begins only once the
loss is saved, as NOTES.md now says. So has the first gap. The owner has left the others as they are.

## 2027-01-07, of 394d88d

Tried on the built server, over real sockets: odd text, huge numbers, and lines that are too long or
cut off; wrong tokens and another researcher's job; repeats; workers that fall silent, stop in
mid-line or flood it; `LIMIT` at the edge of a gap, during a failure and across restarts; a data
folder that's cut short, linked or already in use; 101,000 jobs; two gangs of 1,024 at once; and
many `LIMIT`s at once on a full cluster. Disk faults and changes of the clock weren't tried.

### Bugs

**1. One researcher's `LIMIT`s hold up every change, and another's finished job ends as `timed_out`.**

Input:
1. 1,984 workers of 65536 MiB each run a one-machine job, with limits spread from 2 to 24 hours.
2. 7,500 jobs wait, each for 1 to 64 machines of 32768 MiB.
3. 60 workers of 1024 MiB sign in. Bob submits 60 jobs of `1 1024 3600`, which start on them.
4. Job 1's worker disconnects, signs in with `WORKER`, says `STOPPED 1 1` and disconnects again. Job 1
   now has the reservation and shows `recalled=disappeared`, so the order is strict.
5. Ann's running job 2 has 6 seconds left. Bob sends `LIMIT job 7200` for each of his jobs, on 60
   connections at once. A second later, job 2's only member says `DONE 2 1`.

Right answer: `OK`, and job 2 is `completed`. Its last member confirmed 5 seconds before the
deadline, on a live connection, and the disk was sound. Without step 4, that's what happens, and all
60 `LIMIT`s take 0.4 seconds.

What it did, in three runs of three: the `LIMIT`s took 13 to 18 seconds, and a `SUBMIT` waited as
long. The `DONE` got `ERR stale`, the member was recalled, and job 2 ended as `timed_out`, so it never
runs again. `PING` and `STATUS` were answered at once throughout. With 40 `LIMIT`s, a `DONE` that was
10 seconds early was lost in one run of two. With 448 large workers and 2,000 waiting jobs, 40 took
under a second.

**2. A job is offered to a worker that missed its last offer, while a sound one is free (minor).**

Input: worker `small`, of 1024 MiB, declines a job, which is then canceled. Workers a, b, c and d have
65536 MiB. `run 2 32768 86400 x` runs on a and b, and `big 3 32768 3600 x` waits with the reservation.
Once `small` has rested for its 10 seconds, send `SUBMIT long 1 1024 604800 x`.

Right answer: c gets the offer. It's idle, and the reservation can spare it. NOTES.md says "Among the
idle machines that fit, those that missed their last offer are used last".

What it did: `small` got the offer. When it declined again, attempt 2 went to c.

### Gaps for the owner to decide

README.md or NOTES.md allows each of these, and each was seen.
- **A longer limit can keep the oldest waiting job out for a year.** Ann's 60-second job was running,
  and Bob's was reserved to follow it. Her `LIMIT 1 31622400` moved his start back by 366 days. This
  is the open question in NOTES.md.
- **One dead machine with a long grace can idle the rest.** A job on all four workers was recalled
  while one, with a grace of 900 seconds, was absent. 75 seconds later, the other three were still
  idle and a 1-second job was still waiting. The recalled job's `reserved` kept showing the present,
  though it couldn't be offered for about 14 more minutes.
- **One worker that always declines can keep long jobs waiting without end.** With two workers, the
  oldest job needed both, and one declined each offer. The sound one stayed idle for the 75 seconds
  watched, while a one-machine job of 9,000 seconds waited. The gap is only ever the other's rest,
  which is an hour at most.
- **Any worker token can take over an absent member.** A new connection resumed as b and said `DONE`,
  and the job completed. Nothing ties a name to the token that signed it in.
- **One researcher can make the server forget everyone's ended jobs.** There's no quota on them, and
  submitting and canceling 101,000 jobs took 9 seconds, here under ten names. A forgotten job gets
  `ERR missing`, and sending its `SUBMIT` again queues it anew.
- **The strict order goes by one lost member.** With two lost, a week-long job took the small machine,
  and the next job's reserved start moved back by a week. The owner has already settled this one.

## 2027-01-07, of 27e5a56

The code is the same as in the review above, so its two bugs stand. This one looked elsewhere.

Tried on the built server: writes that fail; syncs that fail, are slow or stall; a paused process;
upgrading from three earlier builds with jobs in progress, and going back; 110,000 jobs in 256 MB;
2,048 members with the longest names resuming beside 9,900 waiting jobs, and paging through those;
pipelined and half-closed connections; hanging up straight after `DONE`; using up the connections;
and a job that every worker declines. Changes of the clock were tried in tests that run the real
main, and that aren't committed. Nothing that had been acknowledged was found missing.

### Bugs

**1. After a pause of a few seconds, a job ends as `failed` though a member disappeared.**

Input:
1. `j 2 1 1000 x` runs as job 1 on a and b. a says `FAILED 1 1`, so b is recalled. b keeps sending
   `PING` while it's stopping.
2. 26 seconds after the recall, the server is paused for 5 seconds (`SIGSTOP`, then `SIGCONT`).
3. At 27 seconds b sends `PING`. At 28 its connection closes, with no `STOPPED`.

Right answer: the job is queued again, with `recalled=disappeared by=b`, by rules 7 and 11 in
NOTES.md. b disappeared within its 30 seconds, and sent nothing after them. README.md says "A member
is only dropped when it sends some other line than its `STOPPED` after its 30 seconds to stop".

What it did, in three runs of three: `state=failed recalled=failed by=a`, so the job never runs again.
A pause of 31 seconds does the same to a member that sends `PING` at 5 seconds and is gone at 6, even
with a grace of 900. If the recall was for the time limit, the job ends as `timed_out`. Without that
pause, or without that `PING`, the job is queued again.

**2. Setting the clock forward offers a job again while an absent member may still be running it.**

Input: `north-sea 2 32768 86400 migrate` runs on a and b, and c and d are idle. a has a grace of 900
seconds, and its connection closes. Three seconds later, the server's clock is put forward 20 minutes.

Right answer: the job isn't offered again until a's 900 seconds have really passed (rule 14), and a
can resume meanwhile (rule 13). NOTES.md only warns that setting the clock forward "can time jobs
out", and this job had nearly a day left.

What it did: b was recalled, and at its `STOPPED`, b and c got `OFFER 1 2`. That was under 10 seconds
into a's grace, so two attempts could write the same output. a was gone from `WORKERS`, and its
`RESUME` got `ERR stale`. The job is also offered again at once if the server restarts with its clock
an hour slow, and that's put right before the members resume.

**3. A grace doesn't begin while the server can't save (minor).**

Input: b runs job 1 with a grace of 5 seconds. Writes begin to fail, and b's connection closes. They
work again after 15 seconds, and 2 seconds later b sends `RESUME`.

Right answer: `ERR stale`, as with a sound disk. NOTES.md says "A grace doesn't pause while the server
can't save", and that a `RESUME` is stale after the grace "even if no pass has noticed that yet".

What it did: `OK`. At the end of the 15 seconds, `WORKERS` still showed b with `link=connected`.

### Gaps for the owner to decide

An owner could fairly accept each of these, and each was seen.
- **One job that every agent declines puts the whole cluster to rest.** With eight sound workers,
  Bob's one-machine job was offered to each in turn, 41 times in 160 seconds, and each one's rest
  doubled every round. Ann's job for all eight got no offer. A filler does the same to the idle
  machines, and only its owner can cancel it. The rests outlast the job: once a filler was canceled
  after 5 minutes, all eight were idle, and Ann's start was still 5 minutes off. NOTES.md lets that
  reach an hour.
- **One researcher's idle connections can cost another a running job.** With 4,096 open files, Bob
  held about 3,000 connections. Ann's member lost its own, got `ERR full` at each `RESUME` for all of
  its 20 seconds of grace, and her job was recalled. No room is kept for workers.
- **A disk that stalls can start a second attempt beside the first.** The save of a recall took 33
  seconds. A member with no grace got `RECALL`, and `DROPPED` a second later, as attempt 2 started on
  other machines. README.md names the stall, but not the overlap.
- **Fillers can take a gang's machines as its members confirm one by one.** The oldest job needed two
  machines, and was reserved for the next day. Another job's two members finished early, 20 ms apart.
  Each machine counted as spare, and went to a younger, week-long job, so the oldest still had a day
  to wait. With two gangs of 1,024 ending together, just one of the next two such jobs started.
- **Setting the clock back idles a sound worker, and `WORKERS` doesn't show why.** A worker declined
  once, rested, and completed a job. The clock then went back 20 minutes. For the 8 minutes watched, a
  job that fitted got no offer, while the worker showed `state=idle` with no `rests_until`.
- **A researcher's name may have a space.** `Ann Lee:token` is accepted, and `STATUS` then shows
  `owner=Ann Lee`, which a client can't split into `key=value` words.
