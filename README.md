# Seismic gang job queue

A TCP queue that starts a job on many workers at once, or on none. It reserves a start for the
oldest job that has to wait, and fills the gap with jobs that won't delay it. If a member fails to
accept or disappears, the whole gang is recalled and the job is queued again. Jobs are kept on disk.

## Running it

    stet build
    export RESEARCHER_TOKENS=ann:ann-0123456789abcdef WORKER_TOKENS=cluster:cluster-0123456789abcdef
    tmp/main --listen 127.0.0.1:7000 --data data

Each setting is a list of `name:token` pairs, separated by commas. Make real tokens from 16 random
bytes. Connections aren't encrypted, so keep the server on a private network.

To try it, open three connections, as with `nc 127.0.0.1 7000`, and send the lines marked `>`. Paste
them, since a worker has 10 seconds to accept and mustn't be silent for 30.

    ann > RESEARCHER ann-0123456789abcdef
    ann < OK
    a   > WORKER cluster-0123456789abcdef a 65536
    a   < OK
    b   > WORKER cluster-0123456789abcdef b 65536
    b   < OK
    ann > SUBMIT north-sea 2 32768 3600 migrate --survey 7
    ann < OK 1
    a   < OFFER 1 1 2 32768 3600 migrate --survey 7
    b   < OFFER 1 1 2 32768 3600 migrate --survey 7
    a   > ACCEPT 1 1
    a   < OK
    b   > ACCEPT 1 1
    b   < OK
    a   < START 1 1 0 a
    b   < START 1 1 1 a
    a   > DONE 1 1
    a   < OK
    b   > DONE 1 1
    b   < OK
    ann > QUEUE
    ann < OK 0

## The protocol

A request is one line of words with single spaces between them. Its reply is `OK …` or `ERR word`,
and src/refusal.stet explains each word. After `ERR down`, the request may or may not have been
saved, and it's safe to send again. The connection is closed after a failed sign-in, an unknown
command or a line of over 2,048 bytes.

A name is 1 to 64 letters, digits, `-`, `_` or `.`. Memory is in MiB for each machine. A task is
UTF-8 with no tabs or other control characters.

### Researchers

| Request | Reply |
|-|-|
| `RESEARCHER token` | `OK`. This comes first. |
| `SUBMIT name machines memory seconds task…` | `OK job`. The task is the rest of the line, which workers get as it is. Sending the same line again returns the same job. |
| `STATUS job` | `OK` and the job's fields, as `key=value` |
| `CANCEL job` | `OK`, if it's yours and hasn't ended |
| `QUEUE [after-job]` | `OK n`, and a line for each of the next 1,000 open jobs, oldest first |
| `WORKERS` | `OK n`, and a line for each worker |

A job's `state` is `waiting`, `offered`, `running`, `failing`, `completed`, `failed`, `timed_out` or
`canceled`. `reserved` is when the job with the reservation is due to be offered.
`awaited` lists the members that have yet to accept or confirm. `recalled` and `by` say why the last
attempt was given up, and which member caused that.

When a member says `FAILED`, the others that haven't confirmed are recalled, and the job is
`failing`. It's still open, and keeps its place. It ends as `failed` once each of them has stopped
or been dropped, and at once if there are none. A member is only dropped when it sends some other
line than its `STOPPED` after its 30 seconds to stop. If one of them disappears first, the job is
queued again.

At its time limit, the members that haven't confirmed are recalled, and the job is `failing` in the
same way, except that it ends as `timed_out`.

### Workers

An agent signs in with `WORKER token name memory`, and stays connected. Between replies, the server
sends it these lines:

| The server sends | The agent |
|-|-|
| `OFFER job attempt machines memory seconds task…` | Answers `ACCEPT job attempt` or `DECLINE job attempt` within 10 seconds, and doesn't start yet. |
| `START job attempt rank leader` | Runs the task, and then says `DONE job attempt` or `FAILED job attempt`. Ranks count from 0, and `leader` names the worker with rank 0. |
| `RECALL job attempt cause` | Stops that attempt, and then says `STOPPED job attempt` within 30 seconds, even if it never heard of it. |
| `DROPPED` | Took too long to stop. The connection is closed. |

An answer that crosses with a recall gets `ERR stale`. The agent should send `PING` every 10
seconds. If it loses its connection, or gets no reply for 20 seconds, **it has to stop its task**
before it signs in again. The server can't stop a machine that it can't reach, so it waits 30
seconds after a disappearance before it offers a job that had started to anyone else.

### Limits

There can be 2,048 workers and 10,000 open jobs, or 1,000 for one researcher. A job can ask for
1,024 machines and 366 days, and its task can have 1,024 bytes. Once there are 100,000 jobs in all,
those that ended first are forgotten. To reach those limits, allow the server 4,096 open files.

## What's proved

About every change to the saved data, including any that's added later (`State.rules` in
src/state.stet):
- A job is offered to exactly as many different workers as it asked for. Until it confirms or the
  attempt ends, each of them is connected, has enough memory and has no other job.
- A worker only runs an attempt that has started, and none is left on an attempt that's over.
- A job that had started isn't offered again, and doesn't end as failed or timed out, until each
  recalled member has stopped or been given up on.
- If a member is recorded as cut off before it has confirmed, reported failure or stopped, its job
  is queued again in its old place. That leaves out a member whose time to stop is already up,
  which the claims about a pass, a sign-in and a late line cover.
- A failing job is never queued again while its recalled members all stay connected. Unless it's
  canceled, it ends as failed or timed out, whichever it was recalled for. A job that has ended
  stays as it ended, and no job is replaced, or removed before it ends.
- If enough machines were due to be free for a job's reserved start, they still are, and that start
  doesn't move back except to the present. The exceptions are that an older job gets an offer or the
  reservation, or that a large enough machine is forgotten or comes back too small. If the older job
  only has the reservation while it's failing or its members stop, the machines stay due in time.

About each request (src/gangs.stet):
- `ACCEPT`, `DECLINE`, `DONE`, `FAILED` and `STOPPED` are taken exactly when the server is waiting
  for that answer from that worker, and change no other job. The last `ACCEPT` starts the job, the
  last `DONE` completes it, and a failing job ends at its last `STOPPED`.
- A late line drops its sender exactly when it's stopping an attempt that's failing, and its time to
  stop is up. That counts as its stop, and changes no other job.
- `CANCEL` is taken exactly when the job is open and belongs to the researcher who asks.
- `DECLINE`, `FAILED`, `CANCEL` and signing in again recall the rest of the gang.

About each scheduling pass, given which connections have ended:
- A job is queued again if it lost a member that it was waiting for, whatever the time, or if its
  offer ran out. Otherwise a running job is recalled for `timed_out` just if its limit has passed,
  and is then failing. A job that was already failing is left as it is.
- When the pass ends an attempt, each member still on it is recalled with 30 seconds to stop.
- The oldest queued job that the machines could run is reserved the first time at which enough are
  due to be free, unless an older job was offered in that pass. With every gap filled, they still
  are.
- While the job with the reservation is failing or its members are stopping, each younger job that's
  left waiting still has its machines due to be free as early as before. The exceptions are that a
  job older than itself was offered in that pass, or that a large enough machine was forgotten.
- No job is left waiting that idle workers could take, unless it might keep them past an older job's
  reserved start, its last attempt is still stopping, or an older job holds it up during a recall.

About one job (src/job.stet):
- It starts exactly when the last member of its current attempt accepts, and it's complete exactly
  when the last one confirms. An answer that's late, repeated, from a stranger or for another
  attempt changes nothing.

About one run of the planner (src/planner.stet), for the machines and the queue that it's given:
- A job is placed exactly when it fits on what the older jobs have left, and isn't held up. That
  includes a long job on machines that the reservation can spare. It's held up if the job with the
  reservation can't start yet, and one between the two is left waiting that the machines could run.
- The reservation goes to the oldest job that's left waiting, among those that the machines could
  ever run. Its start couldn't have been earlier if no gap had been filled.

About privacy (src/reports.stet):
- The reply to `STATUS`, and each line of `QUEUE`, is the same whatever the stored tasks are.

### Where the proofs stop

- They start from an empty queue. Nothing checks that data from an earlier build meets them.
- They're about changes that finish. One that panics saves nothing, and it's only tested that none
  does.
- A member is only lost once its connection ends, which takes 30 seconds if it dies silently.
- The times to accept and to stop begin just before the change is saved, so a disk that stalls uses
  them up before the workers have been told.
- "Due to be free" goes by the declared time limits. A worker that's away, or late in stopping,
  still counts, so a job can start after its reserved time.
- They take the store's word for what its tables do.

## What's also checked before every save

These hold even for data from an earlier build:
- A job is never replaced, or removed before it ends.
- A worker is only told to start when its job has started, on that same attempt.
- When an attempt is over, none of its members is left on it.

## What's only tested

- Noticing that a connection has ended or gone quiet, running the passes, and sending each worker
  the line for its duty, with its rank and leader. The table of open connections is proved, but not
  its callers.
- That every late line from a member of a failing job gets it dropped, apart from its `STOPPED`, and
  that nothing else does.
- Which disappearances count as a missed offer, which workers are doubtful, and so can't stand in
  for another, and how long a worker rests.
- That a member which disappears after its recall gets a fresh 30 seconds to stop, and that no job
  is offered again while a member is still within its time to stop.
- That the oldest job is really offered by its reserved start when the fillers take all their time,
  and that every job that fits ends once the workers behave. Random histories check these and the
  rules in NOTES.md, with workers that come back with other memory.
- That nothing else a researcher is told depends on another's task, such as a refusal, a schedule or
  which jobs are listed. How long a reply takes isn't compared, and nor is a server that's so short
  of memory or disk that a task's size matters.
- That a valid job is taken while there's room, and that sending it again doesn't queue it twice.
- Sign-in, that each request is made under the name that signed in, the protocol, and that
  acknowledged requests survive crashes, power failures and disk faults.
- The limits on workers and open jobs, which test/full_cluster.py reaches over real sockets.

## How it's built

- **talk**, **researcher_session** and **worker_session** handle connections. **protocol** parses
  lines, and **reports** writes them.
- **scheduler** is the background task, and **presence** tells it which workers are connected.
- **gangs** carries out each request and each pass, and **dispatch** runs the planner. They never
  wait.
- **job**, **worker** and **planner** have the rules, and **state** has the stored tables.
- **consistency** and **bookings** say what every change has to keep true, and src/proofs/ has the
  terms that are only used along the way. None of them runs.
