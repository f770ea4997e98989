# Seismic gang job queue

This server shares a cluster among researchers whose calculations need many machines at once. A
researcher submits a job, with how many machines it needs, how much memory, and a time limit. An
agent on each machine, called a *worker*, stays connected over TCP and is told what to run.

The workers that are chosen for a job are its *gang*, and each is a *member*. They all start
together, or none of them does. The server reserves a start for the oldest job that has to wait, and
fills the gap with jobs that won't delay it. If a member fails to accept or disappears, the whole
gang is recalled, and the job is queued again for another *attempt*. Jobs are kept on disk, and a
running one can ride out a lost connection or a restart of the server.

## A first job

Run these commands from the top of the project. They build the server, start it with an empty queue,
run one job on two pretend workers, and stop it again. The example needs Python 3.

    stet build
    export RESEARCHER_TOKENS=ann:ann-0123456789abcdef WORKER_TOKENS=cluster:cluster-0123456789abcdef
    tmp/main --listen 127.0.0.1:7000 --data "$(mktemp -d)" &
    python3 examples/first_job.py 7000
    kill $!

The script plays the researcher Ann and the workers a and b. After the server's own notices, it
prints each line that they send (`>`) and receive (`<`). Ann asks for 2 machines with 32768 MiB
each, for up to 3600 seconds. Neither is told to start until both have accepted, and the job leaves
the queue once both are done.

    ann > RESEARCHER ann-0123456789abcdef
    ann < OK
    a   > WORKER cluster-0123456789abcdef a 65536
    a   < OK
    b   > WORKER cluster-0123456789abcdef b 65536
    b   < OK
    ann > SUBMIT north-sea 2 32768 3600 migrate --survey 7
    ann < OK 1
    a   < OFFER 1 1 2 32768 3600 migrate --survey 7
    b   < OFFER 1 1 2 32768 3600 migrate --survey 7
    a   > ACCEPT 1 1
    a   < OK
    b   > ACCEPT 1 1
    b   < OK
    a   < START 1 1 0 a
    b   < START 1 1 1 a
    a   > DONE 1 1
    a   < OK
    b   > DONE 1 1
    b   < OK
    ann > QUEUE
    ann < OK 0

## Running it for real

Give `--data` a folder that lasts, which is `data` by default. `RESEARCHER_TOKENS` and
`WORKER_TOKENS` are each a list of `name:token` pairs, separated by commas. Make real tokens from 16
random bytes. Connections aren't encrypted, so keep the server on a private network.

The server may print two notices as it starts, and neither stops it:
- **`BACKUP_SENT`.** It knows of no backup outside this machine. `stet deploy backup` writes a tool,
  out/backup, that copies a running server's data. Set `BACKUP_SENT` to the folder where
  `out/backup send` writes its receipt, or to `none` if you don't need a backup.
- **`DATA_THERE`.** The data folder was empty, so it has begun a new queue. Set `DATA_THERE=1` from
  then on, and it will refuse to start if its data is missing.

## The protocol

A request is one line of words with single spaces between them. Its reply is `OK …`, or else `ERR`
and one of these words:

| The word | What it means |
|-|-|
| `unknown` | There's no such command for this kind of client, or it hasn't signed in yet. |
| `bad` | An argument is missing, extra, malformed or out of range, or the line has over 2,048 bytes. |
| `denied` | The token is wrong. After many wrong tries from a public address, any token under 16 bytes gets this for a while. |
| `name_taken` | A connected worker has that name, or a different job of yours does. |
| `missing` | There's no such job, or it ended long ago and has been forgotten. |
| `not_yours` | The job is another researcher's. |
| `stale` | The server isn't waiting for that answer from this worker, or for it to resume. |
| `ended` | The job has already ended. |
| `refused` | The job's time limit can't be changed to that now. |
| `full` | There's no room for another job, worker or connection. See "Limits". |
| `down` | The server couldn't be sure of saving the change, so it may or may not have been made. It's safe to send again. |

The connection is closed after a failed sign-in, an unknown command or a line that's too long.

A name is 1 to 64 letters, digits, `-`, `_` or `.`. Memory is in MiB for each machine. A task is
UTF-8 with no tabs or other control characters.

### Researchers

| Request | Reply |
|-|-|
| `RESEARCHER token` | `OK`. This comes first. |
| `SUBMIT name machines memory seconds task…` | `OK job`. The task is the rest of the line, which workers get as it is. Sending the same line again returns the same job. |
| `STATUS job` | `OK` and the job's fields, as `key=value` |
| `CANCEL job` | `OK`, if it's yours and hasn't ended |
| `LIMIT job seconds` | `OK`, if it's yours and that can be its whole time limit. See below. |
| `QUEUE [after-job]` | `OK n`, and a line for each of the next 1,000 open jobs, oldest first |
| `WORKERS` | `OK n`, and a line for each worker |

A job's `state` is `waiting`, `offered`, `running`, `failing`, `completed`, `failed`, `timed_out` or
`canceled`. `reserved` is when the job with the reservation is due to be offered.
`awaited` lists the members that have yet to accept or confirm, and `absent` those that have lost
their connection and may still resume, in order of rank. `recalled` and `by` say why the last
attempt was given up, and which member caused that.

A worker's `link` is `connected`, `absent`, or `away` if it has disappeared, and its `grace` is
shown if it has one. One that has missed an offer *rests*, and gets no other until `rests_until`.

When a member says `FAILED`, the others that haven't confirmed are recalled, and the job is
`failing`. It's still open, and keeps its place. It ends as `failed` once each of them has stopped
or been dropped, and at once if there are none. If one of them disappears first, the job is queued
again.

Such a member is only dropped at a line, other than its `STOPPED`, that surely arrived after its 30
seconds to stop. One that may have arrived in time drops nobody, however late it's read. So if the
server is paused as those seconds run out, no line that's sent during the pause counts as late.

At its time limit, the members that haven't confirmed are recalled, and the job is `failing` in the
same way, except that it ends as `timed_out`.

If a member is absent at a `FAILED` or at the time limit, the job is queued again at once, with
`recalled=disappeared`, and `by` names the first absent member.

### Changing a time limit

`LIMIT` sets the whole time limit of a `waiting` or `running` job, longer or shorter. A running
job's limit still counts from its start, so its `deadline` moves by the difference. The job keeps
its place and its attempt, and keeps the new limit if it's queued again. The line that submitted it
still returns it, and doesn't undo the change. The `OK` waits up to 3 seconds for the schedule to be
worked out again, so `reserved` is up to date by then.

It gets `ERR refused`, and changes nothing, in just these cases:
- The job is `offered` or `failing`. Try again once it's running or waiting.
- It's running, and its old deadline or its new one has been reached.
- It's running, and a longer limit would push back the reserved start, whichever job is older. It
  may run until 30 seconds before that start, or for as long as it likes on machines that the
  reservation can spare. A machine that's away or absent, or that missed its last offer, can't stand
  in for one.
- The same goes for the earliest start of every queued job, older or younger, while the order is
  strict during a recall (see below).

A shorter limit may move the reserved start forward, and then you may not get that time back.

### Workers

An agent signs in with `WORKER token name memory [grace]`, and stays connected. Between replies, the
server sends it these lines:

| The server sends | The agent |
|-|-|
| `OFFER job attempt machines memory seconds task…` | Answers `ACCEPT job attempt` or `DECLINE job attempt` within 10 seconds, and doesn't start yet. |
| `START job attempt rank leader` | Runs the task, and then says `DONE job attempt` or `FAILED job attempt`. Ranks count from 0, and `leader` names the worker with rank 0. |
| `RECALL job attempt cause` | Stops that attempt, and then says `STOPPED job attempt` within 30 seconds, even if it never heard of it. |
| `DROPPED` | Took too long to stop, and has to stop now, whatever its grace. The connection is closed. |

**Leave the time limit to the server.** The `seconds` in an `OFFER` is only the limit at that
moment. The job's owner may change it while it runs, and the members aren't told. So don't stop a
task when those seconds are up: the server sends a `RECALL` when its time has run out.

An answer that crosses with a recall gets `ERR stale`. The agent should send `PING` every 10
seconds. It has lost contact if its connection ends, or it gets no reply for 20 seconds. With no
grace, **it then has to stop its task** before it signs in again. The server can't stop a machine
that it can't reach, so it waits 30 seconds after a disappearance before it offers a job that had
started to anyone else.

### Riding out a lost connection

The grace is 0 to 900 seconds, and is 0 if it's left out. An agent that loses contact while it's
running a task may keep it running for that long. Meanwhile it closes its old connection, and tries
`RESUME token name job attempt` as the first line of a new one:

| The reply | The agent |
|-|-|
| `OK` | Carries on, with the same memory and a full grace for next time. It's sent the same `START` again, and **mustn't start a second copy**. If the task has ended, it says `DONE` or `FAILED`, even if it said so before and got no reply. |
| `ERR name_taken` | Tries again. The server takes 30 seconds to give up on a connection that has gone silent, so a shorter grace may not be enough. |
| `ERR down`, `ERR full` or none | Tries again. |
| `ERR stale` | Stops its task, and signs in with `WORKER`. The attempt is over, or no longer needs it. |
| `ERR denied` or `ERR bad` | Has the wrong token, or sent a malformed line. |

A refusal closes the connection. **When its grace runs out, the agent has to stop its task**, and it
always has to before it signs in with `WORKER`. That counts as a disappearance, and leaves it at
most 30 seconds to answer the `RECALL`. A member that has been recalled can't resume, and one that's
idle or only has an offer just signs in again.

The server counts the grace from when it has noticed the loss and been able to save it, which after
a restart is when it's back. A later restart doesn't extend it. Meanwhile the member is *absent*:
its job keeps running, the time limit keeps counting, and the other members can confirm. It
disappears if its grace runs out, or the attempt is given up for any reason. To ride out a restart,
choose a grace that covers the outage and the time for everyone to resume, which is about 5 seconds
for 2,048 members.

A long grace has a price when a machine really dies. Unless it signs in with `WORKER`, its job isn't
offered again until 30 seconds after its grace runs out, and it's counted on for 5 minutes after
that grace. Both also apply if it's lost between its recall and its `STOPPED`. So while it's
connected, a recalled member that started with a grace is only dropped at a late line, as in a
failing job.

### Setting the clock

While the server is running, setting its clock doesn't change how long a grace or the 30 seconds to
stop really last, to within a tenth of a second. Time limits go by the clock, so setting it forward
can time jobs out.

**Across a restart, everything goes by the clock**, since one that has been set forward looks like a
long outage. That can cut short a grace that had begun, and the job may then be offered again while
its lost member is still running it. So set the clock while the server is running, and give it a few
seconds to save that before you stop it.

### The order during a recall

A job is *recovering* while it's failing, or members that had started it are stopping, or the worker
whose disappearance recalled it is away or resting. While the job with the reservation is
recovering, younger jobs are offered strictly in order. That goes by just the one worker in `by`. If
the job lost two members, and that one is back and rested while the other is still away, gaps are
filled again. A younger job can then take a machine that's too small for the recalled job, and push
back the start that the next job had been reserved.

### Limits

There can be 2,048 workers and 10,000 open jobs, or 1,000 for one researcher. A job can ask for
1,024 machines and 366 days, and its task can have 1,024 bytes. Once there are 100,000 jobs in all,
those that ended first are forgotten. To reach those limits, allow the server 4,096 open files.

## Known limitations

The schedule can leave machines idle, or a job waiting, in these ways:
- One dead machine with a long grace can idle the rest, since its recalled job keeps the
  reservation, and shows the present as `reserved`, until it may be offered again.
- If the oldest job needs a worker that always declines, it keeps the reservation without end, and
  no job that's longer than that worker's rest can use its other machines.
- A job that every agent declines puts the whole cluster to rest, for up to an hour at a time, and
  those rests go on after its owner has canceled it.
- As a gang's members confirm one by one, each machine may count as spare and go to a long, younger
  job, where together they would have let the oldest job start early.
- Setting the clock back can leave a worker that once missed an offer resting again, and `WORKERS`
  may show no `rests_until` for it.

The server trusts those who have a token:
- Any worker token can sign in under any name, and so can resume and confirm as an absent member.
- One researcher can make it forget everyone's ended jobs by submitting and canceling 100,000, after
  which sending a forgotten job's `SUBMIT` again queues it anew.
- No room is kept for workers, so one researcher's idle connections can get a member `ERR full` at
  each `RESUME` until its grace has run out.

A disk that stalls for 30 seconds while a recall is saved can let the next attempt start before a
member with no grace has had time to stop. And a name in `RESEARCHER_TOKENS` may have a space, but
then a client can't split `STATUS` into `key=value` words.

## What's proved

`stet prove` shows that these hold for every queue and every order of events, as the server has
recorded them. They don't reach the network, so read also where the proofs stop, below.

### The brief's promises

- **Your job gets all of its machines, or none.** It's offered to exactly as many different workers
  as you asked for. Each has enough memory, and no other job until it confirms or the attempt ends.
- **It starts only when they've all accepted the same attempt, and is complete only when they've all
  confirmed it.** That happens at the last `ACCEPT` and the last `DONE`. An answer that's late,
  repeated, from a stranger or for another attempt changes nothing.
- **If a member fails to accept or disappears, the whole gang is recalled, and your job is queued
  again in its old place.** That holds until the member has confirmed, reported failure, stopped or
  been dropped. One that's running with a grace gets that long to resume.
- **The oldest waiting job is reserved the first time at which enough machines are due to be free,**
  if the known machines could ever run it. That leaves out a run of the scheduler which has just
  offered an older job.
- **Filling a gap never pushes that start back.** The machines stay due to be free for it, and it
  moves back only to the present, unless an older job gets an offer or the reservation, or a large
  enough machine is forgotten or comes back too small. If the older job only has the reservation
  while it recovers from a recall, the machines are still due to be free in time.
- **Gaps do get filled.** No job is left waiting that idle, rested workers could take, unless it
  might keep them past an older job's reserved start, its last attempt is still stopping, or an
  older job holds it up during a recall.

### The other promises

- **Your job is yours.** It's never replaced, or removed before it ends, and it stays as it ended.
  Only you can cancel it, which you can whenever it's open. Only you can change its time limit, and
  nothing else that you submitted can change. `STATUS` and each line of `QUEUE` never depend on a
  task.
- **A lost machine isn't taken for a failed calculation.** While a member is absent, your job never
  completes, fails or times out. While its recalled members all stay connected, a failing job is
  never queued again.
- **A running job is left alone** by the scheduler until its limit has passed or it loses a member.
  A member that has lost its connection can resume just while that attempt is running, within its
  limit and waiting for it, and it has grace left.
- **Your job isn't offered again until each recalled member that had started has stopped or been
  given up on.** One that started with a grace isn't given up on until 30 seconds after that has run
  out, unless it signs in with `WORKER` or is dropped at a late line. Setting the clock moves those
  times by just as much, except that no more than the whole of one is ever left.
- **A member is only dropped on evidence** that it was still in contact when its time to stop was
  up, unless it had already disappeared. So the server's own lateness isn't enough.
- **A new time limit moves a running job's deadline by the difference,** and changes no other job.
  A refused one changes nothing. Yours is always taken if the job is waiting, or is running within
  both limits, unless it's a longer one for a running job while another is queued.
- **A new time limit never delays the machines** for the job that has the reservation or is first in
  the queue. While a recovering job has the reservation and the machines for it, that goes for every
  queued job.

The exact claims are at the top of each function, and `State.rules` in src/state.stet has those that
any new kind of change has to keep too.

### Where the proofs stop

- They start from an empty queue. Nothing checks that data from an earlier build meets them. But
  every save does check that no open job is replaced or removed, that a worker is only told to start
  an attempt that has started, and that none is left on an attempt that's over.
- They're about changes that finish. One that panics saves nothing, and it's only tested that none
  does.
- A request is judged when the server gets to it, and not when it arrives. So an `ACCEPT` or `DONE`
  that's sent in time can be too late if it waits behind slow changes, or the server is paused.
- A member is only lost once its connection ends, which takes 30 seconds if it dies silently.
- They can't show that an agent stops its task when it should, or that a member which is dropped
  hears of it.
- The times to accept and to stop begin just before the change is saved, so a disk that stalls uses
  them up before the workers have been told.
- "Due to be free" goes by the declared time limits. A worker that's away, or late in stopping,
  still counts, so a job can start after its reserved time.
- They take the store's word for what its tables do.

## What's only tested

- **Talking to clients.** That covers sign-in, making each request under the name that signed in,
  the protocol, and sending each worker the line for its duty, with its rank and leader.
- **Noticing things.** The proofs are given which connections have ended, when a line surely
  arrived, until when a member was in contact, and how far the clock has been set. Finding those,
  acting on them, and running the scheduler in time are tested.
- **Keeping your job.** A valid job is taken while there's room, and sending it again doesn't queue
  it twice. What was acknowledged survives crashes, power failures and disk faults, and a restart
  keeps each absence as it was.
- **Getting somewhere.** The oldest job is really offered by its reserved start when the fillers
  take all their time, and every job that fits ends once the workers behave. Random histories check
  these and the rules in NOTES.md.
- **Choosing machines.** That covers which ones a job gets, that a running job's are booked until 30
  seconds after its deadline, which disappearances count as a missed offer, how long a worker rests,
  and which workers can't stand in for another.
- **The details of a loss.** A grace is no longer than it should be, `by` names the right member,
  and a lost one is forgotten on time. One with no grace that disappears after its recall gets a
  fresh 30 seconds to stop, and its job isn't offered again meanwhile.
- **Longer limits.** One is granted whenever it pushes back no start, it's refused if only a
  machine that's out of contact or missed its last offer could stand in, and the schedule has been
  worked out again by its `OK`.
- **The rest of privacy.** Nothing else that a researcher is told depends on another's task. How
  long a reply takes isn't compared, and nor is a server that's so short of memory or disk that a
  task's size matters.
- **Size and speed.** The scripts in test/ reach the limits on workers and open jobs over real
  sockets, have 2,048 members ride out a restart, and time many `LIMIT`s on a full cluster.

`stet test --scripts` runs all of the tests.

## How it's built

- **talk**, **researcher_session** and **worker_session** handle connections. **inbox** reads a
  worker's lines and tells when they arrived. **protocol** parses lines, and **reports** writes
  them.
- **scheduler** is the background task. **presence** tells it which workers are connected, and when
  they were last in contact. **clock** tells it how far the clock has been set.
- **requests** carries out each request, and **passes** each run of the scheduler. Both use
  **losses**, for how a member is lost and what that costs it, and **drops**, for one that's too
  slow to stop. **dispatch** runs the planner. None of them waits.
- **job**, **worker**, **planner** and **setbacks** have the rules, and **state** has the stored
  tables.
- **consistency** and **bookings** say what every change has to keep true, **terms** has the words
  that several modules' claims share, and src/proofs/ has what's only used along the way. None of
  them runs.
