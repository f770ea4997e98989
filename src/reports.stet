// The lines that describe the State to clients.
import ./job { Job }
import ./order { JobId, Name }
import ./state { State }
import ./worker { Duty, Worker }

const jobs_per_page = 1_000

pub fn status(state: State, id: JobId) -> Text {
  job = state.job(id)
  var reply = "OK {describe_job(state, id, job)}"
  if job.gang() is some(gang) {
    reply.add(" members={gang.members.join(",")} awaited={gang.awaited.join(",")}")
    absent = state.absent_members(gang)
    if not absent.is_empty() { reply.add(" absent={absent.join(",")}") }
  }

  reply
}

pub fn queue(state: State, after: JobId?) -> Text {
  page = state.jobs.all_by(it => it.open).after(after).limit(jobs_per_page)
  listing(page.map(row => describe_job(state, row.key(), row.value())))
}

pub fn workers(state: State) -> Text {
  listing(state.workers.all().map(row => describe_worker(row.key(), row.value())))
}

// What a worker is told when it's given this duty.
pub fn notice(state: State, duty: Duty) -> Text? {
  match duty {
    :idle => none
    :offered(assignment) => {
      order = state.jobs.read(assignment.job, job => job.order) else panic("an open job is kept")
      need = order.need
      "OFFER {assignment.job} {assignment.attempt} {need.machines} {need.memory} {need.time_limit} {order.task}"
    }
    :running(assignment, rank, leader) =>
      "START {assignment.job} {assignment.attempt} {rank} {leader}"
    :stopping(stopping) =>
      "RECALL {stopping.assignment.job} {stopping.assignment.attempt} {stopping.cause.name}"
  }
}

fn listing(lines: [Text]) -> Text {
  var reply = "OK {lines.size}"
  for line in lines { reply.add("\n{line}") }
  reply
}

fn describe_job(state: State, id: JobId, job: Job) -> Text {
  need = job.order.need
  var line = "job={id} name={job.order.name} owner={job.owner}"
  line.add(" machines={need.machines} memory={need.memory} seconds={need.time_limit}")
  line.add(" attempt={job.attempt}")
  line.add(match job.phase {
    :waiting => " state=waiting"
    :offered(gang) => " state=offered deadline={gang.deadline}"
    :running(gang) => " state=running deadline={gang.deadline}"
    :failing(_) => " state=failing"
    :ended(outcome, at) => " state={outcome.name} ended={at}"
  })

  if job.phase is :waiting | :failing(_) and state.reservations.get(id) is some(reservation) {
    line.add(" reserved={reservation.start}")
  }

  if job.last_recall is some(recall) {
    line.add(" recalled={recall.cause.name}")
    if recall.member is some(member) { line.add(" by={member}") }
  }

  line
}

fn describe_worker(name: Name, worker: Worker) -> Text {
  link = match worker.link {
    :connected(_) => "connected"
    :away(_) => "away"
    :absent(_) => "absent"
  }

  duty: Text = match worker.duty {
    :idle => "idle"
    :offered(assignment) => "offered job={assignment.job}"
    :running(assignment, _, _) => "running job={assignment.job}"
    :stopping(stopping) => "stopping job={stopping.assignment.job}"
  }

  var line = "worker={name} memory={worker.memory} link={link} state={duty}"
  if worker.grace > 0 { line.add(" grace={worker.grace}") }
  if worker.last_rest > 0s { line.add(" rests_until={worker.rests_until}") }
  line
}

// ## Tasks are private

// The reply to STATUS, or its refusal, is the same whatever the job's task is. No other job's task
// is read, since `a` and `b` may differ in any way in their other jobs.
pub proof fn status_hides_tasks(a: State, b: State, id: JobId) {
  require identical(a.workers, b.workers)
  require a.reservations.row(id) == b.reservations.row(id)
  require if a.jobs.row(id) is some(job) {
    b.jobs.row(id) is some(other) and job.is_same_but_for_task(other)
  } else {
    b.jobs.row(id) is none
  }

  claim status_or_refusal(a, id) == status_or_refusal(b, id)
}

// So is each line of the reply to QUEUE.
pub proof fn job_line_hides_task(a: State, b: State, id: JobId, job: Job, other: Job) {
  require a.reservations.row(id) == b.reservations.row(id), job.is_same_but_for_task(other)
  claim describe_job(a, id, job) == describe_job(b, id, other)
}

fn status_or_refusal(state: State, id: JobId) -> Text fails nothing {
  status(state, id) catch refusal { "ERR {refusal.name}" }
}
