// The replies to the requests that only read.
import ./job { Job }
import ./order { JobId, Name }
import ./state { State }
import ./worker { Worker }

const jobs_per_page = 1_000

pub fn status(state: State, id: JobId) -> Text {
  job = state.job(id)
  var reply = "OK {describe_job(id, job)}"
  if job.gang() is some(gang) {
    reply.add(" members={gang.members.join(",")} awaited={gang.awaited.join(",")}")
  }

  reply
}

pub fn queue(state: State, after: JobId?) -> Text {
  page = state.jobs.all_by(it => it.open).after(after).limit(jobs_per_page)
  listing(page.map(row => describe_job(row.key(), row.value())))
}

pub fn workers(state: State) -> Text {
  listing(state.workers.all().map(row => describe_worker(row.key(), row.value())))
}

fn listing(lines: [Text]) -> Text {
  var reply = "OK {lines.size}"
  for line in lines { reply.add("\n{line}") }
  reply
}

fn describe_job(id: JobId, job: Job) -> Text {
  need = job.order.need
  var line = "job={id} name={job.order.name} owner={job.owner}"
  line.add(" machines={need.machines} memory={need.memory} seconds={need.time_limit}")
  line.add(" attempt={job.attempt}")
  line.add(match job.phase {
    :waiting => " state=waiting"
    :offered(gang) => " state=offered deadline={gang.deadline}"
    :running(gang) => " state=running deadline={gang.deadline}"
    :ended(outcome, at) => " state={outcome.name} ended={at}"
  })

  if job.last_recall is some(recall) {
    line.add(" recalled={recall.cause.name}")
    if recall.member is some(member) { line.add(" by={member}") }
  }

  line
}

fn describe_worker(name: Name, worker: Worker) -> Text {
  link = if worker.link is :connected(_) { "connected" } else { "away" }
  "worker={name} memory={worker.memory} link={link}"
}
