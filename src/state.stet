// The stored data, and the rules that every change to it has to follow.
import error
import server/rules
import server/saved_state
import server/store
import ./job { Job }
import ./order { JobId, Order }
import ./refusal { Refusal }

const max_open_jobs = 10_000
const max_open_jobs_per_owner = 1_000

data JobIndexes { name: store.Index<(Text, Text)>, open_by_owner: store.Index<Text> }

JobIndexes is store.Indexes<JobId, Job> {
  fn add_keys(edit self, _id: JobId, job: Job) {
    @name.add_unique((job.owner, job.order.name))
    @open_by_owner.add(job.owner)
  }
}

pub type State { jobs: store.Table<JobId, Job, store.InMemory, JobIndexes> = store.Table() }

pub State is store.Tables

pub State is saved_state.Stored {
  fn rules(_before: State, _after: State, edit _tx: saved_state.Tx) {}
}

pub const database = saved_state.Database<State>.new()

// Runs `apply` on a draft of the State, and waits until its edits are on disk. If it fails, they're
// discarded.
pub fn save<T: Copy + Owned>(apply: saved_state.Edit<State, T, Refusal>) -> T {
  database.change(rules.no_caller(), apply) catch error.Error(failure) {
    Log.line("can't save a change: {failure}")
    fail Refusal.down
  }
}

// Sending the same order again returns the same id, so it's safe to retry after a lost reply.
pub fn State.submit(edit self, owner: Str, order: Order) -> JobId {
  if @jobs.find(it => it.name, (owner, order.name)) is some((id, earlier)) {
    if earlier.order != order { fail Refusal.name_taken }
    return id
  }

  if @jobs.all_by(it => it.open_by_owner).count() >= max_open_jobs
      or @jobs.count_by(it => it.open_by_owner, owner) >= max_open_jobs_per_owner {
    fail Refusal.full
  }

  id: JobId = (@jobs.all().reversed().limit(1).keys().first() else 0) + 1
  @jobs.insert(id, Job(owner, order))
  id
}
