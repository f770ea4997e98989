// What a researcher asks for. Each range is part of its type, so it's checked once, where it's read
// from a request or from the disk.

pub type JobId = Int where 1 <= it
pub type MachineCount = Int where 1 <= it <= 1_024
pub type Mebibytes = Int where 1 <= it <= 1 << 30
pub type Seconds = Int where 1 <= it <= 366 * 24 * 60 * 60

// The name of a job or a worker.
pub type Name = Text where is_name(it)

// What the workers are to run. The server only passes it on.
pub type Task = Text where is_task(it)

// `memory` is for each machine, and `time_limit` counts from the job's start.
pub data Need { machines: MachineCount, memory: Mebibytes, time_limit: Seconds }

pub fn Need.duration(self) -> Duration {
  claim result.ms() == 1_000 * @time_limit

  Duration.from_seconds(@time_limit)
}

pub data Order { name: Name, need: Need, task: Task }

pub fn Order.with_limit(self, time_limit: Seconds) -> Order {
  Order { ..self, need: Need { ..@need, time_limit } }
}

fn is_name(text: Str) -> Bool {
  1 <= text.size <= 64
    and text.bytes.all(c => c is 'a'..='z' | 'A'..='Z' | '0'..='9' | '-' | '_' | '.')
}

// With a control character, a task could pass for another line from the server.
fn is_task(text: Str) -> Bool {
  1 <= text.size <= 1_024 and not text.char_list().any(c => c.is_unsafe_to_print())
}
