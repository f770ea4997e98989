// Parses the lines that clients send. README.md lists them.
import ./order { JobId, MachineCount, Mebibytes, Name, Need, Order, Seconds, Task }
import ./refusal { Refusal }
import ./timing { Grace }
import ./worker { Assignment }

pub const max_line_size = 2_048

// A connection's first line.
pub type Greeting = researcher(token: Text) | worker(token: Text, name: Name, arrival: Arrival)

// An agent has either stopped whatever it was running, or wants to carry on with it.
pub type Arrival = fresh(memory: Mebibytes, grace: Grace) | resuming(Assignment)

pub type ResearcherRequest =
  | submit(Order)
  | cancel(JobId)
  | limit(JobId, Seconds)
  | status(JobId)
  | queue(after: JobId?)
  | workers

pub type WorkerRequest = ping | answer(Answer, Assignment)
pub type Answer = accept | decline | done | failed | stopped

pub fn parse_greeting(line: [u8]) -> Greeting {
  match words_of(line)[..] {
    ["RESEARCHER", token] => :researcher(parse_text(token))
    ["WORKER", token, name, memory] =>
      :worker(parse_text(token), parse_name(name), :fresh(parse_memory(memory), 0))
    ["WORKER", token, name, memory, grace] =>
      :worker(parse_text(token), parse_name(name), :fresh(parse_memory(memory), parse_grace(grace)))
    ["RESUME", token, name, id, attempt] =>
      :worker(parse_text(token), parse_name(name), :resuming(parse_attempt(id, attempt)))
    ["RESEARCHER" | "WORKER" | "RESUME", ..] => fail Refusal.bad
    else => fail Refusal.unknown
  }
}

pub fn parse_researcher_request(line: [u8]) -> ResearcherRequest {
  words = words_of(line)
  match words[..] {
    ["SUBMIT", name, machines, memory, seconds, _, ..] => :submit(Order {
      name: parse_name(name),
      need: Need {
        machines: MachineCount.of(parse_number(machines)) else fail Refusal.bad,
        memory: parse_memory(memory),
        time_limit: parse_seconds(seconds),
      },
      task: Task.of(words[5..].map(word => parse_text(word)).join(" ")) else fail Refusal.bad,
    })
    ["CANCEL", id] => :cancel(parse_job_id(id))
    ["LIMIT", id, seconds] => :limit(parse_job_id(id), parse_seconds(seconds))
    ["STATUS", id] => :status(parse_job_id(id))
    ["QUEUE"] => :queue(none)
    ["QUEUE", after] => :queue(parse_job_id(after))
    ["WORKERS"] => :workers
    ["SUBMIT" | "CANCEL" | "LIMIT" | "STATUS" | "QUEUE" | "WORKERS", ..] => fail Refusal.bad
    else => fail Refusal.unknown
  }
}

pub fn parse_worker_request(line: [u8]) -> WorkerRequest {
  words = words_of(line)
  match words[..] {
    ["PING"] => :ping
    ["PING", ..] => fail Refusal.bad
    ["ACCEPT", ..] => :answer(:accept, parse_assignment(words))
    ["DECLINE", ..] => :answer(:decline, parse_assignment(words))
    ["DONE", ..] => :answer(:done, parse_assignment(words))
    ["FAILED", ..] => :answer(:failed, parse_assignment(words))
    ["STOPPED", ..] => :answer(:stopped, parse_assignment(words))
    else => fail Refusal.unknown
  }
}

fn parse_assignment(words: [[u8]]) -> Assignment {
  [_, id, attempt] = words else fail Refusal.bad
  parse_attempt(id, attempt)
}

fn parse_attempt(id: [u8], attempt: [u8]) -> Assignment {
  Assignment { job: parse_job_id(id), attempt: parse_number(attempt) }
}

// Splits at each single space, so that a task keeps its own spacing.
fn words_of(line: [u8]) -> List<[u8]> { line.split(' ').list() }

fn parse_text(word: [u8]) -> Str { word.utf8() else fail Refusal.bad }
fn parse_number(word: [u8]) -> Int { word.parse_digits(10) else fail Refusal.bad }
fn parse_job_id(word: [u8]) -> JobId { JobId.of(parse_number(word)) else fail Refusal.bad }
fn parse_name(word: [u8]) -> Name { Name.of(parse_text(word)) else fail Refusal.bad }
fn parse_memory(word: [u8]) -> Mebibytes { Mebibytes.of(parse_number(word)) else fail Refusal.bad }
fn parse_seconds(word: [u8]) -> Seconds { Seconds.of(parse_number(word)) else fail Refusal.bad }
fn parse_grace(word: [u8]) -> Grace { Grace.of(parse_number(word)) else fail Refusal.bad }
