// No researcher learns anything about another's task.
import time
import server/scenarios
import ./helpers { join, send, sign_in, with_server }

with scenarios

// Two runs of the same scene differ by a few milliseconds. gangs.tests compares the times too.
fn without_times(reply: Str) -> Text {
  lines = reply.lines().map(line => {
    words = line.words().map(word => {
      (key, value) = word.cut('=')
      if value is some(text) and time.parse(text) is not none { key } else { word }
    })

    words.join(" ")
  })

  lines.join("\n")
}

// Everything that Bo is told while he probes Ann's job at each stage of its life. He tries to
// cancel it and change its limit, and submits guesses at its task, under its name and under others.
fn told_to_bo(task: Str) -> List<Text> {
  var told = List<Text>()
  with_server(() => {
    sign_in("ann")
    sign_in("bo", "bo")
    join(["a", "b"])
    for (connection, line) in [
      ("ann", "SUBMIT north 2 1 60 {task}"),
      ("a", "ACCEPT 1 1"),
      ("b", "ACCEPT 1 1"),
      ("a", "FAILED 1 1"),
      ("b", "STOPPED 1 1"),
    ] {
      expect send(connection, line).lines().any(reply => reply is "OK" | "OK 1")
      for probe in [
        "SUBMIT north 2 1 60 strike oil",
        "SUBMIT copy 2 1 60 strike oil",
        "LIMIT 1 30",
        "LIMIT 2 30",
        "CANCEL 1",
        "CANCEL 2",
        "CANCEL 3",
        "STATUS 1",
        "STATUS 9",
        "QUEUE",
        "QUEUE 1",
        "WORKERS",
      ] {
        told.push(without_times(send("bo", probe)))
      }
    }
  })

  told
}

test "what one researcher is told never depends on another's task" {
  told = told_to_bo("strike oil")
  expect told == told_to_bo(each("strike gas", "x".repeat(1_024)))
  for stage in ["offered", "running", "failing", "failed"] {
    expect told.any(reply => reply.starts_with("OK job=1 ") and reply.contains("state={stage}"))
  }
}
