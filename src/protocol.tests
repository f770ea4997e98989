test "a task keeps its own spacing" {
  need = Need { machines: 2, memory: 512, time_limit: 60 }
  expect parse_researcher_request("SUBMIT line-7 2 512 60 rtm  --shot é")
    == :submit(Order { name: "line-7", need, task: "rtm  --shot é" })
}

test "an order that's malformed or out of range is refused" {
  line = each(
    "SUBMIT a 1 1 1",
    "SUBMIT a 1 1 1 ",
    "SUBMIT a/b 1 1 1 x",
    "SUBMIT a 0 1 1 x",
    "SUBMIT a 1025 1 1 x",
    "SUBMIT a 1 0 1 x",
    "SUBMIT a 1 1073741825 1 x",
    "SUBMIT a 1 1 0 x",
    "SUBMIT a 1 1 -1 x",
    "SUBMIT a 1 1 31622401 x",
    "SUBMIT a 1 1 99999999999999999999 x",
    "SUBMIT a 1 1 1 x\rSTART 1 1",
  )
  expect parse_researcher_request(line) fails :bad
}

test "a new time limit has the same range as an order's" {
  expect parse_researcher_request("LIMIT 7 1") == :limit(7, 1)
  expect parse_researcher_request("LIMIT 7 31622400") == :limit(7, 31_622_400)
  for arguments in ["", " 1", " 1 0", " 1 -1", " 1 +60", " 1 31622401", " 0 60", " 1 60 60"] {
    expect parse_researcher_request("LIMIT{arguments}") fails :bad
  }
}

test "a grace is 0 to 900 seconds" {
  expect parse_greeting("WORKER t a 1") == parse_greeting("WORKER t a 1 0")
  for grace in ["901", "-1", "1.5", "20s", "", "20 20", "99999999999999999999"] {
    expect parse_greeting("WORKER t a 1 {grace}") fails :bad
  }
}

// `unknown` closes the connection, which costs a worker its job.
test "whatever bytes follow a command, it isn't refused as unknown" (arguments: List<u8>) {
  for command in ["RESEARCHER ", "WORKER ", "RESUME "] {
    _ = parse_greeting(concat([command, arguments])) catch refusal { expect refusal is :bad }
  }

  for command in [
    "SUBMIT ", "SUBMIT a 1 1 1 ", "CANCEL ", "LIMIT ", "LIMIT 1 ", "STATUS ", "QUEUE ", "WORKERS ",
  ] {
    line = concat([command, arguments])
    _ = parse_researcher_request(line) catch refusal { expect refusal is :bad }
  }

  for command in ["PING ", "ACCEPT ", "DECLINE ", "DONE ", "FAILED ", "STOPPED "] {
    _ = parse_worker_request(concat([command, arguments])) catch refusal { expect refusal is :bad }
  }
}

test "a task is taken byte for byte, or not at all" (task: List<u8>) {
  request = parse_researcher_request(concat(["SUBMIT a 1 1 1 ", task])) catch _ { return }
  expect request is :submit(submitted) and submitted.task.bytes == task
}
