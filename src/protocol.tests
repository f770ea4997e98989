test "a task keeps its own spacing" {
  need = Need { machines: 2, memory: 512, time_limit: 60 }
  expect parse_researcher_request("SUBMIT line-7 2 512 60 rtm  --shot é")
    == :submit(Order { name: "line-7", need, task: "rtm  --shot é" })
}

test "an order that's malformed or out of range is refused" {
  line = each(
    "SUBMIT a 1 1 1",
    "SUBMIT a 1 1 1 ",
    "SUBMIT a/b 1 1 1 x",
    "SUBMIT a 0 1 1 x",
    "SUBMIT a 1025 1 1 x",
    "SUBMIT a 1 0 1 x",
    "SUBMIT a 1 1073741825 1 x",
    "SUBMIT a 1 1 0 x",
    "SUBMIT a 1 1 -1 x",
    "SUBMIT a 1 1 31622401 x",
    "SUBMIT a 1 1 99999999999999999999 x",
    "SUBMIT a 1 1 1 x\rSTART 1 1",
  )
  expect parse_researcher_request(line) fails :bad
}
