// These tests run the real main on a simulated network, disk and clock.
import tasks
import server/scenarios { checkpoint, close, power_loss, send_sigterm, start, wait, write_bytes }

with scenarios

fn with_server(scenario: fn()) {
  scenarios.run(
    main,
    settings: [
      "--listen",
      "127.0.0.1:8090",
      "RESEARCHER_TOKENS=ann:ann-0123456789abcdef,bo:bo-0123456789abcdef",
      "WORKER_TOKENS=cluster:cluster-0123456789abcdef",
    ],
    scenario,
  )
}

fn restart() { start(["--listen", "127.0.0.1:8090"]) }

// Sends a line on the named connection, which stays open, and returns the lines that arrive.
fn send(connection: Str, line: Str) -> Text {
  write_bytes(connection, "{line}\n", 1s).bytes().utf8_lossy().trim_end()
}

fn sign_in(connection: Str, researcher: Str = "ann") {
  expect send(connection, "RESEARCHER {researcher}-0123456789abcdef") == "OK"
}

fn greet_as(worker: Str, memory: Int = 1024) -> Text {
  "WORKER cluster-0123456789abcdef {worker} {memory}"
}

// Each worker's connection has the worker's name.
fn join(workers: [Str]) {
  for worker in workers { expect send(worker, greet_as(worker)) == "OK" }
}

// Lets time pass, during which these workers stay in touch and are told nothing.
fn keep_alive(workers: [Str], seconds: Int) {
  for _ in 0..seconds by 10 {
    wait(10s)
    for worker in workers { expect send(worker, "PING") == "OK" }
  }
}

// ## Researchers

test "a wrong token, or a line that isn't a command, closes the connection" {
  with_server(() => {
    for (lines, expected) in [
      ("RESEARCHER guess\n", "ERR denied\n"),
      ("RESEARCHER cluster-0123456789abcdef\n", "ERR denied\n"),
      ("WORKER ann-0123456789abcdef a 1\n", "ERR denied\n"),
      ("{greet_as("a")}\n", "OK\nERR unknown\n"),
      ("", "ERR unknown\n"),
      ("RESEARCHER ann-0123456789abcdef\nHELLO\n", "OK\nERR unknown\n"),
    ] {
      reply = write_bytes("stranger {lines.trim()}", "{lines}SUBMIT a 1 1 1 x\n", 1s)
      expect reply.bytes().utf8_lossy() == expected and reply.is_closed()
    }

    sign_in("ann")
    expect send("ann", "SUBMIT b 1 1 1 x") == "OK 1"
  })
}

test "a job survives a power failure, and sending it again doesn't queue it twice" {
  with_server(() => {
    sign_in("before")
    expect send("before", "SUBMIT north 4 1024 60 migrate north") == "OK 1"

    power_loss()
    restart()
    sign_in("ann")
    expect send("ann", "SUBMIT north 5 1024 60 migrate north") == "ERR name_taken"
    expect send("ann", "SUBMIT south 4 1024 60 migrate south") == "OK 2"
    expect send("ann", "SUBMIT north 4 1024 60 migrate north") == "OK 1"

    sign_in("bo", "bo")
    expect send("bo", "SUBMIT north 4 1024 60 migrate north") == "OK 3"
  })
}

test "the same job sent on several connections at once is queued once" {
  with_server(() => {
    for i in 0..3 { sign_in("ann-{i}") }
    replies = simulate(only: [], () => tasks.map_index(3, i => send("ann-{i}", "SUBMIT a 1 1 1 x")))
    expect replies == ["OK 1", "OK 1", "OK 1"]
  })
}

test "only its owner can cancel a job, which then leaves the queue" {
  with_server(() => {
    sign_in("ann")
    sign_in("bo", "bo")
    expect send("ann", "SUBMIT north 4 1024 60 x") == "OK 1"
    expect send("bo", "SUBMIT south 1 512 5 x") == "OK 2"
    north = "job=1 name=north owner=ann machines=4 memory=1024 seconds=60 attempt=0"
    south = "job=2 name=south owner=bo machines=1 memory=512 seconds=5 attempt=0"
    expect send("bo", "QUEUE") == "OK 2\n{north} state=waiting\n{south} state=waiting"

    expect send("bo", "CANCEL 1") == "ERR not_yours"
    expect send("ann", "CANCEL 3") == "ERR missing"
    expect send("ann", "CANCEL 1") == "OK"
    expect send("ann", "CANCEL 1") == "ERR ended"
    expect send("ann", "STATUS 1").starts_with("OK {north} state=canceled ended=")
    expect send("ann", "QUEUE") == "OK 1\n{south} state=waiting"
    expect send("ann", "QUEUE 2") == "OK 0"
  })
}

test "a shutdown doesn't wait for an idle client" {
  with_server(() => {
    sign_in("ann")
    since = checkpoint()
    send_sigterm()
    expect since.exit_codes() == [0]
    expect checkpoint().at - since.at < 1000
  })
}

// ## Workers

test "a worker that hangs up or falls silent is away, and is later forgotten" {
  with_server(() => {
    sign_in("ann")
    join(["a", "b", "c"])
    close("b")
    keep_alive(["a"], 40)
    expect send("ann", "WORKERS").lines() == [
      "OK 3",
      "worker=a memory=1024 link=connected",
      "worker=b memory=1024 link=away",
      "worker=c memory=1024 link=away",
    ]

    expect send("b", greet_as("b", 64)) == "OK"
    keep_alive(["a", "b"], 300)
    expect send("ann", "WORKERS").lines()
      == ["OK 2", "worker=a memory=1024 link=connected", "worker=b memory=64 link=connected"]
  })
}

test "of several agents that call in at once with one name, just one gets it" {
  with_server(() => {
    replies = simulate(only: [], () => tasks.map_index(3, i => send("agent-{i}", greet_as("a"))))
    expect replies.sorted() == ["ERR name_taken", "ERR name_taken", "OK"]
    expect send("latecomer", greet_as("a")) == "ERR name_taken"
  })
}
