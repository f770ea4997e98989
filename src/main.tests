// Signing in, submitting jobs and running a gang. These tests run the real main on a simulated
// network, disk and clock, and so do those in scenes/, which has a file for each other subject.
import tasks
import server/scenarios { checkpoint, close, send_sigterm, write_bytes }
import ./scenes/helpers {
  field, greet_as, join, keep_alive, moment, receive, restart_after, send, sign_in, wait_until,
  with_server,
}

with scenarios

// Whether the server has closed the connection, on which it mustn't have sent anything more.
fn has_hung_up(connection: Str) -> Bool {
  reply = write_bytes(connection, "", 100ms)
  expect reply.bytes().is_empty()
  reply.is_closed()
}

// ## Researchers

test "a wrong token, or a line that's too long or isn't a command, closes the connection" {
  with_server(() => {
    for (lines, expected) in [
      ("RESEARCHER guess\n", "ERR denied\n"),
      ("RESEARCHER cluster-0123456789abcdef\n", "ERR denied\n"),
      ("WORKER ann-0123456789abcdef a 1\n", "ERR denied\n"),
      ("{greet_as("a")}\n", "OK\nERR unknown\n"),
      ("RESEARCHER {"x".repeat(2_048)}\n", "ERR bad\n"),
      ("", "ERR unknown\n"),
      ("RESEARCHER ann-0123456789abcdef\nHELLO\n", "OK\nERR unknown\n"),
    ] {
      reply = write_bytes("stranger {lines.trim()}", "{lines}SUBMIT a 1 1 1 x\n", 1s)
      expect reply.bytes().utf8_lossy() == expected and reply.is_closed()
    }

    sign_in("ann")
    expect send("ann", "SUBMIT b 1 1 1 x") == "OK 1"
  })
}

test "a task that isn't UTF-8 is refused, and the connection stays open" {
  with_server(() => {
    sign_in("ann")
    latin_1: [u8] = [0xe5]
    reply = write_bytes("ann", concat(["SUBMIT a 1 1 1 migrate /data/", latin_1, "sgard\n"]), 1s)
    expect reply.bytes().utf8_lossy() == "ERR bad\n"
    expect send("ann", "SUBMIT a 1 1 1 migrate /data/åsgard") == "OK 1"
  })
}

test "a name or a task that's too long is refused, and so is a task with a tab" {
  with_server(() => {
    sign_in("ann")
    expect send("ann", "SUBMIT {"n".repeat(65)} 1 32768 3600 migrate") == "ERR bad"
    expect send("ann", "SUBMIT {"n".repeat(64)} 1 32768 3600 migrate") == "OK 1"
    longest = "é".repeat(512)
    expect send("ann", "SUBMIT gulf 1 32768 3600 {longest}x") == "ERR bad"
    expect send("ann", "SUBMIT gulf 1 32768 3600 {longest}") == "OK 2"
    expect send("ann", "SUBMIT tab 1 32768 3600 migrate\tnorth") == "ERR bad"
  })
}

test "a carriage return before a newline is no part of the line" {
  with_server(() => {
    expect send("ann", "RESEARCHER ann-0123456789abcdef\r") == "OK"
    expect send("a", "{greet_as("a", 65_536)}\r") == "OK"
    line = "SUBMIT north-sea 1 32768 3600 migrate"
    expect send("ann", "{line}\r") == "OK 1"
    expect write_bytes("a", "", 100ms).bytes() == "OFFER 1 1 1 32768 3600 migrate\n"
    expect send("ann", line) == "OK 1"
  })
}

test "a job survives a power failure, and sending it again doesn't queue it twice" {
  with_server(() => {
    sign_in("before")
    expect send("before", "SUBMIT north 4 1024 60 migrate north") == "OK 1"

    restart_after(0s, [], :power_loss)
    sign_in("ann")
    expect send("ann", "SUBMIT north 5 1024 60 migrate north") == "ERR name_taken"
    expect send("ann", "SUBMIT south 4 1024 60 migrate south") == "OK 2"
    expect send("ann", "SUBMIT north 4 1024 60 migrate north") == "OK 1"

    sign_in("bo", "bo")
    expect send("bo", "SUBMIT north 4 1024 60 migrate north") == "OK 3"
  })
}

test "the same job sent on several connections at once is queued once" {
  with_server(() => {
    for i in 0..3 { sign_in("ann-{i}") }
    replies = simulate(only: [], () => tasks.map_index(3, i => send("ann-{i}", "SUBMIT a 1 1 1 x")))
    expect replies == ["OK 1", "OK 1", "OK 1"]
  })
}

test "only its owner can cancel a job, which then leaves the queue" {
  with_server(() => {
    sign_in("ann")
    sign_in("bo", "bo")
    expect send("ann", "SUBMIT north 4 1024 60 x") == "OK 1"
    expect send("bo", "SUBMIT south 1 512 5 x") == "OK 2"
    north = "job=1 name=north owner=ann machines=4 memory=1024 seconds=60 attempt=0"
    south = "job=2 name=south owner=bo machines=1 memory=512 seconds=5 attempt=0"
    expect send("bo", "QUEUE") == "OK 2\n{north} state=waiting\n{south} state=waiting"

    expect send("bo", "CANCEL 1") == "ERR not_yours"
    expect send("ann", "CANCEL 3") == "ERR missing"
    expect send("ann", "CANCEL 1") == "OK"
    expect send("ann", "CANCEL 1") == "ERR ended"
    expect send("ann", "STATUS 1").starts_with("OK {north} state=canceled ended=")
    expect send("ann", "QUEUE") == "OK 1\n{south} state=waiting"
    expect send("ann", "QUEUE 2") == "OK 0"
  })
}

test "QUEUE lists the open jobs after any id, even a canceled job's or one that isn't in use" {
  with_server(() => {
    sign_in("ann")
    for id in 1..=4 {
      expect send("ann", "SUBMIT line-{id} 1 32768 3600 migrate") == "OK {id}"
    }

    expect send("ann", "CANCEL 2") == "OK"

    rest = "owner=ann machines=1 memory=32768 seconds=3600 attempt=0"
    for after in [1, 2] {
      expect send("ann", "QUEUE {after}").lines() == [
        "OK 2",
        "job=3 name=line-3 {rest} state=waiting",
        "job=4 name=line-4 {rest} state=waiting",
      ]
    }

    for after in [4, 99] { expect send("ann", "QUEUE {after}") == "OK 0" }
    expect send("ann", "QUEUE 0") == "ERR bad"
    ended = moment(field(2, "ended"))
    expect send("ann", "STATUS 2") == "OK job=2 name=line-2 {rest} state=canceled ended={ended}"
  })
}

test "a silent connection is closed after 30 seconds, or 10 minutes if it's a researcher's" {
  with_server(() => {
    opened = checkpoint()
    expect not has_hung_up("stranger")
    wait_until(opened, 29)
    expect not has_hung_up("stranger")
    wait_until(opened, 31)
    expect has_hung_up("stranger")

    sign_in("ann")
    sign_in("bo", "bo")
    silence = checkpoint()
    expect send("ann", "SUBMIT north-sea 1 32768 3600 migrate") == "OK 1"
    status = "OK job=1 name=north-sea owner=ann machines=1 memory=32768 seconds=3600 attempt=0"
    wait_until(silence, 590)
    expect send("bo", "STATUS 1") == "{status} state=waiting"
    wait_until(silence, 599)
    expect not has_hung_up("ann")
    wait_until(silence, 601)
    expect has_hung_up("ann")
    expect send("bo", "STATUS 1") == "{status} state=waiting"
  })
}

test "a shutdown doesn't wait for an idle client" {
  with_server(() => {
    sign_in("ann")
    since = checkpoint()
    send_sigterm()
    expect since.exit_codes() == [0]
    expect checkpoint().at - since.at < 1000
  })
}

// ## Workers

test "a worker that hangs up or falls silent is away, and is later forgotten" {
  with_server(() => {
    sign_in("ann")
    join(["a", "b", "c"])
    close("b")
    keep_alive(["a"], 40)
    expect send("ann", "WORKERS").lines() == [
      "OK 3",
      "worker=a memory=1024 link=connected state=idle",
      "worker=b memory=1024 link=away state=idle",
      "worker=c memory=1024 link=away state=idle",
    ]

    expect send("b", greet_as("b", 64)) == "OK"
    keep_alive(["a", "b"], 300)
    expect send("ann", "WORKERS").lines() == [
      "OK 2",
      "worker=a memory=1024 link=connected state=idle",
      "worker=b memory=64 link=connected state=idle",
    ]
  })
}

test "of several agents that call in at once with one name, just one gets it" {
  with_server(() => {
    replies = simulate(only: [], () => tasks.map_index(3, i => send("agent-{i}", greet_as("a"))))
    expect replies.sorted() == ["ERR name_taken", "ERR name_taken", "OK"]
    expect send("latecomer", greet_as("a")) == "ERR name_taken"
  })
}

// ## Gangs

test "a job starts once all have accepted, and completes once all have confirmed" {
  with_server(() => {
    sign_in("ann")
    join(["a"])
    expect send("ann", "SUBMIT north 2 512 60 rtm  --line 7") == "OK 1"
    expect receive("a") == ""
    expect send("small", greet_as("small", 511)) == "OK"
    expect send("b", greet_as("b")) == "OK\nOFFER 1 1 2 512 60 rtm  --line 7"
    expect receive("a") == "OFFER 1 1 2 512 60 rtm  --line 7"

    expect send("a", "ACCEPT 1 1") == "OK"
    for (worker, line) in [
      ("a", "ACCEPT 1 1"),
      ("small", "ACCEPT 1 1"),
      ("b", "ACCEPT 1 2"),
      ("b", "DONE 1 1"),
    ] {
      expect send(worker, line) == "ERR stale"
    }

    expect send("b", "ACCEPT 1") == "ERR bad"
    expect field(1, "state") == "offered"
      and field(1, "members") == "a,b"
      and field(1, "awaited") == "b"
    expect send("b", "ACCEPT 1 1") == "OK\nSTART 1 1 1 a"
    expect receive("a") == "START 1 1 0 a"

    expect send("a", "DONE 1 1") == "OK"
    expect send("a", "DONE 1 1") == "ERR stale"
    expect field(1, "state") == "running"
    expect send("b", "DONE 1 1") == "OK"
    expect field(1, "state") == "completed"
  })
}

test "members that answer at the same time start once and complete once" {
  with_server(() => {
    workers: List<Str> = ["a", "b", "c"]
    sign_in("ann")
    join(workers)
    expect send("ann", "SUBMIT north 3 1 60 x") == "OK 1"
    for worker in workers { expect receive(worker) == "OFFER 1 1 3 1 60 x" }

    simulate(only: [], () => {
      replies = tasks.map(workers, worker => "{send(worker, "ACCEPT 1 1")}\n{receive(worker)}")
      for rank, reply in replies { expect reply.trim_end() == "OK\nSTART 1 1 {rank} a" }
      expect tasks.map(workers, worker => send(worker, "DONE 1 1")) == ["OK", "OK", "OK"]
    })

    expect field(1, "state") == "completed"
  })
}
