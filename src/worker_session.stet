// Serves a worker that has signed in. The worker has disappeared once its connection ends.
import uuid
import server/listener
import ./gangs
import ./order { Mebibytes, Name }
import ./presence { Presence }
import ./protocol { WorkerRequest }
import ./refusal { Refusal }
import ./scheduler { Alarm }
import ./state { save }
import ./timing { silence_timeout }

// However the connection ends, even in a panic, its Session is dropped, and that runs the cleanup.
unique type Session { name: Name, id: Text } cleanup end_session(name, id)

fn end_session(name: Name, id: Str) {
  Presence.leave(name, id)
  Alarm.ring()
}

pub fn serve(edit connection: listener.Connection, name: Name, memory: Mebibytes) {
  session = Session { name, id: "{uuid.v4(Random.bytes(16))}" }
  if not Presence.enter(name, session.id) { fail Refusal.name_taken }
  save((state, tx) => {
    tx.allow_when_full()
    gangs.join(edit state, name, memory, session.id)
  })

  Alarm.ring()

  connection.idle_timeout = silence_timeout
  connection.send("OK\n")
  loop {
    connection.mark_idle()
    line = connection.read_line(protocol.max_line_size)
    reply = respond(protocol.parse_worker_request(line)) catch refusal {
      if refusal is :unknown { fail refusal }
      "ERR {refusal.name}"
    }

    connection.send("{reply}\n")
  }
}

fn respond(request: WorkerRequest) -> Text {
  match request {
    :ping => "OK"
  }
}
