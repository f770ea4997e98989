// Serves a researcher who has signed in. A write gets its reply only once it's on disk.
import server/listener
import ./protocol { ResearcherRequest }
import ./reports
import ./requests
import ./scheduler { Alarm }
import ./state { database, save }

const idle_timeout = 10m

pub fn serve(edit connection: listener.Connection, researcher: Str) {
  connection.idle_timeout = idle_timeout
  connection.send("OK\n")
  loop {
    connection.mark_idle()
    line = connection.read_line(protocol.max_line_size)
    reply = respond(researcher, protocol.parse_researcher_request(line)) catch refusal {
      if refusal is :unknown { fail refusal }
      "ERR {refusal.name}"
    }

    connection.send("{reply}\n")
  }
}

fn respond(researcher: Str, request: ResearcherRequest) -> Text {
  match request {
    :submit(order) => {
      id = save((state, _) => state.submit(researcher, order))
      Alarm.ring()
      "OK {id}"
    }
    :cancel(id) => {
      scheduler.save_and_schedule((state, now) => requests.cancel(edit state, researcher, id, now))
      "OK"
    }
    :limit(id, time_limit) => {
      scheduler.save_and_schedule(
        (state, now) => requests.change_limit(edit state, researcher, id, time_limit, now)
      )
      scheduler.wait_for_pass()
      "OK"
    }
    :status(id) => reports.status(database.state(), id)
    :queue(after) => reports.queue(database.state(), after)
    :workers => reports.workers(database.state())
  }
}
