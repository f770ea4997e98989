// Serves a worker that has signed in. Once its connection ends, it has disappeared or is absent.
import uuid
import server/listener
import server/saved_state { Watch }
import ./clock { ThisRun }
import ./drops
import ./inbox { Inbox, Line }
import ./order { Name }
import ./presence { Presence }
import ./protocol { Arrival, WorkerRequest }
import ./refusal { Refusal }
import ./reports
import ./requests
import ./scheduler { Alarm }
import ./state { database, State }
import ./timing { silence_timeout }
import ./worker { Duty }

// However the connection ends, even in a panic, its Session is dropped, and that runs the cleanup.
unique type Session { name: Name, id: Text } cleanup end_session(name, id)

fn end_session(name: Name, id: Str) {
  Presence.leave(name, id)
  Alarm.ring()
}

pub fn serve(edit connection: listener.Connection, name: Name, arrival: Arrival) {
  session = Session { name, id: "{uuid.v4(Random.bytes(16))}" }
  if not Presence.enter(name, session.id) { fail Refusal.name_taken }
  var lines = Inbox()

  // allow(slow-guard): it only looks up one worker, once for each connection.
  scheduler.save_and_schedule((state, now) => match arrival {
    :fresh(memory, grace) => requests.join(edit state, name, memory, grace, session.id, now)
    :resuming(assignment) => requests.resume(edit state, name, assignment, session.id, now)
  })

  connection.idle_timeout = silence_timeout
  connection.send("OK\n")
  var told: Duty = :idle
  loop {
    news = send_news(edit connection, session, told) else return connection.send("DROPPED\n")
    told = news.duty
    report_contact(name, lines, news.stop_by)

    change = watch_duty(session, told)
    connection.mark_idle()
    match lines.next_event(edit connection, change, news.stop_by) {
      :line(line) => connection.send("{reply_to(name, line)}\n")
      :woken | :counted => {}
    }
  }
}

// ## Telling the worker its duty

// There's no outbox. The worker is told its stored duty whenever that changes, so it only hears of
// what's on disk, and one that falls behind skips to the latest. Returns none if it's been dropped.
fn send_news(edit connection: listener.Connection, session: Session, told: Duty) -> News? {
  news = try news_for(database.state(), session, told)
  if news.notice is some(text) { connection.send("{text}\n") }
  news
}

fn watch_duty(session: Session, told: Duty) -> Watch {
  database.watch(state => duty_of(state, session) != told) catch _ {
    fail listener.EndReason.aborted
  }
}

// Returns none if the server has given up on this connection.
fn duty_of(state: State, session: Session) -> Duty? {
  worker = try state.workers.get(session.name)
  if worker.has_session(session.id) { worker.duty } else { none }
}

type News { duty: Duty, notice: Text?, stop_by: MonotonicTime? }

fn news_for(state: State, session: Session, told: Duty) -> News? {
  duty = try duty_of(state, session)
  notice = if is_news(duty, told) { reports.notice(state, duty) } else { none }
  :stopping(stopping) = duty else return News { duty, notice, stop_by: none }
  News { duty, notice, stop_by: ThisRun.get().instant_of(stopping.stop_by, state) }
}

// Setting the clock moves a time to stop, but it's still the same recall.
fn is_news(duty: Duty, told: Duty) -> Bool {
  if duty is :stopping(current) and told is :stopping(earlier) {
    return current.assignment != earlier.assignment
  }

  duty != told
}

// ## Answering its lines

// Fails, and so ends the connection, if the line isn't a command.
fn reply_to(name: Name, line: Line) -> Text {
  request = protocol.parse_worker_request(line.bytes) catch refusal {
    drop_if_late(name, line, request: none)
    if refusal is :unknown { fail refusal }
    return "ERR {refusal.name}"
  }

  drop_if_late(name, line, request)
  respond(name, request) catch refusal { "ERR {refusal.name}" }
}

fn respond(name: Name, request: WorkerRequest) -> Text {
  :answer(answer, assignment) = request else return "OK"
  scheduler.save_and_schedule((state, now) => match answer {
    :accept => requests.accept(edit state, name, assignment, now)
    :decline => requests.decline(edit state, name, assignment, now)
    :done => requests.confirm(edit state, name, assignment, now)
    :failed => requests.report_failure(edit state, name, assignment, now)
    :stopped => requests.report_stopped(edit state, name, assignment, now)
  })

  "OK"
}

// ## Dropping it, as drops.stet describes

// A pass only drops a connected member once it knows that it was in contact when its time was up.
fn report_contact(name: Name, lines: Inbox, stop_by: MonotonicTime?) {
  if stop_by is some(due) and lines.in_contact_until() is some(until) and until >= due {
    Presence.note_contact(name, until)
    Alarm.ring()
  }
}

// `request` is none if the line is malformed. It still gets its reply. If the drop can't be saved,
// the next line tries again.
fn drop_if_late(name: Name, line: Line, request: WorkerRequest?) {
  instant = line.arrived_after else return
  this_run = ThisRun.get()
  arrived_after = this_run.time_at(instant, database.state())
  assignment = drops.overdue_stop(database.state(), name, arrived_after) else return
  if request == :answer(:stopped, assignment) { return }
  scheduler.save_and_schedule(
    (state, now) => drops.drop_at_line(edit state, name, this_run.time_at(instant, state), now)
  ) catch _ {}
}
