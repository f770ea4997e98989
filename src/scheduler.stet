// The background task that does whatever no client is waiting for. It makes a pass every second,
// and after each request that changes something. One pass serves all the requests before it.
import tasks
import server/listener
import ./clock { ThisRun }
import ./losses { Departure }
import ./passes
import ./presence { Presence }
import ./refusal { Refusal }
import ./state { database, save, State }

const pass_interval = 1s
const longest_wait = 3s
const alarm_rang = tasks.Notify.new()
const pass_ended = tasks.Notify.new()

pub shared port Alarm = Bell { ring, has_rung, begin_pass, end_pass, next_pass, has_ended }

pub type Bell { is_ringing: Bool = false, passes_begun: Int = 0, passes_ended: Int = 0 }

pub fn Bell.new() -> Bell { Bell {} }

pub fn Bell.ring(edit self) {
  @is_ringing = true
  alarm_rang.wake_all()
}

pub fn Bell.has_rung(self) -> Bool { @is_ringing }

pub fn Bell.begin_pass(edit self) {
  @is_ringing = false
  @passes_begun += 1
}

pub fn Bell.end_pass(edit self) {
  @passes_ended += 1
  pass_ended.wake_all()
}

pub fn Bell.next_pass(self) -> Int { @passes_begun + 1 }
pub fn Bell.has_ended(self, pass: Int) -> Bool { @passes_ended >= pass }

pub type Change = pure fn(edit State, Moment) fails Refusal uses nothing

pub fn save_and_schedule(apply: Change) {
  save_by_the_clock(apply)
  Alarm.ring()
}

// Saves a change that depends on the time, and has to work even when there's no room for new jobs.
// If the clock has been set, that's saved first, so no change sees a grace that it has cut short.
fn save_by_the_clock(apply: Change) {
  this_run = ThisRun.get()
  var followed_at: Moment? = none
  loop {
    followed_at = save((state, tx) => {
      tx.allow_when_full()
      now: Moment = tx.now

      // `now` stands still through a short step back, so following that again might never end.
      if now != followed_at and this_run.new_step(now, state) is some(step) {
        clock.follow_clock(edit state, this_run.id, step, now)
        return some(now)
      }

      apply(edit state, now)
      none
    })

    if followed_at is none { return }
  }
}

// Waits until the schedule goes by what has been saved so far, unless the server is too slow or is
// shutting down.
pub fn wait_for_pass() {
  pass = Alarm.next_pass()
  _ = pass_ended.wait_until(longest_wait, () => Alarm.has_ended(pass) or listener.is_stopping())
}

// Workers that are cut off by a shutdown are left for the next run to find, so that their time to
// come back counts from when they can.
pub fn run() {
  while not tasks.is_canceled() and not listener.is_stopping() {
    Alarm.begin_pass()
    began = Clock.monotonic()
    tasks.isolated(make_pass) catch e { Log.line("a scheduling pass failed: {e}") }
    Alarm.end_pass()

    // A pass reads every open job. With a long queue, passes with no pause would crowd out
    // requests.
    pause = min(Clock.monotonic() - began, pass_interval)
    _ = tasks.sleep(pause)
    _ = alarm_rang.wait_until(pass_interval - pause, () => Alarm.has_rung())
  }
}

fn make_pass() {
  departures = find_departures()
  contacts = Presence.contacts()
  this_run = ThisRun.get()

  // If this fails, `save` has logged why, and the next pass will try again.
  save_by_the_clock((state, now) => {
    in_contact_until = Map.of_pairs(contacts.map((name, at) => (name, this_run.time_at(at, state))))
    passes.advance(edit state, departures, in_contact_until, now)
  }) catch _ {}
}

fn find_departures() -> List<Departure> {
  var departures = List<Departure>()
  for (name, worker) in database.state().workers.all().to_list() {
    if worker.link is :connected(session) and not Presence.is_open(name, session) {
      departures.push(Departure { name, session })
    }
  }

  departures
}
