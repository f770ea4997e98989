// Decides which waiting jobs to offer now, and to which machines. Jobs are taken oldest first. The
// first that can't start gets a reservation, and younger ones may then only fill the gap before it,
// or use machines that it can spare. This is known as EASY backfilling.
//
// A job is *recovering* while its members are still stopping, or it's waiting for one that it lost.
// It may only have the reservation for a moment, and the next job would then want its machines
// back. So behind such a job the order is *strict*: none may pass another.
must only panic explicitly

import ./order { Mebibytes, Need }
import ./timing { held_until }

pub data Machine {
  memory: Mebibytes,
  is_idle: Bool,         // It can be offered a job now.
  free_at: Moment,       // When it's expected to be idle, leaving out its grant.
  is_doubtful: Bool,     // It may let a reservation down, so it can't stand in for another machine.
  grant: Grant? = none,  // What this plan gives it.
}

// `position` is a job's place in the queue.
pub data Grant { position: Int, until: Moment }
pub data Reservation { position: Int, need: Need, start: Moment }

// A job that can't start yet may still have the reservation.
pub data Request { need: Need, can_start: Bool, is_recovering: Bool }

// Gives grants to `machines`, preferring those that come first. `queue` has the oldest job first.
pub fn plan(edit machines: List<Machine>, queue: [Request], now: Moment) -> Reservation? {
  require every machine in machines { machine.grant is none }

  // **All or none.** A job gets exactly as many machines as it asked for, or none of them.
  claim every position, request in queue {
    granted(machines, position) == 0 or granted(machines, position) == request.need.machines
  }

  // Each of them was idle and has enough memory, and is booked for all the time that the job may
  // take. Nothing else about a machine changes.
  claim machines.size == (old machines).size
  claim every i, machine in machines { Machine { ..machine, grant: none } == (old machines)[i] }
  claim every machine in machines { has_sound_grant(machine, queue, now) }

  // **No needless wait.** A job is placed exactly when it fits on what the older jobs have left,
  // and none of them holds it up.
  claim every position, request in queue {
    (granted(machines, position) > 0)
      == (fits_in_turn(machines, position, request, result, now)
        and not is_held_up(machines, queue, position, result))
  }

  // So too few machines are left for a job that waits, unless it might delay the reservation or is
  // held up.
  claim every position, request in queue {
    spec might_delay = result is some(reserved)
      and reserved.position < position
      and reserved.start < held_until(request.need, now)
    if request.can_start
        and granted(machines, position) == 0
        and not might_delay
        and not is_held_up(machines, queue, position, result) {
      left_for(machines, request.need) < request.need.machines
    }
  }

  // **Oldest first.** The reservation goes to the oldest job that's left waiting, apart from those
  // that these machines could never run.
  claim every position, request in queue {
    if result is none or (result is some(reserved) and position < reserved.position) {
      is_settled(machines, position, request)
    }
  }

  claim if result is some(reserved) {
    0 <= reserved.position < queue.size
      and reserved.need == queue[reserved.position].need
      and granted(machines, reserved.position) == 0
  }

  // **No delay.** With every gap filled, enough machines are still free at the reserved start. And
  // it couldn't have been any earlier, even if no gap had been filled.
  claim if result is some(reserved) {
    is_kept(machines, reserved) and is_earliest(machines, reserved)
  }

  // So a job that's left waiting is reserved the first time at which it has its machines, unless an
  // older job comes first.
  claim reserves_first_start(machines, queue, result)

  // If that older job is recovering, nothing at all is placed.
  claim is_strict_if_recovering(machines, queue, result)

  var reservation: Reservation? = none
  for position, request in queue {
    invariant machines.size == (old machines).size
    invariant every i, machine in machines {
      Machine { ..machine, grant: none } == (old machines)[i]
    }

    invariant every machine in machines { has_sound_grant(machine, queue[..position], now) }
    invariant every earlier in 0..position {
      granted(machines, earlier) == 0 or granted(machines, earlier) == queue[earlier].need.machines
    }

    invariant every earlier in 0..position {
      (granted(machines, earlier) > 0)
        == fits_in_turn(machines, earlier, queue[earlier], reservation, now)
    }

    invariant every earlier in 0..position {
      if reservation is none or (reservation is some(reserved) and earlier < reserved.position) {
        is_settled(machines, earlier, queue[earlier])
      }
    }

    invariant not is_held_up(machines, queue, position, reservation)
    invariant if reservation is some(reserved) {
      0 <= reserved.position < position
        and reserved.need == queue[reserved.position].need
        and granted(machines, reserved.position) == 0
        and is_kept(machines, reserved)
        and is_earliest(machines, reserved)
    }

    need = request.need
    grant = Grant { position, until: held_until(need, now) }
    spec before = machines
    is_placed = request.can_start and place(edit machines, need, grant, reservation)
    prove at_turn(before, position) == before
    prove every turn in 0..=position { at_turn(machines, turn) == at_turn(before, turn) }
    if is_placed { continue }
    if reservation is some(reserved) {
      if queue[reserved.position].is_recovering and could_ever_run(machines, need) { break }
    } else if earliest_start(machines, need) is some(start) {
      reservation = Reservation { position, need, start }
    }
  }

  prove every position, request in queue {
    left_for(machines, request.need) <= left_for(at_turn(machines, position), request.need)
  }

  if reservation is some(reserved) {
    spec is_first = every earlier in 0..reserved.position { granted(machines, earlier) == 0 }
    prove every machine in machines {
      if is_first and machine.grant is some(grant) { grant.position >= reserved.position }
    }

    prove every time: Moment {
      if is_first and time < reserved.start {
        free_by(machines, reserved.need, time) < reserved.need.machines
      }
    }
  }

  reservation
}

// Gives a job all of its machines, unless there are too few that the reservation can do without.
fn place(
  edit machines: List<Machine>,
  need: Need,
  grant: Grant,
  reservation: Reservation?,
) -> Bool {
  claim result == fits(old machines, need, grant.until, reservation)
  claim machines.size == (old machines).size
  claim every i, machine in machines {
    spec before = (old machines)[i]
    machine == before
      or (result and before.can_take(need) and machine == Machine { ..before, grant })
  }

  claim if result {
    granted(machines, grant.position) == granted(old machines, grant.position) + need.machines
  }

  claim if reservation is some(reserved) and is_kept(old machines, reserved) {
    is_kept(machines, reserved)
  }

  available = machines.count(machine => machine.can_take(need))
  if available < need.machines { return false }

  harmless = machines.count(
    machine => machine.can_take(need) and not machine.needs_stand_in(grant, reservation)
  )
  var spare_left = if reservation is some(reserved) { spare(machines, reserved) } else { 0 }
  if harmless + spare_left < need.machines { return false }

  var wanted: Int = need.machines
  spec before = machines
  spec all_spare = spare_left
  for i in 0..machines.size {
    invariant machines.size == before.size and machines[i..] == before[i..]
    invariant every j in 0..i {
      machines[j] == before[j]
        or (before[j].can_take(need) and machines[j] == Machine { ..before[j], grant })
    }

    invariant 0 <= wanted <= before[i..].count(machine => machine.can_take(need))
    invariant spare_left >= 0
    invariant wanted - spare_left <= before[i..].count(
      machine => machine.can_take(need) and not machine.needs_stand_in(grant, reservation)
    )
    invariant granted(machines, grant.position) + wanted
      == granted(before, grant.position) + need.machines
    invariant if reservation is some(reserved) {
      machines.count(machine => machine.serves(reserved)) - spare_left
        >= before.count(machine => machine.serves(reserved)) - all_spare
    }

    if wanted == 0 or not machines[i].can_take(need) { continue }
    if machines[i].needs_stand_in(grant, reservation) {
      if spare_left == 0 { continue }
      spare_left -= 1
    }

    machines[i].grant = grant
    wanted -= 1
  }

  true
}

// How many machines a reservation can lose.
fn spare(machines: [Machine], reserved: Reservation) -> Int {
  reliable = machines.count(machine => machine.serves(reserved) and not machine.is_doubtful)
  max(reliable - reserved.need.machines, 0)
}

// The position of the oldest job that these machines could ever run. Thousands may come before it,
// so the machines aren't counted for each.
pub fn first_that_could_run(machines: [Machine], queue: [Request]) -> Int? {
  claim every position, request in queue {
    if large_enough(machines, request.need) >= request.need.machines {
      result is some(first) and 0 <= first <= position
    } else {
      result != position
    }
  }

  largest_first = machines.sorted_by(machine => -machine.memory)
  queue.find_where(request => count_large(largest_first, request.need) >= request.need.machines)
}

fn count_large(largest_first: [Machine], need: Need) -> Int {
  proved require every j in 0..largest_first.size {
    every i in 0..j { largest_first[i].memory >= largest_first[j].memory }
  }

  claim result == large_enough(largest_first, need)

  largest_first.partition_point(machine => machine.memory >= need.memory)
}

fn could_ever_run(machines: [Machine], need: Need) -> Bool {
  machines.count(machine => machine.memory >= need.memory) >= need.machines
}

// Returns none if too few machines have enough memory.
fn earliest_start(machines: [Machine], need: Need) -> Moment? {
  claim (result is none)
    == (machines.count(machine => machine.memory >= need.memory) < need.machines)
  claim if result is some(start) {
    machines.count(machine => machine.memory >= need.memory and machine.booked_until() <= start)
      >= need.machines
  }

  claim if result is some(start) {
    machines.count(machine => machine.memory >= need.memory and machine.booked_until() < start)
      < need.machines
  }

  if not could_ever_run(machines, need) { return none }
  suitable = machines.filter(machine => machine.memory >= need.memory)
  nth_earliest(suitable.map(machine => machine.booked_until()), need.machines)
}

// `n` counts from 1.
fn nth_earliest(times: [Moment], n: Int) -> Moment {
  require 1 <= n <= times.size
  claim times.count(time => time <= result) >= n and times.count(time => time < result) < n

  sorted = times.sorted()
  nth = sorted[n - 1]

  // The times up to this one are no later than it.
  proof count_join(sorted[..n], sorted[n..], time => time <= nth)
  prove sorted[..n].count(time => time <= nth) == n
  nth
}

fn Machine.can_take(self, need: Need) -> Bool {
  @is_idle and @grant is none and @memory >= need.memory
}

fn Machine.booked_until(self) -> Moment { @grant?.until else @free_at }

fn Machine.serves(self, reserved: Reservation) -> Bool {
  @memory >= reserved.need.memory and @booked_until() <= reserved.start
}

// Whether the grant would keep this machine from the reservation, so that another has to stand in.
fn Machine.needs_stand_in(self, grant: Grant, reservation: Reservation?) -> Bool {
  reservation is some(reserved) and @serves(reserved) and grant.until > reserved.start
}

// ## The terms of the claims

pub spec fn granted(machines: [Machine], position: Int) -> Int {
  machines.count(machine => machine.grant is some(grant) and grant.position == position)
}

// How many machines with enough memory would be free by that time, leaving out every grant.
pub spec fn free_by(machines: [Machine], need: Need, time: Moment) -> Int {
  machines.count(machine => machine.memory >= need.memory and machine.free_at <= time)
}

pub spec fn has_sound_grant(machine: Machine, queue: [Request], now: Moment) -> Bool {
  grant = machine.grant else return true
  request = queue.get(grant.position) else return false
  machine.is_idle
    and request.can_start
    and machine.memory >= request.need.memory
    and grant.until == held_until(request.need, now)
}

// The machines as they were when that job's turn came.
spec fn at_turn(machines: [Machine], position: Int) -> [Machine] {
  machines.map(machine => {
    is_older = machine.grant is some(grant) and grant.position < position
    if is_older { machine } else { Machine { ..machine, grant: none } }
  })
}

// Only an older job's reservation can stand in a job's way.
spec fn fits_in_turn(
  machines: [Machine],
  position: Int,
  request: Request,
  reservation: Reservation?,
  now: Moment,
) -> Bool {
  older = if reservation is some(reserved) and reserved.position < position {
    reservation
  } else {
    none
  }

  request.can_start
    and fits(at_turn(machines, position), request.need, held_until(request.need, now), older)
}

// Enough machines are idle. Those that the reservation counts on are given back in time, or others
// that aren't doubtful can stand in for them.
spec fn fits(machines: [Machine], need: Need, until: Moment, reservation: Reservation?) -> Bool {
  if machines.count(machine => is_open_to(machine, need)) < need.machines { return false }
  reserved = reservation else return true
  unwanted =
    machines.count(machine => is_open_to(machine, need) and not is_free_in_time(machine, reserved))
  reliable =
    machines.count(machine => is_free_in_time(machine, reserved) and not machine.is_doubtful)
  until <= reserved.start or unwanted + max(reliable - reserved.need.machines, 0) >= need.machines
}

pub spec fn left_for(machines: [Machine], need: Need) -> Int {
  machines.count(machine => is_open_to(machine, need))
}

pub spec fn is_open_to(machine: Machine, need: Need) -> Bool {
  machine.is_idle and machine.grant is none and machine.memory >= need.memory
}

// With its grant, if it has one, the machine can still be used at the reserved start.
pub spec fn is_free_in_time(machine: Machine, reserved: Reservation) -> Bool {
  free_at = if machine.grant is some(grant) { grant.until } else { machine.free_at }
  machine.memory >= reserved.need.memory and free_at <= reserved.start
}

// The job has its machines, or could never have them.
spec fn is_settled(machines: [Machine], position: Int, request: Request) -> Bool {
  granted(machines, position) == request.need.machines
    or large_enough(machines, request.need) < request.need.machines
}

pub spec fn large_enough(machines: [Machine], need: Need) -> Int {
  machines.count(machine => machine.memory >= need.memory)
}

// The job with the reservation is recovering, and one between that and this is left waiting.
pub spec fn is_held_up(
  machines: [Machine],
  queue: [Request],
  position: Int,
  reservation: Reservation?,
) -> Bool {
  reserved = reservation else return false
  queue.get(reserved.position)?.is_recovering == true and any earlier, request in queue {
    reserved.position < earlier < position and not is_settled(machines, earlier, request)
  }
}

spec fn is_kept(machines: [Machine], reserved: Reservation) -> Bool {
  machines.count(machine => is_free_in_time(machine, reserved)) >= reserved.need.machines
}

spec fn is_earliest(machines: [Machine], reserved: Reservation) -> Bool {
  free_sooner = machines.count(machine => {
    free_at = if machine.grant is some(grant) and grant.position < reserved.position {
      grant.until
    } else {
      machine.free_at
    }

    machine.memory >= reserved.need.memory and free_at < reserved.start
  })

  free_sooner < reserved.need.machines
}

pub spec fn reserves_first_start(
  machines: [Machine],
  queue: [Request],
  reservation: Reservation?,
) -> Bool {
  every position, request in queue {
    every time: Moment {
      if free_by(machines, request.need, time) >= request.need.machines
          and every earlier in 0..=position { granted(machines, earlier) == 0 } {
        reservation is some(reserved)
          and (reserved.position < position
            or (reserved.position == position and reserved.start <= time))
      }
    }
  }
}

pub spec fn is_strict_if_recovering(
  machines: [Machine],
  queue: [Request],
  reservation: Reservation?,
) -> Bool {
  every position, request in queue {
    if reservation is some(reserved)
        and reserved.position < position
        and queue[reserved.position].is_recovering
        and large_enough(machines, request.need) >= request.need.machines
        and every earlier in 0..=position { granted(machines, earlier) == 0 } {
      every machine in machines { machine.grant is none }
    }
  }
}
