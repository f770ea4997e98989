// Tells whether booking machines for longer would push back a job's earliest start. Every other
// change waits for the answer, which may be for the whole queue. So the jobs are taken in order of
// memory, largest first, and each machine is put in order of time just once.
must only panic explicitly

import ./order { MachineCount, Mebibytes, Need }
import ./planner { free_by, Machine }

// Whether a job with one of these needs loses a machine that its earliest start can't spare, if the
// machines are booked as in `after`.
pub fn sets_back_any(before: [Machine], after: [Machine], needs: [Need]) -> Bool {
  claim if result { needs.size > 0 }
  claim if not result {
    every need in needs { starts_as_early(before, after, need) }
  }

  sound = after.filter(machine => not machine.is_doubtful)
  var had = Timetable(before), left = Timetable(after), reliable = Timetable(sound)
  largest_first = needs.sorted_by(need => -need.memory)
  for at, need in largest_first {
    invariant every later in largest_first[at..] {
      had.accounts_for(before, later)
        and left.accounts_for(after, later)
        and reliable.accounts_for(sound, later)
    }

    invariant every earlier in largest_first[..at] { starts_as_early(before, after, earlier) }

    had.admit(need.memory)
    left.admit(need.memory)
    reliable.admit(need.memory)
    prove had.has_admitted_just(before, need)
      and left.has_admitted_just(after, need)
      and reliable.has_admitted_just(sound, need)
    start = had.earliest_start(need.machines) else continue
    has_lost_one = left.count_by(start) < had.count_by(start)
    if has_lost_one and reliable.count_by(start) < need.machines { return true }

    prove free_by(sound, need, start) <= free_by(after, need, start)
  }

  false
}

// When some machines are due to be free. Each is admitted once the jobs are small enough for it.
type Timetable {
  times: List<Moment>,     // When each machine that has been admitted is due to be free.
  smaller: List<Machine>,  // The others.
}
  claim every j in 0..@times.size {
    every i in 0..j { @times[i] <= @times[j] }
  }
  claim every j in 0..@smaller.size {
    every i in 0..j { @smaller[i].memory <= @smaller[j].memory }
  }

fn Timetable.new(machines: [Machine]) -> Timetable {
  claim every need: Need { result.accounts_for(machines, need) }

  Timetable { times: [], smaller: machines.sorted_by(machine => machine.memory) }
}

// Admits the machines that have at least that much memory.
fn Timetable.admit(edit self, memory: Mebibytes) {
  claim every need: Need {
    every time: Moment { need.memory < memory or free_by(@smaller, need, time) == 0 }
  }

  claim @has_same_totals(old self, memory)

  while @smaller.last() is some(largest) and largest.memory >= memory {
    @times.insert(@count_by(largest.free_at), largest.free_at)
    _ = @smaller.pop()
  }
}

// Returns none if too few machines have been admitted.
fn Timetable.earliest_start(self, machines: MachineCount) -> Moment? {
  claim every time: Moment {
    (@times.count(free_at => free_at <= time) >= machines)
      == (result is some(start) and start <= time)
  }

  @times.get(machines - 1)
}

fn Timetable.count_by(self, time: Moment) -> Int {
  claim result == @times.count(free_at => free_at <= time)

  @times.partition_point(free_at => free_at <= time)
}

// ## The terms of the claims

pub spec fn starts_as_early(before: [Machine], after: [Machine], need: Need) -> Bool {
  every time: Moment {
    if free_by(before, need, time) >= need.machines { free_by(after, need, time) >= need.machines }
  }
}

// How many would be free by that time, once those that are large enough had been admitted.
spec fn Timetable.total_by(self, need: Need, time: Moment) -> Int {
  @times.count(free_at => free_at <= time) + free_by(@smaller, need, time)
}

// For this need, no machine has been mislaid: each is either admitted or still to come.
spec fn Timetable.accounts_for(self, machines: [Machine], need: Need) -> Bool {
  every time: Moment { @total_by(need, time) == free_by(machines, need, time) }
}

// The machines that have been admitted are just those that are large enough for this need.
spec fn Timetable.has_admitted_just(self, machines: [Machine], need: Need) -> Bool {
  every time: Moment {
    @times.count(free_at => free_at <= time) == free_by(machines, need, time)
  }
}

// The two agree about every need that asks for no more than that much memory.
spec fn Timetable.has_same_totals(self, other: Timetable, memory: Mebibytes) -> Bool {
  every need: Need {
    every time: Moment {
      need.memory > memory or @total_by(need, time) == other.total_by(need, time)
    }
  }
}
