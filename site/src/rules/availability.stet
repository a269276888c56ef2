// How soon holds and waits for equipment let each of a flight's jobs start.
import ./flight { Flight }
import ./jobs { Job, PerJob, job_count }
import ./log { Minute }

// When each job that has to wait for equipment can have it, and when it could if the job were first
// in turn. Only the second lets another job go ahead, since going ahead can itself lead to a wait.
pub type Availability { pub readonly from: PerJob<Minute?>, pub readonly in_turn: PerJob<Minute?> }
  claim every job: Job {
    takes_equipment(job) or (@from.of(job) is none and @in_turn.of(job) is none)
  }

pub const no_waits: PerJob<Minute?> = PerJob([none; job_count])

pub fn Availability.new() -> Availability { Availability { from: no_waits, in_turn: no_waits } }

pub fn Availability.set_from(edit self, job: Job, time: Minute?) {
  proved require takes_equipment(job)

  @from.of(job) = time
}

pub fn Availability.set_in_turn(edit self, job: Job, time: Minute) {
  proved require takes_equipment(job)

  @in_turn.of(job) = time
}

// The jobs that need stairs or a bus. They're named here, so that the claims don't follow a slip in
// the code that hands those out.
pub spec fn takes_equipment(job: Job) -> Bool { job is (:stairs | :unloading | :boarding) }

// No job starts before `earliest`, the end of its hold, or the end of its wait for equipment.
pub fn soonest_starts(
  flight: Flight,
  earliest: Minute,
  available: PerJob<Minute?>,
) -> PerJob<Minute> {
  claim every job: Job {
    held = max(earliest, flight.open_hold(job)?.until else earliest)
    result.of(job) == max(held, available.of(job) else earliest)
  }

  var soonest = PerJob([earliest; job_count])
  for job in Job.all {
    held = max(earliest, flight.open_hold(job)?.until else earliest)
    soonest.of(job) = max(held, available.of(job) else earliest)
  }

  soonest
}
