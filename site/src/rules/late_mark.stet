// The holds that a late "No fuel needed" counts as, for the jobs that were waiting for fueling.
import ./flight { Flight }
import ./jobs { Job, needs }
import ./log { Minute }
import ./turn { ReportedHold, hold_for_minute, is_held }

// `holds` has those that were entered, and the job's waits for equipment.
pub fn waits_for_mark(flight: Flight, job: Job, holds: [ReportedHold]) -> List<ReportedHold> {
  claim every hold in result { hold.job == job and hold.reason == :late_mark }

  // If the mark kept it waiting, they have each minute from the arrival to the mark that has no
  // other hold. Otherwise there are none.
  claim every minute: Minute {
    is_held(result, job, minute)
      == (flight.fuel_mark is some(mark)
        and flight.arrival() is some(arrival)
        and was_kept_waiting(flight, job, holds)
        and arrival <= minute < mark.time
        and not is_held(holds, job, minute))
  }

  (some(mark), some(arrival)) = (flight.fuel_mark, flight.arrival()) else return []
  if not was_kept_waiting(flight, job, holds) { return [] }
  var waits = List<ReportedHold>()
  for minute in arrival..mark.time {
    invariant every hold in waits {
      hold.job == job and hold.reason == :late_mark and hold.since < hold.until <= minute
    }

    invariant every other: Minute {
      is_held(waits, job, other) == (arrival <= other < minute and not is_held(holds, job, other))
    }

    if not is_held(holds, job, minute) { hold_for_minute(edit waits, job, :late_mark, minute) }
  }

  waits
}

// Whether a job was still to start at the mark, and had only had fueling in its way before that.
fn was_kept_waiting(flight: Flight, job: Job, holds: [ReportedHold]) -> Bool {
  (some(mark), some(arrival), some(start)) =
    (flight.fuel_mark, flight.arrival(), flight.progress(job).start()) else return false
  if not mark.behind.has(job) or start < mark.time { return false }
  for minute in arrival..mark.time {
    if not is_held(holds, job, minute) and is_free(flight, job, minute) { return true }
  }

  false
}

// Whether all that a job needs was done, and nothing that it may not overlap was running.
fn is_free(flight: Flight, job: Job, minute: Minute) -> Bool {
  Job.all.all(other => {
    has_started = flight.progress(other).start() is some(start) and start <= minute
    is_in_the_way = needs(job, other) or (flight.rules().forbids(job, other) and has_started)
    not is_in_the_way or flight.progress(other).is_done_by(minute)
  })
}
