// What a flight's departure is waiting for, by its forecast.
import ./flight { Flight }
import ./forecast { Forecast }
import ./jobs { Job }
import ./log { Minute }
import ./plan { EquipmentWait, Plan }
import ./shift { Shift }

// Whether `job` is due to start at the very minute that the unfinished job `other` lets it.
fn waits_for(forecast: Forecast, flight: Flight, job: Job, other: Job) -> Bool {
  are_pending = flight.progress(job) is :waiting and flight.progress(other).is_unfinished()
  are_pending
    and flight.rules().links(job, other)
    and forecast.spans.of(other).end == forecast.spans.of(job).start
}

fn awaited_by(forecast: Forecast, flight: Flight, job: Job) -> Job? {
  Job.all.first_where(other => waits_for(forecast, flight, job, other))
}

// The unfinished jobs that have no time to spare, from the last back to the one that they all wait
// for.
pub fn critical_path(forecast: Forecast, flight: Flight) -> List<Job> {
  claim result.is_empty() == (flight.progress(:closing).end() is not none)
  claim if not result.is_empty() { result[0] == :closing }
  claim every job in result { flight.progress(job).is_unfinished() }
  claim every at in 1..result.size { waits_for(forecast, flight, result[at - 1], result[at]) }
  claim every at in 1..result.size {
    flight.rules().links(result[at - 1], result[at])
      and forecast.spans.of(result[at]).end == forecast.spans.of(result[at - 1]).start
  }

  claim if result.last() is some(first) {
    every job: Job { not waits_for(forecast, flight, first, job) }
  }

  if flight.progress(:closing).end() is not none { return [] }
  var job = Job.closing
  var path: List<Job> = [job]
  while awaited_by(forecast, flight, job) is some(earlier) {
    invariant path.last() == job and path[0] == :closing

    job = earlier
    path.push(job)
  }

  path
}

// The one job on the stand that's holding up departure. The strips, the checklist and the picture
// show what's happening there, so they have none before the aircraft is in, or once it's closed up.
pub fn holdup_on_stand(forecast: Forecast, flight: Flight) -> Job? {
  claim (result is none)
    == (flight.arrival() is none or flight.progress(:closing).end() is not none)
  claim if result is some(job) {
    flight.progress(job).is_unfinished() and job == critical_path(forecast, flight).last()
  }

  if flight.arrival() is none { return none }
  critical_path(forecast, flight).last()
}

// The banner and the slot advice say what to chase, so they can also name a job before the aircraft
// is in. That's when its hold sets the forecast, so that a later arrival would cost nothing.
pub fn holdup_to_chase(plan: Plan, shift: Shift, flight: Flight) -> Job? {
  forecast = plan.forecast(flight.id)
  if flight.arrival() is not none { return holdup_on_stand(forecast, flight) }
  held =
    try critical_path(forecast, flight).last_where(job => is_held_back(plan, shift, flight, job))
  later = Flight { ..flight, expected_in: forecast.arrival + 1 }
  if ready_as(later, shift, plan.now) <= forecast.ready { held } else { none }
}

// Whether a job is to start as its hold ends, or after a wait that the hold leads to.
fn is_held_back(plan: Plan, shift: Shift, flight: Flight, job: Job) -> Bool {
  hold = flight.open_hold(job) else return false
  forecast = plan.forecast(flight.id)
  if hold.until == forecast.spans.of(job).start { return true }
  unheld = Flight { ..flight, holds: flight.holds.filter(it => it != hold) }
  ready_as(unheld, shift, plan.now) < forecast.ready
}

// When the plan would have one of the shift's flights ready, if it were `changed`.
fn ready_as(changed: Flight, shift: Shift, now: Minute) -> Minute {
  flights = shift.flights.map(it => if it.id == changed.id { changed } else { it })
  Plan(Shift { ..shift, flights }, now).forecast(changed.id).ready
}

// The wait that departure hangs on, if there is one. It's known before the aircraft is in.
pub fn key_wait(plan: Plan, flight: Flight) -> EquipmentWait? {
  plan.wait(flight, try critical_path(plan.forecast(flight.id), flight).last())
}
