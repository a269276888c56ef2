// Which day a typed time is on, for every field that takes one. None of these is told the time that
// it replaces, since that may be the very mistake.
import ./flight { Flight }
import ./log { Minute }

pub const minutes_a_day = 24 * 60

// An aircraft is taken to be up to this early. Any earlier, and it's late for the day before.
const most_early = 6 * 60

// However long an aircraft has been in, a tick this soon before that isn't the next day's.
const least_before_arrival = 60

// A time on no particular day. Only this file can make a Minute of it.
pub type TimeOfDay { in_utc: Int }

pub fn TimeOfDay.of(time: Minute) -> TimeOfDay {
  TimeOfDay { in_utc: time.floor_mod(minutes_a_day) }
}

spec fn TimeOfDay.is_time_of(self, time: Int) -> Bool { (time - @in_utc) % (24 * 60) == 0 }

fn TimeOfDay.first_from(self, earliest: Minute) -> Minute {
  claim earliest <= result < earliest + minutes_a_day

  earliest + (@in_utc - earliest).floor_mod(minutes_a_day)
}

// So that 00:05 is a little after 23:50.
fn TimeOfDay.nearest(self, near: Minute) -> Minute { @first_from(near - minutes_a_day / 2) }

// "Due out" is in the 24 hours after "Due in". This is how long after.
pub fn length_of_stay(due_in: TimeOfDay, due_out: TimeOfDay) -> Int {
  due_out.first_from(due_in.in_utc + 1) - due_in.in_utc
}

// "Expected in" is as late or as early as an arrival can be. This is how late.
pub fn expected_lateness(due_in: TimeOfDay, expected_in: TimeOfDay) -> Int {
  date_arrival(expected_in, due_in.in_utc) - due_in.in_utc
}

// A flight that's on the board keeps its day, unless "Due in" or "Expected in" `is_retyped`.
pub fn kept_due_in(existing: Flight?, is_retyped: Bool) -> Minute? {
  if is_retyped { none } else { existing?.due_in }
}

// "Due in" otherwise, for a flight that's expected to be `late` by so many minutes.
pub fn date_due_in(typed: TimeOfDay, late: Int, arrival: Minute?, now: Minute) -> Minute {
  claim typed.is_time_of(result)

  // Once it's in, it came from 6 hours early to 18 late. Until then, it's due, or expected if
  // that's later, between 6 hours ago and 18 hours from now.
  claim match arrival {
    some(came) => -6 * 60 <= came - result < 18 * 60
    none => -6 * 60 <= max(result, result + late) - now < 18 * 60
  }

  match arrival {
    some(came) => typed.first_from(came + most_early + 1 - minutes_a_day)
    none => typed.first_from(now - most_early - max(0, late))
  }
}

// "On stand".
pub fn date_arrival(typed: TimeOfDay, due_in: Minute) -> Minute {
  claim typed.is_time_of(result) and -6 * 60 <= result - due_in < 18 * 60

  typed.first_from(due_in - most_early)
}

// Any other tick. A time that's outside the stay so far goes by the end of it that's nearer, so
// that it's refused for the right reason: as before the arrival, or as in the future.
pub fn date_tick(typed: TimeOfDay, arrival: Minute, now: Minute) -> Minute {
  claim typed.is_time_of(result)

  // A time that has come since the arrival is taken for just that, for 23 hours.
  claim every time in arrival..min(now + 1, arrival + 23 * 60) {
    if typed.is_time_of(time) { result == time }
  }

  // So is one in the hour before it, which the log then refuses, and not for the next day's.
  claim every time in arrival - 60..arrival {
    if typed.is_time_of(time) { result == time }
  }

  outside = minutes_a_day - max(0, now - arrival)
  typed.first_from(arrival - max(least_before_arrival, outside / 2))
}

// A slot is near now, or near the departure once there's been one. Until the flight is due out,
// it's near that instead.
pub fn date_slot(typed: TimeOfDay, flight: Flight, now: Minute) -> Minute {
  typed.nearest(max(flight.due_out, flight.departure() else now))
}

// When a hold is expected to be over.
pub fn date_hold_end(typed: TimeOfDay, now: Minute) -> Minute { typed.nearest(now) }

// "Since", in "Say why", for a job that started late at `start`.
pub fn date_hold_start(typed: TimeOfDay, start: Minute) -> Minute { typed.nearest(start) }
