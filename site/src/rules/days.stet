// Which day a typed time is on. Each `typed` is any minute at which the clock shows that time.
// None of these is told the time that it replaces, since that may be the very mistake.
import ./clock { minutes_a_day }
import ./log { Minute }

// An aircraft is taken to be up to this early. Any earlier, and it's late for the day before.
pub const most_early = 6 * 60

// However long an aircraft has been in, a tick this soon before that isn't the next day's.
const least_before_arrival = 60

spec fn is_same_time_of_day(a: Int, b: Int) -> Bool { (a - b) % (24 * 60) == 0 }

fn first_from(typed: Minute, earliest: Minute) -> Minute {
  earliest + (typed - earliest).floor_mod(minutes_a_day)
}

// When a flight is due in, if it's expected to be `late` by so many minutes.
pub fn date_due_in(typed: Minute, late: Int, arrival: Minute?, now: Minute) -> Minute {
  claim is_same_time_of_day(result, typed)

  // Once it's in, it came from 6 hours early to 18 late. Until then, it's due, or expected if
  // that's later, between 6 hours ago and 18 hours from now.
  claim match arrival {
    some(came) => -6 * 60 <= came - result < 18 * 60
    none => -6 * 60 <= max(result, result + late) - now < 18 * 60
  }

  match arrival {
    some(came) => first_from(typed, came + most_early + 1 - minutes_a_day)
    none => first_from(typed, now - most_early - max(0, late))
  }
}

pub fn date_arrival(typed: Minute, due_in: Minute) -> Minute {
  claim is_same_time_of_day(result, typed) and -6 * 60 <= result - due_in < 18 * 60

  first_from(typed, due_in - most_early)
}

// Any other tick. A time that's outside the stay so far goes by the end of it that's nearer, so
// that it's refused for the right reason: as before the arrival, or as in the future.
pub fn date_tick(typed: Minute, arrival: Minute, now: Minute) -> Minute {
  claim is_same_time_of_day(result, typed)

  // A time that has come since the arrival is taken for just that, for 23 hours.
  claim every time in arrival..min(now + 1, arrival + 23 * 60) {
    if is_same_time_of_day(time, typed) { result == time }
  }

  // So is one in the hour before it, which the log then refuses, and not for the next day's.
  claim every time in arrival - 60..arrival {
    if is_same_time_of_day(time, typed) { result == time }
  }

  outside = minutes_a_day - max(0, now - arrival)
  first_from(typed, arrival - max(least_before_arrival, outside / 2))
}
