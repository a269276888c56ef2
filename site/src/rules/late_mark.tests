// Flights that are marked "No fuel needed" once something was waiting for that. Minute 0 is 10:00.
import ../day { totals }
import ../findings { pardons }
import ./airline { meltemi, nordlys }
import ./aprons { Morning, morning_of }
import ./jobs { Job }
import ./log { Minute }

// The truck doesn't come, and cleaning runs from 10 until `cleaned`.
fn without_truck(cleaned: Minute) -> Morning {
  var morning = Morning { ..morning_of([(meltemi, 0, 40)]), ends: [(1, :cleaning, cleaned)] }
  morning.never_starts = [(1, :fueling)]
  morning
}

fn Morning.mark_at(edit self, time: Minute) {
  @run_to(time)
  @shift.flight(1).drop_fueling(time)
}

fn Morning.final_report(take self) -> List<Text> {
  @run_to(120)
  @report(1)
}

fn Morning.pardoned(self) -> List<Job> {
  pardons(@shift.flights_with_waits()[0]).map(pardon => pardon.job)
}

test "case 3: boarding that waited for the mark isn't charged, and nor is the cleaning before it" {
  var morning = without_truck(26)
  morning.mark_at(30)
  morning.run_to(60)
  expect morning.departures() == [48] and morning.report(1) == ["Fuel cancelled late 8"]
  expect morning.pardoned() == [:cleaning]
  expect totals(morning.shift.flights_with_waits()).map(total => (total.title, total.minutes))
    == [("Fuel cancelled late", 8)]
}

test "case 3: a start that's later than the mark is boarding's own" {
  var morning = without_truck(26)
  morning.mark_at(30)
  morning.now = 33
  expect morning.final_report() == ["Fuel cancelled late 8", "Boarding started late 3"]
}

test "case 3: a mark in the minute that cleaning ends kept nothing waiting" {
  var morning = without_truck(30)
  morning.mark_at(30)
  expect morning.final_report() == ["Cleaning overran 8"]
}

test "case 4: closing up waits for the mark too" {
  var morning = Morning { ..morning_of([(meltemi, 0, 40)]), ends: [(1, :boarding, 40)] }
  morning.run_to(10)
  morning.shift.flight(1).hold(:fueling, :no_truck, 45, 10)
  morning.mark_at(45)
  morning.run_to(60)
  expect morning.times(1, :boarding) == (22, 40) and morning.departures() == [48]
  expect morning.report(1) == ["Fuel cancelled late 8"] and morning.pardoned() == [:boarding]
}

test "case 4: a late arrival keeps its minutes" {
  var morning = Morning { ..morning_of([(nordlys, 0, 50)]), never_starts: [(1, :fueling)] }
  morning.shift.flight(1).expected_in = 15
  morning.mark_at(40)
  expect morning.final_report() == ["Late arrival 5", "Fuel cancelled late 6"]
}
