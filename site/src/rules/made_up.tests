import ./airline { meltemi, nordlys }
import ./aprons { Morning, morning_of }
import ./equipment { Stock }
import ./log { Minute }

// Minute 0 is 10:00. MT 1 has stairs until 40, and a bus 3-10 and 22-37. NL 2 has the 50 minutes
// that its turn takes, in which it would fuel after cleaning.
fn behind_meltemi(due_in: Minute, arrival: Minute, stairs: Stock, buses: Stock) -> Morning {
  var morning =
    morning_of([(meltemi, 0, 40), (nordlys, due_in, due_in + 50)], stairs: stairs, buses: buses)
  morning.shift.flight(2).expected_in = arrival
  morning
}

// A Nordlys flight that's due in at 0, as it comes on stand.
fn alone(arrival: Minute, due_out: Minute) -> Morning {
  var morning = morning_of([(nordlys, 0, due_out)])
  morning.shift.flight(1).expected_in = arrival
  morning.run_to(arrival)
  morning
}

test "case 1: a wait for stairs that fueling made up leaves the late arrival its minutes" {
  var morning = behind_meltemi(20, 30, 1, 2)
  morning.run_to(90)
  expect morning.times(2, :fueling) == (30, 40) and morning.departures() == [40, 80]
  expect morning.report(2) == ["Late arrival 10"]
}

test "case 2: a longer wait gets what's left of it, whether or not the aircraft was late" {
  var late = behind_meltemi(10, 20, 1, 2), on_time = behind_meltemi(20, 20, 1, 2)
  late.run_to(90)
  on_time.run_to(90)
  expect late.departures() == [40, 80] and on_time.departures() == [40, 80]
  expect late.report(2) == ["Late arrival 10", "No stairs free 10 MT 1 had the stairs."]
  expect on_time.report(2) == ["No stairs free 10 MT 1 had the stairs."]
}

test "case 3: so does a wait for the bus" {
  var morning = behind_meltemi(12, 22, 2, 1)
  morning.run_to(90)
  expect morning.times(2, :unloading) == (37, 45) and morning.departures() == [40, 74]
  expect morning.report(2) == ["Late arrival 10", "No bus free 2 MT 1 had the bus."]
}

test "case 4: what's made up beyond the wait's cost goes to the earliest cause" {
  var morning = Morning { ..behind_meltemi(22, 32, 1, 2), ends: [(2, :boarding, 82)] }
  morning.run_to(90)
  expect morning.departures() == [40, 85]
  expect morning.report(2) == ["Late arrival 8", "Boarding overran 5"]
}

test "case 5: a hold that was entered leaves a tight schedule its minutes" {
  var morning = alone(0, 45)
  morning.shift.flight(1).hold(:stairs, :breakdown, 20, 0)
  morning.run_to(90)
  expect morning.departures() == [60]
  expect morning.report(1) == ["Schedule too tight 5", "Equipment fault 10"]
}

test "case 6: of two holds, it comes off the earlier first" {
  var morning = alone(10, 50)
  morning.shift.flight(1).hold(:stairs, :breakdown, 14, 10)
  morning.run_to(17)
  morning.shift.flight(1).hold(:unloading, :no_bus, 25, 17)
  morning.run_to(90)
  expect morning.times(1, :fueling) == (10, 20) and morning.departures() == [62]
  expect morning.report(1) == ["Late arrival 10", "No bus free 2"]
}

test "case 7: with no hold, what's made up goes to the earliest cause" {
  var morning = Morning { ..alone(10, 50), ends: [(1, :boarding, 59)] }
  morning.shift.flight(1).start(:fueling, 10)
  morning.run_to(90)
  expect morning.times(1, :unloading) == (20, 28) and morning.departures() == [62]
  expect morning.report(1) == ["Late arrival 7", "Boarding overran 5"]
}
