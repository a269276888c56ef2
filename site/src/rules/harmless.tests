// Overruns that were over while a job that had gone ahead was in the way. Minute 0 is 10:00.
import ../findings { pardons }
import ./airline { meltemi, nordlys }
import ./aprons { Morning, morning_of }
import ./log { Minute }

// Fueling is started out of turn, and the stairs run from 0 until `stairs_end`.
fn fueling_first(fueling_start: Minute, stairs_end: Minute) -> Morning {
  var morning = Morning { ..morning_of([(meltemi, 0, 40)]), ends: [(1, :stairs, stairs_end)] }
  morning.run_to(fueling_start)
  morning.shift.flight(1).start(:fueling, fueling_start)
  morning
}

test "case 6: stairs that overran while fueling had gone ahead anyway aren't to blame" {
  var morning = fueling_first(0, 9)
  morning.run_to(90)
  expect morning.departures() == [47] and morning.report(1) == ["Unloading lost its turn 7"]
  expect pardons(morning.shift.flight(1)).map(it => (it.job.label, it.minutes, it.why[..]))
    == [("Stairs", 6, "Departure was waiting for something else.")]
}

test "case 6: they are if fueling only started once they were due to end, or they ended after it" {
  for (fueling_start, stairs_end, report) in [
    (4, 9, "Stairs overran 6, Unloading lost its turn 5"),
    (3, 9, "Stairs overran 6, Unloading lost its turn 4"),
    (2, 9, "Unloading lost its turn 9"),
    (0, 10, "Unloading lost its turn 7"),
    (0, 11, "Stairs overran 8"),
    (0, 12, "Stairs overran 9"),
  ] {
    var morning = fueling_first(fueling_start, stairs_end)
    morning.run_to(90)
    expect morning.report(1).join(", ") == report
  }
}

test "or if it only started once they were said to be running late" {
  for (said, report) in [
    (1, "Stairs overran 6 Equipment fault., Unloading lost its turn 2"),
    (2, "Unloading lost its turn 8"),
  ] {
    var morning = fueling_first(1, 9)
    morning.run_to(said)
    morning.shift.flight(1).hold(:stairs, :breakdown, 9, said)
    morning.run_to(90)
    expect morning.report(1).join(", ") == report
  }
}

test "case 7: a hold before they started doesn't count as that, and the arrival keeps its minutes" {
  var morning = Morning { ..morning_of([(nordlys, 0, 50)]), ends: [(1, :stairs, 20)] }
  morning.shift.flight(1).expected_in = 10
  morning.run_to(10)
  morning.shift.flight(1).hold(:stairs, :breakdown, 14, 10)
  morning.run_to(90)
  expect morning.times(1, :fueling) == (10, 20) and morning.departures() == [57]
  expect morning.report(1) == ["Late arrival 7"]
  expect pardons(morning.shift.flight(1)).map(it => (it.job.label, it.minutes)) == [("Stairs", 3)]
}
