import ./airline { meltemi }
import ./aprons { Morning, Scramble, morning_of, two_meltemis }
import ./samples { Few, arrived }

test "an overdue job becomes the holdup only when its spare time is gone" {
  var flight = arrived(0, jobs: [(:stairs, 0, 3), (:unloading, 3, 10), (:bags_off, 0, 12)])
  for job in [Job.cleaning, :fueling] { flight.start(job, 10) }
  flight.start(:bags_on, 12)
  expect holdup_on_stand(Forecast(flight, 21), flight) == :cleaning
  flight.finish(:cleaning, 22)
  late = Forecast(flight, 25)
  expect holdup_on_stand(late, flight) == :fueling and late.ready == 43
  expect critical_path(late, flight) == [:closing, :boarding, :fueling]
}

test "a job that's on hold is the holdup before it has started" {
  var flight = arrived(0, jobs: [(:stairs, 0, 3), (:unloading, 3, 10), (:bags_off, 0, 12)])
  flight.hold(:boarding, :no_bus, 35, 12)
  forecast = Forecast(flight, 12)
  expect holdup_on_stand(forecast, flight) == :boarding and forecast.ready == 53
}

fn Morning.holdup(self, id: Int) -> Job? { holdup_to_chase(@plan(), @shift, @shift.flight(id)) }

test "before the arrival, a hold isn't the holdup if another line of jobs has no time to spare" {
  var morning = morning_of([(meltemi, 0, 40)])
  morning.shift.flight(1).hold(:bags_on, :no_crew, 22, -30)
  expect morning.ready(1) == 40 and morning.holdup(1) is none
  morning.shift.flight(1).hold(:bags_on, :no_crew, 23, -30)
  expect morning.holdup(1) == :bags_on
}

test "before the arrival, a hold is the holdup if a job that just fits into it could go after it" {
  var morning = morning_of([(meltemi, 0, 40)])
  morning.shift.flight(1).hold(:unloading, :no_bus, 10, -30)
  expect morning.times(1, :fueling) == (0, 10) and morning.holdup(1) == :unloading
}

test "before the arrival, a hold isn't the holdup if coming later would lose the stairs" {
  var morning = morning_of([(meltemi, 0, 40), (meltemi, 0, 45)], stairs: 1)
  morning.shift.flight(1).hold(:boarding, :passengers, 30, -30)
  expect morning.ready(1) == 48 and morning.holdup(1) is none
  morning.shift.flight(2).expected_in = 5
  expect morning.ready(1) == 48 and morning.holdup(1) == :boarding
}

test "a hold that ends while the bus is out is the holdup only if it leads to that wait" {
  var morning = two_meltemis()
  morning.shift.flight(2).hold(:unloading, :no_crew, 30, -30)
  expect morning.ready(2) == 74 and morning.holdup(2) is none

  // MT 2 unloads 23-30, so MT 1 would have had the bus at 22.
  morning = two_meltemis()
  morning.shift.flight(1).hold(:boarding, :passengers, 25, -30)
  expect morning.times(1, :boarding).0 == 30 and morning.holdup(1) == :boarding
}

fn Morning.ready_if_in_at(self, id: Int, arrival: Minute) -> Minute {
  var other = copy self
  other.shift.flight(id).expected_in = arrival
  other.ready(id)
}

test "an aircraft that holds delay is only named when its arrival or some equipment matters too" (
  scramble: Scramble,
  holds: [(Job, Few, Few); 3],
  is_alone: Bool,
) {
  var morning =
    Scramble { ..scramble, minutes: 0, steps: [] }.morning(flights: if is_alone { 1 } else { 3 })
  unheld = morning.ready(1)
  for (job, fives, minutes) in holds {
    morning.shift.flight(1).hold(job, :no_crew, fives * 5 + minutes % 5, morning.now)
    (flight, plan) = (morning.shift.flight(1), morning.plan())
    forecast = plan.forecast(1)
    path = critical_path(forecast, flight)
    is_costly = morning.ready_if_in_at(1, forecast.arrival + 1) > forecast.ready
    match morning.holdup(1) {
      some(held) => expect not is_costly and flight.open_hold(held) is not none and path.has(held)
      none => expect is_costly
        or forecast.ready <= unheld
        or path.any(it => plan.wait(flight, it) is not none)
    }
  }
}
