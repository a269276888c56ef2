import ./airline { hopper, meltemi, nordlys }
import ./advice { can_start }
import ./holdup { holdup_on_stand }
import ./samples { Few, Midway, arrived, inbound, rules_from }

fn Forecast.times(self, job: Job) -> (Minute, Minute) { (@spans.of(job).start, @spans.of(job).end) }

test "an aircraft that hasn't come moves the whole turn" {
  flight = Flight { ..inbound(), expected_in: 10 }
  expect Forecast(flight, -20).ready == 50 and Forecast(flight, 14).ready == 54
  expect holdup_on_stand(Forecast(flight, 14), flight) is none
}

test "an aircraft that's ready early waits for its time" {
  forecast = Forecast(inbound(due_out: 50), 0)
  expect forecast.ready == 40 and forecast.departure == 50
}

test "a running job's hold is its expected end" {
  var flight = arrived(0)
  flight.start(:stairs, 0)
  flight.hold(:stairs, :breakdown, 9, 1)
  expect Forecast(flight, 1).times(:unloading) == (9, 16)
}

test "fueling goes first if it fits into the wait for the stairs, and not otherwise" {
  var flight = arrived(0)
  flight.hold(:stairs, :no_stairs, 7, 0)
  expect Forecast(flight, 0).times(:fueling) == (0, 10)
  expect Forecast(flight, 0).times(:unloading) == (10, 17)
  flight.hold(:stairs, :no_stairs, 6, 0)
  expect Forecast(flight, 0).times(:fueling) == (16, 26)
}

test "boarding goes ahead of a late fuel truck if that's quicker, and not in a tie" {
  var flight = arrived(0, jobs: [(:stairs, 0, 3), (:unloading, 3, 10), (:bags_off, 0, 10)])
  for (until, fueling, boarding) in [
    (30, (37, 47), (22, 37)),
    (23, (37, 47), (22, 37)),
    (22, (22, 32), (32, 47)),
  ] {
    flight.hold(:fueling, :no_truck, until, 10)
    forecast = Forecast(flight, 10)
    expect forecast.times(:fueling) == fueling and forecast.times(:boarding) == boarding
    expect forecast.ready == 50
  }
}

test "a wait for equipment moves a job, and only one that it would have in turn lets another ahead" {
  flight = arrived(0, rules: nordlys)
  fuel_first = order_alone(flight.held_for_stairs(), 0)
  var availability = Availability()
  availability.set_from(:unloading, 12)
  expect Forecast.in_order(flight, 0, Order.checklist(), availability)?.times(:unloading)
    == (12, 20)
  expect Forecast.in_order(flight, 0, fuel_first, availability) is none
  availability.set_in_turn(:unloading, 5)
  expect Forecast.in_order(flight, 0, fuel_first, availability)?.times(:fueling) == (0, 10)
}

fn Flight.held_for_stairs(take self) -> Flight {
  @hold(:stairs, :no_stairs, 6, 0)
  self
}

test "Nordlys fuels during a short wait for the stairs, and otherwise after cleaning" {
  var flight = arrived(0, rules: nordlys, due_out: 50)
  expect Forecast(flight, 0).times(:fueling) == (19, 29) and Forecast(flight, 0).ready == 50
  flight.hold(:stairs, :no_stairs, 6, 0)
  forecast = Forecast(flight, 0)
  expect [Job.fueling, :unloading, :cleaning, :boarding].map(job => forecast.times(job))
    == [(0, 10), (10, 18), (18, 26), (26, 44)]
  expect forecast.ready == 47 and holdup_on_stand(forecast, flight) == :fueling
}

// Whether a job, or one that it needs, is waiting on a hold that's to end after `time`.
fn is_held_past(flight: Flight, job: Job, time: Minute) -> Bool {
  flight.holds.any(
    hold => hold.is_open
      and flight.progress(hold.job) is :waiting
      and (hold.job == job or needs(job, hold.job))
      and time < hold.until
  )
}

test "by any rules, starting a job ahead of those that are held never beats the forecast" (
  lengths: [Few; 8],
  apart: List<(Job, Job)>,
  midway: Midway,
) {
  for rules in [meltemi, nordlys, hopper, rules_from(lengths, apart)] {
    (flight, now) = (midway.flight(rules), midway.now())
    for job in Job.all {
      if not can_start(flight, job, now) or is_held_past(flight, job, now) { continue }
      passed = Job.all[..Int(job)].filter(
        first => rules.forbids(first, job) and flight.progress(first) is :waiting
      )
      if not passed.all(first => is_held_past(flight, first, now)) { continue }
      var tried = copy flight
      tried.start(job, now)
      expect Forecast(flight, now).ready <= Forecast(tried, now).ready
    }
  }
}

test "by the three airlines' rules, fueling takes the quickest place that the holds allow it" (
  holds: [(Few, Few)?; 8],
) {
  for rules in [meltemi, nordlys, hopper] {
    flight = Midway { minutes: 0, holds }.flight(rules)
    var closings = List<Minute>()
    for next in [Job.unloading, :cleaning, :boarding, :closing] {
      var order = Job.all.filter(job => job != :fueling), spans = [(0, 0); 8], is_allowed = true
      order.insert(order.find(next) else panic("it's on the checklist"), :fueling)
      for at, job in order {
        ends = order[..at].filter(it => rules.links(job, it)).map(it => spans[Int(it)].1)
        start = max(ends.max() else 0, flight.open_hold(job)?.until else 0)
        spans[Int(job)] = (start, start + rules.minutes.of(job))
        passed = order[at..].filter(it => rules.forbids(job, it) and Int(it) < Int(job))
        is_allowed = is_allowed and passed.all(it => is_held_past(flight, it, start))
      }

      if is_allowed { closings.push(spans[7].1) }
    }

    expect Forecast(flight, 0).ready == closings.min()
  }
}
