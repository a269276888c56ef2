// Flights that are marked "No fuel needed". Minute 0 is 10:00.
import ./advice { call_time, prompts, slot_advice }
import ./airline { Rules, hopper, meltemi, nordlys }
import ./aprons { Morning, Scramble, morning_of }
import ./flight { Flight, Hold, Refusal }
import ./forecast { Forecast }
import ./jobs { Job }
import ./log { Fault, Log, Minute, Progress }
import ./plan { Plan }
import ./samples { Few, Step, arrived, inbound, rules_from, take_step }

// The first of these flights is marked at 09:50.
fn marked(flights: [(Rules, Minute, Minute)]) -> Morning {
  var morning = Morning { ..morning_of(flights), now: -10 }
  morning.shift.flight(1).drop_fueling(-10)
  morning
}

test "case 1: a marked flight's forecast and slot advice leave fueling out, until it's needed" {
  var flight = Flight { ..inbound(rules: nordlys, due_out: 50), expected_in: 15 }
  before = copy flight
  expect Forecast(flight, -10).ready == 65
  expect slot_advice(flight, Forecast(flight, -10)) == :request(65)
  flight.drop_fueling(-10)
  expect Forecast(flight, -10).ready == 55
  expect slot_advice(flight, Forecast(flight, -10)) == :keep(5)
  flight.restore_fueling()
  expect flight == before
}

test "case 2: the truck is never called, and boarding follows cleaning" {
  var morning = marked([(nordlys, 0, 50)])
  for now in -10..=40 {
    morning.run_to(now)
    (flight, forecast) = (morning.shift.flight(1), morning.plan().forecast(1))
    expect prompts(flight, forecast).all(prompt => prompt.job != :fueling)
    expect call_time(flight, forecast, :fueling) is none
    expect morning.prompted(1).has(:boarding) == (now == 19)
    expect morning.prompted(1).has(:closing) == (now == 37)
  }

  expect morning.departures() == [40]
}

test "case 5: the mark ends a hold on fueling, and that stays ended" {
  var morning = morning_of([(meltemi, 0, 40)])
  morning.run_to(10)
  morning.shift.flight(1).hold(:fueling, :no_truck, 30, 10)
  expect morning.ready(1) == 50
  morning.run_to(15)
  morning.shift.flight(1).drop_fueling(15)
  expect morning.ready(1) == 40

  var restored = copy morning.shift.flight(1)
  restored.restore_fueling()
  expect restored.holds
    == [Hold { job: :fueling, reason: :no_truck, since: 10, until: 15, is_open: false }]

  morning.run_to(22)
  expect morning.prompted(1) == [:boarding]
  morning.run_to(50)
  expect morning.departures() == [40]
}

test "case 7: fueling that's needed after all is prompted, and reported as late" {
  var morning = marked([(meltemi, 0, 40)])
  morning.run_to(15)
  morning.shift.flight(1).restore_fueling()
  expect morning.prompted(1) == [:fueling]
  morning.run_to(50)
  expect morning.times(1, :fueling) == (15, 25) and morning.times(1, :boarding).0 == 25
  expect morning.departures() == [43] and morning.report(1) == ["Fueling started late 3"]
}

test "case 8: the mark is refused once fueling has started, and stays once closing up has" {
  var flight = arrived(0)
  flight.start(:fueling, 0)
  expect flight.drop_fueling(1) fails Refusal.already_ticked
  expect flight.restore_fueling() fails Refusal.already_ticked

  var morning = marked([(meltemi, 0, 40)])
  morning.run_to(38)
  expect morning.shift.flight(1).restore_fueling() fails Fault.too_soon(:closing, :fueling)
}

test "a marked flight's fueling can't be started or put on hold" {
  var flight = arrived(0)
  flight.drop_fueling(0)
  expect flight.start(:fueling, 1) fails Refusal.already_ticked
  expect flight.hold(:fueling, :no_truck, 20, 1) fails Refusal.already_ticked
}

test "fueling isn't the holdup, even of a job that may not overlap it and starts on arrival" {
  var flight = arrived(0, rules: Rules { ..meltemi, apart: [(:fueling, :stairs)] })
  flight.drop_fueling(0)
  expect Forecast(flight, 0).holdup(flight) == :stairs
}

test "a rule about fueling that's added while a flight is marked holds once it needs fuel" {
  var morning = marked([(meltemi, 0, 40)]), stricter = meltemi
  morning.run_to(15)
  stricter.set_forbidden(:fueling, :cleaning, true)
  morning.shift.change_rules(1, meltemi, stricter)
  expect morning.ready(1) == 40 and morning.shift.airlines[1..] == [nordlys, hopper]
  morning.shift.flight(1).restore_fueling()
  expect morning.prompted(1).is_empty() and morning.times(1, :fueling) == (22, 32)
}

// A model of a marked flight that uses no mark. Its fueling takes a minute, may overlap anything,
// and was done in no time as the aircraft came in.
fn with_token_fueling(take flight: Flight) -> Flight {
  var rules = copy flight.rules(), times = copy flight.log.times
  rules.apart.retain(((a, b)) => a != :fueling and b != :fueling)
  rules.minutes.of(:fueling) = 1
  times.jobs.of(:fueling) = flight.arrival().map(time => Progress.done(time, time)) else :waiting
  flight.log = Log(rules, times)
  flight.holds.retain(hold => hold.job != :fueling)
  flight.call_crew(:fueling)
  flight
}

test "on any apron, marked flights are planned as if their fueling were in nothing's way" (
  scramble: Scramble,
  marks: [Bool; 4],
) {
  var morning = scramble.morning()
  for at, is_marked in marks {
    if is_marked {
      take_step(edit morning.shift.flights[at], edit morning.now, :drop_fueling)
    }
  }

  var model = copy morning
  for edit flight in model.shift.flights {
    if not flight.needs_fuel() { flight = with_token_fueling(flight) }
  }

  (plan, expected) = (morning.plan(), model.plan())
  for at, flight in morning.shift.flights {
    (plain, its) = (model.shift.flights[at], expected.forecast(flight.id))
    forecast = plan.forecast(flight.id)
    expect prompts(flight, forecast) == prompts(plain, its)
    expect forecast.critical_path(flight) == its.critical_path(plain)
    for job in Job.all {
      expect job == :fueling or forecast.spans.of(job) == its.spans.of(job)
      expect plan.wait(flight, job) == expected.wait(plain, job)
    }
  }
}

test "taking the mark off leaves a flight as if it had never had it, whatever was done meanwhile" (
  lengths: [Few; 8],
  apart: List<(Job, Job)>,
  steps: List<Step>,
) {
  var never_marked = arrived(0, rules: rules_from(lengths, apart)), now = 0
  var flight = copy never_marked
  flight.drop_fueling(0)
  for step in steps {
    if step is (:start(:fueling | :closing) | :hold(:fueling, _, _)) { continue }
    if step is (:drop_fueling | :restore_fueling) { continue }
    var then = now
    take_step(edit flight, edit then, step)
    take_step(edit never_marked, edit now, step)
  }

  flight.restore_fueling()
  expect flight == never_marked
}
