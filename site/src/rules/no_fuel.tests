// Flights that are marked "No fuel needed". Minute 0 is 10:00.
import ../day { totals }
import ../findings { report_text }
import ./advice { call_time, prompts, slot_advice }
import ./airline { Rules, hopper, meltemi, nordlys }
import ./aprons { Morning, Scramble, morning_of, report_in }
import ./clock { WallClock }
import ./flight { Flight, Hold, Refusal }
import ./forecast { Forecast }
import ./history { History }
import ./holdup { critical_path, holdup_on_stand }
import ./jobs { Job }
import ./log { Fault, Log, Minute, Progress }
import ./plain_split { plain_split, tally }
import ./reports { reports_of }
import ./samples {
  AnyTurn, Few, Snags, Step, arrived, blame_of, departed, inbound, past_hold, planned_order,
  play_out, report_of, rules_from, shares, take_step,
}

const athens = WallClock { offset: 600 }

// The first of these flights is marked at 09:50.
fn marked(flights: [(Rules, Minute, Minute)]) -> Morning {
  var morning = Morning { ..morning_of(flights), now: -10 }
  morning.shift.flight(1).drop_fueling(-10)
  morning
}

test "a marked flight's forecast and slot advice leave fueling out, until it's needed" {
  var flight = Flight { ..inbound(rules: nordlys, due_out: 50), expected_in: 15 }
  before = copy flight
  expect Forecast(flight, -10).ready == 65
  expect slot_advice(flight, Forecast(flight, -10)) == :request(65)
  flight.drop_fueling(-10)
  expect Forecast(flight, -10).ready == 55
  expect slot_advice(flight, Forecast(flight, -10)) == :keep(5)
  flight.restore_fueling()
  expect flight == before
}

test "a marked flight's truck is never called, and its boarding follows cleaning" {
  var morning = marked([(nordlys, 0, 50)])
  for now in -10..=40 {
    morning.run_to(now)
    (flight, forecast) = (morning.shift.flight(1), morning.plan().forecast(1))
    expect prompts(flight, forecast).all(prompt => prompt.job != :fueling)
    expect call_time(flight, forecast, :fueling) is none
    expect morning.prompted(1).has(:boarding) == (now == 19)
    expect morning.prompted(1).has(:closing) == (now == 37)
  }

  expect morning.departures() == [40] and morning.report(1).is_empty()
}

test "a marked flight's late arrival is measured against the turn without fueling" {
  var morning = Morning { ..marked([(nordlys, 0, 50)]), ends: [(1, :cleaning, 38)] }
  morning.shift.flight(1).expected_in = 15
  morning.run_to(70)
  expect morning.departures() == [59]
  expect morning.report(1) == ["Late arrival 5", "Cleaning overran 4"]
}

test "a marked flight's tight schedule is measured against the turn without fueling" {
  var morning = marked([(nordlys, 0, 35)])
  morning.run_to(50)
  expect report_text(report_in(morning.shift, 1), athens).lines() == [
    "NL 1, due out 10:35. Left 5 min late.",
    "5 min: Schedule too tight. It allows 35 min for a turn of 40.",
  ]
}

test "the mark ends a hold on fueling, and that stays ended" {
  var morning = morning_of([(meltemi, 0, 40)])
  morning.run_to(10)
  morning.shift.flight(1).hold(:fueling, :no_truck, 30, 10)
  expect morning.ready(1) == 50
  morning.run_to(15)
  morning.shift.flight(1).drop_fueling(15)
  expect morning.ready(1) == 40

  var restored = copy morning.shift.flight(1)
  restored.restore_fueling()
  expect restored.holds == [past_hold(:fueling, :no_truck, 10, 15)]

  morning.run_to(22)
  expect morning.prompted(1) == [:boarding]
  morning.run_to(50)
  expect morning.departures() == [40]
}

test "the flight after a marked one has the stairs sooner, and is fueled as usual" {
  var morning = morning_of([(nordlys, 0, 50), (meltemi, 30, 70)], stairs: 1, buses: 2)
  morning.run_to(-10)
  expect morning.ready(2) == 90
  morning.shift.flight(1).drop_fueling(-10)
  expect morning.ready(2) == 80
  morning.run_to(30)
  expect morning.prompted(2) == [:bags_off, :fueling]
  morning.run_to(90)
  expect morning.times(2, :stairs).0 == 40 and morning.departures() == [40, 80]
  expect morning.report(2) == ["No stairs free 10 NL 1 had the stairs."]
}

test "fueling that's needed after all is prompted, and reported as late" {
  var morning = marked([(meltemi, 0, 40)])
  morning.run_to(15)
  morning.shift.flight(1).restore_fueling()
  expect morning.prompted(1) == [:fueling]
  morning.run_to(50)
  expect morning.times(1, :fueling) == (15, 25) and morning.times(1, :boarding).0 == 25
  expect morning.departures() == [43] and morning.report(1) == ["Fueling started late 3"]
}

test "the mark is refused once fueling has started, and stays once closing up has" {
  var flight = arrived(0)
  flight.start(:fueling, 0)
  expect flight.drop_fueling(1) fails Refusal.already_ticked
  expect flight.restore_fueling() fails Refusal.already_ticked

  var morning = marked([(meltemi, 0, 40)])
  morning.run_to(38)
  expect morning.shift.flight(1).restore_fueling() fails Fault.too_soon(:closing, :fueling)
}

test "a wait for a truck that turned out not to be needed isn't the fuel company's" {
  var morning = morning_of([(nordlys, 0, 40)])
  morning.run_to(19)
  morning.shift.flight(1).hold(:fueling, :no_truck, 30, 19)
  morning.shift.flight(1).hold(:boarding, :no_crew, 22, 19)
  morning.now = 27
  morning.shift.flight(1).lift_hold(:boarding, 22)
  morning.shift.flight(1).drop_fueling(27)
  morning.run_to(60)
  expect morning.report(1) == ["Crew busy elsewhere 3", "Fuel cancelled late 5"]
  expect totals(reports_of(morning.shift)).map(total => total.title)
    == ["Fuel cancelled late", "Crew busy elsewhere"]
}

test "another job's hold for the truck is only the fuel company's if the flight is fueled" {
  var morning = morning_of([(meltemi, 0, 40)])
  morning.run_to(5)
  morning.shift.flight(1).hold(:boarding, :no_truck, 28, 5)
  morning.shift.flight(1).drop_fueling(5)
  var fueled = copy morning
  fueled.shift.flight(1).restore_fueling()

  morning.run_to(60)
  expect morning.report(1) == ["Another reason 6"]
  expect totals(reports_of(morning.shift)).map(total => total.title) == ["Another reason"]
  fueled.run_to(60)
  expect fueled.report(1) == ["No fuel truck 6"]
}

test "a marked flight's fueling can't be started or put on hold" {
  var flight = arrived(0)
  flight.drop_fueling(0)
  expect flight.start(:fueling, 1) fails Refusal.already_ticked
  expect flight.hold(:fueling, :no_truck, 20, 1) fails Refusal.already_ticked
}

test "unneeded fueling isn't the holdup, even of a job that may not overlap it" {
  var flight = arrived(0, rules: Rules { ..meltemi, apart: [(:fueling, :stairs)] })
  flight.drop_fueling(0)
  expect holdup_on_stand(Forecast(flight, 0), flight) == :stairs
}

test "a rule about fueling that's added while a flight is marked holds once it needs fuel" {
  var morning = marked([(meltemi, 0, 40)]), stricter = meltemi
  morning.run_to(15)
  stricter.set_forbidden(:fueling, :cleaning, true)
  morning.shift.change_rules(1, meltemi, stricter)
  expect morning.ready(1) == 40 and morning.shift.airlines[1..] == [nordlys, hopper]
  morning.shift.flight(1).restore_fueling()
  expect morning.prompted(1).is_empty() and morning.times(1, :fueling) == (22, 32)
}

test "the mark stays when a flight is given another airline" {
  var flight = inbound()
  flight.drop_fueling(-10)
  flight.change_rules(nordlys)
  expect not flight.needs_fuel() and Forecast(flight, -10).ready == 40
}

// A model of a marked flight that uses no mark. Its fueling takes a minute, may overlap anything,
// and was done in no time as the aircraft came in.
fn with_token_fueling(take flight: Flight) -> Flight {
  var rules = copy flight.rules(), times = copy flight.log.times
  rules.apart.retain(((a, b)) => a != :fueling and b != :fueling)
  rules.minutes.of(:fueling) = 1
  times.jobs.of(:fueling) = flight.arrival().map(time => Progress.done(time, time)) else :waiting
  flight.log = Log(rules, times)
  flight.holds.retain(hold => hold.job != :fueling)
  flight.call_crew(:fueling)
  flight
}

test "on any apron, marked flights are planned as if their fueling were in nothing's way" (
  scramble: Scramble,
  marks: [Bool; 4],
) {
  var morning = scramble.morning()
  for at, is_marked in marks {
    if is_marked {
      take_step(edit morning.shift.flights[at], edit morning.now, :drop_fueling)
    }
  }

  var model = copy morning
  for edit flight in model.shift.flights {
    if not flight.needs_fuel() { flight = with_token_fueling(flight) }
  }

  (plan, expected) = (morning.plan(), model.plan())
  for at, flight in morning.shift.flights {
    (plain, its) = (model.shift.flights[at], expected.forecast(flight.id))
    forecast = plan.forecast(flight.id)
    expect prompts(flight, forecast) == prompts(plain, its)
    expect critical_path(forecast, flight) == critical_path(its, plain)
    for job in Job.all {
      expect job == :fueling or forecast.spans.of(job) == its.spans.of(job)
      expect plan.wait(flight, job) == expected.wait(plain, job)
    }
  }
}

test "taking the mark off leaves a flight as if it had never had it, whatever was done meanwhile" (
  lengths: [Few; 8],
  apart: List<(Job, Job)>,
  steps: List<Step>,
) {
  var never_marked = arrived(0, rules: rules_from(lengths, apart)), now = 0
  var flight = copy never_marked
  flight.drop_fueling(0)
  for step in steps {
    if step is (:start(:fueling | :closing) | :hold(:fueling, _, _)) { continue }
    if step is (:drop_fueling | :restore_fueling) { continue }
    var then = now
    take_step(edit flight, edit then, step)
    take_step(edit never_marked, edit now, step)
  }

  flight.restore_fueling()
  expect flight == never_marked
}

// Any finished turn that left fueling out, in any order or in the planned one.
pub fn without_fueling(turn: AnyTurn, snags: Snags, is_in_order: Bool = false) -> Flight {
  rules = turn.rules()
  model = with_token_fueling(inbound(rules: rules)).rules()
  order = if is_in_order { planned_order(model) } else { turn.order() }
  var waits = turn.waits.map(it => Int(it)), lengths = turn.taken.map(it => it + Int(is_in_order))
  (waits[Int(Job.fueling)], lengths[Int(Job.fueling)]) = (0, 0)
  spans = play_out(model, turn.arrival, order, waits, lengths)
  due_out = Forecast(inbound(rules: model), 0).ready + turn.allowed - 5
  var flight = snags.added_to(
    departed(turn.arrival, spans, spans[7].1 + turn.push, rules: model, due_out: due_out)
  )

  // Fueling's holds are moved into the turn, where they could be taken for a cause.
  for edit hold in flight.holds {
    if hold.job == :fueling {
      hold = Hold { ..hold, since: hold.since + 30, until: hold.until + 30 }
    }
  }

  var times = copy flight.log.times
  times.jobs.of(:fueling) = :not_needed
  flight.log = Log(rules, times)
  flight
}

test "by any rules and in any order, the report is that of a turn whose fueling was in nothing's way" (
  turn: AnyTurn,
  snags: Snags,
) {
  flight = without_fueling(turn, snags)
  model = with_token_fueling(flight)
  expect report_text(report_of(flight), athens) == report_text(report_of(model), athens)
  expect History.of(flight.log)?.chain() == History.of(model.log)?.chain()
  expect blame_of(flight).all((cause, _) => cause.job() != Job.fueling)
}

test "in the planned order, each of a marked flight's minutes goes where the plain model puts it" (
  turn: AnyTurn,
  snags: Snags,
) {
  flight = without_fueling(turn, snags, is_in_order: true)
  expect shares(flight) == tally(plain_split(with_token_fueling(flight)))
}
