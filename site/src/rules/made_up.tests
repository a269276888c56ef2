import ./airline { Rules, hopper, meltemi, nordlys }
import ./aprons { Morning, morning_of }
import ./blame { divide_delay }
import ./equipment { Stock }
import ./flight { Flight, Hold, Reason }
import ./forecast { standard_turn }
import ./jobs { Job, needs }
import ./ledger { Cause }
import ./log { Minute }
import ./plain_split { plain_split, tally }
import ./samples { Few, departed, order_from, order_with, planned_order, play_out, rules_from }

// Minute 0 is 10:00. MT 1 has stairs until 40, and a bus 3-10 and 22-37. NL 2 has the 50 minutes
// that its turn takes, in which it would fuel after cleaning.
fn behind_meltemi(due_in: Minute, arrival: Minute, stairs: Stock, buses: Stock) -> Morning {
  var morning =
    morning_of([(meltemi, 0, 40), (nordlys, due_in, due_in + 50)], stairs: stairs, buses: buses)
  morning.shift.flight(2).expected_in = arrival
  morning
}

// A Nordlys flight that's due in at 0, as it comes on stand.
fn alone(arrival: Minute, due_out: Minute) -> Morning {
  var morning = morning_of([(nordlys, 0, due_out)])
  morning.shift.flight(1).expected_in = arrival
  morning.run_to(arrival)
  morning
}

test "case 1: a wait for stairs that fueling made up leaves the late arrival its minutes" {
  var morning = behind_meltemi(20, 30, 1, 2)
  morning.run_to(90)
  expect morning.times(2, :fueling) == (30, 40) and morning.departures() == [40, 80]
  expect morning.report(2) == ["Late arrival 10"]
}

test "case 2: a longer wait gets what's left of it, whether or not the aircraft was late" {
  var late = behind_meltemi(10, 20, 1, 2), on_time = behind_meltemi(20, 20, 1, 2)
  late.run_to(90)
  on_time.run_to(90)
  expect late.departures() == [40, 80] and on_time.departures() == [40, 80]
  expect late.report(2) == ["Late arrival 10", "No stairs free 10 MT 1 had the stairs."]
  expect on_time.report(2) == ["No stairs free 10 MT 1 had the stairs."]
}

test "case 3: so does a wait for the bus" {
  var morning = behind_meltemi(12, 22, 2, 1)
  morning.run_to(90)
  expect morning.times(2, :unloading) == (37, 45) and morning.departures() == [40, 74]
  expect morning.report(2) == ["Late arrival 10", "No bus free 2 MT 1 had the bus."]
}

test "case 4: what's made up beyond the wait's cost goes to the earliest cause" {
  var morning = Morning { ..behind_meltemi(22, 32, 1, 2), ends: [(2, :boarding, 82)] }
  morning.run_to(90)
  expect morning.departures() == [40, 85]
  expect morning.report(2) == ["Late arrival 8", "Boarding overran 5"]
}

test "case 5: a hold that was entered leaves a tight schedule its minutes" {
  var morning = alone(0, 45)
  morning.shift.flight(1).hold(:stairs, :breakdown, 20, 0)
  morning.run_to(90)
  expect morning.departures() == [60]
  expect morning.report(1) == ["Schedule too tight 5", "Equipment fault 10"]
}

test "case 6: of two holds, it comes off the earlier first" {
  var morning = alone(10, 50)
  morning.shift.flight(1).hold(:stairs, :breakdown, 14, 10)
  morning.run_to(17)
  morning.shift.flight(1).hold(:unloading, :no_bus, 25, 17)
  morning.run_to(90)
  expect morning.times(1, :fueling) == (10, 20) and morning.departures() == [62]
  expect morning.report(1) == ["Late arrival 10", "No bus free 2"]
}

test "case 7: with no hold, what's made up goes to the earliest cause" {
  var morning = Morning { ..alone(10, 50), ends: [(1, :boarding, 59)] }
  morning.shift.flight(1).start(:fueling, 10)
  morning.run_to(90)
  expect morning.times(1, :unloading) == (20, 28) and morning.departures() == [62]
  expect morning.report(1) == ["Late arrival 7", "Boarding overran 5"]
}

fn times_of(flight: Flight, job: Job) -> (Minute, Minute) {
  :done(start, end) = flight.progress(job) else panic("it has left")
  (start, end)
}

// Whether `ahead` was done before a job that it may not overlap, and that the plan has first.
fn overtook(flight: Flight, ahead: Job, job: Job) -> Bool {
  plan = standard_turn(flight.rules()).spans
  flight.rules().forbids(job, ahead)
    and plan.of(job).start < plan.of(ahead).start
    and times_of(flight, ahead).0 < times_of(flight, job).0
}

// The ticket's words for the holds that a job's going ahead comes off.
fn went_ahead_during(flight: Flight, ahead: Job, hold: Hold) -> Bool {
  (start, end) = times_of(flight, ahead)
  max(start, hold.since) < min(end, hold.until)
    and Job.all.any(
      job => overtook(flight, ahead, job) and (job == hold.job or needs(job, hold.job))
    )
}

fn past_hold(job: Job, reason: Reason, since: Minute, until: Minute) -> Hold {
  Hold { job, reason, since, until, is_open: false }
}

// The stairs start late, are put on hold twice and overrun. Unloading then waits for a bus, which
// may have been out since before that. Fueling starts at some time until the stairs are done.
data Holdups {
  arrival: Few,
  allowed: Few,
  late: [Few?; 2],
  held: [Few; 2],
  overruns: [Few?; 2],
  bus: (Few, Few)?,
  fueling: Few,
}

// The turn with fueling ahead of unloading, and the same in the planned order.
fn Holdups.flights(self, rules: Rules) -> (Flight, Flight) {
  var holds = List<Hold>(), time = Int(@arrival), waits = [0; 8]
  for at, reason in [Reason.no_stairs, :breakdown] {
    since = time + (@late[at] else 0) % 4
    time = since + @held[at]
    holds.push(past_hold(:stairs, reason, since, time))
  }

  var lengths = Job.all.map(job => Int(rules.minutes.of(job)))
  lengths[Int(Job.stairs)] += (@overruns[0] else 0) % 6
  lengths[Int(Job.boarding)] += @overruns[1] else 0
  ready = time + lengths[Int(Job.stairs)]
  (before, after) = @bus else (0, 0)
  holds.push(past_hold(:unloading, :no_bus, ready - before, ready + after))
  waits[Int(Job.stairs)] = time - @arrival
  waits[Int(Job.unloading)] = after
  in_turn = play_out(rules, @arrival, planned_order(rules), waits, lengths)

  waits[Int(Job.fueling)] = min(@fueling, ready - @arrival)
  fueled = @arrival + waits[Int(Job.fueling)] + lengths[Int(Job.fueling)]
  waits[Int(Job.unloading)] = max(0, ready + after - max(ready, fueled))
  spans = play_out(rules, @arrival, order_with(rules, :fueling, :unloading), waits, lengths)
  due_out = standard_turn(rules).ready + @allowed - 5
  (
    Flight { ..departed(@arrival, spans, spans[7].1, rules: rules, due_out: due_out), holds },
    Flight { ..departed(@arrival, in_turn, in_turn[7].1, rules: rules, due_out: due_out), holds },
  )
}

test "each cause gets what it would in the planned order, less what's made up, off the holds first" (
  holdups: Holdups,
  longer: Few,
) {
  for airline in [nordlys, meltemi, hopper] {
    var rules = copy airline
    rules.minutes.of(:fueling) += if airline == nordlys { longer % 3 } else { longer }
    (flight, in_turn) = holdups.flights(rules)
    made_up = in_turn.delay() - flight.delay()
    if made_up < 0 { continue }

    during = flight.holds.filter(hold => went_ahead_during(flight, :fueling, hold))
    var causes = plain_split(in_turn)
    for _ in 0..made_up {
      first_held = causes.find_where(it => during.any(hold => it == :held(hold.job, hold.reason)))
      _ = causes.remove(first_held else 0)
    }

    expect divide_delay(flight) == Map.of(tally(causes), share => share)
  }
}

// By any rules. No crew is quick, and each job that waits may be on hold for any part of that.
data Upset {
  planned: [Few; 8],
  apart: List<(Job, Job)>,
  choices: [Few; 8],
  waits: [Few?; 8],
  overruns: [Few?; 8],
  holds: [(Few?, Few?)?; 8],
  arrival: Few,
  allowed: Few,
}

fn Upset.flight(self, rules: Rules, order: [Job]) -> Flight {
  lengths = Job.all.map(job => rules.minutes.of(job) + (@overruns[Int(job)] else 0) / 3)
  spans = play_out(rules, @arrival, order, @waits.map(it => Int(it else 0)), lengths)
  due_out = standard_turn(rules).ready + @allowed - 10
  var flight = departed(@arrival, spans, spans[7].1, rules: rules, due_out: due_out)
  for at, job in Job.all {
    (after, before) = @holds[at] else continue
    (since, until) = (@arrival + (after else 0), spans[at].0 - (before else 0))
    if since < until { flight.holds.push(past_hold(job, :no_crew, since, until)) }
  }

  flight
}

// Each order in which one job has been moved ahead of one that it may not overlap.
fn single_moves(rules: Rules) -> List<List<Job>> {
  in_turn = planned_order(rules)
  var orders = List<List<Job>>()
  for at, ahead in in_turn {
    for job in reverse in_turn[..at] {
      if needs(ahead, job) { break }
      if rules.forbids(job, ahead) { orders.push(order_with(rules, ahead, job)) }
    }
  }

  orders
}

test "by any rules, going ahead during a hold never moves inherited minutes to that hold" (
  upset: Upset,
) {
  for rules in [nordlys, rules_from(upset.planned, upset.apart + nordlys.apart)] {
    for order in single_moves(rules) + [order_from(upset.choices)] {
      flight = upset.flight(rules, order)
      aheads = Job.all.filter(ahead => Job.all.any(job => overtook(flight, ahead, job)))
      during = flight.holds.filter(hold => aheads.any(it => went_ahead_during(flight, it, hold)))

      // What's made up by going ahead with no such hold does go to the earliest causes.
      if aheads.any(it => not during.any(hold => went_ahead_during(flight, it, hold))) { continue }
      blamed = divide_delay(flight)
      if not during.any(hold => blamed.has(:held(hold.job, hold.reason))) { continue }
      tight = max(0, standard_turn(rules).ready - flight.due_out)
      late = max(0, upset.arrival + standard_turn(rules).ready - flight.due_out) - tight
      expect (blamed.get(:tight_schedule) else 0, blamed.get(:late_arrival) else 0) == (tight, late)
    }
  }
}
