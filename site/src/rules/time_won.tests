import ./airline { Rules, hopper, meltemi, nordlys }
import ./aprons { Morning, morning_of }
import ./equipment { Stock }
import ./flight { Flight, Hold, Reason }
import ./jobs { Job, needs }
import ./log { Minute }
import ./plain_split { plain_split, tally }
import ./samples {
  AnyTurn, Few, blame_of, departed, order_with, past_hold, planned_order, play_out, ten_late,
  times_of,
}
import ./standard_turn { standard_turn }

// Minute 0 is 10:00. MT 1 has stairs until 40, and a bus 3-10 and 22-37. NL 2 has the 50 minutes
// that its turn takes, in which it would fuel after cleaning.
fn behind_meltemi(due_in: Minute, arrival: Minute, stairs: Stock, buses: Stock) -> Morning {
  var morning =
    morning_of([(meltemi, 0, 40), (nordlys, due_in, due_in + 50)], stairs: stairs, buses: buses)
  morning.shift.flight(2).expected_in = arrival
  morning
}

// A Nordlys flight that's due in at 0, as it comes on stand.
fn alone(arrival: Minute, due_out: Minute) -> Morning {
  var morning = morning_of([(nordlys, 0, due_out)])
  morning.shift.flight(1).expected_in = arrival
  morning.run_to(arrival)
  morning
}

test "a wait for stairs that fueling won back leaves the late arrival its minutes" {
  var morning = behind_meltemi(20, 30, 1, 2)
  morning.run_to(90)
  expect morning.times(2, :fueling) == (30, 40) and morning.departures() == [40, 80]
  expect morning.report(2) == ["Late arrival 10"]
}

test "a wait for stairs gets what fueling didn't win back, whether or not the aircraft was late" {
  var late = behind_meltemi(10, 20, 1, 2), on_time = behind_meltemi(20, 20, 1, 2)
  late.run_to(90)
  on_time.run_to(90)
  expect late.departures() == [40, 80] and on_time.departures() == [40, 80]
  expect late.report(2) == ["Late arrival 10", "No stairs free 10 MT 1 had the stairs."]
  expect on_time.report(2) == ["No stairs free 10 MT 1 had the stairs."]
}

test "a wait for the bus gets what fueling didn't win back" {
  var morning = behind_meltemi(12, 22, 2, 1)
  morning.run_to(90)
  expect morning.times(2, :unloading) == (37, 45) and morning.departures() == [40, 74]
  expect morning.report(2) == ["Late arrival 10", "No bus free 2 MT 1 had the bus."]
}

test "time that's won beyond a wait's cost goes to the earliest cause" {
  var morning = Morning { ..behind_meltemi(22, 32, 1, 2), ends: [(2, :boarding, 82)] }
  morning.run_to(90)
  expect morning.departures() == [40, 85]
  expect morning.report(2) == ["Late arrival 8", "Boarding overran 5"]
}

test "a hold that was entered leaves a tight schedule its minutes" {
  var morning = alone(0, 45)
  morning.shift.flight(1).hold(:stairs, :breakdown, 20, 0)
  morning.run_to(90)
  expect morning.departures() == [60]
  expect morning.report(1) == ["Schedule too tight 5", "Equipment fault 10"]
}

test "time that's won during two holds comes off the earlier first" {
  var morning = alone(10, 50)
  morning.shift.flight(1).hold(:stairs, :breakdown, 14, 10)
  morning.run_to(17)
  morning.shift.flight(1).hold(:unloading, :no_bus, 25, 17)
  morning.run_to(90)
  expect morning.times(1, :fueling) == (10, 20) and morning.departures() == [62]
  expect morning.report(1) == ["Late arrival 10", "No bus free 2"]
}

test "time that's won with no hold goes to the earliest cause" {
  var morning = Morning { ..alone(10, 50), ends: [(1, :boarding, 59)] }
  morning.shift.flight(1).start(:fueling, 10)
  morning.run_to(90)
  expect morning.times(1, :unloading) == (20, 28) and morning.departures() == [62]
  expect morning.report(1) == ["Late arrival 7", "Boarding overran 5"]
}

test "a hold that was over before fueling started keeps its minutes" {
  spans = [(20, 23), (23, 31), (0, 14), (31, 39), (5, 15), (14, 30), (39, 57), (57, 60)]
  expect ten_late(spans, [(:stairs, :breakdown, 0, 5), (:stairs, :no_stairs, 5, 20)]) == [
    (:late_arrival, 10), (:held(:stairs, :listed(:breakdown)), 5),
    (:held(:stairs, :listed(:no_stairs)), 5),
  ]

  later = [(0, 3), (25, 33), (0, 14), (33, 41), (5, 15), (14, 30), (41, 59), (59, 62)]
  expect ten_late(later, [(:unloading, :breakdown, 3, 5), (:unloading, :no_bus, 5, 25)]) == [
    (:late_arrival, 10),
    (:held(:unloading, :listed(:breakdown)), 2),
    (:held(:unloading, :listed(:no_bus)), 10),
  ]

  apart = [(0, 3), (25, 33), (0, 14), (33, 41), (6, 16), (14, 30), (41, 59), (59, 62)]
  expect ten_late(apart, [(:unloading, :breakdown, 3, 5), (:unloading, :no_bus, 7, 25)]) == [
    (:late_arrival, 10),
    (:held(:unloading, :listed(:breakdown)), 2),
    (:held(:unloading, :listed(:no_bus)), 10),
  ]
}

test "no time is won on a hold that began once fueling had ended" {
  spans = [(0, 3), (25, 33), (0, 14), (33, 41), (0, 10), (14, 30), (41, 59), (59, 62)]
  expect ten_late(spans, [(:unloading, :no_bus, 10, 25)])
    == [(:late_arrival, 7), (:held(:unloading, :listed(:no_bus)), 15)]
}

test "a hold that began once fueling had ended doesn't lessen what an earlier one would have cost" {
  spans = [(10, 13), (30, 38), (0, 14), (38, 46), (0, 10), (14, 30), (46, 64), (64, 67)]
  since = each(11, 13)
  expect ten_late(spans, [(:stairs, :no_stairs, 0, 10), (:unloading, :no_bus, since, 30)])
    == [(:late_arrival, 10), (:held(:unloading, :listed(:no_bus)), 17)]
}

test "Nordlys's fueling overtakes cleaning too, so it wins time on a hold on that" {
  spans = [(0, 3), (10, 18), (0, 14), (30, 38), (0, 10), (14, 30), (38, 56), (56, 59)]
  expect ten_late(spans, [(:cleaning, :no_crew, 0, 30)])
    == [(:late_arrival, 10), (:held(:cleaning, :listed(:no_crew)), 9)]
}

test "time is won on a hold that departure didn't wait for, so slow bags don't get the arrival's" {
  spans = [(10, 13), (13, 21), (0, 14), (21, 29), (0, 10), (14, 52), (29, 47), (52, 55)]
  expect ten_late(spans, [(:stairs, :no_stairs, 0, 10)])
    == [(:late_arrival, 10), (:overrun(:bags_on), 5)]
}

test "fueling's own overrun is charged for what it held up, and no more" {
  spans = [(10, 13), (15, 23), (0, 14), (23, 31), (0, 15), (14, 30), (31, 49), (49, 52)]
  expect ten_late(spans, [(:stairs, :no_stairs, 0, 10)])
    == [(:late_arrival, 10), (:overrun(:fueling), 2)]

  held = [(0, 3), (25, 33), (0, 14), (33, 41), (0, 15), (14, 30), (41, 59), (59, 62)]
  expect ten_late(held, [(:unloading, :no_bus, 13, 25)])
    == [(:late_arrival, 10), (:overrun(:fueling), 3), (:held(:unloading, :listed(:no_bus)), 9)]
  expect ten_late(held, [(:unloading, :no_bus, 3, 25)])
    == [(:late_arrival, 10), (:held(:unloading, :listed(:no_bus)), 12)]
}

test "what a quick crew makes up goes to the earliest cause, even if time was won on a hold" {
  spans = [(20, 23), (23, 31), (0, 14), (31, 39), (0, 10), (14, 30), (39, 53), (53, 56)]
  expect ten_late(spans, [(:stairs, :no_stairs, 0, 20)])
    == [(:late_arrival, 6), (:held(:stairs, :listed(:no_stairs)), 10)]
}

test "what a second job wins by going ahead with no hold goes to the earliest cause" {
  // The bags are planned to go on between cleaning and boarding. Going before cleaning wins 8.
  apart = meltemi.apart + [(:bags_on, :cleaning), (:bags_on, :boarding)]
  spans = [(10, 13), (13, 20), (0, 12), (27, 39), (0, 10), (12, 27), (39, 54), (54, 57)]
  expect ten_late(spans, [(:stairs, :no_stairs, 0, 10)], rules: Rules { ..meltemi, apart })
    == [(:late_arrival, 2), (:held(:stairs, :listed(:no_stairs)), 10)]
}

test "the late arrival keeps its minutes when the time is won beside the job that's on hold" {
  // Fueling goes ahead of the bags, which are on hold, and that shortens the cabin's turn by 3.
  rules = Rules { ..nordlys, apart: nordlys.apart + [(:fueling, :bags_off)] }
  spans = [(0, 3), (10, 18), (25, 39), (18, 26), (0, 10), (39, 55), (26, 44), (55, 58)]
  expect ten_late(spans, [(:bags_off, :no_crew, 0, 25)], rules: rules)
    == [(:late_arrival, 10), (:held(:bags_off, :listed(:no_crew)), 8)]
}

test "a hold is won back in full when more comes after the job that went ahead than after its own" {
  var rules = Rules { ..nordlys, apart: nordlys.apart + [(:fueling, :bags_on)] }
  rules.minutes.of(:cleaning) = 1
  rules.minutes.of(:boarding) = 5
  spans = [(5, 8), (17, 25), (0, 14), (25, 26), (7, 17), (17, 33), (31, 36), (36, 39)]
  holds = [(Job.stairs, Reason.no_stairs, 0, 5), (:unloading, :no_bus, 3, 16)]
  expect ten_late(spans, holds, rules: rules) == [(:late_arrival, 5), (:late_start(:boarding), 3)]
}

// Whether `ahead` was done before a job that it may not overlap, and that the plan has first.
fn overtook(flight: Flight, ahead: Job, job: Job) -> Bool {
  plan = standard_turn(flight.rules()).spans
  flight.rules().forbids(job, ahead)
    and plan.of(job).start < plan.of(ahead).start
    and times_of(flight, ahead).0 < times_of(flight, job).0
}

// A plain model of the holds on which a job wins time by going ahead.
fn went_ahead_during(flight: Flight, ahead: Job, hold: Hold) -> Bool {
  (start, end) = times_of(flight, ahead)
  max(start, hold.since) < min(end, hold.until)
    and Job.all.any(
      job => overtook(flight, ahead, job) and (job == hold.job or needs(job, hold.job))
    )
}

// The stairs start late, are put on hold twice and overrun. Unloading then waits for a bus, which
// may have been out since fueling was running. That starts at some time until the stairs are done.
data Holdups {
  arrival: Few,
  allowed: Few,
  late: [Few?; 2],
  held: [Few; 2],
  overruns: [Few?; 2],
  bus: (Few, Few)?,
  fueling: Few,
}

// The turn with fueling ahead of unloading, and the same in the planned order.
fn Holdups.flights(self, rules: Rules) -> (Flight, Flight) {
  var holds = List<Hold>(), time = Int(@arrival), waits = [0; 8]
  for at, reason in [Reason.no_stairs, :breakdown] {
    since = time + (@late[at] else 0) % 4
    time = since + @held[at]
    holds.push(past_hold(:stairs, reason, since, time))
  }

  var lengths = Job.all.map(job => Int(rules.minutes.of(job)))
  lengths[Int(Job.closing)] += @overruns[1] else 0
  due = time + lengths[Int(Job.stairs)]
  ended = due + (@overruns[0] else 0) % 6
  fueling = min(@fueling, ended - @arrival)
  fueled = @arrival + fueling + lengths[Int(Job.fueling)]

  // An overrun of the stairs that changed nothing is left out of the turn in the planned order.
  ready = if @arrival + fueling < due and ended <= fueled { due } else { ended }
  lengths[Int(Job.stairs)] = ready - time
  (before, after) = @bus else (0, 0)
  since = if ready - before < fueled { ready - before } else { ready }
  holds.push(past_hold(:unloading, :no_bus, since, ready + after))
  waits[Int(Job.stairs)] = time - @arrival
  waits[Int(Job.unloading)] = after
  in_turn = play_out(rules, @arrival, planned_order(rules), waits, lengths)

  waits[Int(Job.fueling)] = fueling
  waits[Int(Job.unloading)] = max(0, ready + after - max(ready, fueled))
  var spans = play_out(rules, @arrival, order_with(rules, :fueling, :unloading), waits, lengths)
  spans[Int(Job.stairs)].1 = ended
  due_out = standard_turn(rules).ready + @allowed - 5
  (
    Flight { ..departed(@arrival, spans, spans[7].1, rules: rules, due_out: due_out), holds },
    Flight { ..departed(@arrival, in_turn, in_turn[7].1, rules: rules, due_out: due_out), holds },
  )
}

test "each cause gets what it would in the planned order, less what's won, off the holds first" (
  holdups: Holdups,
  longer: Few,
) {
  for airline in [nordlys, meltemi, hopper] {
    var rules = copy airline
    rules.minutes.of(:fueling) += if airline == nordlys { longer % 3 } else { longer }
    (flight, in_turn) = holdups.flights(rules)
    won = in_turn.delay() - flight.delay()

    // The planned order has no lost turn to compare with. There's one if going ahead cost time, or
    // if a hold that cleared the stairs was over as they ended, so that only fueling was in the
    // way.
    (stairs, fueling) = (times_of(in_turn, :stairs), times_of(flight, :fueling))
    is_just_over = flight.holds.any(it => it.since < it.until == stairs.1) and stairs.1 < fueling.1
    if won < 0 or is_just_over { continue }

    during = flight.holds.filter(hold => went_ahead_during(flight, :fueling, hold))
    var causes = plain_split(in_turn)
    for _ in 0..won {
      first_held =
        causes.find_where(it => during.any(hold => it == :held(hold.job, :listed(hold.reason))))
      _ = causes.remove(first_held else 0)
    }

    expect blame_of(flight) == Map.of(tally(causes), share => share)
  }
}

// Each job may be on hold for any part of the time from the arrival to its start.
fn with_holds(take flight: Flight, holds: [(Few?, Few?)?; 8]) -> Flight {
  arrival = flight.arrival() else panic("it has left")
  for at, job in Job.all {
    (after, before) = holds[at] else continue
    (since, until) = (arrival + (after else 0), times_of(flight, job).0 - (before else 0))
    if since < until { flight.holds.push(past_hold(job, :no_crew, since, until)) }
  }

  flight
}

// Each order in which one job has been moved ahead of one that it may not overlap.
fn single_moves(rules: Rules) -> List<List<Job>> {
  in_turn = planned_order(rules)
  var orders = List<List<Job>>()
  for at, ahead in in_turn {
    for job in reverse in_turn[..at] {
      if needs(ahead, job) { break }
      if rules.forbids(job, ahead) { orders.push(order_with(rules, ahead, job)) }
    }
  }

  orders
}

test "by any rules, going ahead during a hold never moves inherited minutes to that hold" (
  turn: AnyTurn,
  holds: [(Few?, Few?)?; 8],
) {
  for rules in [nordlys, turn.rules(also_apart: nordlys.apart)] {
    for order in single_moves(rules) + [turn.order()] {
      flight = with_holds(turn.with_slips(rules, order, 15, 5), holds)
      aheads = Job.all.filter(ahead => Job.all.any(job => overtook(flight, ahead, job)))
      if aheads.is_empty() { continue }

      // What another job wins at some other time can still go to the earliest causes.
      during = flight.holds.filter(hold => aheads.all(it => went_ahead_during(flight, it, hold)))
      blamed = blame_of(flight)
      if not during.any(hold => blamed.has(:held(hold.job, :listed(hold.reason)))) { continue }
      tight = max(0, standard_turn(rules).ready - flight.due_out)
      late = max(0, turn.arrival + standard_turn(rules).ready - flight.due_out) - tight
      expect (blamed.get(:tight_schedule) else 0, blamed.get(:late_arrival) else 0) == (tight, late)
    }
  }
}
