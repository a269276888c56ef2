// Overruns that were over while a job that had gone ahead was in the way. Minute 0 is 10:00.
import ../findings { pardons }
import ./airline { Rules, hopper, meltemi, nordlys }
import ./aprons { Morning, morning_of, report_in }
import ./samples {
  AnyTurn, Snags, blame_of, departed, order_with, report_of, shares, times_of, was_held,
}
import ./standard_turn { standard_turn }
import ./flight

// Fueling is started out of turn, and the stairs run from 0 until `stairs_end`.
fn fueling_first(fueling_start: Minute, stairs_end: Minute) -> Morning {
  var morning = Morning { ..morning_of([(meltemi, 0, 40)]), ends: [(1, :stairs, stairs_end)] }
  morning.run_to(fueling_start)
  morning.shift.flight(1).start(:fueling, fueling_start)
  morning
}

test "stairs that overran while fueling had gone ahead anyway aren't to blame" {
  var morning = fueling_first(0, 9)
  morning.run_to(90)
  expect morning.departures() == [47] and morning.report(1) == ["Unloading lost its turn 7"]
  expect pardons(report_in(morning.shift, 1)).map(it => (it.job.label, it.minutes, it.why[..]))
    == [("Stairs", 6, "Departure was waiting for something else.")]
}

test "slow stairs are to blame if fueling only started once they were due to end, or ended first" {
  for (fueling_start, stairs_end, report) in [
    (4, 9, "Stairs overran 6, Unloading lost its turn 5"),
    (3, 9, "Stairs overran 6, Unloading lost its turn 4"),
    (2, 9, "Unloading lost its turn 9"),
    (0, 10, "Unloading lost its turn 7"),
    (0, 11, "Stairs overran 8"),
    (0, 12, "Stairs overran 9"),
  ] {
    var morning = fueling_first(fueling_start, stairs_end)
    morning.run_to(90)
    expect morning.report(1).join(", ") == report
  }
}

test "slow stairs are to blame if fueling only started once they were said to be running late" {
  for (said, report) in [
    (1, "Stairs overran 6 Equipment fault., Unloading lost its turn 2"),
    (2, "Unloading lost its turn 8"),
  ] {
    var morning = fueling_first(1, 9)
    morning.run_to(said)
    morning.shift.flight(1).hold(:stairs, :breakdown, 9, said)
    morning.run_to(90)
    expect morning.report(1).join(", ") == report
  }
}

test "a hold before the stairs started is no warning of their overrun, which stays harmless" {
  var morning = Morning { ..morning_of([(nordlys, 0, 50)]), ends: [(1, :stairs, 20)] }
  morning.shift.flight(1).expected_in = 10
  morning.run_to(10)
  morning.shift.flight(1).hold(:stairs, :breakdown, 14, 10)
  morning.run_to(90)
  expect morning.times(1, :fueling) == (10, 20) and morning.departures() == [57]
  expect morning.report(1) == ["Late arrival 7"]
  expect pardons(report_in(morning.shift, 1)).map(it => (it.job.label, it.minutes))
    == [("Stairs", 3)]
}

// Fueling takes 25 minutes, and may overlap unloading but not cleaning. It's planned after that.
fn long_fueling(apart: List<(Job, Job)> = []) -> Rules {
  var rules = Rules { ..meltemi, apart: [(:fueling, :cleaning), (:fueling, :boarding)] + apart }
  rules.minutes.of(:fueling) = 25
  rules
}

test "a job between the overrun and the overtaken one isn't late for having waited for it" {
  spans = [(0, 9), (9, 18), (0, 12), (25, 37), (0, 25), (12, 27), (37, 52), (52, 55)]
  flight = departed(0, spans, 55, rules: long_fueling(), due_out: 50)
  expect shares(flight) == [(:tight_schedule, 5)]
  expect without_harmless_overruns(report_of(flight).turn).progress(:unloading) == :done(3, 10)
}

test "a job that waited for a harmless overrun keeps its own late start, and waits out its hold" {
  spans = [(0, 9), (11, 18), (0, 12), (25, 37), (0, 25), (12, 27), (37, 52), (52, 55)]
  flight = was_held(departed(0, spans, 55, rules: long_fueling(), due_out: 40), :unloading, 0, 6)
  expect without_harmless_overruns(report_of(flight).turn).progress(:unloading) == :done(8, 15)
}

test "an overrun that held departure up by way of another job is still charged" {
  spans = [(0, 9), (9, 16), (9, 21), (25, 37), (0, 25), (21, 66), (37, 52), (66, 69)]
  flight = departed(0, spans, 69, rules: long_fueling(apart: [(:stairs, :bags_off)]), due_out: 55)
  turn = report_of(flight).turn
  expect without_harmless_overruns(turn) == turn
}

// A plain model of README.md's rule for an overrun that changed nothing.
pub fn is_let_off(flight: flight.Flight, slow: Job) -> Bool {
  (start, plan) = (times_of(flight, slow).0, standard_turn(flight.rules()).spans)
  said = flight.holds.filter(it => it.job == slow and start <= it.since < it.until)
  known = (said.map(it => it.since) + [start + flight.planned(slow)]).min() else start
  flight.log.overrun(slow) > 0
    and Job.all.any(
      next => needs(next, slow) and Job.all.any(ahead => {
        (from, until) = times_of(flight, ahead)
        flight.rules().forbids(next, ahead)
          and plan.of(next).start < plan.of(ahead).start
          and from < known
          and until <= times_of(flight, next).0
          and Job.all.all(other => not needs(next, other) or times_of(flight, other).1 <= until)
      })
    )
}

test "by any rules, a turn is reported as it would be without the overruns that changed nothing" (
  turn: AnyTurn,
  snags: Snags,
) {
  var custom = turn.rules(also_apart: [(:fueling, :cleaning), (:fueling, :bags_on)])

  // A long fueling has room for several overruns beside it.
  custom.minutes.of(:fueling) += 20
  for (rules, order) in [
    (meltemi, order_with(meltemi, :fueling, :unloading)),
    (nordlys, order_with(nordlys, :fueling, :unloading)),
    (hopper, order_with(hopper, :fueling, :unloading)),
    (custom, [Job.fueling] + turn.order().filter(job => job != :fueling)),
    (custom, turn.order()),
  ] {
    var flight = snags.added_to(turn.with_slips(rules, order, 3, 7)), kept = copy turn
    for job in Job.all {
      if is_let_off(flight, job) { kept.overruns[Int(job)] = none }
    }

    var without = kept.with_slips(rules, order, 3, 7)
    if without.departure() != flight.departure() { continue }

    // A job that starts sooner without them would have had other holds before that.
    flight.holds = flight.holds.filter(hold => {
      start = times_of(flight, hold.job).0
      start == times_of(without, hold.job).0 or start <= hold.since
    })

    (without.holds, without.slot) = (flight.holds, flight.slot)
    if Job.all.any(job => is_let_off(without, job)) { continue }
    expect blame_of(flight) == blame_of(without)
  }
}
