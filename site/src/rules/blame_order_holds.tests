// How holds share a delay with a change of order. Those that won time are in time_won.tests.
import ./airline { hopper, meltemi, nordlys }
import ./flight { Flight, Slot }
import ./jobs { Job, needs }
import ./ledger { Cause }
import ./log { Minute }
import ./plain_split { is_the_slots, tally }
import ./samples {
  Few, bags_first, blame_of, boarded_first, departed, order_with, planned_order, play_out, shares,
  was_held,
}
import ./standard_turn { standard_turn }

fn Flight.had_no_truck(take self, since: Minute, until: Minute) -> Flight {
  was_held(self, :fueling, since, until, reason: :no_truck)
}

const no_truck = Cause.held(:fueling, :listed(:no_truck))

test "a hold that cost a job its turn is charged no more than it lasted" {
  expect shares(was_held(departed(0, boarded_first, 50), :fueling, 20, 23, reason: :no_truck))
    == [(:held(:fueling, :listed(:no_truck)), 3), (:lost_turn(:fueling), 7)]

  // If one hold gives way to another just as the turn is lost, it's the new one's doing.
  flight = was_held(departed(0, boarded_first, 50), :fueling, 10, 22, reason: :no_crew)
  expect shares(was_held(flight, :fueling, 22, 35, reason: :no_truck))
    == [(:held(:fueling, :listed(:no_truck)), 10)]
}

test "a truck that comes just before boarding goes ahead is charged what it would have cost" {
  flight = departed(0, boarded_first, 50)
  expect shares(flight.had_no_truck(10, 21)) == [(no_truck, 9), (:lost_turn(:fueling), 1)]
  expect shares(flight.had_no_truck(10, 12)) == [(:lost_turn(:fueling), 10)]
  expect shares(flight.had_no_truck(18, 21)) == [(no_truck, 3), (:lost_turn(:fueling), 7)]
  expect shares(departed(0, boarded_first, 50, due_out: 45).had_no_truck(10, 21))
    == [(no_truck, 4), (:lost_turn(:fueling), 1)]
}

test "a hold that was over when its job was overtaken takes nothing from one that was still on" {
  flight = departed(0, boarded_first, 50)
  expect shares(was_held(flight.had_no_truck(10, 21), :fueling, 21, 28, reason: :breakdown))
    == [(:held(:fueling, :listed(:breakdown)), 7), (no_truck, 3)]
  expect shares(was_held(flight.had_no_truck(10, 22), :fueling, 22, 24, reason: :breakdown))
    == [(:held(:fueling, :listed(:breakdown)), 2), (no_truck, 8)]
}

test "a hold isn't charged for what an overrun, or a hold on the job that went ahead, cost anyway" {
  slow = [(0, 3), (3, 10), (0, 12), (10, 30), (45, 55), (12, 27), (30, 45), (55, 58)]
  expect shares(departed(0, slow, 58).had_no_truck(10, 21))
    == [(:overrun(:cleaning), 8), (no_truck, 1), (:lost_turn(:fueling), 9)]

  held = [(0, 3), (3, 10), (0, 12), (10, 22), (50, 60), (12, 27), (35, 50), (60, 63)]
  expect shares(was_held(departed(0, held, 63), :boarding, 22, 35).had_no_truck(10, 21))
    == [(:lost_turn(:fueling), 10), (:held(:boarding, :listed(:no_bus)), 13)]
}

test "a hold isn't charged for the wait before it, when another job goes ahead during it" {
  spans = [(0, 3), (22, 29), (0, 12), (29, 41), (11, 21), (12, 27), (41, 56), (56, 59)]
  expect shares(was_held(departed(0, spans, 59), :unloading, 11, 22))
    == [(:lost_turn(:unloading), 8), (:held(:unloading, :listed(:no_bus)), 11)]
}

test "a hold that was over before its job was free isn't charged because the job went ahead" {
  spans = [(0, 3), (10, 17), (0, 12), (17, 29), (0, 10), (12, 27), (29, 44), (44, 47)]
  expect shares(was_held(departed(0, spans, 47), :fueling, -9, 0, reason: :no_truck))
    == [(:lost_turn(:unloading), 7)]

  expect shares(was_held(departed(0, boarded_first, 50), :boarding, 12, 15))
    == [(:lost_turn(:fueling), 10)]
}

test "a hold that lasted just until its job was free isn't charged because the job went ahead" {
  expect shares(was_held(departed(0, boarded_first, 50), :boarding, 12, 22))
    == [(:lost_turn(:fueling), 10)]
}

test "stairs that overran aren't cleared by fueling during a wait for a bus" {
  spans = [(0, 11), (22, 29), (0, 12), (29, 41), (11, 21), (12, 27), (41, 56), (56, 59)]
  expect shares(was_held(departed(0, spans, 59), :unloading, 11, 22))
    == [(:overrun(:stairs), 8), (:held(:unloading, :listed(:no_bus)), 11)]
}

test "a wait for stairs isn't cleared by fueling during a wait for a bus" {
  spans = [(5, 8), (20, 27), (0, 12), (27, 39), (8, 18), (12, 27), (39, 54), (54, 57)]
  flight = was_held(departed(0, spans, 57), :stairs, 0, 5, reason: :no_stairs)
  expect shares(was_held(flight, :unloading, 8, 20))
    == [(:held(:stairs, :listed(:no_stairs)), 5), (:held(:unloading, :listed(:no_bus)), 12)]
}

test "a hold on the overtaken job clears what it needs, as if nothing had gone ahead" {
  spans = [(0, 3), (3, 21), (0, 14), (31, 39), (21, 31), (14, 30), (39, 57), (57, 60)]
  flight = departed(0, spans, 60, rules: nordlys, due_out: 50)
  expect shares(was_held(flight, :cleaning, 14, 25, reason: :no_crew))
    == [(:overrun(:unloading), 3), (:held(:cleaning, :listed(:no_crew)), 7)]
}

test "a hold clears the overrun before it, though the job on hold then goes ahead of another" {
  spans = [(0, 3), (3, 10), (0, 12), (10, 28), (50, 60), (12, 27), (35, 50), (60, 63)]
  flight = departed(0, spans, 63)
  expect shares(was_held(flight, :boarding, 15, 35))
    == [(:lost_turn(:fueling), 10), (:held(:boarding, :listed(:no_bus)), 13)]
  expect shares(was_held(flight, :boarding, 24, 35)) == [
    (:overrun(:cleaning), 2), (:lost_turn(:fueling), 10), (:held(:boarding, :listed(:no_bus)), 11),
  ]
}

test "a hold that ended before its job was overtaken gets what it would have cost in turn" (
  arrival: Few,
  spare: Few,
  extras: [Few?; 8],
  hold: (Few, Few),
  pause: Few,
) {
  for (rules, overtaken, ahead) in [
    (meltemi, Job.fueling, Job.boarding),
    (nordlys, Job.fueling, Job.boarding),
    (meltemi, Job.unloading, Job.fueling),
    (hopper, Job.unloading, Job.fueling),
    (nordlys, Job.cleaning, Job.fueling),
    (bags_first, Job.bags_on, Job.boarding),
  ] {
    (in_turn, order) = (planned_order(rules), order_with(rules, ahead, overtaken))
    lengths = Job.all.map(job => {
      is_needed = needs(overtaken, job) or (needs(ahead, job) and overtaken == :fueling)
      rules.minutes.of(job) + if is_needed { extras[Int(job)] else 0 } else { 0 }
    })

    due_out = standard_turn(rules).ready + spare

    // The hold begins once the job is free to start in its turn.
    free_at = play_out(rules, arrival, in_turn, [0; 8], lengths)[Int(overtaken)].0
    (since, until) = (free_at + hold.0, free_at + hold.0 + hold.1)
    departures = [since, until].map(start => {
      var waits = [0; 8]
      waits[Int(overtaken)] = start - free_at
      max(due_out, play_out(rules, arrival, in_turn, waits, lengths)[7].1)
    })

    var waits = [0; 8]
    soonest = play_out(rules, arrival, order, waits, lengths)[Int(ahead)].0
    waits[Int(ahead)] = max(0, until + 1 + pause - soonest)
    spans = play_out(rules, arrival, order, waits, lengths)
    flight = departed(arrival, spans, spans[7].1, rules: rules, due_out: due_out)

    var expected = blame_of(flight)
    cost = departures[1] - departures[0]
    expected.get_or_insert(:lost_turn(overtaken), 0) -= cost
    expected[:held(overtaken, :listed(:no_bus))] = cost
    expected.retain((_, minutes) => minutes != 0)
    expect blame_of(was_held(flight, overtaken, since, until)) == expected
  }
}

test "a hold that began once its job was overtaken only counts if it was on when that could start" (
  arrival: Few,
  extras: (Few, Few),
  began: Few,
  lengths_held: (Few, Few),
) {
  for (rules, overtaken, ahead) in [
    (meltemi, Job.unloading, Job.fueling),
    (hopper, Job.unloading, Job.fueling),
    (nordlys, Job.unloading, Job.fueling),
    (bags_first, Job.bags_on, Job.boarding),
  ] {
    (in_turn, order) = (planned_order(rules), order_with(rules, ahead, overtaken))
    var lengths = Job.all.map(job => Int(rules.minutes.of(job)))
    lengths[Int(Job.bags_off)] += if overtaken == :bags_on { 11 + extras.0 % 8 } else { 0 }
    lengths[Int(ahead)] += extras.1 % 4
    spans = play_out(rules, arrival, order, [0; 8], lengths)
    due_out = standard_turn(rules).ready
    flight = departed(arrival, spans, spans[7].1, rules: rules, due_out: due_out)

    // One hold gives way to another, and both are over before the job that went ahead is.
    free_at = play_out(rules, arrival, in_turn, [0; 8], lengths)[Int(overtaken)].0
    since = free_at + began % 3
    changed = since + 1 + lengths_held.0 % 4
    until = changed + lengths_held.1 % 4
    if until >= spans[Int(ahead)].1 { continue }
    var held = was_held(flight, overtaken, since, changed)
    held = was_held(held, overtaken, changed, until, reason: :breakdown)

    var expected = blame_of(flight)
    for hold in held.holds {
      if since > free_at { break }
      cost = min(hold.until - hold.since, expected.get(:lost_turn(overtaken)) else 0)
      expected.get_or_insert(:lost_turn(overtaken), 0) -= cost
      expected[:held(overtaken, :listed(hold.reason))] = cost
    }

    expected.retain((_, minutes) => minutes != 0)
    expect blame_of(held) == expected
  }
}

test "when fueling goes ahead of unloading, each minute goes where README.md says, with holds and a slot" (
  is_hoppers: Bool,
  waits: [Few; 3],
  extras: [Few; 2],
  hold: (Few, Few),
  slot: (Few, Few)?,
) {
  rules = if is_hoppers { hopper } else { meltemi }
  fueling_due = waits[1] + rules.minutes.of(:fueling)
  fueled = fueling_due + extras[1]

  // The model leaves out an overrun of the stairs that changed nothing.
  is_harmless = waits[1] < waits[0] + 3 and waits[0] + 3 + extras[0] <= fueled
  stairs = (waits[0], waits[0] + 3 + if is_harmless { 0 } else { extras[0] })
  free_at = max(stairs.1, fueled)
  (since, until) = (hold.0 * 2, min(hold.0 * 2 + hold.1, free_at + waits[2]))

  var lengths = Job.all.map(job => Int(rules.minutes.of(job)))
  lengths[Int(Job.stairs)] += extras[0]
  lengths[Int(Job.fueling)] += extras[1]
  order = [Job.fueling] + Job.all.filter(job => job != :fueling)
  spans = play_out(rules, 0, order, [waits[0], waits[2], 0, 0, waits[1], 0, 0, 0], lengths)
  due_out = standard_turn(rules).ready
  var flight = departed(0, spans, spans[7].1, rules: rules, due_out: due_out)
  flight = was_held(flight, :stairs, 0, stairs.0, reason: :no_stairs)
  flight = was_held(flight, :unloading, since, until)
  flight.slot =
    slot.map(((given, ready)) => Slot { time: due_out + given * 2, ready_then: due_out + ready })

  // Each minute by which unloading started after minute 3 is one minute of the delay.
  is_stairs_cleared = since < stairs.1 <= until
  is_held_when_free = since < free_at <= until
  var excused = if since <= waits[1] <= until and not is_held_when_free {
    min(until, free_at) - since
  } else if until < waits[1] or (since <= stairs.1 < until and not is_held_when_free) {
    until - max(since, if is_stairs_cleared { 3 } else { stairs.1 })
  } else {
    0
  }

  var causes = List<Cause>()
  for minute in 3..spans[1].0 {
    cause: Cause = if minute < stairs.1 and not (is_stairs_cleared and minute >= since) {
      if minute < stairs.0 + 3 { :held(:stairs, :listed(:no_stairs)) } else { :overrun(:stairs) }
    } else if minute >= free_at or (is_held_when_free and minute >= since) {
      if since <= minute < until {
        :held(:unloading, :listed(:no_bus))
      } else {
        :late_start(:unloading)
      }
    } else if minute >= fueling_due {
      :overrun(:fueling)
    } else {
      excused -= 1
      if excused >= 0 { :held(:unloading, :listed(:no_bus)) } else { :lost_turn(:unloading) }
    }

    causes.push(if is_the_slots(flight, due_out + minute - 3) { :slot } else { cause })
  }

  expect shares(flight) == tally(causes)
}
