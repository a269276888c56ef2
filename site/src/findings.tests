import ./rules/flight { Slot }
import ./rules/samples {
  Few, as_it_was, blame_of, departed, planned_order, play_out, report_of, rules_from, was_held,
  with_slots,
}
import ./rules/standard_turn { standard_turn }

test "each kind of cause is explained with its own times" {
  spans = [(4, 9), (9, 16), (2, 14), (16, 28), (43, 53), (14, 29), (28, 43), (53, 56)]
  var flight = was_held(departed(2, spans, 58, due_out: 37), :stairs, 5, 9, reason: :breakdown)
  flight.slot = Slot { time: 57, ready_then: 56 }
  expect report_text(report_of(flight), WallClock { offset: 600 }).lines() == [
    "MT 1, due out 10:37. Left 21 min late.",
    "3 min: Schedule too tight. It allows 37 min for a turn of 40.",
    "2 min: Late arrival. It came in 2 min late.",
    "2 min: Stairs started late. It was free to start at 10:02, and did at 10:04.",
    "2 min: Stairs overran. It ran 2 min over. Equipment fault.",
    "10 min: Fueling lost its turn. A task that it may not overlap went first.",
    "1 min: New slot. It was given a slot of 10:57.",
    "1 min: Slow to leave the stand. It was closed up at 10:56, and left at 10:58.",
  ]
}

test "an overrun gives each reason that it had" {
  spans = [(0, 3), (3, 10), (0, 12), (10, 28), (10, 20), (12, 27), (28, 43), (43, 46)]
  left = departed(0, spans, 46)
  var flight = as_it_was(left, 15)
  flight.hold(:cleaning, :breakdown, 25, 15)
  flight.hold(:cleaning, :no_crew, 28, 24)
  flight.correct(left.log.times)
  expect findings(report_of(flight), WallClock { offset: 0 }).map(finding => finding.detail)
    == ["It ran 6 min over. Equipment fault. Crew busy elsewhere."]
}

fn reasons(flight: Flight) -> List<(Job, Int, Text)> {
  pardons(report_of(flight)).map(pardon => (pardon.job, pardon.minutes, pardon.why))
}

test "an overrun that the slot cleared had no time to spare" {
  spans = [(0, 3), (3, 10), (0, 12), (10, 42), (10, 20), (12, 27), (42, 57), (57, 60)]
  flight = Flight { ..departed(0, spans, 60), slot: Slot { time: 60, ready_then: 40 } }
  expect reasons(flight) == [(:cleaning, 20, "Departure was waiting for something else.")]
}

test "all the slots have one line, and an overrun that the first one cleared stays cleared" {
  spans = [(0, 3), (3, 10), (0, 12), (10, 42), (10, 20), (12, 27), (42, 57), (57, 60)]
  flight = with_slots(departed(0, spans, 105), [(-30, 100), (50, 105)])
  expect report_text(report_of(flight), WallClock { offset: 600 }).lines() == [
    "MT 1, due out 10:40. Left 65 min late.",
    "65 min: New slot. It was given a slot of 11:40, then 11:45.",
    "No blame: Cleaning ran 20 min over. Departure was waiting for something else.",
  ]
}

test "an overrun during a hold had time to spare only if the schedule had room for all of it" {
  spans = [(0, 3), (3, 10), (0, 12), (10, 28), (10, 20), (12, 27), (35, 50), (50, 53)]
  for (due_out, why) in [
    (40, "Departure was waiting for something else."),
    (45, "Departure was waiting for something else."),
    (46, "There was time to spare."),
  ] {
    flight = was_held(departed(0, spans, 53, due_out: due_out), :boarding, 15, 35)
    expect blame_of(flight).get(:held(:boarding, :listed(:no_bus))) == 53 - due_out
    expect reasons(flight) == [(:cleaning, 6, why)]
  }
}

test "an overrun in the shadow of an earlier slip had no time to spare" {
  rules = rules_from([0, 0, 1, 0, 0, 1, 2, 0], [(:bags_off, :unloading), (:bags_on, :cleaning)])
  spans = [(0, 1), (1, 2), (2, 4), (4, 5), (0, 1), (5, 8), (5, 8), (8, 9)]
  expect reasons(departed(0, spans, 9, rules: rules, due_out: 7))
    == [(:bags_on, 1, "Departure was waiting for something else.")]
}

test "a late arrival doesn't take away the time that the bags have to spare" {
  spans = [(10, 13), (13, 20), (10, 25), (20, 32), (20, 30), (25, 50), (32, 47), (50, 53)]
  expect reasons(departed(10, spans, 53)) == [(:bags_off, 3, "There was time to spare.")]
}

test "there was time to spare only if that overrun alone would have left the aircraft on time" (
  planned: [Few; 8],
  apart: List<(Job, Job)>,
  slow: Job,
  extra: Few,
  spare: Few,
  waits: [Few; 8],
  is_held: [Bool; 8],
  slot: Few?,
) {
  rules = rules_from(planned, apart)
  standard = standard_turn(rules)
  order = planned_order(rules)
  lengths = Job.all.map(job => planned[Int(job)] + 1 + if job == slow { extra } else { 0 })
  spans = play_out(rules, 0, order, waits.map(wait => Int(wait)), lengths)
  due_out = standard.ready + spare
  var flight = departed(0, spans, spans[7].1, rules: rules, due_out: due_out)
  flight.slot = slot.map(minutes => Slot { time: due_out + minutes * 5, ready_then: due_out })
  for job in Job.all {
    if is_held[Int(job)] { flight.say_why(job, :no_crew, 0, []) }
  }

  if pardons(report_of(flight)).any(pardon => pardon.why == "There was time to spare.") {
    expect play_out(rules, 0, order, [0; 8], lengths)[7].1 <= due_out
  }
}
