// How a delay is divided when jobs were on hold.
import ./harmless { without_harmless_overruns }
import ./jobs { Job, needs }
import ./ledger { Cause }
import ./samples { AnyTurn, Few, Snags, blame_of, departed, report_of, shares, was_held }

test "a wait is the hold's while there is one, and otherwise a late start" {
  spans = [(0, 3), (3, 10), (0, 12), (10, 22), (10, 20), (12, 27), (35, 50), (50, 53)]
  expect shares(departed(0, spans, 53)) == [(:late_start(:boarding), 13)]
  expect shares(was_held(departed(0, spans, 53), :boarding, 23, 33))
    == [(:late_start(:boarding), 3), (:held(:boarding, :listed(:no_bus)), 10)]
}

test "cleaning that overruns while there's no bus anyway gets no blame" {
  spans = [(0, 3), (3, 10), (0, 12), (10, 28), (10, 20), (12, 27), (35, 50), (50, 53)]
  flight = departed(0, spans, 53)
  expect shares(was_held(flight, :boarding, 15, 35)) == [(:held(:boarding, :listed(:no_bus)), 13)]
  expect shares(was_held(flight, :boarding, 24, 35))
    == [(:overrun(:cleaning), 2), (:held(:boarding, :listed(:no_bus)), 11)]
  expect shares(was_held(flight, :boarding, 15, 20))
    == [(:overrun(:cleaning), 6), (:late_start(:boarding), 7)]
}

test "a hold clears all that came before it, past an earlier job's hold too" {
  spans = [(0, 10), (10, 17), (0, 12), (17, 29), (17, 27), (12, 27), (29, 44), (44, 47)]
  flight = was_held(departed(0, spans, 47), :unloading, 8, 10)
  expect shares(flight) == [(:overrun(:stairs), 5), (:held(:unloading, :listed(:no_bus)), 2)]
  expect shares(was_held(flight, :boarding, 15, 29, reason: :passengers))
    == [(:held(:boarding, :listed(:passengers)), 7)]
}

test "a hold that a correction has left running past the start isn't charged for the overrun" {
  spans = [(0, 3), (3, 10), (0, 12), (10, 22), (10, 20), (12, 27), (26, 45), (45, 48)]
  expect shares(was_held(departed(0, spans, 48), :boarding, 22, 30))
    == [(:held(:boarding, :listed(:no_bus)), 4), (:overrun(:boarding), 4)]
}

test "a reason that's given afterward fills the gaps between a job's holds" {
  spans = [(0, 3), (3, 10), (0, 12), (10, 28), (10, 20), (12, 27), (35, 50), (50, 53)]
  var flight = was_held(departed(0, spans, 53), :boarding, 26, 33)
  flight.say_why(:boarding, :passengers, 20, [])
  expect shares(flight)
    == [(:held(:boarding, :listed(:passengers)), 6), (:held(:boarding, :listed(:no_bus)), 7)]
}

test "a job is charged for waiting only once what it needs is done, or while it's on hold" (
  turn: AnyTurn,
  holds: [(Few, Few)?; 8],
) {
  var flight = turn.flight()
  for at, job in Job.all {
    (before, length) = holds[at] else continue
    start = flight.progress(job).start() else panic("it has left")
    flight = was_held(flight, job, start - before * 2, min(start, start - before * 2 + length))
  }

  (blamed, divided) = (blame_of(flight), without_harmless_overruns(report_of(flight).turn))
  for job in Job.all {
    start = divided.progress(job).start() else panic("it has left")
    ends = Job.all.filter(it => needs(job, it)).filter_map(it => divided.progress(it).end())
    ready = ends.max() else turn.arrival
    held =
      flight.holds.filter(it => it.job == job).sum(it => max(0, min(it.until, ready) - it.since))
    waits = [Cause.late_start(job), :lost_turn(job), :held(job, :listed(:no_bus))]
    expect waits.sum(cause => blamed.get(cause) else 0) <= start - ready + held
  }
}

test "in any order, a job's holds are charged no more than they kept it from starting" (
  turn: AnyTurn,
  snags: Snags,
) {
  flight = snags.added_to(turn.flight())
  for cause, minutes in blame_of(flight) {
    :held(job, reason) = cause else continue
    (some(arrival), some(start)) =
      (flight.arrival(), flight.progress(job).start()) else panic("it has left")
    holds = flight.holds.filter(hold => hold.job == job and reason == :listed(hold.reason))
    expect minutes <= holds.sum(hold => max(0, min(hold.until, start) - max(hold.since, arrival)))
  }
}

test "in any order, an overrun isn't charged for the time when all that waited for it was on hold" (
  turn: AnyTurn,
  unheld: Few,
) {
  flight = turn.flight()
  for slow in Job.all {
    if slow == :closing or flight.log.overrun(slow) == 0 { continue }
    end = flight.progress(slow).end() else panic("it has left")
    minutes = unheld % flight.log.overrun(slow)
    var held = copy flight
    for job in Job.all {
      if job != slow {
        held.say_why(job, :passengers, end - flight.log.overrun(slow) + minutes, [])
      }
    }

    expect (blame_of(held).get(:overrun(slow)) else 0) <= minutes
  }
}
