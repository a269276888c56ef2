// Which minutes of a delay are the slots'.
import ./advice { take_slot }
import ./flight { Flight, Slot }
import ./forecast { Forecast }
import ./ledger { Cause }
import ./log { Minute }
import ./plain_split { plain_split, tally }
import ./samples {
  AnyTurn, Few, Snags, as_it_was, blame_of, by_the_book, by_the_book_from, departed, inbound,
  shares, with_slots,
}

// The slot is entered half an hour before the aircraft is due in.
fn Flight.was_given_slot(take self, time: Minute, expected_in: Minute = 0) -> Flight {
  var then = Flight { ..inbound(due_out: @due_out), expected_in }
  take_slot(edit then, time, Forecast(then, -30))
  @slot = then.slot
  self
}

test "what slips while the aircraft has to wait for its slot anyway gets no blame" {
  spans = [(0, 3), (3, 10), (0, 12), (10, 34), (10, 20), (12, 27), (34, 52), (52, 55)]
  flight = Flight { ..departed(0, spans, 62), slot: Slot { time: 60, ready_then: 52 } }
  expect shares(flight) == [(:overrun(:cleaning), 12), (:slot, 8), (:late_push, 2)]

  just_made = Flight { ..flight, slot: Slot { time: 55, ready_then: 52 } }
  expect shares(just_made) == [(:overrun(:cleaning), 12), (:slot, 3), (:late_push, 7)]
}

test "an overrun inside the slot's minutes gets no blame, though it closes up on the slot" {
  spans = [(0, 3), (3, 10), (0, 12), (10, 42), (10, 20), (12, 27), (42, 57), (57, 60)]
  expect shares(departed(0, spans, 60).was_given_slot(60)) == [(:slot, 20)]
}

test "boarding that's held back for a slot is charged only for what's past it" {
  for (closed, expected) in [
    (99, [(Cause.slot, 60)][..]),
    (100, [(Cause.slot, 60)][..]),
    (102, [(Cause.slot, 60), (:overrun(:boarding), 2)][..]),
  ] {
    var spans = by_the_book
    spans[6] = (82, closed - 3)
    spans[7] = (closed - 3, closed)
    expect shares(departed(0, spans, max(closed, 100)).was_given_slot(100)) == expected
  }
}

test "a late arrival is charged only if it was expected when the slot was given" {
  flight = departed(20, by_the_book_from(20), 100)
  expect shares(flight.was_given_slot(100)) == [(:slot, 60)]
  expect shares(flight.was_given_slot(100, expected_in: 20)) == [(:late_arrival, 20), (:slot, 40)]
}

test "a tight schedule isn't charged for the slot's minutes" {
  flight = departed(0, by_the_book, 40, due_out: 30)
  expect shares(Flight { ..flight, slot: Slot { time: 37, ready_then: 33 } })
    == [(:tight_schedule, 6), (:slot, 4)]
}

test "the slot's minutes end when the aircraft leaves" {
  expect shares(departed(20, by_the_book_from(20), 65).was_given_slot(100)) == [(:slot, 25)]
}

test "a slot that's no later than the forecast takes only the minutes spent waiting for it" {
  flight = departed(20, by_the_book_from(20), 65)
  expect shares(flight.was_given_slot(55, expected_in: 20))
    == [(:late_arrival, 20), (:late_push, 5)]
  expect shares(flight.was_given_slot(63, expected_in: 30))
    == [(:late_arrival, 20), (:slot, 3), (:late_push, 2)]
}

test "a new slot doesn't give the old one's minutes to an arrival that has slipped since" {
  flight = departed(20, by_the_book_from(20), 70)
  expect shares(with_slots(flight, [(15, 70)])) == [(:late_arrival, 15), (:slot, 15)]
  expect shares(with_slots(flight, [(-30, 100), (15, 70)])) == [(:slot, 30)]
}

test "a slot that's moved by five minutes keeps the minutes that it had" {
  spans = [(0, 3), (3, 10), (0, 12), (10, 42), (10, 20), (12, 27), (42, 57), (57, 60)]
  expect shares(with_slots(departed(0, spans, 105), [(-30, 100), (50, 105)])) == [(:slot, 65)]
}

test "a slot that's missed keeps its minutes, and a crew has just those before the next one's" {
  spans = [(0, 3), (3, 10), (0, 12), (10, 57), (10, 20), (12, 27), (57, 72), (72, 75)]
  expect shares(with_slots(departed(0, spans, 80), [(-30, 60), (58, 80)]))
    == [(:slot, 25), (:overrun(:cleaning), 15)]
}

test "no slot runs past one that's entered after it, as that stands once it's corrected" {
  spans = [(0, 3), (3, 10), (0, 12), (10, 42), (10, 20), (12, 27), (42, 67), (67, 70)]
  flight = departed(0, spans, 70)
  expect shares(with_slots(flight, [(-30, 100), (45, 65)]))
    == [(:slot, 25), (:overrun(:boarding), 5)]
  expect shares(with_slots(flight, [(-30, 100), (45, 45), (80, 65)]))
    == [(:slot, 25), (:overrun(:boarding), 5)]
  expect shares(with_slots(flight, [(-30, 100), (45, 45), (46, 65)]))
    == [(:slot, 10), (:overrun(:cleaning), 15), (:overrun(:boarding), 5)]
}

test "a slot takes its own minutes, and each other minute keeps the cause it has with no slot" (
  turn: AnyTurn,
  forecast: Few,
  given: Few,
) {
  flight = turn.flight()
  slot = Slot { time: flight.due_out + given * 5, ready_then: flight.due_out - 5 + forecast * 3 }
  closed = flight.progress(:closing).end() else panic("it has left")

  // With no holds, each cause has one stretch of the delay, and they're listed in order.
  var expected = Map<Cause, Int>(), minute = flight.due_out
  for cause, minutes in blame_of(flight) {
    for _ in 0..minutes {
      is_slots = minute < slot.time and (minute >= slot.ready_then or minute >= closed)
      expected.get_or_insert(if is_slots { :slot } else { cause }, 0) += 1
      minute += 1
    }
  }

  expect shares(Flight { ..flight, slot }) == expected.map((cause, minutes) => (cause, minutes))
}

// Up to four slots, entered at any times from before the arrival until after departure.
fn slot_entries(flight: Flight, drawn: [(Few, Few)?; 4]) -> List<(Minute, Minute)> {
  drawn
    .filter_map(it => it)
    .map(((when, given)) => (when * when - 5, flight.due_out + given * 7))
    .sorted_by(entry => entry.0)
}

test "each slot keeps the minutes from its forecast, until it or a later slot comes" (
  turn: AnyTurn,
  snags: Snags,
  drawn: [(Few, Few)?; 4],
) {
  flight = Snags { ..snags, slot: none }.added_to(turn.in_planned_order())
  closed = flight.progress(:closing).end() else panic("it has left")
  entries = slot_entries(flight, drawn)
  var forecasts = List<Minute>(), times = List<Minute>()
  for (now, time) in entries {
    if time == (times.last() else flight.due_out) { continue }
    then = as_it_was(flight, now)
    if then.departure() is none or times.pop() is none { forecasts.push(Forecast(then, now).ready) }
    times.push(time)
  }

  var causes = plain_split(flight)
  for at, from in forecasts {
    until = times[at..].min() else panic("each forecast has a time")
    for minute in flight.due_out..flight.due_out + causes.size {
      if min(from, closed) <= minute < until { causes[minute - flight.due_out] = :slot }
    }
  }

  expect shares(with_slots(flight, entries)) == tally(causes)
}

test "putting a slot later never adds minutes to anything else, for the same ticks" (
  turn: AnyTurn,
  snags: Snags,
  drawn: [(Few, Few)?; 4],
  wait: Few,
  later: Few,
) {
  flight = Snags { ..snags, slot: none }.added_to(turn.flight())
  entries = slot_entries(flight, drawn)
  (now, time) = entries.last() else (-5, flight.due_out)
  before = blame_of(with_slots(flight, entries))
  after = blame_of(with_slots(flight, entries + [(now + wait * wait, time + later)]))
  for cause, minutes in after {
    expect cause == :slot or minutes <= (before.get(cause) else 0)
  }
}

// What a cause is charged before `time`, which a slot that takes all the later minutes shows.
fn charged_before(flight: Flight, time: Minute) -> Map<Cause, Int> {
  blame_of(Flight { ..flight, slot: Slot { time: time + 24 * 60, ready_then: time } })
}

test "in any order and with any holds, a slot only takes its own minutes from the other causes" (
  turn: AnyTurn,
  snags: Snags,
  forecast: Few,
  length: Few,
) {
  flight = Flight { ..snags.added_to(turn.flight()), slot: none }
  closed = flight.progress(:closing).end() else panic("it has left")
  from = min(closed, flight.due_out + forecast * 3)
  to = min(closed, from + length * 2)
  (before, through) = (charged_before(flight, from), charged_before(flight, to))

  var expected = blame_of(flight)
  for cause, minutes in through {
    if cause == :slot { continue }
    taken = minutes - (before.get(cause) else 0)
    expect taken >= 0
    expected.get_or_insert(cause, 0) -= taken
    expected.get_or_insert(:slot, 0) += taken
  }

  expected.retain((_, minutes) => minutes != 0)
  expect blame_of(Flight { ..flight, slot: Slot { time: to, ready_then: from } }) == expected
}
