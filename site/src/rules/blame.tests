import ./airline { Rules, nordlys }
import ./jobs { needs }
import ./log { Minute }
import ./plain_split { plain_split, tally }
import ./reports { Report }
import ./samples {
  AnyTurn, Few, Snags, arrived, blame_of, by_the_book, by_the_book_from, departed, planned_order,
  play_out, rules_from, shares,
}
import ./shift { Shift }
import ./standard_turn { standard_turn }

test "there's nothing to divide before departure, or after one that's on time or early" {
  expect Report.of(Shift {}, arrived(30)) is none
  expect shares(departed(0, by_the_book, 40)).is_empty()
  expect shares(departed(0, by_the_book, 41, due_out: 50)).is_empty()
}

test "a late arrival is inherited, less the schedule's spare time" {
  expect shares(departed(20, by_the_book_from(20), 60)) == [(:late_arrival, 20)]
  expect shares(departed(20, by_the_book_from(20), 60, due_out: 45)) == [(:late_arrival, 15)]
}

test "a schedule that's too short isn't the crews' fault, or the arrival's" {
  expect shares(departed(3, by_the_book_from(3), 43, due_out: 35))
    == [(:tight_schedule, 5), (:late_arrival, 3)]
  expect shares(departed(-2, by_the_book_from(-2), 38, due_out: 35)) == [(:tight_schedule, 3)]
}

test "fueling that overruns in the shadow of a longer overrun gets no blame" {
  spans = [(0, 3), (3, 10), (0, 12), (10, 30), (10, 29), (12, 27), (30, 45), (45, 48)]
  expect shares(departed(0, spans, 48)) == [(:overrun(:cleaning), 8)]
}

test "an overrun is charged only for what's past its spare time" {
  spans = [(0, 13), (13, 20), (0, 12), (20, 32), (20, 42), (12, 27), (42, 57), (57, 60)]
  expect shares(departed(0, spans, 60)) == [(:overrun(:stairs), 10), (:overrun(:fueling), 10)]
}

test "slow bags don't take the blame for a late arrival" {
  spans = [(20, 23), (23, 30), (20, 32), (30, 42), (30, 40), (32, 62), (42, 57), (62, 65)]
  expect shares(departed(20, spans, 65)) == [(:late_arrival, 20), (:overrun(:bags_on), 5)]
}

test "time that a quick crew makes up comes off the earliest causes" {
  spans = [(6, 9), (9, 16), (6, 18), (16, 33), (16, 26), (18, 33), (33, 44), (44, 47)]
  expect shares(departed(6, spans, 47)) == [(:late_arrival, 2), (:overrun(:cleaning), 5)]
}

test "a job that's ticked late, but ends on time, gets no blame" {
  spans = [(9, 12), (12, 19), (9, 21), (19, 31), (19, 29), (21, 36), (46, 46), (46, 49)]
  expect shares(departed(9, spans, 49)) == [(:late_arrival, 9)]
}

test "the airline's rules decide whether an overrun held anything up" {
  spans = [(0, 3), (3, 11), (0, 14), (11, 22), (22, 32), (14, 30), (32, 50), (50, 53)]
  expect shares(departed(0, spans, 53, rules: nordlys, due_out: 50)) == [(:overrun(:cleaning), 3)]
}

test "when two overruns end together, the higher on the checklist is charged" {
  spans = [(0, 3), (3, 10), (0, 12), (10, 26), (10, 26), (12, 27), (26, 41), (41, 44)]
  expect shares(departed(0, spans, 44)) == [(:overrun(:cleaning), 4)]
}

// Whether another minute of a job would have put off departure. Or else it would have put off the
// end of what an overtaken job needs, where that job was left waiting and mattered in its turn.
fn matters(
  rules: Rules,
  arrival: Minute,
  order: [Job],
  waits: [Int],
  lengths: [Int],
  job: Job,
) -> Bool {
  var longer = copy lengths
  longer[Int(job)] += 1
  spans = play_out(rules, arrival, order, waits, lengths)
  later = play_out(rules, arrival, order, waits, longer)
  plan = standard_turn(rules).spans
  later[7].1 == spans[7].1 + 1 or Job.all.any(next => {
    needed = Job.all.filter(other => needs(next, other))
    is_put_off =
      needed.map(it => later[Int(it)].1).max() != needed.map(it => spans[Int(it)].1).max()
    was_overtaken = Job.all.any(
      ahead => rules.forbids(next, ahead)
        and plan.of(next).start < plan.of(ahead).start
        and spans[Int(ahead)].1 + waits[Int(next)] == spans[Int(next)].0
    )
    is_put_off and was_overtaken and matters(rules, arrival, order, waits, lengths, next)
  })
}

test "a job that could have run a minute longer and held nothing up gets no blame" (turn: AnyTurn) {
  (rules, arrival, order) = (turn.rules(), turn.arrival, turn.order())
  (waits, lengths) = (turn.waits.map(it => Int(it)), turn.taken.map(it => it + 1))
  spans = play_out(rules, arrival, order, waits, lengths)
  blamed = blame_of(
    departed(arrival, spans, spans[7].1, rules: rules, due_out: standard_turn(rules).ready)
  )
  expect not blamed.has(:tight_schedule) and not blamed.has(:late_push)
  for cause, minutes in blamed {
    job = cause.job() else continue
    expect matters(rules, arrival, order, waits, lengths, job)
    if cause is :late_start(_) { expect minutes <= waits[Int(job)] }
  }
}

test "a late arrival and one overrun are each charged just what they added" (
  planned: [Few; 8],
  apart: List<(Job, Job)>,
  slow: Job,
  extra: Few,
  arrival: Few,
  spare: Few,
) {
  rules = rules_from(planned, apart)
  standard = standard_turn(rules)
  order = planned_order(rules)
  lengths = Job.all.map(job => planned[Int(job)] + 1 + if job == slow { extra } else { 0 })
  spans = play_out(rules, arrival, order, [0; 8], lengths)
  due_out = standard.ready + spare
  blamed = blame_of(departed(arrival, spans, spans[7].1, rules: rules, due_out: due_out))
  inherited = max(0, arrival - spare)
  expect (blamed.get(:late_arrival) else 0) == inherited
  expect (blamed.get(:overrun(slow)) else 0) == max(0, spans[7].1 - due_out) - inherited
}

test "in the planned order, each minute goes where the plain model puts it, with any holds and slot" (
  turn: AnyTurn,
  snags: Snags,
) {
  flight = snags.added_to(turn.in_planned_order())
  expect shares(flight) == tally(plain_split(flight))
}
