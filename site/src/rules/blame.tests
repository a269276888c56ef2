import ./advice { take_slot }
import ./airline { Rules, hopper, meltemi, nordlys }
import ./flight { Slot }
import ./forecast { Forecast, standard_turn }
import ./harmless { is_let_off }
import ./jobs { needs }
import ./log { Minute }
import ./plain_split { is_the_slots, plain_split, tally }
import ./samples {
  AnyTurn, Few, Snags, arrived, as_it_was, by_the_book, by_the_book_from, departed, inbound,
  order_from, order_with, planned_order, play_out, rules_from, shares, was_held, with_slots,
}

// An airline that also wants the bags on before it boards, which takes 45 minutes.
const bags_first = Rules { ..meltemi, apart: meltemi.apart + [(:bags_on, :boarding)] }

// The slot is entered half an hour before the aircraft is due in.
fn Flight.was_given_slot(take self, time: Minute, expected_in: Minute = 0) -> Flight {
  var then = Flight { ..inbound(due_out: @due_out), expected_in }
  take_slot(edit then, time, Forecast(then, -30))
  @slot = then.slot
  self
}

test "there's nothing to divide before departure, or after one that's on time or early" {
  expect shares(arrived(30)).is_empty()
  expect shares(departed(0, by_the_book, 40)).is_empty()
  expect shares(departed(0, by_the_book, 41, due_out: 50)).is_empty()
}

test "a late arrival is inherited, less the schedule's spare time" {
  expect shares(departed(20, by_the_book_from(20), 60)) == [(:late_arrival, 20)]
  expect shares(departed(20, by_the_book_from(20), 60, due_out: 45)) == [(:late_arrival, 15)]
}

test "a schedule that's too short isn't the crews' fault, or the arrival's" {
  expect shares(departed(3, by_the_book_from(3), 43, due_out: 35))
    == [(:tight_schedule, 5), (:late_arrival, 3)]
  expect shares(departed(-2, by_the_book_from(-2), 38, due_out: 35)) == [(:tight_schedule, 3)]
}

test "fueling that overruns in the shadow of a longer overrun gets no blame" {
  spans = [(0, 3), (3, 10), (0, 12), (10, 30), (10, 29), (12, 27), (30, 45), (45, 48)]
  expect shares(departed(0, spans, 48)) == [(:overrun(:cleaning), 8)]
}

test "an overrun is charged only for what's past its spare time" {
  spans = [(0, 13), (13, 20), (0, 12), (20, 32), (20, 42), (12, 27), (42, 57), (57, 60)]
  expect shares(departed(0, spans, 60)) == [(:overrun(:stairs), 10), (:overrun(:fueling), 10)]
}

test "slow bags don't take the blame for a late arrival" {
  spans = [(20, 23), (23, 30), (20, 32), (30, 42), (30, 40), (32, 62), (42, 57), (62, 65)]
  expect shares(departed(20, spans, 65)) == [(:late_arrival, 20), (:overrun(:bags_on), 5)]
}

test "time that's made up comes off the earliest causes" {
  spans = [(6, 9), (9, 16), (6, 18), (16, 33), (16, 26), (18, 33), (33, 44), (44, 47)]
  expect shares(departed(6, spans, 47)) == [(:late_arrival, 2), (:overrun(:cleaning), 5)]
}

test "a job that's ticked late, but ends on time, gets no blame" {
  spans = [(9, 12), (12, 19), (9, 21), (19, 31), (19, 29), (21, 36), (46, 46), (46, 49)]
  expect shares(departed(9, spans, 49)) == [(:late_arrival, 9)]
}

test "a wait is the hold's while there is one, and otherwise a late start" {
  spans = [(0, 3), (3, 10), (0, 12), (10, 22), (10, 20), (12, 27), (35, 50), (50, 53)]
  expect shares(departed(0, spans, 53)) == [(:late_start(:boarding), 13)]
  expect shares(was_held(departed(0, spans, 53), :boarding, 23, 33))
    == [(:late_start(:boarding), 3), (:held(:boarding, :no_bus), 10)]
}

test "cleaning that overruns while there's no bus anyway gets no blame" {
  spans = [(0, 3), (3, 10), (0, 12), (10, 28), (10, 20), (12, 27), (35, 50), (50, 53)]
  flight = departed(0, spans, 53)
  expect shares(was_held(flight, :boarding, 15, 35)) == [(:held(:boarding, :no_bus), 13)]
  expect shares(was_held(flight, :boarding, 24, 35))
    == [(:overrun(:cleaning), 2), (:held(:boarding, :no_bus), 11)]
  expect shares(was_held(flight, :boarding, 15, 20))
    == [(:overrun(:cleaning), 6), (:late_start(:boarding), 7)]
}

test "a hold clears all that came before it, past an earlier job's hold too" {
  spans = [(0, 10), (10, 17), (0, 12), (17, 29), (17, 27), (12, 27), (29, 44), (44, 47)]
  flight = was_held(departed(0, spans, 47), :unloading, 8, 10)
  expect shares(flight) == [(:overrun(:stairs), 5), (:held(:unloading, :no_bus), 2)]
  expect shares(was_held(flight, :boarding, 15, 29, reason: :passengers))
    == [(:held(:boarding, :passengers), 7)]
}

test "a hold that a correction has left running past the start isn't charged for the overrun" {
  spans = [(0, 3), (3, 10), (0, 12), (10, 22), (10, 20), (12, 27), (26, 45), (45, 48)]
  expect shares(was_held(departed(0, spans, 48), :boarding, 22, 30))
    == [(:held(:boarding, :no_bus), 4), (:overrun(:boarding), 4)]
}

test "a reason that's given afterward fills the gaps between a job's holds" {
  spans = [(0, 3), (3, 10), (0, 12), (10, 28), (10, 20), (12, 27), (35, 50), (50, 53)]
  var flight = was_held(departed(0, spans, 53), :boarding, 26, 33)
  flight.explain_wait(:boarding, :passengers, 20)
  expect shares(flight) == [(:held(:boarding, :passengers), 6), (:held(:boarding, :no_bus), 7)]
}

test "a job that loses its turn is charged for the change of order, and not the one that went first" {
  spans = [(0, 3), (3, 10), (0, 12), (10, 22), (41, 51), (12, 27), (24, 41), (51, 54)]
  expect shares(departed(0, spans, 54)) == [(:lost_turn(:fueling), 12), (:overrun(:boarding), 2)]
  expect shares(departed(0, spans, 54, due_out: 45))
    == [(:lost_turn(:fueling), 7), (:overrun(:boarding), 2)]
  expect shares(was_held(departed(0, spans, 54), :fueling, 10, 30))
    == [(:held(:fueling, :no_bus), 12), (:overrun(:boarding), 2)]
}

test "a hold that cost a job its turn is charged no more than it lasted" {
  spans = [(0, 3), (3, 10), (0, 12), (10, 22), (37, 47), (12, 27), (22, 37), (47, 50)]
  expect shares(was_held(departed(0, spans, 50), :fueling, 20, 23, reason: :no_truck))
    == [(:held(:fueling, :no_truck), 3), (:lost_turn(:fueling), 7)]

  // If one hold gives way to another just as the turn is lost, it's the new one's doing.
  flight = was_held(departed(0, spans, 50), :fueling, 10, 22, reason: :no_crew)
  expect shares(was_held(flight, :fueling, 22, 35, reason: :no_truck))
    == [(:held(:fueling, :no_truck), 10)]
}

// Boarding goes ahead of fueling, which costs 10 minutes.
const boarded_first = [(0, 3), (3, 10), (0, 12), (10, 22), (37, 47), (12, 27), (22, 37), (47, 50)]

fn Flight.had_no_truck(take self, since: Minute, until: Minute) -> Flight {
  was_held(self, :fueling, since, until, reason: :no_truck)
}

const no_truck = Cause.held(:fueling, :no_truck)

test "a truck that comes just before boarding goes ahead is charged what it would have cost" {
  flight = departed(0, boarded_first, 50)
  expect shares(flight.had_no_truck(10, 21)) == [(no_truck, 9), (:lost_turn(:fueling), 1)]
  expect shares(flight.had_no_truck(10, 12)) == [(:lost_turn(:fueling), 10)]
  expect shares(flight.had_no_truck(18, 21)) == [(no_truck, 3), (:lost_turn(:fueling), 7)]
  expect shares(departed(0, boarded_first, 50, due_out: 45).had_no_truck(10, 21))
    == [(no_truck, 4), (:lost_turn(:fueling), 1)]
}

test "it takes nothing from a hold that was still on" {
  flight = departed(0, boarded_first, 50)
  expect shares(was_held(flight.had_no_truck(10, 21), :fueling, 21, 28, reason: :breakdown))
    == [(:held(:fueling, :breakdown), 7), (no_truck, 3)]
  expect shares(was_held(flight.had_no_truck(10, 22), :fueling, 22, 24, reason: :breakdown))
    == [(:held(:fueling, :breakdown), 2), (no_truck, 8)]
}

test "nor from an overrun, or a hold on the job that went ahead, which would have cost as much" {
  slow = [(0, 3), (3, 10), (0, 12), (10, 30), (45, 55), (12, 27), (30, 45), (55, 58)]
  expect shares(departed(0, slow, 58).had_no_truck(10, 21))
    == [(:overrun(:cleaning), 8), (no_truck, 1), (:lost_turn(:fueling), 9)]

  held = [(0, 3), (3, 10), (0, 12), (10, 22), (50, 60), (12, 27), (35, 50), (60, 63)]
  expect shares(was_held(departed(0, held, 63), :boarding, 22, 35).had_no_truck(10, 21))
    == [(:lost_turn(:fueling), 10), (:held(:boarding, :no_bus), 13)]
}

test "nor is a hold charged for the wait before it, when another job goes ahead during it" {
  spans = [(0, 3), (22, 29), (0, 12), (29, 41), (11, 21), (12, 27), (41, 56), (56, 59)]
  expect shares(was_held(departed(0, spans, 59), :unloading, 11, 22))
    == [(:lost_turn(:unloading), 8), (:held(:unloading, :no_bus), 11)]
}

test "a hold that was over before its job was free isn't charged because the job went ahead" {
  spans = [(0, 3), (10, 17), (0, 12), (17, 29), (0, 10), (12, 27), (29, 44), (44, 47)]
  expect shares(was_held(departed(0, spans, 47), :fueling, -9, 0, reason: :no_truck))
    == [(:lost_turn(:unloading), 7)]

  boarded = [(0, 3), (3, 10), (0, 12), (10, 22), (37, 47), (12, 27), (22, 37), (47, 50)]
  expect shares(was_held(departed(0, boarded, 50), :boarding, 12, 15))
    == [(:lost_turn(:fueling), 10)]
}

test "nor is one that lasted until its job was free, and so never made it start later" {
  spans = [(0, 3), (3, 10), (0, 12), (10, 22), (37, 47), (12, 27), (22, 37), (47, 50)]
  expect shares(was_held(departed(0, spans, 50), :boarding, 12, 22)) == [(:lost_turn(:fueling), 10)]
}

test "late stairs are charged before the fueling that went ahead of unloading" {
  spans = [(10, 13), (14, 21), (0, 12), (21, 33), (0, 14), (12, 27), (33, 48), (48, 51)]
  flight = departed(0, spans, 51)
  expect shares(flight) == [(:late_start(:stairs), 10), (:overrun(:fueling), 1)]
  expect shares(was_held(flight, :stairs, 0, 10, reason: :no_stairs))
    == [(:held(:stairs, :no_stairs), 10), (:overrun(:fueling), 1)]
}

test "stairs that overran aren't cleared by fueling during a wait for a bus" {
  spans = [(0, 11), (22, 29), (0, 12), (29, 41), (11, 21), (12, 27), (41, 56), (56, 59)]
  expect shares(was_held(departed(0, spans, 59), :unloading, 11, 22))
    == [(:overrun(:stairs), 8), (:held(:unloading, :no_bus), 11)]
}

test "nor is a wait for stairs" {
  spans = [(5, 8), (20, 27), (0, 12), (27, 39), (8, 18), (12, 27), (39, 54), (54, 57)]
  flight = was_held(departed(0, spans, 57), :stairs, 0, 5, reason: :no_stairs)
  expect shares(was_held(flight, :unloading, 8, 20))
    == [(:held(:stairs, :no_stairs), 5), (:held(:unloading, :no_bus), 12)]
}

test "slow bags are charged when boarding goes ahead of loading them" {
  spans = [(0, 3), (3, 10), (0, 16), (10, 22), (10, 20), (37, 52), (22, 37), (52, 55)]
  expect shares(departed(0, spans, 55, rules: bags_first, due_out: 45))
    == [(:overrun(:bags_off), 4), (:lost_turn(:bags_on), 6)]
}

// By Nordlys's rules, unloading, cleaning, fueling and boarding go one by one, and it's out at 50.
test "a change of order that costs nothing doesn't take the blame for what came before it" {
  spans = [(0, 3), (3, 16), (0, 14), (26, 34), (16, 26), (14, 30), (34, 52), (52, 55)]
  expect shares(departed(0, spans, 55, rules: nordlys, due_out: 50)) == [(:overrun(:unloading), 5)]

  late = [(5, 8), (8, 16), (5, 19), (26, 34), (16, 26), (19, 35), (34, 52), (52, 55)]
  expect shares(departed(5, late, 55, rules: nordlys, due_out: 50)) == [(:late_arrival, 5)]
}

test "nor does boarding ahead of fueling, where the two go one by one anyway" {
  late = [(10, 13), (13, 21), (10, 24), (21, 29), (47, 57), (24, 40), (29, 47), (57, 60)]
  expect shares(departed(10, late, 60, rules: nordlys, due_out: 50)) == [(:late_arrival, 10)]

  slow = [(0, 3), (3, 11), (0, 14), (11, 27), (45, 55), (14, 30), (27, 45), (55, 58)]
  flight = departed(0, slow, 58, rules: nordlys, due_out: 50)
  expect shares(flight) == [(:overrun(:cleaning), 8)]
  expect shares(was_held(flight, :fueling, 20, 30, reason: :no_truck)) == [(:overrun(:cleaning), 8)]
}

test "time that's made up by going ahead comes off the earliest cause" {
  spans = [(20, 23), (24, 32), (0, 14), (32, 40), (10, 24), (14, 30), (40, 58), (58, 61)]
  expect shares(departed(0, spans, 61, rules: nordlys, due_out: 50))
    == [(:late_start(:stairs), 10), (:overrun(:fueling), 1)]
}

test "a hold on the overtaken job clears what it needs, as if nothing had gone ahead" {
  spans = [(0, 3), (3, 21), (0, 14), (31, 39), (21, 31), (14, 30), (39, 57), (57, 60)]
  flight = departed(0, spans, 60, rules: nordlys, due_out: 50)
  expect shares(was_held(flight, :cleaning, 14, 25, reason: :no_crew))
    == [(:overrun(:unloading), 3), (:held(:cleaning, :no_crew), 7)]
}

test "a hold clears the overrun before it, though the job on hold then goes ahead of another" {
  spans = [(0, 3), (3, 10), (0, 12), (10, 28), (50, 60), (12, 27), (35, 50), (60, 63)]
  flight = departed(0, spans, 63)
  expect shares(was_held(flight, :boarding, 15, 35))
    == [(:lost_turn(:fueling), 10), (:held(:boarding, :no_bus), 13)]
  expect shares(was_held(flight, :boarding, 24, 35))
    == [(:overrun(:cleaning), 2), (:lost_turn(:fueling), 10), (:held(:boarding, :no_bus), 11)]
}

test "a job that both overtook and was overtaken is charged no more than it waited" {
  apart: List<(Job, Job)> = [
    (:fueling, :stairs), (:bags_off, :cleaning), (:unloading, :fueling), (:cleaning, :fueling),
  ]
  spans = [(0, 0), (0, 0), (3, 4), (2, 3), (2, 2), (5, 5), (3, 3), (5, 5)]
  flight = departed(0, spans, 5, rules: rules_from([0; 8], apart), due_out: 1)
  blamed = shares(was_held(flight, :cleaning, 1, 2))
  expect blamed.filter(share => share.0.job() == :cleaning)
    == [(:lost_turn(:cleaning), 1), (:held(:cleaning, :no_bus), 1)]
}

test "a job that needs no other is charged no more for its lost turn than it waited" {
  apart: List<(Job, Job)> = [(:bags_off, :fueling), (:bags_off, :stairs)]
  spans = [(22, 25), (25, 32), (10, 22), (32, 44), (0, 10), (22, 37), (44, 59), (59, 62)]
  expect shares(departed(0, spans, 62, rules: Rules { ..meltemi, apart }))
    == [(:lost_turn(:bags_off), 10), (:lost_turn(:stairs), 12)]
}

test "the airline's rules decide whether an overrun held anything up" {
  spans = [(0, 3), (3, 11), (0, 14), (11, 22), (22, 32), (14, 30), (32, 50), (50, 53)]
  expect shares(departed(0, spans, 53, rules: nordlys, due_out: 50)) == [(:overrun(:cleaning), 3)]
}

test "what slips while the aircraft has to wait for its slot anyway gets no blame" {
  spans = [(0, 3), (3, 10), (0, 12), (10, 34), (10, 20), (12, 27), (34, 52), (52, 55)]
  flight = Flight { ..departed(0, spans, 62), slot: Slot { time: 60, ready_then: 52 } }
  expect shares(flight) == [(:overrun(:cleaning), 12), (:slot, 8), (:late_push, 2)]

  just_made = Flight { ..flight, slot: Slot { time: 55, ready_then: 52 } }
  expect shares(just_made) == [(:overrun(:cleaning), 12), (:slot, 3), (:late_push, 7)]
}

test "an overrun inside the slot's minutes gets no blame, though it closes up on the slot" {
  spans = [(0, 3), (3, 10), (0, 12), (10, 42), (10, 20), (12, 27), (42, 57), (57, 60)]
  expect shares(departed(0, spans, 60).was_given_slot(60)) == [(:slot, 20)]
}

test "boarding that's held back for a slot is charged only for what's past it" {
  for (closed, expected) in [
    (99, [(Cause.slot, 60)][..]),
    (100, [(Cause.slot, 60)][..]),
    (102, [(Cause.slot, 60), (:overrun(:boarding), 2)][..]),
  ] {
    var spans = by_the_book
    spans[6] = (82, closed - 3)
    spans[7] = (closed - 3, closed)
    expect shares(departed(0, spans, max(closed, 100)).was_given_slot(100)) == expected
  }
}

test "a late arrival is charged only if it was expected when the slot was given" {
  flight = departed(20, by_the_book_from(20), 100)
  expect shares(flight.was_given_slot(100)) == [(:slot, 60)]
  expect shares(flight.was_given_slot(100, expected_in: 20)) == [(:late_arrival, 20), (:slot, 40)]
}

test "a tight schedule isn't charged for the slot's minutes" {
  flight = departed(0, by_the_book, 40, due_out: 30)
  expect shares(Flight { ..flight, slot: Slot { time: 37, ready_then: 33 } })
    == [(:tight_schedule, 6), (:slot, 4)]
}

test "the slot's minutes end when the aircraft leaves" {
  expect shares(departed(20, by_the_book_from(20), 65).was_given_slot(100)) == [(:slot, 25)]
}

test "a slot that's no later than the forecast takes only the minutes spent waiting for it" {
  flight = departed(20, by_the_book_from(20), 65)
  expect shares(flight.was_given_slot(55, expected_in: 20))
    == [(:late_arrival, 20), (:late_push, 5)]
  expect shares(flight.was_given_slot(63, expected_in: 30))
    == [(:late_arrival, 20), (:slot, 3), (:late_push, 2)]
}

test "a new slot doesn't give the old one's minutes to an arrival that has slipped since" {
  flight = departed(20, by_the_book_from(20), 70)
  expect shares(with_slots(flight, [(15, 70)])) == [(:late_arrival, 15), (:slot, 15)]
  expect shares(with_slots(flight, [(-30, 100), (15, 70)])) == [(:slot, 30)]
}

test "a slot that's moved by five minutes keeps the minutes that it had" {
  spans = [(0, 3), (3, 10), (0, 12), (10, 42), (10, 20), (12, 27), (42, 57), (57, 60)]
  expect shares(with_slots(departed(0, spans, 105), [(-30, 100), (50, 105)])) == [(:slot, 65)]
}

test "so does one that's missed, and a crew has just the minutes between the two" {
  spans = [(0, 3), (3, 10), (0, 12), (10, 57), (10, 20), (12, 27), (57, 72), (72, 75)]
  expect shares(with_slots(departed(0, spans, 80), [(-30, 60), (58, 80)]))
    == [(:slot, 25), (:overrun(:cleaning), 15)]
}

test "no slot runs past one that's entered after it, as that stands once it's corrected" {
  spans = [(0, 3), (3, 10), (0, 12), (10, 42), (10, 20), (12, 27), (42, 67), (67, 70)]
  flight = departed(0, spans, 70)
  expect shares(with_slots(flight, [(-30, 100), (45, 65)]))
    == [(:slot, 25), (:overrun(:boarding), 5)]
  expect shares(with_slots(flight, [(-30, 100), (45, 45), (80, 65)]))
    == [(:slot, 25), (:overrun(:boarding), 5)]
  expect shares(with_slots(flight, [(-30, 100), (45, 45), (46, 65)]))
    == [(:slot, 10), (:overrun(:cleaning), 15), (:overrun(:boarding), 5)]
}

test "when two overruns end together, the higher on the checklist is charged" {
  spans = [(0, 3), (3, 10), (0, 12), (10, 26), (10, 26), (12, 27), (26, 41), (41, 44)]
  expect shares(departed(0, spans, 44)) == [(:overrun(:cleaning), 4)]
}

// Whether another minute of a job would have put off departure. Or else it would have put off the
// end of what an overtaken job needs, where that job was left waiting and mattered in its turn.
fn matters(
  rules: Rules,
  arrival: Minute,
  order: [Job],
  waits: [Int],
  lengths: [Int],
  job: Job,
) -> Bool {
  var longer = copy lengths
  longer[Int(job)] += 1
  spans = play_out(rules, arrival, order, waits, lengths)
  later = play_out(rules, arrival, order, waits, longer)
  plan = standard_turn(rules).spans
  later[7].1 == spans[7].1 + 1 or Job.all.any(next => {
    needed = Job.all.filter(other => needs(next, other))
    is_put_off =
      needed.map(it => later[Int(it)].1).max() != needed.map(it => spans[Int(it)].1).max()
    was_overtaken = Job.all.any(
      ahead => rules.forbids(next, ahead)
        and plan.of(next).start < plan.of(ahead).start
        and spans[Int(ahead)].1 + waits[Int(next)] == spans[Int(next)].0
    )
    is_put_off and was_overtaken and matters(rules, arrival, order, waits, lengths, next)
  })
}

test "a job that could have run a minute longer and held nothing up gets no blame" (turn: AnyTurn) {
  (rules, arrival, order) = (turn.rules(), turn.arrival, turn.order())
  (waits, lengths) = (turn.waits.map(it => Int(it)), turn.taken.map(it => it + 1))
  spans = play_out(rules, arrival, order, waits, lengths)
  blamed = divide_delay(
    departed(arrival, spans, spans[7].1, rules: rules, due_out: standard_turn(rules).ready)
  )
  expect not blamed.has(:tight_schedule) and not blamed.has(:late_push)
  for cause, minutes in blamed {
    job = cause.job() else continue
    expect matters(rules, arrival, order, waits, lengths, job)
    if cause is :late_start(_) { expect minutes <= waits[Int(job)] }
  }
}

test "a late arrival and one overrun are each charged just what they added" (
  planned: [Few; 8],
  apart: List<(Job, Job)>,
  slow: Job,
  extra: Few,
  arrival: Few,
  spare: Few,
) {
  rules = rules_from(planned, apart)
  standard = standard_turn(rules)
  order = planned_order(rules)
  lengths = Job.all.map(job => planned[Int(job)] + 1 + if job == slow { extra } else { 0 })
  spans = play_out(rules, arrival, order, [0; 8], lengths)
  due_out = standard.ready + spare
  blamed = divide_delay(departed(arrival, spans, spans[7].1, rules: rules, due_out: due_out))
  inherited = max(0, arrival - spare)
  expect (blamed.get(:late_arrival) else 0) == inherited
  expect (blamed.get(:overrun(slow)) else 0) == max(0, spans[7].1 - due_out) - inherited
}

test "in any order, a late arrival is inherited, and a change of order gets just what it added" (
  planned: [Few; 8],
  apart: List<(Job, Job)>,
  choices: [Few; 8],
  saved: [Few?; 8],
  arrival: Few,
  allowed: Few,
) {
  for rules in [meltemi, nordlys, hopper, rules_from(planned, apart)] {
    lengths = Job.all.map(job => max(1, rules.minutes.of(job) - (saved[Int(job)] else 0)))
    spans = play_out(rules, arrival, order_from(choices), [0; 8], lengths)
    (left, due_out) = (spans[7].1, standard_turn(rules).ready + allowed - 10)
    quicker = min(left, play_out(rules, arrival, planned_order(rules), [0; 8], lengths)[7].1)

    blamed = divide_delay(departed(arrival, spans, left, rules: rules, due_out: due_out))
    tight = max(0, quicker - arrival - due_out)
    expect (blamed.get(:tight_schedule) else 0) == tight
    expect (blamed.get(:late_arrival) else 0) == max(0, quicker - due_out) - tight
    expect lost_turns(blamed) == max(0, left - max(quicker, due_out))
  }
}

fn lost_turns(blamed: Map<Cause, Int>) -> Int {
  Job.all.sum(job => blamed.get(:lost_turn(job)) else 0)
}

test "one change of order gets no more than it cost, with an overrun or without it" (
  planned: [Few; 8],
  apart: List<(Job, Job)>,
  choices: [Few; 8],
  slow: Job,
  extra: Few,
) {
  for rules in [meltemi, nordlys, hopper, rules_from(planned, apart)] {
    (order, plan) = (order_from(choices), standard_turn(rules).spans)
    due_out = plan.of(:closing).end
    var lengths = Job.all.map(job => Int(rules.minutes.of(job)))
    cost_without = play_out(rules, 0, order, [0; 8], lengths)[7].1 - due_out
    lengths[Int(slow)] += extra
    spans = play_out(rules, 0, order, [0; 8], lengths)
    cost_with = spans[7].1 - play_out(rules, 0, planned_order(rules), [0; 8], lengths)[7].1

    // With two changes of order, each is measured as if it were the only one.
    swaps = Job.all.sum(
      job => Job.all.count(
        ahead => rules.links(job, ahead)
          and plan.of(job).start < plan.of(ahead).start
          and spans[Int(ahead)].0 < spans[Int(job)].0
      )
    )
    if swaps > 1 { continue }
    blamed = divide_delay(departed(0, spans, spans[7].1, rules: rules, due_out: due_out))
    expect lost_turns(blamed) <= max(0, max(cost_with, cost_without))
  }
}

test "a slot takes its own minutes, and each other minute keeps the cause it has with no slot" (
  turn: AnyTurn,
  forecast: Few,
  given: Few,
) {
  flight = turn.flight()
  slot = Slot { time: flight.due_out + given * 5, ready_then: flight.due_out - 5 + forecast * 3 }
  closed = flight.progress(:closing).end() else panic("it has left")

  // With no holds, each cause has one stretch of the delay, and they're listed in order.
  var expected = Map<Cause, Int>(), minute = flight.due_out
  for cause, minutes in divide_delay(flight) {
    for _ in 0..minutes {
      is_slots = minute < slot.time and (minute >= slot.ready_then or minute >= closed)
      expected.get_or_insert(if is_slots { :slot } else { cause }, 0) += 1
      minute += 1
    }
  }

  expect shares(Flight { ..flight, slot }) == expected.map((cause, minutes) => (cause, minutes))
}

test "a job is charged for waiting only once what it needs is done, or while it's on hold" (
  turn: AnyTurn,
  holds: [(Few, Few)?; 8],
) {
  var flight = turn.flight()
  for at, job in Job.all {
    (before, length) = holds[at] else continue
    start = flight.progress(job).start() else panic("it has left")
    flight = was_held(flight, job, start - before * 2, min(start, start - before * 2 + length))
  }

  (blamed, divided) = (divide_delay(flight), without_harmless_overruns(flight))
  for job in Job.all {
    start = divided.progress(job).start() else panic("it has left")
    ends = Job.all.filter(it => needs(job, it)).filter_map(it => divided.progress(it).end())
    ready = ends.max() else turn.arrival
    held =
      flight.holds.filter(it => it.job == job).sum(it => max(0, min(it.until, ready) - it.since))
    waits = [Cause.late_start(job), :lost_turn(job), :held(job, :no_bus)]
    expect waits.sum(cause => blamed.get(cause) else 0) <= start - ready + held
  }
}

test "what an overtaken job needs costs what it would in turn, less any time that was made up" (
  waits: [Few; 8],
  extras: [Few; 8],
) {
  for (rules, overtaken, ahead) in [
    (meltemi, Job.unloading, Job.fueling),
    (hopper, Job.unloading, Job.fueling),
    (nordlys, Job.unloading, Job.fueling),
    (nordlys, Job.cleaning, Job.fueling),
    (bags_first, Job.bags_on, Job.boarding),
  ] {
    standard = standard_turn(rules)
    (in_turn, order) = (planned_order(rules), order_with(rules, ahead, overtaken))

    // The needed jobs slip, the one that goes ahead starts when it likes, and then it overruns.
    var late = [0; 8], lengths = Job.all.map(job => Int(rules.minutes.of(job)))
    for at, job in Job.all {
      if needs(overtaken, job) {
        late[at] = waits[at]
        lengths[at] += extras[at]
      }
    }

    late[Int(ahead)] = waits[Int(ahead)]
    lengths[Int(ahead)] += extras[Int(ahead)]
    spans = play_out(rules, 0, order, late, lengths)
    flight = departed(0, spans, spans[7].1, rules: rules, due_out: standard.ready)

    // They're measured without that overrun, and without any of theirs that changed nothing.
    for at, job in Job.all {
      if job == ahead or is_let_off(flight, job) { lengths[at] = rules.minutes.of(job) }
    }

    as_it_went = play_out(rules, 0, order, late, lengths)[7].1
    late[Int(ahead)] = 0
    if_in_turn = play_out(rules, 0, in_turn, late, lengths)[7].1
    needed =
      shares(flight).filter(((cause, _)) => cause.job() is some(job) and needs(overtaken, job))
    expect needed.sum(share => share.1) == max(0, min(if_in_turn, as_it_went) - standard.ready)
  }
}

test "a hold that ended before its job was overtaken gets what it would have cost in turn" (
  arrival: Few,
  spare: Few,
  extras: [Few?; 8],
  hold: (Few, Few),
  pause: Few,
) {
  for (rules, overtaken, ahead) in [
    (meltemi, Job.fueling, Job.boarding),
    (nordlys, Job.fueling, Job.boarding),
    (meltemi, Job.unloading, Job.fueling),
    (hopper, Job.unloading, Job.fueling),
    (nordlys, Job.cleaning, Job.fueling),
    (bags_first, Job.bags_on, Job.boarding),
  ] {
    (in_turn, order) = (planned_order(rules), order_with(rules, ahead, overtaken))
    lengths = Job.all.map(job => {
      is_needed = needs(overtaken, job) or (needs(ahead, job) and overtaken == :fueling)
      rules.minutes.of(job) + if is_needed { extras[Int(job)] else 0 } else { 0 }
    })

    due_out = standard_turn(rules).ready + spare

    // The hold begins once the job is free to start in its turn.
    free_at = play_out(rules, arrival, in_turn, [0; 8], lengths)[Int(overtaken)].0
    (since, until) = (free_at + hold.0, free_at + hold.0 + hold.1)
    departures = [since, until].map(start => {
      var waits = [0; 8]
      waits[Int(overtaken)] = start - free_at
      max(due_out, play_out(rules, arrival, in_turn, waits, lengths)[7].1)
    })

    var waits = [0; 8]
    soonest = play_out(rules, arrival, order, waits, lengths)[Int(ahead)].0
    waits[Int(ahead)] = max(0, until + 1 + pause - soonest)
    spans = play_out(rules, arrival, order, waits, lengths)
    flight = departed(arrival, spans, spans[7].1, rules: rules, due_out: due_out)

    var expected = divide_delay(flight)
    cost = departures[1] - departures[0]
    expected.get_or_insert(:lost_turn(overtaken), 0) -= cost
    expected[:held(overtaken, :no_bus)] = cost
    expected.retain((_, minutes) => minutes != 0)
    expect divide_delay(was_held(flight, overtaken, since, until)) == expected
  }
}

test "so does one that began after that, but only if it was on when its job could have started" (
  arrival: Few,
  extras: (Few, Few),
  began: Few,
  lengths_held: (Few, Few),
) {
  for (rules, overtaken, ahead) in [
    (meltemi, Job.unloading, Job.fueling),
    (hopper, Job.unloading, Job.fueling),
    (nordlys, Job.unloading, Job.fueling),
    (bags_first, Job.bags_on, Job.boarding),
  ] {
    (in_turn, order) = (planned_order(rules), order_with(rules, ahead, overtaken))
    var lengths = Job.all.map(job => Int(rules.minutes.of(job)))
    lengths[Int(Job.bags_off)] += if overtaken == :bags_on { 11 + extras.0 % 8 } else { 0 }
    lengths[Int(ahead)] += extras.1 % 4
    spans = play_out(rules, arrival, order, [0; 8], lengths)
    due_out = standard_turn(rules).ready
    flight = departed(arrival, spans, spans[7].1, rules: rules, due_out: due_out)

    // One hold gives way to another, and both are over before the job that went ahead is.
    free_at = play_out(rules, arrival, in_turn, [0; 8], lengths)[Int(overtaken)].0
    since = free_at + began % 3
    changed = since + 1 + lengths_held.0 % 4
    until = changed + lengths_held.1 % 4
    if until >= spans[Int(ahead)].1 { continue }
    var held = was_held(flight, overtaken, since, changed)
    held = was_held(held, overtaken, changed, until, reason: :breakdown)

    var expected = divide_delay(flight)
    for hold in held.holds {
      if since > free_at { break }
      cost = min(hold.until - hold.since, expected.get(:lost_turn(overtaken)) else 0)
      expected.get_or_insert(:lost_turn(overtaken), 0) -= cost
      expected[:held(overtaken, hold.reason)] = cost
    }

    expected.retain((_, minutes) => minutes != 0)
    expect divide_delay(held) == expected
  }
}

test "in the planned order, each minute goes where the plain model puts it, with any holds and slot" (
  turn: AnyTurn,
  snags: Snags,
) {
  flight = snags.added_to(turn.in_planned_order())
  expect shares(flight) == tally(plain_split(flight))
}

// Up to four slots, entered at any times from before the arrival until after departure.
fn slot_entries(flight: Flight, drawn: [(Few, Few)?; 4]) -> List<(Minute, Minute)> {
  drawn
    .filter_map(it => it)
    .map(((when, given)) => (when * when - 5, flight.due_out + given * 7))
    .sorted_by(entry => entry.0)
}

test "each slot keeps the minutes from its forecast, until it or a later slot comes" (
  turn: AnyTurn,
  snags: Snags,
  drawn: [(Few, Few)?; 4],
) {
  flight = Snags { ..snags, slot: none }.added_to(turn.in_planned_order())
  closed = flight.progress(:closing).end() else panic("it has left")
  entries = slot_entries(flight, drawn)
  var forecasts = List<Minute>(), times = List<Minute>()
  for (now, time) in entries {
    if time == (times.last() else flight.due_out) { continue }
    then = as_it_was(flight, now)
    if then.departure() is none or times.pop() is none { forecasts.push(Forecast(then, now).ready) }
    times.push(time)
  }

  var causes = plain_split(flight)
  for at, from in forecasts {
    until = times[at..].min() else panic("each forecast has a time")
    for minute in flight.due_out..flight.due_out + causes.size {
      if min(from, closed) <= minute < until { causes[minute - flight.due_out] = :slot }
    }
  }

  expect shares(with_slots(flight, entries)) == tally(causes)
}

test "putting a slot later never adds minutes to anything else, for the same ticks" (
  turn: AnyTurn,
  snags: Snags,
  drawn: [(Few, Few)?; 4],
  wait: Few,
  later: Few,
) {
  flight = Snags { ..snags, slot: none }.added_to(turn.flight())
  entries = slot_entries(flight, drawn)
  (now, time) = entries.last() else (-5, flight.due_out)
  before = divide_delay(with_slots(flight, entries))
  after = divide_delay(with_slots(flight, entries + [(now + wait * wait, time + later)]))
  for cause, minutes in after {
    expect cause == :slot or minutes <= (before.get(cause) else 0)
  }
}

// What a cause is charged before `time`, which a slot that takes all the later minutes shows.
fn charged_before(flight: Flight, time: Minute) -> Map<Cause, Int> {
  divide_delay(Flight { ..flight, slot: Slot { time: time + 24 * 60, ready_then: time } })
}

test "in any order and with any holds, a slot only takes its own minutes from the other causes" (
  turn: AnyTurn,
  snags: Snags,
  forecast: Few,
  length: Few,
) {
  flight = Flight { ..snags.added_to(turn.flight()), slot: none }
  closed = flight.progress(:closing).end() else panic("it has left")
  from = min(closed, flight.due_out + forecast * 3)
  to = min(closed, from + length * 2)
  (before, through) = (charged_before(flight, from), charged_before(flight, to))

  var expected = divide_delay(flight)
  for cause, minutes in through {
    if cause == :slot { continue }
    taken = minutes - (before.get(cause) else 0)
    expect taken >= 0
    expected.get_or_insert(cause, 0) -= taken
    expected.get_or_insert(:slot, 0) += taken
  }

  expected.retain((_, minutes) => minutes != 0)
  expect divide_delay(Flight { ..flight, slot: Slot { time: to, ready_then: from } }) == expected
}

test "in any order, a job's holds are charged no more than they kept it from starting" (
  turn: AnyTurn,
  snags: Snags,
) {
  flight = snags.added_to(turn.flight())
  for cause, minutes in divide_delay(flight) {
    :held(job, reason) = cause else continue
    (some(arrival), some(start)) =
      (flight.arrival(), flight.progress(job).start()) else panic("it has left")
    holds = flight.holds.filter(hold => hold.job == job and hold.reason == reason)
    expect minutes <= holds.sum(hold => max(0, min(hold.until, start) - max(hold.since, arrival)))
  }
}

test "in any order, an overrun isn't charged for the time when all that waited for it was on hold" (
  turn: AnyTurn,
  unheld: Few,
) {
  flight = turn.flight()
  for slow in Job.all {
    if slow == :closing or flight.overrun(slow) == 0 { continue }
    end = flight.progress(slow).end() else panic("it has left")
    minutes = unheld % flight.overrun(slow)
    var held = copy flight
    for job in Job.all {
      if job != slow {
        held.explain_wait(job, :passengers, end - flight.overrun(slow) + minutes)
      }
    }

    expect (divide_delay(held).get(:overrun(slow)) else 0) <= minutes
  }
}

test "when fueling goes ahead of unloading, each minute goes where README.md says, with holds and a slot" (
  is_hoppers: Bool,
  waits: [Few; 3],
  extras: [Few; 2],
  hold: (Few, Few),
  slot: (Few, Few)?,
) {
  rules = if is_hoppers { hopper } else { meltemi }
  fueling_due = waits[1] + rules.minutes.of(:fueling)
  fueled = fueling_due + extras[1]

  // The model leaves out an overrun of the stairs that changed nothing.
  is_harmless = waits[1] < waits[0] + 3 and waits[0] + 3 + extras[0] <= fueled
  stairs = (waits[0], waits[0] + 3 + if is_harmless { 0 } else { extras[0] })
  free_at = max(stairs.1, fueled)
  (since, until) = (hold.0 * 2, min(hold.0 * 2 + hold.1, free_at + waits[2]))

  var lengths = Job.all.map(job => Int(rules.minutes.of(job)))
  lengths[Int(Job.stairs)] += extras[0]
  lengths[Int(Job.fueling)] += extras[1]
  order = [Job.fueling] + Job.all.filter(job => job != :fueling)
  spans = play_out(rules, 0, order, [waits[0], waits[2], 0, 0, waits[1], 0, 0, 0], lengths)
  due_out = standard_turn(rules).ready
  var flight = departed(0, spans, spans[7].1, rules: rules, due_out: due_out)
  flight = was_held(flight, :stairs, 0, stairs.0, reason: :no_stairs)
  flight = was_held(flight, :unloading, since, until)
  flight.slot =
    slot.map(((given, ready)) => Slot { time: due_out + given * 2, ready_then: due_out + ready })

  // Each minute by which unloading started after minute 3 is one minute of the delay.
  is_stairs_cleared = since < stairs.1 <= until
  is_held_when_free = since < free_at <= until
  var excused = if since <= waits[1] <= until and not is_held_when_free {
    min(until, free_at) - since
  } else if until < waits[1] or (since <= stairs.1 < until and not is_held_when_free) {
    until - max(since, if is_stairs_cleared { 3 } else { stairs.1 })
  } else {
    0
  }

  var causes = List<Cause>()
  for minute in 3..spans[1].0 {
    cause: Cause = if minute < stairs.1 and not (is_stairs_cleared and minute >= since) {
      if minute < stairs.0 + 3 { :held(:stairs, :no_stairs) } else { :overrun(:stairs) }
    } else if minute >= free_at or (is_held_when_free and minute >= since) {
      if since <= minute < until { :held(:unloading, :no_bus) } else { :late_start(:unloading) }
    } else if minute >= fueling_due {
      :overrun(:fueling)
    } else {
      excused -= 1
      if excused >= 0 { :held(:unloading, :no_bus) } else { :lost_turn(:unloading) }
    }

    causes.push(if is_the_slots(flight, due_out + minute - 3) { :slot } else { cause })
  }

  expect shares(flight) == tally(causes)
}
