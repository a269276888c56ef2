// How a delay is divided when a job went ahead of another.
import ./airline { Rules, hopper, meltemi, nordlys }
import ./harmless { is_let_off }
import ./jobs { Job, needs }
import ./ledger { Cause }
import ./samples {
  Few, bags_first, blame_of, departed, order_from, order_with, planned_order, play_out, rules_from,
  shares, was_held,
}
import ./standard_turn { standard_turn }

test "a job that loses its turn is charged for the change of order, and not the one that went first" {
  spans = [(0, 3), (3, 10), (0, 12), (10, 22), (41, 51), (12, 27), (24, 41), (51, 54)]
  expect shares(departed(0, spans, 54)) == [(:lost_turn(:fueling), 12), (:overrun(:boarding), 2)]
  expect shares(departed(0, spans, 54, due_out: 45))
    == [(:lost_turn(:fueling), 7), (:overrun(:boarding), 2)]
  expect shares(was_held(departed(0, spans, 54), :fueling, 10, 30))
    == [(:held(:fueling, :listed(:no_bus)), 12), (:overrun(:boarding), 2)]
}

test "late stairs are charged before the fueling that went ahead of unloading" {
  spans = [(10, 13), (14, 21), (0, 12), (21, 33), (0, 14), (12, 27), (33, 48), (48, 51)]
  flight = departed(0, spans, 51)
  expect shares(flight) == [(:late_start(:stairs), 10), (:overrun(:fueling), 1)]
  expect shares(was_held(flight, :stairs, 0, 10, reason: :no_stairs))
    == [(:held(:stairs, :listed(:no_stairs)), 10), (:overrun(:fueling), 1)]
}

test "slow bags are charged when boarding goes ahead of loading them" {
  spans = [(0, 3), (3, 10), (0, 16), (10, 22), (10, 20), (37, 52), (22, 37), (52, 55)]
  expect shares(departed(0, spans, 55, rules: bags_first, due_out: 45))
    == [(:overrun(:bags_off), 4), (:lost_turn(:bags_on), 6)]
}

// By Nordlys's rules, unloading, cleaning, fueling and boarding go one by one, and it's out at 50.
test "a change of order that costs nothing doesn't take the blame for what came before it" {
  spans = [(0, 3), (3, 16), (0, 14), (26, 34), (16, 26), (14, 30), (34, 52), (52, 55)]
  expect shares(departed(0, spans, 55, rules: nordlys, due_out: 50)) == [(:overrun(:unloading), 5)]

  late = [(5, 8), (8, 16), (5, 19), (26, 34), (16, 26), (19, 35), (34, 52), (52, 55)]
  expect shares(departed(5, late, 55, rules: nordlys, due_out: 50)) == [(:late_arrival, 5)]
}

test "boarding ahead of fueling costs nothing where the two go one by one anyway" {
  late = [(10, 13), (13, 21), (10, 24), (21, 29), (47, 57), (24, 40), (29, 47), (57, 60)]
  expect shares(departed(10, late, 60, rules: nordlys, due_out: 50)) == [(:late_arrival, 10)]

  slow = [(0, 3), (3, 11), (0, 14), (11, 27), (45, 55), (14, 30), (27, 45), (55, 58)]
  flight = departed(0, slow, 58, rules: nordlys, due_out: 50)
  expect shares(flight) == [(:overrun(:cleaning), 8)]
  expect shares(was_held(flight, :fueling, 20, 30, reason: :no_truck)) == [(:overrun(:cleaning), 8)]
}

test "time that's won by going ahead with no hold comes off a late start before it" {
  spans = [(20, 23), (24, 32), (0, 14), (32, 40), (10, 24), (14, 30), (40, 58), (58, 61)]
  expect shares(departed(0, spans, 61, rules: nordlys, due_out: 50))
    == [(:late_start(:stairs), 10), (:overrun(:fueling), 1)]
}

test "a job that both overtook and was overtaken is charged no more than it waited" {
  apart: List<(Job, Job)> = [
    (:fueling, :stairs), (:bags_off, :cleaning), (:unloading, :fueling), (:cleaning, :fueling),
  ]
  spans = [(0, 0), (0, 0), (3, 4), (2, 3), (2, 2), (5, 5), (3, 3), (5, 5)]
  flight = departed(0, spans, 5, rules: rules_from([0; 8], apart), due_out: 1)
  blamed = shares(was_held(flight, :cleaning, 1, 2))
  expect blamed.filter(share => share.0.job() == :cleaning)
    == [(:lost_turn(:cleaning), 1), (:held(:cleaning, :listed(:no_bus)), 1)]
}

test "a job that needs no other is charged no more for its lost turn than it waited" {
  apart: List<(Job, Job)> = [(:bags_off, :fueling), (:bags_off, :stairs)]
  spans = [(22, 25), (25, 32), (10, 22), (32, 44), (0, 10), (22, 37), (44, 59), (59, 62)]
  expect shares(departed(0, spans, 62, rules: Rules { ..meltemi, apart }))
    == [(:lost_turn(:bags_off), 10), (:lost_turn(:stairs), 12)]
}

test "in any order, a late arrival is inherited, and a change of order gets just what it added" (
  planned: [Few; 8],
  apart: List<(Job, Job)>,
  choices: [Few; 8],
  saved: [Few?; 8],
  arrival: Few,
  allowed: Few,
) {
  for rules in [meltemi, nordlys, hopper, rules_from(planned, apart)] {
    lengths = Job.all.map(job => max(1, rules.minutes.of(job) - (saved[Int(job)] else 0)))
    spans = play_out(rules, arrival, order_from(choices), [0; 8], lengths)
    (left, due_out) = (spans[7].1, standard_turn(rules).ready + allowed - 10)
    quicker = min(left, play_out(rules, arrival, planned_order(rules), [0; 8], lengths)[7].1)

    blamed = blame_of(departed(arrival, spans, left, rules: rules, due_out: due_out))
    tight = max(0, quicker - arrival - due_out)
    expect (blamed.get(:tight_schedule) else 0) == tight
    expect (blamed.get(:late_arrival) else 0) == max(0, quicker - due_out) - tight
    expect lost_turns(blamed) == max(0, left - max(quicker, due_out))
  }
}

fn lost_turns(blamed: Map<Cause, Int>) -> Int {
  Job.all.sum(job => blamed.get(:lost_turn(job)) else 0)
}

test "one change of order gets no more than it cost, with an overrun or without it" (
  planned: [Few; 8],
  apart: List<(Job, Job)>,
  choices: [Few; 8],
  slow: Job,
  extra: Few,
) {
  for rules in [meltemi, nordlys, hopper, rules_from(planned, apart)] {
    (order, plan) = (order_from(choices), standard_turn(rules).spans)
    due_out = plan.of(:closing).end
    var lengths = Job.all.map(job => Int(rules.minutes.of(job)))
    cost_without = play_out(rules, 0, order, [0; 8], lengths)[7].1 - due_out
    lengths[Int(slow)] += extra
    spans = play_out(rules, 0, order, [0; 8], lengths)
    cost_with = spans[7].1 - play_out(rules, 0, planned_order(rules), [0; 8], lengths)[7].1

    // With two changes of order, each is measured as if it were the only one.
    swaps = Job.all.sum(
      job => Job.all.count(
        ahead => rules.links(job, ahead)
          and plan.of(job).start < plan.of(ahead).start
          and spans[Int(ahead)].0 < spans[Int(job)].0
      )
    )
    if swaps > 1 { continue }
    blamed = blame_of(departed(0, spans, spans[7].1, rules: rules, due_out: due_out))
    expect lost_turns(blamed) <= max(0, max(cost_with, cost_without))
  }
}

test "what an overtaken job needs costs what it would in turn, less any time that was won" (
  waits: [Few; 8],
  extras: [Few; 8],
) {
  for (rules, overtaken, ahead) in [
    (meltemi, Job.unloading, Job.fueling),
    (hopper, Job.unloading, Job.fueling),
    (nordlys, Job.unloading, Job.fueling),
    (nordlys, Job.cleaning, Job.fueling),
    (bags_first, Job.bags_on, Job.boarding),
  ] {
    standard = standard_turn(rules)
    (in_turn, order) = (planned_order(rules), order_with(rules, ahead, overtaken))

    // The needed jobs slip, the one that goes ahead starts when it likes, and then it overruns.
    var late = [0; 8], lengths = Job.all.map(job => Int(rules.minutes.of(job)))
    for at, job in Job.all {
      if needs(overtaken, job) {
        late[at] = waits[at]
        lengths[at] += extras[at]
      }
    }

    late[Int(ahead)] = waits[Int(ahead)]
    lengths[Int(ahead)] += extras[Int(ahead)]
    spans = play_out(rules, 0, order, late, lengths)
    flight = departed(0, spans, spans[7].1, rules: rules, due_out: standard.ready)

    // They're measured without that overrun, and without any of theirs that changed nothing.
    for at, job in Job.all {
      if job == ahead or is_let_off(flight, job) { lengths[at] = rules.minutes.of(job) }
    }

    as_it_went = play_out(rules, 0, order, late, lengths)[7].1
    late[Int(ahead)] = 0
    if_in_turn = play_out(rules, 0, in_turn, late, lengths)[7].1
    needed =
      shares(flight).filter(((cause, _)) => cause.job() is some(job) and needs(overtaken, job))
    expect needed.sum(share => share.1) == max(0, min(if_in_turn, as_it_went) - standard.ready)
  }
}
