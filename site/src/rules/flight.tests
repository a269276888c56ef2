import ./airline { hopper, nordlys }
import ./log { Fault }
import ./samples { Few, Step, arrived, inbound, past_hold, take_step }

test "a second tick doesn't move the first" {
  var flight = inbound()
  flight.arrive(2)
  flight.start(:stairs, 3)
  expect flight.arrive(4) fails Refusal.already_ticked
  expect flight.start(:stairs, 4) fails Refusal.already_ticked
  flight.finish(:stairs, 8)
  expect flight.finish(:stairs, 9) fails Refusal.already_ticked
  expect flight.arrival() == 2 and flight.progress(:stairs) == :done(3, 8)
  expect flight.log.overrun(:stairs) == 2
}

test "a tick that breaks a rule changes nothing" {
  var flight = arrived(0, jobs: [(:stairs, 0, 3)])
  flight.start(:unloading, 3)
  flight.hold(:fueling, :no_truck, 20, 3)
  before = copy flight
  expect flight.start(:fueling, 5) fails Fault.overlap(:unloading, :fueling)
  expect flight == before
}

test "a hold with a new estimate keeps its beginning, and ends when the job starts" {
  var flight = arrived(0)
  flight.hold(:stairs, :no_stairs, 10, 1)
  flight.hold(:stairs, :no_stairs, 15, 8)
  flight.start(:stairs, 12)
  expect flight.holds == [past_hold(:stairs, :no_stairs, 1, 12)]
}

test "a reason that was a mistake gives up its own wait, and no earlier one" {
  var flight = arrived(0)
  flight.hold(:stairs, :no_crew, 10, 1)
  flight.hold(:stairs, :breakdown, 10, 4)
  flight.correct_reason(:stairs, :no_stairs)
  flight.start(:stairs, 12)
  expect flight.holds.map(hold => (hold.reason, hold.since, hold.until))
    == [(:no_crew, 1, 4), (:no_stairs, 4, 12)]
}

test "a hold on a running job lasts until it finishes" {
  var flight = arrived(0)
  flight.start(:stairs, 0)
  flight.hold(:stairs, :breakdown, 10, 1)
  flight.start(:bags_off, 2)
  expect flight.open_hold(:stairs)?.until == 10
  flight.finish(:stairs, 7)
  expect flight.open_hold(:stairs) is none
  expect flight.hold(:stairs, :breakdown, 10, 8) fails Refusal.already_ticked
}

test "a reason that's given afterward covers just that wait, whatever holds came before or after" {
  var flight = arrived(0)
  flight.hold(:stairs, :no_crew, 2, 0)
  flight.lift_hold(:stairs, 2)
  flight.start(:stairs, 10)
  flight.hold(:stairs, :breakdown, 20, 12)
  flight.finish(:stairs, 15)
  flight.say_why(:stairs, :no_stairs, 6, [])
  expect flight.holds.map(hold => (hold.reason, hold.since, hold.until))
    == [(:no_crew, 0, 2), (:no_stairs, 6, 10), (:breakdown, 12, 15)]
}

test "a rule can change until both of its jobs have started" {
  var flight = arrived(0, jobs: [(:stairs, 0, 3), (:unloading, 3, 10), (:cleaning, 10, 22)])
  flight.change_rules(nordlys)
  flight.start(:fueling, 22)
  expect flight.change_rules(hopper) fails Refusal.rule_in_use(:cleaning, :fueling)
}

test "a slot that a new schedule has passed no longer counts" {
  flight = Flight { ..inbound(due_out: 70), slot: Slot { time: 55, ready_then: 52 } }
  expect flight.slot_time() == 70
}

test "a job's holds stay in the order that they began" (
  steps: List<Step>,
  reasons: List<(Job, Few)>,
) {
  var flight = arrived(0), now = 0
  for step in steps { take_step(edit flight, edit now, step) }
  for (job, minutes) in reasons {
    expect are_in_order(flight.holds)
    flight.say_why(job, :other, now - minutes, [])
  }

  expect are_in_order(flight.holds)
}

fn are_in_order(holds: [Hold]) -> Bool {
  Job.all.all(job => {
    times = holds.filter(hold => hold.job == job).map(hold => hold.since)
    times == times.sorted()
  })
}

test "each minute on hold keeps the reason that stood in it" (changes: List<(Few, Reason?, Few)>) {
  var flight = arrived(0), now = 0
  var standing: Reason? = none, expected = List<Reason?>()
  for (wait, reason, estimate) in changes + [(1, none, 0)] {
    for _ in 0..wait { expected.push(standing) }
    now += wait
    standing = reason
    match reason {
      some(given) => flight.hold(:stairs, given, now + estimate, now)
      none => flight.lift_hold(:stairs, now)
    }
  }

  for minute, reason in expected {
    covering = flight.holds.filter(hold => hold.since <= minute < hold.until)
    expect covering.size <= 1 and covering.first()?.reason == reason
  }
}
