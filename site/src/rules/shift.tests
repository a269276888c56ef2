import ./plan { Plan }
import ./samples { arrived }

fn shift_of(arrivals: [Minute]) -> Shift {
  var shift = Shift {}
  for due_in in arrivals {
    number = "MT {shift.next_id}"
    shift.add(
      Schedule { number, destination: "Athens", due_in, due_out: due_in + 45, expected_in: due_in },
      meltemi,
    )
  }

  shift
}

fn Shift.put_stairs_on(edit self, id: Int, now: Minute) {
  @flight(id).arrive(now)
  @flight(id).start(:stairs, now)
  @flight(id).finish(:stairs, now + 3)
}

test "flights are listed by when they're due in" {
  var shift = shift_of([30, 10, 20])
  expect shift.flights.map(flight => flight.id) == [2, 3, 1]
  shift.reschedule(1, Schedule {
    number: "MT 9",
    destination: "Rome",
    due_in: 5,
    due_out: 50,
    expected_in: 5,
  })

  expect shift.flights.map(flight => flight.number) == ["MT 9", "MT 2", "MT 3"]
  expect shift.flight(4) fails NoSuchFlight {}
}

test "relaxed rules reach the airline's flights that haven't arrived, and no others" {
  var shift = shift_of([0, 10, 20])
  shift.flight(2).arrive(10)
  relaxed = Rules { ..meltemi, apart: [] }
  shift.change_rules(1, meltemi, relaxed)
  expect shift.flights.map(flight => flight.rules() == relaxed) == [true, false, true]
  expect shift.airlines == [relaxed, nordlys, hopper]

  shift.change_rules(1, relaxed, Rules { ..meltemi, airline: "Zephyr" })
  expect shift.airlines.size == 4 and shift.flight(3).rules() == relaxed
}

test "a change on an earlier flight passes on just what was changed" {
  var shift = shift_of([0, 10]), newer = meltemi, typed = meltemi
  shift.flight(1).arrive(0)
  newer.set_forbidden(:fueling, :cleaning, true)
  newer.set_forbidden(:fueling, :unloading, false)
  newer.minutes.of(:cleaning) = 20
  newer.notice.of(:cleaning) = 21
  shift.change_rules(2, meltemi, newer)
  typed.set_forbidden(:bags_on, :boarding, true)
  typed.set_forbidden(:fueling, :boarding, false)
  typed.minutes.of(:fueling) = 22
  typed.notice.of(:fueling) = 23
  shift.change_rules(1, meltemi, typed)

  // Of the later flight's changes, the first one got only the new rule about overlap.
  expect shift.flight(1).rules() == Rules {
    ..typed,
    apart: [(:fueling, :unloading), (:fueling, :cleaning), (:bags_on, :boarding)],
  }

  for rules in [shift.flight(2).rules(), shift.airlines[0]] {
    expect rules.apart == [(:fueling, :cleaning), (:bags_on, :boarding)]
    expect [Job.cleaning, :fueling].map(job => (rules.minutes.of(job), rules.notice.of(job)))
      == [(20, 21), (22, 23)]
  }
}

test "a flight that one new rule is too late for still gets another, even if it's the one edited" {
  var shift = shift_of([0, 0, 0]), typed = meltemi
  shift.flight(3).change_rules(hopper)
  for id in 1..=3 { shift.put_stairs_on(id, 0) }
  shift.flight(1).start(:bags_off, 1)
  typed.set_forbidden(:bags_off, :stairs, true)
  typed.set_forbidden(:bags_on, :boarding, true)
  shift.change_rules(each(1, 2), meltemi, typed)

  expect shift.flights.map(flight => flight.rules().apart)
    == [meltemi.apart + [(:bags_on, :boarding)], typed.apart, hopper.apart]
  expect shift.too_late_for("Meltemi Air", :bags_off, :stairs) == ["MT 1"]
  expect shift.too_late_for("Meltemi Air", :bags_on, :boarding).is_empty()
}

test "a flight that has left keeps its rules, and isn't named" {
  var shift = Shift { flights: [arrived(0, jobs: Job.all.map(job => (job, 5, 5)))], next_id: 2 }
  shift.flight(1).depart(40)
  id = shift.add(
    Schedule { number: "MT 2", destination: "", due_in: 50, due_out: 90, expected_in: 50 },
    meltemi,
  )
  shift.change_rules(id, meltemi, Rules { ..meltemi, apart: nordlys.apart })
  expect shift.flight(1).rules() == meltemi
  expect shift.too_late_for("Meltemi Air", :fueling, :cleaning).is_empty()
}

// Whom a flight's job would wait behind, and until when.
fn Shift.behind(self, id: Int, job: Job, now: Minute) -> (Text, Minute)? {
  loan = (try Plan(self, now).wait(@flight(id), job)).behind
  (loan.number, loan.until)
}

test "stairs are short when every set is out, until enough have come back" {
  var shift = Shift { ..shift_of([0, 1, 2]), buses: 3 }
  shift.put_stairs_on(1, 0)
  shift.flight(3).arrive(2)
  expect shift.free(:stairs) == 1 and shift.behind(3, :stairs, 3) is none
  shift.flight(1).hold(:boarding, :passengers, 40, 3)
  shift.put_stairs_on(2, 1)
  expect shift.behind(3, :stairs, 4) == ("MT 2", 41)
  shift.stairs = 1
  expect shift.free(:stairs) == 0 and shift.behind(3, :stairs, 4) == ("MT 1", 58)
}

test "the buses are out only while passengers are on the move" {
  var shift = shift_of([0, 0])
  for id in [1, 2] { shift.put_stairs_on(id, 0) }
  expect shift.free(:buses) == 1
  shift.flight(1).start(:unloading, 3)
  expect shift.behind(2, :unloading, 4) == ("MT 1", 10) and shift.behind(2, :cleaning, 4) is none
  shift.flight(1).finish(:unloading, 9)
  expect shift.free(:buses) == 1 and shift.behind(2, :unloading, 9) is none
}
