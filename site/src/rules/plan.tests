import ../findings { pardons }
import ./advice { call_time, can_start, prompts, slot_advice }
import ./airline { meltemi, nordlys }
import ./aprons { Morning, Scramble, had, morning_of, stretches, two_meltemis }
import ./holdup { holdup_on_stand }
import ./jobs { needs }
import ./reports { reports_of }

test "a flight that isn't in yet is forecast to wait for the bus" {
  var morning = two_meltemis()
  expect morning.times(1, :boarding) == (22, 37) and morning.ready(1) == 40
  expect [Job.fueling, :unloading, :boarding].map(job => morning.times(2, job))
    == [(20, 30), (37, 44), (56, 71)]
  expect morning.ready(2) == 74
  expect slot_advice(morning.shift.flight(2), morning.plan().forecast(2)) == :request(75)
  expect Morning { shift: Shift { ..morning.shift, buses: 2 } }.ready(2) == 60

  morning.run_to(25)
  (flight, plan) = (morning.shift.flight(2), morning.plan())
  expect holdup_on_stand(plan.forecast(2), flight) == :unloading
  expect call_time(flight, plan.forecast(2), :unloading) == 29
  morning.run_to(80)
  expect morning.report(2) == ["No bus free 14 MT 1 had the bus."]
}

test "a slot that was entered for the forecast wait gets just the minute past it" {
  var morning = two_meltemis()
  enter_slot(edit morning.shift, 2, 75, -30)
  morning.run_to(80)
  expect morning.report(2) == ["No bus free 14 MT 1 had the bus.", "New slot 1"]
}

test "a bus that's overdue is forecast to be back, but isn't given out until it's ticked" {
  var morning = Morning { ..two_meltemis(), ends: [(1, :boarding, 41)] }
  morning.run_to(39)
  expect morning.prompted(2).is_empty() and morning.ready(2) == 76
  morning.run_to(41)
  expect morning.prompted(2) == [:unloading]
  morning.run_to(90)
  expect morning.departures() == [44, 78] and morning.report(1) == ["Boarding overran 4"]
  expect morning.report(2) == ["No bus free 18 MT 1 had the bus."]
  morning.shift.set_stock(:buses, 2, 90)
  morning.shift.remove([1])
  expect morning.report(2) == ["No bus free 18 MT 1 had the bus."]
}

test "a wait for the bus that fueling went ahead of, and outlasted, gets what it cost" {
  var morning = Morning { ..two_meltemis(), ends: [(1, :boarding, 28)] }
  morning.run_to(80)
  expect morning.times(2, :fueling) == (20, 30) and morning.times(2, :unloading) == (30, 37)
  expect morning.departures() == [31, 67]
  expect morning.report(2) == ["No bus free 5 MT 1 had the bus.", "Unloading lost its turn 2"]
}

test "a wait for the bus gets all the delay if it lasted as long as the fueling that went ahead" {
  var morning = Morning { ..two_meltemis(), ends: [(1, :boarding, 30)] }
  morning.run_to(80)
  expect morning.report(2) == ["No bus free 7 MT 1 had the bus."]
}

test "a wait for the bus behind fueling gets nothing if it began once unloading could have started" {
  var morning = Morning { ..two_meltemis(), ends: [(1, :cleaning, 25), (1, :boarding, 28)] }
  morning.run_to(80)
  expect morning.times(1, :boarding) == (25, 28) and morning.times(2, :fueling) == (20, 30)
  expect morning.report(2) == ["Unloading lost its turn 7"]
}

test "a start that's late once the bus is free is the task's own" {
  var morning = two_meltemis()
  morning.run_to(37)
  expect morning.prompted(2) == [:unloading]
  morning.shift.flight(1).start(:closing, 37)
  morning.now = 40
  morning.run_to(80)
  expect morning.departures() == [40, 77]
  expect morning.report(2) == ["No bus free 14 MT 1 had the bus.", "Unloading started late 3"]
  var times = copy morning.shift.flight(1).log.times
  times.jobs.of(:boarding) = :done(22, 35)
  morning.shift.flight(1).correct(times)
  expect morning.report(2) == ["No bus free 12 MT 1 had the bus.", "Unloading started late 5"]
}

test "the bus isn't kept for the flight that's due out first" {
  cleaned = each(22, 24)
  var morning = morning_of([(meltemi, 0, 40), (meltemi, 15, 55)])
  morning.ends = [(1, :cleaning, cleaned)]
  expect [(2, Job.unloading), (1, :boarding), (2, :boarding)].map(it => morning.times(it.0, it.1))
    == [(18, 25), (25, 40), (40, 55)]
  morning.run_to(60)
  expect morning.departures() == [43, 58]
  expect morning.report(1) == ["No bus free 3 MT 2 had the bus."]
  expect morning.report(2) == ["No bus free 3 MT 1 had the bus."]
  expect pardons(reports_of(morning.shift)[0]).count(it => it.job == :cleaning)
    == Int(cleaned == 24)
}

test "boarding can be started anyway while another flight has the bus" {
  var morning = morning_of([(meltemi, 0, 40), (meltemi, 15, 55)])
  morning.run_to(22)
  expect morning.prompted(1).is_empty()
  morning.shift.flight(1).start(:boarding, 22)
  expect morning.ready(1) == 40 and morning.ready(2) == 55
}

test "after a start anyway, nothing is given out until fewer are in use than there are" {
  var morning = morning_of([(meltemi, 0, 40), (meltemi, 15, 55), (meltemi, 20, 60)], stairs: 3)
  morning.run_to(22)
  morning.shift.flight(1).start(:boarding, 22)
  morning.run_to(25)
  expect morning.prompted(3).is_empty() and morning.times(3, :unloading) == (52, 59)
}

test "the flight that's due out first gets the bus, whatever its slot" {
  var morning = morning_of([(meltemi, 0, 45), (meltemi, 0, 40)])
  morning.run_to(3)
  expect morning.prompted(1).is_empty() and morning.prompted(2) == [:unloading]
  expect morning.ready(2) == 40 and morning.ready(1) == 55
  var slotted = copy morning
  slotted.shift.flight(2).slot = Slot { time: 120, ready_then: 40 }
  expect slotted.prompted(2) == [:unloading]
  morning.run_to(60)
  expect morning.report(1) == ["No bus free 10 MT 2 had the bus."]
}

test "the flight that's served first goes before the one that's due out first" {
  var morning = morning_of([(meltemi, 0, 45), (meltemi, 0, 40)])
  morning.shift.set_served_first(1, true)
  morning.run_to(3)
  expect morning.prompted(1) == [:unloading] and morning.prompted(2).is_empty()
  expect morning.ready(1) == 40 and morning.ready(2) == 55
  morning.run_to(60)
  expect morning.report(2) == ["No bus free 15 MT 1 had the bus."]
}

test "“Serve first” takes nothing from a flight that has it, and keeps nothing idle" {
  var morning = morning_of([(meltemi, 0, 40), (meltemi, 15, 55)])
  morning.shift.set_served_first(1, true)
  for now in [-30, 22] {
    morning.run_to(now)
    expect morning.times(2, :unloading) == (18, 25) and morning.times(1, :boarding) == (25, 40)
  }
}

test "“Serve first” moves, and is only taken off the flight that has it" {
  var shift = two_meltemis().shift
  shift.set_served_first(1, true)
  shift.set_served_first(2, true)
  shift.set_served_first(1, false)
  expect shift.served_first == 2
  shift.set_served_first(2, false)
  expect shift.served_first is none
}

test "of two flights that are due out together, the first on the board gets the bus" {
  var morning = morning_of([(meltemi, 0, 40), (meltemi, -5, 40)])
  morning.shift.flight(2).expected_in = 0
  morning.run_to(3)
  expect morning.prompted(1).is_empty() and morning.prompted(2) == [:unloading]
}

test "the stairs aren't kept for an aircraft that isn't in" {
  var morning = morning_of([(meltemi, 0, 40), (meltemi, 5, 45)], stairs: 1)
  morning.now = 5
  morning.shift.flight(2).arrive(5)
  expect morning.prompted(2) == [:stairs, :bags_off]
  expect morning.ready(2) == 45 and morning.ready(1) == 85
  morning.shift.flight(1).expected_in = 6
  morning.run_to(90)
  expect morning.departures() == [85, 45]
  expect morning.report(1) == ["Late arrival 6", "No stairs free 39 MT 2 had the stairs."]
}

test "the bus isn't kept for a task that's on hold, and the hold keeps its minutes" {
  var morning = two_meltemis()
  morning.run_to(15)
  morning.shift.flight(1).hold(:boarding, :passengers, 32, 15)
  expect [(2, Job.unloading), (1, :boarding), (2, :boarding)].map(it => morning.times(it.0, it.1))
    == [(23, 30), (32, 47), (47, 62)]
  morning.run_to(70)
  expect morning.departures() == [50, 65]
  expect morning.report(1) == ["Missing passengers 10"]
  expect morning.report(2) == ["No bus free 5 MT 1 had the bus."]
}

test "the bus's queue has each flight's turns in order, and not those that have begun" {
  var morning = two_meltemis()
  expect morning.plan().queue(:buses).map(loan => (loan.id, loan.job, loan.from))
    == [(1, :unloading, 3), (1, :boarding, 22), (2, :unloading, 37), (2, :boarding, 56)]
  morning.run_to(25)
  expect morning.plan().queue(:buses).map(loan => loan.from) == [37, 56]
  expect morning.plan().holders(:buses).map(loan => (loan.id, loan.until)) == [(1, 37)]
  expect morning.plan().holders(:stairs).map(loan => (loan.id, loan.until)) == [(1, 40), (2, 74)]
}

// Whom a job waits behind, until when, its own start, and whether the wait has begun.
fn Morning.wait(self, id: Int, job: Job) -> (Int, Minute, Minute, Bool)? {
  wait = try @plan().wait(@shift.flight(id), job)
  (wait.behind.id, wait.behind.until, wait.start, wait.has_begun)
}

test "a wait is known ahead, and lasts until the bus is ticked free" {
  var morning = Morning { ..two_meltemis(), ends: [(1, :boarding, 41)] }
  expect morning.wait(2, :unloading) == (1, 37, 37, false)
  expect morning.wait(2, :stairs) is none and morning.wait(2, :boarding) is none
  morning.run_to(25)
  expect morning.wait(2, :unloading) == (1, 37, 37, true)
  morning.run_to(39)
  expect morning.wait(2, :unloading) == (1, 39, 39, true)
  morning.run_to(41)
  expect morning.wait(2, :unloading) is none
}

test "a job has a wait while the bus is out, though the fueling that went ahead will outlast it" {
  var morning = morning_of([(meltemi, 0, 40), (nordlys, 31, 90)])
  morning.run_to(34)
  expect morning.wait(2, :unloading) == (1, 37, 41, true)
  morning.run_to(37)
  expect morning.wait(2, :unloading) is none
}

test "boarding has no wait while the bus is out if it's still fueling's turn" {
  var morning = morning_of([(nordlys, 0, 50), (meltemi, 15, 60)])
  morning.run_to(20)
  expect morning.shift.free(:buses) == 0 and morning.wait(1, :boarding) is none
}

test "a job that's third in line waits behind the first, and starts after the second" {
  var morning = morning_of([(meltemi, 0, 40), (meltemi, 0, 41), (meltemi, 0, 42)], stairs: 3)
  morning.run_to(3)
  expect [1, 2, 3].map(id => morning.wait(id, :unloading))
    == [none, some((1, 10, 10, true)), some((1, 10, 17, true))]
}

test "a job that's only kept from being prompted by its equipment always has a wait to show" (
  scramble: Scramble,
) {
  morning = scramble.morning()
  (plan, now) = (morning.plan(), morning.now)
  for flight in morning.shift.flights {
    for job in [Job.stairs, :unloading, :boarding] {
      wait = plan.wait(flight, job)
      if morning.prompted(flight.id).has(job) {
        expect wait is none
      } else if can_start(flight, job, now) and flight.open_hold(job) is none {
        forecast = plan.forecast(flight.id)
        is_behind_first = Job.all.any(
          other => flight.rules().forbids(job, other)
            and flight.progress(other) is :waiting
            and Int(other) < Int(job)
            and forecast.spans.of(other).start < forecast.spans.of(job).start
        )
        expect is_behind_first or wait?.has_begun == true
      }
    }
  }
}

// Whether a flight's forecast has it with some equipment in a minute from now on.
fn will_have(forecast: Forecast, equipment: Equipment, minute: Minute, before: Minute) -> Bool {
  stretches(equipment).any(((first, last)) => {
    forecast.spans.of(first).start < before and minute < forecast.spans.of(last).end
  })
}

// Whether a job that hasn't started by `minute` has nothing else to wait for. It waits its turn
// behind an incompatible job that's higher on the checklist, and for one that's under way.
fn could_start(flight: Flight, forecast: Forecast, job: Job, minute: Minute) -> Bool {
  forecast.arrival <= minute
    and (flight.open_hold(job)?.until else minute) <= minute
    and Job.all.all(other => {
      span = forecast.spans.of(other)
      is_first = Int(other) < Int(job) or span.start <= minute
      span.end <= minute
        or not (needs(job, other) or (flight.rules().forbids(job, other) and is_first))
    })
}

test "no forecast gives out what isn't there, leaves it idle, or serves a flight out of its turn" (
  scramble: Scramble,
) {
  morning = scramble.morning()
  (shift, plan, now) = (morning.shift, morning.plan(), morning.now)
  last = shift.flights.map(flight => plan.forecast(flight.id).ready).max() else now
  for equipment in Equipment.all {
    for minute in now..last {
      out = shift.flights.count(
        it => will_have(plan.forecast(it.id), equipment, minute, minute + 1)
      )
      var served = List<Int>(), left_waiting = List<Int>()
      for at, flight in shift.flights {
        forecast = plan.forecast(flight.id)
        for (job, _) in stretches(equipment) {
          start = forecast.spans.of(job).start
          if flight.progress(job) is not :waiting or start < minute { continue }
          if start == minute {
            served.push(at)
          } else if could_start(flight, forecast, job, minute) {
            left_waiting.push(at)
          }
        }
      }

      expect served.is_empty() or out <= shift.stock().of(equipment)
      expect left_waiting.is_empty() or out >= shift.stock().of(equipment)
      expect minute == now
        or served.all(at => left_waiting.all(other => comes_first(shift, at, other)))
    }
  }
}

fn comes_first(shift: Shift, at: Int, other: Int) -> Bool {
  (mine, theirs) = (shift.flights[at], shift.flights[other])
  if shift.served_first == mine.id or shift.served_first == theirs.id {
    return shift.served_first == mine.id
  }

  mine.due_out < theirs.due_out or (mine.due_out == theirs.due_out and at < other)
}

test "prompts give out just what's ticked free, to the first of those that could start" (
  scramble: Scramble,
) {
  morning = scramble.morning()
  (shift, plan, now) = (morning.shift, morning.plan(), morning.now)
  for equipment in Equipment.all {
    free = max(0, shift.stock().of(equipment) - shift.flights.count(it => had(it, equipment, now)))
    var served = List<Int>(), left_waiting = List<Int>()
    for at, flight in shift.flights {
      for (job, _) in stretches(equipment) {
        is_ready = can_start(flight, job, now) and flight.open_hold(job) is none
        if morning.prompted(flight.id).has(job) {
          served.push(at)
        } else if is_ready and could_start(flight, plan.forecast(flight.id), job, now) {
          left_waiting.push(at)
        }
      }
    }

    expect served.size == free or (served.size < free and left_waiting.is_empty())
    expect served.all(at => left_waiting.all(other => comes_first(shift, at, other)))
  }
}

test "if the flights' own forecasts fit the stock, the plan is just those" (scramble: Scramble) {
  var morning = scramble.morning()
  now = morning.now
  alone = morning.shift.flights.map(flight => Forecast(flight, now))
  last = alone.map(forecast => forecast.ready).max() else now
  for equipment in Equipment.all {
    var most = morning.shift.flights.count(it => had(it, equipment, now))
    for minute in now..last {
      most = max(most, alone.count(it => will_have(it, equipment, minute, minute + 1)))
    }

    morning.shift.set_stock(equipment, max(1, most), now)
  }

  plan = morning.plan()
  for at, flight in morning.shift.flights {
    expect Forecast { ..plan.forecast(flight.id), is_served: true } == alone[at]
  }
}
