import ./airline { hopper, meltemi, nordlys }
import ./samples { Few, Midway, Step, arrived, inbound, rules_from, take_step }

fn said(flight: Flight, now: Minute) -> List<Text> {
  prompts(flight, Forecast(flight, now)).map(prompt => "{prompt.move.name} {prompt.job.name}")
}

test "crews are called ahead by the airline's notice, once" {
  var flight = inbound()
  expect said(flight, -11).is_empty()
  expect said(flight, -10) == ["call stairs", "call bags_off"]
  flight.call_crew(:stairs)
  expect said(flight, -5) == ["call unloading", "call bags_off"]
}

test "fueling isn't prompted on arrival, when it would keep the passengers on board" {
  flight = arrived(0)
  expect can_start(flight, :fueling, 0)
  expect said(flight, 0) == ["start stairs", "start bags_off", "call unloading"]
}

test "of two incompatible jobs that are both ready, one is prompted" {
  unloaded = [(Job.stairs, 0, 3), (:unloading, 3, 10), (:bags_off, 0, 10), (:bags_on, 10, 10)]
  expect said(arrived(0, jobs: unloaded), 10) == ["start cleaning", "start fueling"]
  var strict = arrived(0, jobs: unloaded, rules: nordlys)
  expect said(strict, 10) == ["start cleaning"]
  strict.hold(:cleaning, :no_crew, 25, 10)
  expect said(strict, 10) == ["start fueling"]
}

test "the crew of a job that's on hold is still called in time" {
  var flight = arrived(0)
  flight.hold(:bags_off, :breakdown, 15, 0)
  expect not said(flight, 4).has("call bags_off") and said(flight, 5).has("call bags_off")
}

test "an arrival, a lapsed hold and a lost slot are all things to do" {
  var flight = inbound()
  flight.called = Job.all
  flight.hold(:stairs, :no_stairs, 5, -10)
  expect [-1, 0, 5, 11].map(now => count_to_do(flight, Forecast(flight, now))) == [0, 1, 2, 3]
}

test "a later slot is asked for once the old one can't be made" {
  for (late, advice) in [
    (0, SlotAdvice.keep(10)), (10, :keep(0)), (11, :request(55)), (15, :request(55)),
    (16, :request(60)),
  ] {
    flight = arrived(late)
    expect slot_advice(flight, Forecast(flight, late)) == advice
  }

  var flight = arrived(16)
  take_slot(edit flight, 65, Forecast(flight, 16))
  expect slot_advice(flight, Forecast(flight, 16)) == :keep(19)
  expect Forecast(flight, 16).departure == 65
}

test "an aircraft is sent off once it's closed up, and not before its slot" {
  var flight = arrived(0, jobs: Job.all.map(job => (job, 35, 35)))
  expect [39, 40].map(now => is_due_out(flight, now)) == [false, true]
  take_slot(edit flight, 60, Forecast(flight, 35))
  expect [59, 60].map(now => is_due_out(flight, now)) == [false, true]
  expect not is_due_out(arrived(0), 60)
}

test "can_start agrees with the log" (
  lengths: [Few; 8],
  apart: List<(Job, Job)>,
  steps: List<Step>,
) {
  var flight = arrived(0, rules: rules_from(lengths, apart)), now = 0
  for step in steps {
    take_step(edit flight, edit now, step)
    for job in Job.all {
      var tried = copy flight
      take_step(edit tried, edit now, :start(job))
      expect can_start(flight, job, now) == (tried != flight)
    }
  }
}

test "from any state, following the prompts closes the aircraft up by its forecast" (
  lengths: [Few; 8],
  apart: List<(Job, Job)>,
  steps: List<Step>,
) {
  var flight = arrived(0, rules: rules_from(lengths, apart)), now = 0
  for step in steps { take_step(edit flight, edit now, step) }
  is_held = flight.holds.any(hold => hold.until > now and flight.progress(hold.job) is :waiting)
  gain = minutes_gained_by_prompts(flight, now)
  expect if is_held { gain >= 0 } else { gain == 0 }
}

test "by the three airlines' rules it's on the minute, even if jobs go ahead of those that are held" (
  lengths: [Few; 8],
  apart: List<(Job, Job)>,
  midway: Midway,
) {
  for rules in [meltemi, nordlys, hopper] {
    expect minutes_gained_by_prompts(midway.flight(rules), midway.now()) == 0
  }

  expect minutes_gained_by_prompts(midway.flight(rules_from(lengths, apart)), midway.now()) >= 0
}

test "with custom rules, a quicker order can open up while a hold lasts" {
  apart: List<(Job, Job)> = [(:fueling, :stairs), (:bags_off, :cleaning), (:bags_off, :fueling)]
  var flight = arrived(0, rules: rules_from([2, 2, 0, 2, 4, 0, 0, 0], apart))
  flight.hold(:bags_off, :no_crew, 6, 0)

  // Fueling from minute 4, unlike from minute 3, leaves room for cleaning before the bags.
  expect minutes_gained_by_prompts(flight, 0) == 1
}

// How much sooner than forecast the aircraft is closed up, if every prompt is followed.
fn minutes_gained_by_prompts(take flight: Flight, now: Minute) -> Int {
  first = Forecast(flight, now)
  var latest = copy first
  for minute in now..=first.ready {
    for job in Job.all {
      if flight.progress(job) is :running(_) and latest.spans.of(job).end == minute {
        flight.finish(job, minute)
      }

      if flight.open_hold(job) is some(hold) and hold.until <= minute {
        flight.lift_hold(job, minute)
      }
    }

    latest = Forecast(flight, minute)
    for prompt in prompts(flight, latest) {
      if prompt.move == :start { flight.start(prompt.job, minute) }
    }
  }

  closed = flight.progress(:closing).end() else panic("it wasn't closed up by its forecast")
  first.spans.of(:closing).end - closed
}
