// Flights for the tests of the rules. Each is due in at minute 0.
import ./advice { take_slot }
import ./airline { Rules, meltemi, nordlys }
import ./flight { Flight, Hold, Reason, Slot }
import ./forecast { Forecast }
import ./jobs { Job, needs }
import ./ledger { Cause }
import ./log { Log, Minute, Span, Times }
import ./reports { Report }
import ./shift { Shift }
import ./standard_turn { standard_turn }

// A start and an end for stairs, unloading, bags off, cleaning, fueling, bags on, boarding and
// closing up.
pub type Spans = [(Minute, Minute); 8]

// By Meltemi's rules a turn takes 40 minutes.
pub const by_the_book: Spans = [
  (0, 3), (3, 10), (0, 12), (10, 22), (10, 20), (12, 27), (22, 37), (37, 40),
]

pub fn by_the_book_from(arrival: Minute) -> Spans {
  var spans = by_the_book
  for edit span in spans { span = (span.0 + arrival, span.1 + arrival) }
  spans
}

// Boarding goes ahead of fueling, which costs 10 minutes.
pub const boarded_first: Spans = [
  (0, 3), (3, 10), (0, 12), (10, 22), (37, 47), (12, 27), (22, 37), (47, 50),
]

// An airline that also wants the bags on before it boards, which takes 45 minutes.
pub const bags_first = Rules { ..meltemi, apart: meltemi.apart + [(:bags_on, :boarding)] }

pub fn inbound(rules: Rules = meltemi, due_out: Minute = 40) -> Flight {
  Flight {
    id: 1,
    number: "MT 1",
    destination: "Athens",
    due_in: 0,
    due_out,
    expected_in: 0,
    log: Log.blank(rules),
  }
}

// A flight that has arrived, and has the start and end of some jobs logged.
pub fn arrived(
  arrival: Minute,
  jobs: [(Job, Minute, Minute)] = [],
  rules: Rules = meltemi,
  due_out: Minute = 40,
) -> Flight {
  var flight = inbound(rules: rules, due_out: due_out), times = Times { arrival }
  for (job, start, end) in jobs { times.jobs.of(job) = :done(start, end) }
  flight.correct(times)
  flight
}

pub type Few = Int where 0 <= it <= 15

// What a coordinator might do next, sensible or not.
pub type Step =
  | wait(Few)
  | start(Job)
  | finish(Job)
  | hold(Job, Reason, Few)
  | lift(Job)
  | call(Job)
  | drop_fueling
  | restore_fueling

// Any set of rules at all.
pub fn rules_from(lengths: [Few; 8], apart: List<(Job, Job)>) -> Rules {
  var rules = Rules { ..meltemi, apart }
  for at, job in Job.all { rules.minutes.of(job) = lengths[at] + 1 }
  rules
}

// Tries each step, as a coordinator would, and goes on if it's turned down.
pub fn take_step(edit flight: Flight, edit now: Minute, step: Step) {
  match step {
    :wait(minutes) => now += minutes
    :start(job) => flight.start(job, now) catch _ {}
    :finish(job) => flight.finish(job, now) catch _ {}
    :hold(job, reason, minutes) => flight.hold(job, reason, now + minutes, now) catch _ {}
    :lift(job) => flight.lift_hold(job, now)
    :call(job) => flight.call_crew(job)
    :drop_fueling => flight.drop_fueling(now) catch _ {}
    :restore_fueling => flight.restore_fueling() catch _ {}
  }
}

// A turn that has gone by the book for some minutes, when some of the jobs still to start are held.
pub data Midway { minutes: Few, holds: [(Few, Few)?; 8] }

pub fn Midway.now(self) -> Minute { @minutes * @minutes / 8 }

pub fn Midway.flight(self, rules: Rules) -> Flight {
  (plan, now) = (standard_turn(rules).spans, @now())
  var flight = arrived(0, rules: rules), times = Times { arrival: 0 }
  for job in Job.all {
    Span { start, end } = plan.of(job)
    if start < now {
      times.jobs.of(job) = if end <= now { :done(start, end) } else { :running(start) }
    } else if @holds[Int(job)] is some((minutes, more)) {
      flight.hold(job, :no_crew, now + minutes + more, now)
    }
  }

  flight.correct(times)
  flight
}

pub fn departed(
  arrival: Minute,
  spans: Spans,
  departure: Minute,
  rules: Rules = meltemi,
  due_out: Minute = 40,
) -> Flight {
  jobs = Job.all.map(job => (job, spans[Int(job)].0, spans[Int(job)].1))
  var flight = arrived(arrival, jobs: jobs, rules: rules, due_out: due_out)
  flight.depart(departure)
  flight
}

pub fn times_of(flight: Flight, job: Job) -> (Minute, Minute) {
  :done(start, end) = flight.progress(job) else panic("it has left")
  (start, end)
}

pub fn past_hold(job: Job, reason: Reason, since: Minute, until: Minute) -> Hold {
  Hold { job, reason, since, until, is_open: false }
}

pub fn was_held(
  take flight: Flight,
  job: Job,
  since: Minute,
  until: Minute,
  reason: Reason = :no_bus,
) -> Flight {
  flight.holds.push(past_hold(job, reason, since, until))
  flight
}

// The report of a flight that had the apron to itself.
pub fn report_of(flight: Flight) -> Report { Report.of(Shift {}, flight) else panic("it has left") }

pub fn blame_of(flight: Flight) -> Map<Cause, Int> { report_of(flight).shares }

// Each cause of a flight's delay with its minutes, in order.
pub fn shares(flight: Flight) -> List<(Cause, Int)> {
  blame_of(flight).map((cause, minutes) => (cause, minutes))
}

// A Nordlys flight that comes in 10 minutes late, with the 50 minutes that its turn takes. The
// spans and the holds count from its arrival.
pub fn ten_late(
  spans: Spans,
  holds: [(Job, Reason, Minute, Minute)],
  rules: Rules = nordlys,
) -> List<(Cause, Int)> {
  due_out = standard_turn(rules).ready - 10
  var flight = Flight {
    ..departed(0, spans, spans[7].1, rules: rules, due_out: due_out),
    due_in: -10,
  }

  for (job, reason, since, until) in holds {
    flight.holds.push(past_hold(job, reason, since, until))
  }

  shares(flight)
}

// A flight that has left, with just the ticks that it had at `now`.
pub fn as_it_was(take flight: Flight, now: Minute) -> Flight {
  var times = Times {}
  if flight.arrival() is some(arrival) and arrival <= now { times.arrival = arrival }
  if flight.departure() is some(left) and left <= now { times.departure = left }
  for job in Job.all {
    :done(start, end) = flight.progress(job) else panic("it has left")
    if start <= now {
      times.jobs.of(job) = if end <= now { :done(start, end) } else { :running(start) }
    }
  }

  flight.log = Log(flight.rules(), times)
  flight
}

// The same flight, had these slots been entered. Each is when it was entered, and its time.
pub fn with_slots(flight: Flight, entries: [(Minute, Minute)]) -> Flight {
  var slotted = copy flight
  for (now, time) in entries {
    slotted.log = as_it_was(flight, now).log
    take_slot(edit slotted, time, Forecast(slotted, now))
  }

  Flight { ..slotted, log: flight.log }
}

// A plain model of a turn. The jobs are done in `order`, and each starts `waits` minutes after the
// last of those before it that it's linked to.
pub fn play_out(
  rules: Rules,
  arrival: Minute,
  order: [Job],
  waits: [Int],
  lengths: [Int],
) -> Spans {
  var spans = [(0, 0); 8]
  for at, job in order {
    ends = order[..at].filter(other => rules.links(job, other)).map(other => spans[Int(other)].1)
    start = (ends.max() else arrival) + waits[Int(job)]
    spans[Int(job)] = (start, start + lengths[Int(job)])
  }

  spans
}

pub fn planned_order(rules: Rules) -> List<Job> {
  plan = standard_turn(rules).spans
  Job.all.sorted_by(job => plan.of(job).start)
}

// The planned order, but with `ahead` moved to just before `overtaken`.
pub fn order_with(rules: Rules, ahead: Job, overtaken: Job) -> List<Job> {
  planned_order(rules)
    .filter(job => job != ahead)
    .flat_map(job => if job == overtaken { [ahead, job] } else { [job] })
}

// Any order in which the jobs can be done, picked by `choices`.
pub fn order_from(choices: [Few; 8]) -> List<Job> {
  var order = List<Job>()
  for choice in choices {
    ready = Job.all.filter(
      job => not order.has(job) and Job.all.all(other => not needs(job, other) or order.has(other))
    )
    order.push(ready[choice % ready.size])
  }

  order
}

// Any finished turn, by any rules and in any order.
pub data AnyTurn {
  planned: [Few; 8],
  apart: List<(Job, Job)>,
  choices: [Few; 8],
  arrival: Few,
  allowed: Few,
  push: Few,

  // How long each job waits and takes, whatever was planned.
  waits: [Few; 8],
  taken: [Few; 8],

  // Or else by how much some of the jobs slip, while the rest keep to the plan.
  late_starts: [Few?; 8],
  overruns: [Few?; 8],
}

pub fn AnyTurn.rules(self, also_apart: [(Job, Job)] = []) -> Rules {
  rules_from(@planned, @apart + also_apart)
}

pub fn AnyTurn.order(self) -> List<Job> { order_from(@choices) }

pub fn AnyTurn.flight(self) -> Flight { @done_in(@order(), @arrival, 0) }

// The same, with the jobs in the planned order and none done in no time. It may come in early.
pub fn AnyTurn.in_planned_order(self) -> Flight {
  @done_in(planned_order(@rules()), @arrival - 3, 1)
}

fn AnyTurn.done_in(self, order: [Job], arrival: Minute, shortest: Int) -> Flight {
  rules = @rules()
  (waits, lengths) = (@waits.map(it => Int(it)), @taken.map(it => shortest + it))
  spans = play_out(rules, arrival, order, waits, lengths)
  due_out = standard_turn(rules).ready + @allowed - 5
  departed(arrival, spans, spans[7].1 + @push, rules: rules, due_out: due_out)
}

// A turn in which no crew is quick, and the slips are scaled to be no longer than these.
pub fn AnyTurn.with_slips(
  self,
  rules: Rules,
  order: [Job],
  most_late: Few,
  most_over: Few,
) -> Flight {
  waits = @late_starts.map(it => scaled(it, most_late))
  lengths = Job.all.map(job => rules.minutes.of(job) + scaled(@overruns[Int(job)], most_over))
  spans = play_out(rules, @arrival, order, waits, lengths)
  due_out = standard_turn(rules).ready + @allowed - 10
  departed(@arrival, spans, spans[7].1, rules: rules, due_out: due_out)
}

fn scaled(slip: Few?, most: Few) -> Int { (slip else 0) * (most + 1) / 16 }

// A hold, by how long before the job's next hold it ended. The last is counted from just after the
// job's start, since a correction can leave it running.
pub data Pause { gap: Few, length: Few, is_for_bus: Bool }

// Holds and a slot for any turn.
pub data Snags { pauses: [[Pause?; 2]; 8], slot: (Few, Few)? }

pub fn Snags.added_to(self, take flight: Flight) -> Flight {
  for at, job in Job.all {
    var time = (flight.progress(job).start() else panic("it has left")) + 1
    for pause in @pauses[at].filter_map(it => it) {
      until = time - pause.gap
      time = until - pause.length
      reason = if pause.is_for_bus { Reason.no_bus } else { :no_crew }
      flight.holds.insert(0, past_hold(job, reason, time, until))
    }
  }

  due_out = flight.due_out
  flight.slot = @slot.map(((given, forecast)) => Slot {
    time: due_out + given * 5,
    ready_then: due_out - 5 + forecast * 3,
  })

  flight
}
