// When each job will start and end, if all goes to plan from now on, and what that depends on.
import ./airline { Rules }
import ./flight { Flight }
import ./jobs { Job, PerJob, job_count, needs }
import ./log { Log, Minute }
import ./order { Order, all_orders }

pub data Span { start: Minute, end: Minute }

pub fn Span.is_apart_from(self, other: Span) -> Bool { @end <= other.start or other.end <= @start }

pub data Forecast {
  now: Minute,
  arrival: Minute,
  spans: PerJob<Span>,

  // The soonest that the aircraft could leave, and when its slot lets it.
  ready: Minute,
  departure: Minute,

  // Whether the stairs or the bus that it's due to take now have been ticked free, and are its.
  is_served: Bool = true,
}

// The forecast for an aircraft that has the stairs and buses to itself.
pub fn Forecast.new(flight: Flight, now: Minute) -> Forecast {
  claim result.is_true_to(flight, now, Availability())
  claim result.starts_jobs_promptly(flight, now)
  claim is_checklist_or_quicker(flight, result.spans, max(result.arrival, now), now)

  Forecast.of_spans(flight, now, quickest_fit(flight, max(arrival_of(flight, now), now), now).1)
}

// The order that such a forecast has.
pub fn order_alone(flight: Flight, now: Minute) -> Order {
  quickest_fit(flight, max(arrival_of(flight, now), now), now).0
}

// When each job that has to wait for equipment can have it, and when it could if the job were first
// in turn. Only the second lets another job go ahead, since going ahead can itself lead to a wait.
pub type Availability { pub readonly from: PerJob<Minute?>, in_turn: PerJob<Minute?> }
  claim every job: Job {
    takes_equipment(job) or (@from.of(job) is none and @in_turn.of(job) is none)
  }

const no_waits: PerJob<Minute?> = PerJob([none; job_count])

pub fn Availability.new() -> Availability { Availability { from: no_waits, in_turn: no_waits } }

pub fn Availability.set_from(edit self, job: Job, time: Minute?) {
  proved require takes_equipment(job)

  @from.of(job) = time
}

pub fn Availability.set_in_turn(edit self, job: Job, time: Minute) {
  proved require takes_equipment(job)

  @in_turn.of(job) = time
}

// The jobs that need stairs or a bus. They're named here, so that the claims don't follow a slip in
// the code that hands those out.
pub spec fn takes_equipment(job: Job) -> Bool { job is (:stairs | :unloading | :boarding) }

// The forecast for one order, if the holds and the waits allow that.
pub fn Forecast.in_order(
  flight: Flight,
  now: Minute,
  order: Order,
  availability: Availability,
) -> Forecast? {
  claim if result is some(forecast) {
    forecast.is_true_to(flight, now, availability) and forecast.starts_jobs_promptly(flight, now)
  }

  earliest = max(arrival_of(flight, now), now)
  soonest = soonest_starts(flight, earliest, availability.from)
  blocked = soonest_starts(flight, earliest, availability.in_turn)
  Forecast.of_spans(flight, now, try fit_if_allowed(flight, order, soonest, blocked, now))
}

// The times that an order gives, whether or not it's allowed.
pub fn spans_in_order(
  flight: Flight,
  now: Minute,
  order: Order,
  availability: Availability,
) -> PerJob<Span> {
  earliest = max(arrival_of(flight, now), now)
  fit_jobs(flight, order, soonest_starts(flight, earliest, availability.from), now)
}

fn Forecast.of_spans(flight: Flight, now: Minute, spans: PerJob<Span>) -> Forecast {
  closed = spans.of(:closing).end
  ready = if flight.departure() is none { max(closed, now) } else { closed }
  departure = flight.departure() else max(ready, flight.slot_time())
  Forecast { now, arrival: arrival_of(flight, now), spans, ready, departure }
}

fn arrival_of(flight: Flight, now: Minute) -> Minute {
  flight.arrival() else max(flight.expected_in, now)
}

// What every forecast promises, with or without waits for equipment.
pub spec fn Forecast.is_true_to(
  self,
  flight: Flight,
  now: Minute,
  availability: Availability,
) -> Bool {
  soonest = soonest_starts(flight, max(@arrival, now), availability.from)
  blocked = soonest_starts(flight, max(@arrival, now), availability.in_turn)
  @now == now
    and @arrival == (flight.arrival() else max(flight.expected_in, now))
    and (if flight.departure() is none { @ready == max(now, @spans.of(:closing).end) })
    and every job: Job {
      (if flight.progress(job) is :waiting {
        is_forecast_for(flight, @spans, job, soonest, blocked)
      })
        and (if flight.progress(job) is :done(start, end) { @spans.of(job) == Span { start, end } })
        and (if flight.progress(job) is :not_needed {
          @spans.of(job) == Span { start: @arrival, end: @arrival }
        })
        and every other: Job {
          if flight.rules().forbids(job, other) { @spans.of(job).is_apart_from(@spans.of(other)) }
        }
    }
}

// Each job of a flight that needs no fuel starts as soon as the arrival, its hold and its equipment
// let it, or else just as one ends that it waits for, which is never fueling.
pub proof fn nothing_waits_for_unneeded_fuel(
  forecast: Forecast,
  flight: Flight,
  now: Minute,
  availability: Availability,
) {
  require forecast.is_true_to(flight, now, availability) and not flight.needs_fuel()

  spec soonest = soonest_starts(flight, max(forecast.arrival, now), availability.from)
  claim every job: Job {
    start = forecast.spans.of(job).start
    if flight.progress(job) is :waiting and start != soonest.of(job) {
      any other: Job {
        other != :fueling
          and flight.rules().links(job, other)
          and forecast.spans.of(other).end == start
      }
    }
  }
}

// Each job that needs no stairs or bus starts as soon as the aircraft is in and any hold is over,
// or else just as a job ends that it needs or may not overlap.
pub spec fn Forecast.starts_jobs_promptly(self, flight: Flight, now: Minute) -> Bool {
  here = max(now, flight.arrival() else flight.expected_in)
  every job: Job {
    if not takes_equipment(job) and flight.progress(job) is :waiting {
      (start, at_once) = (@spans.of(job).start, max(here, flight.open_hold(job)?.until else here))
      start == at_once
        or (start > at_once and any other: Job {
          (needs(job, other) or flight.rules().forbids(job, other))
            and flight.progress(other) is not :not_needed
            and @spans.of(other).end == start
        })
    }
  }
}

// No job starts before `earliest`, the end of its hold, or the end of its wait for equipment.
fn soonest_starts(flight: Flight, earliest: Minute, available: PerJob<Minute?>) -> PerJob<Minute> {
  claim every job: Job {
    held = max(earliest, flight.open_hold(job)?.until else earliest)
    result.of(job) == max(held, available.of(job) else earliest)
  }

  var soonest = PerJob([earliest; job_count])
  for job in Job.all {
    held = max(earliest, flight.open_hold(job)?.until else earliest)
    soonest.of(job) = max(held, available.of(job) else earliest)
  }

  soonest
}

// The turn by the book, counted from an arrival at minute 0.
pub fn standard_turn(rules: Rules, needs_fuel: Bool = true) -> Forecast {
  claim is_plan(rules, needs_fuel, result.spans) and result.ready == result.spans.of(:closing).end

  log = Log.blank(rules, needs_fuel: needs_fuel)
  Forecast(
    Flight { id: 0, number: "", destination: "", due_in: 0, due_out: 0, expected_in: 0, log },
    0,
  )
}

// The one that a flight's delay is measured against.
pub fn standard_turn_of(flight: Flight) -> Forecast {
  standard_turn(flight.rules(), needs_fuel: flight.needs_fuel())
}

// Each job takes its planned time, keeps the rules, and starts at once or as one that it waits for
// ends. Fueling that isn't needed takes no time, at the very start.
pub spec fn is_plan(rules: Rules, needs_fuel: Bool, plan: PerJob<Span>) -> Bool {
  every job: Job {
    span = plan.of(job)
    is_left_out = job == :fueling and not needs_fuel
    0 <= span.start
      and span.end == (if is_left_out { 0 } else { span.start + rules.minutes.of(job) })
      and span.start <= span.end
      and (span.start == 0
        or any other: Job { rules.links(job, other) and plan.of(other).end == span.start })
      and every other: Job {
        (if needs(job, other) { plan.of(other).end <= span.start })
          and if rules.forbids(job, other) { span.is_apart_from(plan.of(other)) }
      }
  }
}

// A job that's still to start gets its planned time, after the jobs that it needs. It only waits
// for one that's lower on the checklist if that has started, or starts during a hold in its way.
spec fn is_forecast_for(
  flight: Flight,
  spans: PerJob<Span>,
  job: Job,
  soonest: PerJob<Minute>,
  blocked: PerJob<Minute>,
) -> Bool {
  span = spans.of(job)
  span.end == span.start + flight.planned(job)
    and (every other: Job {
      if needs(job, other) { spans.of(other).end <= span.start }
    })
    and (span.start == soonest.of(job)
      or (span.start > soonest.of(job) and any other: Job {
        is_first = Int(other) < Int(job)
          or flight.progress(other) is not :waiting
          or is_blocked_at(flight, blocked, job, spans.of(other).start)
        (needs(job, other) or (flight.rules().forbids(job, other) and is_first))
          and spans.of(other).end == span.start
      }))
}

// The checklist's order is only left for one that closes the aircraft up sooner.
spec fn is_checklist_or_quicker(
  flight: Flight,
  spans: PerJob<Span>,
  earliest: Minute,
  now: Minute,
) -> Bool {
  soonest = soonest_starts(flight, earliest, no_waits)
  in_turn = fit_jobs(flight, Order.checklist(), soonest, now)
  spans == in_turn
    or (spans.of(:closing).end < in_turn.of(:closing).end
      and any job: Job { is_blocked_at(flight, soonest, job, earliest) })
}

// Whether a job, or one that it needs, is still to start and is `blocked` until after `time`.
fn is_blocked_at(flight: Flight, blocked: PerJob<Minute>, job: Job, time: Minute) -> Bool {
  Job.all.any(
    held => (held == job or needs(job, held))
      and flight.progress(held) is :waiting
      and time < blocked.of(held)
  )
}

// The incompatible jobs, both still to start, that `order` has the other way round from the
// checklist. Each pair is the job that's first in turn, and the one that goes ahead of it.
fn swaps_in(flight: Flight, order: Order) -> List<(Job, Job)> {
  claim every first: Job, other: Job {
    if Int(first) < Int(other)
        and flight.rules().forbids(first, other)
        and is_swap(flight, order, first, other) {
      result.has((first, other))
    }
  }

  flight.rules().apart
    .map(((a, b)) => if Int(a) < Int(b) { (a, b) } else { (b, a) })
    .filter(((first, other)) => is_swap(flight, order, first, other))
}

fn is_swap(flight: Flight, order: Order, first: Job, other: Job) -> Bool {
  order.place_of(other) < order.place_of(first)
    and flight.progress(first) is :waiting
    and flight.progress(other) is :waiting
}

// The orders that leave the checklist's, each with its number of swaps. Orders with the same swaps
// give the same times, so only one of them is listed.
pub fn other_orders(flight: Flight) -> List<(Order, Size)> {
  var seen: List<List<(Job, Job)>> = [[]], orders = List<(Order, Size)>()
  for order in all_orders {
    swaps = swaps_in(flight, order)
    if seen.has(swaps) { continue }
    orders.push((order, swaps.size))
    seen.push(swaps)
  }

  orders
}

// Of the orders that the holds allow, takes the quickest, and then the one with the fewest swaps.
fn quickest_fit(flight: Flight, earliest: Minute, now: Minute) -> (Order, PerJob<Span>) {
  spec held = soonest_starts(flight, earliest, no_waits)
  claim is_sound(flight, result.1, held, held, now)
  claim is_checklist_or_quicker(flight, result.1, earliest, now)

  soonest = soonest_starts(flight, earliest, no_waits)
  in_turn = fit_jobs(flight, Order.checklist(), soonest, now)
  if not Job.all.any(job => is_blocked_at(flight, soonest, job, earliest)) {
    return (Order.checklist(), in_turn)
  }

  var best = in_turn, best_order = Order.checklist(), fewest = 0
  for (order, swaps) in other_orders(flight) {
    invariant is_sound(flight, best, soonest, soonest, now)
    invariant (best == in_turn and fewest == 0) or best.of(:closing).end < in_turn.of(:closing).end

    spans = fit_if_allowed(flight, order, soonest, soonest, now) else continue
    if (spans.of(:closing).end, swaps) < (best.of(:closing).end, fewest) {
      (best, best_order, fewest) = (spans, order, swaps)
    }
  }

  (best_order, best)
}

// A job may only go ahead of one that's still blocked as it starts.
fn fit_if_allowed(
  flight: Flight,
  order: Order,
  soonest: PerJob<Minute>,
  blocked: PerJob<Minute>,
  now: Minute,
) -> PerJob<Span>? {
  claim if result is some(spans) { is_sound(flight, spans, soonest, blocked, now) }

  spans = fit_jobs(flight, order, soonest, now)
  for (first, other) in swaps_in(flight, order) {
    if not is_blocked_at(flight, blocked, first, spans.of(other).start) { return none }
  }

  spans
}

spec fn is_sound(
  flight: Flight,
  spans: PerJob<Span>,
  soonest: PerJob<Minute>,
  blocked: PerJob<Minute>,
  now: Minute,
) -> Bool {
  every job: Job {
    (if flight.progress(job) is :waiting {
      is_forecast_for(flight, spans, job, soonest, blocked)
    } else {
      spans.of(job) == ticked_span(flight, job, now)
    })
      and every other: Job {
        if flight.rules().forbids(job, other) { spans.of(job).is_apart_from(spans.of(other)) }
      }
  }
}

// A job that's still to start gets its planned time, after the jobs that it needs.
spec fn is_fitted(
  flight: Flight,
  order: Order,
  spans: PerJob<Span>,
  job: Job,
  soonest: Minute,
) -> Bool {
  span = spans.of(job)
  is_gap_for(flight, order, spans, job, soonest, span.start)
    and span.end == span.start + flight.planned(job)
    and every other: Job {
      if needs(job, other) { spans.of(other).end <= span.start }
    }
}

// It starts at its `soonest`, or later just as a job that it waits for ends.
spec fn is_gap_for(
  flight: Flight,
  order: Order,
  spans: PerJob<Span>,
  job: Job,
  soonest: Minute,
  start: Minute,
) -> Bool {
  start == soonest
    or (start > soonest and any other: Job {
      (needs(job, other) or gives_way(flight, order, job, other)) and spans.of(other).end == start
    })
}

// What has been ticked stays as it is. The other jobs are fitted in by `order`, each at the first
// time that it can have, so a job goes ahead of its place only if that makes nothing wait.
fn fit_jobs(flight: Flight, order: Order, soonest: PerJob<Minute>, now: Minute) -> PerJob<Span> {
  claim every a: Job, b: Job {
    if flight.rules().forbids(a, b) { result.of(a).is_apart_from(result.of(b)) }
  }

  claim every job: Job {
    if flight.progress(job) is :waiting {
      is_fitted(flight, order, result, job, soonest.of(job))
    } else {
      result.of(job) == ticked_span(flight, job, now)
    }
  }

  var spans = PerJob([Span { start: now, end: now }; job_count])
  for job in Job.all { spans.of(job) = ticked_span(flight, job, now) }

  for at in 0..job_count {
    invariant every a: Job, b: Job {
      if flight.rules().forbids(a, b)
          and is_placed(flight, order, a, at)
          and is_placed(flight, order, b, at) {
        spans.of(a).is_apart_from(spans.of(b))
      }
    }

    invariant every other: Job {
      if flight.progress(other) is not :waiting {
        spans.of(other) == ticked_span(flight, other, now)
      }
    }

    invariant every other: Job {
      if flight.progress(other) is :waiting and order.place_of(other) < at {
        is_fitted(flight, order, spans, other, soonest.of(other))
      }
    }

    job = order.job_at(at)
    if flight.progress(job) is :waiting {
      spans.of(job) = first_gap(flight, order, spans, job, soonest.of(job))
    }
  }

  spans
}

// Whether a job has its span once the first `count` in the order have been fitted in.
fn is_placed(flight: Flight, order: Order, job: Job, count: Int) -> Bool {
  order.place_of(job) < count or flight.progress(job) is not :waiting
}

// A job that's overdue is expected to end at any moment, unless its hold has a better estimate.
// One that isn't needed takes no time as the aircraft comes in, which is in no other's way.
fn ticked_span(flight: Flight, job: Job, now: Minute) -> Span {
  match flight.progress(job) {
    :waiting => Span { start: now, end: now }
    :done(start, end) => Span { start, end }
    :not_needed => Span { start: arrival_of(flight, now), end: arrival_of(flight, now) }
    :running(start) => {
      expected = flight.open_hold(job)?.until else (start + flight.planned(job))
      Span { start, end: max(start, max(expected, now)) }
    }
  }
}

// Whether `job` has to be fitted around `other`, which already has its span.
fn gives_way(flight: Flight, order: Order, job: Job, other: Job) -> Bool {
  flight.rules().forbids(job, other) and is_placed(flight, order, other, order.place_of(job))
}

fn first_gap(flight: Flight, order: Order, spans: PerJob<Span>, job: Job, soonest: Minute) -> Span {
  claim every other: Job {
    if gives_way(flight, order, job, other) { result.is_apart_from(spans.of(other)) }
  }

  claim is_gap_for(flight, order, spans, job, soonest, result.start)
    and result.end == result.start + flight.planned(job)
  claim every other: Job {
    if needs(job, other) { spans.of(other).end <= result.start }
  }

  var start = soonest
  for other in Job.all {
    if needs(job, other) { start = max(start, spans.of(other).end) }
  }

  loop {
    span = Span { start, end: start + flight.planned(job) }
    rival = Job.all.first_where(
      other => gives_way(flight, order, job, other) and not span.is_apart_from(spans.of(other))
    )
    start = spans.of(rival else return span).end
  }
}

// Whether `job` is due to start at the very minute that the unfinished job `other` lets it.
fn Forecast.waits_for(self, flight: Flight, job: Job, other: Job) -> Bool {
  are_pending = flight.progress(job) is :waiting and flight.progress(other).is_unfinished()
  are_pending and flight.rules().links(job, other) and @spans.of(other).end == @spans.of(job).start
}

pub fn Forecast.awaited_by(self, flight: Flight, job: Job) -> Job? {
  Job.all.first_where(other => @waits_for(flight, job, other))
}

// The unfinished jobs that have no time to spare, from the last back to the one that they all wait
// for.
pub fn Forecast.critical_path(self, flight: Flight) -> List<Job> {
  claim result.is_empty() == (flight.progress(:closing).end() is not none)
  claim if not result.is_empty() { result[0] == :closing }
  claim every job in result { flight.progress(job).is_unfinished() }
  claim every at in 1..result.size { @waits_for(flight, result[at - 1], result[at]) }
  claim every at in 1..result.size {
    flight.rules().links(result[at - 1], result[at])
      and @spans.of(result[at]).end == @spans.of(result[at - 1]).start
  }

  claim if result.last() is some(first) {
    every job: Job { not @waits_for(flight, first, job) }
  }

  if flight.progress(:closing).end() is not none { return [] }
  var job = Job.closing
  var path: List<Job> = [job]
  while @awaited_by(flight, job) is some(earlier) {
    invariant path.last() == job and path[0] == :closing

    job = earlier
    path.push(job)
  }

  path
}

// The one job on the stand that's holding up departure. The strips, the checklist and the picture
// show what's happening there, so they have none before the aircraft is in, or once it's closed up.
pub fn Forecast.holdup_on_stand(self, flight: Flight) -> Job? {
  claim (result is none)
    == (flight.arrival() is none or flight.progress(:closing).end() is not none)
  claim if result is some(job) {
    flight.progress(job).is_unfinished() and job == @critical_path(flight).last()
  }

  if flight.arrival() is none { return none }
  @critical_path(flight).last()
}
