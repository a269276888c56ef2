// When each job will start and end, if all goes to plan from now on, and what that depends on.
import ./airline { Rules }
import ./flight { Flight }
import ./jobs { Job, PerJob, job_count, needs }
import ./log { Log, Minute }
import ./order { Order, all_orders }

pub data Span { start: Minute, end: Minute }

pub fn Span.is_apart_from(self, other: Span) -> Bool { @end <= other.start or other.end <= @start }

pub data Forecast {
  now: Minute,
  arrival: Minute,
  spans: PerJob<Span>,

  // The soonest that the aircraft could leave, and when its slot lets it.
  ready: Minute,
  departure: Minute,
}

pub fn Forecast.new(flight: Flight, now: Minute) -> Forecast {
  claim every a: Job, b: Job {
    if flight.rules().forbids(a, b) { result.spans.of(a).is_apart_from(result.spans.of(b)) }
  }

  claim result.arrival == (flight.arrival() else max(flight.expected_in, now))
  claim every job: Job {
    if flight.progress(job) is :waiting {
      is_forecast_for(flight, result.spans, job, max(result.arrival, now))
    }
  }

  claim is_checklist_or_quicker(flight, result.spans, max(result.arrival, now), now)

  claim every job: Job {
    if flight.progress(job) is :done(start, end) { result.spans.of(job) == Span { start, end } }
  }

  claim if flight.departure() is none { result.ready == max(now, result.spans.of(:closing).end) }

  arrival = flight.arrival() else max(flight.expected_in, now)
  spans = quickest_fit(flight, max(arrival, now), now)
  closed = spans.of(:closing).end
  ready = if flight.departure() is none { max(closed, now) } else { closed }
  departure = flight.departure() else max(ready, flight.slot_time())
  Forecast { now, arrival, spans, ready, departure }
}

// The turn by the book, counted from an arrival at minute 0.
pub fn standard_turn(rules: Rules) -> Forecast {
  claim is_plan(rules, result.spans) and result.ready == result.spans.of(:closing).end

  log = Log.blank(rules)
  Forecast(
    Flight { id: 0, number: "", destination: "", due_in: 0, due_out: 0, expected_in: 0, log },
    0,
  )
}

// Each job takes its planned time, keeps the rules, and starts at once or as one that it waits for
// ends.
pub spec fn is_plan(rules: Rules, plan: PerJob<Span>) -> Bool {
  every job: Job {
    span = plan.of(job)
    0 <= span.start
      and span.end == span.start + rules.minutes.of(job)
      and (span.start == 0
        or any other: Job { rules.links(job, other) and plan.of(other).end == span.start })
      and every other: Job {
        (if needs(job, other) { plan.of(other).end <= span.start })
          and if rules.forbids(job, other) { span.is_apart_from(plan.of(other)) }
      }
  }
}

// A job that's still to start gets its planned time, after the jobs that it needs. It only waits
// for one that's lower on the checklist if that has started, or starts during a hold in its way.
spec fn is_forecast_for(flight: Flight, spans: PerJob<Span>, job: Job, earliest: Minute) -> Bool {
  (span, soonest) = (spans.of(job), soonest_start(flight, job, earliest))
  span.end == span.start + flight.planned(job)
    and (every other: Job {
      if needs(job, other) { spans.of(other).end <= span.start }
    })
    and (span.start == soonest
      or (span.start > soonest and any other: Job {
        is_first = Int(other) < Int(job)
          or flight.progress(other) is not :waiting
          or is_blocked_at(flight, job, spans.of(other).start)
        (needs(job, other) or (flight.rules().forbids(job, other) and is_first))
          and spans.of(other).end == span.start
      }))
}

// The checklist's order is only left for one that closes the aircraft up sooner.
spec fn is_checklist_or_quicker(
  flight: Flight,
  spans: PerJob<Span>,
  earliest: Minute,
  now: Minute,
) -> Bool {
  in_turn = fit_jobs(flight, Order.checklist(), earliest, now)
  spans == in_turn
    or (spans.of(:closing).end < in_turn.of(:closing).end
      and any job: Job { is_blocked_at(flight, job, earliest) })
}

// Whether a job, or one that it needs, is waiting on a hold that's expected to end after `time`.
fn is_blocked_at(flight: Flight, job: Job, time: Minute) -> Bool {
  Job.all.any(
    held => (held == job or needs(job, held))
      and flight.progress(held) is :waiting
      and time < (flight.open_hold(held)?.until else time)
  )
}

// The incompatible jobs, both still to start, that `order` has the other way round from the
// checklist. Each pair is the job that's first in turn, and the one that goes ahead of it.
fn swaps_in(flight: Flight, order: Order) -> List<(Job, Job)> {
  claim every first: Job, other: Job {
    if Int(first) < Int(other)
        and flight.rules().forbids(first, other)
        and is_swap(flight, order, first, other) {
      result.has((first, other))
    }
  }

  flight.rules().apart
    .map(((a, b)) => if Int(a) < Int(b) { (a, b) } else { (b, a) })
    .filter(((first, other)) => is_swap(flight, order, first, other))
}

fn is_swap(flight: Flight, order: Order, first: Job, other: Job) -> Bool {
  order.place_of(other) < order.place_of(first)
    and flight.progress(first) is :waiting
    and flight.progress(other) is :waiting
}

// Of the orders that the holds allow, takes the quickest, and then the one with the fewest swaps.
fn quickest_fit(flight: Flight, earliest: Minute, now: Minute) -> PerJob<Span> {
  claim is_sound(flight, result, earliest, now)
  claim is_checklist_or_quicker(flight, result, earliest, now)

  in_turn = fit_jobs(flight, Order.checklist(), earliest, now)
  if not Job.all.any(job => is_blocked_at(flight, job, earliest)) { return in_turn }

  // Orders with the same swaps give the same times, so only one of them is tried.
  var tried: List<List<(Job, Job)>> = [[]]
  var best = in_turn, fewest = 0
  for order in all_orders {
    invariant is_sound(flight, best, earliest, now)
    invariant (best == in_turn and fewest == 0) or best.of(:closing).end < in_turn.of(:closing).end

    swaps = swaps_in(flight, order)
    if tried.has(swaps) { continue }
    tried.push(swaps)
    spans = fit_if_allowed(flight, order, earliest, now) else continue
    if (spans.of(:closing).end, swaps.size) < (best.of(:closing).end, fewest) {
      (best, fewest) = (spans, swaps.size)
    }
  }

  best
}

// A job may only go ahead of one that a hold is still blocking as it starts.
fn fit_if_allowed(flight: Flight, order: Order, earliest: Minute, now: Minute) -> PerJob<Span>? {
  claim if result is some(spans) { is_sound(flight, spans, earliest, now) }

  spans = fit_jobs(flight, order, earliest, now)
  for (first, other) in swaps_in(flight, order) {
    if not is_blocked_at(flight, first, spans.of(other).start) { return none }
  }

  spans
}

spec fn is_sound(flight: Flight, spans: PerJob<Span>, earliest: Minute, now: Minute) -> Bool {
  every job: Job {
    (if flight.progress(job) is :waiting {
      is_forecast_for(flight, spans, job, earliest)
    } else {
      spans.of(job) == ticked_span(flight, job, now)
    })
      and every other: Job {
        if flight.rules().forbids(job, other) { spans.of(job).is_apart_from(spans.of(other)) }
      }
  }
}

// A job that's still to start gets its planned time, after the jobs that it needs.
spec fn is_fitted(
  flight: Flight,
  order: Order,
  spans: PerJob<Span>,
  job: Job,
  earliest: Minute,
) -> Bool {
  span = spans.of(job)
  is_gap_for(flight, order, spans, job, earliest, span.start)
    and span.end == span.start + flight.planned(job)
    and every other: Job {
      if needs(job, other) { spans.of(other).end <= span.start }
    }
}

// It starts as soon as `earliest` and its hold allow, or later just as a job that it waits for
// ends.
spec fn is_gap_for(
  flight: Flight,
  order: Order,
  spans: PerJob<Span>,
  job: Job,
  earliest: Minute,
  start: Minute,
) -> Bool {
  soonest = soonest_start(flight, job, earliest)
  start == soonest
    or (start > soonest and any other: Job {
      (needs(job, other) or gives_way(flight, order, job, other)) and spans.of(other).end == start
    })
}

spec fn soonest_start(flight: Flight, job: Job, earliest: Minute) -> Int {
  max(earliest, flight.open_hold(job)?.until else earliest)
}

// What has been ticked stays as it is. The other jobs are fitted in by `order`, each at the first
// time that it can have, so a job goes ahead of its place only if that makes nothing wait.
fn fit_jobs(flight: Flight, order: Order, earliest: Minute, now: Minute) -> PerJob<Span> {
  claim every a: Job, b: Job {
    if flight.rules().forbids(a, b) { result.of(a).is_apart_from(result.of(b)) }
  }

  claim every job: Job {
    if flight.progress(job) is :waiting {
      is_fitted(flight, order, result, job, earliest)
    } else {
      result.of(job) == ticked_span(flight, job, now)
    }
  }

  var spans = PerJob([Span { start: now, end: now }; job_count])
  for job in Job.all { spans.of(job) = ticked_span(flight, job, now) }

  for at in 0..job_count {
    invariant every a: Job, b: Job {
      if flight.rules().forbids(a, b)
          and is_placed(flight, order, a, at)
          and is_placed(flight, order, b, at) {
        spans.of(a).is_apart_from(spans.of(b))
      }
    }

    invariant every other: Job {
      if flight.progress(other) is not :waiting {
        spans.of(other) == ticked_span(flight, other, now)
      }
    }

    invariant every other: Job {
      if flight.progress(other) is :waiting and order.place_of(other) < at {
        is_fitted(flight, order, spans, other, earliest)
      }
    }

    job = order.job_at(at)
    if flight.progress(job) is :waiting {
      spans.of(job) = first_gap(flight, order, spans, job, earliest)
    }
  }

  spans
}

// Whether a job has its span once the first `count` in the order have been fitted in.
fn is_placed(flight: Flight, order: Order, job: Job, count: Int) -> Bool {
  order.place_of(job) < count or flight.progress(job) is not :waiting
}

// A job that's overdue is expected to end at any moment, unless its hold has a better estimate.
fn ticked_span(flight: Flight, job: Job, now: Minute) -> Span {
  match flight.progress(job) {
    :waiting => Span { start: now, end: now }
    :done(start, end) => Span { start, end }
    :running(start) => {
      expected = flight.open_hold(job)?.until else (start + flight.planned(job))
      Span { start, end: max(start, max(expected, now)) }
    }
  }
}

// Whether `job` has to be fitted around `other`, which already has its span.
fn gives_way(flight: Flight, order: Order, job: Job, other: Job) -> Bool {
  flight.rules().forbids(job, other) and is_placed(flight, order, other, order.place_of(job))
}

fn first_gap(
  flight: Flight,
  order: Order,
  spans: PerJob<Span>,
  job: Job,
  earliest: Minute,
) -> Span {
  claim every other: Job {
    if gives_way(flight, order, job, other) { result.is_apart_from(spans.of(other)) }
  }

  claim is_gap_for(flight, order, spans, job, earliest, result.start)
    and result.end == result.start + flight.planned(job)
  claim every other: Job {
    if needs(job, other) { spans.of(other).end <= result.start }
  }

  var start = max(earliest, flight.open_hold(job)?.until else earliest)
  for other in Job.all {
    if needs(job, other) { start = max(start, spans.of(other).end) }
  }

  loop {
    span = Span { start, end: start + flight.planned(job) }
    rival = Job.all.first_where(
      other => gives_way(flight, order, job, other) and not span.is_apart_from(spans.of(other))
    )
    start = spans.of(rival else return span).end
  }
}

// Whether `job` is due to start at the very minute that the unfinished job `other` lets it.
fn Forecast.waits_for(self, flight: Flight, job: Job, other: Job) -> Bool {
  are_pending = flight.progress(job) is :waiting and flight.progress(other).end() is none
  are_pending and flight.rules().links(job, other) and @spans.of(other).end == @spans.of(job).start
}

pub fn Forecast.awaited_by(self, flight: Flight, job: Job) -> Job? {
  Job.all.first_where(other => @waits_for(flight, job, other))
}

// The unfinished jobs that have no time to spare, from the last back to the one that they all wait
// for.
pub fn Forecast.critical_path(self, flight: Flight) -> List<Job> {
  claim result.is_empty() == (flight.progress(:closing).end() is not none)
  claim if not result.is_empty() { result[0] == :closing }
  claim every job in result { flight.progress(job).end() is none }
  claim every at in 1..result.size { @waits_for(flight, result[at - 1], result[at]) }
  claim every at in 1..result.size {
    flight.rules().links(result[at - 1], result[at])
      and @spans.of(result[at]).end == @spans.of(result[at - 1]).start
  }

  claim if result.last() is some(first) {
    every job: Job { not @waits_for(flight, first, job) }
  }

  if flight.progress(:closing).end() is not none { return [] }
  var job = Job.closing
  var path: List<Job> = [job]
  while @awaited_by(flight, job) is some(earlier) {
    invariant path.last() == job and path[0] == :closing

    job = earlier
    path.push(job)
  }

  path
}

// The one job that's holding up departure. There's none before the aircraft is in, or once it's
// closed up.
pub fn Forecast.holdup(self, flight: Flight) -> Job? {
  claim (result is none)
    == (flight.arrival() is none or flight.progress(:closing).end() is not none)
  claim if result is some(job) {
    flight.progress(job).end() is none and job == @critical_path(flight).last()
  }

  if flight.arrival() is none { return none }
  @critical_path(flight).last()
}
