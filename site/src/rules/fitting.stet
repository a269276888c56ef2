// Fits the jobs that are still to start around those that have been ticked, in a given order.
part of forecast

// What has been ticked stays as it is. The other jobs are fitted in by `order`, each at the first
// time that it can have, so a job goes ahead of its place only if that makes nothing wait.
fn fit_jobs(flight: Flight, order: Order, soonest: PerJob<Minute>, now: Minute) -> PerJob<Span> {
  claim every a: Job, b: Job {
    if flight.rules().forbids(a, b) { result.of(a).is_apart_from(result.of(b)) }
  }

  claim every job: Job {
    if flight.progress(job) is :waiting {
      is_fitted(flight, order, result, job, soonest.of(job))
    } else {
      result.of(job) == ticked_span(flight, job, now)
    }
  }

  var spans = PerJob([Span { start: now, end: now }; job_count])
  for job in Job.all { spans.of(job) = ticked_span(flight, job, now) }

  for at in 0..job_count {
    invariant every a: Job, b: Job {
      if flight.rules().forbids(a, b)
          and is_placed(flight, order, a, at)
          and is_placed(flight, order, b, at) {
        spans.of(a).is_apart_from(spans.of(b))
      }
    }

    invariant every other: Job {
      if flight.progress(other) is not :waiting {
        spans.of(other) == ticked_span(flight, other, now)
      }
    }

    invariant every other: Job {
      if flight.progress(other) is :waiting and order.place_of(other) < at {
        is_fitted(flight, order, spans, other, soonest.of(other))
      }
    }

    job = order.job_at(at)
    if flight.progress(job) is :waiting {
      spans.of(job) = first_gap(flight, order, spans, job, soonest.of(job))
    }
  }

  spans
}

fn first_gap(flight: Flight, order: Order, spans: PerJob<Span>, job: Job, soonest: Minute) -> Span {
  claim every other: Job {
    if gives_way(flight, order, job, other) { result.is_apart_from(spans.of(other)) }
  }

  claim is_gap_for(flight, order, spans, job, soonest, result.start)
    and result.end == result.start + flight.planned(job)
  claim every other: Job {
    if needs(job, other) { spans.of(other).end <= result.start }
  }

  var start = soonest
  for other in Job.all {
    if needs(job, other) { start = max(start, spans.of(other).end) }
  }

  loop {
    span = Span { start, end: start + flight.planned(job) }
    rival = Job.all.first_where(
      other => gives_way(flight, order, job, other) and not span.is_apart_from(spans.of(other))
    )
    start = spans.of(rival else return span).end
  }
}

// Whether `job` has to be fitted around `other`, which already has its span.
fn gives_way(flight: Flight, order: Order, job: Job, other: Job) -> Bool {
  flight.rules().forbids(job, other) and is_placed(flight, order, other, order.place_of(job))
}

// Whether a job has its span once the first `count` in the order have been fitted in.
fn is_placed(flight: Flight, order: Order, job: Job, count: Int) -> Bool {
  order.place_of(job) < count or flight.progress(job) is not :waiting
}

// A job that's overdue is expected to end at any moment, unless its hold has a better estimate.
// One that isn't needed takes no time as the aircraft comes in, which is in no other's way.
fn ticked_span(flight: Flight, job: Job, now: Minute) -> Span {
  match flight.progress(job) {
    :waiting => Span { start: now, end: now }
    :done(start, end) => Span { start, end }
    :not_needed => Span { start: arrival_of(flight, now), end: arrival_of(flight, now) }
    :running(start) => {
      expected = flight.open_hold(job)?.until else (start + flight.planned(job))
      Span { start, end: max(start, max(expected, now)) }
    }
  }
}
