// What the claims about a forecast mean.
part of forecast

// What every forecast promises, with or without waits for equipment.
pub spec fn Forecast.is_true_to(
  self,
  flight: Flight,
  now: Minute,
  availability: Availability,
) -> Bool {
  soonest = soonest_starts(flight, max(@arrival, now), availability.from)
  blocked = soonest_starts(flight, max(@arrival, now), availability.in_turn)
  @now == now
    and @arrival == (flight.arrival() else max(flight.expected_in, now))
    and (if flight.departure() is none { @ready == max(now, @spans.of(:closing).end) })
    and every job: Job {
      (if flight.progress(job) is :waiting {
        is_forecast_for(flight, @spans, job, soonest, blocked)
      })
        and (if flight.progress(job) is :done(start, end) { @spans.of(job) == Span { start, end } })
        and (if flight.progress(job) is :not_needed {
          @spans.of(job) == Span { start: @arrival, end: @arrival }
        })
        and every other: Job {
          if flight.rules().forbids(job, other) { @spans.of(job).is_apart_from(@spans.of(other)) }
        }
    }
}

// Each job that needs no stairs or bus starts as soon as the aircraft is in and any hold is over,
// or else just as a job ends that it needs or may not overlap.
pub spec fn Forecast.starts_jobs_promptly(self, flight: Flight, now: Minute) -> Bool {
  here = max(now, flight.arrival() else flight.expected_in)
  every job: Job {
    if not takes_equipment(job) and flight.progress(job) is :waiting {
      (start, at_once) = (@spans.of(job).start, max(here, flight.open_hold(job)?.until else here))
      start == at_once
        or (start > at_once and any other: Job {
          (needs(job, other) or flight.rules().forbids(job, other))
            and flight.progress(other) is not :not_needed
            and @spans.of(other).end == start
        })
    }
  }
}

// Each job of a flight that needs no fuel starts as soon as the arrival, its hold and its equipment
// let it, or else just as one ends that it waits for, which is never fueling.
pub proof fn nothing_waits_for_unneeded_fuel(
  forecast: Forecast,
  flight: Flight,
  now: Minute,
  availability: Availability,
) {
  require forecast.is_true_to(flight, now, availability) and not flight.needs_fuel()

  spec soonest = soonest_starts(flight, max(forecast.arrival, now), availability.from)
  claim every job: Job {
    start = forecast.spans.of(job).start
    if flight.progress(job) is :waiting and start != soonest.of(job) {
      any other: Job {
        other != :fueling
          and flight.rules().links(job, other)
          and forecast.spans.of(other).end == start
      }
    }
  }
}

// A job that's still to start gets its planned time, after the jobs that it needs. It only waits
// for one that's lower on the checklist if that has started, or starts during a hold in its way.
spec fn is_forecast_for(
  flight: Flight,
  spans: PerJob<Span>,
  job: Job,
  soonest: PerJob<Minute>,
  blocked: PerJob<Minute>,
) -> Bool {
  span = spans.of(job)
  span.end == span.start + flight.planned(job)
    and (every other: Job {
      if needs(job, other) { spans.of(other).end <= span.start }
    })
    and (span.start == soonest.of(job)
      or (span.start > soonest.of(job) and any other: Job {
        is_first = Int(other) < Int(job)
          or flight.progress(other) is not :waiting
          or is_blocked_at(flight, blocked, job, spans.of(other).start)
        (needs(job, other) or (flight.rules().forbids(job, other) and is_first))
          and spans.of(other).end == span.start
      }))
}

// The checklist's order is only left for one that closes the aircraft up sooner.
spec fn is_checklist_or_quicker(
  flight: Flight,
  spans: PerJob<Span>,
  earliest: Minute,
  now: Minute,
) -> Bool {
  soonest = soonest_starts(flight, earliest, no_waits)
  in_turn = fit_jobs(flight, Order.checklist(), soonest, now)
  spans == in_turn
    or (spans.of(:closing).end < in_turn.of(:closing).end
      and any job: Job { is_blocked_at(flight, soonest, job, earliest) })
}

spec fn is_sound(
  flight: Flight,
  spans: PerJob<Span>,
  soonest: PerJob<Minute>,
  blocked: PerJob<Minute>,
  now: Minute,
) -> Bool {
  every job: Job {
    (if flight.progress(job) is :waiting {
      is_forecast_for(flight, spans, job, soonest, blocked)
    } else {
      spans.of(job) == ticked_span(flight, job, now)
    })
      and every other: Job {
        if flight.rules().forbids(job, other) { spans.of(job).is_apart_from(spans.of(other)) }
      }
  }
}

// A job that's still to start gets its planned time, after the jobs that it needs.
spec fn is_fitted(
  flight: Flight,
  order: Order,
  spans: PerJob<Span>,
  job: Job,
  soonest: Minute,
) -> Bool {
  span = spans.of(job)
  is_gap_for(flight, order, spans, job, soonest, span.start)
    and span.end == span.start + flight.planned(job)
    and every other: Job {
      if needs(job, other) { spans.of(other).end <= span.start }
    }
}

// It starts at its `soonest`, or later just as a job that it waits for ends.
spec fn is_gap_for(
  flight: Flight,
  order: Order,
  spans: PerJob<Span>,
  job: Job,
  soonest: Minute,
  start: Minute,
) -> Bool {
  start == soonest
    or (start > soonest and any other: Job {
      (needs(job, other) or gives_way(flight, order, job, other)) and spans.of(other).end == start
    })
}
