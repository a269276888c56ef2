// When each job will start and end, if all goes to plan from now on.
import ./availability { Availability, no_waits, soonest_starts, takes_equipment }
import ./flight { Flight }
import ./jobs { Job, PerJob, job_count, needs }
import ./log { Minute, Span }
import ./order { Order, all_orders }

part choosing, fitting, proofs/forecast

pub data Forecast {
  now: Minute,
  arrival: Minute,
  spans: PerJob<Span>,

  // The soonest that the aircraft could leave, and when its slot lets it.
  ready: Minute,
  departure: Minute,

  // Whether the stairs or the bus that it's due to take now have been ticked free, and are its.
  is_served: Bool = true,
}

// The forecast for an aircraft that has the stairs and buses to itself.
pub fn Forecast.new(flight: Flight, now: Minute) -> Forecast {
  claim result.is_true_to(flight, now, Availability())
  claim result.starts_jobs_promptly(flight, now)
  claim is_checklist_or_quicker(flight, result.spans, max(result.arrival, now), now)

  Forecast.of_spans(flight, now, quickest_fit(flight, max(arrival_of(flight, now), now), now).1)
}

// The order that such a forecast has.
pub fn order_alone(flight: Flight, now: Minute) -> Order {
  quickest_fit(flight, max(arrival_of(flight, now), now), now).0
}

// The forecast for one order, if the holds and the waits allow that.
pub fn Forecast.in_order(
  flight: Flight,
  now: Minute,
  order: Order,
  availability: Availability,
) -> Forecast? {
  claim if result is some(forecast) {
    forecast.is_true_to(flight, now, availability) and forecast.starts_jobs_promptly(flight, now)
  }

  earliest = max(arrival_of(flight, now), now)
  soonest = soonest_starts(flight, earliest, availability.from)
  blocked = soonest_starts(flight, earliest, availability.in_turn)
  Forecast.of_spans(flight, now, try fit_if_allowed(flight, order, soonest, blocked, now))
}

// The times that an order gives, whether or not it's allowed.
pub fn spans_in_order(
  flight: Flight,
  now: Minute,
  order: Order,
  availability: Availability,
) -> PerJob<Span> {
  earliest = max(arrival_of(flight, now), now)
  fit_jobs(flight, order, soonest_starts(flight, earliest, availability.from), now)
}

fn Forecast.of_spans(flight: Flight, now: Minute, spans: PerJob<Span>) -> Forecast {
  closed = spans.of(:closing).end
  ready = if flight.departure() is none { max(closed, now) } else { closed }
  departure = flight.departure() else max(ready, flight.slot_time())
  Forecast { now, arrival: arrival_of(flight, now), spans, ready, departure }
}

fn arrival_of(flight: Flight, now: Minute) -> Minute {
  flight.arrival() else max(flight.expected_in, now)
}
