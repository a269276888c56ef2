// Chooses the order of a flight's jobs: the checklist's, unless a hold allows a quicker one.
part of forecast

// Of the orders that the holds allow, takes the quickest, and then the one with the fewest swaps.
fn quickest_fit(flight: Flight, earliest: Minute, now: Minute) -> (Order, PerJob<Span>) {
  spec held = soonest_starts(flight, earliest, no_waits)
  claim is_sound(flight, result.1, held, held, now)
  claim is_checklist_or_quicker(flight, result.1, earliest, now)

  soonest = soonest_starts(flight, earliest, no_waits)
  in_turn = fit_jobs(flight, Order.checklist(), soonest, now)
  if not Job.all.any(job => is_blocked_at(flight, soonest, job, earliest)) {
    return (Order.checklist(), in_turn)
  }

  var best = in_turn, best_order = Order.checklist(), fewest = 0
  for (order, swaps) in other_orders(flight) {
    invariant is_sound(flight, best, soonest, soonest, now)
    invariant (best == in_turn and fewest == 0) or best.of(:closing).end < in_turn.of(:closing).end

    spans = fit_if_allowed(flight, order, soonest, soonest, now) else continue
    if (spans.of(:closing).end, swaps) < (best.of(:closing).end, fewest) {
      (best, best_order, fewest) = (spans, order, swaps)
    }
  }

  (best_order, best)
}

// A job may only go ahead of one that's still blocked as it starts.
fn fit_if_allowed(
  flight: Flight,
  order: Order,
  soonest: PerJob<Minute>,
  blocked: PerJob<Minute>,
  now: Minute,
) -> PerJob<Span>? {
  claim if result is some(spans) { is_sound(flight, spans, soonest, blocked, now) }

  spans = fit_jobs(flight, order, soonest, now)
  for (first, other) in swaps_in(flight, order) {
    if not is_blocked_at(flight, blocked, first, spans.of(other).start) { return none }
  }

  spans
}

// The orders that leave the checklist's, each with its number of swaps. Orders with the same swaps
// give the same times, so only one of them is listed.
pub fn other_orders(flight: Flight) -> List<(Order, Size)> {
  var seen: List<List<(Job, Job)>> = [[]], orders = List<(Order, Size)>()
  for order in all_orders {
    swaps = swaps_in(flight, order)
    if seen.has(swaps) { continue }
    orders.push((order, swaps.size))
    seen.push(swaps)
  }

  orders
}

// The incompatible jobs, both still to start, that `order` has the other way round from the
// checklist. Each pair is the job that's first in turn, and the one that goes ahead of it.
fn swaps_in(flight: Flight, order: Order) -> List<(Job, Job)> {
  claim every first: Job, other: Job {
    if Int(first) < Int(other)
        and flight.rules().forbids(first, other)
        and is_swap(flight, order, first, other) {
      result.has((first, other))
    }
  }

  flight.rules().apart
    .map(((a, b)) => if Int(a) < Int(b) { (a, b) } else { (b, a) })
    .filter(((first, other)) => is_swap(flight, order, first, other))
}

fn is_swap(flight: Flight, order: Order, first: Job, other: Job) -> Bool {
  order.place_of(other) < order.place_of(first)
    and flight.progress(first) is :waiting
    and flight.progress(other) is :waiting
}

// Whether a job, or one that it needs, is still to start and is `blocked` until after `time`.
fn is_blocked_at(flight: Flight, blocked: PerJob<Minute>, job: Job, time: Minute) -> Bool {
  Job.all.any(
    held => (held == job or needs(job, held))
      and flight.progress(held) is :waiting
      and time < blocked.of(held)
  )
}
