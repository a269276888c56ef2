// Plays the apron forward from now, and hands out the stairs and buses as they come free.
import ./advice { can_start }
import ./availability { Availability, takes_equipment }
import ./equipment { Equipment, PerEquipment, equipment_for, is_out_for, job_that_frees }
import ./flight { Flight }
import ./forecast { Forecast, order_alone, other_orders, spans_in_order }
import ./jobs { Job, PerJob, needs }
import ./log { Minute, Span }
import ./order { Order }
import ./shift { Shift }

// The jobs that take equipment. Each needs the one before it, so a flight asks for one at a time,
// and a wait never moves a job that has had its own.
const takers = [Job.stairs, :unloading, :boarding]

fn taken_by(job: Job) -> Equipment { equipment_for(job) else panic("it's one of the takers") }

// What's out of one kind of equipment. Stairs are `open` until their flight has its boarding bus,
// since it isn't known until then when they'll be back.
data Pool { stock: Int, open: Int = 0, returns: List<Minute> = [] }

// When fewer will be in use than there are, if that's known yet.
fn Pool.free_from(self, now: Minute) -> Minute? {
  spare = @stock - @open
  if spare <= 0 { return none }
  if @returns.size < spare { now } else { @returns[@returns.size - spare] }
}

fn Pool.expect_back(edit self, time: Minute) {
  @returns.insert(@returns.partition_point(other => other <= time), time)
}

// A flight that has equipment still to get.
type Contender {
  // Its place on the board.
  at: Int,
  order: Order,
  availability: Availability,
  spans: PerJob<Span>,

  // The job that it's in line for, and from when. It first asks as soon as it would in turn,
  // whatever its order, which shows whether the job had a wait that lets another go ahead.
  next: Job? = none,
  asks_from: Minute = 0,
  is_first_ask: Bool = true,

  // Whether the ticks let that job start now, without guessing that something overdue will come.
  is_ready: Bool = false,
}
  claim if @next is some(job) { takes_equipment(job) }

fn Contender.get_in_line(edit self, flight: Flight, job: Job, now: Minute) {
  proved require takes_equipment(job)

  var from = max(now, flight.open_hold(job)?.until else now)
  if flight.arrival() is none { from = max(from, flight.expected_in) }
  for other in Job.all {
    is_under_way = flight.progress(other) is :running(_) and flight.rules().links(job, other)
    if is_under_way or (needs(job, other) and takers.has(other)) {
      from = max(from, @spans.of(other).end)
    }
  }

  (@next, @asks_from, @is_first_ask) = (job, from, true)
  @is_ready = can_start(flight, job, now) and flight.open_hold(job) is none
}

fn Contender.refit(edit self, flight: Flight, now: Minute) {
  @spans = spans_in_order(flight, now, @order, @availability)
}

// The contenders are listed in the order that they're served in.
data Apron { now: Minute, contenders: List<Contender> = [], pools: PerEquipment<Pool> }

fn Apron.new(shift: Shift, now: Minute) -> Apron {
  var apron = Apron { now, pools: shift.stock().map(stock => Pool { stock }) }
  for at, flight in shift.flights {
    (order, availability) = (order_alone(flight, now), Availability())
    var contender = Contender {
      at,
      order,
      availability,
      spans: spans_in_order(flight, now, order, availability),
    }

    next = takers.first_where(job => flight.progress(job) is :waiting)
    for job in takers {
      if not is_out_for(flight, job) { continue }
      if job == :stairs and next is not none {
        apron.pools.stairs.open += 1
      } else {
        apron.pools.of(taken_by(job)).expect_back(contender.spans.of(job_that_frees(job)).end)
      }
    }

    contender.get_in_line(flight, next else continue, now)
    apron.contenders.push(contender)
  }

  apron.contenders.sort_by(contender => shift.precedence(contender.at))
  apron
}

type Offer { contender: Int, job: Job, time: Minute }
  claim takes_equipment(@job)

// The next time that equipment is free for a flight that's asking. In the present minute, a job
// that's ready by the ticks goes first.
fn Apron.next_offer(self) -> Offer? {
  free_from = @pools.map(pool => pool.free_from(@now))
  var best: Offer? = none, is_best_ready = false
  for index, contender in @contenders {
    job = contender.next else continue
    time = max(contender.asks_from, free_from.of(taken_by(job)) else continue)
    is_ready = contender.is_ready and time == @now
    if best is not some(rival) or time < rival.time or (is_ready and not is_best_ready) {
      (best, is_best_ready) = (Offer { contender: index, job, time }, is_ready)
    }
  }

  best
}

// The flight takes the equipment if its job can start then, and otherwise asks again when it can.
fn Apron.serve(edit self, flights: [Flight], offer: Offer) {
  (job, time, now) = (offer.job, offer.time, @now)
  edit contender = @contenders[offer.contender]
  flight = flights[contender.at]
  if contender.is_first_ask and time > contender.asks_from {
    contender.availability.set_in_turn(job, time)
  }

  if time > contender.spans.of(job).start {
    contender.availability.set_from(job, time)
    contender.refit(flight, now)
  }

  (span, closed) = (contender.spans.of(job), contender.spans.of(:closing).end)
  if span.start > time {
    (contender.asks_from, contender.is_first_ask) = (span.start, false)
    return
  }

  contender.next = none
  if takers.first_where(it => needs(it, job)) is some(next) {
    contender.get_in_line(flight, next, now)
  }

  if job == :stairs { @pools.stairs.open += 1 } else { @pools.buses.expect_back(span.end) }
  if job == :boarding {
    @pools.stairs.open -= 1
    @pools.stairs.expect_back(closed)
  }
}

fn Apron.set_order(edit self, flights: [Flight], index: Int, order: Order) {
  edit contender = @contenders[index]
  contender.order = order
  contender.refit(flights[contender.at], @now)
}

// How a flight's turn goes from here in some order, if no other flight changes its own.
fn Apron.try_order(self, flights: [Flight], index: Int, order: Order) -> Contender {
  var trial = copy self
  trial.set_order(flights, index, order)
  while trial.contenders[index].next is not none {
    trial.serve(flights, trial.next_offer() else panic("whatever is out comes back"))
  }

  trial.contenders[index]
}

// A flight that has no wait keeps its order. Otherwise it takes the quickest that's allowed, and
// then the one with the fewest swaps.
fn Apron.best_order(self, flights: [Flight], index: Int) -> Order {
  (flight, own) = (flights[@contenders[index].at], @contenders[index].order)
  as_is = @try_order(flights, index, own)
  if as_is.availability.from == @contenders[index].availability.from { return own }

  var best = Order.checklist(), fewest = 0
  in_turn = if own == best { as_is } else { @try_order(flights, index, best) }
  var closed = in_turn.spans.of(:closing).end
  for (order, swaps) in worth_trying(flight, in_turn, @now) {
    availability = @try_order(flights, index, order).availability
    end = (Forecast.in_order(flight, @now, order, availability) else continue).spans.of(
      :closing
    ).end
    if (end, swaps) < (closed, fewest) { (best, closed, fewest) = (order, end, swaps) }
  }

  best
}

// After a long wait, the checklist's order often has all else done by the time that boarding asks
// for its bus. No order that asks for its equipment at the same times can then be quicker.
fn worth_trying(flight: Flight, in_turn: Contender, now: Minute) -> List<(Order, Size)> {
  var availability = copy in_turn.availability
  availability.set_from(:boarding, none)
  asked = spans_in_order(flight, now, in_turn.order, availability)
  is_all_done = Job.all.all(
    job => job is (:boarding | :closing) or asked.of(job).end <= asked.of(:boarding).start
  )
  if not is_all_done { return other_orders(flight) }
  other_orders(flight).filter(((order, _)) => {
    spans = spans_in_order(flight, now, order, availability)
    takers.any(job => spans.of(job) != asked.of(job))
  })
}

// Plays on to the end. Each flight that's still `choosing` settles its order when it's first
// offered equipment, which is before its order can have affected any other flight.
fn Apron.play_out(take self, flights: [Flight], take choosing: List<Bool>) -> List<Contender> {
  while @next_offer() is some(offer) {
    if replace(edit choosing[offer.contender], false) {
      @set_order(flights, offer.contender, @best_order(flights, offer.contender))
    }

    @serve(flights, offer)
  }

  @contenders
}

// Every flight's forecast, in the board's order, when they all share the stock.
pub fn share_out(shift: Shift, now: Minute) -> List<Forecast> {
  claim result.size == shift.flights.size
  claim every at in 0..result.size { result[at].starts_jobs_promptly(shift.flights[at], now) }
  claim every at in 0..result.size {
    any availability: Availability { result[at].is_true_to(shift.flights[at], now, availability) }
  }

  var start = Apron(shift, now), is_first_try = true
  loop {
    contenders =
      (copy start).play_out(shift.flights, List.filled(start.contenders.size, is_first_try))
    var forecasts = List<Forecast>(), refused = List<Int>()
    for at, flight in shift.flights {
      invariant if refused.is_empty() {
        forecasts.size == at and every done in 0..at {
          forecasts[done].starts_jobs_promptly(shift.flights[done], now)
            and any availability: Availability {
              forecasts[done].is_true_to(shift.flights[done], now, availability)
            }
        }
      }

      match contenders.first_where(contender => contender.at == at) {
        none => forecasts.push(Forecast(flight, now))
        some(contender) => match Forecast.in_order(
          flight, now, contender.order, contender.availability,
        ) {
          some(forecast) => forecasts.push(forecast)
          none => refused.push(at)
        }
      }
    }

    if refused.is_empty() { return forecasts }

    // A later choice can take away a flight's reason for going out of turn. It then goes back to
    // the checklist's order, which is always allowed, so this ends.
    is_first_try = false
    for index, contender in contenders {
      order = if refused.has(contender.at) { Order.checklist() } else { contender.order }
      start.set_order(shift.flights, index, order)
    }
  }
}
