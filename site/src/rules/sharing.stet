// Plays the apron forward from now, and hands out the stairs and buses as they come free.
import ./advice { can_start }
import ./equipment { Equipment, equipment_for, is_out_for, job_that_frees }
import ./flight { Flight }
import ./forecast {
  Forecast, Span, Waits, order_alone, other_orders, spans_in_order, takes_equipment,
}
import ./jobs { Job, PerJob, needs }
import ./log { Minute }
import ./order { Order }
import ./shift { Shift }

// The jobs that take equipment. Each needs the one before it, so a flight asks for one at a time,
// and a wait never moves a job that has had its own.
const takers = [Job.stairs, :unloading, :boarding]

// What's out of one kind of equipment. Stairs are `open` until their flight has its boarding bus,
// since it isn't known until then when they'll be back.
data Pool { stock: Int, open: Int = 0, returns: List<Minute> = [] }

// When fewer will be in use than there are, if that's known yet.
fn Pool.free_from(self, now: Minute) -> Minute? {
  spare = @stock - @open
  if spare <= 0 { return none }
  if @returns.size < spare { now } else { @returns[@returns.size - spare] }
}

fn Pool.expect_back(edit self, time: Minute) {
  @returns.insert(@returns.partition_point(other => other <= time), time)
}

// A flight that has equipment still to get.
type Turn {
  // Its place on the board.
  at: Int,
  order: Order,
  waits: Waits,
  spans: PerJob<Span>,

  // The job that it's in line for, and from when. It first asks as soon as it would in turn,
  // whatever its order, which shows whether the job had a wait that lets another go ahead.
  next: Job? = none,
  asks_from: Minute = 0,
  is_first_ask: Bool = true,

  // Whether the ticks let that job start now, without guessing that something overdue will come.
  is_ready: Bool = false,
}
  claim if @next is some(job) { takes_equipment(job) }

fn Turn.get_in_line(edit self, flight: Flight, job: Job, now: Minute) {
  proved require takes_equipment(job)

  var from = max(now, flight.open_hold(job)?.until else now)
  if flight.arrival() is none { from = max(from, flight.expected_in) }
  for other in Job.all {
    is_under_way = flight.progress(other) is :running(_) and flight.rules().links(job, other)
    if is_under_way or (needs(job, other) and takers.has(other)) {
      from = max(from, @spans.of(other).end)
    }
  }

  (@next, @asks_from, @is_first_ask) = (job, from, true)
  @is_ready = can_start(flight, job, now) and flight.open_hold(job) is none
}

fn Turn.refit(edit self, flight: Flight, now: Minute) {
  @spans = spans_in_order(flight, now, @order, @waits)
}

// The turns are listed in the order that they're served in.
data Apron { now: Minute, turns: List<Turn> = [], stairs: Pool, buses: Pool }

fn Apron.new(shift: Shift, now: Minute) -> Apron {
  var apron = Apron {
    now,
    stairs: Pool { stock: shift.stairs },
    buses: Pool { stock: shift.buses },
  }

  for at, flight in shift.flights {
    (order, waits) = (order_alone(flight, now), Waits())
    var turn = Turn { at, order, waits, spans: spans_in_order(flight, now, order, waits) }
    next = takers.first_where(job => flight.progress(job) is :waiting)
    for job in takers {
      if not is_out_for(flight, job) { continue }
      if job == :stairs and next is not none {
        apron.stairs.open += 1
      } else {
        apron.pool_for(job).expect_back(turn.spans.of(job_that_frees(job)).end)
      }
    }

    turn.get_in_line(flight, next else continue, now)
    apron.turns.push(turn)
  }

  apron.turns.sort_by(turn => shift.precedence(turn.at))
  apron
}

fn Apron.pool_for(self, job: Job) -> edit Pool {
  if equipment_for(job) == Equipment.stairs { @stairs } else { @buses }
}

type Offer { turn: Int, job: Job, time: Minute }
  claim takes_equipment(@job)

// The next time that equipment is free for a flight that's asking. In the present minute, a job
// that's ready by the ticks goes first.
fn Apron.next_offer(self) -> Offer? {
  (stairs, buses) = (@stairs.free_from(@now), @buses.free_from(@now))
  var best: Offer? = none, is_best_ready = false
  for index, turn in @turns {
    job = turn.next else continue
    time = max(turn.asks_from, (if job == :stairs { stairs } else { buses }) else continue)
    is_ready = turn.is_ready and time == @now
    if best is not some(rival) or time < rival.time or (is_ready and not is_best_ready) {
      (best, is_best_ready) = (Offer { turn: index, job, time }, is_ready)
    }
  }

  best
}

// The flight takes the equipment if its job can start then, and otherwise asks again when it can.
fn Apron.serve(edit self, flights: [Flight], offer: Offer) {
  (job, time, now) = (offer.job, offer.time, @now)
  edit turn = @turns[offer.turn]
  flight = flights[turn.at]
  if turn.is_first_ask and time > turn.asks_from { turn.waits.set_in_turn(job, time) }
  if time > turn.spans.of(job).start {
    turn.waits.set_until(job, time)
    turn.refit(flight, now)
  }

  (span, closed) = (turn.spans.of(job), turn.spans.of(:closing).end)
  if span.start > time {
    (turn.asks_from, turn.is_first_ask) = (span.start, false)
    return
  }

  turn.next = none
  if takers.first_where(it => needs(it, job)) is some(next) { turn.get_in_line(flight, next, now) }
  if job == :stairs { @stairs.open += 1 } else { @buses.expect_back(span.end) }
  if job == :boarding {
    @stairs.open -= 1
    @stairs.expect_back(closed)
  }
}

fn Apron.set_order(edit self, flights: [Flight], index: Int, order: Order) {
  edit turn = @turns[index]
  turn.order = order
  turn.refit(flights[turn.at], @now)
}

// How a flight's turn goes from here in some order, if no other flight changes its own.
fn Apron.try_order(self, flights: [Flight], index: Int, order: Order) -> Turn {
  var trial = copy self
  trial.set_order(flights, index, order)
  while trial.turns[index].next is not none {
    trial.serve(flights, trial.next_offer() else panic("whatever is out comes back"))
  }

  trial.turns[index]
}

// A flight that has no wait keeps its order. Otherwise it takes the quickest that's allowed, and
// then the one with the fewest swaps.
fn Apron.best_order(self, flights: [Flight], index: Int) -> Order {
  (flight, own) = (flights[@turns[index].at], @turns[index].order)
  as_is = @try_order(flights, index, own)
  if as_is.waits.until == @turns[index].waits.until { return own }

  var best = Order.checklist(), fewest = 0
  in_turn = if own == best { as_is } else { @try_order(flights, index, best) }
  var closed = in_turn.spans.of(:closing).end
  for (order, swaps) in worth_trying(flight, in_turn, @now) {
    waits = @try_order(flights, index, order).waits
    end = (Forecast.in_order(flight, @now, order, waits) else continue).spans.of(:closing).end
    if (end, swaps) < (closed, fewest) { (best, closed, fewest) = (order, end, swaps) }
  }

  best
}

// After a long wait, the checklist's order often has all else done by the time that boarding asks
// for its bus. No order that asks for its equipment at the same times can then be quicker.
fn worth_trying(flight: Flight, in_turn: Turn, now: Minute) -> List<(Order, Size)> {
  var waits = copy in_turn.waits
  waits.set_until(:boarding, none)
  asked = spans_in_order(flight, now, in_turn.order, waits)
  is_all_done = Job.all.all(
    job => job is (:boarding | :closing) or asked.of(job).end <= asked.of(:boarding).start
  )
  if not is_all_done { return other_orders(flight) }
  other_orders(flight).filter(((order, _)) => {
    spans = spans_in_order(flight, now, order, waits)
    takers.any(job => spans.of(job) != asked.of(job))
  })
}

// Plays on to the end. Each flight that's still `choosing` settles its order when it's first
// offered equipment, which is before its order can have affected any other flight.
fn Apron.play_out(take self, flights: [Flight], take choosing: List<Bool>) -> List<Turn> {
  while @next_offer() is some(offer) {
    if replace(edit choosing[offer.turn], false) {
      @set_order(flights, offer.turn, @best_order(flights, offer.turn))
    }

    @serve(flights, offer)
  }

  @turns
}

// Every flight's forecast, in the board's order, when they all share the stock.
pub fn share_out(shift: Shift, now: Minute) -> List<Forecast> {
  claim result.size == shift.flights.size
  claim every at in 0..result.size { result[at].starts_jobs_promptly(shift.flights[at], now) }
  claim every at in 0..result.size {
    any waits: Waits { result[at].is_true_to(shift.flights[at], now, waits) }
  }

  var start = Apron(shift, now), is_first_try = true
  loop {
    turns = (copy start).play_out(shift.flights, List.filled(start.turns.size, is_first_try))
    var forecasts = List<Forecast>(), refused = List<Int>()
    for at, flight in shift.flights {
      invariant if refused.is_empty() {
        forecasts.size == at and every done in 0..at {
          forecasts[done].starts_jobs_promptly(shift.flights[done], now)
            and any waits: Waits { forecasts[done].is_true_to(shift.flights[done], now, waits) }
        }
      }

      match turns.first_where(turn => turn.at == at) {
        none => forecasts.push(Forecast(flight, now))
        some(turn) => match Forecast.in_order(flight, now, turn.order, turn.waits) {
          some(forecast) => forecasts.push(forecast)
          none => refused.push(at)
        }
      }
    }

    if refused.is_empty() { return forecasts }

    // A later choice can take away a flight's reason for going out of turn. It then goes back to
    // the checklist's order, which is always allowed, so this ends.
    is_first_try = false
    for index, turn in turns {
      order = if refused.has(turn.at) { Order.checklist() } else { turn.order }
      start.set_order(shift.flights, index, order)
    }
  }
}
