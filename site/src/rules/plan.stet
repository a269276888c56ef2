// The one plan for the apron: every flight's forecast, and who has the stairs and buses when.
import ./advice { is_due_to_start, prompts, take_slot }
import ./equipment {
  Equipment, PerEquipment, Stock, equipment_for, has_now, is_out_for, job_that_frees,
}
import ./flight { Flight, Slot }
import ./forecast { Forecast }
import ./jobs { Job, needs }
import ./log { Minute }
import ./sharing { share_out }
import ./shift { Shift }

// A flight's time with some equipment. It `is_out` if the ticks say so, and is otherwise to come.
pub data Loan {
  equipment: Equipment,
  id: Int,
  number: Text,
  job: Job,
  from: Minute,
  until: Minute,
  is_out: Bool,
}

pub type Plan {
  pub readonly now: Minute,
  stock: PerEquipment<Stock>,

  // By each flight's id.
  forecasts: Map<Int, Forecast>,

  // In the order that they begin.
  loans: List<Loan>,
}

pub fn Plan.new(shift: Shift, now: Minute) -> Plan {
  // In the forecast that the page shows for a flight, only stairs, unloading and boarding can wait
  // for equipment. It's found by its id, which no other flight has.
  claim every at, flight in shift.flights {
    if every later in at + 1..shift.flights.size { shift.flights[later].id != flight.id } {
      result.forecasts.has(flight.id)
        and result.forecast(flight.id).starts_jobs_promptly(flight, now)
    }
  }

  forecasts = serve(shift, share_out(shift, now))
  var by_id = Map<Int, Forecast>()
  for at, flight in shift.flights {
    invariant every done in 0..at {
      id = shift.flights[done].id
      if every later in done + 1..at { shift.flights[later].id != id } {
        by_id.get(id) == forecasts[done]
      }
    }

    by_id[flight.id] = forecasts[at]
  }

  loans = loans_of(shift, forecasts)
  Plan { now, stock: shift.stock(), forecasts: by_id, loans }
}

pub fn Plan.forecast(self, id: Int) -> read Forecast {
  @forecasts.get(id) else panic("a plan has every flight of its shift")
}

// A slot notes when the plan has the aircraft ready, waits and all.
pub fn enter_slot(edit shift: Shift, id: Int, time: Minute, now: Minute) {
  claim if succeeds {
    before = (old shift).flight(id)
    if before.departure() is none and time != before.slot_time() {
      shift.flight(id).slot == Slot { time, ready_then: Plan(old shift, now).forecast(id).ready }
    }
  }

  plan = Plan(shift, now)
  edit flight = shift.flight(id)
  take_slot(edit flight, time, plan.forecast(id))
}

// Notes in their forecasts which flights may take their equipment now.
fn serve(shift: Shift, forecasts: [Forecast]) -> List<Forecast> {
  proved require forecasts.size == shift.flights.size
  claim result.size == forecasts.size
  claim every at in 0..result.size {
    result[at] == Forecast { ..forecasts[at], is_served: result[at].is_served }
  }

  // No other flight is prompted to take any.
  claim every at in 0..result.size {
    every prompt in prompts(shift.flights[at], result[at]) {
      if prompt.move == :start and equipment_for(prompt.job) is some(equipment) {
        served_now(shift, forecasts, equipment).has(at)
      }
    }
  }

  (stairs, buses) = (served_now(shift, forecasts, :stairs), served_now(shift, forecasts, :buses))
  List.filled_by(forecasts.size, at => Forecast {
    ..forecasts[at],
    is_served: stairs.has(at) or buses.has(at),
  })
}

// The places on the board of the flights that may take some equipment now. A forecast expects
// what's overdue to be back at any moment, but only what has been ticked free is given out.
fn served_now(shift: Shift, forecasts: [Forecast], equipment: Equipment) -> List<Int> {
  proved require forecasts.size == shift.flights.size
  claim every at in result {
    0 <= at < forecasts.size and is_asking(shift.flights[at], forecasts[at], equipment)
  }

  // No more is given out than there is, counting any that was started anyway.
  spec out = shift.flights.count(flight => has_now(flight, equipment))
  claim result.is_empty() or out + result.size <= shift.stock().of(equipment)

  // A flight that asks only goes without if it's all given out, to flights that come before it.
  claim every at in 0..forecasts.size {
    if is_asking(shift.flights[at], forecasts[at], equipment) and not result.has(at) {
      out + result.size >= shift.stock().of(equipment)
        and every other in result { goes_before(shift, other, at) }
    }
  }

  var asking = List<Int>()
  for at, flight in shift.flights {
    invariant every done in 0..at {
      if is_asking(shift.flights[done], forecasts[done], equipment) { asking.has(done) }
    }

    if is_asking(flight, forecasts[at], equipment) { asking.push(at) }
  }

  asking.sort_by(at => shift.precedence(at))
  asking.truncate(shift.free(equipment))
  asking
}

// “Serve first” goes first, then the flight that's due out first, and then the first on the board.
spec fn goes_before(shift: Shift, at: Int, other: Int) -> Bool {
  (some(mine), some(theirs)) = (shift.flights.get(at), shift.flights.get(other)) else return false
  if (shift.served_first == mine.id) != (shift.served_first == theirs.id) {
    return shift.served_first == mine.id
  }

  mine.due_out < theirs.due_out or (mine.due_out == theirs.due_out and at < other)
}

// Whether a job would be prompted now, if it had its equipment.
fn is_asking(flight: Flight, forecast: Forecast, equipment: Equipment) -> Bool {
  Job.all.any(job => equipment_for(job) == equipment and is_due_to_start(flight, forecast, job))
}

fn loans_of(shift: Shift, forecasts: [Forecast]) -> List<Loan> {
  var loans = List<(Int, Loan)>()
  for at, flight in shift.flights {
    for job in Job.all {
      equipment = equipment_for(job) else continue
      is_out = is_out_for(flight, job)
      if not is_out and flight.progress(job) is not :waiting { continue }
      spans = forecasts[at].spans
      (from, until) = (spans.of(job).start, spans.of(job_that_frees(job)).end)
      loan = Loan { equipment, id: flight.id, number: flight.number, job, from, until, is_out }
      loans.push((at, loan))
    }
  }

  loans.sort_by(((at, loan)) => {
    is_ready = is_due_to_start(shift.flights[at], forecasts[at], loan.job)
    (loan.from, not is_ready, shift.precedence(at))
  })

  loans.map(it => it.1)
}

// Who has this equipment now, with the first to give it back first.
pub fn Plan.holders(self, equipment: Equipment) -> List<Loan> {
  @loans.filter(loan => loan.equipment == equipment and loan.is_out).sorted_by(loan => loan.until)
}

pub fn Plan.queue(self, equipment: Equipment) -> List<Loan> {
  @loans.filter(loan => loan.equipment == equipment and not loan.is_out)
}

// A job's wait for equipment, which may be still to come. It's `behind` the loan that will be the
// first to leave some free, though that may go to other flights before this job's `start`.
pub data EquipmentWait { job: Job, behind: Loan, start: Minute, has_begun: Bool }

// A job has a wait if other flights have all of its equipment right up to its start. It also has
// one if they have it all now that it's its turn, even if a job that went ahead will outlast that.
pub fn Plan.wait(self, flight: Flight, job: Job) -> EquipmentWait? {
  equipment = try equipment_for(job)
  if flight.progress(job) is not :waiting { return none }
  forecast = @forecast(flight.id)
  others = @loans.filter(loan => loan.equipment == equipment and loan.id != flight.id)
  stock = @stock.of(equipment)

  needed = Job.all.filter(other => needs(job, other))
  var ready = max(max(@now, forecast.arrival), flight.open_hold(job)?.until else @now)
  for other in needed { ready = max(ready, forecast.spans.of(other).end) }

  start = forecast.spans.of(job).start
  var since = start
  while since > ready and in_the_way(others, stock, since - 1, @now) is not none { since -= 1 }
  is_ready = flight.arrival() is not none
    and flight.open_hold(job) is none
    and needed.all(other => flight.progress(other).is_done_by(@now))
  is_its_turn = if is_due_to_start(flight, forecast, job) {
    not forecast.is_served
  } else {
    is_ready
      and Job.all[..Int(job)].all(
        first => not flight.rules().forbids(job, first) or flight.progress(first).is_done_by(@now)
      )
  }

  if is_its_turn and in_the_way(others, stock, @now, @now) is not none {
    since = @now
  } else if since == start {
    return none
  }

  has_begun = is_ready and since == @now
  EquipmentWait { job, behind: try in_the_way(others, stock, since, @now), start, has_begun }
}

// If these loans take the whole stock in a minute, the one whose end will leave some free. That's
// one that's really out, if those are enough.
fn in_the_way(loans: [Loan], stock: Int, minute: Minute, now: Minute) -> Loan? {
  current = loans.filter(it => it.from <= minute < it.until or (it.is_out and minute == now))
  out = current.filter(loan => loan.is_out)
  blocking = (if out.size >= stock { out } else { current }).sorted_by(loan => loan.until)
  if blocking.size < stock { none } else { blocking[blocking.size - stock] }
}
