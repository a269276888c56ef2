// What the coordinator should do now: which jobs to start, which crews to call, and whether to ask
// for a later slot.
import ./by_the_log { is_slots_minute }
import ./equipment { equipment_for }
import ./flight { Flight, Slot }
import ./forecast { Forecast }
import ./jobs { Job, needs }
import ./log { Minute }

// An aircraft may leave this many minutes after its slot. Slots are given out at round times.
pub const slot_tolerance = 10
const slot_step = 5

pub type Move = start | call
pub data Prompt { move: Move, job: Job }

// Whether starting a job now would keep the rules, whether or not it's the best one to start.
pub fn can_start(flight: Flight, job: Job, now: Minute) -> Bool {
  arrival = flight.arrival() else return false
  arrival <= now and flight.progress(job) is :waiting and Job.all.all(other => {
    is_in_the_way = needs(job, other)
      or (flight.rules().forbids(job, other) and flight.progress(other) is not :waiting)
    not is_in_the_way or flight.progress(other).is_done_by(now)
  })
}

// When a job's crew should be called, if that's still to do.
pub fn call_time(flight: Flight, forecast: Forecast, job: Job) -> Minute? {
  claim if job == :fueling and not flight.needs_fuel() { result is none }

  if job.crew is none or flight.called.has(job) or flight.progress(job) is not :waiting {
    return none
  }

  forecast.spans.of(job).start - flight.rules().notice.of(job)
}

pub fn is_due_to_start(flight: Flight, forecast: Forecast, job: Job) -> Bool {
  can_start(flight, job, forecast.now)
    and flight.open_hold(job) is none
    and forecast.spans.of(job).start <= forecast.now
}

fn is_due(flight: Flight, forecast: Forecast, prompt: Prompt) -> Bool {
  match prompt.move {
    :start => is_due_to_start(flight, forecast, prompt.job)
      and (forecast.is_served or equipment_for(prompt.job) is none)
    :call => call_time(flight, forecast, prompt.job) is some(time) and time <= forecast.now
  }
}

// Whether two prompts can't be shown together.
fn clash(flight: Flight, a: Prompt, b: Prompt) -> Bool {
  a.job == b.job or flight.rules().forbids(a.job, b.job)
}

// Everything that's due, with starts before calls. One that clashes with an earlier one is kept
// back until that has been done.
pub fn prompts(flight: Flight, forecast: Forecast) -> List<Prompt> {
  claim every a in result {
    every b in result { not flight.rules().forbids(a.job, b.job) }
  }

  // Nobody is told to start a job beside an incompatible one that's under way.
  claim every prompt in result {
    every other: Job {
      if prompt.move == :start and flight.progress(other) is :running(_) {
        not flight.rules().forbids(prompt.job, other)
      }
    }
  }

  // Nor one that can't or needn't be started: the aircraft is in, and all that the job needs is
  // done.
  claim every prompt in result {
    flight.progress(prompt.job) is :waiting
      and if prompt.move == :start {
        flight.arrival() is not none
          and flight.open_hold(prompt.job) is none
          and every needed: Job {
            if needs(prompt.job, needed) { flight.progress(needed).is_done_by(forecast.now) }
          }
      }
  }

  // Nor one whose stairs or bus it hasn't been given.
  claim every prompt in result {
    if prompt.move == :start and equipment_for(prompt.job) is not none { forecast.is_served }
  }

  // A flight that needs no fuel is never told to call its truck, or to start fueling.
  claim flight.needs_fuel() or every prompt in result { prompt.job != :fueling }

  // Just what's due is shown, unless something that clashes with it is.
  claim every prompt in result { is_due(flight, forecast, prompt) }
  claim every prompt in candidates() {
    if is_due(flight, forecast, prompt) { result.any(other => clash(flight, other, prompt)) }
  }

  var shown = List<Prompt>()
  for prompt in candidates() {
    is_free = not shown.any(other => clash(flight, other, prompt))
    if is_free and is_due(flight, forecast, prompt) { shown.push(prompt) }
  }

  shown
}

fn candidates() -> List<Prompt> {
  Job.all.map(job => Prompt { move: :start, job }) + Job.all.map(job => Prompt { move: :call, job })
}

pub type SlotAdvice = keep(spare: Int) | request(time: Minute)

pub fn slot_advice(flight: Flight, forecast: Forecast) -> SlotAdvice {
  claim match result {
    :keep(spare) => spare >= 0 and forecast.ready + spare == flight.slot_time() + slot_tolerance
    :request(time) => forecast.ready > flight.slot_time() + slot_tolerance
      and forecast.ready <= time < forecast.ready + 5
      and time % 5 == 0
  }

  spare = flight.slot_time() + slot_tolerance - forecast.ready
  if spare >= 0 { return :keep(spare) }
  :request(forecast.ready + (-forecast.ready).floor_mod(slot_step))
}

pub fn is_due_in(flight: Flight, now: Minute) -> Bool {
  flight.arrival() is none and flight.expected_in <= now
}

pub fn is_due_out(flight: Flight, now: Minute) -> Bool {
  flight.departure() is none
    and flight.progress(:closing).is_done_by(now)
    and flight.slot_time() <= now
}

// How many things about a flight are waiting for the coordinator.
pub fn count_to_do(flight: Flight, forecast: Forecast) -> Int {
  if flight.departure() is not none { return 0 }
  now = forecast.now
  others = [
    is_due_in(flight, now),
    is_due_out(flight, now),
    slot_advice(flight, forecast) is :request(_),
  ]
  lapsed_holds = flight.holds.count(hold => hold.is_open and hold.until <= now)
  prompts(flight, forecast).size + lapsed_holds + others.count(is_true => is_true)
}

pub fn take_slot(edit flight: Flight, time: Minute, forecast: Forecast) {
  // A slot keeps the forecast from when it was given. Entering the same time again isn't a new
  // slot, and nor is correcting one once the aircraft has left.
  claim flight.slot
    == if time == (old flight).slot_time() {
      old flight.slot
    } else if flight.departure() is not none and old flight.slot is some(given) {
      Slot { time, ready_then: given.ready_then }
    } else {
      Slot { time, ready_then: forecast.ready }
    }

  // The slot that a new one replaces is kept.
  spec is_new = time != (old flight).slot_time() and (old flight).departure() is none
  claim flight.earlier_slots
    == if is_new and old flight.slot is some(replaced) {
      old flight.earlier_slots + [replaced]
    } else {
      old flight.earlier_slots
    }

  claim flight == Flight { ..old flight, slot: flight.slot, earlier_slots: flight.earlier_slots }

  // Putting a slot later takes no minute away from the slots, whenever the aircraft is closed up.
  claim every closed: Minute, minute: Minute {
    if time >= (old flight).slot_time()
        and is_slots_minute(old flight.slot, old flight.earlier_slots, closed, minute) {
      is_slots_minute(flight.slot, flight.earlier_slots, closed, minute)
    }
  }

  if time == flight.slot_time() { return }
  corrected = if flight.departure() is none { none } else { flight.slot }
  ready_then = corrected?.ready_then else forecast.ready
  if corrected is none and flight.slot is some(replaced) { flight.earlier_slots.push(replaced) }
  flight.slot = Slot { time, ready_then }
}
