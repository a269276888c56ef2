// Divides a departure's delay among its causes.
//
// The turn is replayed without any of its slips. Then the late arrival is put back, and after it
// each slip along the chain that departure waited for, in the order that they happened. Each is
// charged with the minutes by which it makes the replay leave later. A slip that's off the chain is
// never put back, and one that spare time soaks up moves nothing, so neither is charged.
// Whatever moves the replay through the slot's minutes, those are the slot's.
import ./flight { Flight, Reason, minutes_held }
import ./forecast { Span, standard_turn }
import ./history { History }
import ./jobs { Job, needs }
import ./ledger { Cause, Ledger }
import ./replay { charge_chain, is_fair, is_within_slips, fair_in_the_end }

// Each cause with its minutes, in the order that they came about.
pub fn divide_delay(flight: Flight) -> Map<Cause, Int> {
  // The minutes add up exactly to the delay, and none is a credit that hides another.
  claim result.values().sum() == max(0, (flight.departure() else flight.due_out) - flight.due_out)
  claim every _, minutes in result { minutes > 0 }

  // A job that held nothing up gets no blame of any kind.
  claim every cause, _ in result {
    if cause.job() is some(job) { held_anything_up(flight, job) }
  }

  // Unless it was on hold itself, a job isn't charged for its wait for one that it needs.
  claim every job: Job, needed: Job {
    if needs(job, needed) and not flight.holds.any(hold => hold.job == job) {
      (result.get(:late_start(job)) else 0) + (result.get(:lost_turn(job)) else 0)
        <= minutes_between(flight, needed, job)
    }
  }

  // Nor is any job charged for the time before the aircraft was in, even if it needs no other.
  claim every job: Job {
    if not flight.holds.any(hold => hold.job == job) {
      (result.get(:late_start(job)) else 0) + (result.get(:lost_turn(job)) else 0)
        <= minutes_from_arrival(flight, job)
    }
  }

  // Held or not, a job's start is only late from when nothing stood in its way.
  claim every job: Job {
    if flight.has_holds_in_order(job) {
      is_within_wait(flight, job, result.get(:late_start(job)) else 0)
    }
  }

  // A hold is charged with no more minutes than it kept its job from starting.
  claim every job: Job, reason: Reason {
    (result.get(:held(job, reason)) else 0) <= minutes_on_hold(flight, job, reason)
  }

  // No overrun, late arrival or wait on the stand is charged with more minutes than it lasted.
  claim every job: Job { (result.get(:overrun(job)) else 0) <= flight.overrun(job) }
  claim if flight.arrival() is some(arrival) {
    (result.get(:late_arrival) else 0) <= max(0, arrival - flight.due_in)
  }

  claim if flight.departure() is some(left) and flight.progress(:closing).end() is some(closed) {
    (result.get(:late_push) else 0) <= left - closed
  }

  // The slot gets just its own minutes, so the other causes share only the rest.
  claim (result.get(:slot) else 0) == slot_minutes(flight)

  // Nobody is to blame if the aircraft was forecast to be on time, and then left by its slot.
  claim if flight.slot is some(slot) and flight.departure() is some(left) {
    if slot.ready_then <= flight.due_out and left <= slot.time {
      every cause, _ in result { cause == :slot }
    }
  }

  history = History.of(flight) else return Map()
  var ledger = Ledger(flight.due_out, history.departure, slot_span(flight, history))
  turn = history.fair_turn()
  ledger.charge(:tight_schedule, min(history.arrival, flight.due_in) + turn)
  ledger.charge(:late_arrival, history.arrival + turn)
  charge_chain(edit ledger, flight, history)
  ledger.charge(:late_push, history.departure)
  proof the_chain_held_things_up(flight, history)
  prove ledger.slot == slot_span(flight, history) and ledger.due == flight.due_out
  prove ledger.reached == max(flight.due_out, history.departure)
  prove ledger.charged(:slot) == slot_minutes(flight)
  proof waits_are_true_to_the_log(ledger, flight, history)
  prove every cause, _ in ledger.shares { cause.job() is none or cause.is_on(history.chain()) }
  ledger.shares
}

// The slot's minutes run up to it from when the aircraft was forecast to be ready, or from when it
// was closed up and waiting, if that was sooner.
fn slot_span(flight: Flight, history: History) -> Span {
  slot = flight.slot else return Span { start: flight.due_out, end: flight.due_out }
  Span { start: min(slot.time, min(slot.ready_then, history.end(:closing))), end: slot.time }
}

// The minutes of delay before the slot in which the aircraft was ready, or had been forecast to be.
spec fn slot_minutes(flight: Flight) -> Int {
  (some(slot), some(closed), some(left)) =
    (flight.slot, flight.progress(:closing).end(), flight.departure()) else return 0
  max(0, min(slot.time, left) - max(flight.due_out, min(slot.ready_then, closed)))
}

spec fn minutes_between(flight: Flight, earlier: Job, job: Job) -> Int {
  (:done(_, end), :done(start, _)) = (flight.progress(earlier), flight.progress(job)) else return 0
  start - end
}

spec fn minutes_from_arrival(flight: Flight, job: Job) -> Int {
  (some(arrival), :done(start, _)) = (flight.arrival(), flight.progress(job)) else return 0
  start - arrival
}

spec fn is_within_wait(flight: Flight, job: Job, minutes: Int) -> Bool {
  minutes <= minutes_from_arrival(flight, job) and every earlier: Job {
    if waited_for(flight, job, earlier) { minutes <= minutes_between(flight, earlier, job) }
  }
}

// How long a job was on hold for one reason, from the aircraft's arrival until it started.
spec fn minutes_on_hold(flight: Flight, job: Job, reason: Reason) -> Int {
  (some(arrival), :done(start, _)) = (flight.arrival(), flight.progress(job)) else return 0
  minutes_held(flight.holds, job, reason, arrival, start)
}

// Whether, by the log, `job` had to wait for `earlier`.
spec fn waited_for(flight: Flight, job: Job, earlier: Job) -> Bool {
  (:done(start, end), :done(its_start, its_end)) =
    (flight.progress(job), flight.progress(earlier)) else return false
  flight.rules().links(job, earlier)
    and its_end <= start
    and (its_start < end or Int(earlier) < Int(job))
}

// A job held something up if it was closing up, or if another job was left waiting for it when
// everything else that it had to wait for was done, or would have been if it hadn't been overtaken.
spec fn held_anything_up(flight: Flight, job: Job) -> Bool {
  opaque

  job == :closing or any next: Job {
    held_up(flight, job, next) or held_up_overtaken(flight, job, next)
  }
}

spec fn held_up(flight: Flight, job: Job, next: Job) -> Bool {
  end = flight.progress(job).end() else return false
  waited_for(flight, next, job) and every other: Job {
    if waited_for(flight, next, other) { flight.progress(other).is_done_by(end) }
  }
}

// `next` was held up by a job that the plan has after it, and `job` ended last of those it needs.
spec fn held_up_overtaken(flight: Flight, job: Job, next: Job) -> Bool {
  end = flight.progress(job).end() else return false
  plan = standard_turn(flight.rules()).spans
  needs(next, job)
    and (every other: Job {
      if needs(next, other) { flight.progress(other).is_done_by(end) }
    })
    and any ahead: Job {
      held_up(flight, ahead, next) and plan.of(next).start < plan.of(ahead).start
    }
}

proof fn the_chain_held_things_up(flight: Flight, history: History) {
  require history.is_true_of(flight)
  claim every job in history.chain() { held_anything_up(flight, job) }

  prove every next: Job, job: Job {
    if history.last_awaited(next) == job { held_up(flight, job, next) }
  }

  prove every next: Job, job: Job {
    if history.need_behind_overtaker(next) == job { held_up_overtaken(flight, job, next) }
  }
}

proof fn waits_are_true_to_the_log(ledger: Ledger, flight: Flight, history: History) {
  require history.is_true_of(flight) and is_fair(ledger, flight, history, Job.all)
  claim every job: Job { ledger.charged(:overrun(job)) <= flight.overrun(job) }
  claim every job: Job, needed: Job {
    if needs(job, needed) and not flight.holds.any(hold => hold.job == job) {
      ledger.charged(:late_start(job)) + ledger.charged(:lost_turn(job))
        <= minutes_between(flight, needed, job)
    }
  }

  claim every job: Job {
    if not flight.holds.any(hold => hold.job == job) {
      ledger.charged(:late_start(job)) + ledger.charged(:lost_turn(job))
        <= minutes_from_arrival(flight, job)
    }
  }

  claim every job: Job {
    if flight.has_holds_in_order(job) {
      is_within_wait(flight, job, ledger.charged(:late_start(job)))
    }
  }

  claim every job: Job, reason: Reason {
    ledger.charged(:held(job, reason)) <= minutes_on_hold(flight, job, reason)
  }

  prove every job: Job { is_within_slips(ledger, flight, history, job) } by {
    fair_in_the_end(ledger, flight, history, job)
  }

  prove every job: Job {
    if not flight.holds.any(hold => hold.job == job) { flight.has_holds_in_order(job) }
  }

  prove every job: Job, earlier: Job {
    if waited_for(flight, job, earlier) { history.end(earlier) <= history.free_at(job) }
  }
}
