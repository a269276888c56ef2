// Divides a departure's delay among its causes.
//
// The turn is replayed without any of its slips. Then the late arrival is put back, and after it
// each slip along the chain that departure waited for, in the order that they happened. Each is
// charged with the minutes by which it makes the replay leave later. A slip that's off the chain is
// never put back, and one that spare time soaks up moves nothing, so neither is charged.
// Whatever moves the replay through the slots' minutes, those are the slots'.
import ./by_the_log {
  brisk, delay_before, held_up, held_up_departure, is_delay_with_no_slips, is_within_wait,
  kept_planned_order, kept_waiting, lead_to_closing, minutes_between, minutes_from_arrival,
  minutes_made_up, minutes_on_hold, minutes_past_spare_time, overran_while_awaited,
  quickest_in_any_order, quickest_turn, slot_minutes_before, is_slots_minute, was_left_behind,
}
import ./flight { Slot }
import ./history { History }
import ./jobs { Job, PerJob, needs }
import ./ledger { Cause, Ledger, is_within, minutes_within }
import ./log { Minute, Span }
import ./standard_turn { standard_turn_of }
import ./replay { Replay }
import ./turn { ReportedReason, Turn }

part proofs/blame

// Each cause with its minutes, in the order that they came about.
pub fn divide_turn(turn: Turn) -> Map<Cause, Int> {
  // The minutes add up exactly to the delay, and none is a credit that hides another.
  claim result.values().sum() == max(0, (turn.departure() else turn.due_out) - turn.due_out)
  claim every _, minutes in result { minutes > 0 }

  // A job that departure never waited for gets no blame of any kind.
  claim every cause, _ in result {
    if cause.job() is some(job) { held_up_departure(turn, job) }
  }

  // So fueling that wasn't needed gets none.
  claim turn.needs_fuel() or every cause, _ in result { cause.job() != Job.fueling }

  // Nor is a job charged for a slip that spare time soaked up.
  claim every job: Job {
    (result.get(:late_start(job)) else 0) + (result.get(:overrun(job)) else 0)
      <= minutes_past_spare_time(turn, job)
  }

  // Nor for the part of an overrun in which the job that it kept waiting was on hold anyway.
  claim every job: Job {
    if result.get(:overrun(job)) is some(minutes) { overran_while_awaited(turn, job, minutes) }
  }

  // Unless it was on hold itself, a job isn't charged for its wait for one that it needs.
  claim every job: Job, needed: Job {
    if needs(job, needed)
        and turn.progress(needed) is not :not_needed
        and not turn.holds.any(hold => hold.job == job) {
      (result.get(:late_start(job)) else 0) + (result.get(:lost_turn(job)) else 0)
        <= minutes_between(turn, needed, job)
    }
  }

  // Nor for the time before the aircraft was in, which covers a job that needs no other.
  claim every job: Job {
    if not turn.holds.any(hold => hold.job == job) {
      (result.get(:late_start(job)) else 0) + (result.get(:lost_turn(job)) else 0)
        <= minutes_from_arrival(turn, job)
    }
  }

  // A job has only lost its turn if it was left waiting for one that the plan has after it.
  claim every job: Job {
    if result.has(:lost_turn(job)) { was_left_behind(turn, job) }
  }

  // Held or not, a job's start is only late from when nothing stood in its way.
  claim every job: Job {
    if turn.has_holds_in_order(job) {
      is_within_wait(turn, job, result.get(:late_start(job)) else 0)
    }
  }

  // A hold is charged with no more minutes than it kept its job from starting.
  claim every job: Job, reason: ReportedReason {
    (result.get(:held(job, reason)) else 0) <= minutes_on_hold(turn, job, reason)
  }

  // No overrun, late arrival or wait on the stand is charged with more minutes than it lasted.
  claim every job: Job { (result.get(:overrun(job)) else 0) <= turn.overrun(job) }
  claim if turn.arrival() is some(arrival) {
    (result.get(:late_arrival) else 0) <= max(0, arrival - turn.due_in)
  }

  claim if turn.departure() is some(left) and turn.progress(:closing).end() is some(closed) {
    (result.get(:late_push) else 0) <= left - closed
  }

  // A tight schedule gets what the turn would have cost with the aircraft in on time. A late
  // arrival gets all that it adds to that, and a slow departure all that comes after closing up.
  claim if turn.arrival() is some(arrival) {
    is_delay_with_no_slips(turn, min(arrival, turn.due_in), result.get(:tight_schedule) else 0)
  }

  claim if turn.arrival() is some(arrival) {
    is_delay_with_no_slips(
      turn,
      arrival,
      (result.get(:tight_schedule) else 0) + (result.get(:late_arrival) else 0),
    )
  }

  claim if turn.departure() is some(left) and turn.progress(:closing).end() is some(closed) {
    (result.get(:late_push) else 0) == delay_before(turn, left) - delay_before(turn, closed)
  }

  // So a schedule that has room for the turn is never blamed. And in the simplest case, the airline
  // is told just how late its aircraft came in, less that schedule's spare time.
  spec spare = turn.due_out - turn.due_in - standard_turn_of(turn.log).ready
  claim if spare >= 0 { not result.has(:tight_schedule) }
  claim if turn.arrival() is some(arrival) and turn.departure() is some(left) {
    if spare >= 0
        and turn.slot is none
        and kept_planned_order(turn)
        and minutes_made_up(turn) == 0 {
      (result.get(:late_arrival) else 0)
        == max(0, min(arrival - turn.due_in - spare, left - turn.due_out))
    }
  }

  // The slots get just their own minutes, so the other causes share only the rest.
  claim (result.get(:slot) else 0) == slot_minutes_before(turn, turn.departure() else turn.due_out)

  // Nobody is to blame if the aircraft was forecast to be on time, and then left by its slot.
  claim if turn.slot is some(slot) and turn.departure() is some(left) {
    if slot.ready_then <= turn.due_out and left <= slot.time {
      every cause, _ in result { cause == :slot }
    }
  }

  history = History.of(turn.log) else return Map()
  replay = Replay(turn, history)
  var ledger = Ledger(turn.due_out, history.departure, slot_spans(turn, history.end(:closing)))
  charge_inherited(edit ledger, replay)
  replay.charge_chain(edit ledger)
  prove ledger.reached == max(turn.due_out, history.end(:closing))
  prove ledger.charged(:late_push) == 0
  proof counts_delay_before(ledger, turn, history, history.end(:closing))
  spec closed = ledger
  ledger.charge(:late_push, history.departure)
  proof counts_delay_before(ledger, turn, history, history.departure)
  proof the_chain_held_things_up(turn, history)
  prove ledger.reached == max(turn.due_out, history.departure)
  prove ledger.charged(:slot) == slot_minutes_before(turn, turn.departure() else turn.due_out)
  proof waits_are_true_to_the_log(closed, replay)
  proof slips_held_things_up(closed, replay)
  proof turns_were_really_lost(closed, replay)
  prove every cause, _ in ledger.shares { cause.job() is none or cause.is_on(history.chain()) }
  ledger.shares
}

// Replays the turn with no slips, first from an arrival on time and then from the real one.
fn charge_inherited(edit ledger: Ledger, replay: Replay) {
  proved require is_ledger_of(ledger, replay.turn, replay.history)
  proved require ledger.shares.is_empty() and ledger.reached == ledger.due
  claim ledger.continues(old ledger) and replay.is_fair(ledger, [])
  claim every cause: Cause {
    cause is (:tight_schedule | :late_arrival | :slot) or ledger.charged(cause) == 0
  }

  claim ledger.charged(:late_arrival) <= max(0, replay.history.arrival - replay.turn.due_in)
  claim is_delay_with_no_slips(
    replay.turn,
    min(replay.history.arrival, replay.turn.due_in),
    ledger.charged(:tight_schedule),
  )
  claim is_delay_with_no_slips(
    replay.turn,
    replay.history.arrival,
    ledger.charged(:tight_schedule) + ledger.charged(:late_arrival),
  )

  (turn, history, length) = (replay.turn, replay.history, replay.length())
  proof fair_turn_is_no_quicker(replay, length)
  on_time = min(history.arrival, turn.due_in)
  ledger.charge(:tight_schedule, on_time + length)
  proof counts_delay_with_no_slips(ledger, turn, history, on_time, length)
  ledger.charge(:late_arrival, history.arrival + length)
  proof counts_delay_with_no_slips(ledger, turn, history, history.arrival, length)
  proof replay.starts_fair(ledger)
}

// Each slot's minutes run up to it from when the aircraft was forecast to be ready, and stop at any
// slot that was entered after it. The latest also has the wait once the aircraft is closed up.
fn slot_spans(turn: Turn, closed: Minute) -> List<Span> {
  claim every minute: Minute {
    is_within(result, minute) == is_slots_minute(turn.slot, turn.earlier_slots, closed, minute)
  }

  latest = turn.slot else return []
  earlier = turn.earlier_slots
  spans = List.filled_by(earlier.size, at => Span {
    start: earlier[at].ready_then,
    end: min(latest.time, soonest_time(earlier, at)),
  })

  spans + [Span { start: min(latest.ready_then, closed), end: latest.time }]
}

// The soonest time of the slots from this one on.
fn soonest_time(slots: [Slot], from: Size) -> Minute {
  proved require from < slots.size
  claim every minute: Minute {
    (minute < result) == every at in from..slots.size { minute < slots[at].time }
  }

  var soonest = slots[from].time
  for at in from..slots.size { soonest = min(soonest, slots[at].time) }
  soonest
}
