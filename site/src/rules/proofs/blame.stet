// Carries what the replay knows of a History over to the log.
part of blame

proof fn the_chain_held_things_up(flight: Flight, history: History) {
  require history.is_true_of(flight)
  claim every job in history.chain() { held_up_departure(flight, job) }
  claim every next: Job, job: Job {
    if history.was_held_up_by(next, job) { kept_waiting(flight, job, next) }
  }

  prove every next: Job, job: Job {
    if history.last_awaited(next) == job { held_up(flight, job, next) }
  }

  prove every next: Job, job: Job {
    if history.was_held_up_by(next, job) { kept_waiting(flight, job, next) }
  }

  prove lead_to_closing(flight, history.chain())
}

proof fn waits_are_true_to_the_log(ledger: Ledger, flight: Flight, history: History) {
  require history.is_true_of(flight) and is_fair(ledger, flight, history, Job.all)
  claim every job: Job { ledger.charged(:overrun(job)) <= flight.overrun(job) }
  claim every job: Job, needed: Job {
    if needs(job, needed)
        and history.was_done(needed)
        and not flight.holds.any(hold => hold.job == job) {
      ledger.charged(:late_start(job)) + ledger.charged(:lost_turn(job))
        <= minutes_between(flight, needed, job)
    }
  }

  claim every job: Job {
    if not flight.holds.any(hold => hold.job == job) {
      ledger.charged(:late_start(job)) + ledger.charged(:lost_turn(job))
        <= minutes_from_arrival(flight, job)
    }
  }

  claim every job: Job {
    if flight.has_holds_in_order(job) {
      is_within_wait(flight, job, ledger.charged(:late_start(job)))
    }
  }

  claim every job: Job, reason: Reason {
    ledger.charged(:held(job, reason)) <= minutes_on_hold(flight, job, reason)
  }

  prove every job: Job { is_within_slips(ledger, flight, history, job) } by {
    fair_in_the_end(ledger, flight, history, job)
  }
}

spec fn is_ledger_of(ledger: Ledger, flight: Flight, history: History) -> Bool {
  ledger.due == flight.due_out
    and ledger.limit == max(flight.due_out, history.departure)
    and every minute: Minute {
      is_within(ledger.slots, minute) == is_slots_minute(flight, history.end(:closing), minute)
    }
}

proof fn counts_delay_before(ledger: Ledger, flight: Flight, history: History, time: Int) {
  require history.is_true_of(flight) and is_ledger_of(ledger, flight, history)
  require ledger.reached == max(ledger.due, min(time, ledger.limit))
  claim ledger.reached - ledger.due - ledger.charged(:slot) == delay_before(flight, time)

  counts_slot_minutes(ledger, flight, history, ledger.reached)
}

proof fn counts_slot_minutes(ledger: Ledger, flight: Flight, history: History, time: Minute) {
  require history.is_true_of(flight) and is_ledger_of(ledger, flight, history)
  decreases time - ledger.due
  claim minutes_within(ledger.slots, ledger.due, time) == slot_minutes_before(flight, time)

  if time > ledger.due { counts_slot_minutes(ledger, flight, history, time - 1) }
}

proof fn delay_only_grows(flight: Flight, earlier: Int, later: Int) {
  require earlier <= later
  decreases later - earlier
  claim delay_before(flight, earlier) <= delay_before(flight, later)

  if earlier < later { delay_only_grows(flight, earlier, later - 1) }
}

proof fn counts_delay_with_no_slips(
  ledger: Ledger,
  flight: Flight,
  history: History,
  start: Int,
  turn: Int,
) {
  require history.is_true_of(flight) and is_ledger_of(ledger, flight, history)
  require ledger.reached == max(ledger.due, min(start + turn, ledger.limit))
  require quickest_turn(flight) <= turn <= history.standard.of(:closing).end
  claim is_delay_with_no_slips(flight, start, ledger.reached - ledger.due - ledger.charged(:slot))

  counts_delay_before(ledger, flight, history, start + turn)
  delay_only_grows(flight, start + quickest_turn(flight), start + turn)
  delay_only_grows(flight, start + turn, start + history.standard.of(:closing).end)
}

proof fn fair_turn_is_no_quicker(flight: Flight, history: History, turn: Int) {
  require history.is_true_of(flight)
  require history.has_room_for_each_job(turn)
  claim quickest_turn(flight) <= turn

  needs_take_their_time(flight, history, turn)
  if kept_planned_order(flight) { plan_is_kept_up_to(flight, history, turn, :closing) }
}

proof fn needs_take_their_time(flight: Flight, history: History, turn: Int) {
  require history.is_true_of(flight)
  require history.has_room_for_each_job(turn)
  claim quickest_in_any_order(flight) <= turn

  prove every job: Job, needed: Job {
    if needs(job, needed) and history.was_done(needed) {
      history.time_after(needed) >= brisk(flight, job) + history.time_after(job)
    }
  }
}

// The time made up by the jobs that are planned to be done by `time`.
spec fn made_up_by(flight: Flight, plan: PerJob<Span>, time: Int) -> Int {
  opaque

  claim result >= 0

  Job.all.sum(job => if plan.of(job).end <= time {
    flight.planned(job) - brisk(flight, job)
  } else {
    0
  })
}

// The plan has no gaps, so each job is at the end of a line of jobs that goes back to the arrival.
proof fn plan_is_kept_up_to(flight: Flight, history: History, turn: Int, job: Job) {
  require history.is_true_of(flight) and kept_planned_order(flight) and history.was_done(job)
  require history.has_room_for_each_job(turn)
  decreases history.standard.of(job).start
  claim turn
    >= history.standard.of(job).end
      - made_up_by(flight, history.standard, history.standard.of(job).end)
      + history.time_after(job)

  spec plan = history.standard
  spec span = plan.of(job)
  prove brisk(flight, job) <= history.fair_minutes(job)
    and span.end == span.start + flight.planned(job)
  prove made_up_by(flight, plan, span.end)
    >= made_up_by(flight, plan, span.start) + flight.planned(job) - brisk(flight, job)
  if Job.all.first_where(
    other => history.was_done(other)
      and flight.rules().links(job, other)
      and plan.of(other).end == span.start
  ) is some(earlier) {
    plan_is_kept_up_to(flight, history, turn, earlier)
    prove history.followed(job, earlier) and not history.was_overtaken(job, earlier)
  }
}

proof fn slips_held_things_up(ledger: Ledger, flight: Flight, history: History) {
  require history.is_true_of(flight) and is_fair(ledger, flight, history, Job.all)
  claim every job: Job {
    ledger.charged(:late_start(job)) + ledger.charged(:overrun(job))
      <= minutes_past_spare_time(flight, job)
  }

  claim every job: Job {
    if ledger.charged(:overrun(job)) > 0 {
      overran_while_awaited(flight, job, ledger.charged(:overrun(job)))
    }
  }

  prove every job: Job {
    if ledger.charged(:overrun(job)) > 0 {
      overran_while_awaited(flight, job, ledger.charged(:overrun(job)))
    }
  } by {
    overrun_was_awaited(flight, history, job, ledger.charged(:overrun(job)))
  }
}

proof fn turns_were_really_lost(ledger: Ledger, flight: Flight, history: History) {
  require history.is_true_of(flight) and is_fair(ledger, flight, history, Job.all)
  claim every job: Job {
    if ledger.charged(:lost_turn(job)) > 0 { was_left_behind(flight, job) }
  }

  prove every job: Job {
    if ledger.charged(:lost_turn(job)) > 0 { was_left_behind(flight, job) }
  } by {
    prove history.last_awaited(job) is some(ahead)
      and history.was_overtaken(job, ahead)
      and held_up(flight, ahead, job)
  }
}

proof fn overrun_was_awaited(flight: Flight, history: History, job: Job, minutes: Int) {
  require history.is_true_of(flight) and minutes > 0
  require history.start(job) + history.rules.minutes.of(job) + minutes
    <= awaited_until(flight, history, job)
  claim overran_while_awaited(flight, job, minutes)

  the_chain_held_things_up(flight, history)
}
