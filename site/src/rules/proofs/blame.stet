// Carries what the replay knows of a History over to the log.
part of blame

proof fn the_chain_held_things_up(turn: Turn, history: History) {
  require history.is_true_of(turn.log)
  claim every job in history.chain() { held_up_departure(turn, job) }
  claim every next: Job, job: Job {
    if history.was_held_up_by(next, job) { kept_waiting(turn, job, next) }
  }

  prove every next: Job, job: Job {
    if history.last_awaited(next) == job { held_up(turn, job, next) }
  }

  prove every next: Job, job: Job {
    if history.was_held_up_by(next, job) { kept_waiting(turn, job, next) }
  }

  prove lead_to_closing(turn, history.chain())
}

proof fn waits_are_true_to_the_log(ledger: Ledger, replay: Replay) {
  spec turn = replay.turn
  spec history = replay.history

  require replay.is_fair(ledger, Job.all)

  claim every job: Job { ledger.charged(:overrun(job)) <= turn.overrun(job) }
  claim every job: Job, needed: Job {
    if needs(job, needed)
        and history.was_done(needed)
        and not turn.holds.any(hold => hold.job == job) {
      ledger.charged(:late_start(job)) + ledger.charged(:lost_turn(job))
        <= minutes_between(turn, needed, job)
    }
  }

  claim every job: Job {
    if not turn.holds.any(hold => hold.job == job) {
      ledger.charged(:late_start(job)) + ledger.charged(:lost_turn(job))
        <= minutes_from_arrival(turn, job)
    }
  }

  claim every job: Job {
    if turn.has_holds_in_order(job) { is_within_wait(turn, job, ledger.charged(:late_start(job))) }
  }

  claim every job: Job, reason: ReportedReason {
    ledger.charged(:held(job, reason)) <= minutes_on_hold(turn, job, reason)
  }

  prove every job: Job { replay.is_within_slips(ledger, job) } by {
    replay.fair_in_the_end(ledger, job)
  }
}

spec fn is_ledger_of(ledger: Ledger, turn: Turn, history: History) -> Bool {
  ledger.due == turn.due_out
    and ledger.limit == max(turn.due_out, history.departure)
    and every minute: Minute {
      is_within(ledger.slots, minute)
        == is_slots_minute(turn.slot, turn.earlier_slots, history.end(:closing), minute)
    }
}

proof fn counts_delay_before(ledger: Ledger, turn: Turn, history: History, time: Int) {
  require history.is_true_of(turn.log) and is_ledger_of(ledger, turn, history)
  require ledger.reached == max(ledger.due, min(time, ledger.limit))
  claim ledger.reached - ledger.due - ledger.charged(:slot) == delay_before(turn, time)

  counts_slot_minutes(ledger, turn, history, ledger.reached)
}

proof fn counts_slot_minutes(ledger: Ledger, turn: Turn, history: History, time: Minute) {
  require history.is_true_of(turn.log) and is_ledger_of(ledger, turn, history)
  decreases time - ledger.due
  claim minutes_within(ledger.slots, ledger.due, time) == slot_minutes_before(turn, time)

  if time > ledger.due { counts_slot_minutes(ledger, turn, history, time - 1) }
}

proof fn delay_only_grows(turn: Turn, earlier: Int, later: Int) {
  require earlier <= later
  decreases later - earlier
  claim delay_before(turn, earlier) <= delay_before(turn, later)

  if earlier < later { delay_only_grows(turn, earlier, later - 1) }
}

proof fn counts_delay_with_no_slips(
  ledger: Ledger,
  turn: Turn,
  history: History,
  start: Int,
  length: Int,
) {
  require history.is_true_of(turn.log) and is_ledger_of(ledger, turn, history)
  require ledger.reached == max(ledger.due, min(start + length, ledger.limit))
  require quickest_turn(turn) <= length <= history.standard.of(:closing).end
  claim is_delay_with_no_slips(turn, start, ledger.reached - ledger.due - ledger.charged(:slot))

  counts_delay_before(ledger, turn, history, start + length)
  delay_only_grows(turn, start + quickest_turn(turn), start + length)
  delay_only_grows(turn, start + length, start + history.standard.of(:closing).end)
}

proof fn fair_turn_is_no_quicker(replay: Replay, length: Int) {
  spec turn = replay.turn
  spec history = replay.history

  require replay.pace.has_room_for_each_job(history, length)

  claim quickest_turn(turn) <= length

  needs_take_their_time(replay, length)
  if kept_planned_order(turn) { plan_is_kept_up_to(replay, length, :closing) }
}

proof fn needs_take_their_time(replay: Replay, length: Int) {
  spec turn = replay.turn
  spec history = replay.history

  require replay.pace.has_room_for_each_job(history, length)

  claim quickest_in_any_order(turn) <= length

  prove every job: Job, needed: Job {
    if needs(job, needed) and history.was_done(needed) {
      replay.pace.time_after(needed) >= brisk(turn, job) + replay.pace.time_after(job)
    }
  }
}

// The time made up by the jobs that are planned to be done by `time`.
spec fn made_up_by(turn: Turn, plan: PerJob<Span>, time: Int) -> Int {
  opaque

  claim result >= 0

  Job.all.sum(job => if plan.of(job).end <= time {
    turn.planned(job) - brisk(turn, job)
  } else {
    0
  })
}

// The plan has no gaps, so each job is at the end of a line of jobs that goes back to the arrival.
proof fn plan_is_kept_up_to(replay: Replay, length: Int, job: Job) {
  spec turn = replay.turn
  spec history = replay.history

  require kept_planned_order(turn) and history.was_done(job)
  require replay.pace.has_room_for_each_job(history, length)
  decreases history.standard.of(job).start

  claim length
    >= history.standard.of(job).end
      - made_up_by(turn, history.standard, history.standard.of(job).end)
      + replay.pace.time_after(job)

  spec plan = history.standard
  spec span = plan.of(job)
  prove brisk(turn, job) <= history.fair_minutes(job) and span.end == span.start + turn.planned(job)
  prove made_up_by(turn, plan, span.end)
    >= made_up_by(turn, plan, span.start) + turn.planned(job) - brisk(turn, job)
  if Job.all.first_where(
    other => history.was_done(other)
      and turn.rules().links(job, other)
      and plan.of(other).end == span.start
  ) is some(earlier) {
    plan_is_kept_up_to(replay, length, earlier)
    prove history.followed(job, earlier) and not history.was_overtaken(job, earlier)
  }
}

proof fn slips_held_things_up(ledger: Ledger, replay: Replay) {
  spec turn = replay.turn

  require replay.is_fair(ledger, Job.all)

  claim every job: Job {
    ledger.charged(:late_start(job)) + ledger.charged(:overrun(job))
      <= minutes_past_spare_time(turn, job)
  }

  claim every job: Job {
    if ledger.charged(:overrun(job)) > 0 {
      overran_while_awaited(turn, job, ledger.charged(:overrun(job)))
    }
  }

  prove every job: Job {
    if ledger.charged(:overrun(job)) > 0 {
      overran_while_awaited(turn, job, ledger.charged(:overrun(job)))
    }
  } by {
    overrun_was_awaited(replay, job, ledger.charged(:overrun(job)))
  }
}

proof fn turns_were_really_lost(ledger: Ledger, replay: Replay) {
  spec turn = replay.turn
  spec history = replay.history

  require replay.is_fair(ledger, Job.all)

  claim every job: Job {
    if ledger.charged(:lost_turn(job)) > 0 { was_left_behind(turn, job) }
  }

  prove every job: Job {
    if ledger.charged(:lost_turn(job)) > 0 { was_left_behind(turn, job) }
  } by {
    prove history.last_awaited(job) is some(ahead)
      and history.was_overtaken(job, ahead)
      and held_up(turn, ahead, job)
  }
}

proof fn overrun_was_awaited(replay: Replay, job: Job, minutes: Int) {
  spec turn = replay.turn
  spec history = replay.history

  require minutes > 0
  require history.start(job) + history.rules.minutes.of(job) + minutes <= replay.awaited_until(job)

  claim overran_while_awaited(turn, job, minutes)

  the_chain_held_things_up(turn, history)
}
