// Carries what the replay knows of a History over to the log.
part of blame

proof fn the_chain_held_things_up(flight: Flight, history: History) {
  require history.is_true_of(flight)
  claim every job in history.chain() { held_anything_up(flight, job) }

  prove every next: Job, job: Job {
    if history.last_awaited(next) == job { held_up(flight, job, next) }
  }

  prove every next: Job, job: Job {
    if history.need_behind_overtaker(next) == job { held_up_overtaken(flight, job, next) }
  }
}

proof fn waits_are_true_to_the_log(ledger: Ledger, flight: Flight, history: History) {
  require history.is_true_of(flight) and is_fair(ledger, flight, history, Job.all)
  claim every job: Job { ledger.charged(:overrun(job)) <= flight.overrun(job) }
  claim every job: Job, needed: Job {
    if needs(job, needed) and not flight.holds.any(hold => hold.job == job) {
      ledger.charged(:late_start(job)) + ledger.charged(:lost_turn(job))
        <= minutes_between(flight, needed, job)
    }
  }

  claim every job: Job {
    if not flight.holds.any(hold => hold.job == job) {
      ledger.charged(:late_start(job)) + ledger.charged(:lost_turn(job))
        <= minutes_from_arrival(flight, job)
    }
  }

  claim every job: Job {
    if flight.has_holds_in_order(job) {
      is_within_wait(flight, job, ledger.charged(:late_start(job)))
    }
  }

  claim every job: Job, reason: Reason {
    ledger.charged(:held(job, reason)) <= minutes_on_hold(flight, job, reason)
  }

  prove every job: Job { is_within_slips(ledger, flight, history, job) } by {
    fair_in_the_end(ledger, flight, history, job)
  }

  prove every job: Job {
    if not flight.holds.any(hold => hold.job == job) { flight.has_holds_in_order(job) }
  }

  prove every job: Job, earlier: Job {
    if waited_for(flight, job, earlier) { history.end(earlier) <= history.free_at(job) }
  }
}
