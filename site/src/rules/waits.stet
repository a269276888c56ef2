// Charges the time that a job on the chain waited before it started.
part of replay

fn Replay.charge_wait(self, edit ledger: Ledger, link: Link) {
  proved require link.overtaken != link.job
  claim ledger.continues(old ledger)
  claim ledger.reached
    == max(old ledger.reached, min(ledger.limit, @replay_time(link, @history.start(link.job))))
  claim every cause: Cause {
    ledger.charged(cause) - old ledger.charged(cause) <= ledger.reached - old ledger.reached
  }

  claim every cause: Cause {
    (link.can_be_charged_for(cause) and cause is not :overrun(_))
      or ledger.agrees_on(cause, old ledger)
  }

  claim every reason: ReportedReason {
    ledger.gain(:held(link.job, reason), old ledger) <= @held_while_waiting(link.job, reason)
  }

  claim every reason: ReportedReason {
    if link.overtaken is some(other) {
      ledger.gain(:held(other, reason), old ledger) <= @held_before_waiting(other, reason)
    }
  }

  spec is_caught_up = link.overtaken is none
    and @turn.has_holds_in_order(link.job)
    and (old ledger).has_reached(@replay_time(link, @history.waiting_since(@turn, link.job)))
  claim if is_caught_up {
    ledger.gain(:late_start(link.job), old ledger)
      <= @history.start(link.job) - @history.free_at(link.job)
  }

  proof moving_on_stretches_nothing(@won, link.job, link.lead)
  job = link.job
  var account = @account_for_wait(link, ledger.reached)
  spec first = account
  (from, start) = (@holds_count_from(link, ledger.reached), @history.start(job))
  spec since = @history.waiting_since(@turn, job)
  spec started = @replay_time(link, start)
  spec free_at = @history.free_at(job)
  for at, hold in @turn.holds {
    invariant ledger.continues(old ledger) and ledger.reached <= max(old ledger.reached, started)
    invariant every cause: Cause {
      cause == account.cause
        or (cause is :held(held, _) and (held == job or held == link.overtaken))
        or ledger.agrees_on(cause, old ledger)
    }

    invariant account.cause == first.cause and account.only_excuses(link.overtaken)
    invariant every reason: ReportedReason {
      if link.overtaken is some(other) {
        ledger.gain(:held(other, reason), old ledger)
          <= first.excused(:held(other, reason)) - account.excused(:held(other, reason))
      }
    }

    invariant every reason: ReportedReason {
      ledger.gain(:held(job, reason), old ledger)
        <= minutes_held(@turn.holds[..at], job, reason, since, start)
    }

    // The replay is past the end of each hold so far, which `holds_lead_up_to` relies on.
    invariant every done in 0..at {
      if @turn.holds[done].job == job and @turn.holds[done].since < start {
        ledger.has_reached(@replay_time(link, min(@turn.holds[done].until, start)))
      }
    }

    invariant if is_caught_up {
      ledger.gain(:late_start(job), old ledger)
        <= max(0, ledger.reached - @replay_time(link, free_at))
    }

    if hold.job != job or hold.since >= start { continue }
    prove if is_caught_up {
      ledger.has_reached(@replay_time(link, min(hold.since, free_at)))
    } by {
      @holds_lead_up_to(ledger, link, at, min(hold.since, free_at))
    }

    account.charge(edit ledger, @departure_if_started(link, max(hold.since, from)))
    ledger.charge(:held(job, hold.reason), @departure_if_started(link, min(hold.until, start)))
  }

  prove if is_caught_up { ledger.has_reached(@replay_time(link, free_at)) } by {
    @holds_lead_up_to(ledger, link, @turn.holds.size, free_at)
  }

  account.charge(edit ledger, @departure_if_started(link, start))
}

// Who is charged for a job's wait, outside its own holds. Each excuse takes its minutes first.
data WaitAccount { cause: Cause, excuses: List<Excuse> = [] }

data Excuse { cause: Cause, minutes: Int }

spec fn WaitAccount.excused(self, cause: Cause) -> Int {
  @excuses.sum(excuse => if excuse.cause == cause { excuse.minutes } else { 0 })
}

spec fn WaitAccount.only_excuses(self, overtaken: Job?) -> Bool {
  every excuse in @excuses {
    excuse.minutes >= 0 and excuse.cause is :held(job, _) and job == overtaken
  }
}

fn WaitAccount.charge(edit self, edit ledger: Ledger, time: Minute) {
  proved require @cause != :slot
  proved require every excuse in @excuses { excuse.cause != :slot and excuse.minutes >= 0 }
  claim @is_left_of(old self) and ledger.continues(old ledger)
  claim ledger.reached == max(old ledger.reached, min(time, ledger.limit))
  claim every cause: Cause {
    0 <= ledger.gain(cause, old ledger) <= ledger.reached - old ledger.reached
  }

  claim every cause: Cause {
    cause == @cause
      or cause == :slot
      or ledger.gain(cause, old ledger) <= old @excused(cause) - @excused(cause)
  }

  for edit excuse in @excuses {
    from = ledger.reached
    ledger.charge(excuse.cause, min(time, from + excuse.minutes))
    excuse.minutes -= ledger.reached - from
  }

  ledger.charge(@cause, time)
}

spec fn WaitAccount.is_left_of(self, earlier: WaitAccount) -> Bool {
  @cause == earlier.cause
    and @excuses.size == earlier.excuses.size
    and every at in 0..@excuses.size {
      @excuses[at].cause == earlier.excuses[at].cause and @excuses[at].minutes >= 0
    }
}

// A job that went ahead of its turn wasn't late. The cost of the new order goes to the job that it
// overtook. If that was on hold, the hold takes as many minutes as it lasted, less those that are
// kept for that job's own wait. Each hold that had ended then takes what it would have cost, and so
// does each later one that would have kept that job from starting in its turn.
fn Replay.account_for_wait(self, link: Link, reached: Minute) -> WaitAccount {
  claim result.cause
    == if link.overtaken is some(other) { Cause.lost_turn(other) } else { :late_start(link.job) }
  claim result.only_excuses(link.overtaken)
  claim every reason: ReportedReason {
    if link.overtaken is some(other) {
      result.excused(:held(other, reason)) <= @held_before_waiting(other, reason)
    }
  }

  other = link.overtaken else return WaitAccount { cause: :late_start(link.job) }
  (start, own_wait) = (@history.start(link.job), @history.waiting_since(@turn, other))
  still_on = @turn.holds.find_last_where(it => it.job == other and it.since <= start <= it.until)
  ready = @history.free_in_turn(other)
  released = @turn.end_of_holds(other, ready)
  var account = WaitAccount { cause: :lost_turn(other) }
  for at, hold in @turn.holds {
    invariant every reason: ReportedReason {
      account.excused(:held(other, reason))
        <= minutes_held(@turn.holds[..at], other, reason, @history.arrival, own_wait)
    }

    if hold.job != other { continue }
    cause = Cause.held(other, hold.reason)
    lasted = max(0, min(hold.until, own_wait) - max(hold.since, @history.arrival))
    if at == still_on {
      account.excuses.insert(0, Excuse { cause, minutes: lasted })
    } else if hold.until <= start or (ready < hold.until and hold.since < released) {
      cost = @cost_in_turn(hold, link.job, reached)
      account.excuses.push(Excuse { cause, minutes: min(lasted, cost) })
    }
  }

  account
}

// How much later the replay would leave if a job had started as its hold ended, and kept its turn.
// Delay that a hold on the job `ahead` would have caused anyway isn't counted.
fn Replay.cost_in_turn(self, hold: ReportedHold, ahead: Job, reached: Minute) -> Int {
  claim result >= 0

  end = hold.until + @history.fair_length(hold.job)
  var released = @history.arrival
  for its in @turn.holds {
    if its.job == ahead and its.since < @history.start(ahead) and its.since <= max(end, released) {
      released = max(released, min(its.until, @history.start(ahead)))
    }
  }

  anyway = max(reached, @closed_in_turn(ahead, released))
  max(0, @closed_in_turn(hold.job, hold.until) - anyway)
}

// When the aircraft would have been closed up if a job had started at `start`, in the planned order
// and with no later slips.
fn Replay.closed_in_turn(self, job: Job, start: Minute) -> Minute {
  start + @history.fair_length(job) + Course.as_planned.time_after(@history, job)
}
