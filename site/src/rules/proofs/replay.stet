// What holds of the ledger as the chain is put back, and the lemmas that show it.
part of replay

spec fn Link.is_true_of(self, history: History) -> Bool {
  if not history.was_done(@job) { return false }
  if history.end(@job) + @time_after > history.end(:closing) { return false }
  other = @overtaken else return @time_after == history.time_after(@job)
  history.last_awaited(other) == @job
    and history.was_overtaken(other, @job)
    and @time_after >= time_through(history, other)
    and @time_after >= history.time_after(@job)
}

// Whether the replay has got past the late arrival.
spec fn has_arrived(ledger: Ledger, turn: Turn, history: History) -> Bool {
  ledger.due == turn.due_out
    and ledger.has_reached(history.arrival + quickest_turn(turn))
    and every job: Job {
      history.time_after(job) returns _
        and ledger.has_reached(history.arrival + time_through(history, job))
    }
}

// Only what's been put back is charged, and no job for more than it slipped.
pub spec fn is_fair(ledger: Ledger, turn: Turn, history: History, replayed: [Job]) -> Bool {
  opaque

  has_arrived(ledger, turn, history)
    and ledger.reached <= max(ledger.due, history.end(:closing))
    and every job: Job {
      is_fair_to(
        ledger,
        turn,
        history,
        job,
        replayed.has(job),
        replayed.has(history.last_awaited(job) else job),
      )
    }
}

// A job is charged when it's put back, and when the one that overtook it is.
pub spec fn is_fair_to(
  ledger: Ledger,
  turn: Turn,
  history: History,
  job: Job,
  is_back: Bool,
  is_overtaker_back: Bool,
) -> Bool {
  (overrun, late, lost) = (
    ledger.charged(:overrun(job)),
    ledger.charged(:late_start(job)),
    ledger.charged(:lost_turn(job)),
  )
  (if is_back { are_own_slips(turn, history, job, overrun, late) } else { overrun == late == 0 })
    and (if is_overtaker_back { is_own_loss(turn, history, job, lost) } else { lost == 0 })
    and every reason: ReportedReason {
      ledger.charged(:held(job, reason))
        <= (if is_back { held_while_waiting(turn, history, job, reason) } else { 0 })
          + (if is_overtaker_back { held_before_waiting(turn, history, job, reason) } else { 0 })
    }
}

// What putting back one link may add.
spec fn is_fair_step(
  before: Ledger,
  after: Ledger,
  turn: Turn,
  history: History,
  link: Link,
) -> Bool {
  job = link.job
  after.reached <= max(before.reached, history.end(:closing))
    and are_own_slips(
      turn,
      history,
      job,
      after.gain(:overrun(job), before),
      after.gain(:late_start(job), before),
    )
    and (every reason: ReportedReason {
      after.gain(:held(job, reason), before) <= held_while_waiting(turn, history, job, reason)
    })
    and if link.overtaken is some(other) {
      is_own_loss(turn, history, other, after.gain(:lost_turn(other), before))
        and every reason: ReportedReason {
          after.gain(:held(other, reason), before)
            <= held_before_waiting(turn, history, other, reason)
        }
    }
}

spec fn are_own_slips(turn: Turn, history: History, job: Job, overrun: Int, late: Int) -> Bool {
  due_to_end = history.start(job) + history.rules.minutes.of(job)
  overrun <= max(0, history.end(job) - due_to_end)
    and overrun <= max(0, awaited_until(turn, history, job) - due_to_end)
    and overrun + late <= minutes_past_spare_time(turn, job)
    and if turn.has_holds_in_order(job) { late <= history.start(job) - history.free_at(job) }
}

spec fn is_own_loss(turn: Turn, history: History, job: Job, lost: Int) -> Bool {
  if lost <= 0 { return true }
  ahead = history.last_awaited(job) else return false
  if not history.was_overtaken(job, ahead) { return false }
  if not turn.holds.any(hold => hold.job == job) {
    lost <= history.free_at(job) - history.arrival and every needed: Job {
      if needs(job, needed) { lost <= history.free_at(job) - history.end(needed) }
    }
  }
}

spec fn held_before_waiting(turn: Turn, history: History, job: Job, reason: ReportedReason) -> Int {
  minutes_held(turn.holds, job, reason, history.arrival, waiting_since(turn, history, job))
}

spec fn held_while_waiting(turn: Turn, history: History, job: Job, reason: ReportedReason) -> Int {
  minutes_held(turn.holds, job, reason, waiting_since(turn, history, job), history.start(job))
}

proof fn stays_fair(
  before: Ledger,
  after: Ledger,
  turn: Turn,
  history: History,
  replayed: [Job],
  link: Link,
) {
  require is_fair(before, turn, history, replayed) and not replayed.has(link.job)
  require link.is_true_of(history) and after.continues(before)
  require is_fair_step(before, after, turn, history, link)
  require every cause: Cause {
    link.can_be_charged_for(cause) or after.agrees_on(cause, before)
  }

  claim is_fair(after, turn, history, replayed + [link.job])
}

proof fn spare_time_is_not_charged(
  before: Ledger,
  after: Ledger,
  turn: Turn,
  history: History,
  job: Job,
) {
  require history.is_true_of(turn.log) and has_arrived(before, turn, history)
  require history.was_done(job)
  require after.continues(before)
  require after.reached
    <= max(before.reached, history.end(job) + work_after(turn, history.standard, job))
  claim after.reached - before.reached <= minutes_past_spare_time(turn, job)
}

spec fn replay_time(history: History, link: Link, start: Int) -> Int {
  end = min(start + history.fair_minutes(link.job), history.end(link.job))
  history.moved_on(link.job, min(link.ceiling, end + link.time_after), link.lead)
}

// The least time from a job's start to departure.
spec fn time_through(history: History, job: Job) -> Int {
  history.fair_minutes(job) + history.time_after(job)
}

// Whether the replay has reached the time when `job` stopped waiting for `earlier`.
spec fn has_caught_up(
  ledger: Ledger,
  turn: Turn,
  history: History,
  ceiling: Minute,
  job: Job,
  earlier: Job,
) -> Bool {
  since = turn.start_of_holds(job, history.end(earlier))
  ledger.has_reached(min(ceiling, since + time_through(history, job)))
}

spec fn has_no_gap(ledger: Ledger, turn: Turn, history: History, link: Link) -> Bool {
  if link.overtaken is some(other) {
    link.time_after >= time_through(history, other)
      and if history.need_behind_overtaker(other) is some(needed) {
        has_caught_up(ledger, turn, history, link.ceiling, other, needed)
      }
  } else {
    link.time_after == history.time_after(link.job)
      and if history.last_awaited(link.job) is some(earlier) {
        has_caught_up(ledger, turn, history, link.ceiling, link.job, earlier)
      }
  }
}

spec fn is_replayed_in_full(ledger: Ledger, turn: Turn, history: History, link: Link) -> Bool {
  if link.overtaken is some(other) {
    has_caught_up(ledger, turn, history, link.ceiling, other, link.job)
  } else {
    ledger.has_reached(min(link.ceiling, history.end(link.job) + link.time_after))
  }
}

// Until a job is free to start, its holds leave no minute of its wait to be a late start.
proof fn holds_lead_up_to(
  ledger: Ledger,
  turn: Turn,
  history: History,
  link: Link,
  count: Int,
  time: Minute,
) {
  require turn.has_holds_in_order(link.job) and time <= history.free_at(link.job)
  require 0 <= count <= turn.holds.size
  require if count < turn.holds.size {
    turn.holds[count].job == link.job and time <= turn.holds[count].since
  }

  require ledger.has_reached(replay_time(history, link, waiting_since(turn, history, link.job)))
  require every done in 0..count {
    if turn.holds[done].job == link.job and turn.holds[done].since < history.start(link.job) {
      ledger.has_reached(
        replay_time(history, link, min(turn.holds[done].until, history.start(link.job)))
      )
    }
  }

  claim ledger.has_reached(replay_time(history, link, time))

  // A later start never makes the replay leave sooner.
  moving_on_stretches_nothing(history, link.job, link.lead)
  if time > waiting_since(turn, history, link.job) { prove turn.was_on_hold(link.job, time, time) }
}

// What's known of a job once the whole chain has been put back.
pub spec fn is_within_slips(ledger: Ledger, turn: Turn, history: History, job: Job) -> Bool {
  are_own_slips(turn, history, job, ledger.charged(:overrun(job)), ledger.charged(:late_start(job)))
    and is_own_loss(turn, history, job, ledger.charged(:lost_turn(job)))
    and every reason: ReportedReason {
      ledger.charged(:held(job, reason))
        <= minutes_held(turn.holds, job, reason, history.arrival, history.start(job))
    }
}

pub proof fn fair_in_the_end(ledger: Ledger, turn: Turn, history: History, job: Job) {
  require is_fair(ledger, turn, history, Job.all)
  claim is_within_slips(ledger, turn, history, job)

  prove is_fair_to(ledger, turn, history, job, true, true)
}

pub proof fn starts_fair(ledger: Ledger, turn: Turn, history: History) {
  require has_arrived(ledger, turn, history)
    and ledger.reached <= max(ledger.due, history.end(:closing))
  require every cause: Cause { cause.job() is none or ledger.charged(cause) == 0 }
  claim is_fair(ledger, turn, history, [])
}

// The latest time at which a job on the chain was waiting for this one, and wasn't on hold.
pub spec fn awaited_until(turn: Turn, history: History, job: Job) -> Int {
  opaque

  claim if job == :closing { result == history.end(job) }
  claim every next in history.chain() {
    if job != :closing and history.was_held_up_by(next, job) {
      turn.start_of_holds(next, history.end(job)) <= result
    }
  }

  claim job == :closing or result <= history.arrival or any next in history.chain() {
    history.was_held_up_by(next, job) and every hold in turn.holds {
      if hold.job == next and hold.since < history.end(job) <= hold.until { result <= hold.since }
    }
  }

  if job == :closing { return history.end(job) }
  var latest = history.arrival
  for next in history.chain() {
    if history.was_held_up_by(next, job) {
      latest = max(latest, turn.start_of_holds(next, history.end(job)))
    }
  }

  latest
}

// Whether a link can't be charged for spare time, or for time when the next job was on hold.
spec fn Link.is_bounded(self, turn: Turn, history: History) -> Bool {
  until = awaited_until(turn, history, @job)
  @time_after <= work_after(turn, history.standard, @job)
    and if @overtaken is some(other) {
      turn.start_of_holds(other, history.end(@job)) <= until
    } else {
      min(@ceiling - @time_after, history.end(@job)) <= until
    }
}

proof fn stays_bounded(turn: Turn, history: History, next: Link, link: Link) {
  require history.is_true_of(turn.log)
    and history.chain().has(next.job)
    and history.was_held_up_by(next.job, link.job)
  require is_before(turn, history, next, link)
  require if link.overtaken is not none { next.is_bounded(turn, history) }
  claim link.is_bounded(turn, history) and history.chain().has(link.job)

  prove if link.overtaken is not none { waited_for(turn, next.job, link.job) }
}

spec fn is_before(turn: Turn, history: History, next: Link, link: Link) -> Bool {
  since = turn.start_of_holds(next.job, history.end(link.job))
  if history.was_overtaken(next.job, link.job) {
    link.overtaken == next.job
      and link.time_after <= max(
        planned_work_after(history.rules, history.standard, link.job),
        history.rules.minutes.of(next.job) + next.time_after,
      )
  } else {
    link.overtaken is none
      and link.time_after <= planned_work_after(history.rules, history.standard, link.job)
      and (since == history.end(link.job) or link.ceiling <= since + link.time_after)
  }
}
