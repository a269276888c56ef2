// What holds of the ledger as the chain is put back, and the lemmas that show it.
part of replay

spec fn Replay.is_sound(self, link: Link) -> Bool {
  if not @history.was_done(link.job) { return false }
  if @history.end(link.job) + link.time_after > @history.end(:closing) { return false }
  other = link.overtaken else return link.time_after == @pace.time_after(link.job)
  @history.last_awaited(other) == link.job
    and @history.was_overtaken(other, link.job)
    and link.time_after >= @time_through(other)
    and link.time_after >= @pace.time_after(link.job)
}

// Whether the replay has got past the late arrival.
spec fn Replay.has_arrived(self, ledger: Ledger) -> Bool {
  ledger.due == @turn.due_out
    and ledger.has_reached(@history.arrival + quickest_turn(@turn))
    and every job: Job { ledger.has_reached(@history.arrival + @time_through(job)) }
}

// Only what's been put back is charged, and no job for more than it slipped.
pub spec fn Replay.is_fair(self, ledger: Ledger, replayed: [Job]) -> Bool {
  opaque

  @has_arrived(ledger)
    and ledger.reached <= max(ledger.due, @history.end(:closing))
    and every job: Job {
      @is_fair_to(ledger, job, replayed.has(job), replayed.has(@history.last_awaited(job) else job))
    }
}

// A job is charged when it's put back, and when the one that overtook it is.
pub spec fn Replay.is_fair_to(
  self,
  ledger: Ledger,
  job: Job,
  is_back: Bool,
  is_overtaker_back: Bool,
) -> Bool {
  (overrun, late, lost) = (
    ledger.charged(:overrun(job)),
    ledger.charged(:late_start(job)),
    ledger.charged(:lost_turn(job)),
  )
  (if is_back { @are_own_slips(job, overrun, late) } else { overrun == late == 0 })
    and (if is_overtaker_back { @is_own_loss(job, lost) } else { lost == 0 })
    and every reason: ReportedReason {
      ledger.charged(:held(job, reason))
        <= (if is_back { @held_while_waiting(job, reason) } else { 0 })
          + (if is_overtaker_back { @held_before_waiting(job, reason) } else { 0 })
    }
}

// What putting back one link may add.
spec fn Replay.is_fair_step(self, before: Ledger, after: Ledger, link: Link) -> Bool {
  job = link.job
  after.reached <= max(before.reached, @history.end(:closing))
    and @are_own_slips(job, after.gain(:overrun(job), before), after.gain(:late_start(job), before))
    and (every reason: ReportedReason {
      after.gain(:held(job, reason), before) <= @held_while_waiting(job, reason)
    })
    and if link.overtaken is some(other) {
      @is_own_loss(other, after.gain(:lost_turn(other), before)) and every reason: ReportedReason {
        after.gain(:held(other, reason), before) <= @held_before_waiting(other, reason)
      }
    }
}

spec fn Replay.are_own_slips(self, job: Job, overrun: Int, late: Int) -> Bool {
  due_to_end = @history.start(job) + @history.rules.minutes.of(job)
  overrun <= max(0, @history.end(job) - due_to_end)
    and overrun <= max(0, @awaited_until(job) - due_to_end)
    and overrun + late <= minutes_past_spare_time(@turn, job)
    and if @turn.has_holds_in_order(job) { late <= @history.start(job) - @history.free_at(job) }
}

spec fn Replay.is_own_loss(self, job: Job, lost: Int) -> Bool {
  if lost <= 0 { return true }
  ahead = @history.last_awaited(job) else return false
  if not @history.was_overtaken(job, ahead) { return false }
  if not @turn.holds.any(hold => hold.job == job) {
    lost <= @history.free_at(job) - @history.arrival and every needed: Job {
      if needs(job, needed) { lost <= @history.free_at(job) - @history.end(needed) }
    }
  }
}

spec fn Replay.held_before_waiting(self, job: Job, reason: ReportedReason) -> Int {
  minutes_held(@turn.holds, job, reason, @history.arrival, @history.waiting_since(@turn, job))
}

spec fn Replay.held_while_waiting(self, job: Job, reason: ReportedReason) -> Int {
  minutes_held(@turn.holds, job, reason, @history.waiting_since(@turn, job), @history.start(job))
}

proof fn Replay.stays_fair(self, before: Ledger, after: Ledger, replayed: [Job], link: Link) {
  require @is_fair(before, replayed) and not replayed.has(link.job)
  require @is_sound(link) and after.continues(before)
  require @is_fair_step(before, after, link)
  require every cause: Cause {
    link.can_be_charged_for(cause) or after.agrees_on(cause, before)
  }

  claim @is_fair(after, replayed + [link.job])
}

proof fn Replay.spare_time_is_not_charged(self, before: Ledger, after: Ledger, job: Job) {
  require @has_arrived(before)
  require @history.was_done(job)
  require after.continues(before)
  require after.reached
    <= max(before.reached, @history.end(job) + work_after(@turn, @history.standard, job))
  claim after.reached - before.reached <= minutes_past_spare_time(@turn, job)
}

spec fn Replay.replay_time(self, link: Link, start: Int) -> Int {
  end = min(start + @history.fair_minutes(link.job), @history.end(link.job))
  @won.moved_on(link.job, min(link.ceiling, end + link.time_after), link.lead)
}

// The least time from a job's start to departure.
spec fn Replay.time_through(self, job: Job) -> Int {
  @history.fair_minutes(job) + @pace.time_after(job)
}

// Whether the replay has reached the time when `job` stopped waiting for `earlier`.
spec fn Replay.has_caught_up(
  self,
  ledger: Ledger,
  ceiling: Minute,
  job: Job,
  earlier: Job,
) -> Bool {
  since = @turn.start_of_holds(job, @history.end(earlier))
  ledger.has_reached(min(ceiling, since + @time_through(job)))
}

spec fn Replay.has_no_gap(self, ledger: Ledger, link: Link) -> Bool {
  if link.overtaken is some(other) {
    link.time_after >= @time_through(other)
      and if @history.need_behind_overtaker(other) is some(needed) {
        @has_caught_up(ledger, link.ceiling, other, needed)
      }
  } else {
    link.time_after == @pace.time_after(link.job)
      and if @history.last_awaited(link.job) is some(earlier) {
        @has_caught_up(ledger, link.ceiling, link.job, earlier)
      }
  }
}

spec fn Replay.is_replayed_in_full(self, ledger: Ledger, link: Link) -> Bool {
  if link.overtaken is some(other) {
    @has_caught_up(ledger, link.ceiling, other, link.job)
  } else {
    ledger.has_reached(min(link.ceiling, @history.end(link.job) + link.time_after))
  }
}

// Until a job is free to start, its holds leave no minute of its wait to be a late start.
proof fn Replay.holds_lead_up_to(self, ledger: Ledger, link: Link, count: Int, time: Minute) {
  require @turn.has_holds_in_order(link.job) and time <= @history.free_at(link.job)
  require 0 <= count <= @turn.holds.size
  require if count < @turn.holds.size {
    @turn.holds[count].job == link.job and time <= @turn.holds[count].since
  }

  require ledger.has_reached(@replay_time(link, @history.waiting_since(@turn, link.job)))
  require every done in 0..count {
    if @turn.holds[done].job == link.job and @turn.holds[done].since < @history.start(link.job) {
      ledger.has_reached(@replay_time(link, min(@turn.holds[done].until, @history.start(link.job))))
    }
  }

  claim ledger.has_reached(@replay_time(link, time))

  spec since = @history.waiting_since(@turn, link.job)
  if time <= since {
    @later_start_leaves_no_sooner(link, time, since)
  } else {
    prove @turn.was_on_hold(link.job, time, time)
    if @turn.holds[..count].first_where(it => it.job == link.job and it.since < time <= it.until)
        is some(hold) {
      @later_start_leaves_no_sooner(link, time, min(hold.until, @history.start(link.job)))
    }
  }
}

proof fn Replay.later_start_leaves_no_sooner(self, link: Link, start: Int, later: Int) {
  require start <= later
  claim @replay_time(link, start) <= @replay_time(link, later)

  moving_on_stretches_nothing(@won, link.job, link.lead)
}

// What's known of a job once the whole chain has been put back.
pub spec fn Replay.is_within_slips(self, ledger: Ledger, job: Job) -> Bool {
  @are_own_slips(job, ledger.charged(:overrun(job)), ledger.charged(:late_start(job)))
    and @is_own_loss(job, ledger.charged(:lost_turn(job)))
    and every reason: ReportedReason {
      ledger.charged(:held(job, reason))
        <= minutes_held(@turn.holds, job, reason, @history.arrival, @history.start(job))
    }
}

pub proof fn Replay.fair_in_the_end(self, ledger: Ledger, job: Job) {
  require @is_fair(ledger, Job.all)
  claim @is_within_slips(ledger, job)

  prove @is_fair_to(ledger, job, true, true)
}

pub proof fn Replay.starts_fair(self, ledger: Ledger) {
  require @has_arrived(ledger) and ledger.reached <= max(ledger.due, @history.end(:closing))
  require every cause: Cause { cause.job() is none or ledger.charged(cause) == 0 }
  claim @is_fair(ledger, [])
}

// The latest time at which a job on the chain was waiting for this one, and wasn't on hold.
pub spec fn Replay.awaited_until(self, job: Job) -> Int {
  opaque

  claim if job == :closing { result == @history.end(job) }
  claim every next in @history.chain() {
    if job != :closing and @history.was_held_up_by(next, job) {
      @turn.start_of_holds(next, @history.end(job)) <= result
    }
  }

  claim job == :closing or result <= @history.arrival or any next in @history.chain() {
    @history.was_held_up_by(next, job) and every hold in @turn.holds {
      if hold.job == next and hold.since < @history.end(job) <= hold.until { result <= hold.since }
    }
  }

  if job == :closing { return @history.end(job) }
  var latest = @history.arrival
  for next in @history.chain() {
    if @history.was_held_up_by(next, job) {
      latest = max(latest, @turn.start_of_holds(next, @history.end(job)))
    }
  }

  latest
}

// Whether a link can't be charged for spare time, or for time when the next job was on hold.
spec fn Replay.is_bounded(self, link: Link) -> Bool {
  until = @awaited_until(link.job)
  link.time_after <= work_after(@turn, @history.standard, link.job)
    and if link.overtaken is some(other) {
      @turn.start_of_holds(other, @history.end(link.job)) <= until
    } else {
      min(link.ceiling - link.time_after, @history.end(link.job)) <= until
    }
}

proof fn Replay.stays_bounded(self, next: Link, link: Link) {
  require @history.chain().has(next.job) and @history.was_held_up_by(next.job, link.job)
  require @is_before(next, link)
  require if link.overtaken is not none { @is_bounded(next) }
  claim @is_bounded(link) and @history.chain().has(link.job)

  prove if link.overtaken is not none { waited_for(@turn, next.job, link.job) }
}

spec fn Replay.is_before(self, next: Link, link: Link) -> Bool {
  since = @turn.start_of_holds(next.job, @history.end(link.job))
  if @history.was_overtaken(next.job, link.job) {
    link.overtaken == next.job
      and link.time_after <= max(
        planned_work_after(@history.rules, @history.standard, link.job),
        @history.rules.minutes.of(next.job) + next.time_after,
      )
  } else {
    link.overtaken is none
      and link.time_after <= planned_work_after(@history.rules, @history.standard, link.job)
      and (since == @history.end(link.job) or link.ceiling <= since + link.time_after)
  }
}
