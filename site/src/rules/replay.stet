// Puts the slips along a turn's chain back into its replay, and charges each for what it costs.
//
// The replay is the same turn with no slips. It's worked out once, by `Replay.new`, and only the
// ledger changes after that. `charge_chain` goes back from closing up to the arrival, and then
// charges each job on the way forward again:
//
// 1. Its link is made from that of the job which it held up (`link_before`).
// 2. The link is corrected for how far the replay has got (corrections.stet).
// 3. Its wait is charged, to its holds and to a late start or a lost turn (waits.stet).
// 4. Its overrun is charged.
import ./by_the_log {
  minutes_past_spare_time, planned_work_after, quickest_turn, waited_for, work_after,
}
import ./history { History }
import ./jobs { Job, needs }
import ./ledger { Cause, Ledger }
import ./log { Minute }
import ./pace { Course, Pace }
import ./time_won { TimeWon, holds_won_on, moving_on_stretches_nothing, time_held_behind }
import ./turn { ReportedHold, ReportedReason, Turn, minutes_held }

part corrections, waits, proofs/replay

pub type Replay {
  pub readonly turn: Turn,
  pub readonly history: History,
  pub readonly pace: Pace,
  won: TimeWon,
}
  claim @history.is_true_of(@turn.log) and @pace.is_true_of(@history) and @won.is_true_of(@history)

// Each step only uses those above it.
pub fn Replay.new(take turn: Turn, take history: History) -> Replay {
  proved require history.is_true_of(turn.log)
  claim identical(result.turn, old turn) and identical(result.history, old history)

  won_on = holds_won_on(turn, history)
  pace = Pace(history, time_held_behind(turn, history, won_on))
  won = TimeWon(turn, history, pace, won_on)
  Replay { turn, history, pace, won }
}

// From the arrival to departure, before any slip is put back. Time won on holds doesn't shorten it.
pub fn Replay.length(self) -> Int {
  claim @pace.has_room_for_each_job(@history, result)
  claim @history.arrival + result <= @history.end(:closing)
    and result <= @history.standard.of(:closing).end

  max(@pace.length, @won.least_length)
}

// One job on the chain.
data Link {
  job: Job,

  // The least time from its end to departure.
  time_after: Int,

  // It isn't charged for delay past this time, since a hold would have caused that anyway.
  ceiling: Minute,

  // The next job on the chain, if this one took its turn.
  overtaken: Job? = none,

  // The most that its slips can be moved on by, for the won minutes of holds that come later.
  lead: Size = 0,
}

spec fn Link.can_be_charged_for(self, cause: Cause) -> Bool {
  match cause {
    :overrun(job) => job == @job
    :late_start(job) => job == @job and @overtaken is none
    :lost_turn(job) => job == @overtaken
    :held(job, _) => job == @job or job == @overtaken
    else => false
  }
}

pub fn Replay.charge_chain(self, edit ledger: Ledger) {
  proved require @is_fair(ledger, [])
  claim ledger.continues(old ledger) and ledger.has_reached(@history.end(:closing))
  claim ledger.reached <= max(ledger.due, @history.end(:closing))
  claim @is_fair(ledger, Job.all)
  claim every cause: Cause {
    cause.is_on(@history.chain()) or ledger.agrees_on(cause, old ledger)
  }

  var replayed = List<Job>()
  link = Link { job: :closing, time_after: @pace.time_after(:closing), ceiling: @history.departure }

  @put_back(edit ledger, edit replayed, link)
}

// Puts back the slips of whatever held a job up, and then its own. If it was overtaken, those of
// the jobs that it needs come first, as if nothing had gone ahead of it.
fn Replay.put_back(self, edit ledger: Ledger, edit replayed: List<Job>, link: Link) {
  proved require @is_sound(link) and @is_fair(ledger, replayed)
  proved require @is_bounded(link) and @history.chain().has(link.job)
  claim ledger.continues(old ledger) and @is_fair(ledger, replayed)
  claim if @history.chain().has(link.job) and @history.chain().has(link.overtaken else link.job) {
    every cause: Cause {
      cause.is_on(@history.chain()) or ledger.agrees_on(cause, old ledger)
    }
  }

  claim every job in replayed {
    (old replayed).has(job) or job == link.job or @history.comes_before(job, link.job)
  }

  // The branch that's put back first has no gaps, and nor does a job that overtook one on it.
  spec is_first = link.overtaken is none
    and (old replayed).is_empty()
    and link.time_after == @pace.time_after(link.job)
  claim if is_first { @is_replayed_in_full(ledger, link) }
  claim if link.overtaken is not none
      and not (old replayed).has(link.job)
      and @has_no_gap(old ledger, link) {
    @is_replayed_in_full(ledger, link)
  }

  job = link.job
  if @history.need_behind_overtaker(job) is some(needed) {
    in_turn = @as_if_in_turn(link)
    before = @link_before(in_turn, needed)
    proof @stays_bounded(in_turn, before)
    @put_back(edit ledger, edit replayed, before)

    // The overtaker ended later than all of those, so it's still to be charged.
    prove if is_first {
      every other in replayed { @history.end(other) <= @history.end(needed) }
    }
  }

  if @history.last_awaited(job) is some(earlier) {
    before = @link_before(link, earlier)
    proof @stays_bounded(link, before)
    @put_back(edit ledger, edit replayed, before)
  }

  prove (old replayed).has(job) or not replayed.has(job)
  @charge_once(edit ledger, edit replayed, link)
}

// A job can be on both branches of a fork, and is only charged on the first.
fn Replay.charge_once(self, edit ledger: Ledger, edit replayed: List<Job>, link: Link) {
  proved require @is_sound(link) and @is_fair(ledger, replayed) and @is_bounded(link)
  claim ledger.continues(old ledger) and @is_fair(ledger, replayed)
  claim every job in replayed { (old replayed).has(job) or job == link.job }
  claim every cause: Cause {
    link.can_be_charged_for(cause) or ledger.agrees_on(cause, old ledger)
  }

  claim if not (old replayed).has(link.job) and @has_no_gap(old ledger, link) {
    @is_replayed_in_full(ledger, link)
  }

  if replayed.has(link.job) { return }
  spec before = ledger
  @charge_job(edit ledger, link)
  proof @stays_fair(before, ledger, replayed, link)
  replayed.push(link.job)
}

fn Replay.charge_job(self, edit ledger: Ledger, link: Link) {
  proved require @is_sound(link) and @has_arrived(ledger) and @is_bounded(link)
  claim ledger.continues(old ledger)
  claim every cause: Cause {
    link.can_be_charged_for(cause) or ledger.agrees_on(cause, old ledger)
  }

  claim if @has_no_gap(old ledger, link) { @is_replayed_in_full(ledger, link) }
  claim @is_fair_step(old ledger, ledger, link)

  moved = @with_lead(@without_gap(link, ledger.reached), ledger.reached)
  spec job = link.job
  proof moving_on_stretches_nothing(@won, job, moved.lead)
  prove moved.job == job and moved.overtaken == link.overtaken and link.overtaken != job
  prove if link.overtaken is none {
    ledger.has_reached(@replay_time(moved, @history.waiting_since(@turn, job)))
  }

  @charge_wait(edit ledger, moved)
  ledger.charge(:overrun(link.job), @departure_if_ended(moved, @history.end(link.job)))
  prove ledger.gain(:overrun(job), old ledger)
    <= max(0, @history.end(job) - @history.start(job) - @history.rules.minutes.of(job))
  prove ledger.gain(:overrun(job), old ledger)
    <= max(0, @awaited_until(job) - @history.start(job) - @history.rules.minutes.of(job))
  prove ledger.gain(:overrun(job), old ledger) + ledger.gain(:late_start(job), old ledger)
    <= ledger.reached - old ledger.reached
  proof @spare_time_is_not_charged(old ledger, ledger, job)
  prove if @turn.has_holds_in_order(job) {
    ledger.gain(:late_start(job), old ledger) <= @history.start(job) - @history.free_at(job)
  }

  prove if link.overtaken is some(other) {
    @is_own_loss(other, ledger.gain(:lost_turn(other), old ledger))
  }
}

// When the replay leaves if a job starts at `start`, and nothing slips from then on.
fn Replay.departure_if_started(self, link: Link, start: Minute) -> Minute {
  claim result == @replay_time(link, start)

  end = min(start + @history.fair_length(link.job), @history.end(link.job))
  @departure_if_ended(link, end)
}

fn Replay.departure_if_ended(self, link: Link, end: Minute) -> Minute {
  @won.move_on(link.job, min(link.ceiling, end + link.time_after), link.lead)
}

fn Replay.link_before(self, next: Link, job: Job) -> Link {
  claim result.job == job and result.ceiling <= next.ceiling
  claim result.time_after >= @pace.time_after(job) and @is_before(next, result)
  claim if @history.last_awaited(next.job) == job
      and @history.end(next.job) + next.time_after <= @history.end(:closing) {
    @history.end(job) + result.time_after <= @history.end(:closing)
  }

  claim if @history.was_overtaken(next.job, job) {
    result.overtaken == next.job
  } else {
    result.overtaken is none and result.time_after == @pace.time_after(job)
  }

  claim if @history.followed(next.job, job) and next.time_after >= @pace.time_after(next.job) {
    result.time_after >= @time_through(next.job)
      and result.ceiling >= min(
        next.ceiling,
        @turn.start_of_holds(next.job, @history.end(job)) + @time_through(next.job),
      )
  }

  var link = Link { job, time_after: @pace.time_after(job), ceiling: next.ceiling }
  if @history.was_overtaken(next.job, job) {
    link.overtaken = next.job
    link.time_after = max(link.time_after, @history.fair_length(next.job) + next.time_after)
  }

  // If the next job was on hold when this one ended, it hadn't been waiting for this one since
  // then.
  held_since = @turn.start_of_holds(next.job, @history.end(job))
  if held_since < @history.end(job) {
    // If the next job went ahead of another, what that cost isn't this one's to bear either.
    cleared = min(@departure_if_started(next, held_since), held_since + link.time_after)
    link.ceiling = min(link.ceiling, cleared)
  }

  link
}
