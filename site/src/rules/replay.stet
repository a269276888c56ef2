// Puts the slips along a turn's chain back into its replay, and charges each for what it costs.
import ./by_the_log {
  minutes_past_spare_time, planned_work_after, quickest_turn, waited_for, work_after,
}
import ./history { History, moving_on_stretches_nothing }
import ./jobs { Job, needs }
import ./ledger { Cause, Ledger }
import ./log { Minute }
import ./turn { ReportedHold, ReportedReason, Turn, minutes_held }

part proofs/replay

// One job on the chain.
data Link {
  job: Job,

  // The least time from its end to departure.
  time_after: Int,

  // It isn't charged for delay past this time, since a hold would have caused that anyway.
  ceiling: Minute,

  // The next job on the chain, if this one took its turn.
  overtaken: Job? = none,

  // The most that its slips can be moved on by, for the won minutes of holds that come later.
  lead: Size = 0,
}

spec fn Link.can_be_charged_for(self, cause: Cause) -> Bool {
  match cause {
    :overrun(job) => job == @job
    :late_start(job) => job == @job and @overtaken is none
    :lost_turn(job) => job == @overtaken
    :held(job, _) => job == @job or job == @overtaken
    else => false
  }
}

pub fn charge_chain(edit ledger: Ledger, turn: Turn, history: History) {
  proved require history.is_true_of(turn.log) and is_fair(ledger, turn, history, [])
  claim ledger.continues(old ledger) and ledger.has_reached(history.end(:closing))
  claim ledger.reached <= max(ledger.due, history.end(:closing))
  claim is_fair(ledger, turn, history, Job.all)
  claim every cause: Cause {
    cause.is_on(history.chain()) or ledger.agrees_on(cause, old ledger)
  }

  var replayed = List<Job>()
  link = Link {
    job: :closing,
    time_after: history.time_after(:closing),
    ceiling: history.departure,
  }

  put_back(edit ledger, edit replayed, turn, history, link)
}

// Puts back the slips of whatever held a job up, and then its own. If it was overtaken, those of
// the jobs that it needs come first, as if nothing had gone ahead of it.
fn put_back(
  edit ledger: Ledger,
  edit replayed: List<Job>,
  turn: Turn,
  history: History,
  link: Link,
) {
  proved require link.is_true_of(history) and is_fair(ledger, turn, history, replayed)
  proved require history.is_true_of(turn.log) and link.is_bounded(turn, history)
  proved require history.chain().has(link.job)
  claim ledger.continues(old ledger) and is_fair(ledger, turn, history, replayed)
  claim if history.chain().has(link.job) and history.chain().has(link.overtaken else link.job) {
    every cause: Cause {
      cause.is_on(history.chain()) or ledger.agrees_on(cause, old ledger)
    }
  }

  claim every job in replayed {
    (old replayed).has(job) or job == link.job or history.comes_before(job, link.job)
  }

  // The branch that's put back first has no gaps, and nor does a job that overtook one on it.
  spec is_first = link.overtaken is none
    and (old replayed).is_empty()
    and link.time_after == history.time_after(link.job)
  claim if is_first { is_replayed_in_full(ledger, turn, history, link) }
  claim if link.overtaken is not none
      and not (old replayed).has(link.job)
      and has_no_gap(old ledger, turn, history, link) {
    is_replayed_in_full(ledger, turn, history, link)
  }

  job = link.job
  if history.need_behind_overtaker(job) is some(needed) {
    in_turn = Link { ..link, time_after: max(link.time_after, history.time_after_in_turn(job)) }
    before = link_before(turn, history, in_turn, needed)
    proof stays_bounded(turn, history, in_turn, before)
    put_back(edit ledger, edit replayed, turn, history, before)

    // The overtaker ended later than all of those, so it's still to be charged.
    prove if is_first {
      every other in replayed { history.end(other) <= history.end(needed) }
    }
  }

  if history.last_awaited(job) is some(earlier) {
    before = link_before(turn, history, link, earlier)
    proof stays_bounded(turn, history, link, before)
    put_back(edit ledger, edit replayed, turn, history, before)
  }

  prove (old replayed).has(job) or not replayed.has(job)
  charge_once(edit ledger, edit replayed, turn, history, link)
}

// A job can be on both branches of a fork, and is only charged on the first.
fn charge_once(
  edit ledger: Ledger,
  edit replayed: List<Job>,
  turn: Turn,
  history: History,
  link: Link,
) {
  proved require link.is_true_of(history) and is_fair(ledger, turn, history, replayed)
  proved require history.is_true_of(turn.log) and link.is_bounded(turn, history)
  claim ledger.continues(old ledger) and is_fair(ledger, turn, history, replayed)
  claim every job in replayed { (old replayed).has(job) or job == link.job }
  claim every cause: Cause {
    link.can_be_charged_for(cause) or ledger.agrees_on(cause, old ledger)
  }

  claim if not (old replayed).has(link.job) and has_no_gap(old ledger, turn, history, link) {
    is_replayed_in_full(ledger, turn, history, link)
  }

  if replayed.has(link.job) { return }
  spec before = ledger
  charge_job(edit ledger, turn, history, link)
  proof stays_fair(before, ledger, turn, history, replayed, link)
  replayed.push(link.job)
}

fn charge_job(edit ledger: Ledger, turn: Turn, history: History, link: Link) {
  proved require link.is_true_of(history) and has_arrived(ledger, turn, history)
  proved require history.is_true_of(turn.log) and link.is_bounded(turn, history)
  claim ledger.continues(old ledger)
  claim every cause: Cause {
    link.can_be_charged_for(cause) or ledger.agrees_on(cause, old ledger)
  }

  claim if has_no_gap(old ledger, turn, history, link) {
    is_replayed_in_full(ledger, turn, history, link)
  }

  claim is_fair_step(old ledger, ledger, turn, history, link)

  moved_back = without_gap(turn, history, link, ledger.reached)
  moved = with_lead(turn, history, moved_back, ledger.reached)
  spec job = link.job
  proof moving_on_stretches_nothing(history, job, moved.lead)
  prove moved.job == job and moved.overtaken == link.overtaken and link.overtaken != job
  prove if link.overtaken is none {
    ledger.has_reached(replay_time(history, moved, waiting_since(turn, history, job)))
  }

  charge_wait(edit ledger, turn, history, moved)
  ledger.charge(:overrun(link.job), departure_if_ended(history, moved, history.end(link.job)))
  prove ledger.gain(:overrun(job), old ledger)
    <= max(0, history.end(job) - history.start(job) - history.rules.minutes.of(job))
  prove ledger.gain(:overrun(job), old ledger) <= max(
    0,
    awaited_until(turn, history, job) - history.start(job) - history.rules.minutes.of(job),
  )
  prove ledger.gain(:overrun(job), old ledger) + ledger.gain(:late_start(job), old ledger)
    <= ledger.reached - old ledger.reached
  proof spare_time_is_not_charged(old ledger, ledger, turn, history, job)
  prove if turn.has_holds_in_order(job) {
    ledger.gain(:late_start(job), old ledger) <= history.start(job) - history.free_at(job)
  }

  prove if link.overtaken is some(other) {
    is_own_loss(turn, history, other, ledger.gain(:lost_turn(other), old ledger))
  }
}

// Past a fork, the replay may not have reached the time at which a wait began, as when a hold
// cleared a job on the other branch. That gap isn't the waiting job's doing, so the link is moved
// back to close it.
fn without_gap(turn: Turn, history: History, link: Link, reached: Minute) -> Link {
  job = link.job
  other = link.overtaken else {
    earlier = history.last_awaited(job) else return link
    soonest_end = turn.start_of_holds(job, history.end(earlier)) + history.fair_length(job)
    gap = max(0, soonest_end + link.time_after - reached)
    return Link { ..link, time_after: link.time_after - gap, ceiling: link.ceiling - gap }
  }

  time_after = min(link.time_after, reached - end_that_costs_nothing(turn, history, job, other))
  ceiling = min(link.ceiling, turn.start_of_holds(other, history.end(job)) + time_after)
  Link { ..link, time_after, ceiling }
}

// The latest that a job could end without keeping the one that it overtook waiting.
fn end_that_costs_nothing(turn: Turn, history: History, job: Job, other: Job) -> Minute {
  needed = history.need_behind_overtaker(other)
  ready = needed.map(it => turn.start_of_holds(other, history.end(it))) else history.arrival
  min(history.fair_end(job), ready)
}

// A job's slips are moved on no further than the replay has got, or than in the planned order.
fn with_lead(turn: Turn, history: History, link: Link, reached: Minute) -> Link {
  proved require history.is_true_of(turn.log)
  proved require if link.overtaken is some(other) { history.overtook(link.job, other) }
  claim result.lead == 0
    or result.time_after + result.lead <= work_after(turn, history.standard, link.job)

  job = link.job
  var soonest_end = waiting_since(turn, history, job) + history.fair_length(job)
  var in_turn = history.time_after_as_planned(job)
  if link.overtaken is some(other) {
    harmless = end_that_costs_nothing(turn, history, job, other)
    soonest_end = if history.last_awaited(job) is none {
      harmless
    } else {
      max(soonest_end, harmless)
    }

    in_turn = history.fair_length(other) + history.time_after_as_planned(other)
  }

  Link { ..link, lead: max(0, min(reached - soonest_end, in_turn) - link.time_after) }
}

fn charge_wait(edit ledger: Ledger, turn: Turn, history: History, link: Link) {
  proved require link.overtaken != link.job
  claim ledger.continues(old ledger)
  claim ledger.reached == max(
    old ledger.reached,
    min(ledger.limit, replay_time(history, link, history.start(link.job))),
  )
  claim every cause: Cause {
    ledger.charged(cause) - old ledger.charged(cause) <= ledger.reached - old ledger.reached
  }

  claim every cause: Cause {
    (link.can_be_charged_for(cause) and cause is not :overrun(_))
      or ledger.agrees_on(cause, old ledger)
  }

  claim every reason: ReportedReason {
    ledger.gain(:held(link.job, reason), old ledger)
      <= held_while_waiting(turn, history, link.job, reason)
  }

  claim every reason: ReportedReason {
    if link.overtaken is some(other) {
      ledger.gain(:held(other, reason), old ledger)
        <= held_before_waiting(turn, history, other, reason)
    }
  }

  spec is_caught_up = link.overtaken is none
    and turn.has_holds_in_order(link.job)
    and (old ledger).has_reached(replay_time(history, link, waiting_since(turn, history, link.job)))
  claim if is_caught_up {
    ledger.gain(:late_start(link.job), old ledger)
      <= history.start(link.job) - history.free_at(link.job)
  }

  proof moving_on_stretches_nothing(history, link.job, link.lead)
  job = link.job
  var account = account_for_wait(turn, history, link, ledger.reached)
  spec first = account
  (from, start) = (holds_count_from(turn, history, link, ledger.reached), history.start(job))
  spec since = waiting_since(turn, history, job)
  spec started = replay_time(history, link, start)
  spec free_at = history.free_at(job)
  for at, hold in turn.holds {
    invariant ledger.continues(old ledger) and ledger.reached <= max(old ledger.reached, started)
    invariant every cause: Cause {
      ledger.gain(cause, old ledger) <= ledger.reached - old ledger.reached
    }

    invariant every cause: Cause {
      cause == account.cause
        or (cause is :held(held, _) and (held == job or held == link.overtaken))
        or ledger.agrees_on(cause, old ledger)
    }

    invariant account.cause == first.cause and account.only_excuses(link.overtaken)
    invariant every reason: ReportedReason {
      if link.overtaken is some(other) {
        ledger.gain(:held(other, reason), old ledger)
          <= first.excused(:held(other, reason)) - account.excused(:held(other, reason))
      }
    }

    invariant every reason: ReportedReason {
      ledger.gain(:held(job, reason), old ledger)
        <= minutes_held(turn.holds[..at], job, reason, since, start)
    }

    // The replay is past the end of each hold so far, which `holds_lead_up_to` relies on.
    invariant every done in 0..at {
      if turn.holds[done].job == job and turn.holds[done].since < start {
        ledger.has_reached(replay_time(history, link, min(turn.holds[done].until, start)))
      }
    }

    invariant if is_caught_up {
      ledger.gain(:late_start(job), old ledger)
        <= max(0, ledger.reached - replay_time(history, link, free_at))
    }

    if hold.job != job or hold.since >= start { continue }
    prove if is_caught_up {
      ledger.has_reached(replay_time(history, link, min(hold.since, free_at)))
    } by {
      holds_lead_up_to(ledger, turn, history, link, at, min(hold.since, free_at))
    }

    account.charge(edit ledger, departure_if_started(history, link, max(hold.since, from)))
    ledger.charge(
      :held(job, hold.reason),
      departure_if_started(history, link, min(hold.until, start)),
    )
  }

  prove if is_caught_up { ledger.has_reached(replay_time(history, link, free_at)) } by {
    holds_lead_up_to(ledger, turn, history, link, turn.holds.size, free_at)
  }

  account.charge(edit ledger, departure_if_started(history, link, start))
}

// Who is charged for a job's wait, outside its own holds. Each excuse takes its minutes first.
data WaitAccount { cause: Cause, excuses: List<Excuse> = [] }
data Excuse { cause: Cause, minutes: Int }

spec fn WaitAccount.excused(self, cause: Cause) -> Int {
  @excuses.sum(excuse => if excuse.cause == cause { excuse.minutes } else { 0 })
}

spec fn WaitAccount.only_excuses(self, overtaken: Job?) -> Bool {
  every excuse in @excuses {
    excuse.minutes >= 0 and excuse.cause is :held(job, _) and job == overtaken
  }
}

fn WaitAccount.charge(edit self, edit ledger: Ledger, time: Minute) {
  proved require @cause != :slot
  proved require every excuse in @excuses { excuse.cause != :slot and excuse.minutes >= 0 }
  claim @is_left_of(old self) and ledger.continues(old ledger)
  claim ledger.reached == max(old ledger.reached, min(time, ledger.limit))
  claim every cause: Cause {
    0 <= ledger.gain(cause, old ledger) <= ledger.reached - old ledger.reached
  }

  claim every cause: Cause {
    cause == @cause
      or cause == :slot
      or ledger.gain(cause, old ledger) <= old @excused(cause) - @excused(cause)
  }

  for edit excuse in @excuses {
    from = ledger.reached
    ledger.charge(excuse.cause, min(time, from + excuse.minutes))
    excuse.minutes -= ledger.reached - from
  }

  ledger.charge(@cause, time)
}

spec fn WaitAccount.is_left_of(self, earlier: WaitAccount) -> Bool {
  @cause == earlier.cause
    and @excuses.size == earlier.excuses.size
    and every at in 0..@excuses.size {
      @excuses[at].cause == earlier.excuses[at].cause and @excuses[at].minutes >= 0
    }
}

// A job that went ahead of its turn wasn't late. The cost of the new order goes to the job that it
// overtook. If that was on hold, the hold takes as many minutes as it lasted, less those that are
// kept for that job's own wait. Each hold that had ended then takes what it would have cost, and so
// does each later one that would have kept that job from starting in its turn.
fn account_for_wait(turn: Turn, history: History, link: Link, reached: Minute) -> WaitAccount {
  claim result.cause
    == if link.overtaken is some(other) { Cause.lost_turn(other) } else { :late_start(link.job) }
  claim result.only_excuses(link.overtaken)
  claim every reason: ReportedReason {
    if link.overtaken is some(other) {
      result.excused(:held(other, reason)) <= held_before_waiting(turn, history, other, reason)
    }
  }

  other = link.overtaken else return WaitAccount { cause: :late_start(link.job) }
  (start, own_wait) = (history.start(link.job), waiting_since(turn, history, other))
  still_on = turn.holds.find_last_where(it => it.job == other and it.since <= start <= it.until)
  ready = history.free_in_turn(other)
  released = turn.end_of_holds(other, ready)
  var account = WaitAccount { cause: :lost_turn(other) }
  for at, hold in turn.holds {
    invariant every reason: ReportedReason {
      account.excused(:held(other, reason))
        <= minutes_held(turn.holds[..at], other, reason, history.arrival, own_wait)
    }

    if hold.job != other { continue }
    cause = Cause.held(other, hold.reason)
    lasted = max(0, min(hold.until, own_wait) - max(hold.since, history.arrival))
    if at == still_on {
      account.excuses.insert(0, Excuse { cause, minutes: lasted })
    } else if hold.until <= start or (ready < hold.until and hold.since < released) {
      cost = cost_in_turn(turn, history, hold, link.job, reached)
      account.excuses.push(Excuse { cause, minutes: min(lasted, cost) })
    }
  }

  account
}

// How much later the replay would leave if a job had started as its hold ended, and kept its turn.
// Delay that a hold on the job `ahead` would have caused anyway isn't counted.
fn cost_in_turn(
  turn: Turn,
  history: History,
  hold: ReportedHold,
  ahead: Job,
  reached: Minute,
) -> Int {
  claim result >= 0

  end = hold.until + history.fair_length(hold.job)
  var released = history.arrival
  for its in turn.holds {
    if its.job == ahead and its.since < history.start(ahead) and its.since <= max(end, released) {
      released = max(released, min(its.until, history.start(ahead)))
    }
  }

  anyway = max(reached, history.closed_in_turn(ahead, released))
  max(0, history.closed_in_turn(hold.job, hold.until) - anyway)
}

// Going ahead doesn't make a job's holds cost more. Before it was free to start, they only count
// from where they would have in its turn.
fn holds_count_from(turn: Turn, history: History, link: Link, reached: Minute) -> Minute {
  job = link.job
  since = waiting_since(turn, history, job)
  if link.overtaken is none { return since }

  // If it was overtaken too, the job that did so has brought the replay into the new order already.
  if history.last_awaited(job) is some(ahead) and history.was_overtaken(job, ahead) { return since }
  in_turn = reached - history.fair_length(job) - history.time_after(job)
  max(since, min(in_turn, history.free_at(job)))
}

// When a job's own wait began. That's when it was free to start, or sooner if it was on hold then.
pub fn waiting_since(turn: Turn, history: History, job: Job) -> Minute {
  claim history.arrival <= result <= history.free_at(job)

  max(history.arrival, turn.start_of_holds(job, history.free_at(job)))
}

// When the replay leaves if a job starts at `start`, and nothing slips from then on.
fn departure_if_started(history: History, link: Link, start: Minute) -> Minute {
  claim result == replay_time(history, link, start)

  end = min(start + history.fair_length(link.job), history.end(link.job))
  departure_if_ended(history, link, end)
}

fn departure_if_ended(history: History, link: Link, end: Minute) -> Minute {
  history.move_on(link.job, min(link.ceiling, end + link.time_after), link.lead)
}

fn link_before(turn: Turn, history: History, next: Link, job: Job) -> Link {
  claim result.job == job and result.ceiling <= next.ceiling
  claim result.time_after >= history.time_after(job) and is_before(turn, history, next, result)
  claim if history.last_awaited(next.job) == job
      and history.end(next.job) + next.time_after <= history.end(:closing) {
    history.end(job) + result.time_after <= history.end(:closing)
  }

  claim if history.was_overtaken(next.job, job) {
    result.overtaken == next.job
  } else {
    result.overtaken is none and result.time_after == history.time_after(job)
  }

  claim if history.followed(next.job, job) and next.time_after >= history.time_after(next.job) {
    result.time_after >= time_through(history, next.job)
      and result.ceiling >= min(
        next.ceiling,
        turn.start_of_holds(next.job, history.end(job)) + time_through(history, next.job),
      )
  }

  var link = Link { job, time_after: history.time_after(job), ceiling: next.ceiling }
  if history.was_overtaken(next.job, job) {
    link.overtaken = next.job
    link.time_after = max(link.time_after, history.fair_length(next.job) + next.time_after)
  }

  // If the next job was on hold when this one ended, it hadn't been waiting for this one since
  // then.
  held_since = turn.start_of_holds(next.job, history.end(job))
  if held_since < history.end(job) {
    // If the next job went ahead of another, what that cost isn't this one's to bear either.
    cleared = min(departure_if_started(history, next, held_since), held_since + link.time_after)
    link.ceiling = min(link.ceiling, cleared)
  }

  link
}
