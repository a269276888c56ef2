// Puts the slips along a turn's chain back into its replay, and charges each for what it costs.
import ./flight { Flight }
import ./history { History }
import ./jobs { Job, needs }
import ./ledger { Cause, Ledger }
import ./log { Minute }

// One job on the chain.
data Link {
  job: Job,

  // The least time from its end to departure.
  time_after: Int,

  // It isn't charged for delay past this time, since a hold would have caused that anyway.
  ceiling: Minute,

  // The next job on the chain, if this one took its turn.
  overtaken: Job? = none,
}

spec fn Link.can_be_charged_for(self, cause: Cause) -> Bool {
  match cause {
    :overrun(job) => job == @job
    :late_start(job) => job == @job and @overtaken is none
    :lost_turn(job) => job == @overtaken
    :held(job, _) => job == @job or job == @overtaken
    else => false
  }
}

pub fn charge_chain(edit ledger: Ledger, flight: Flight, history: History) {
  proved require is_fair(ledger, flight, history, [])
  claim ledger.continues(old ledger) and ledger.has_reached(history.end(:closing))
  claim is_fair(ledger, flight, history, Job.all)
  claim every cause: Cause {
    cause.is_on(history.chain()) or ledger.agrees_on(cause, old ledger)
  }

  var replayed = List<Job>()
  link = Link {
    job: :closing,
    time_after: history.time_after(:closing),
    ceiling: history.departure,
  }

  put_back(edit ledger, edit replayed, flight, history, link)
}

// Puts back the slips of whatever held a job up, and then its own. If it was overtaken, those of
// the jobs that it needs come first, as if nothing had gone ahead of it.
fn put_back(
  edit ledger: Ledger,
  edit replayed: List<Job>,
  flight: Flight,
  history: History,
  link: Link,
) {
  proved require link.is_true_of(history) and is_fair(ledger, flight, history, replayed)
  claim ledger.continues(old ledger) and is_fair(ledger, flight, history, replayed)
  claim if history.chain().has(link.job) and history.chain().has(link.overtaken else link.job) {
    every cause: Cause {
      cause.is_on(history.chain()) or ledger.agrees_on(cause, old ledger)
    }
  }

  claim every job in replayed {
    (old replayed).has(job) or job == link.job or history.comes_before(job, link.job)
  }

  // The branch that's put back first has no gaps, and nor does a job that overtook one on it.
  spec is_first = link.overtaken is none
    and (old replayed).is_empty()
    and link.time_after == history.time_after(link.job)
  claim if is_first { is_replayed_in_full(ledger, flight, history, link) }
  claim if link.overtaken is not none
      and not (old replayed).has(link.job)
      and has_no_gap(old ledger, flight, history, link) {
    is_replayed_in_full(ledger, flight, history, link)
  }

  job = link.job
  if history.need_behind_overtaker(job) is some(needed) {
    in_turn = Link { ..link, time_after: max(link.time_after, history.time_after_in_turn(job)) }
    before = link_before(flight, history, in_turn, needed)
    put_back(edit ledger, edit replayed, flight, history, before)

    // The overtaker ended later than all of those, so it's still to be charged.
    prove if is_first {
      every other in replayed { history.end(other) <= history.end(needed) }
    }
  }

  if history.last_awaited(job) is some(earlier) {
    before = link_before(flight, history, link, earlier)
    put_back(edit ledger, edit replayed, flight, history, before)
  }

  prove (old replayed).has(job) or not replayed.has(job)
  charge_once(edit ledger, edit replayed, flight, history, link)
}

// A job can be on both branches of a fork, and is only charged on the first.
fn charge_once(
  edit ledger: Ledger,
  edit replayed: List<Job>,
  flight: Flight,
  history: History,
  link: Link,
) {
  proved require link.is_true_of(history) and is_fair(ledger, flight, history, replayed)
  claim ledger.continues(old ledger) and is_fair(ledger, flight, history, replayed)
  claim every job in replayed { (old replayed).has(job) or job == link.job }
  claim every cause: Cause {
    link.can_be_charged_for(cause) or ledger.agrees_on(cause, old ledger)
  }

  claim if not (old replayed).has(link.job) and has_no_gap(old ledger, flight, history, link) {
    is_replayed_in_full(ledger, flight, history, link)
  }

  if replayed.has(link.job) { return }
  moved = without_gap(flight, history, link, ledger.reached)
  charge_wait(edit ledger, flight, history, moved)
  ledger.charge(:overrun(link.job), min(moved.ceiling, history.end(link.job) + moved.time_after))
  prove moved.job == link.job and moved.overtaken == link.overtaken and link.overtaken != link.job
  prove ledger.charged(:overrun(link.job))
    <= max(0, history.end(link.job) - history.start(link.job) - history.rules.minutes.of(link.job))
  prove if history.last_awaited(link.job) is not none
      and not flight.holds.any(hold => hold.job == link.job) {
    ledger.charged(:late_start(link.job)) <= history.start(link.job) - history.free_at(link.job)
  }

  prove is_within_slips(ledger, flight, history, link.job)
  prove if link.overtaken is some(other)
      and history.need_behind_overtaker(other) is some(needed)
      and not flight.holds.any(hold => hold.job == other) {
    ledger.charged(:lost_turn(other)) <= history.end(link.job) - history.end(needed)
  }

  prove is_within_slips(ledger, flight, history, link.overtaken else link.job)
  replayed.push(link.job)
}

// Past a fork, the replay may not have reached the time at which a wait began, as when a hold
// cleared a job on the other branch. That gap isn't the waiting job's doing, so the link is moved
// back to close it.
fn without_gap(flight: Flight, history: History, link: Link, reached: Minute) -> Link {
  job = link.job
  other = link.overtaken else {
    earlier = history.last_awaited(job) else return link
    soonest_end = start_of_holds(flight, job, history.end(earlier)) + history.fair_length(job)
    gap = max(0, soonest_end + link.time_after - reached)
    return Link { ..link, time_after: link.time_after - gap, ceiling: link.ceiling - gap }
  }

  needed = history.need_behind_overtaker(other)
  ready = needed.map(it => start_of_holds(flight, other, history.end(it))) else history.arrival
  soonest_end = min(history.fair_end(job), ready)
  time_after = min(link.time_after, reached - soonest_end)
  ceiling = min(link.ceiling, start_of_holds(flight, other, history.end(job)) + time_after)
  Link { ..link, time_after, ceiling }
}

fn charge_wait(edit ledger: Ledger, flight: Flight, history: History, link: Link) {
  claim ledger.continues(old ledger)
  claim ledger.reached == max(
    old ledger.reached,
    min(ledger.limit, departure_if_started(history, link, history.start(link.job))),
  )
  claim every cause: Cause {
    ledger.charged(cause) - old ledger.charged(cause) <= ledger.reached - old ledger.reached
  }

  claim every cause: Cause {
    (link.can_be_charged_for(cause) and cause is not :overrun(_))
      or ledger.agrees_on(cause, old ledger)
  }

  job = link.job
  var wait = wait_of(flight, history, link)
  (from, start) = (waiting_since(flight, history, job), history.start(job))
  for hold in flight.holds {
    if hold.job != job or hold.since >= start { continue }
    wait.charge(edit ledger, departure_if_started(history, link, max(hold.since, from)))
    ledger.charge(:held(job, hold.reason), departure_if_started(history, link, min(hold.until, start)))
  }

  wait.charge(edit ledger, departure_if_started(history, link, start))
}

// Who is charged for a job's wait, outside its own holds. The first `excused` minutes go to `excuse`.
data Wait { cause: Cause, excuse: Cause, excused: Int = 0 }

fn Wait.charge(edit self, edit ledger: Ledger, time: Minute) {
  from = ledger.reached
  ledger.charge(@excuse, min(time, from + @excused))
  @excused -= ledger.reached - from
  ledger.charge(@cause, time)
}

// A job that went ahead of its turn wasn't late. The cost of the new order goes to the job that it
// overtook. If that was on hold, the hold takes as many minutes as it lasted, less those that are
// kept for that job's own wait.
fn wait_of(flight: Flight, history: History, link: Link) -> Wait {
  other = link.overtaken else return Wait { cause: :late_start(link.job), excuse: :late_start(link.job) }
  hold = flight.holds.last_where(
    it => it.job == other and it.since <= history.start(link.job) <= it.until
  ) else return Wait { cause: :lost_turn(other), excuse: :lost_turn(other) }
  until = min(hold.until, waiting_since(flight, history, other))
  Wait {
    cause: :lost_turn(other),
    excuse: :held(other, hold.reason),
    excused: max(0, until - max(hold.since, history.arrival)),
  }
}

// When a job's own wait began. That's when it was free to start, or sooner if it was on hold then.
fn waiting_since(flight: Flight, history: History, job: Job) -> Minute {
  max(history.arrival, start_of_holds(flight, job, history.free_at(job)))
}

// When the replay leaves if a job starts at `start`, and nothing slips from then on.
fn departure_if_started(history: History, link: Link, start: Minute) -> Minute {
  end = min(start + history.fair_length(link.job), history.end(link.job))
  min(link.ceiling, end + link.time_after)
}

fn link_before(flight: Flight, history: History, next: Link, job: Job) -> Link {
  claim result.job == job and result.ceiling <= next.ceiling
  claim if history.was_overtaken(next.job, job) {
    result.overtaken == next.job
  } else {
    result.overtaken is none and result.time_after == history.time_after(job)
  }

  claim if history.followed(next.job, job) and next.time_after >= history.time_after(next.job) {
    result.time_after >= time_through(history, next.job)
      and result.ceiling >= min(
        next.ceiling,
        start_of_holds(flight, next.job, history.end(job)) + time_through(history, next.job),
      )
  }

  var link = Link { job, time_after: history.time_after(job), ceiling: next.ceiling }
  if history.was_overtaken(next.job, job) {
    link.overtaken = next.job
    link.time_after = max(link.time_after, history.fair_length(next.job) + next.time_after)
  }

  // If the next job was on hold when this one ended, it hadn't been waiting for this one since
  // then.
  held_since = start_of_holds(flight, next.job, history.end(job))
  if held_since < history.end(job) {
    // If the next job went ahead of another, what that cost isn't this one's to bear either.
    cleared = min(departure_if_started(history, next, held_since), held_since + link.time_after)
    link.ceiling = min(link.ceiling, cleared)
  }

  link
}

// The start of the unbroken run of holds that a job was on at `time`, or else that time itself.
fn start_of_holds(flight: Flight, job: Job, time: Minute) -> Minute {
  claim result <= time and (result == time or flight.holds.any(hold => hold.job == job))

  var since = time
  for hold in reverse flight.holds {
    if hold.job == job and hold.since < since <= hold.until { since = hold.since }
  }

  since
}

// The rest of this file is only for the claims above.

spec fn Link.is_true_of(self, history: History) -> Bool {
  other = @overtaken else return true
  history.last_awaited(other) == @job and history.was_overtaken(other, @job)
}

// Only what's been put back is charged, and no job for more than it slipped.
pub spec fn is_fair(ledger: Ledger, flight: Flight, history: History, replayed: [Job]) -> Bool {
  every job: Job {
    is_within_slips(ledger, flight, history, job)
      and (replayed.has(job)
        or ledger.charged(:overrun(job)) == ledger.charged(:late_start(job)) == 0)
      and (replayed.has(history.last_awaited(job) else job) or ledger.charged(:lost_turn(job)) == 0)
  }
}

spec fn is_within_slips(ledger: Ledger, flight: Flight, history: History, job: Job) -> Bool {
  overrun = max(0, history.end(job) - history.start(job) - history.rules.minutes.of(job))
  ledger.charged(:overrun(job)) <= overrun and every needed: Job {
    if needs(job, needed) and not flight.holds.any(hold => hold.job == job) {
      ledger.charged(:late_start(job)) <= history.start(job) - history.free_at(job)
        and ledger.charged(:lost_turn(job)) <= history.free_at(job) - history.end(needed)
    }
  }
}

// The least time from a job's start to departure.
spec fn time_through(history: History, job: Job) -> Int {
  history.fair_minutes(job) + history.time_after(job)
}

// Whether the replay has reached the time when `job` stopped waiting for `earlier`.
spec fn has_caught_up(
  ledger: Ledger,
  flight: Flight,
  history: History,
  ceiling: Minute,
  job: Job,
  earlier: Job,
) -> Bool {
  since = start_of_holds(flight, job, history.end(earlier))
  ledger.has_reached(min(ceiling, since + time_through(history, job)))
}

spec fn has_no_gap(ledger: Ledger, flight: Flight, history: History, link: Link) -> Bool {
  if link.overtaken is some(other) {
    link.time_after >= time_through(history, other)
      and if history.need_behind_overtaker(other) is some(needed) {
        has_caught_up(ledger, flight, history, link.ceiling, other, needed)
      }
  } else {
    link.time_after == history.time_after(link.job)
      and if history.last_awaited(link.job) is some(earlier) {
        has_caught_up(ledger, flight, history, link.ceiling, link.job, earlier)
      }
  }
}

spec fn is_replayed_in_full(ledger: Ledger, flight: Flight, history: History, link: Link) -> Bool {
  if link.overtaken is some(other) {
    has_caught_up(ledger, flight, history, link.ceiling, other, link.job)
  } else {
    ledger.has_reached(min(link.ceiling, history.end(link.job) + link.time_after))
  }
}
