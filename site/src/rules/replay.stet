// Puts the slips along a turn's chain back into its replay, and charges each for what it costs.
import ./flight { Flight }
import ./history { History }
import ./jobs { Job }
import ./ledger { Cause, Ledger }
import ./log { Minute }

// One job on the chain.
data Link {
  job: Job,

  // The least time from its end to departure.
  time_after: Int,

  // It isn't charged for delay past this time, since a hold would have caused that anyway.
  ceiling: Minute,

  // The next job on the chain, if this one took its turn.
  overtaken: Job? = none,
}

spec fn Link.can_be_charged_for(self, cause: Cause) -> Bool {
  cause.job() is some(job) and (job == @job or (job == @overtaken and cause is not :overrun(_)))
}

pub fn charge_chain(edit ledger: Ledger, flight: Flight, history: History) {
  proved require history.is_true_of(flight)
  claim ledger.continues(old ledger)
  claim ledger.reached >= min(ledger.limit, history.end(:closing))
  claim every job: Job {
    ledger.charged(:overrun(job)) <= old ledger.charged(:overrun(job)) + flight.overrun(job)
  }

  claim every cause: Cause {
    cause == :slot
      or cause.is_on(history.chain())
      or ledger.charged(cause) == old ledger.charged(cause)
  }

  chain = links(flight, history)
  for at, link in reverse chain {
    invariant every job: Job {
      ledger.charged(:overrun(job)) <= old ledger.charged(:overrun(job)) + flight.overrun(job)
    }

    invariant every later in 0..at {
      ledger.charged(:overrun(chain[later].job)) == old ledger.charged(:overrun(chain[later].job))
    }

    charge_link(edit ledger, flight, history, link)
  }
}

fn charge_link(edit ledger: Ledger, flight: Flight, history: History, link: Link) {
  proved require history.is_true_of(flight)
  claim ledger.continues(old ledger)
  claim ledger.reached
    >= min(ledger.limit, min(link.ceiling, history.end(link.job) + link.time_after))
  claim ledger.charged(:overrun(link.job))
    <= old ledger.charged(:overrun(link.job)) + flight.overrun(link.job)
  claim every cause: Cause {
    cause == :slot
      or link.can_be_charged_for(cause)
      or ledger.charged(cause) == old ledger.charged(cause)
  }

  job = link.job
  waiting = cause_of_wait(flight, history, link)
  for hold in flight.holds {
    if hold.job != job or hold.since >= history.start(job) { continue }
    ledger.charge(waiting, departure_if_started(history, link, hold.since))
    ledger.charge(
      :held(job, hold.reason),
      departure_if_started(history, link, min(hold.until, history.start(job))),
    )
  }

  ledger.charge(waiting, departure_if_started(history, link, history.start(job)))
  ledger.charge(:overrun(job), min(link.ceiling, history.end(job) + link.time_after))
}

// A job that went ahead of its turn wasn't late. The cost of the new order goes to the job that it
// overtook, and to that job's hold if it was on one.
fn cause_of_wait(flight: Flight, history: History, link: Link) -> Cause {
  claim link.can_be_charged_for(result) and result is not :overrun(_)

  other = link.overtaken else return :late_start(link.job)
  hold = flight.holds.last_where(
    it => it.job == other and it.since <= history.start(link.job) <= it.until
  )
  :held(other, hold?.reason else return :lost_turn(other))
}

// When the replay leaves if a job starts at `start`, and nothing slips from then on.
fn departure_if_started(history: History, link: Link, start: Minute) -> Minute {
  end = min(start + history.fair_length(link.job), history.end(link.job))
  min(link.ceiling, end + link.time_after)
}

// The chain, from closing up back to its first job.
fn links(flight: Flight, history: History) -> List<Link> {
  claim result.size == history.chain().size > 0
  claim every at, link in result { link.job == history.chain()[at] }
  claim every at, link in result {
    if link.overtaken is some(job) { at > 0 and result[at - 1].job == job }
  }

  claim result[0].time_after == 0 and result[0].ceiling == history.departure

  var link = Link { job: :closing, time_after: 0, ceiling: history.departure }
  var found = List<Link>()
  for at, job in history.chain() {
    invariant found.size == at and (at == 0 or link == found[at - 1])
    invariant (found.first() else link)
      == Link { job: :closing, time_after: 0, ceiling: history.departure }

    if at > 0 { link = link_before(flight, history, link, job) }
    found.push(link)
  }

  found
}

fn link_before(flight: Flight, history: History, next: Link, job: Job) -> Link {
  claim result.job == job and (result.overtaken is none or result.overtaken == next.job)

  var link = Link { job, time_after: history.time_after(job), ceiling: next.ceiling }
  if history.was_overtaken(next.job, job) {
    link.overtaken = next.job
    link.time_after = max(link.time_after, history.fair_length(next.job) + next.time_after)
  }

  // If the next job was on hold when this one ended, it hadn't been waiting for this one since
  // then.
  held_since = start_of_holds(flight, next.job, history.end(job))
  if held_since < history.end(job) {
    link.ceiling = min(link.ceiling, departure_if_started(history, next, held_since))
  }

  link
}

// The start of the unbroken run of holds that a job was on at `time`, or else that time itself.
fn start_of_holds(flight: Flight, job: Job, time: Minute) -> Minute {
  var since = time
  for hold in reverse flight.holds {
    if hold.job == job and hold.since < since <= hold.until { since = hold.since }
  }

  since
}
