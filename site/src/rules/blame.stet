// Divides a departure's delay among its causes.
//
// The turn is replayed without any of its slips. Then the late arrival is put back, and after it
// each slip along the chain that departure waited for, in the order that they happened. Each is
// charged with the minutes by which it makes the replay leave later. A slip that's off the chain is
// never put back, and one that spare time soaks up moves nothing, so neither is charged.
import ./flight { Flight, Hold, Reason }
import ./history { History }
import ./jobs { Job }
import ./log { Minute }

pub type Cause =
  | tight_schedule
  | late_arrival
  | late_start(Job)
  | held(Job, Reason)
  | lost_turn(Job)
  | overrun(Job)
  | slot
  | late_push

pub fn Cause.job(self) -> Job? {
  match self {
    :late_start(job) | :held(job, _) | :lost_turn(job) | :overrun(job) => job
    :tight_schedule | :late_arrival | :slot | :late_push => none
  }
}

// The minutes that have been charged so far. They always add up to the distance from the scheduled
// departure to `reached`, which never passes the real one.
type Ledger { due: Minute, reached: Minute, limit: Minute, shares: Map<Cause, Int> = Map() }
  claim @due <= @reached <= @limit and @shares.values().sum() == @reached - @due
  claim every _, minutes in @shares { minutes > 0 }

fn Ledger.charged(self, cause: Cause) -> Int { @shares.get(cause) else 0 }

// Charges `cause` for moving the replay's departure to `time`.
fn Ledger.charge(edit self, cause: Cause, time: Minute) {
  claim @due == old @due and @limit == old @limit
  claim @reached == max(old @reached, min(time, @limit))
  claim @charged(cause) == old @charged(cause) + @reached - old @reached
  claim every other: Cause {
    if other != cause { @charged(other) == old @charged(other) }
  }

  minutes = min(time, @limit) - @reached
  if minutes <= 0 { return }
  @shares[cause] = @charged(cause) + minutes
  @reached += minutes
}

// One job on the chain.
data Link {
  job: Job,

  // The least time from its end to departure.
  time_after: Int,

  // It isn't charged for delay past this time, since a hold or the slot would have caused that
  // anyway.
  ceiling: Minute,

  // The next job on the chain, if this one took its turn.
  overtaken: Job? = none,
}

pub fn delay_of(flight: Flight) -> Int {
  max(0, (flight.departure() else flight.due_out) - flight.due_out)
}

// Each cause with its minutes, in the order that they came about.
pub fn divide_delay(flight: Flight) -> Map<Cause, Int> {
  history = History.of(flight) else return Map()
  var ledger = Ledger {
    due: flight.due_out,
    reached: flight.due_out,
    limit: max(flight.due_out, history.departure),
  }

  turn = history.fair_turn()
  ledger.charge(:tight_schedule, min(history.arrival, flight.due_in) + turn)
  ledger.charge(:late_arrival, history.arrival + turn)
  for link in reverse links(flight, history) { charge_link(edit ledger, flight, history, link) }
  if flight.slot is some(slot) { ledger.charge(:slot, slot.time) }
  ledger.charge(:late_push, history.departure)
  ledger.shares
}

fn charge_link(edit ledger: Ledger, flight: Flight, history: History, link: Link) {
  job = link.job
  waiting = if link.overtaken is some(other) { Cause.lost_turn(other) } else { :late_start(job) }
  for hold in flight.holds {
    if hold.job != job or hold.since >= history.start(job) { continue }
    ledger.charge(waiting, departure_if_started(history, link, hold.since))
    ledger.charge(
      :held(job, hold.reason),
      departure_if_started(history, link, min(hold.until, history.start(job))),
    )
  }

  ledger.charge(waiting, departure_if_started(history, link, history.start(job)))
  ledger.charge(:overrun(job), min(link.ceiling, history.end(job) + link.time_after))
}

// When the replay leaves if a job starts at `start`, and nothing slips from then on.
fn departure_if_started(history: History, link: Link, start: Minute) -> Minute {
  end = min(start + history.fair_length(link.job), history.end(link.job))
  min(link.ceiling, end + link.time_after)
}

// The chain, from closing up back to its first job.
fn links(flight: Flight, history: History) -> List<Link> {
  var link = Link { job: :closing, time_after: 0, ceiling: slot_ceiling(flight, history) }
  var found = List<Link>()
  for at, job in history.chain() {
    if at > 0 { link = link_before(flight, history, link, job) }
    found.push(link)
  }

  found
}

// If the aircraft had to wait for its slot, what slipped after the slot was given cost nothing.
fn slot_ceiling(flight: Flight, history: History) -> Minute {
  if flight.slot is some(slot) and slot.time >= history.end(:closing) {
    slot.ready_then
  } else {
    history.departure
  }
}

fn link_before(flight: Flight, history: History, next: Link, job: Job) -> Link {
  var link = Link { job, time_after: history.time_after(job), ceiling: next.ceiling }
  if history.was_overtaken(next.job, job) {
    link.overtaken = next.job
    link.time_after = max(link.time_after, history.fair_length(next.job) + next.time_after)
  }

  // From the moment that the next job went on a hold that outlasted this one, it wasn't waiting for
  // this one.
  for hold in flight.holds {
    if hold.job == next.job and hold.since < history.end(job) <= hold.until {
      link.ceiling = min(link.ceiling, departure_if_started(history, next, hold.since))
    }
  }

  link
}
