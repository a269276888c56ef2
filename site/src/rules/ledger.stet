// The causes of delay, and a running account of the minutes that are charged to them.
import ./flight { Reason }
import ./jobs { Job }
import ./log { Minute }

pub type Cause =
  | tight_schedule
  | late_arrival
  | late_start(Job)
  | held(Job, Reason)
  | lost_turn(Job)
  | overrun(Job)
  | slot
  | late_push

pub fn Cause.job(self) -> Job? {
  match self {
    :late_start(job) | :held(job, _) | :lost_turn(job) | :overrun(job) => job
    :tight_schedule | :late_arrival | :slot | :late_push => none
  }
}

pub spec fn Cause.is_on(self, chain: [Job]) -> Bool { @job() is some(job) and chain.has(job) }

// The minutes that have been charged so far. They always add up to the distance from the scheduled
// departure to `reached`, which never passes the real one.
pub type Ledger {
  pub readonly due: Minute,
  pub readonly reached: Minute,
  pub readonly limit: Minute,
  pub readonly shares: Map<Cause, Int> = Map(),
}
  claim @due <= @reached <= @limit and @shares.values().sum() == @reached - @due
  claim every _, minutes in @shares { minutes > 0 }

pub fn Ledger.new(due: Minute, departure: Minute) -> Ledger {
  Ledger { due, reached: due, limit: max(due, departure) }
}

pub fn Ledger.charged(self, cause: Cause) -> Int { @shares.get(cause) else 0 }

// Charges `cause` for moving the replay's departure to `time`.
pub fn Ledger.charge(edit self, cause: Cause, time: Minute) {
  claim @due == old @due and @limit == old @limit
  claim @reached == max(old @reached, min(time, @limit))
  claim @charged(cause) == old @charged(cause) + @reached - old @reached
  claim every other: Cause {
    if other != cause { @charged(other) == old @charged(other) }
  }

  minutes = min(time, @limit) - @reached
  if minutes <= 0 { return }
  @shares[cause] = @charged(cause) + minutes
  @reached += minutes
}
