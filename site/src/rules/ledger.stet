// The causes of delay, and a running account of the minutes that are charged to them.
import ./flight { Reason }
import ./forecast { Span }
import ./jobs { Job }
import ./log { Minute }

pub type Cause =
  | tight_schedule
  | late_arrival
  | late_start(Job)
  | held(Job, Reason)
  | lost_turn(Job)
  | overrun(Job)
  | slot
  | late_push

pub fn Cause.job(self) -> Job? {
  match self {
    :late_start(job) | :held(job, _) | :lost_turn(job) | :overrun(job) => job
    :tight_schedule | :late_arrival | :slot | :late_push => none
  }
}

pub spec fn Cause.is_on(self, chain: [Job]) -> Bool { @job() is some(job) and chain.has(job) }

// The minutes that have been charged so far. They always add up to the distance from the scheduled
// departure to `reached`, which never passes the real one.
pub type Ledger {
  pub readonly due: Minute,
  pub readonly reached: Minute,
  pub readonly limit: Minute,

  // The minutes that are the slot's, whatever else was going on in them.
  pub readonly slot: Span,
  pub readonly shares: Map<Cause, Int> = Map(),
}
  claim @due <= @reached <= @limit and @shares.values().sum() == @reached - @due
  claim every _, minutes in @shares { minutes > 0 }
  claim @slot.start <= @slot.end
  claim (@shares.get(:slot) else 0) == max(0, min(@reached, @slot.end) - max(@due, @slot.start))
  claim every cause, minutes in @shares {
    cause == :slot or minutes + (@shares.get(:slot) else 0) <= @reached - @due
  }

pub fn Ledger.new(due: Minute, departure: Minute, slot: Span) -> Ledger {
  proved require slot.start <= slot.end

  Ledger { due, reached: due, limit: max(due, departure), slot }
}

pub fn Ledger.charged(self, cause: Cause) -> Int { @shares.get(cause) else 0 }

// How much more a cause is charged than it was `earlier`.
pub spec fn Ledger.gain(self, cause: Cause, earlier: Ledger) -> Int {
  @charged(cause) - earlier.charged(cause)
}

pub spec fn Ledger.has_reached(self, time: Int) -> Bool { @reached >= min(@limit, time) }

pub spec fn Ledger.continues(self, earlier: Ledger) -> Bool {
  @due == earlier.due
    and @limit == earlier.limit
    and @slot == earlier.slot
    and @reached >= earlier.reached
}

// The slot's share is left out, since the type's claim says just what that is.
pub spec fn Ledger.agrees_on(self, cause: Cause, earlier: Ledger) -> Bool {
  cause == :slot or @charged(cause) == earlier.charged(cause)
}

// Charges `cause` for moving the replay's departure to `time`, apart from the slot's minutes.
pub fn Ledger.charge(edit self, cause: Cause, time: Minute) {
  proved require cause != :slot
  claim @continues(old self)
  claim @reached == max(old @reached, min(time, @limit))
  claim @charged(:slot) >= old @charged(:slot)
  claim @charged(cause) + @charged(:slot)
    == old @charged(cause) + old @charged(:slot) + @reached - old @reached
  claim every other: Cause { other == cause or @agrees_on(other, old self) }

  (from, to) = (@reached, max(@reached, min(time, @limit)))
  add_share(edit @shares, cause, min(to, @slot.start) - from)
  add_share(edit @shares, :slot, min(to, @slot.end) - max(from, @slot.start))
  add_share(edit @shares, cause, to - max(from, @slot.end))
  @reached = to
}

fn add_share(edit shares: Map<Cause, Int>, cause: Cause, minutes: Int) {
  if minutes > 0 { shares.get_or_insert(cause, 0) += minutes }
}
