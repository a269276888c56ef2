// The causes of delay, and a running account of the minutes that are charged to them.
import ./jobs { Job }
import ./log { Minute, Span }
import ./turn { ReportedReason }

pub type Cause =
  | tight_schedule
  | late_arrival
  | late_start(Job)
  | held(Job, ReportedReason)
  | lost_turn(Job)
  | overrun(Job)
  | slot
  | late_push

pub fn Cause.job(self) -> Job? {
  match self {
    :late_start(job) | :held(job, _) | :lost_turn(job) | :overrun(job) => job
    :tight_schedule | :late_arrival | :slot | :late_push => none
  }
}

pub spec fn Cause.is_on(self, chain: [Job]) -> Bool { @job() is some(job) and chain.has(job) }

// The minutes that have been charged so far. They always add up to the distance from the scheduled
// departure to `reached`, which never passes the real one.
pub type Ledger {
  pub readonly due: Minute,
  pub readonly reached: Minute,
  pub readonly limit: Minute,

  // The minutes that are the slots', whatever else was going on in them. These may overlap.
  pub readonly slots: List<Span>,
  pub readonly shares: Map<Cause, Int> = Map(),
}
  claim @due <= @reached <= @limit and @shares.values().sum() == @reached - @due
  claim every _, minutes in @shares { minutes > 0 }
  claim (@shares.get(:slot) else 0) == minutes_within(@slots, @due, @reached)
  claim every cause, minutes in @shares {
    cause == :slot or minutes + (@shares.get(:slot) else 0) <= @reached - @due
  }

pub fn Ledger.new(due: Minute, departure: Minute, take slots: List<Span>) -> Ledger {
  Ledger { due, reached: due, limit: max(due, departure), slots }
}

pub fn is_within(spans: [Span], minute: Minute) -> Bool {
  spans.any(span => span.start <= minute < span.end)
}

pub spec fn minutes_within(spans: [Span], from: Minute, to: Minute) -> Int {
  decreases to - from

  if to <= from {
    0
  } else {
    minutes_within(spans, from, to - 1) + Int(is_within(spans, to - 1))
  }
}

pub fn Ledger.charged(self, cause: Cause) -> Int { @shares.get(cause) else 0 }

// How much more a cause is charged than it was `earlier`.
pub spec fn Ledger.gain(self, cause: Cause, earlier: Ledger) -> Int {
  @charged(cause) - earlier.charged(cause)
}

pub spec fn Ledger.has_reached(self, time: Int) -> Bool { @reached >= min(@limit, time) }

pub spec fn Ledger.continues(self, earlier: Ledger) -> Bool {
  @due == earlier.due
    and @limit == earlier.limit
    and @slots == earlier.slots
    and @reached >= earlier.reached
}

// The slot's share is left out, since the type's claim says just what that is.
pub spec fn Ledger.agrees_on(self, cause: Cause, earlier: Ledger) -> Bool {
  cause == :slot or @charged(cause) == earlier.charged(cause)
}

// Charges `cause` for moving the replay's departure to `time`, apart from the slot's minutes.
pub fn Ledger.charge(edit self, cause: Cause, time: Minute) {
  proved require cause != :slot
  claim @continues(old self)
  claim @reached == max(old @reached, min(time, @limit))
  claim @charged(:slot) >= old @charged(:slot) and @charged(cause) >= old @charged(cause)
  claim @charged(cause) + @charged(:slot)
    == old @charged(cause) + old @charged(:slot) + @reached - old @reached
  claim every other: Cause { other == cause or @agrees_on(other, old self) }

  while @reached < min(time, @limit) {
    (from, to) = (@reached, next_edge(@slots, @reached, min(time, @limit)))
    proof counts_stretch(@slots, @due, from, to)
    @shares.get_or_insert(if is_within(@slots, from) { :slot } else { cause }, 0) += to - from
    @reached = to
  }
}

// The first time after `from` at which one of the spans starts or ends, or else `limit`.
fn next_edge(spans: [Span], from: Minute, limit: Minute) -> Minute {
  proved require from < limit
  claim from < result <= limit
  claim every span in spans {
    not from < span.start < result and not from < span.end < result
  }

  var edge = limit
  for span in spans {
    if span.start > from { edge = min(edge, span.start) }
    if span.end > from { edge = min(edge, span.end) }
  }

  edge
}

proof fn counts_stretch(spans: [Span], due: Minute, from: Minute, to: Minute) {
  require due <= from <= to
  require every span in spans { not from < span.start < to and not from < span.end < to }
  decreases to - from
  claim minutes_within(spans, due, to)
    == minutes_within(spans, due, from) + if is_within(spans, from) { to - from } else { 0 }

  if from < to { counts_stretch(spans, due, from, to - 1) }
}
