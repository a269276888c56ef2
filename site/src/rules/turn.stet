// A flight as its delay is divided. It's never saved, since its holds change with other flights'
// ticks. reports.stet makes one from a Flight.
import ./airline { Rules }
import ./flight { Reason, Slot }
import ./jobs { Job }
import ./log { Log, Minute, Progress }

// One of the reasons that the forms list, or else a late "No fuel needed".
pub type ReportedReason = listed(Reason) | late_mark

pub fn ReportedReason.label(self) -> Str {
  match self {
    :listed(reason) => reason.label
    :late_mark => "Fuel cancelled late"
  }
}

// A hold that was entered, or a wait that counts as one.
pub data ReportedHold { job: Job, reason: ReportedReason, since: Minute, until: Minute }

pub data Turn {
  due_in: Minute,
  due_out: Minute,
  log: Log,

  // Each job's holds are in the order that they began.
  holds: List<ReportedHold>,
  slot: Slot?,
  earlier_slots: List<Slot>,
}

pub fn Turn.rules(self) -> read Rules { @log.rules }
pub fn Turn.progress(self, job: Job) -> Progress { @log.progress(job) }
pub fn Turn.needs_fuel(self) -> Bool { @log.needs_fuel() }
pub fn Turn.arrival(self) -> Minute? { @log.times.arrival }
pub fn Turn.departure(self) -> Minute? { @log.times.departure }
pub fn Turn.planned(self, job: Job) -> Int { @log.planned(job) }
pub fn Turn.overrun(self, job: Job) -> Int { @log.overrun(job) }

// The start of the unbroken run of holds that a job was on at `time`, or else that time itself.
pub fn Turn.start_of_holds(self, job: Job, time: Minute) -> Minute {
  claim result <= time and (result == time or @holds.any(hold => hold.job == job))
  claim every hold in @holds {
    if hold.job == job and hold.since < time <= hold.until { result <= hold.since }
  }

  claim every minute: Minute {
    if result < minute <= time { @was_on_hold(job, minute, minute) }
  }

  var since = time
  for hold in reverse @holds {
    if hold.job == job and hold.since < since <= hold.until { since = hold.since }
  }

  since
}

// The end of the unbroken run of holds that kept a job from starting at `time`, or else that time.
pub fn Turn.end_of_holds(self, job: Job, time: Minute) -> Minute {
  var until = time
  for hold in @holds {
    if hold.job == job and hold.since <= until < hold.until { until = hold.until }
  }

  until
}

pub fn is_held(holds: [ReportedHold], job: Job, minute: Minute) -> Bool {
  holds.any(hold => hold.job == job and hold.since <= minute < hold.until)
}

// Adds the next minute to one job's waits for one reason.
pub fn hold_for_minute(
  edit waits: List<ReportedHold>,
  job: Job,
  reason: ReportedReason,
  minute: Minute,
) {
  if waits.last()?.until == minute {
    waits[waits.size - 1].until = minute + 1
  } else {
    waits.push(ReportedHold { job, reason, since: minute, until: minute + 1 })
  }
}

// How long a job was on hold for one reason, between two times.
pub spec fn minutes_held(
  holds: [ReportedHold],
  job: Job,
  reason: ReportedReason,
  from: Int,
  to: Int,
) -> Int {
  claim result >= 0
  claim if to <= from { result == 0 }

  holds.sum(hold => if hold.job == job and hold.reason == reason {
    max(0, min(hold.until, to) - max(hold.since, from))
  } else {
    0
  })
}

pub spec fn Turn.has_holds_in_order(self, job: Job) -> Bool {
  every later in 0..@holds.size {
    every earlier in 0..later {
      if @holds[earlier].job == @holds[later].job == job {
        @holds[earlier].since <= @holds[later].since
      }
    }
  }
}

// Whether one of a job's holds had begun before `since`, and lasted at least until `until`.
pub spec fn Turn.was_on_hold(self, job: Job, since: Int, until: Int) -> Bool {
  any hold in @holds {
    hold.job == job and hold.since < since and until <= hold.until
  }
}
