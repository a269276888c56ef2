// A departure's delay, put into words.
import ./rules/clock { WallClock }
import ./rules/equipment { equipment_for }
import ./rules/flight { Flight, delay_of }
import ./rules/jobs { Job }
import ./rules/ledger { Cause }
import ./rules/pace { Pace, never_held_behind }
import ./rules/reports { Report }
import ./rules/standard_turn { standard_turn_of }

pub data Finding { key cause: Cause, minutes: Int, detail: Text }

// The kinds of cause, which each have a color.
pub type Family = inherited | waiting | overrun | leaving

pub fn family_of(cause: Cause) -> Family {
  match cause {
    :tight_schedule | :late_arrival => :inherited
    :late_start(_) | :held(_, _) | :lost_turn(_) => :waiting
    :overrun(_) => :overrun
    :slot | :late_push => :leaving
  }
}

pub fn title_of(cause: Cause) -> Text {
  match cause {
    :tight_schedule => "Schedule too tight"
    :late_arrival => "Late arrival"
    :late_start(job) => "{job.label} started late"
    :held(_, reason) => reason.label()
    :lost_turn(job) => "{job.label} lost its turn"
    :overrun(job) => "{job.label} overran"
    :slot => "New slot"
    :late_push => "Slow to leave the stand"
  }
}

pub fn findings(report: Report, clock: WallClock) -> List<Finding> {
  claim result.sum(finding => finding.minutes) == delay_of(report.flight)
  claim every finding in result {
    is_late_mark(finding.cause) or report.shares.get(finding.cause) == finding.minutes
  }

  // A late mark has one line, and every other cause has its own. So the mark's has the minutes of
  // all the jobs that it kept waiting.
  claim result.count(finding => is_late_mark(finding.cause)) <= 1
  claim every cause, _ in report.shares {
    is_late_mark(cause) or any finding in result { finding.cause == cause }
  }

  lines = report.shares.map((cause, minutes) => Finding {
    cause,
    minutes,
    detail: detail_of(report, clock, cause, minutes),
  })

  with_one_late_mark(lines)
}

fn is_late_mark(cause: Cause) -> Bool { cause is :held(_, :late_mark) }

fn with_one_late_mark(lines: [Finding]) -> List<Finding> {
  claim result.sum(it => it.minutes) == lines.sum(it => it.minutes)
  claim result.count(it => is_late_mark(it.cause)) <= 1
  claim every line in result { is_late_mark(line.cause) or lines.has(line) }
  claim every line in lines { is_late_mark(line.cause) or result.has(line) }

  var merged = List<Finding>()
  for line in lines {
    if is_late_mark(line.cause) and merged.find_where(it => is_late_mark(it.cause)) is some(first) {
      merged[first].minutes += line.minutes
    } else {
      merged.push(line)
    }
  }

  merged
}

fn detail_of(report: Report, clock: WallClock, cause: Cause, minutes: Int) -> Text {
  (flight, history) = (report.flight, report.history)
  match cause {
    :tight_schedule => "It allows {flight.due_out - flight.due_in} min for a turn of {standard_turn_of(flight.log).ready}."
    :late_arrival => {
      late = history.arrival - flight.due_in
      "It came in {late} min late{forgiven(late, minutes)}."
    }
    :late_start(job) => "It was free to start at {clock.show(history.free_at(job))}, and did at {clock.show(history.start(job))}."
    :held(_, :late_mark) if flight.fuel_mark is some(mark) =>
      "It wasn't marked “No fuel needed” until {clock.show(mark.time)}."
    :held(job, reason) => {
      holders = report.holders(job, reason, minutes)
      "{job.label} had to wait, and started at {clock.show(history.start(job))}.{who_had(job, holders)}"
    }
    :lost_turn(_) => "A task that it may not overlap went first."
    :overrun(job) => {
      over = report.turn.overrun(job)
      "It ran {over} min over{forgiven(over, minutes)}.{snag(report, job)}"
    }
    :slot => {
      times = flight.earlier_slots.map(slot => slot.time) + [flight.slot_time()]
      "It was given a slot of {times.map(time => clock.show(time)).join(", then ")}."
    }
    :late_push => "It was closed up at {clock.show(history.end(:closing))}, and left at {clock.show(history.departure)}."
  }
}

fn who_had(job: Job, holders: [Text]) -> Text {
  (some(equipment), some(last)) = (equipment_for(job), holders.last()) else return ""
  if holders.size == 1 { return " {last} had {equipment.noun}." }
  " {holders[..holders.size - 1].join(", ")} and {last} had the {equipment.name}."
}

fn forgiven(slip: Int, charged: Int) -> Text {
  if slip > charged { ", of which {slip - charged} cost nothing" } else { "" }
}

// The reasons that were given while a job was running, if any were.
fn snag(report: Report, job: Job) -> Text {
  report.turn.holds
    .filter(it => it.job == job and report.history.start(job) <= it.since < it.until)
    .map(hold => " {hold.reason.label()}.")
    .join("")
}

// A job that overran, and is charged with none of that.
pub data Pardon { key job: Job, minutes: Int, why: Text }

pub fn pardons(report: Report) -> List<Pardon> {
  // Each overrun is either charged or listed here, and never both.
  claim every pardon in result {
    pardon.minutes == report.turn.overrun(pardon.job) > 0
      and not report.shares.has(:overrun(pardon.job))
  }

  claim every job: Job {
    if report.turn.overrun(job) > 0 {
      report.shares.has(:overrun(job)) or any pardon in result { pardon.job == job }
    }
  }

  (history, shares, chain) = (report.history, report.shares, report.history.chain())

  // An overrun that would be charged but for a hold or the slot had no time to spare. Nor had one
  // that ended too late, and only cost nothing because an earlier slip had cost as much.
  otherwise = report.shares_with_no_holds_or_slot()
  pace = Pace(history, never_held_behind)
  soonest = max(report.turn.due_out, history.arrival + pace.length)
  var cleared = List<Pardon>()
  for at, job in Job.all {
    invariant every done: Job {
      if Int(done) < at and report.turn.overrun(done) > 0 {
        shares.has(:overrun(done)) or any pardon in cleared { pardon.job == done }
      }
    }

    if report.turn.overrun(job) == 0 or shares.has(:overrun(job)) { continue }
    is_in_time = history.end(job) + pace.time_after(job) <= soonest
    why = if chain.has(job) and is_in_time and not otherwise.has(:overrun(job)) {
      "There was time to spare."
    } else {
      "Departure was waiting for something else."
    }

    cleared.push(Pardon { job, minutes: report.turn.overrun(job), why })
  }

  cleared
}

pub fn verdict(flight: Flight) -> Text {
  if flight.delay() > 0 { "Left {flight.delay()} min late" } else { "Left on time" }
}

// The report as plain text, for a message to the airline.
pub fn report_text(report: Report, clock: WallClock) -> Text {
  flight = report.flight
  head = "{flight.number}, due out {clock.show(flight.due_out)}. {verdict(flight)}."
  causes = findings(report, clock).map(it => "{it.minutes} min: {title_of(it.cause)}. {it.detail}")
  cleared =
    pardons(report).map(it => "No blame: {it.job.label} ran {it.minutes} min over. {it.why}")
  ([head] + causes + cleared).join("\n")
}
