// A departure's delay, put into words.
import ./rules/blame { divide_delay }
import ./rules/clock { WallClock }
import ./rules/equipment { equipment_for }
import ./rules/flight { Flight, delay_of }
import ./rules/harmless { without_harmless_overruns }
import ./rules/history { History }
import ./rules/jobs { Job }
import ./rules/ledger { Cause }
import ./rules/standard_turn { standard_turn_of }
import ./rules/traffic { Traffic }

pub data Finding { key cause: Cause, minutes: Int, detail: Text }

// The kinds of cause, which each have a color.
pub type Family = inherited | waiting | overrun | leaving

pub fn family_of(cause: Cause) -> Family {
  match cause {
    :tight_schedule | :late_arrival => :inherited
    :late_start(_) | :held(_, _) | :lost_turn(_) => :waiting
    :overrun(_) => :overrun
    :slot | :late_push => :leaving
  }
}

pub fn title_of(cause: Cause) -> Text {
  match cause {
    :tight_schedule => "Schedule too tight"
    :late_arrival => "Late arrival"
    :late_start(job) => "{job.label} started late"
    :held(_, reason) => reason.label
    :lost_turn(job) => "{job.label} lost its turn"
    :overrun(job) => "{job.label} overran"
    :slot => "New slot"
    :late_push => "Slow to leave the stand"
  }
}

// The flight has its waits for equipment among its holds, and `traffic` says who had that.
pub fn findings(flight: Flight, clock: WallClock, traffic: Traffic = Traffic {}) -> List<Finding> {
  claim result.sum(finding => finding.minutes) == delay_of(flight)
  claim every finding in result {
    is_late_mark(finding.cause) or divide_delay(flight).get(finding.cause) == finding.minutes
  }

  // A late mark has one line, and every other cause has its own. So the mark's has the minutes of
  // all the jobs that it kept waiting.
  claim result.count(finding => is_late_mark(finding.cause)) <= 1
  claim flight.departure() is none or every cause, _ in divide_delay(flight) {
    is_late_mark(cause) or any finding in result { finding.cause == cause }
  }

  history = History.of(flight) else return []
  lines = divide_delay(flight).map((cause, minutes) => Finding {
    cause,
    minutes,
    detail: detail_of(flight, history, traffic, clock, cause, minutes),
  })

  prove every cause, _ in divide_delay(flight) {
    any line in lines { line.cause == cause }
  }

  with_one_late_mark(lines)
}

fn is_late_mark(cause: Cause) -> Bool { cause is :held(_, :late_mark) }

fn with_one_late_mark(lines: [Finding]) -> List<Finding> {
  claim result.sum(it => it.minutes) == lines.sum(it => it.minutes)
  claim result.count(it => is_late_mark(it.cause)) <= 1
  claim every line in result { is_late_mark(line.cause) or lines.has(line) }
  claim every line in lines { is_late_mark(line.cause) or result.has(line) }

  var merged = List<Finding>()
  for line in lines {
    if is_late_mark(line.cause) and merged.find_where(it => is_late_mark(it.cause)) is some(first) {
      merged[first].minutes += line.minutes
    } else {
      merged.push(line)
    }
  }

  merged
}

fn detail_of(
  flight: Flight,
  history: History,
  traffic: Traffic,
  clock: WallClock,
  cause: Cause,
  minutes: Int,
) -> Text {
  match cause {
    :tight_schedule => "It allows {flight.due_out - flight.due_in} min for a turn of {standard_turn_of(flight).ready}."
    :late_arrival => {
      late = history.arrival - flight.due_in
      "It came in {late} min late{forgiven(late, minutes)}."
    }
    :late_start(job) => "It was free to start at {clock.show(history.free_at(job))}, and did at {clock.show(history.start(job))}."
    :held(_, :late_mark) if flight.fuel_mark is some(mark) =>
      "It wasn't marked “No fuel needed” until {clock.show(mark.time)}."
    :held(job, reason) => {
      divided = History.of(without_harmless_overruns(flight)) else panic("it has left")
      holders = traffic.holders(flight, divided, job, reason, minutes)
      "{job.label} had to wait, and started at {clock.show(history.start(job))}.{who_had(job, holders)}"
    }
    :lost_turn(_) => "A task that it may not overlap went first."
    :overrun(job) => "It ran {flight.overrun(job)} min over{forgiven(flight.overrun(job), minutes)}.{snag(flight, history, job)}"
    :slot => {
      times = flight.earlier_slots.map(slot => slot.time) + [flight.slot_time()]
      "It was given a slot of {times.map(time => clock.show(time)).join(", then ")}."
    }
    :late_push => "It was closed up at {clock.show(history.end(:closing))}, and left at {clock.show(history.departure)}."
  }
}

fn who_had(job: Job, holders: [Text]) -> Text {
  (some(equipment), some(last)) = (equipment_for(job), holders.last()) else return ""
  if holders.size == 1 { return " {last} had {equipment.noun}." }
  " {holders[..holders.size - 1].join(", ")} and {last} had the {equipment.name}."
}

fn forgiven(slip: Int, charged: Int) -> Text {
  if slip > charged { ", of which {slip - charged} cost nothing" } else { "" }
}

// The reasons that were given while a job was running, if any were.
fn snag(flight: Flight, history: History, job: Job) -> Text {
  flight.holds
    .filter(it => it.job == job and history.start(job) <= it.since < it.until)
    .map(hold => " {hold.reason.label}.")
    .join("")
}

// A job that overran, and is charged with none of that.
pub data Pardon { key job: Job, minutes: Int, why: Text }

pub fn pardons(flight: Flight) -> List<Pardon> {
  // Once it has left, each overrun is either charged or listed here, and never both.
  claim every pardon in result {
    pardon.minutes == flight.overrun(pardon.job) > 0
      and not divide_delay(flight).has(:overrun(pardon.job))
  }

  claim every job: Job {
    if flight.departure() is not none and flight.overrun(job) > 0 {
      divide_delay(flight).has(:overrun(job)) or any pardon in result { pardon.job == job }
    }
  }

  history = History.of(flight) else return []
  (shares, chain) = (divide_delay(flight), history.chain())

  // An overrun that would be charged but for a hold or the slot had no time to spare. Nor had one
  // that ended too late, and only cost nothing because an earlier slip had cost as much.
  otherwise = divide_delay(Flight { ..flight, holds: [], slot: none, earlier_slots: [] })
  soonest = max(flight.due_out, history.arrival + history.fair_turn())
  var cleared = List<Pardon>()
  for at, job in Job.all {
    invariant every done: Job {
      if Int(done) < at and flight.overrun(done) > 0 {
        shares.has(:overrun(done)) or any pardon in cleared { pardon.job == done }
      }
    }

    if flight.overrun(job) == 0 or shares.has(:overrun(job)) { continue }
    is_in_time = history.end(job) + history.time_after(job) <= soonest
    why = if chain.has(job) and is_in_time and not otherwise.has(:overrun(job)) {
      "There was time to spare."
    } else {
      "Departure was waiting for something else."
    }

    cleared.push(Pardon { job, minutes: flight.overrun(job), why })
  }

  cleared
}

pub fn verdict(flight: Flight) -> Text {
  if flight.delay() > 0 { "Left {flight.delay()} min late" } else { "Left on time" }
}

// The report as plain text, for a message to the airline.
pub fn report_text(flight: Flight, clock: WallClock, traffic: Traffic = Traffic {}) -> Text {
  head = "{flight.number}, due out {clock.show(flight.due_out)}. {verdict(flight)}."
  causes = findings(flight, clock, traffic: traffic)
    .map(it => "{it.minutes} min: {title_of(it.cause)}. {it.detail}")
  cleared =
    pardons(flight).map(it => "No blame: {it.job.label} ran {it.minutes} min over. {it.why}")
  ([head] + causes + cleared).join("\n")
}
