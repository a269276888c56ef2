// One aircraft's visit: its schedule, its log, and what the coordinator has been told about it.
import json { Json }
import ./airline { Rules }
import ./jobs { Job }
import ./log { Log, Minute, Progress, Span, Times }

// Why a job is on hold, as the coordinator can say it.
pub table Reason | label: Str {
  no_stairs      | "No stairs free"
  no_bus         | "No bus free"
  no_truck       | "No fuel truck"
  no_crew        | "Crew busy elsewhere"
  passengers     | "Missing passengers"
  breakdown      | "Equipment fault"
  other          | "Another reason"
}

// An earlier build had this case for its reports, though it never saved one.
Reason is Json { removed = ["late_mark"] }

// A time when a job couldn't start, or couldn't finish if it was running. While the hold is open,
// `until` is an estimate.
pub data Hold { job: Job, reason: Reason, since: Minute, until: Minute, is_open: Bool = true }

// When a flight was marked "No fuel needed", and the jobs that its rules then had behind fueling.
// Those are kept since a rule about fueling can still reach it afterward.
pub data FuelMark { time: Minute, behind: List<Job> }

// A time to leave that air traffic control has given in place of the scheduled one. `ready_then` is
// when the aircraft was expected to be ready at the moment that the slot was given.
pub data Slot { time: Minute, ready_then: Minute }

pub data Flight {
  key id: Int,
  number: Text,
  destination: Text,
  due_in: Minute,
  due_out: Minute,
  expected_in: Minute,
  log: Log,

  // Each job's holds are in the order that they began.
  holds: List<Hold> = [],
  called: List<Job> = [],
  slot: Slot? = none,

  // The slots that it had before that one, in the order that they were entered.
  earlier_slots: List<Slot> = [],

  // A flight that an earlier build marked has none.
  fuel_mark: FuelMark? = none,
}

// Why a change was turned down, when the times themselves aren't at fault.
pub type Refusal = already_ticked | rule_in_use(Job, Job) | name_taken

pub fn Flight.rules(self) -> read Rules { @log.rules }
pub fn Flight.progress(self, job: Job) -> Progress { @log.progress(job) }
pub fn Flight.needs_fuel(self) -> Bool { @log.needs_fuel() }
pub fn Flight.arrival(self) -> Minute? { @log.times.arrival }
pub fn Flight.departure(self) -> Minute? { @log.times.departure }
pub fn Flight.planned(self, job: Job) -> Int { @log.planned(job) }

// How late the aircraft left. It's 0 if it was on time or early, or is still here.
pub fn Flight.delay(self) -> Int {
  claim result == delay_of(self)

  max(0, (@departure() else @due_out) - @due_out)
}

pub spec fn delay_of(flight: Flight) -> Int {
  if flight.departure() is some(left) and left > flight.due_out { left - flight.due_out } else { 0 }
}

// The time that the aircraft is cleared to leave at.
pub fn Flight.slot_time(self) -> Minute { max(@due_out, @slot?.time else @due_out) }

pub fn Flight.open_hold(self, job: Job) -> Hold? {
  @holds.first_where(hold => hold.job == job and hold.is_open)
}

pub fn Flight.arrive(edit self, now: Minute) {
  if @arrival() is not none { fail Refusal.already_ticked }
  @correct(Times { ..@log.times, arrival: now })
}

pub fn Flight.start(edit self, job: Job, now: Minute) {
  if @progress(job) is not :waiting { fail Refusal.already_ticked }
  @tick(job, :running(now))
}

pub fn Flight.finish(edit self, job: Job, now: Minute) {
  :running(start) = @progress(job) else fail Refusal.already_ticked
  @tick(job, :done(start, now))
}

pub fn Flight.depart(edit self, now: Minute) {
  if @departure() is not none { fail Refusal.already_ticked }
  @correct(Times { ..@log.times, departure: now })
}

// Marks the flight "No fuel needed".
pub fn Flight.drop_fueling(edit self, now: Minute) {
  claim succeeds == (old @progress(:fueling) is :waiting)
  claim if succeeds { not @needs_fuel() and @open_hold(:fueling) is none }
  claim if succeeds {
    @fuel_mark is some(mark) and mark.time == now and every job: Job {
      mark.behind.has(job)
        == (job == :closing or (job is (:bags_on | :boarding) and @rules().forbids(job, :fueling)))
    }
  }

  if @progress(:fueling) is not :waiting { fail Refusal.already_ticked }
  @tick(:fueling, :not_needed)
  @lift_hold(:fueling, now)
  behind = Job.all.filter(job => Int(job) > Int(Job.fueling) and @rules().links(job, :fueling))
  @fuel_mark = FuelMark { time: now, behind }
}

// Takes that mark off. The log refuses this once closing up has started.
pub fn Flight.restore_fueling(edit self) {
  claim succeeds == (not old @needs_fuel() and old @progress(:closing) is :waiting)
  claim if succeeds { @progress(:fueling) is :waiting and @fuel_mark is none }

  if @needs_fuel() { fail Refusal.already_ticked }
  @tick(:fueling, :waiting)
  @fuel_mark = none
}

fn Flight.tick(edit self, job: Job, progress: Progress) {
  var times = copy @log.times
  times.jobs.of(job) = progress
  @correct(times)
}

// Replaces the logged times. A job that has moved on by this is no longer held.
pub fn Flight.correct(edit self, times: Times) {
  before = copy @log.times
  @log = Log(copy @log.rules, times)
  for job in Job.all {
    (was, progress) = (before.jobs.of(job), times.jobs.of(job))
    if was.start() is none and progress.start() is some(start) { @lift_hold(job, start) }
    if progress.end() is some(end) { @lift_hold(job, end) }
  }
}

pub fn Flight.call_crew(edit self, job: Job) {
  if not @called.has(job) { @called.push(job) }
}

// Puts a job on hold, or revises the hold that it's on. Another reason starts a new wait.
pub fn Flight.hold(edit self, job: Job, reason: Reason, until: Minute, now: Minute) {
  // Time that has already been waited keeps its reason.
  claim every hold in old @holds {
    if succeeds and hold == old @open_hold(job) {
      kept = if hold.reason == reason {
        Hold { ..hold, until }
      } else {
        Hold { ..hold, until: now, is_open: false }
      }

      @holds.has(kept)
    } else if hold.job != job or not hold.is_open {
      @holds.has(hold)
    }
  }

  if not @progress(job).is_unfinished() { fail Refusal.already_ticked }
  if @open_hold(job)?.reason != reason { @lift_hold(job, now) }
  since = @open_hold(job)?.since else now
  @holds.retain(hold => hold.job != job or not hold.is_open)
  @holds.push(Hold { job, reason, since, until })
}

// Gives the whole of a job's present wait to `reason`, because the one that it had was a mistake.
pub fn Flight.correct_reason(edit self, job: Job, reason: Reason) {
  for edit hold in @holds {
    if hold.job == job and hold.is_open { hold.reason = reason }
  }
}

pub fn Flight.lift_hold(edit self, job: Job, now: Minute) {
  for edit hold in @holds {
    if hold.job == job and hold.is_open { hold = Hold { ..hold, until: now, is_open: false } }
  }
}

// Gives a reason, after the fact, for a job's wait from `since` until it started. Any part of that
// which already has a hold keeps it, and so do the job's `waits` for equipment or for a mark.
pub fn Flight.say_why(edit self, job: Job, reason: Reason, since: Minute, waits: [Span]) {
  start = @progress(job).start() else return
  held = @holds.filter(it => it.job == job).map(it => Span { start: it.since, end: it.until })
  var from = since
  for span in (held + waits).filter(it => it.start < start).sorted_by(it => it.start) {
    @add_past_hold(job, reason, from, span.start)
    from = max(from, span.end)
  }

  @add_past_hold(job, reason, from, start)
  @holds.sort_by(hold => hold.since)
}

fn Flight.add_past_hold(edit self, job: Job, reason: Reason, since: Minute, until: Minute) {
  if since < until {
    @holds.push(Hold { job, reason, since, until, is_open: false })
  }
}

// Once two jobs have both started, the rule between them is history, and the delay is traced by it.
pub fn Flight.has_used_rule(self, a: Job, b: Job) -> Bool {
  @progress(a).start() is not none and @progress(b).start() is not none
}

pub fn Flight.change_rules(edit self, rules: Rules) {
  claim @rules() == if succeeds { rules } else { old @rules() }

  for a in Job.all {
    for b in Job.all {
      is_changed = rules.forbids(a, b) != @rules().forbids(a, b)
      if is_changed and @has_used_rule(a, b) { fail Refusal.rule_in_use(a, b) }
    }
  }

  @log = Log(rules, @log.times)
}

// Adds the airline's rules about overlap to this flight's, apart from those that come too late.
pub fn Flight.adopt_rules(edit self, declared: Rules) {
  claim every a: Job, b: Job {
    @rules().forbids(a, b)
      == (old @rules().forbids(a, b) or (declared.forbids(a, b) and not @has_used_rule(a, b)))
  }

  claim @log.times == old @log.times and @rules().airline == old @rules().airline

  added = declared.apart.filter(((a, b)) => not @rules().forbids(a, b) and not @has_used_rule(a, b))
  if added.is_empty() { return }
  @log = Log(Rules { ..@rules(), apart: @rules().apart + added }, @log.times) catch _ {
    panic("a job that's still to start overlaps nothing")
  }
}
