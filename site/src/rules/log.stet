// The times that have been ticked for one aircraft. A Log can only hold times that keep the rules.
import ./airline { Rules }
import ./jobs { Job, PerJob, job_count, needs }

// A time, in whole minutes since 1970.
pub type Minute = Int

pub data Span { start: Minute, end: Minute }

pub fn Span.is_apart_from(self, other: Span) -> Bool { @end <= other.start or other.end <= @start }

pub type Progress = waiting | running(start: Minute) | done(start: Minute, end: Minute) | not_needed

pub fn Progress.start(self) -> Minute? {
  match self {
    :waiting | :not_needed => none
    :running(start) | :done(start, _) => start
  }
}

pub fn Progress.end(self) -> Minute? {
  if self is :done(_, end) { end } else { none }
}

// A job that isn't needed counts as done from the first, so that nothing waits for it.
pub fn Progress.is_done_by(self, time: Minute) -> Bool {
  self is :not_needed or (self is :done(_, end) and end <= time)
}

pub fn Progress.is_unfinished(self) -> Bool { self is (:waiting | :running(_)) }

// Times that nothing has checked yet.
pub data Times {
  arrival: Minute? = none,
  jobs: PerJob<Progress> = PerJob([Progress.waiting; job_count]),
  departure: Minute? = none,
}

// What's wrong with some times.
pub type Fault =
  | before_arrival(Job)
  | ends_before_start(Job)
  | too_soon(job: Job, needed: Job)
  | overlap(Job, Job)
  | unfinished(Job)
  | always_needed(Job)

pub type Log { pub readonly rules: Rules, pub readonly times: Times }
  claim is_lawful(@rules, @times)

// Loading goes through `Log.new`, so saved times that break the rules aren't read.
pub data SavedLog { rules: Rules, times: Times }

pub Log is StandIn {
  fn stand_in(self) -> SavedLog { SavedLog { rules: @rules, times: @times } }

  fn from_stand_in(take saved: SavedLog) -> Log? {
    Log(saved.rules, saved.times) catch _ { return none }
  }
}

pub spec fn is_lawful(rules: Rules, times: Times) -> Bool {
  every job: Job {
    is_within_turn(times, job) and every other: Job { is_in_step(rules, times, job, other) }
  }
}

// A job starts once the aircraft is in, and is done before it leaves. Only fueling can be left out.
spec fn is_within_turn(times: Times, job: Job) -> Bool {
  match times.jobs.of(job) {
    :waiting => times.departure is none
    :running(start) =>
      times.arrival is some(arrival) and arrival <= start and times.departure is none
    :done(start, end) =>
      times.arrival is some(arrival) and arrival <= start <= end <= (times.departure else end)
    :not_needed => job == :fueling
  }
}

// A job starts after those that it needs, and never overlaps one that's incompatible with it.
spec fn is_in_step(rules: Rules, times: Times, job: Job, other: Job) -> Bool {
  start = times.jobs.of(job).start() else return true
  if times.jobs.of(other).is_done_by(start) { return true }
  if needs(job, other) { return false }
  other_start = times.jobs.of(other).start() else return true
  not rules.forbids(job, other) or times.jobs.of(job).is_done_by(other_start)
}

pub fn Log.blank(take rules: Rules, needs_fuel: Bool = true) -> Log {
  var times = Times {}
  if not needs_fuel { times.jobs.of(:fueling) = :not_needed }
  Log { rules, times }
}

// Every tick and every correction goes through here. It fails with a Fault.
pub fn Log.new(take rules: Rules, take times: Times) -> Log {
  claim succeeds == is_lawful(rules, times)
  claim if succeeds { result.rules == rules and result.times == times }

  for job in Job.all {
    check_job(times, job)
    for other in Job.all { check_pair(rules, times, job, other) }
  }

  Log { rules, times }
}

fn check_job(times: Times, job: Job) {
  claim succeeds == is_within_turn(times, job)

  progress = times.jobs.of(job)
  if progress is :not_needed and job != :fueling { fail Fault.always_needed(job) }
  if times.departure is some(departure) and not progress.is_done_by(departure) {
    fail Fault.unfinished(job)
  }

  start = progress.start() else return
  if times.arrival is none or start < (times.arrival else start) { fail Fault.before_arrival(job) }
  if progress.end() is some(end) and end < start { fail Fault.ends_before_start(job) }
}

fn check_pair(rules: Rules, times: Times, job: Job, other: Job) {
  claim succeeds == is_in_step(rules, times, job, other)

  (mine, theirs) = (times.jobs.of(job), times.jobs.of(other))
  start = mine.start() else return
  if needs(job, other) and not theirs.is_done_by(start) { fail Fault.too_soon(job, other) }
  their_start = theirs.start() else return
  are_apart = theirs.is_done_by(start) or mine.is_done_by(their_start)
  if rules.forbids(job, other) and not are_apart { fail Fault.overlap(job, other) }
}

pub fn Log.progress(self, job: Job) -> Progress { @times.jobs.of(job) }
pub fn Log.needs_fuel(self) -> Bool { @progress(:fueling) is not :not_needed }

pub fn Log.planned(self, job: Job) -> Int {
  if @progress(job) is :not_needed { 0 } else { @rules.minutes.of(job) }
}

// How much longer than planned a finished job took.
pub fn Log.overrun(self, job: Job) -> Int {
  claim if @progress(job) is :done(start, end) and result > 0 {
    start + @planned(job) + result == end
  }

  claim result >= 0
  claim (result > 0) == (@progress(job) is :done(start, end) and start + @planned(job) < end)

  :done(start, end) = @progress(job) else return 0
  max(0, end - start - @planned(job))
}

// The harm that the airline's rules are there to prevent.
pub proof fn incompatible_jobs_never_run_together(log: Log, a: Job, b: Job) {
  require log.rules.forbids(a, b)
  claim not (log.progress(a) is :running(_) and log.progress(b) is :running(_))
}
