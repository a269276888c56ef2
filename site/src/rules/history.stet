// A finished turn, seen with hindsight: which job waited for which.
import ./airline { Rules }
import ./jobs { Job, PerJob, job_count, needs }
import ./log { Log, Minute, Span }
import ./standard_turn { is_plan, standard_turn_of }
import ./turn { Turn }

pub type History {
  pub readonly rules: Rules,
  pub readonly needs_fuel: Bool,
  pub readonly arrival: Minute,
  pub readonly departure: Minute,
  spans: PerJob<Span>,

  // The spans of the turn by the book, which show the order that was planned.
  pub readonly standard: PerJob<Span>,
}
  claim every job: Job {
    @arrival <= @spans.of(job).start <= @spans.of(job).end <= @departure
  }
  claim every job: Job, needed: Job {
    if needs(job, needed) { @spans.of(needed).end <= @spans.of(job).start }
  }
  claim @needs_fuel or @spans.of(:fueling) == Span { start: @arrival, end: @arrival }
  claim is_plan(@rules, @needs_fuel, @standard)

// There's a history once the aircraft has left.
pub fn History.of(log: Log) -> History? {
  claim (result is none) == (log.times.departure is none)
  claim if result is some(history) { history.is_true_of(log) }

  departure = try log.times.departure
  arrival = log.times.arrival else panic("a log has no departure without an arrival")
  var spans = PerJob([Span { start: arrival, end: arrival }; job_count])
  for job in Job.all {
    if log.progress(job) is :not_needed { continue }
    :done(start, end) = log.progress(job) else panic("a log has no departure with a job to do")
    spans.of(job) = Span { start, end }
  }

  History {
    rules: log.rules,
    needs_fuel: log.needs_fuel(),
    arrival,
    departure,
    spans,
    standard: standard_turn_of(log).spans,
  }
}

pub spec fn History.is_true_of(self, log: Log) -> Bool {
  @rules == log.rules
    and @needs_fuel == log.needs_fuel()
    and standard_turn_of(log) returns _
    and @standard == standard_turn_of(log).spans
    and log.times.arrival == @arrival
    and log.times.departure == @departure
    and every job: Job {
      if @was_done(job) { log.progress(job) == :done(@start(job), @end(job)) }
    }
}

pub fn History.start(self, job: Job) -> Minute { @spans.of(job).start }
pub fn History.end(self, job: Job) -> Minute { @spans.of(job).end }

// Fueling that wasn't needed has an empty span at the arrival. It follows no job, and none follows
// it, so it's never on the chain.
pub fn History.was_done(self, job: Job) -> Bool { @needs_fuel or job != :fueling }

// Whether `job` couldn't have started before `earlier` ended, in the order that they were done.
// Jobs that were ticked on and off in the same minute count as done down the checklist.
pub fn History.followed(self, job: Job, earlier: Job) -> Bool {
  if not @was_done(job) or not @was_done(earlier) { return false }
  is_in_order = @start(earlier) < @end(job) or Int(earlier) < Int(job)
  @rules.links(job, earlier) and @end(earlier) <= @start(job) and is_in_order
}

pub fn History.is_planned_before(self, job: Job, other: Job) -> Bool {
  @standard.of(job).start < @standard.of(other).start
}

// Whether the plan has these two the other way round.
pub fn History.was_overtaken(self, job: Job, earlier: Job) -> Bool {
  not needs(job, earlier) and @is_planned_before(job, earlier)
}

// Whether `ahead` was done before a job that it may not overlap, and that the plan has first.
pub fn History.overtook(self, ahead: Job, job: Job) -> Bool {
  @was_overtaken(job, ahead) and @followed(job, ahead)
}

// The last to finish of the jobs that this one followed. In a tie it's one that the plan also has
// first, and then the highest on the checklist.
pub fn History.last_awaited(self, job: Job) -> Job? {
  claim if result is some(last) { @followed(job, last) }
  claim every other: Job {
    if @followed(job, other) { result is some(last) and @end(other) <= @end(last) }
  }

  claim every other: Job {
    if result is some(last) and @was_overtaken(job, last) and needs(job, other) {
      @end(other) < @end(last)
    }
  }

  var last: Job? = none
  for other in Job.all {
    if not @followed(job, other) { continue }
    if last is some(rival) {
      wins_tie = @was_overtaken(job, rival) and not @was_overtaken(job, other)
      if @end(other) < @end(rival) or (@end(other) == @end(rival) and not wins_tie) { continue }
    }

    last = other
  }

  last
}

// The job that this one was left waiting for, if that overtook it.
pub fn History.overtaker(self, job: Job) -> Job? {
  ahead = try @last_awaited(job)
  if @was_overtaken(job, ahead) { ahead } else { none }
}

// If a job was left waiting for one that overtook it, the last to end of those that it needs.
pub fn History.need_behind_overtaker(self, job: Job) -> Job? {
  claim if result is some(needed) {
    needs(job, needed) and @last_awaited(job) is some(ahead) and @was_overtaken(job, ahead)
  }

  claim every other: Job {
    if needs(job, other) and @last_awaited(job) is some(ahead) and @was_overtaken(job, ahead) {
      result is some(needed) and @end(other) <= @end(needed)
    }
  }

  if not @was_overtaken(job, try @last_awaited(job)) { return none }
  Job.all.filter(other => needs(job, other)).max_by(other => (@end(other), -Int(other)))
}

// Whether `earlier` kept `job` waiting, or would have if nothing had overtaken that.
pub fn History.was_held_up_by(self, job: Job, earlier: Job) -> Bool {
  @last_awaited(job) == earlier or @need_behind_overtaker(job) == earlier
}

// When nothing stood in a job's way any more.
pub fn History.free_at(self, job: Job) -> Minute {
  claim @arrival <= result <= @start(job)
  claim every needed: Job {
    if needs(job, needed) { @end(needed) <= result }
  }

  claim every earlier: Job {
    if @followed(job, earlier) { @end(earlier) <= result }
  }

  @end(@last_awaited(job) else return @arrival)
}

// When a job's own wait began. That's when it was free to start, or sooner if it was on hold then.
pub fn History.waiting_since(self, turn: Turn, job: Job) -> Minute {
  claim @arrival <= result <= @free_at(job)

  max(@arrival, turn.start_of_holds(job, @free_at(job)))
}

// When it would have been free to start if nothing had gone ahead of it.
pub fn History.free_in_turn(self, job: Job) -> Minute {
  in_turn = Job.all.filter(other => @followed(job, other) and not @was_overtaken(job, other))
  in_turn.map(other => @end(other)).max() else @arrival
}

// The time that a job takes without fault: what was planned, or less if it was done sooner than
// that after it became free to start.
pub fn History.fair_length(self, job: Job) -> Int {
  min(@rules.minutes.of(job), @end(job) - @free_at(job))
}

// The same for proofs, where it can't overflow.
pub spec fn History.fair_minutes(self, job: Job) -> Int {
  min(@rules.minutes.of(job), @end(job) - @free_at(job))
}

// When a job would have ended if it hadn't overrun.
pub fn History.fair_end(self, job: Job) -> Minute {
  min(@start(job) + @fair_length(job), @end(job))
}

// When a job stood behind one that overtook it, once what it needs was done.
pub fn History.time_behind(self, job: Job) -> Span? {
  Span { start: @end(try @need_behind_overtaker(job)), end: @fair_end(try @last_awaited(job)) }
}

// How long that was. What the overtaker got done before then is time won.
pub fn History.wait_for_overtaker(self, job: Job) -> Int {
  behind = @time_behind(job) else return 0
  max(0, behind.end - behind.start)
}

// Whether a job is `later`, or held that up, if only by way of others.
pub fn History.leads_to(self, job: Job, later: Job) -> Bool {
  job == later
    or (@last_awaited(later) is some(last) and @leads_to(job, last))
    or (@need_behind_overtaker(later) is some(needed) and @leads_to(job, needed))
}

// How long before departure the plan has a job end.
pub spec fn History.planned_time_left(self, job: Job) -> Int {
  @standard.of(:closing).end - @standard.of(job).end
}

// The jobs that departure really waited for, from closing up back. It forks at an overtaken job.
pub fn History.chain(self) -> List<Job> {
  claim terminates
  claim never panics
  claim result.first() == :closing
  claim every job in result { @was_done(job) }
  claim every at in 1..result.size {
    any next in 0..at { @was_held_up_by(result[next], result[at]) }
  }

  claim every next in result {
    every job: Job {
      if @was_held_up_by(next, job) { result.has(job) }
    }
  }

  claim every a in 0..result.size {
    every b in 0..a { result[a] != result[b] }
  }

  var chain: List<Job> = [:closing], at = 0
  while chain.get(at) is some(next) {
    decreases job_count - at

    // The chain holds each job once at most, so it can't grow without end. Other proofs need that
    // to know that this returns.
    invariant 0 <= at <= chain.size == Job.all.count(job => chain.has(job))

    // Whatever held up the jobs that have been looked at is on the chain already.
    invariant every done in 0..at {
      every job: Job {
        if @was_held_up_by(chain[done], job) { chain.has(job) }
      }
    }

    spec before = chain
    for index, job in Job.all {
      invariant chain.size == Job.all.count(other => chain.has(other))

      // Jobs are only added at the end.
      invariant chain.size >= before.size and every i in 0..before.size { chain[i] == before[i] }
      invariant every other: Job {
        if Int(other) < index and @was_held_up_by(next, other) { chain.has(other) }
      }

      if @was_held_up_by(next, job) and not chain.has(job) { chain.push(job) }
    }

    at += 1
  }

  chain
}

// A job comes before any that followed it, which is why the chain never loops back.
pub spec fn History.comes_before(self, job: Job, later: Job) -> Bool {
  @end(job) <= @start(later) and (@start(job) < @end(later) or Int(job) < Int(later))
}
