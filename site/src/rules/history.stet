// A finished turn, seen with hindsight: which job waited for which, and how fast it could have
// gone.
import ./airline { Rules }
import ./by_the_log { planned_work_after }
import ./jobs { Job, PerJob, job_count, needs }
import ./log { Log, Minute, Span }
import ./standard_turn { is_plan, standard_turn_of }

pub type History {
  pub readonly rules: Rules,
  pub readonly needs_fuel: Bool,
  pub readonly arrival: Minute,
  pub readonly departure: Minute,
  spans: PerJob<Span>,

  // The spans of the turn by the book, which show the order that was planned.
  pub readonly standard: PerJob<Span>,

  // These are filled in by time_won.stet. For each job, there's how long it was on hold behind one
  // that overtook it, and the minutes of the replay that were won on its holds or later ones.
  held_behind: PerJob<Size> = PerJob([0; job_count]),
  won: PerJob<List<Minute>> = PerJob([[], [], [], [], [], [], [], []]),

  // The turn with those minutes in it.
  turn_with_won: Int = 0,
}
  claim every job: Job {
    @arrival <= @spans.of(job).start <= @spans.of(job).end <= @departure
  }
  claim every job: Job, needed: Job {
    if needs(job, needed) { @spans.of(needed).end <= @spans.of(job).start }
  }
  claim @needs_fuel or @spans.of(:fueling) == Span { start: @arrival, end: @arrival }
  claim is_plan(@rules, @needs_fuel, @standard)
  claim every job: Job { are_minutes_before(@won.of(job), @spans.of(:closing).end) }
  claim @arrival + @turn_with_won <= @spans.of(:closing).end

// They're in order, and none is there twice.
pub spec fn are_minutes_before(minutes: [Minute], end: Int) -> Bool {
  every later in 0..minutes.size {
    minutes[later] < end
      and every earlier in 0..later { minutes[later] - minutes[earlier] >= later - earlier }
  }
}

// There's a history once the aircraft has left.
pub fn History.of(log: Log) -> History? {
  claim (result is none) == (log.times.departure is none)
  claim if result is some(history) { history.is_true_of(log) }

  departure = try log.times.departure
  arrival = log.times.arrival else panic("a log has no departure without an arrival")
  var spans = PerJob([Span { start: arrival, end: arrival }; job_count])
  for job in Job.all {
    if log.progress(job) is :not_needed { continue }
    :done(start, end) = log.progress(job) else panic("a log has no departure with a job to do")
    spans.of(job) = Span { start, end }
  }

  History {
    rules: log.rules,
    needs_fuel: log.needs_fuel(),
    arrival,
    departure,
    spans,
    standard: standard_turn_of(log).spans,
  }
}

pub spec fn History.is_true_of(self, log: Log) -> Bool {
  @rules == log.rules
    and @needs_fuel == log.needs_fuel()
    and standard_turn_of(log) returns _
    and @standard == standard_turn_of(log).spans
    and log.times.arrival == @arrival
    and log.times.departure == @departure
    and every job: Job {
      if @was_done(job) { log.progress(job) == :done(@start(job), @end(job)) }
    }
}

pub fn History.start(self, job: Job) -> Minute { @spans.of(job).start }
pub fn History.end(self, job: Job) -> Minute { @spans.of(job).end }

// Fueling that wasn't needed has an empty span at the arrival. It follows no job, and none follows
// it, so it's never on the chain.
pub fn History.was_done(self, job: Job) -> Bool { @needs_fuel or job != :fueling }

// Whether `job` couldn't have started before `earlier` ended, in the order that they were done.
// Jobs that were ticked on and off in the same minute count as done down the checklist.
pub fn History.followed(self, job: Job, earlier: Job) -> Bool {
  if not @was_done(job) or not @was_done(earlier) { return false }
  is_in_order = @start(earlier) < @end(job) or Int(earlier) < Int(job)
  @rules.links(job, earlier) and @end(earlier) <= @start(job) and is_in_order
}

fn History.is_planned_before(self, job: Job, other: Job) -> Bool {
  @standard.of(job).start < @standard.of(other).start
}

// Whether the plan has these two the other way round.
pub fn History.was_overtaken(self, job: Job, earlier: Job) -> Bool {
  not needs(job, earlier) and @is_planned_before(job, earlier)
}

// Whether `ahead` was done before a job that it may not overlap, and that the plan has first.
pub fn History.overtook(self, ahead: Job, job: Job) -> Bool {
  @was_overtaken(job, ahead) and @followed(job, ahead)
}

// The last to finish of the jobs that this one followed. In a tie it's one that the plan also has
// first, and then the highest on the checklist.
pub fn History.last_awaited(self, job: Job) -> Job? {
  claim if result is some(last) { @followed(job, last) }
  claim every other: Job {
    if @followed(job, other) { result is some(last) and @end(other) <= @end(last) }
  }

  claim every other: Job {
    if result is some(last) and @was_overtaken(job, last) and needs(job, other) {
      @end(other) < @end(last)
    }
  }

  var last: Job? = none
  for other in Job.all {
    if not @followed(job, other) { continue }
    if last is some(rival) {
      wins_tie = @was_overtaken(job, rival) and not @was_overtaken(job, other)
      if @end(other) < @end(rival) or (@end(other) == @end(rival) and not wins_tie) { continue }
    }

    last = other
  }

  last
}

// The job that this one was left waiting for, if that overtook it.
pub fn History.overtaker(self, job: Job) -> Job? {
  ahead = try @last_awaited(job)
  if @was_overtaken(job, ahead) { ahead } else { none }
}

// If a job was left waiting for one that overtook it, the last to end of those that it needs.
pub fn History.need_behind_overtaker(self, job: Job) -> Job? {
  claim if result is some(needed) {
    needs(job, needed) and @last_awaited(job) is some(ahead) and @was_overtaken(job, ahead)
  }

  claim every other: Job {
    if needs(job, other) and @last_awaited(job) is some(ahead) and @was_overtaken(job, ahead) {
      result is some(needed) and @end(other) <= @end(needed)
    }
  }

  if not @was_overtaken(job, try @last_awaited(job)) { return none }
  Job.all.filter(other => needs(job, other)).max_by(other => (@end(other), -Int(other)))
}

// Whether `earlier` kept `job` waiting, or would have if nothing had overtaken that.
pub fn History.was_held_up_by(self, job: Job, earlier: Job) -> Bool {
  @last_awaited(job) == earlier or @need_behind_overtaker(job) == earlier
}

// When nothing stood in a job's way any more.
pub fn History.free_at(self, job: Job) -> Minute {
  claim @arrival <= result <= @start(job)
  claim every needed: Job {
    if needs(job, needed) { @end(needed) <= result }
  }

  claim every earlier: Job {
    if @followed(job, earlier) { @end(earlier) <= result }
  }

  @end(@last_awaited(job) else return @arrival)
}

// When it would have been free to start if nothing had gone ahead of it.
pub fn History.free_in_turn(self, job: Job) -> Minute {
  in_turn = Job.all.filter(other => @followed(job, other) and not @was_overtaken(job, other))
  in_turn.map(other => @end(other)).max() else @arrival
}

// The time that a job takes without fault: what was planned, or less if it was done sooner than
// that after it became free to start.
pub fn History.fair_length(self, job: Job) -> Int {
  min(@rules.minutes.of(job), @end(job) - @free_at(job))
}

// The same for proofs, where it can't overflow.
pub spec fn History.fair_minutes(self, job: Job) -> Int {
  min(@rules.minutes.of(job), @end(job) - @free_at(job))
}

// When a job would have ended if it hadn't overrun.
pub fn History.fair_end(self, job: Job) -> Minute {
  min(@start(job) + @fair_length(job), @end(job))
}

// The least time from a job's end to departure, had no later job slipped. A change of order counts
// if it won time, and not if it lost any.
pub fn History.time_after(self, job: Job) -> Int {
  claim result >= 0
  claim @end(job) + result <= @end(:closing) and result <= @planned_time_left(job)
  claim result <= planned_work_after(@rules, @standard, job)
  claim every later: Job {
    if @followed(later, job) and not @was_overtaken(later, job) {
      result >= @fair_minutes(later) + @time_after(later)
    }
  }

  min(@time_after_as_done(job), @time_after_as_planned(job))
}

// The time after a job if nothing had overtaken it, so that the one which did was still to come.
pub fn History.time_after_in_turn(self, job: Job) -> Int {
  claim @time_after(job) <= result <= @planned_time_left(job)
  claim result <= planned_work_after(@rules, @standard, job)
  claim every needed: Job {
    if needs(job, needed) { @end(needed) + @fair_minutes(job) + result <= @end(:closing) }
  }

  least = @time_after(job)
  max(least, min(least + @wait_for_overtaker(job), @time_after_as_planned(job)))
}

// When a job stood behind one that overtook it, once what it needs was done.
fn History.time_behind(self, job: Job) -> Span? {
  Span { start: @end(try @need_behind_overtaker(job)), end: @fair_end(try @last_awaited(job)) }
}

// How long that was. What the overtaker got done before then is time won.
fn History.wait_for_overtaker(self, job: Job) -> Int {
  behind = @time_behind(job) else return 0
  max(0, behind.end - behind.start)
}

// So is what it got done while that job was on hold, which the replay then counts as the hold's.
pub fn History.leave_out_of_wait(edit self, job: Job, held: Span) {
  claim identical(self, History { ..old self, held_behind: @held_behind })

  behind = @time_behind(job) else return
  @held_behind.of(job) += max(0, min(held.end, behind.end) - max(held.start, behind.start))
}

// Each of the `minutes` comes with the job whose hold it was won on.
pub fn History.with_won(take self, minutes: [(Minute, Job)], turn_length: Int) -> History {
  proved require @arrival + turn_length <= @end(:closing)
  claim identical(result, History { ..old self, won: result.won, turn_with_won: turn_length })

  var won = copy @won
  for job in Job.all { won.of(job) = @still_to_come(job, minutes) }

  History { ..self, won, turn_with_won: turn_length }
}

fn History.still_to_come(self, job: Job, minutes: [(Minute, Job)]) -> List<Minute> {
  claim are_minutes_before(result, @end(:closing))

  held = Job.all.filter(other => minutes.any(it => it.1 == other) and @leads_to(job, other))
  its = minutes.filter(it => held.has(it.1)).map(it => it.0)
  (some(first), some(last)) = (its.min(), its.max()) else return []
  var later = List<Minute>()
  for minute in first..min(last + 1, @end(:closing)) {
    invariant are_minutes_before(later, minute)

    if its.has(minute) { later.push(minute) }
  }

  later
}

// Whether a job is `later`, or held that up, if only by way of others.
fn History.leads_to(self, job: Job, later: Job) -> Bool {
  job == later
    or (@last_awaited(later) is some(last) and @leads_to(job, last))
    or (@need_behind_overtaker(later) is some(needed) and @leads_to(job, needed))
}

// Moves a job's time in the replay on by the won minutes that are past it, up to `most`.
pub fn History.move_on(self, job: Job, time: Minute, most: Size) -> Minute {
  claim result == @moved_on(job, time, most)

  minutes = @won.of(job)
  time + min(most, minutes.size - (minutes.find_where(it => it >= time) else minutes.size))
}

// The same for proofs, where it can't overflow.
pub spec fn History.moved_on(self, job: Job, time: Int, most: Size) -> Int {
  opaque

  claim time <= result <= time + most and result <= max(time, @end(:closing))

  minutes = @won.of(job)
  time + min(most, minutes.size - (minutes.find_where(it => it >= time) else minutes.size))
}

// So no slip gets longer, and none changes places with another.
pub proof fn moving_on_stretches_nothing(history: History, job: Job, most: Size) {
  claim every earlier: Int, later: Int {
    if earlier <= later {
      moved = history.moved_on(job, later, most) - history.moved_on(job, earlier, most)
      0 <= moved <= later - earlier
    }
  }
}

// The time after a job with no slips, in the order that the jobs were really done. In a whole
// turn, an overtaken job is only counted from those that it needs, if it needs any.
fn History.time_after_as_done(self, job: Job, in_whole_turn: Bool = false) -> Int {
  claim result >= 0 and @end(job) + result <= @end(:closing)
  claim every later: Job {
    if @followed(later, job) and not @was_overtaken(later, job) {
      result >= @fair_minutes(later) + @time_after_as_done(later, in_whole_turn: in_whole_turn)
    }
  }

  var longest = 0
  for later in Job.all {
    is_fork = @was_overtaken(later, job) and Job.all.any(other => needs(later, other))
    if @followed(later, job) and not (is_fork and in_whole_turn) {
      wait = if needs(later, job) { @wait_for_overtaker(later) - @held_behind.of(later) } else { 0 }
      after = @time_after_as_done(later, in_whole_turn: in_whole_turn)
      longest = max(longest, max(0, wait) + @fair_length(later) + after)
    }
  }

  longest
}

// The same if every job had been done in the planned order, but for those that went `ahead`, which
// don't wait for what they overtook.
pub fn History.time_after_as_planned(self, job: Job, ahead: [Job] = []) -> Int {
  claim 0 <= result <= @planned_time_left(job)
  claim result <= planned_work_after(@rules, @standard, job)
  claim every later: Job {
    if ahead.is_empty() and @rules.links(job, later) and @is_planned_before(job, later) {
      result >= @fair_minutes(later) + @time_after_as_planned(later)
    }
  }

  var longest = 0
  for later in Job.all {
    if ahead.has(later) and @overtook(later, job) { continue }
    if @rules.links(job, later) and @is_planned_before(job, later) {
      longest = max(longest, @fair_length(later) + @time_after_as_planned(later, ahead: ahead))
    }
  }

  longest
}

// When the aircraft would have been closed up if a job had started at `start`, in the planned order
// and with no later slips.
pub fn History.closed_in_turn(self, job: Job, start: Minute) -> Minute {
  start + @fair_length(job) + @time_after_as_planned(job)
}

pub spec fn History.has_room_for_each_job(self, turn_length: Int) -> Bool {
  every job: Job {
    @time_after(job) returns _ and turn_length >= @fair_minutes(job) + @time_after(job)
  }
}

// How long before departure the plan has a job end.
pub spec fn History.planned_time_left(self, job: Job) -> Int {
  @standard.of(:closing).end - @standard.of(job).end
}

// The least time from arrival to departure, in whichever of the two orders is quicker. What was
// won on holds doesn't shorten it.
pub fn History.fair_turn(self) -> Int {
  claim @has_room_for_each_job(result)
  claim @arrival + result <= @end(:closing) and result <= @standard.of(:closing).end

  var as_done = @turn_with_won
  for job in Job.all {
    after = max(@time_after(job), @time_after_as_done(job, in_whole_turn: true))
    as_done = max(as_done, @fair_length(job) + after)
  }

  min(as_done, @turn_as_planned())
}

pub fn History.turn_as_planned(self, ahead: [Job] = []) -> Int {
  var longest = 0
  for job in Job.all {
    longest = max(longest, @fair_length(job) + @time_after_as_planned(job, ahead: ahead))
  }

  longest
}

// The jobs that departure really waited for, from closing up back. It forks at an overtaken job.
pub fn History.chain(self) -> List<Job> {
  claim terminates
  claim never panics
  claim result.first() == :closing
  claim every job in result { @was_done(job) }
  claim every at in 1..result.size {
    any next in 0..at { @was_held_up_by(result[next], result[at]) }
  }

  claim every next in result {
    every job: Job {
      if @was_held_up_by(next, job) { result.has(job) }
    }
  }

  claim every a in 0..result.size {
    every b in 0..a { result[a] != result[b] }
  }

  var chain: List<Job> = [:closing], at = 0
  while chain.get(at) is some(next) {
    decreases job_count - at

    // The chain holds each job once at most, so it can't grow without end. Other proofs need that
    // to know that this returns.
    invariant 0 <= at <= chain.size == Job.all.count(job => chain.has(job))

    // Whatever held up the jobs that have been looked at is on the chain already.
    invariant every done in 0..at {
      every job: Job {
        if @was_held_up_by(chain[done], job) { chain.has(job) }
      }
    }

    spec before = chain
    for index, job in Job.all {
      invariant chain.size == Job.all.count(other => chain.has(other))

      // Jobs are only added at the end.
      invariant chain.size >= before.size and every i in 0..before.size { chain[i] == before[i] }
      invariant every other: Job {
        if Int(other) < index and @was_held_up_by(next, other) { chain.has(other) }
      }

      if @was_held_up_by(next, job) and not chain.has(job) { chain.push(job) }
    }

    at += 1
  }

  chain
}

// A job comes before any that followed it, which is why the chain never loops back.
pub spec fn History.comes_before(self, job: Job, later: Job) -> Bool {
  @end(job) <= @start(later) and (@start(job) < @end(later) or Int(job) < Int(later))
}
