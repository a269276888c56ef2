// Takes out the overruns that changed nothing, because a job that had gone ahead was in the way.
import ./by_the_log { overran_behind_overtaker }
import ./history { History }
import ./jobs { Job, needs }
import ./log { Log, Minute, Times }
import ./turn { Turn, is_held }

// The same turn without those overruns, which is the one whose delay is divided.
pub fn without_harmless_overruns(turn: Turn) -> Turn {
  // Only the jobs' times can differ, and the aircraft is closed up just as it was.
  claim result == Turn { ..turn, log: result.log } and result.rules() == turn.rules()
  claim result.arrival() == turn.arrival() and result.departure() == turn.departure()
  claim result.progress(:closing) == turn.progress(:closing)
  claim result.needs_fuel() == turn.needs_fuel()

  // No other overrun is let off, and a turn that has none of these is left as it is.
  claim every job: Job {
    result.overrun(job) == turn.overrun(job)
      or (result.overrun(job) == 0 and overran_behind_overtaker(turn, job))
  }

  claim result == turn or any job: Job { overran_behind_overtaker(turn, job) }

  history = History.of(turn.log) else return turn
  var without = copy turn, harmless = List<Job>()
  for job in Job.all {
    invariant every other in harmless { was_covered(turn, history, other) }
    invariant keeps_lengths(turn, without.log.times, harmless)

    if not was_covered(turn, history, job) { continue }
    tried = copy harmless + [job]
    times = times_without(turn, history, tried)

    // By custom rules, it can still have held departure up by way of some other job.
    if times.jobs.of(:closing) != turn.progress(:closing) { continue }
    harmless = tried
    without.log = Log(turn.rules(), times) catch _ { panic("the jobs keep their order") }
  }

  without
}

// Whether a job overran while one that needs it was kept waiting anyway, by a job that had gone
// ahead before anyone could know of the overrun.
fn was_covered(turn: Turn, history: History, job: Job) -> Bool {
  proved require history.is_true_of(turn.log)
  claim if result { overran_behind_overtaker(turn, job) }

  if turn.overrun(job) == 0 { return false }
  start = history.start(job)
  for ahead in Job.all {
    is_unforeseen = history.start(ahead) < start + turn.planned(job)
      and not turn.holds.any(
        it => it.job == job and start <= it.since < it.until and it.since <= history.start(ahead)
      )
    if not is_unforeseen { continue }
    for next in Job.all {
      if not needs(next, job) or not history.overtook(ahead, next) { continue }
      if Job.all.all(it => not needs(next, it) or history.end(it) <= history.end(ahead)) {
        return true
      }
    }
  }

  false
}

// The ticks if these jobs had taken their planned time, and what waited for them had moved up.
fn times_without(turn: Turn, history: History, on_time: [Job]) -> Times {
  proved require history.is_true_of(turn.log)
  claim result.arrival == turn.arrival() and result.departure == turn.departure()
  claim keeps_lengths(turn, result, on_time)

  var times = copy turn.log.times
  for job in Job.all.sorted_by(it => (history.start(it), history.end(it))) {
    if not history.was_done(job) { continue }
    awaited = Job.all.filter(other => history.followed(job, other))
    free_at = awaited.filter_map(other => times.jobs.of(other).end()).max() else history.arrival
    start = start_if_free_at(turn, history, job, free_at)
    taken = history.end(job) - history.start(job)
    times.jobs.of(job) =
      :done(start, start + if on_time.has(job) { turn.planned(job) } else { taken })
  }

  times
}

// Each job takes as long as it did, or else its planned time if it's one of those `on_time`.
spec fn keeps_lengths(turn: Turn, times: Times, on_time: [Job]) -> Bool {
  every job: Job {
    match (turn.progress(job), times.jobs.of(job)) {
      (:done(start, end), :done(from, to)) =>
        to - from == end - start or (on_time.has(job) and to - from == turn.planned(job))
      (ticked, progress) => ticked == progress
    }
  }
}

// A job that's free sooner is still as late to start as it was, and still waits out a hold.
fn start_if_free_at(turn: Turn, history: History, job: Job, free_at: Minute) -> Minute {
  (was_free_at, start) = (history.free_at(job), history.start(job))
  if free_at == was_free_at { return start }
  var late = 0
  for minute in was_free_at..start { late += Int(not is_held(turn.holds, job, minute)) }

  for minute in free_at..start {
    if is_held(turn.holds, job, minute) { continue }
    if late == 0 { return minute }
    late -= 1
  }

  start
}
