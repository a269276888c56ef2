// Finds the minutes of holds that a job won back by going ahead during them.
//
// The replay leaves sooner for a job's going ahead, which by itself lets off the earliest causes.
// So it's told which of its minutes were won on holds. It has those in the turn from the start, and
// passes over them when it comes to the holds.
import ./history { History }
import ./jobs { Job, PerJob, needs }
import ./log { Minute, Span }
import ./pace { Course, HeldBehind, Pace, never_held_behind }
import ./turn { ReportedHold, Turn }

pub type TimeWon {
  pub readonly closed: Minute,

  // For each job, the minutes of the replay that were won on its holds or on later ones.
  minutes: PerJob<List<Minute>> = PerJob([[], [], [], [], [], [], [], []]),

  // The turn with no slips is at least this long, with those minutes in it.
  pub readonly least_length: Int = 0,
}
  claim every job: Job { are_minutes_before(@minutes.of(job), @closed) }

// They're in order, and none is there twice.
spec fn are_minutes_before(minutes: [Minute], end: Int) -> Bool {
  every later in 0..minutes.size {
    minutes[later] < end
      and every earlier in 0..later { minutes[later] - minutes[earlier] >= later - earlier }
  }
}

pub spec fn TimeWon.is_true_of(self, history: History) -> Bool {
  @closed == history.end(:closing)
    and history.arrival + @least_length <= @closed
    and @least_length <= history.standard.of(:closing).end
}

// The holds during which a job had gone ahead. Most turns have none.
pub fn holds_won_on(turn: Turn, history: History) -> List<ReportedHold> {
  turn.holds.filter(hold => Job.all.any(job => wins_time_on(history, job, hold)))
}

// Whether a job was running during a hold on one that it overtook, or on one which that needs.
fn wins_time_on(history: History, ahead: Job, hold: ReportedHold) -> Bool {
  until = min(hold.until, history.start(hold.job))
  max(hold.since, history.start(ahead)) < min(until, history.end(ahead))
    and Job.all.any(
      job => (job == hold.job or needs(job, hold.job)) and history.overtook(ahead, job)
    )
}

// A job that's on hold isn't kept waiting by its overtaker, so those minutes are won too. Say that
// Nordlys fuels 0-10, the stairs are late and run 5-8, and unloading has no bus 8-19. The stairs
// keep their 5 minutes, where they'd otherwise lose 2 to the bus.
pub fn time_held_behind(turn: Turn, history: History, won_on: [ReportedHold]) -> HeldBehind {
  var held_behind = never_held_behind
  if won_on.is_empty() { return held_behind }
  for hold in turn.holds {
    behind = history.time_behind(hold.job) else continue
    part = chargeable_part(turn, history, hold)
    held_behind.of(hold.job) += max(0, min(part.end, behind.end) - max(part.start, behind.start))
  }

  held_behind
}

pub fn TimeWon.new(turn: Turn, history: History, pace: Pace, won_on: [ReportedHold]) -> TimeWon {
  proved require pace.is_true_of(history)
  claim result.is_true_of(history)

  closed = history.end(:closing)
  if won_on.is_empty() { return TimeWon { closed } }
  aheads = Job.all.filter(job => won_on.any(hold => wins_time_on(history, job, hold)))
  (planned, overtaking) = (Course.as_planned.length(history), Course.as_planned_but_for(aheads))

  // The turn if those hadn't gone ahead. What others won, with no hold, stays won.
  in_turn = pace.length + planned - max(pace.length, overtaking.length(history))
  late_from = max(turn.due_out, history.arrival + in_turn)
  costs = won_on.map(hold => cost_of(turn, history, pace, hold))

  // Minutes on hold behind an overtaker come off the holds, and not off the turn itself. By custom
  // rules, Hopper is in 10 late, fuels 0-12 and has no bus 3-6. The late arrival keeps its 10
  // minutes, where it would otherwise lose 2 to the bus.
  var length = Pace(history, never_held_behind).length
  var minutes = List<(Minute, Job)>()

  // The cabin, the bags and the fuel are seen to side by side, so each line has its own account.
  for first in Job.all {
    line = costs.filter(cost => first_in_line(cost.job) == first)
    held_until = line.map(cost => cost.span.end).max() else continue
    prove held_until <= closed
    won = line.map(cost => won_after(history, pace, overtaking, cost.job)).min() else continue

    // In the planned order, a hold would have cost nothing until it made the aircraft late.
    var taken = 0
    for minute in late_from - won..held_until {
      if taken >= won { break }
      costly = line.filter(cost => cost.span.start <= minute < cost.span.end)
      latest = costly.max_by(cost => Int(cost.job)) else continue
      minutes.push((minute, latest.job))
      taken += 1
    }

    // The rest shortens the turn. So does a gain on another line, as far as the holds allow it.
    length = max(length, min(in_turn - won, held_until - history.arrival) + taken)
  }

  TimeWon { closed, minutes: by_job(history, minutes), least_length: min(length, planned) }
}

fn first_in_line(job: Job) -> Job { Job.all.first_where(other => needs(job, other)) else job }

// What `overtaking` took off the time after a job, and after each of those that held it up.
fn won_after(history: History, pace: Pace, overtaking: Course, job: Job) -> Size {
  left = max(pace.time_after(job), overtaking.time_after(history, job))
  won = Course.as_planned.time_after(history, job) - left
  earlier = history.need_behind_overtaker(job) else history.last_awaited(job) else return won

  // It needs nothing, so all that it waited for was the job that went ahead.
  if history.was_overtaken(job, earlier) { return 0 }
  min(won, won_after(history, pace, overtaking, earlier))
}

// Each of the `minutes` comes with the job whose hold it was won on.
fn by_job(history: History, minutes: [(Minute, Job)]) -> PerJob<List<Minute>> {
  claim every job: Job { are_minutes_before(result.of(job), history.end(:closing)) }

  var to_come: PerJob<List<Minute>> = PerJob([[], [], [], [], [], [], [], []])
  for job in Job.all { to_come.of(job) = still_to_come(history, job, minutes) }
  to_come
}

fn still_to_come(history: History, job: Job, minutes: [(Minute, Job)]) -> List<Minute> {
  claim are_minutes_before(result, history.end(:closing))

  held = Job.all.filter(other => minutes.any(it => it.1 == other) and history.leads_to(job, other))
  its = minutes.filter(it => held.has(it.1)).map(it => it.0)
  (some(first), some(last)) = (its.min(), its.max()) else return []
  var later = List<Minute>()
  for minute in first..min(last + 1, history.end(:closing)) {
    invariant are_minutes_before(later, minute)

    if its.has(minute) { later.push(minute) }
  }

  later
}

// The minutes through which a job's hold keeps the replay from leaving. There may be none.
data Cost { job: Job, span: Span }

fn cost_of(turn: Turn, history: History, pace: Pace, hold: ReportedHold) -> Cost {
  proved require pace.is_true_of(history)
  claim result.span.end <= history.end(:closing)

  (job, part) = (hold.job, chargeable_part(turn, history, hold))
  to_go = history.fair_length(job) + pace.time_after(job)
  behind = Behind.of(turn, history, hold)
    else return Cost { job, span: Span { start: part.start + to_go, end: part.end + to_go } }
  still_behind = behind.until - behind.released
  end = part.end + still_behind + max(to_go, pace.time_after(behind.ahead))
  Cost { job, span: Span { start: part.start + still_behind + to_go, end } }
}

// The part of a hold that the replay can charge.
fn chargeable_part(turn: Turn, history: History, hold: ReportedHold) -> Span {
  job = hold.job
  if Behind.of(turn, history, hold) is some(behind) {
    start = max(hold.since, turn.start_of_holds(job, behind.ready))
    return Span { start, end: min(max(hold.until, behind.ready), behind.released) }
  }

  latest_start = min(history.start(job), history.end(job) - history.fair_length(job))
  Span {
    start: max(hold.since, history.waiting_since(turn, job)),
    end: min(hold.until, latest_start),
  }
}

// A hold that was over while the job that went `ahead` was still in the way. It's no part of its
// job's own wait, so it would seem to cost nothing, and is measured from when the job was `ready`
// in its turn instead. Say that Nordlys is in 10 late and fuels 0-10, its stairs run 6-9, and
// unloading has no bus 2-9. The late arrival gets 7, where it would otherwise get 1 and the lost
// turn 6.
data Behind {
  ahead: Job,
  ready: Minute,

  // When the job's holds let it go, and when the one that went ahead did.
  released: Minute,
  until: Minute,
}

fn Behind.of(turn: Turn, history: History, hold: ReportedHold) -> Behind? {
  (job, own_wait) = (hold.job, history.waiting_since(turn, hold.job))
  if hold.until > own_wait { return none }
  ahead = try history.overtaker(job)
  ready =
    history.need_behind_overtaker(job).map(it => history.end(it)) else history.free_in_turn(job)
  until = min(history.fair_end(ahead), own_wait)
  released = min(until, turn.end_of_holds(job, max(ready, history.start(ahead))))
  Behind { ahead, ready, released, until }
}

// Moves a job's time in the replay on by the won minutes that are past it, up to `most`.
pub fn TimeWon.move_on(self, job: Job, time: Minute, most: Size) -> Minute {
  claim result == @moved_on(job, time, most)

  minutes = @minutes.of(job)
  time + min(most, minutes.size - (minutes.find_where(it => it >= time) else minutes.size))
}

// The same for proofs, where it can't overflow.
pub spec fn TimeWon.moved_on(self, job: Job, time: Int, most: Size) -> Int {
  opaque

  claim time <= result <= time + most and result <= max(time, @closed)

  minutes = @minutes.of(job)
  time + min(most, minutes.size - (minutes.find_where(it => it >= time) else minutes.size))
}

// So no slip gets longer, and none changes places with another.
pub proof fn moving_on_stretches_nothing(won: TimeWon, job: Job, most: Size) {
  claim every earlier: Int, later: Int {
    if earlier <= later {
      moved = won.moved_on(job, later, most) - won.moved_on(job, earlier, most)
      0 <= moved <= later - earlier
    }
  }
}
