// What the claims in blame.stet mean. It's all read from a flight's log and its airline's rules,
// and none of it calls the code that divides a delay.
import ./airline { Rules }
import ./flight { Slot }
import ./jobs { Job, PerJob, needs }
import ./log { Span }
import ./standard_turn { standard_turn_of }
import ./turn { ReportedReason, Turn, minutes_held }

// A slot's minutes run from the forecast when it was given, until it or any later entry comes. The
// wait for the latest slot, once the aircraft is `closed` up, is the slots' too.
pub spec fn is_slots_minute(slot: Slot?, earlier: [Slot], closed: Int, minute: Int) -> Bool {
  latest = slot else return false
  minute < latest.time
    and (closed <= minute or latest.ready_then <= minute or any at in 0..earlier.size {
      earlier[at].ready_then <= minute
        and every later in at..earlier.size { minute < earlier[later].time }
    })
}

// How many of the minutes of delay before `time` are the slots'. None counts twice.
pub spec fn slot_minutes_before(turn: Turn, time: Int) -> Int {
  decreases time - turn.due_out
  claim if turn.slot is none { result == 0 }
  claim if turn.slot is some(slot) and turn.progress(:closing).end() is not none {
    if slot.ready_then <= turn.due_out and time <= slot.time {
      result == max(0, time - turn.due_out)
    }
  }

  closed = turn.progress(:closing).end() else return 0
  if time <= turn.due_out { return 0 }
  slot_minutes_before(turn, time - 1)
    + Int(is_slots_minute(turn.slot, turn.earlier_slots, closed, time - 1))
}

pub spec fn minutes_between(turn: Turn, earlier: Job, job: Job) -> Int {
  (:done(_, end), :done(start, _)) = (turn.progress(earlier), turn.progress(job)) else return 0
  start - end
}

pub spec fn minutes_from_arrival(turn: Turn, job: Job) -> Int {
  (some(arrival), :done(start, _)) = (turn.arrival(), turn.progress(job)) else return 0
  start - arrival
}

pub spec fn is_within_wait(turn: Turn, job: Job, minutes: Int) -> Bool {
  minutes <= minutes_from_arrival(turn, job) and every earlier: Job {
    if waited_for(turn, job, earlier) { minutes <= minutes_between(turn, earlier, job) }
  }
}

// How long a job was on hold for one reason, from the aircraft's arrival until it started.
pub spec fn minutes_on_hold(turn: Turn, job: Job, reason: ReportedReason) -> Int {
  (some(arrival), :done(start, _)) = (turn.arrival(), turn.progress(job)) else return 0
  minutes_held(turn.holds, job, reason, arrival, start)
}

// Whether, by the log, `job` had to wait for `earlier`.
pub spec fn waited_for(turn: Turn, job: Job, earlier: Job) -> Bool {
  (:done(start, end), :done(its_start, its_end)) =
    (turn.progress(job), turn.progress(earlier)) else return false
  turn.rules().links(job, earlier)
    and its_end <= start
    and (its_start < end or Int(earlier) < Int(job))
}

// Whether a line of jobs leads from this one to closing up, in which each kept the next waiting.
pub spec fn held_up_departure(turn: Turn, job: Job) -> Bool {
  opaque

  any jobs: List<Job> { jobs.has(job) and lead_to_closing(turn, jobs) }
}

// Each of these is closing up, or kept one waiting that's listed before it.
pub spec fn lead_to_closing(turn: Turn, jobs: [Job]) -> Bool {
  every at in 0..jobs.size {
    jobs[at] == :closing or any next in 0..at { kept_waiting(turn, jobs[at], jobs[next]) }
  }
}

// Whether `next` was left waiting for `job` when everything else that it had to wait for was done,
// or would have been if it hadn't been overtaken.
pub spec fn kept_waiting(turn: Turn, job: Job, next: Job) -> Bool {
  opaque

  held_up(turn, job, next) or held_up_overtaken(turn, job, next)
}

pub spec fn held_up(turn: Turn, job: Job, next: Job) -> Bool {
  end = turn.progress(job).end() else return false
  waited_for(turn, next, job) and every other: Job {
    if waited_for(turn, next, other) { turn.progress(other).is_done_by(end) }
  }
}

// `next` was held up by a job that the plan has after it, and `job` ended last of those it needs.
pub spec fn held_up_overtaken(turn: Turn, job: Job, next: Job) -> Bool {
  end = turn.progress(job).end() else return false
  plan = standard_turn_of(turn.log).spans
  needs(next, job)
    and (every other: Job {
      if needs(next, other) { turn.progress(other).is_done_by(end) }
    })
    and any ahead: Job {
      held_up(turn, ahead, next) and plan.of(next).start < plan.of(ahead).start
    }
}

// Whether a job overran, and one that needs it had to wait for a job that the plan has later. That
// one started before this was due to end or said to be running late, and ended no sooner than it.
pub spec fn overran_behind_overtaker(turn: Turn, job: Job) -> Bool {
  :done(start, end) = turn.progress(job) else return false
  plan = standard_turn_of(turn.log).spans
  start + turn.planned(job) < end and any next: Job, ahead: Job {
    needs(next, job)
      and waited_for(turn, next, ahead)
      and plan.of(next).start < plan.of(ahead).start
      and turn.progress(ahead) is :done(its_start, its_end)
      and its_start < start + turn.planned(job)
      and end <= its_end
      and every hold in turn.holds {
        if hold.job == job and start <= hold.since < hold.until { its_start < hold.since }
      }
  }
}

pub spec fn was_left_behind(turn: Turn, job: Job) -> Bool {
  opaque

  plan = standard_turn_of(turn.log).spans
  any ahead: Job {
    held_up(turn, ahead, job) and plan.of(job).start < plan.of(ahead).start
  }
}

// The minutes of delay before `time`, apart from the slots'.
pub spec fn delay_before(turn: Turn, time: Int) -> Int {
  left = turn.departure() else return 0
  until = min(time, left)
  max(0, until - turn.due_out) - slot_minutes_before(turn, until)
}

// Whether `minutes` is the delay that a turn from `start` would have with no slips. How long that
// turn is depends on the time that the crews made up, so it's only exact if they made up none.
pub spec fn is_delay_with_no_slips(turn: Turn, start: Int, minutes: Int) -> Bool {
  delay_before(turn, start + quickest_turn(turn))
    <= minutes
    <= delay_before(turn, start + standard_turn_of(turn.log).ready)
}

// A job's planned minutes, or fewer if it took fewer.
pub spec fn brisk(turn: Turn, job: Job) -> Int {
  claim result <= turn.planned(job)

  :done(start, end) = turn.progress(job) else return turn.planned(job)
  min(turn.planned(job), end - start)
}

// The shortest that the turn can be said to be, given the time that the crews made up.
pub spec fn quickest_turn(turn: Turn) -> Int {
  opaque

  claim if kept_planned_order(turn) {
    result >= standard_turn_of(turn.log).ready - minutes_made_up(turn)
  }

  if not kept_planned_order(turn) { return quickest_in_any_order(turn) }
  max(quickest_in_any_order(turn), standard_turn_of(turn.log).ready - minutes_made_up(turn))
}

// The cabin, the bags and the fuel each have to be seen to before closing up.
pub spec fn quickest_in_any_order(turn: Turn) -> Int {
  cabin =
    brisk(turn, :stairs) + brisk(turn, :unloading) + brisk(turn, :cleaning) + brisk(turn, :boarding)
  bags = brisk(turn, :bags_off) + brisk(turn, :bags_on)
  max(cabin, max(bags, brisk(turn, :fueling))) + brisk(turn, :closing)
}

// What the crews that were quicker than planned saved. Time won by going ahead is no part of it.
pub spec fn minutes_made_up(turn: Turn) -> Int {
  Job.all.sum(job => turn.planned(job) - brisk(turn, job))
}

pub spec fn kept_planned_order(turn: Turn) -> Bool {
  every job: Job, later: Job {
    if is_planned_to_wait(turn, later, job) { waited_for(turn, later, job) }
  }
}

pub spec fn is_planned_to_wait(turn: Turn, job: Job, earlier: Job) -> Bool {
  plan = standard_turn_of(turn.log).spans
  turn.progress(earlier) is not :not_needed
    and turn.rules().links(job, earlier)
    and plan.of(earlier).end <= plan.of(job).start
}

// Whether a job ran over by `minutes` while a job on the way to departure was waiting for it, and
// before that one was put on any hold that outlasted it.
pub spec fn overran_while_awaited(turn: Turn, job: Job, minutes: Int) -> Bool {
  opaque

  :done(start, end) = turn.progress(job) else return false
  job == :closing or any next: Job {
    kept_waiting(turn, job, next) and held_up_departure(turn, next) and every hold in turn.holds {
      if hold.job == next and hold.since < end <= hold.until {
        start + turn.planned(job) + minutes <= hold.since
      }
    }
  }
}

// By how much a job ended too late for the rest of the turn, at its planned pace, to leave on time
// or as soon as the arrival allowed.
pub spec fn minutes_past_spare_time(turn: Turn, job: Job) -> Int {
  opaque

  claim result >= 0

  (some(arrival), some(end)) = (turn.arrival(), turn.progress(job).end()) else return 0
  leaves = end + work_after(turn, standard_turn_of(turn.log).spans, job)
  max(0, leaves - max(turn.due_out, arrival + quickest_turn(turn)))
}

// The planned minutes that were still to come when a job ended, counting any job that it overtook.
pub spec fn work_after(turn: Turn, plan: PerJob<Span>, job: Job) -> Int {
  decreases Job.all.count(other => plan.of(other).start < plan.of(job).start)
  claim result >= planned_work_after(turn.rules(), plan, job)
  claim every other: Job {
    if waited_for(turn, other, job) and plan.of(other).start < plan.of(job).start {
      result >= turn.planned(other) + work_after(turn, plan, other)
    }
  }

  var longest = planned_work_after(turn.rules(), plan, job)
  for other in Job.all {
    if waited_for(turn, other, job) and plan.of(other).start < plan.of(job).start {
      longest = max(longest, turn.planned(other) + work_after(turn, plan, other))
    }
  }

  longest
}

// The longest line of jobs that the plan has waiting for this one, each for the one before.
pub spec fn planned_work_after(rules: Rules, plan: PerJob<Span>, job: Job) -> Int {
  decreases Job.all.count(other => plan.of(job).start < plan.of(other).start)
  claim result >= 0
  claim every later: Job {
    if rules.links(job, later) and plan.of(job).start < plan.of(later).start {
      result >= rules.minutes.of(later) + planned_work_after(rules, plan, later)
    }
  }

  var longest = 0
  for later in Job.all {
    if rules.links(job, later) and plan.of(job).start < plan.of(later).start {
      longest = max(longest, rules.minutes.of(later) + planned_work_after(rules, plan, later))
    }
  }

  longest
}
