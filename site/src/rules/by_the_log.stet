// What the claims in blame.stet mean. It's all read from a flight's log and its airline's rules,
// and none of it calls the code that divides a delay.
import ./airline { Rules }
import ./flight { Flight, Reason, minutes_held }
import ./jobs { Job, PerJob, needs }
import ./log { Span }
import ./standard_turn { standard_turn_of }

// A slot's minutes run from the forecast when it was given, until it or any later entry comes. The
// wait for the latest slot, once the aircraft is `closed` up, is the slots' too.
pub spec fn is_slots_minute(flight: Flight, closed: Int, minute: Int) -> Bool {
  latest = flight.slot else return false
  earlier = flight.earlier_slots
  minute < latest.time
    and (closed <= minute or latest.ready_then <= minute or any at in 0..earlier.size {
      earlier[at].ready_then <= minute
        and every later in at..earlier.size { minute < earlier[later].time }
    })
}

// How many of the minutes of delay before `time` are the slots'. None counts twice.
pub spec fn slot_minutes_before(flight: Flight, time: Int) -> Int {
  decreases time - flight.due_out
  claim if flight.slot is none { result == 0 }
  claim if flight.slot is some(slot) and flight.progress(:closing).end() is not none {
    if slot.ready_then <= flight.due_out and time <= slot.time {
      result == max(0, time - flight.due_out)
    }
  }

  closed = flight.progress(:closing).end() else return 0
  if time <= flight.due_out { return 0 }
  slot_minutes_before(flight, time - 1) + Int(is_slots_minute(flight, closed, time - 1))
}

pub spec fn minutes_between(flight: Flight, earlier: Job, job: Job) -> Int {
  (:done(_, end), :done(start, _)) = (flight.progress(earlier), flight.progress(job)) else return 0
  start - end
}

pub spec fn minutes_from_arrival(flight: Flight, job: Job) -> Int {
  (some(arrival), :done(start, _)) = (flight.arrival(), flight.progress(job)) else return 0
  start - arrival
}

pub spec fn is_within_wait(flight: Flight, job: Job, minutes: Int) -> Bool {
  minutes <= minutes_from_arrival(flight, job) and every earlier: Job {
    if waited_for(flight, job, earlier) { minutes <= minutes_between(flight, earlier, job) }
  }
}

// How long a job was on hold for one reason, from the aircraft's arrival until it started.
pub spec fn minutes_on_hold(flight: Flight, job: Job, reason: Reason) -> Int {
  (some(arrival), :done(start, _)) = (flight.arrival(), flight.progress(job)) else return 0
  minutes_held(flight.holds, job, reason, arrival, start)
}

// Whether, by the log, `job` had to wait for `earlier`.
pub spec fn waited_for(flight: Flight, job: Job, earlier: Job) -> Bool {
  (:done(start, end), :done(its_start, its_end)) =
    (flight.progress(job), flight.progress(earlier)) else return false
  flight.rules().links(job, earlier)
    and its_end <= start
    and (its_start < end or Int(earlier) < Int(job))
}

// Whether a line of jobs leads from this one to closing up, in which each kept the next waiting.
pub spec fn held_up_departure(flight: Flight, job: Job) -> Bool {
  opaque

  any jobs: List<Job> { jobs.has(job) and lead_to_closing(flight, jobs) }
}

// Each of these is closing up, or kept one waiting that's listed before it.
pub spec fn lead_to_closing(flight: Flight, jobs: [Job]) -> Bool {
  every at in 0..jobs.size {
    jobs[at] == :closing or any next in 0..at { kept_waiting(flight, jobs[at], jobs[next]) }
  }
}

// Whether `next` was left waiting for `job` when everything else that it had to wait for was done,
// or would have been if it hadn't been overtaken.
pub spec fn kept_waiting(flight: Flight, job: Job, next: Job) -> Bool {
  opaque

  held_up(flight, job, next) or held_up_overtaken(flight, job, next)
}

pub spec fn held_up(flight: Flight, job: Job, next: Job) -> Bool {
  end = flight.progress(job).end() else return false
  waited_for(flight, next, job) and every other: Job {
    if waited_for(flight, next, other) { flight.progress(other).is_done_by(end) }
  }
}

// `next` was held up by a job that the plan has after it, and `job` ended last of those it needs.
pub spec fn held_up_overtaken(flight: Flight, job: Job, next: Job) -> Bool {
  end = flight.progress(job).end() else return false
  plan = standard_turn_of(flight).spans
  needs(next, job)
    and (every other: Job {
      if needs(next, other) { flight.progress(other).is_done_by(end) }
    })
    and any ahead: Job {
      held_up(flight, ahead, next) and plan.of(next).start < plan.of(ahead).start
    }
}

// Whether a job overran, and one that needs it had to wait for a job that the plan has later. That
// one started before this was due to end or said to be running late, and ended no sooner than it.
pub spec fn overran_behind_overtaker(flight: Flight, job: Job) -> Bool {
  :done(start, end) = flight.progress(job) else return false
  plan = standard_turn_of(flight).spans
  start + flight.planned(job) < end and any next: Job, ahead: Job {
    needs(next, job)
      and waited_for(flight, next, ahead)
      and plan.of(next).start < plan.of(ahead).start
      and flight.progress(ahead) is :done(its_start, its_end)
      and its_start < start + flight.planned(job)
      and end <= its_end
      and every hold in flight.holds {
        if hold.job == job and start <= hold.since < hold.until { its_start < hold.since }
      }
  }
}

pub spec fn was_left_behind(flight: Flight, job: Job) -> Bool {
  opaque

  plan = standard_turn_of(flight).spans
  any ahead: Job {
    held_up(flight, ahead, job) and plan.of(job).start < plan.of(ahead).start
  }
}

// The minutes of delay before `time`, apart from the slots'.
pub spec fn delay_before(flight: Flight, time: Int) -> Int {
  left = flight.departure() else return 0
  until = min(time, left)
  max(0, until - flight.due_out) - slot_minutes_before(flight, until)
}

// Whether `minutes` is the delay that a turn from `start` would have with no slips. How long that
// turn is depends on the time that the crews made up, so it's only exact if they made up none.
pub spec fn is_delay_with_no_slips(flight: Flight, start: Int, minutes: Int) -> Bool {
  delay_before(flight, start + quickest_turn(flight))
    <= minutes
    <= delay_before(flight, start + standard_turn_of(flight).ready)
}

// A job's planned minutes, or fewer if it took fewer.
pub spec fn brisk(flight: Flight, job: Job) -> Int {
  claim result <= flight.planned(job)

  :done(start, end) = flight.progress(job) else return flight.planned(job)
  min(flight.planned(job), end - start)
}

// The shortest that the turn can be said to be, given the time that the crews made up.
pub spec fn quickest_turn(flight: Flight) -> Int {
  opaque

  claim if kept_planned_order(flight) {
    result >= standard_turn_of(flight).ready - minutes_made_up(flight)
  }

  if not kept_planned_order(flight) { return quickest_in_any_order(flight) }
  max(quickest_in_any_order(flight), standard_turn_of(flight).ready - minutes_made_up(flight))
}

// The cabin, the bags and the fuel each have to be seen to before closing up.
pub spec fn quickest_in_any_order(flight: Flight) -> Int {
  cabin = brisk(flight, :stairs)
    + brisk(flight, :unloading)
    + brisk(flight, :cleaning)
    + brisk(flight, :boarding)
  bags = brisk(flight, :bags_off) + brisk(flight, :bags_on)
  max(cabin, max(bags, brisk(flight, :fueling))) + brisk(flight, :closing)
}

// What the crews that were quicker than planned saved. Time won by going ahead is no part of it.
pub spec fn minutes_made_up(flight: Flight) -> Int {
  Job.all.sum(job => flight.planned(job) - brisk(flight, job))
}

pub spec fn kept_planned_order(flight: Flight) -> Bool {
  every job: Job, later: Job {
    if is_planned_to_wait(flight, later, job) { waited_for(flight, later, job) }
  }
}

pub spec fn is_planned_to_wait(flight: Flight, job: Job, earlier: Job) -> Bool {
  plan = standard_turn_of(flight).spans
  flight.progress(earlier) is not :not_needed
    and flight.rules().links(job, earlier)
    and plan.of(earlier).end <= plan.of(job).start
}

// Whether a job ran over by `minutes` while a job on the way to departure was waiting for it, and
// before that one was put on any hold that outlasted it.
pub spec fn overran_while_awaited(flight: Flight, job: Job, minutes: Int) -> Bool {
  opaque

  :done(start, end) = flight.progress(job) else return false
  job == :closing or any next: Job {
    kept_waiting(flight, job, next)
      and held_up_departure(flight, next)
      and every hold in flight.holds {
        if hold.job == next and hold.since < end <= hold.until {
          start + flight.planned(job) + minutes <= hold.since
        }
      }
  }
}

// By how much a job ended too late for the rest of the turn, at its planned pace, to leave on time
// or as soon as the arrival allowed.
pub spec fn minutes_past_spare_time(flight: Flight, job: Job) -> Int {
  opaque

  claim result >= 0

  (some(arrival), some(end)) = (flight.arrival(), flight.progress(job).end()) else return 0
  leaves = end + work_after(flight, standard_turn_of(flight).spans, job)
  max(0, leaves - max(flight.due_out, arrival + quickest_turn(flight)))
}

// The planned minutes that were still to come when a job ended, counting any job that it overtook.
pub spec fn work_after(flight: Flight, plan: PerJob<Span>, job: Job) -> Int {
  decreases Job.all.count(other => plan.of(other).start < plan.of(job).start)
  claim result >= planned_work_after(flight.rules(), plan, job)
  claim every other: Job {
    if waited_for(flight, other, job) and plan.of(other).start < plan.of(job).start {
      result >= flight.planned(other) + work_after(flight, plan, other)
    }
  }

  var longest = planned_work_after(flight.rules(), plan, job)
  for other in Job.all {
    if waited_for(flight, other, job) and plan.of(other).start < plan.of(job).start {
      longest = max(longest, flight.planned(other) + work_after(flight, plan, other))
    }
  }

  longest
}

// The longest line of jobs that the plan has waiting for this one, each for the one before.
pub spec fn planned_work_after(rules: Rules, plan: PerJob<Span>, job: Job) -> Int {
  decreases Job.all.count(other => plan.of(job).start < plan.of(other).start)
  claim result >= 0
  claim every later: Job {
    if rules.links(job, later) and plan.of(job).start < plan.of(later).start {
      result >= rules.minutes.of(later) + planned_work_after(rules, plan, later)
    }
  }

  var longest = 0
  for later in Job.all {
    if rules.links(job, later) and plan.of(job).start < plan.of(later).start {
      longest = max(longest, rules.minutes.of(later) + planned_work_after(rules, plan, later))
    }
  }

  longest
}
