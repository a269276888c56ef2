// Finds the minutes of holds that were won back by a job that went ahead during them.
//
// The replay leaves sooner for a job's going ahead, which by itself lets off the earliest causes.
// So it's told which of its minutes were won on holds. It has those in the turn from the start,
// and passes over them when it comes to the holds.
import ./history { History }
import ./jobs { Job, needs }
import ./log { Minute, Span }
import ./replay { waiting_since }
import ./turn { ReportedHold, Turn }

// The part of a hold that the replay can charge, and the minutes through which that keeps the
// replay from leaving. There may be none.
data Cost { job: Job, part: Span, from: Minute, until: Minute }

pub fn with_time_won(turn: Turn, take history: History) -> History {
  proved require history.is_true_of(turn.log)
  claim result.is_true_of(turn.log)

  holds = turn.holds.filter(hold => Job.all.any(job => wins_time_on(history, job, hold)))
  if holds.is_empty() { return history }
  aheads = Job.all.filter(job => holds.any(hold => wins_time_on(history, job, hold)))
  var minutes = List<(Minute, Job)>(), turn_length = history.fair_turn()

  // The minutes that a job spent on hold behind an overtaker are time that it won, too.
  for hold in turn.holds {
    history.leave_out_of_wait(hold.job, cost_of(turn, history, hold).part)
  }

  // The turn if those hadn't gone ahead. What others won, with no hold, stays won.
  as_done = history.fair_turn()
  in_turn =
    as_done + history.turn_as_planned() - max(as_done, history.turn_as_planned(ahead: aheads))
  late_from = max(turn.due_out, history.arrival + in_turn)
  costs = holds.map(hold => cost_of(turn, history, hold))

  // The cabin, the bags and the fuel are seen to side by side, so each line has its own account.
  for first in Job.all {
    line = costs.filter(cost => first_in_line(cost.job) == first)
    held_until = line.map(cost => cost.until).max() else continue
    prove held_until <= history.end(:closing)
    won = line.map(cost => won_after(history, aheads, cost.job)).min() else continue

    // In the planned order, a hold would have cost nothing until it made the aircraft late.
    var taken = 0
    for minute in late_from - won..held_until {
      invariant taken == 0 or late_from - won + taken <= min(minute, held_until)

      if taken >= won { break }
      costly = line.filter(cost => cost.from <= minute < cost.until)
      latest = costly.max_by(cost => Int(cost.job)) else continue
      minutes.push((minute, latest.job))
      taken += 1
    }

    // The rest shortens the turn. So does a gain on another line, as far as the holds allow it.
    turn_length = max(turn_length, min(in_turn - won, held_until - history.arrival) + taken)
  }

  history.with_won(minutes, turn_length)
}

// Whether a job was running during a hold on one that it overtook, or on one which that needs.
fn wins_time_on(history: History, ahead: Job, hold: ReportedHold) -> Bool {
  until = min(hold.until, history.start(hold.job))
  max(hold.since, history.start(ahead)) < min(until, history.end(ahead))
    and Job.all.any(
      job => (job == hold.job or needs(job, hold.job)) and history.overtook(ahead, job)
    )
}

fn first_in_line(job: Job) -> Job { Job.all.first_where(other => needs(job, other)) else job }

// What going ahead took off the time after a job, and after each of those that held it up.
fn won_after(history: History, aheads: [Job], job: Job) -> Size {
  left = max(history.time_after(job), history.time_after_as_planned(job, ahead: aheads))
  won = history.time_after_as_planned(job) - left
  earlier = history.need_behind_overtaker(job) else history.last_awaited(job) else return won

  // It needs nothing, so all that it waited for was the job that went ahead.
  if history.was_overtaken(job, earlier) { return 0 }
  min(won, won_after(history, aheads, earlier))
}

fn cost_of(turn: Turn, history: History, hold: ReportedHold) -> Cost {
  claim result.until <= history.end(:closing)

  (job, length) = (hold.job, history.fair_length(hold.job))
  (own_wait, to_go) = (waiting_since(turn, history, job), length + history.time_after(job))
  if hold.until <= own_wait and history.overtaker(job) is some(ahead) {
    return cost_behind(turn, history, hold, ahead, to_go)
  }

  end = min(hold.until, min(history.start(job), history.end(job) - length))
  part = Span { start: max(hold.since, own_wait), end }
  Cost { job, part, from: part.start + to_go, until: part.end + to_go }
}

// The same for a hold that was over while the job that went `ahead` was still in the way.
fn cost_behind(turn: Turn, history: History, hold: ReportedHold, ahead: Job, to_go: Int) -> Cost {
  job = hold.job
  needed = history.need_behind_overtaker(job)
  ready = needed.map(it => history.end(it)) else history.free_in_turn(job)
  behind_until = min(history.fair_end(ahead), waiting_since(turn, history, job))
  released = min(behind_until, turn.end_of_holds(job, max(ready, history.start(ahead))))
  start = max(hold.since, turn.start_of_holds(job, ready))
  end = min(max(hold.until, ready), released)
  still_behind = behind_until - released
  Cost {
    job,
    part: Span { start, end },
    from: start + still_behind + to_go,
    until: end + still_behind + max(to_go, history.time_after(ahead)),
  }
}
