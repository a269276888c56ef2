// What the replay has to allow for once a job has gone ahead of another. Each correction has a turn
// that needs it, in minutes from the arrival, and corrections.tests has those turns in full.
part of replay

// What an overtaken job needs is charged as if nothing had gone ahead, so it's measured with the
// overtaker still to come. Otherwise its slips would seem to fit into the time that this took.
//
// Nordlys unloads until 21, which is 10 over. Cleaning is on hold 14-25, and fueling goes ahead of
// it at 21. Unloading gets the 3 minutes before the hold, where it would otherwise get none.
fn Replay.as_if_in_turn(self, link: Link) -> Link {
  Link { ..link, time_after: max(link.time_after, @time_left_in_turn(link.job)) }
}

fn Replay.time_left_in_turn(self, job: Job) -> Int {
  claim @pace.time_after(job) <= result <= @history.planned_time_left(job)
  claim result <= planned_work_after(@history.rules, @history.standard, job)
  claim every needed: Job {
    if needs(job, needed) {
      @history.end(needed) + @history.fair_minutes(job) + result <= @history.end(:closing)
    }
  }

  (least, planned) = (@pace.time_after(job), Course.as_planned.time_after(@history, job))
  max(least, min(least + @history.wait_for_overtaker(job), planned))
}

// Past a fork, the replay may not have `reached` the time at which a wait began. The job before may
// have been charged on the other branch, or cleared by a hold. That gap isn't the waiting job's
// doing, so its link is moved back to close it.
//
// By custom rules, fueling goes ahead of both unloading and the bags, and is charged on unloading's
// branch. The bags start the minute that it ends, and would otherwise have "started late" by 3.
fn Replay.without_gap(self, link: Link, reached: Minute) -> Link {
  job = link.job
  other = link.overtaken else {
    earlier = @history.last_awaited(job) else return link
    soonest_end = @turn.start_of_holds(job, @history.end(earlier)) + @history.fair_length(job)
    gap = max(0, soonest_end + link.time_after - reached)
    return Link { ..link, time_after: link.time_after - gap, ceiling: link.ceiling - gap }
  }

  time_after = min(link.time_after, reached - @end_that_costs_nothing(job, other))
  ceiling = min(link.ceiling, @turn.start_of_holds(other, @history.end(job)) + time_after)
  Link { ..link, time_after, ceiling }
}

// The latest that a job could end without keeping the one that it overtook waiting.
fn Replay.end_that_costs_nothing(self, job: Job, other: Job) -> Minute {
  needed = @history.need_behind_overtaker(other)
  ready = needed.map(it => @turn.start_of_holds(other, @history.end(it))) else @history.arrival
  min(@history.fair_end(job), ready)
}

// A job's slips are moved on past the time that's won on later holds, or they'd be let off in place
// of those holds. That goes no further than the replay has `reached`, or than in the planned order.
//
// Nordlys fuels 0-10, and its stairs only start at 14, after a hold from 7. The 4 minutes of delay
// are the late start's, where they would otherwise be the hold's.
fn Replay.with_lead(self, link: Link, reached: Minute) -> Link {
  proved require if link.overtaken is some(other) { @history.overtook(link.job, other) }
  claim result.lead == 0
    or result.time_after + result.lead <= work_after(@turn, @history.standard, link.job)

  job = link.job
  var soonest_end = @history.waiting_since(@turn, job) + @history.fair_length(job)
  var in_turn = Course.as_planned.time_after(@history, job)
  if link.overtaken is some(other) {
    harmless = @end_that_costs_nothing(job, other)
    soonest_end = if @history.last_awaited(job) is none {
      harmless
    } else {
      max(soonest_end, harmless)
    }

    in_turn = @history.fair_length(other) + Course.as_planned.time_after(@history, other)
  }

  Link { ..link, lead: max(0, min(reached - soonest_end, in_turn) - link.time_after) }
}

// Going ahead doesn't make a job's own holds cost more. Before it was free to start, they only
// count from where they would have in its turn.
//
// Meltemi's boarding is on hold 20-22, just until cleaning ends, and then goes ahead of fueling.
// That costs 10 minutes. They're all fueling's lost turn, where the hold would otherwise get 2.
fn Replay.holds_count_from(self, link: Link, reached: Minute) -> Minute {
  job = link.job
  since = @history.waiting_since(@turn, job)
  if link.overtaken is none { return since }

  // If it was overtaken too, the job that did so has brought the replay into the new order already.
  if @history.last_awaited(job) is some(ahead) and @history.was_overtaken(job, ahead) {
    return since
  }

  in_turn = reached - @history.fair_length(job) - @pace.time_after(job)
  max(since, min(in_turn, @history.free_at(job)))
}
