// How fast a finished turn could have gone, had nothing slipped.
import ./by_the_log { planned_work_after }
import ./history { History }
import ./jobs { Job, PerJob, job_count, needs }

// For each job, how long it was on hold behind one that had overtaken it.
pub type HeldBehind = PerJob<Size>

pub const never_held_behind: HeldBehind = PerJob([0; job_count])

// A way to line the jobs up, which says which of them waits for which.
pub type Course =
  | as_planned
  | as_planned_but_for(ahead: List<Job>)
  | as_done(HeldBehind)
  | as_done_from_arrival(HeldBehind)

// Whether `later` waits for `job` on this course.
fn Course.links(self, history: History, job: Job, later: Job) -> Bool {
  is_planned = history.rules.links(job, later) and history.is_planned_before(job, later)
  match self {
    :as_planned => is_planned

    // Those that went ahead don't wait for what they overtook.
    :as_planned_but_for(ahead) =>
      is_planned and not (ahead.has(later) and history.overtook(later, job))
    :as_done(_) => history.followed(later, job)

    // A job that was overtaken is only counted from those that it needs, if it needs any, since its
    // gap there has all that it really waited. So if Nordlys fuels during the 10 minutes before its
    // stairs come, that takes all 10 off the turn, and not just the 3 that the stairs take.
    :as_done_from_arrival(_) => history.followed(later, job)
      and not (history.was_overtaken(later, job) and Job.all.any(other => needs(later, other)))
  }
}

// Once what it needs is done, an overtaken job still has to wait for the one that went ahead. So if
// Nordlys fuels as it comes in, that wins the stairs' 3 minutes, and not fueling's 10.
fn Course.gap(self, history: History, job: Job, later: Job) -> Size {
  match self {
    :as_done(held_behind) | :as_done_from_arrival(held_behind) if needs(later, job) =>
      max(0, history.wait_for_overtaker(later) - held_behind.of(later))
    else => 0
  }
}

spec fn Course.is_by_the_plan(self) -> Bool { self is (:as_planned | :as_planned_but_for(_)) }

// The time from a job's end to departure on this course, with no slips.
pub fn Course.time_after(self, history: History, job: Job) -> Int {
  claim result >= 0
  claim if @is_by_the_plan() {
    result <= history.planned_time_left(job)
      and result <= planned_work_after(history.rules, history.standard, job)
  } else {
    history.end(job) + result <= history.end(:closing)
  }

  claim every later: Job {
    if @links(history, job, later) {
      result >= history.fair_minutes(later) + @time_after(history, later)
    }
  }

  var longest = 0
  for later in Job.all {
    if not @links(history, job, later) { continue }
    gap = @gap(history, job, later)
    longest = max(longest, gap + history.fair_length(later) + @time_after(history, later))
  }

  longest
}

// The same from the arrival.
pub fn Course.length(self, history: History) -> Int {
  claim every job: Job {
    result >= history.fair_minutes(job) + @time_after(history, job)
  }

  claim if @is_by_the_plan() {
    result <= history.standard.of(:closing).end
  } else {
    history.arrival + result <= history.end(:closing)
  }

  var longest = 0
  for job in Job.all {
    longest = max(longest, history.fair_length(job) + @time_after(history, job))
  }

  longest
}

// The least times to departure, as the jobs were done or as they were planned, whichever is
// quicker. So a change of order counts if it won time, and not if it lost any.
pub type Pace {
  after: PerJob<Int>,

  // From the arrival.
  pub readonly length: Int,
}

pub fn Pace.new(history: History, held_behind: HeldBehind) -> Pace {
  claim result.is_true_of(history)

  var after = PerJob([0; job_count])
  for job in Job.all { after.of(job) = least_after(history, held_behind, job) }

  var as_done = Course.as_done_from_arrival(held_behind).length(history)
  for job in Job.all {
    as_done = max(as_done, history.fair_length(job) + after.of(job))
  }

  Pace { after, length: min(as_done, Course.as_planned.length(history)) }
}

fn least_after(history: History, held_behind: HeldBehind, job: Job) -> Int {
  claim every later: Job {
    if history.followed(later, job) and not history.was_overtaken(later, job) {
      result >= history.fair_minutes(later) + least_after(history, held_behind, later)
    }
  }

  as_done = Course.as_done(held_behind).time_after(history, job)
  min(as_done, Course.as_planned.time_after(history, job))
}

// From a job's end.
pub fn Pace.time_after(self, job: Job) -> Int { @after.of(job) }

// It's no slower than the turn was, or than the plan, and it has room for each job in its order.
pub spec fn Pace.is_true_of(self, history: History) -> Bool {
  history.arrival + @length <= history.end(:closing)
    and @length <= history.standard.of(:closing).end
    and @has_room_for_each_job(history, @length)
    and every job: Job {
      0 <= @time_after(job) <= history.planned_time_left(job)
        and @time_after(job) <= planned_work_after(history.rules, history.standard, job)
        and history.end(job) + @time_after(job) <= history.end(:closing)
        and every later: Job {
          if history.followed(later, job) and not history.was_overtaken(later, job) {
            @time_after(job) >= history.fair_minutes(later) + @time_after(later)
          }
        }
    }
}

pub spec fn Pace.has_room_for_each_job(self, history: History, length: Int) -> Bool {
  every job: Job { length >= history.fair_minutes(job) + @time_after(job) }
}
