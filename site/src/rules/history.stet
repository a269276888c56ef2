// A finished turn, seen with hindsight: which job waited for which, and how fast it could have
// gone.
import ./airline { Rules }
import ./flight { Flight }
import ./forecast { Span, standard_turn }
import ./jobs { Job, PerJob, job_count }
import ./log { Minute }

pub type History {
  pub readonly rules: Rules,
  pub readonly arrival: Minute,
  pub readonly departure: Minute,
  spans: PerJob<Span>,

  // The spans of the turn by the book, which show the order that was planned.
  standard: PerJob<Span>,
}
  claim every job: Job {
    @arrival <= @spans.of(job).start <= @spans.of(job).end <= @departure
  }

// There's a history once the aircraft has left.
pub fn History.of(flight: Flight) -> History? {
  claim (result is none) == (flight.departure() is none)
  claim if result is some(history) { history.is_true_of(flight) }

  departure = try flight.departure()
  arrival = flight.arrival() else panic("a log has no departure without an arrival")
  var spans = PerJob([Span { start: arrival, end: arrival }; job_count])
  for job in Job.all {
    :done(start, end) = flight.progress(job) else panic("a log has no departure with a job to do")
    spans.of(job) = Span { start, end }
  }

  History {
    rules: flight.rules(),
    arrival,
    departure,
    spans,
    standard: standard_turn(flight.rules()).spans,
  }
}

pub spec fn History.is_true_of(self, flight: Flight) -> Bool {
  @rules == flight.rules()
    and flight.arrival() == @arrival
    and flight.departure() == @departure
    and every job: Job { flight.progress(job) == :done(@start(job), @end(job)) }
}

pub fn History.start(self, job: Job) -> Minute { @spans.of(job).start }
pub fn History.end(self, job: Job) -> Minute { @spans.of(job).end }

// Whether `job` couldn't have started before `earlier` ended, in the order that they were done.
// Jobs that were ticked on and off in the same minute count as done down the checklist.
pub fn History.followed(self, job: Job, earlier: Job) -> Bool {
  is_in_order = @start(earlier) < @end(job) or Int(earlier) < Int(job)
  @rules.links(job, earlier) and @end(earlier) <= @start(job) and is_in_order
}

// Whether the plan has these two the other way round.
pub fn History.was_overtaken(self, job: Job, earlier: Job) -> Bool {
  @standard.of(job).start < @standard.of(earlier).start
}

// The last to finish of the jobs that this one followed. In a tie it's one that the plan also has
// first, and then the highest on the checklist.
pub fn History.last_awaited(self, job: Job) -> Job? {
  claim if result is some(last) { @followed(job, last) }
  claim every other: Job {
    if @followed(job, other) { result is some(last) and @end(other) <= @end(last) }
  }

  var last: Job? = none
  for other in Job.all {
    if not @followed(job, other) { continue }
    if last is some(rival) {
      wins_tie = @was_overtaken(job, rival) and not @was_overtaken(job, other)
      if @end(other) < @end(rival) or (@end(other) == @end(rival) and not wins_tie) { continue }
    }

    last = other
  }

  last
}

// When nothing stood in a job's way any more.
pub fn History.free_at(self, job: Job) -> Minute { @end(@last_awaited(job) else return @arrival) }

// The time that a job takes without fault: what was planned, or less if it was done sooner than
// that after it became free to start.
pub fn History.fair_length(self, job: Job) -> Int {
  min(@rules.minutes.of(job), @end(job) - @free_at(job))
}

// The least time from a job's end to departure, had no later job slipped or gone out of order.
pub fn History.time_after(self, job: Job) -> Int {
  var longest = 0
  for later in Job.all {
    if @followed(later, job) and not @was_overtaken(later, job) {
      longest = max(longest, @fair_length(later) + @time_after(later))
    }
  }

  longest
}

// The same from arrival.
pub fn History.fair_turn(self) -> Int {
  Job.all.map(job => @fair_length(job) + @time_after(job)).max() else 0
}

// The jobs that departure really waited for, from closing up back to the first.
pub fn History.chain(self) -> List<Job> {
  claim result.first() == :closing
  claim every at in 1..result.size { @last_awaited(result[at - 1]) == result[at] }
  claim result.last() is some(first) and @last_awaited(first) is none
  claim every a in 0..result.size {
    every b in 0..a { result[a] != result[b] }
  }

  var job = Job.closing
  var chain: List<Job> = [job]
  while @last_awaited(job) is some(earlier) {
    invariant chain.first() == :closing and chain.last() == job
    invariant every a in 0..chain.size {
      every b in 0..a { @rank(chain[a]) < @rank(chain[b]) }
    }

    job = earlier
    chain.push(job)
  }

  chain
}

// Each job on the chain ranks below the one after it, which is why none comes up twice.
spec fn History.rank(self, job: Job) -> (Int, Int, Int) { (@start(job), @end(job), Int(job)) }
