import ./airline { meltemi }

fn times_with(jobs: [(Job, Progress)], departure: Minute? = none) -> Times {
  var times = Times { arrival: 100, departure }
  for (job, progress) in jobs { times.jobs.of(job) = progress }
  times
}

test "nothing starts before the aircraft is in" {
  expect Log(meltemi, times_with([(:stairs, :running(99))])) fails :before_arrival(:stairs)
  no_aircraft = Times { ..times_with([(:stairs, :running(100))]), arrival: none }
  expect Log(meltemi, no_aircraft) fails :before_arrival(:stairs)
}

test "a job may take no time, but not less" {
  _ = Log(meltemi, times_with([(:stairs, :done(103, 103))]))
  expect Log(meltemi, times_with([(:stairs, :done(103, 102))])) fails :ends_before_start(:stairs)
}

test "a job starts no sooner than the minute in which what it needs is done" {
  _ = Log(meltemi, times_with([(:stairs, :done(100, 103)), (:unloading, :running(103))]))
  early = times_with([(:stairs, :done(100, 103)), (:unloading, :running(102))])
  expect Log(meltemi, early) fails :too_soon(:unloading, :stairs)
}

test "incompatible jobs may go in either order, but not together" {
  var times = times_with([(:stairs, :done(100, 103)), (:unloading, :done(110, 117))])
  for fueling in [Progress.done(100, 110), :running(117)] {
    times.jobs.of(:fueling) = fueling
    _ = Log(meltemi, times)
  }

  for fueling in [Progress.done(100, 111), :running(100), :running(116), :done(112, 114)] {
    times.jobs.of(:fueling) = fueling
    expect Log(meltemi, times) fails :overlap(:unloading, :fueling)
  }
}

test "an aircraft doesn't leave with a job unfinished" {
  expect Log(meltemi, times_with([], departure: 140)) fails :unfinished(:stairs)
}

test "an aircraft can leave without fueling, but not without any other job" {
  for job in Job.all {
    var times = times_with(Job.all.map(it => (it, Progress.done(100, 100))), departure: 100)
    times.jobs.of(job) = :not_needed
    if job == :fueling {
      _ = Log(meltemi, times)
    } else {
      expect Log(meltemi, times) fails Fault.always_needed(_)
    }
  }
}
