// The tasks of a turnaround, and which of them can't begin before which. The page calls them tasks,
// but the code calls them jobs, since a task is something else in Stet.

// The rows are in the order of the checklist, which also settles who goes first when two jobs may
// not overlap. `crew` is whom to call, if anyone has to be called.
pub table Job | label: Str   | crew: Str? {
  stairs      | "Stairs"     | "the stairs"
  unloading   | "Unloading"  | "the arrival buses"
  bags_off    | "Bags off"   | "the loaders"
  cleaning    | "Cleaning"   | "the cleaners"
  fueling     | "Fueling"    | "the fuel truck"
  bags_on     | "Bags on"    | none
  boarding    | "Boarding"   | "the boarding buses"
  closing     | "Closing up" | none
}

pub const job_count = 8

// Whether `job` can't start until `earlier` is done, whatever the airline's rules are.
pub table needs(job: Job, earlier: Job) -> Bool {
  :unloading | :stairs                            => true
  :cleaning  | :stairs or :unloading              => true
  :boarding  | :stairs or :unloading or :cleaning => true
  :bags_on   | :bags_off                          => true
  :closing   | :closing                           => false
  :closing   | _                                  => true
  _          | _                                  => false
}

// A job needs only jobs that are above it on the checklist, so the list can always be finished.
claim every job: Job, earlier: Job {
  if needs(job, earlier) { Int(earlier) < Int(job) }
}

// What a job needs is listed in full, including what those jobs need.
claim every job: Job, earlier: Job, first: Job {
  if needs(job, earlier) and needs(earlier, first) { needs(job, first) }
}

// One value for each job.
pub data PerJob<T> { values: [T; job_count] }

pub fn PerJob.new<T>(take values: [T; job_count]) -> PerJob<T> { PerJob { values } }

pub fn PerJob.of(self, job: Job) -> edit T { @values[Int(job)] }
