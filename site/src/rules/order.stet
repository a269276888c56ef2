// The orders in which a forecast can fit the jobs in.
import ./jobs { Job, PerJob, job_count, needs }

// Each job has a place of its own, after the jobs that it needs.
pub type Order { places: PerJob<Int> }
  claim is_workable(@places)

fn is_workable(places: PerJob<Int>) -> Bool {
  Job.all.all(
    job => 0 <= places.of(job) < job_count and Job.all.all(other => {
      (job == other or places.of(job) != places.of(other))
        and (not needs(job, other) or places.of(other) < places.of(job))
    })
  )
}

pub fn Order.checklist() -> Order {
  claim every job: Job { result.place_of(job) == Int(job) }

  Order { places: PerJob([0, 1, 2, 3, 4, 5, 6, 7]) }
}

pub fn Order.place_of(self, job: Job) -> Int { @places.of(job) }

pub fn Order.job_at(self, place: Int) -> Job {
  claim @place_of(result) == place

  Job.all.first_where(job => @place_of(job) == place) else panic("every place has a job")
}

pub const all_orders = list_orders()

// Puts each job, down the checklist, at every place that's after those that it needs.
fn list_orders() -> List<Order> {
  var lists: List<List<Job>> = [[]]
  for job in Job.all {
    lists = lists.flat_map(list => {
      var longer = List<List<Job>>()
      for at in reverse 0..=list.size {
        if list[at..].all(other => not needs(job, other)) {
          longer.push(list[..at] + [job] + list[at..])
        }
      }

      longer
    })
  }

  lists.map(list => {
    var places = PerJob([0; job_count])
    for at, job in list { places.of(job) = at }
    if not is_workable(places) { panic("each job was put after those that it needs") }
    Order { places }
  })
}

// The cabin's four jobs, the bags' two and fueling can be interleaved in 7! / (4! 2!) ways.
expect Set.of(all_orders).size == 105 and all_orders[0] == Order.checklist()
