// A plain model of README.md's "How a delay is divided", for a turn that's done in the planned
// order. It asks of each minute of delay by itself whose it is, and shares no code with the replay.
import ./flight { Flight, Hold }
import ./jobs { Job }
import ./ledger { Cause }
import ./log { Minute }
import ./samples { play_out, times_of }
import ./standard_turn { standard_turn }

// A job that departure waited for.
data Stage {
  job: Job,
  start: Minute,
  end: Minute,
  holds: List<Hold>,

  // When it began to wait for its own sake, which a hold can make sooner than it was free to start.
  waiting_from: Minute,
  free_at: Minute,

  // With no slips, how long it takes, and how long it is from its start to departure.
  length: Int,
  lead: Int,
}

// The last to end of the jobs that this one had to wait for.
fn awaited(flight: Flight, order: [Job], job: Job) -> Job? {
  earlier = order[..order.find(job) else panic("every job is in the order")]
  earlier
    .filter(other => flight.rules().links(job, other))
    .max_by(other => (times_of(flight, other).1, -Int(other)))
}

// The cause of each minute of the delay, in order.
pub fn plain_split(flight: Flight) -> List<Cause> {
  (some(arrival), some(left)) = (flight.arrival(), flight.departure()) else return []
  plan = standard_turn(flight.rules()).spans
  order = Job.all.sorted_by(job => plan.of(job).start)
  free_at =
    Job.all.map(job => awaited(flight, order, job).map(it => times_of(flight, it).1) else arrival)
  lengths =
    Job.all.map(job => min(flight.planned(job), times_of(flight, job).1 - free_at[Int(job)]))

  var chain = List<Stage>(), next: Job? = Job.closing
  while next is some(job) {
    (start, end) = times_of(flight, job)
    holds = flight.holds.filter(hold => hold.job == job)
    var waiting_from = free_at[Int(job)]
    while holds.any(hold => hold.since < waiting_from <= hold.until) { waiting_from -= 1 }

    // If it starts a day late, nothing else can be what departure waits for.
    var waits = [0; 8]
    waits[Int(job)] = 24 * 60
    late = play_out(flight.rules(), 0, order, waits, lengths)
    chain.insert(0, Stage {
      job,
      start,
      end,
      holds,
      waiting_from,
      free_at: free_at[Int(job)],
      length: lengths[Int(job)],
      lead: late[7].1 - late[Int(job)].0,
    })

    next = awaited(flight, order, job)
  }

  turn = play_out(flight.rules(), 0, order, [0; 8], lengths)[7].1
  closed = times_of(flight, :closing).1
  var causes = List<Cause>()
  for minute in flight.due_out..left {
    causes.push(
      if is_the_slots(flight, minute) {
        :slot
      } else if minute >= closed {
        :late_push
      } else if minute < min(arrival, flight.due_in) + turn {
        :tight_schedule
      } else if minute < arrival + turn {
        :late_arrival
      } else {
        slip_that_lost(chain, minute)
      }
    )
  }

  causes
}

pub fn is_the_slots(flight: Flight, minute: Minute) -> Bool {
  slot = flight.slot else return false
  minute < slot.time and (minute >= slot.ready_then or minute >= times_of(flight, :closing).1)
}

// The first slip on the chain that keeps the aircraft through this minute, unless a later job's
// hold would have done that anyway.
fn slip_that_lost(chain: [Stage], minute: Minute) -> Cause {
  for at, stage in chain {
    is_cleared = chain[at + 1..].any(
      later => later.waiting_from < later.free_at and later.waiting_from + later.lead <= minute
    )
    if is_cleared or stage.end - stage.length + stage.lead <= minute { continue }
    when = minute - stage.lead
    if when >= stage.start { return :overrun(stage.job) }
    hold =
      stage.holds.first_where(it => it.since <= when < it.until) else return :late_start(stage.job)
    return :held(stage.job, :listed(hold.reason))
  }

  panic("closing up ended after this minute")
}

pub fn tally(causes: [Cause]) -> List<(Cause, Int)> {
  var counts = Map<Cause, Int>()
  for cause in causes { counts.get_or_insert(cause, 0) += 1 }
  counts.map((cause, minutes) => (cause, minutes))
}
