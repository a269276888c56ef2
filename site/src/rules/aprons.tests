// Shifts for the tests of the plan, and a coordinator who does as it says.
import ../findings { findings, title_of }
import ./advice { prompts }
import ./airline { Rules, hopper, meltemi, nordlys }
import ./clock { WallClock }
import ./equipment { Equipment, Stock }
import ./flight { Flight }
import ./jobs { Job }
import ./log { Minute }
import ./plan { Plan }
import ./reports { Report }
import ./samples { Few, Step, rules_from, take_step }
import ./shift { Schedule, Shift }

// Minute 0 is 10:00. `ends` has the jobs that don't take their planned time, by flight, and
// `never_starts` those whose prompts aren't followed.
pub data Morning {
  shift: Shift,
  now: Minute = -30,
  ends: List<(Int, Job, Minute)> = [],
  never_starts: List<(Int, Job)> = [],
}

// Each flight is due in and out at these times, and they're numbered from 1.
pub fn morning_of(
  flights: [(Rules, Minute, Minute)],
  stairs: Stock = 2,
  buses: Stock = 1,
) -> Morning {
  var shift = Shift { stairs, buses }
  for (rules, due_in, due_out) in flights {
    number = "{if rules.airline == nordlys.airline { "NL" } else { "MT" }} {shift.next_id}"
    shift.add(Schedule { number, destination: "", due_in, due_out, expected_in: due_in }, rules)
  }

  Morning { shift }
}

pub fn two_meltemis() -> Morning { morning_of([(meltemi, 0, 40), (meltemi, 20, 60)]) }

pub fn Morning.plan(self) -> Plan { Plan(@shift, @now) }
pub fn Morning.ready(self, id: Int) -> Minute { @plan().forecast(id).ready }

pub fn Morning.times(self, id: Int, job: Job) -> (Minute, Minute) {
  span = @plan().forecast(id).spans.of(job)
  (span.start, span.end)
}

pub fn Morning.prompted(self, id: Int) -> List<Job> {
  prompts(@shift.flight(id), @plan().forecast(id)).filter(it => it.move == :start).map(it => it.job)
}

pub fn report_in(shift: Shift, id: Int) -> Report {
  Report.of(shift, shift.flight(id)) else panic("it has left")
}

// Each line of a flight's report, with the last sentence of one that names other flights.
pub fn Morning.report(self, id: Int) -> List<Text> {
  findings(report_in(@shift, id), WallClock { offset: 600 }).map(it => {
    names = it.detail.split_text(". ").list()[1..].join("")
    "{title_of(it.cause)} {it.minutes} {names}".trim()
  })
}

pub fn Morning.departures(self) -> List<Minute?> {
  @shift.flights.map(flight => flight.departure())
}

// Stops at `time` with its arrivals and ends ticked, and its prompts still to follow.
pub fn Morning.run_to(edit self, time: Minute) {
  @tick_ends()
  while @now < time {
    plan = @plan()
    for edit flight in @shift.flights {
      for prompt in prompts(flight, plan.forecast(flight.id)) {
        if @never_starts.has((flight.id, prompt.job)) { continue }
        if prompt.move == :start { flight.start(prompt.job, @now) }
      }
    }

    @now += 1
    @tick_ends()
  }
}

pub fn Morning.tick_ends(edit self) {
  now = @now
  for edit flight in @shift.flights {
    if flight.arrival() is none and flight.expected_in <= now { flight.arrive(now) }
    for job in Job.all {
      hold = flight.open_hold(job)
      if flight.progress(job) is :running(start) {
        end = @ends.first_where(it => it.0 == flight.id and it.1 == job)?.2
        if (end else hold?.until else (start + flight.planned(job))) <= now {
          flight.finish(job, now)
        }
      } else if hold is some(it) and it.until <= now {
        flight.lift_hold(job, now)
      }
    }

    is_closed = flight.progress(:closing).end() is not none and flight.departure() is none
    if is_closed and (flight.slot?.time else now) <= now { flight.depart(now) }
  }
}

// A flight of one of the three airlines, or by any rules.
pub data Visit {
  airline: Few,
  lengths: [Few; 8],
  apart: List<(Job, Job)>,
  due_in: Few,
  allowed: Few,
}

// Any apron: the prompts have been followed for a while, and then the coordinator has done
// anything.
pub data Scramble {
  visits: [Visit; 4],
  stairs: Few,
  buses: Few,
  minutes: Few,
  served_first: Few,
  steps: List<(Few, Step)>,
}

pub fn Scramble.morning(self, with_custom_rules: Bool = true, flights: Size = 4) -> Morning {
  visits = @visits[..flights].map(visit => {
    known = [meltemi, nordlys, hopper]
    rules = if with_custom_rules and visit.airline % 2 == 1 {
      rules_from(visit.lengths, visit.apart)
    } else {
      known[visit.airline % 3]
    }

    (rules, visit.due_in * 2, 40 + visit.allowed)
  })

  var morning = morning_of(visits, stairs: 1 + (@stairs + 1) % 4, buses: 1 + @buses % 5 / 3)
  morning.now = -1
  morning.run_to(@minutes * 3 - 1)
  for (which, step) in @steps {
    take_step(edit morning.shift.flights[which % flights], edit morning.now, step)
  }

  if 0 < @served_first <= flights { morning.shift.set_served_first(@served_first, true) }
  morning
}

// Whether a flight had some equipment in a minute. It's read from the ticks, and shares no code
// with equipment.stet.
pub fn had(flight: Flight, equipment: Equipment, minute: Minute) -> Bool {
  stretches(equipment).any(((first, last)) => {
    flight.progress(first).start() is some(start)
      and start <= minute
      and not flight.progress(last).is_done_by(minute)
  })
}

// The jobs whose start takes some equipment, each with the one whose end gives it back.
pub fn stretches(equipment: Equipment) -> List<(Job, Job)> {
  match equipment {
    :stairs => [(:stairs, :closing)]
    :buses => [(:unloading, :unloading), (:boarding, :boarding)]
  }
}
