// The turn by the book, in which every job takes its planned minutes, in the planned order.
import ./airline { Rules }
import ./flight { Flight }
import ./forecast { Forecast }
import ./jobs { Job, PerJob, needs }
import ./log { Log, Span }

// It's counted from an arrival at minute 0.
pub fn standard_turn(rules: Rules, needs_fuel: Bool = true) -> Forecast {
  claim is_plan(rules, needs_fuel, result.spans) and result.ready == result.spans.of(:closing).end

  log = Log.blank(rules, needs_fuel: needs_fuel)
  Forecast(
    Flight { id: 0, number: "", destination: "", due_in: 0, due_out: 0, expected_in: 0, log },
    0,
  )
}

// The one that a flight's delay is measured against.
pub fn standard_turn_of(log: Log) -> Forecast {
  standard_turn(log.rules, needs_fuel: log.needs_fuel())
}

// Each job takes its planned time, keeps the rules, and starts at once or as one that it waits for
// ends. Fueling that isn't needed takes no time, at the very start.
pub spec fn is_plan(rules: Rules, needs_fuel: Bool, plan: PerJob<Span>) -> Bool {
  every job: Job {
    span = plan.of(job)
    is_left_out = job == :fueling and not needs_fuel
    0 <= span.start
      and span.end == (if is_left_out { 0 } else { span.start + rules.minutes.of(job) })
      and span.start <= span.end
      and (span.start == 0
        or any other: Job { rules.links(job, other) and plan.of(other).end == span.start })
      and every other: Job {
        (if needs(job, other) { plan.of(other).end <= span.start })
          and if rules.forbids(job, other) { span.is_apart_from(plan.of(other)) }
      }
  }
}
