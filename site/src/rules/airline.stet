// An airline's rules: how long each job should take, and which jobs may not overlap.
import ./jobs { Job, PerJob, needs }

pub type Length = Int where 1 <= it <= 180, "Give from 1 to 180 minutes."
pub type Notice = Int where 0 <= it <= 60, "Give from 0 to 60 minutes."

pub data Rules {
  airline: Text,
  minutes: PerJob<Length>,

  // How long before a job is due to start its crew should be called.
  notice: PerJob<Notice>,

  // The pairs that are declared incompatible, in either order.
  apart: List<(Job, Job)>,
}

pub fn Rules.forbids(self, a: Job, b: Job) -> Bool {
  // Every claim about incompatible jobs rests on this.
  claim result == any pair in @apart { a != b and (pair == (a, b) or pair == (b, a)) }

  a != b and (@apart.has((a, b)) or @apart.has((b, a)))
}

// Whether one of the two has to wait for the other, by nature or by rule.
pub fn Rules.links(self, a: Job, b: Job) -> Bool { needs(a, b) or needs(b, a) or @forbids(a, b) }

pub fn Rules.set_forbidden(edit self, a: Job, b: Job, is_forbidden: Bool) {
  claim if a != b {
    @forbids(a, b) == is_forbidden and @forbids(b, a) == is_forbidden
  }

  claim every c: Job, d: Job {
    (c, d) == (a, b) or (c, d) == (b, a) or @forbids(c, d) == old @forbids(c, d)
  }

  @apart.retain(pair => pair != (a, b) and pair != (b, a))
  if is_forbidden { @apart.push((a, b)) }
}

// What to save for a form's field. If it was left as it was shown, the latest value stays.
pub fn after_edit<T: Equal + Copy>(latest: T, shown: T, typed: T) -> T {
  if typed == shown { latest } else { typed }
}

// These rules, with just the changes that were made to `shown` to get `typed`.
pub fn Rules.with_edits(self, shown: Rules, typed: Rules) -> Rules {
  claim every a: Job, b: Job {
    result.forbids(a, b) == after_edit(@forbids(a, b), shown.forbids(a, b), typed.forbids(a, b))
  }

  kept = @apart.filter(((a, b)) => typed.forbids(a, b) or not shown.forbids(a, b))
  added = typed.apart.filter(((a, b)) => not shown.forbids(a, b) and not @forbids(a, b))
  airline = after_edit(@airline, shown.airline, typed.airline)
  var rules = Rules { ..self, airline, apart: kept + added }
  for job in Job.all {
    rules.minutes.of(job) =
      after_edit(@minutes.of(job), shown.minutes.of(job), typed.minutes.of(job))
    rules.notice.of(job) = after_edit(@notice.of(job), shown.notice.of(job), typed.notice.of(job))
  }

  rules
}

// These rules, without those about overlap that `other` lacks.
pub fn Rules.no_stricter_than(self, other: Rules) -> Rules {
  claim every a: Job, b: Job {
    result.forbids(a, b) == (@forbids(a, b) and other.forbids(a, b))
  }

  Rules { ..self, apart: @apart.filter(((a, b)) => other.forbids(a, b)) }
}

const usual_notice: PerJob<Notice> = PerJob([10, 8, 10, 6, 8, 0, 8, 0])

// The page comes with three made-up airlines. This one has the commonest rule, which is no fueling
// while passengers are on the stairs.
pub const meltemi = Rules {
  airline: "Meltemi Air",
  minutes: PerJob([3, 7, 12, 12, 10, 15, 15, 3]),
  notice: usual_notice,
  apart: [(:fueling, :unloading), (:fueling, :boarding)],
}

// This one also keeps its cleaners out while fuel is flowing.
pub const nordlys = Rules {
  airline: "Nordlys",
  minutes: PerJob([3, 8, 14, 8, 10, 16, 18, 3]),
  notice: usual_notice,
  apart: [(:fueling, :unloading), (:fueling, :cleaning), (:fueling, :boarding)],
}

// This one boards while it fuels.
pub const hopper = Rules {
  airline: "Hopper",
  minutes: PerJob([3, 6, 10, 6, 12, 12, 14, 3]),
  notice: usual_notice,
  apart: [(:fueling, :unloading)],
}

test "a pair is forbidden and allowed in both orders" {
  var rules = meltemi
  expect rules.forbids(:boarding, :fueling) and not rules.forbids(:cleaning, :fueling)
  rules.set_forbidden(:boarding, :fueling, false)
  rules.set_forbidden(:cleaning, :fueling, true)
  expect not rules.forbids(:fueling, :boarding) and rules.forbids(:fueling, :cleaning)
}
