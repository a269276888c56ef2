// The delays of a shift's departures, added up.
import ./findings { Family, family_of, title_of }
import ./rules/flight { Flight, delay_of }
import ./rules/reports { Report }

pub data Total { key title: Text, family: Family, minutes: Int }

// Causes that read the same are added together, so every wait for a bus is one line.
pub fn totals(reports: [Report]) -> List<Total> {
  // The lines add up to the flights' delays, as their times give them.
  claim result.sum(total => total.minutes) == reports.sum(report => delay_of(report.flight))
  claim every total in result { total.minutes > 0 }
  claim every at in 1..result.size { result[at - 1].minutes >= result[at].minutes }

  var by_title = Map<Text, Total>()
  for report in reports { add_causes(edit by_title, report) }

  by_title.values().sorted_by(total => -total.minutes)
}

fn add_causes(edit by_title: Map<Text, Total>, report: Report) {
  proved require every _, total in by_title { total.minutes > 0 }
  claim every _, total in by_title { total.minutes > 0 }
  claim minutes_in(by_title) == minutes_in(old by_title) + delay_of(report.flight)

  lines = report.shares.map((cause, minutes) => Total {
    title: title_of(cause),
    family: family_of(cause),
    minutes,
  })

  for at, line in lines {
    invariant minutes_in(by_title) == minutes_in(old by_title) + lines[..at].sum(it => it.minutes)

    so_far = by_title.get(line.title)?.minutes else 0
    by_title[line.title] = Total { ..line, minutes: so_far + line.minutes }
  }
}

spec fn minutes_in(by_title: Map<Text, Total>) -> Int {
  by_title.values().sum(total => total.minutes)
}

pub fn total_delay(flights: [Flight]) -> Int {
  claim result == flights.sum(flight => delay_of(flight))

  flights.sum(flight => flight.delay())
}
