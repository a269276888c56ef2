import ./rules/samples { AnyTurn, arrived, by_the_book, departed, shares }
import ./rules/shift { Shift }

// Each of these flights had the apron to itself.
fn totals_of(flights: [Flight]) -> List<Total> {
  totals(flights.filter_map(flight => Report.of(Shift {}, flight)))
}

fn lines_of(flights: [Flight]) -> List<(Text, Int)> {
  totals_of(flights).map(total => (total.title, total.minutes))
}

test "a day with no late departure has no lines" {
  flights = [departed(0, by_the_book, 40), departed(0, by_the_book, 40, due_out: 50), arrived(60)]
  expect totals([]).is_empty() and total_delay([]) == 0
  expect totals_of(flights).is_empty() and total_delay(flights) == 0
}

test "every wait for a bus is one line, and an early departure takes nothing off" {
  spans = [(0, 3), (7, 14), (0, 12), (14, 26), (14, 24), (12, 27), (31, 46), (46, 49)]
  var flights = [
    departed(0, spans, 50),
    departed(0, spans, 49, due_out: 60),
    departed(0, spans, 49),
  ]
  flights[0].say_why(:unloading, :no_bus, 3, [])
  flights[0].say_why(:boarding, :no_bus, 26, [])
  flights[2].say_why(:unloading, :no_bus, 3, [])
  expect lines_of(flights)
    == [("No bus free", 13), ("Boarding started late", 5), ("Slow to leave the stand", 1)]
  expect flights.map(flight => flight.delay()) == [10, 0, 9] and total_delay(flights) == 19
}

test "each line of the day has the minutes that the flights' reports give it" (
  turns: [AnyTurn; 3],
) {
  flights = turns.map(turn => turn.flight())
  reported = flights.flat_map(shares)
  lines = totals_of(flights)
  for (cause, _) in reported {
    alike = reported.filter(it => title_of(it.0) == title_of(cause))
    expect lines.filter(line => line.title == title_of(cause)) == [
      Total { title: title_of(cause), family: family_of(cause), minutes: alike.sum(it => it.1) },
    ]
  }

  expect lines.sum(line => line.minutes) == total_delay(flights)
}
