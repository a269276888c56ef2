import ./airline { Rules, meltemi }
import ./samples { departed }

test "the timeline's chain goes by the holds that were entered, and not by a wait for the bus" {
  // Fueling takes 25 minutes, and goes ahead of cleaning. The stairs overrun beside it.
  var rules = Rules { ..meltemi, apart: [(:fueling, :cleaning), (:fueling, :boarding)] }
  rules.minutes.of(:fueling) = 25
  spans = [(0, 9), (18, 25), (0, 12), (25, 37), (0, 25), (12, 27), (37, 52), (52, 55)]
  flight = departed(0, spans, 55, rules: rules)

  // Another flight has the bus until 18. But for that, unloading would have ended before fueling.
  other = [(0, 0), (0, 18), (0, 12), (18, 60), (18, 28), (12, 27), (60, 75), (75, 78)]
  shift = Shift { flights: [flight, Flight { ..departed(0, other, 78), id: 2 }] }
  report = Report.of(shift, flight) else panic("it has left")
  expect report.drawn_chain().has(:fueling) and not report.divided.chain().has(:fueling)
}
