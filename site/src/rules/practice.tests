import ./flight { Slot }
import ./reports { reports_of }
import ./samples { Step, shares, take_step }

test "the stand-in gets every flight away without using equipment that isn't there" {
  var practice = Practice()
  for _ in 0..180 {
    practice.advance(is_automatic: true)
    plan = Plan(practice.shift, practice.now)
    expect plan.holders(:stairs).size <= 2 and plan.holders(:buses).size <= 1
  }

  expect practice.is_over()
  expect reports_of(practice.shift).map(report => report.shares.values().sum())
    == [15, 16, 15, 15, 0]
}

test "MT 412's last four minutes are its slot's" {
  flight = Practice().shift.flights[0]
  expect flight.slot == Slot { time: at(12, 50), ready_then: at(12, 46) }
  expect shares(flight) == [(:late_arrival, 8), (:overrun(:cleaning), 3), (:slot, 4)]
}

test "without the stand-in, only the clock moves" {
  var practice = Practice()
  practice.advance()
  expect practice == Practice { ..Practice(), now: at(13, 6) }
}

test "the stand-in can take over from anyone" (steps: List<(Bool, Step)>) {
  var practice = Practice()
  for (is_oslo, step) in steps {
    take_step(edit practice.shift.flights[if is_oslo { 1 } else { 2 }], edit practice.now, step)
  }

  for _ in 0..300 {
    if not practice.is_over() { practice.advance(is_automatic: true) }
  }

  expect practice.is_over()
}
