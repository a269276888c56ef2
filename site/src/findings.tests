import ./rules/flight { Hold, Slot }
import ./rules/samples { departed }

test "each kind of cause is explained with its own times" {
  spans = [(4, 9), (9, 16), (2, 14), (16, 28), (43, 53), (14, 29), (28, 43), (53, 56)]
  var flight = departed(2, spans, 58, due_out: 37)
  flight.holds.push(Hold { job: :stairs, reason: :breakdown, since: 5, until: 9, is_open: false })
  flight.slot = Slot { time: 57, ready_then: 56 }
  expect report_text(flight, WallClock { offset: 600 }).lines() == [
    "MT 1, due out 10:37. Left 21 min late.",
    "3 min: Schedule too tight. It allows 37 min for a turn of 40.",
    "2 min: Late arrival. It came in 2 min late.",
    "2 min: Stairs started late. It was free to start at 10:02, and did at 10:04.",
    "2 min: Stairs overran. It ran 2 min over. Equipment fault.",
    "10 min: Fueling lost its turn. A task that it may not overlap went first.",
    "1 min: New slot. It was given a slot of 10:57.",
    "1 min: Slow to leave the stand. It was closed up at 10:56, and left at 10:58.",
  ]
}
