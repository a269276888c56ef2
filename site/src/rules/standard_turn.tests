import ./airline { hopper, meltemi, nordlys }
import ./samples { by_the_book }

test "the standard turn follows the airline's rules" {
  turn = standard_turn(meltemi)
  expect turn.spans.values.map(span => (span.start, span.end)) == by_the_book
  expect standard_turn(nordlys).ready == 3 + 8 + 8 + 10 + 18 + 3
  expect standard_turn(hopper).ready == 3 + 6 + 6 + 14 + 3
}
