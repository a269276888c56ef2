import ./pace { Pace, never_held_behind }
import ./samples { Spans, arrived, boarded_first, by_the_book, departed }

fn history_of(spans: Spans) -> History {
  History.of(departed(0, spans, spans[7].1).log) else panic("it has left")
}

test "there's no history before departure" { expect History.of(arrived(0).log) is none }

test "by the book, the chain runs through the cabin" {
  history = history_of(by_the_book)
  expect history.chain() == [:closing, :boarding, :cleaning, :unloading, :stairs]
  pace = Pace(history, never_held_behind)
  expect pace.length == 40 and pace.time_after(:bags_off) == 18
}

test "the chain follows the order in which incompatible jobs were really done" {
  history = history_of(boarded_first)
  expect history.chain() == [:closing, :fueling, :boarding, :cleaning, :unloading, :stairs]
  expect history.was_overtaken(:fueling, :boarding)
    and Pace(history, never_held_behind).length == 40
}

test "the chain forks to what an overtaken job needs" {
  history =
    history_of([(10, 13), (14, 21), (0, 12), (21, 33), (0, 14), (12, 27), (33, 48), (48, 51)])
  expect history.chain() == [:closing, :boarding, :cleaning, :unloading, :stairs, :fueling]
}

test "a job that fitted into another's wait isn't on the chain" {
  history =
    history_of([(7, 10), (10, 17), (0, 12), (17, 29), (0, 10), (12, 27), (29, 44), (44, 47)])
  expect history.last_awaited(:unloading) == :stairs
}

test "jobs that were all ticked in one minute still have an order" {
  history = history_of([(5, 5); 8])
  expect history.chain() == [:closing, :stairs]
}
