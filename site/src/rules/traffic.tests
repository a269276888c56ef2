import ../findings { findings, pardons, title_of }
import ./aprons { had, report_in }
import ./clock { WallClock }
import ./equipment { Stock }
import ./log { Times }
import ./reports { reports_of, say_why }
import ./samples { AnyTurn, Few, Snags, Spans, by_the_book, departed, inbound, past_hold }
import ./shift { Shift }
import ./flight

// Adds a flight that has left, and was due to turn in 40 minutes. Minute 0 is 10:00.
fn Shift.add_departed(edit self, due_in: Minute, spans: Spans) {
  flight = departed(due_in, spans, spans[7].1, due_out: due_in + 40)
  @flights.push(flight.Flight { ..flight, id: @next_id, number: "MT {@next_id}", due_in })
  @next_id += 1
}

// MT 2 comes at 10:20, fuels while MT 1 boards, and unloads from `start`.
fn behind_boarding(start: Minute) -> Shift {
  var shift = Shift {}
  shift.add_departed(0, by_the_book)
  shift.add_departed(20, [
    (20, 23), (start, start + 7), (20, 32), (start + 7, start + 19), (20, 30), (32, 47),
    (start + 19, start + 34), (start + 34, start + 37),
  ])

  shift
}

fn Shift.report(self, id: Int) -> List<Text> {
  findings(report_in(self, id), WallClock { offset: 600 })
    .map(it => "{it.minutes} {title_of(it.cause)}. {it.detail}")
}

fn Shift.correct(edit self, id: Int, job: Job, start: Minute, end: Minute) {
  var times = copy @flight(id).log.times
  times.jobs.of(job) = :done(start, end)
  @flight(id).correct(times)
}

test "a wait for the bus is charged with no hold entered, and names who had it" {
  expect behind_boarding(37).report(1).is_empty()
  expect behind_boarding(37).report(2)
    == ["14 No bus free. Unloading had to wait, and started at 10:37. MT 1 had the bus."]
}

test "correcting one flight's ticks changes another's report" {
  var shift = behind_boarding(40)
  expect shift.report(2).map(line => line.cut('.').0)
    == ["14 No bus free", "3 Unloading started late"]
  shift.correct(1, :boarding, 22, 35)
  expect shift.report(2).map(line => line.cut('.').0)
    == ["12 No bus free", "5 Unloading started late"]
}

test "a hold that was entered keeps its minutes, and Say why only takes those that have none" {
  var shift = behind_boarding(40)
  shift.flight(2).holds.push(past_hold(:unloading, :breakdown, 25, 29))

  say_why(edit shift, 2, :unloading, :no_crew, 30)
  expect shift.report(2) == [
    "10 No bus free. Unloading had to wait, and started at 10:40. MT 1 had the bus.",
    "4 Equipment fault. Unloading had to wait, and started at 10:40.",
    "3 Crew busy elsewhere. Unloading had to wait, and started at 10:40.",
  ]
}

test "a line names each flight that had the bus in the wait, and none that had it only before" {
  var shift = Shift { stairs: 4 }
  shift.add_departed(0, [
    (0, 3), (3, 10), (0, 12), (10, 22), (10, 20), (12, 27), (36, 51), (51, 54),
  ])
  for (start, end) in [(10, 20), (20, 29), (29, 36)] {
    shift.add_departed(0, [
      (0, 3),
      (start, end),
      (0, 1),
      (end, 60),
      (end, 60),
      (1, 2),
      (60, 75),
      (75, 78),
    ])
  }

  expect shift.report(1)
    == ["14 No bus free. Boarding had to wait, and started at 10:36. MT 3 and MT 4 had the buses."]
}

test "an overrun is cleared if the bus was out anyway, even until the very minute that it ended" {
  var shift = Shift {}
  end = each(24, 25)
  shift.add_departed(0, [
    (0, 3),
    (3, 10),
    (0, 12),
    (10, end),
    (10, 20),
    (12, 27),
    (25, 40),
    (40, 43),
  ])
  shift.add_departed(15, [
    (15, 18), (18, 25), (15, 27), (25, 37), (25, 35), (27, 42), (40, 55), (55, 58),
  ])

  expect shift.report(1)
    == ["3 No bus free. Boarding had to wait, and started at 10:25. MT 2 had the bus."]
  expect pardons(reports_of(shift)[0]).map(it => it.job) == [:cleaning]
}

test "a change of stock only counts from the minute that it's made" {
  var shift = behind_boarding(37)
  shift.set_stock(:buses, 2, 30)
  shift.set_stock(:stairs, 1, 90)
  shift.set_stock(:buses, 1, 33)
  shift.set_stock(:buses, 3, 90)
  expect shift.report(2).map(line => line.cut('.').0)
    == ["11 No bus free", "3 Unloading started late"]
}

test "removing flights that have left, and changing the stock afterward, changes no report" (
  turns: [AnyTurn; 4],
  stock: (Stock, Stock),
) {
  var shift = Shift {}
  for id, turn in turns {
    shift.flights.push(flight.Flight { ..turn.flight(), id, number: "MT {id}" })
  }

  before = shift.report(2)
  shift.set_stock(:stairs, stock.0, shift.flight(2).departure() else panic("it has left"))
  shift.set_stock(:buses, stock.1, shift.flight(2).departure() else panic("it has left"))
  for id in [3, 0, 1] {
    shift.remove([id])
    expect shift.report(2) == before
  }
}

test "a flight that's removed before it has left takes its ticks with it" {
  var shift = behind_boarding(37)
  shift.flight(1).correct(Times { ..shift.flight(1).log.times, departure: none })
  expect shift.report(2)[0].starts_with("14 No bus free")
  shift.remove([1])
  expect shift.report(2).all(line => not line.contains("No bus free"))
}

test "what removed flights had is forgotten once the board has moved on by a day" {
  var shift = behind_boarding(37)
  shift.remove([1, 2])
  expect shift.removed_uses.size == 6
  shift.flights.push(flight.Flight { ..inbound(), due_in: 2000 })
  shift.remove([1])
  expect shift.removed_uses.is_empty()
}

test "each minute before a start has the entered reason, or else the lack if others had it all" (
  turns: [AnyTurn; 3],
  snags: Snags,
  stock: (Few, Few),
) {
  var shift = Shift { stairs: 1 + stock.0 % 2, buses: 1 + stock.1 % 2 }
  for id, turn in turns { shift.flights.push(flight.Flight { ..turn.flight(), id }) }
  shift.flights[0] = snags.added_to(shift.flights[0])
  (flight, reported) = (shift.flights[0], reports_of(shift)[0].turn)
  for job in Job.all {
    :done(start, _) = flight.progress(job) else panic("it has left")
    for minute in turns[0].arrival..start {
      var reasons = flight.holds
        .filter(it => it.job == job and it.since <= minute < it.until)
        .map(it => ReportedReason.listed(it.reason))
      if reasons.is_empty() and equipment_for(job) is some(equipment) {
        out = shift.flights[1..].count(other => had(other, equipment, minute))
        if out >= shift.stock().of(equipment) { reasons.push(:listed(equipment.lack)) }
      }

      expect reasons_at(reported, job, minute) == reasons
    }

    begun = reported.holds.filter(hold => hold.job == job).map(hold => hold.since)
    expect begun == begun.sorted()
  }
}

fn reasons_at(turn: Turn, job: Job, minute: Minute) -> List<ReportedReason> {
  turn.holds.filter(it => it.job == job and it.since <= minute < it.until).map(it => it.reason)
}
