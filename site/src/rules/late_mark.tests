// Flights that are marked "No fuel needed" once something was waiting for that. Minute 0 is 10:00.
import ../day { totals }
import ../findings { findings, pardons, title_of }
import ./airline { Rules, hopper, meltemi, nordlys }
import ./aprons { Morning, morning_of }
import ./clock { WallClock }
import ./flight { Flight, Hold }
import ./jobs { Job, needs }
import ./log { Log, Minute }
import ./no_fuel { without_fueling }
import ./reports { reports_of, say_why }
import ./samples { AnyTurn, Few, Snags, past_hold, report_of, rules_from }

// The truck doesn't come, and cleaning runs from 10 until `cleaned`.
fn without_truck(cleaned: Minute) -> Morning {
  var morning = Morning { ..morning_of([(meltemi, 0, 40)]), ends: [(1, :cleaning, cleaned)] }
  morning.never_starts = [(1, :fueling)]
  morning
}

fn Morning.mark_at(edit self, time: Minute) {
  @run_to(time)
  @shift.flight(1).drop_fueling(time)
}

fn Morning.final_report(take self) -> List<Text> {
  @run_to(120)
  @report(1)
}

fn Morning.pardoned(self) -> List<Job> { pardons(reports_of(@shift)[0]).map(pardon => pardon.job) }

test "boarding that waited for the mark isn't charged, and nor is the cleaning before it" {
  var morning = without_truck(26)
  morning.mark_at(30)
  morning.run_to(60)
  expect morning.departures() == [48] and morning.report(1) == ["Fuel cancelled late 8"]
  expect morning.pardoned() == [:cleaning]
  expect totals(reports_of(morning.shift)).map(total => (total.title, total.minutes))
    == [("Fuel cancelled late", 8)]
}

test "a start that's later than the mark is boarding's own" {
  var morning = without_truck(26)
  morning.mark_at(30)
  morning.now = 33
  expect morning.final_report() == ["Fuel cancelled late 8", "Boarding started late 3"]
}

test "a mark in the minute that cleaning ends kept nothing waiting" {
  var morning = without_truck(30)
  morning.mark_at(30)
  expect morning.final_report() == ["Cleaning overran 8"]
}

test "closing up that waited for the mark isn't charged, and nor is the boarding before it" {
  var morning = Morning { ..morning_of([(meltemi, 0, 40)]), ends: [(1, :boarding, 40)] }
  morning.run_to(10)
  morning.shift.flight(1).hold(:fueling, :no_truck, 45, 10)
  morning.mark_at(45)
  morning.run_to(60)
  expect morning.times(1, :boarding) == (22, 40) and morning.departures() == [48]
  expect morning.report(1) == ["Fuel cancelled late 8"] and morning.pardoned() == [:boarding]
}

test "a late arrival keeps its minutes from a late mark" {
  var morning = Morning { ..morning_of([(nordlys, 0, 50)]), never_starts: [(1, :fueling)] }
  morning.shift.flight(1).expected_in = 15
  morning.mark_at(40)
  expect morning.final_report() == ["Late arrival 5", "Fuel cancelled late 6"]
}

test "a late mark takes no minutes from a hold that was entered, or from a wait for the bus" {
  var held = without_truck(26)
  held.run_to(24)
  held.shift.flight(1).hold(:boarding, :passengers, 27, 24)
  held.mark_at(30)
  expect held.final_report() == ["Fuel cancelled late 5", "Missing passengers 3"]

  // MT 2 unloads 23-30.
  var shared = morning_of([(meltemi, 0, 40), (meltemi, 20, 60)])
  shared.never_starts = [(1, :fueling), (2, :fueling)]
  shared.mark_at(33)
  expect shared.final_report() == ["Fuel cancelled late 4", "No bus free 7 MT 2 had the bus."]
}

test "a job that was on hold from before it was free until the mark wasn't waiting for that" {
  var morning = without_truck(26)
  morning.run_to(24)
  morning.shift.flight(1).hold(:boarding, :passengers, 30, 24)
  morning.mark_at(30)
  expect morning.final_report() == ["Cleaning overran 2", "Missing passengers 6"]
}

test "Say why leaves the mark its minutes" {
  var morning = without_truck(26)
  morning.mark_at(30)
  morning.now = 33
  morning.run_to(60)
  say_why(edit morning.shift, 1, :boarding, :passengers, 26)
  expect morning.report(1) == ["Fuel cancelled late 8", "Missing passengers 3"]
}

test "the latest mark counts" {
  var morning = without_truck(26)
  morning.mark_at(5)
  morning.run_to(15)
  morning.shift.flight(1).restore_fueling()
  morning.mark_at(30)
  expect morning.final_report() == ["Fuel cancelled late 8"]
}

test "two jobs that a late mark kept waiting share one line" {
  apart = meltemi.apart + [(:bags_on, :fueling), (:bags_on, :boarding)]
  var morning = morning_of([(Rules { ..meltemi, apart }, 0, 45)])
  morning.never_starts = [(1, :fueling)]
  morning.mark_at(30)
  morning.shift.flight(1).start(:boarding, 30)
  morning.run_to(90)
  shares = reports_of(morning.shift)[0].shares
  expect shares.has(:held(:bags_on, :late_mark)) and shares.has(:held(:boarding, :late_mark))
  expect morning.report(1) == ["Fuel cancelled late 18"]
}

test "a rule that's added after the mark had kept nothing waiting" {
  var morning = morning_of([(hopper, 0, 32)]), stricter = hopper
  morning.never_starts = [(1, :fueling), (1, :boarding)]
  morning.mark_at(20)
  morning.never_starts = []
  morning.run_to(60)
  stricter.set_forbidden(:fueling, :boarding, true)
  morning.shift.change_rules(1, hopper, stricter)
  expect morning.report(1) == ["Boarding started late 5"]
}

test "however late the mark, no crew that starts when it's prompted is said to have started late" (
  lengths: [Few; 8],
  apart: List<(Job, Job)>,
  mark: Few,
) {
  for rules in [meltemi, nordlys, hopper, rules_from(lengths, apart)] {
    var morning = Morning { ..morning_of([(rules, 0, 10)]), now: 0, never_starts: [(1, :fueling)] }
    morning.mark_at(mark * 4)
    morning.run_to(200)
    expect morning.departures() != [none]
    expect morning.report(1).all(line => not line.contains("started late"))
  }
}

// Whether, by the ticks, all that kept a job from starting in this minute was fueling.
fn is_otherwise_free(flight: Flight, job: Job, minute: Minute) -> Bool {
  not is_on_hold(flight, job, minute) and Job.all.all(other => {
    :done(start, end) = flight.progress(other) else return true
    end <= minute
      or not (needs(job, other) or (flight.rules().forbids(job, other) and start <= minute))
  })
}

fn is_on_hold(flight: Flight, job: Job, minute: Minute) -> Bool {
  flight.holds.any(hold => hold.job == job and hold.since <= minute < hold.until)
}

// A plain model of a late mark, which enters an equipment fault for each minute that waited for it.
fn with_holds_until(take flight: Flight, mark: Minute) -> Flight {
  (entered, arrival) = (copy flight, flight.arrival() else panic("it has left"))
  for job in [Job.bags_on, :boarding, :closing] {
    if job != :closing and not entered.rules().forbids(job, :fueling) { continue }
    if (entered.progress(job).start() else panic("it has left")) < mark { continue }
    var holds = List<Hold>(), was_free = false
    for minute in arrival..mark {
      was_free = was_free or is_otherwise_free(entered, job, minute)
      if is_on_hold(entered, job, minute) { continue }
      since = if holds.last()?.until == minute { holds.pop()?.since else minute } else { minute }
      holds.push(past_hold(job, :breakdown, since, minute + 1))
    }

    if was_free { flight.holds.extend(holds) }
  }

  flight
}

fn lines_of(flight: Flight) -> List<(Text, Int)> {
  findings(report_of(flight), WallClock { offset: 0 }).map(it => (title_of(it.cause), it.minutes))
}

test "by any rules, a job that was waiting for the mark is reported as on hold, on one line" (
  turn: AnyTurn,
  snags: Snags,
  job: Job,
  early: Few,
) {
  one_by_one = [(Job.fueling, Job.bags_on), (:fueling, :boarding), (:bags_on, :boarding)]
  for count in 0..=one_by_one.size {
    unmarked = without_fueling(AnyTurn { ..turn, apart: turn.apart + one_by_one[..count] }, snags)
    mark = (unmarked.progress(job).start() else 0) - early % 4
    var flight = Flight { ..unmarked, log: Log.blank(unmarked.rules()) }
    flight.drop_fueling(mark)
    flight.log = unmarked.log

    var expected = List<(Text, Int)>()
    for (title, minutes) in lines_of(with_holds_until(unmarked, mark)) {
      if title != "Equipment fault" {
        expected.push((title, minutes))
      } else if expected.find_where(it => it.0 == "Fuel cancelled late") is some(at) {
        expected[at].1 += minutes
      } else {
        expected.push(("Fuel cancelled late", minutes))
      }
    }

    expect lines_of(flight) == expected
  }
}
