import ./airline { Rules, hopper, meltemi, nordlys }
import ./aprons { Morning, Scramble, morning_of }
import ./log { Log }
import ./order { all_orders }

fn Morning.starts(self, id: Int, jobs: [Job]) -> List<Minute> { jobs.map(job => @times(id, job).0) }

test "Nordlys fuels during a wait for the stairs" {
  var morning = morning_of([(meltemi, 0, 40), (nordlys, 34, 84)], stairs: 1)
  for now in [-30, 34] {
    morning.run_to(now)
    expect [Job.fueling, :stairs, :unloading, :cleaning, :boarding].map(
      job => morning.times(2, job)
    ) == [(34, 44), (40, 43), (44, 52), (52, 60), (60, 78)]
    expect morning.ready(2) == 81
  }

  expect morning.prompted(2) == [:bags_off, :fueling]
}

test "a wait for the bus lets fueling go ahead before it begins, but only if there is one" {
  // MT 1 boards until 37. NL 2 could unload 3 minutes after it's in.
  for (due_in, fueling, ready) in [(31, 31, 78), (33, 33, 80), (34, 53, 84)] {
    morning = morning_of([(meltemi, 0, 40), (nordlys, due_in, 90)])
    expect morning.times(2, :fueling).0 == fueling and morning.ready(2) == ready
  }
}

test "fueling doesn't go ahead during a hold if that would lose the flight its turn on the bus" {
  var morning = morning_of([(meltemi, -15, 25), (nordlys, 0, 50)])
  morning.run_to(0)
  morning.shift.flight(2).hold(:stairs, :breakdown, 2, 0)
  expect Forecast(morning.shift.flight(2), 0).spans.of(:fueling).start == 0

  // It would then unload only after MT 1's boarding, 7-22, and be ready at 59.
  expect morning.starts(2, [:unloading, :cleaning, :fueling, :boarding]) == [5, 13, 21, 31]
  expect morning.ready(2) == 52 and morning.times(1, :boarding) == (13, 28)
}

test "boarding only goes ahead of a late fuel truck if it can have the bus before that comes" {
  // MT 2 has the bus 18-25.
  for (truck, fueling, boarding) in [(25, 25, 35), (26, 40, 25), (38, 40, 25)] {
    var morning = morning_of([(meltemi, 0, 40), (meltemi, 15, 55)])
    morning.run_to(10)
    morning.shift.flight(1).hold(:fueling, :no_truck, truck, 10)
    expect morning.starts(1, [:fueling, :boarding]) == [fueling, boarding]
  }
}

test "a later choice that takes away a flight's reason for going out of turn sends it back" {
  var morning = morning_of([(meltemi, 21, 71), (hopper, 22, 67), (nordlys, 24, 64)], stairs: 3)
  morning.shift.flight(1).hold(:fueling, :no_truck, 48, -30)
  (shift, now) = (morning.shift, morning.now)
  apron = Apron(shift, now)
  contenders = apron.play_out(shift.flights, [true, true, true])

  // It chose to board first, but would now have its truck long before it had the bus.
  expect contenders[2].at == 0 and contenders[2].order != Order.checklist()
  expect morning.starts(1, [:fueling, :boarding]) == [48, 77]
}

// Which job goes first, of each pair that may not overlap on each flight.
fn firsts(shift: Shift, forecasts: [Forecast]) -> List<Bool> {
  var pairs = List<Bool>()
  for at, flight in shift.flights {
    spans = forecasts[at].spans
    for (a, b) in flight.rules().apart { pairs.push(spans.of(a).start < spans.of(b).start) }
  }

  pairs
}

test "while the prompts are followed, no time in the plan moves unless a flight changes its order" (
  scramble: Scramble,
) {
  set_time_limit(2m)
  var morning = scramble.morning(flights: 3)
  morning.tick_ends()
  var before = share_out(morning.shift, morning.now)
  for _ in 0..30 {
    morning.run_to(morning.now + 3)
    after = share_out(morning.shift, morning.now)
    if firsts(morning.shift, after) == firsts(morning.shift, before) {
      expect after.map(forecast => forecast.spans) == before.map(forecast => forecast.spans)
    }

    before = after
  }
}

test "a quicker order can open up while a wait lasts" {
  var morning = morning_of([(meltemi, 0, 40), (meltemi, 2, 40), (hopper, 4, 40)], stairs: 3)
  expect morning.ready(2) == 56 and morning.times(2, :fueling) == (17, 27)

  // By fueling from minute 5, it unloads just when that keeps the third flight off the bus.
  morning.run_to(5)
  expect morning.ready(2) == 55 and morning.times(2, :fueling) == (5, 15)
}

test "if no other has a choice, a flight that waits takes the quickest of all the allowed orders" (
  scramble: Scramble,
) {
  var morning = scramble.morning()
  for edit flight in morning.shift.flights[1..] {
    flight.log = Log(Rules { ..flight.rules(), apart: [] }, flight.log.times)
  }

  (shift, now) = (morning.shift, morning.now)
  var apron = Apron(shift, now)
  index = apron.contenders.find_where(contender => contender.at == 0) else return
  own = apron.try_order(shift.flights, index, apron.contenders[index].order)
  planned = share_out(shift, now)[0]
  if own.availability.from == Availability().from {
    expect planned == Forecast(shift.flights[0], now)
    return
  }

  var closings = List<Minute>()
  for order in all_orders {
    availability = apron.try_order(shift.flights, index, order).availability
    if Forecast.in_order(shift.flights[0], now, order, availability) is some(allowed) {
      closings.push(allowed.ready)
    }
  }

  expect planned.ready == closings.min()
  in_turn = apron.try_order(shift.flights, index, Order.checklist())
  expect planned.spans == in_turn.spans or planned.ready < closings[0]
}
