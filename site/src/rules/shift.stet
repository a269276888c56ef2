// A coordinator's shift: the flights, the airlines' rules, and the equipment that they share.
import json { Json }
import ./advice { prompts }
import ./airline { Rules, after_edit, hopper, meltemi, nordlys }
import ./days { minutes_a_day }
import ./equipment { EarlierStock, Equipment, PerEquipment, Stock, Use, has_now, uses_of }
import ./flight { Flight, Refusal }
import ./forecast { Forecast }
import ./jobs { Job }
import ./log { Log, Minute }
import ./traffic { Traffic }

pub data Shift {
  flights: List<Flight> = [],
  airlines: List<Rules> = [meltemi, nordlys, hopper],

  // The stock is saved as these two. Read it by `stock`, and change it by `set_stock`.
  stairs: Stock = 2,
  buses: Stock = 1,
  next_id: Int = 1,

  // The id of the flight that has "Serve first".
  served_first: Int? = none,

  // What the reports need of the past: the stock before each change, in the order that they were
  // made, and what the flights had that have left and been removed.
  earlier_stock: List<EarlierStock> = [],
  removed_uses: List<Use> = [],
}

pub Shift is Json

// What a flight's form asks for.
pub data Schedule {
  number: Text,
  destination: Text,
  due_in: Minute,
  due_out: Minute,
  expected_in: Minute,
}

pub data NoSuchFlight {}

pub fn Shift.flight(self, id: Int) -> edit Flight fails NoSuchFlight {
  @flights[@flights.find_where(flight => flight.id == id) else fail NoSuchFlight {}]
}

pub fn Shift.add(edit self, take schedule: Schedule, take rules: Rules) -> ignorable Int {
  Schedule { number, destination, due_in, due_out, expected_in } = take schedule
  id = @next_id
  @next_id += 1
  @flights.push(Flight {
    id,
    number,
    destination,
    due_in,
    due_out,
    expected_in,
    log: Log.blank(rules),
  })

  @flights.sort_by(flight => flight.due_in)
  id
}

pub fn Shift.reschedule(edit self, id: Int, take schedule: Schedule) {
  Schedule { number, destination, due_in, due_out, expected_in } = take schedule
  edit changed = @flight(id)
  changed = Flight { ..changed, number, destination, due_in, due_out, expected_in }
  @flights.sort_by(flight => flight.due_in)
}

// Makes the changes that were typed for one flight, to it, its airline and that airline's flights
// that are still to come. A flight that's in may have older rules than those, so only the changes
// are passed on. A new rule about overlap goes to the flights that are in as well.
pub fn Shift.change_rules(edit self, id: Int, shown: Rules, typed: Rules) {
  // No flight or airline loses a rule about overlap, unless that rule was shown and taken off.
  claim @flights.size == old @flights.size and @airlines.size >= old @airlines.size
  claim every at in 0..@flights.size {
    keeps_rules((old @flights)[at].rules(), @flights[at].rules(), shown, typed)
  }

  claim every at in 0..old @airlines.size {
    keeps_rules((old @airlines)[at], @airlines[at], shown, typed)
  }

  // A new rule reaches all of the airline's flights, wherever one of its jobs is still to start.
  claim if succeeds {
    airline = after_edit((old self).flight(id).rules().airline, shown.airline, typed.airline)
    every flight in @flights {
      every a: Job, b: Job {
        if flight.rules().airline == airline and typed.forbids(a, b) and not shown.forbids(a, b) {
          flight.rules().forbids(a, b) or flight.has_used_rule(a, b)
        }
      }
    }
  }

  rules = @flight(id).rules().with_edits(shown, typed)
  known = @airlines.find_where(it => it.airline == rules.airline)
  if known is not none and rules.airline != @flight(id).rules().airline { fail Refusal.name_taken }

  // New rules about overlap are left to the last step, since they may be too late for this flight.
  @flight(id).change_rules(rules.no_stricter_than(@flight(id).rules()))
  for at in 0..@flights.size {
    invariant @flights.size == old @flights.size and every i in 0..@flights.size {
      keeps_rules((old @flights)[i].rules(), @flights[i].rules(), shown, typed)
    }

    edit flight = @flights[at]
    if flight.arrival() is none and flight.rules().airline == rules.airline {
      flight.change_rules(flight.rules().with_edits(shown, typed))
    }
  }

  match known {
    some(at) => @airlines[at] = @airlines[at].with_edits(shown, typed)
    none => @airlines.push(rules)
  }

  // The airline now has the new rules, so spreading its rules takes them to its flights.
  prove @airlines[known else (@airlines.size - 1)].airline
    == after_edit((old self).flight(id).rules().airline, shown.airline, typed.airline)

  @spread_rules()
}

// Gives each flight the rules about overlap that its airline has and it lacks. A flight can also
// lack one because a start was taken back, or because an earlier build saved it.
pub fn Shift.spread_rules(edit self) {
  claim @airlines == old @airlines and @flights.size == old @flights.size
  claim every at in 0..@flights.size { only_gains_rules((old @flights)[at], @flights[at]) }
  claim every flight in @flights {
    every declared in @airlines { follows(flight, declared) }
  }

  for edit flight in @flights {
    for declared in @airlines {
      if declared.airline == flight.rules().airline { flight.adopt_rules(declared) }
    }
  }
}

pub fn Shift.with_rules_spread(take self) -> Shift {
  @spread_rules()
  self
}

spec fn only_gains_rules(before: Flight, after: Flight) -> Bool {
  after.log.times == before.log.times
    and after.rules().airline == before.rules().airline
    and every a: Job, b: Job {
      if before.rules().forbids(a, b) or before.has_used_rule(a, b) {
        after.rules().forbids(a, b) == before.rules().forbids(a, b)
      }
    }
}

// If it's this airline's flight, it has each of its rules for which a job is still to start.
spec fn follows(flight: Flight, declared: Rules) -> Bool {
  every a: Job, b: Job {
    if flight.rules().airline == declared.airline and declared.forbids(a, b) {
      flight.rules().forbids(a, b) or flight.has_used_rule(a, b)
    }
  }
}

// The harm that spreading the rules is there to prevent.
pub proof fn declared_jobs_are_never_prompted_together(
  flight: Flight,
  declared: Rules,
  forecast: Forecast,
) {
  require flight.rules().airline == declared.airline and follows(flight, declared)
  claim every prompt in prompts(flight, forecast) {
    every other in prompts(flight, forecast) { not declared.forbids(prompt.job, other.job) }
  }

  claim every prompt in prompts(flight, forecast) {
    every other: Job {
      if prompt.move == :start and flight.progress(other) is :running(_) {
        not declared.forbids(prompt.job, other)
      }
    }
  }
}

// The numbers of an airline's flights that are still here, and lack its rule about two jobs.
pub fn Shift.too_late_for(self, airline: Str, a: Job, b: Job) -> List<Text> {
  @flights
    .filter(it => it.rules().airline == airline and it.departure() is none)
    .filter(it => not it.rules().forbids(a, b))
    .map(it => it.number)
}

spec fn keeps_rules(before: Rules, after: Rules, shown: Rules, typed: Rules) -> Bool {
  every a: Job, b: Job {
    if before.forbids(a, b) {
      after.forbids(a, b) or (shown.forbids(a, b) and not typed.forbids(a, b))
    }
  }
}

pub fn Shift.stock(self) -> PerEquipment<Stock> { PerEquipment { stairs: @stairs, buses: @buses } }

// How much of some equipment has been ticked free.
pub fn Shift.free(self, equipment: Equipment) -> Size {
  max(0, @stock().of(equipment) - @flights.count(flight => has_now(flight, equipment)))
}

// Of two flights that could take the same equipment, the one for which this is less gets it.
pub fn Shift.precedence(self, at: Int) -> (Bool, Minute, Int) {
  (@served_first != @flights[at].id, @flights[at].due_out, at)
}

// Taking "Serve first" off one flight leaves it alone if it has moved to another.
pub fn Shift.set_served_first(edit self, id: Int, is_first: Bool) {
  if is_first {
    @served_first = @flight(id).id
  } else if @served_first == id {
    @served_first = none
  }
}

spec fn Shift.stock_at(self, equipment: Equipment, minute: Minute) -> Int {
  Traffic { stock: @stock(), earlier_stock: @earlier_stock }.stock_at(equipment, minute)
}

pub fn Shift.set_stock(edit self, equipment: Equipment, stock: Stock, now: Minute) {
  claim @stock().of(equipment) == stock and @flights == old @flights

  // The minutes that have gone by keep the stock that they had.
  claim every kind: Equipment, minute: Minute {
    if minute < now { @stock_at(kind, minute) == (old self).stock_at(kind, minute) }
  }

  if stock == @stock().of(equipment) { return }
  @earlier_stock.push(EarlierStock { equipment, stock: @stock().of(equipment), until: now })
  var changed = @stock()
  changed.of(equipment) = stock
  (@stairs, @buses) = (changed.stairs, changed.buses)
}

// What a flight had is kept if it has left. That's forgotten once it's a day older than any flight
// on the board, so that the saved shift doesn't grow for ever.
pub fn Shift.remove(edit self, ids: [Int]) {
  first = @flights.map(it => min(it.due_in, it.arrival() else it.due_in)).min() else return
  @removed_uses.retain(use => (use.until else first) > first - minutes_a_day)
  for flight in @flights {
    if ids.has(flight.id) and flight.departure() is not none {
      @removed_uses.extend(uses_of(flight))
    }
  }

  @flights.retain(flight => not ids.has(flight.id))
}

// What the other flights had while this one was on stand.
pub fn Shift.traffic(self, flight: Flight) -> Traffic {
  (some(arrival), some(left)) = (flight.arrival(), flight.departure()) else return Traffic {}
  uses = @flights.filter(other => other.id != flight.id).flat_map(uses_of) + @removed_uses
  Traffic {
    uses: uses.filter(use => use.from < left and arrival < (use.until else left)),
    stock: @stock(),
    earlier_stock: @earlier_stock,
  }
}
