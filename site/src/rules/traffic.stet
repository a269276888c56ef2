// What the other flights had during one flight's turn, and the holds that this counts as.
import ./equipment { EarlierStock, Equipment, PerEquipment, Stock, Use, equipment_for }
import ./flight { Flight, Hold, Reason, hold_for_minute, is_held }
import ./history { History }
import ./jobs { Job }
import ./late_mark { waits_for_mark }
import ./log { Minute }

pub data Traffic {
  uses: List<Use> = [],
  stock: PerEquipment<Stock> = PerEquipment { stairs: 1, buses: 1 },
  earlier_stock: List<EarlierStock> = [],
}

pub fn Traffic.stock_at(self, equipment: Equipment, minute: Minute) -> Int {
  earlier = @earlier_stock.first_where(it => it.equipment == equipment and minute < it.until)
  earlier?.stock else @stock.of(equipment)
}

fn Traffic.has_all(self, equipment: Equipment, minute: Minute) -> Bool {
  @uses.count(use => use.covers(equipment, minute)) >= @stock_at(equipment, minute)
}

// The flight as its report sees it, with a hold for each wait for equipment or for "No fuel
// needed". That's never saved, since it changes with the ticks.
pub fn Traffic.with_waits(self, take flight: Flight) -> Flight {
  claim result == Flight { ..old flight, holds: result.holds }
  claim every hold in old flight.holds { result.holds.has((old flight).reported_hold(hold)) }

  // So the report can't charge the fuel truck for a flight that needs no fuel.
  claim result.needs_fuel() or every hold in result.holds { hold.reason != :no_truck }

  if not flight.needs_fuel() {
    flight.holds = flight.holds.map(hold => flight.reported_hold(hold))
  }

  flight.add_holds(@waits(flight))
  flight
}

pub fn Traffic.waits(self, flight: Flight) -> List<Hold> {
  waits = Job.all.flat_map(job => @waits_of(flight, job))
  holds = flight.holds + waits
  waits + Job.all.flat_map(job => waits_for_mark(flight, job, holds))
}

fn Traffic.waits_of(self, flight: Flight, job: Job) -> List<Hold> {
  claim every hold in result { hold.job == job and equipment_for(job)?.lack == hold.reason }

  // They have just the minutes before its start in which others had it all, and it wasn't on hold.
  claim every minute: Minute {
    is_held(result, job, minute)
      == (equipment_for(job) is some(equipment)
        and flight.arrival() is some(arrival)
        and flight.progress(job).start() is some(start)
        and arrival <= minute < start
        and @has_all(equipment, minute)
        and not is_held(flight.holds, job, minute))
  }

  (some(equipment), some(arrival), some(start)) =
    (equipment_for(job), flight.arrival(), flight.progress(job).start()) else return []
  var waits = List<Hold>()
  for minute in arrival..start {
    invariant every hold in waits {
      hold.job == job and hold.reason == equipment.lack and hold.since < hold.until <= minute
    }

    invariant every other: Minute {
      is_held(waits, job, other)
        == (arrival <= other < minute
          and @has_all(equipment, other)
          and not is_held(flight.holds, job, other))
    }

    if not @has_all(equipment, minute) or is_held(flight.holds, job, minute) { continue }
    hold_for_minute(edit waits, job, equipment.lack, minute)
  }

  waits
}

// The flights that had a job's equipment in the wait that's charged with `minutes`. That runs from
// when the job was ready for it, or from earlier if the charge covers more.
pub fn Traffic.holders(
  self,
  flight: Flight,
  history: History,
  job: Job,
  reason: Reason,
  minutes: Int,
) -> List<Text> {
  equipment = equipment_for(job) else return []
  if reason != equipment.lack { return [] }
  holds = flight.holds.filter(hold => hold.reason == reason)
  ready = history.need_behind_overtaker(job).map(it => history.end(it)) else history.free_at(job)
  var waited = List<Minute>()
  for minute in reverse history.arrival..history.start(job) {
    if minute < ready and waited.size >= minutes { break }
    if is_held(holds, job, minute) { waited.push(minute) }
  }

  waited.retain(minute => @has_all(equipment, minute))
  uses = @uses.filter(use => waited.any(minute => use.covers(equipment, minute)))
  var numbers = List<Text>()
  for use in uses.sorted_by(it => (it.from, it.number[..])) {
    if not numbers.has(use.number) { numbers.push(use.number) }
  }

  numbers
}
