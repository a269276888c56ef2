// What the other flights had during one flight's turn, and the waits that this meant for it.
import ./equipment { EarlierStock, Equipment, PerEquipment, Stock, Use, equipment_for }
import ./history { History }
import ./jobs { Job }
import ./log { Minute }
import ./turn { ReportedHold, ReportedReason, Turn, hold_for_minute, is_held }

pub data Traffic {
  uses: List<Use> = [],
  stock: PerEquipment<Stock> = PerEquipment { stairs: 1, buses: 1 },
  earlier_stock: List<EarlierStock> = [],
}

pub fn Traffic.stock_at(self, equipment: Equipment, minute: Minute) -> Int {
  earlier = @earlier_stock.first_where(it => it.equipment == equipment and minute < it.until)
  earlier?.stock else @stock.of(equipment)
}

fn Traffic.has_all(self, equipment: Equipment, minute: Minute) -> Bool {
  @uses.count(use => use.covers(equipment, minute)) >= @stock_at(equipment, minute)
}

// A job's waits for equipment, outside the holds that were entered.
pub fn Traffic.waits_of(self, turn: Turn, job: Job) -> List<ReportedHold> {
  claim every hold in result {
    hold.job == job
      and equipment_for(job) is some(equipment)
      and hold.reason == :listed(equipment.lack)
  }

  // They have just the minutes before its start in which others had it all, and it wasn't on hold.
  claim every minute: Minute {
    is_held(result, job, minute)
      == (equipment_for(job) is some(equipment)
        and turn.arrival() is some(arrival)
        and turn.progress(job).start() is some(start)
        and arrival <= minute < start
        and @has_all(equipment, minute)
        and not is_held(turn.holds, job, minute))
  }

  (some(equipment), some(arrival), some(start)) =
    (equipment_for(job), turn.arrival(), turn.progress(job).start()) else return []
  var waits = List<ReportedHold>()
  for minute in arrival..start {
    invariant every hold in waits {
      hold.job == job
        and hold.reason == :listed(equipment.lack)
        and hold.since < hold.until <= minute
    }

    invariant every other: Minute {
      is_held(waits, job, other)
        == (arrival <= other < minute
          and @has_all(equipment, other)
          and not is_held(turn.holds, job, other))
    }

    if not @has_all(equipment, minute) or is_held(turn.holds, job, minute) { continue }
    hold_for_minute(edit waits, job, :listed(equipment.lack), minute)
  }

  waits
}

// The flights that had a job's equipment in the wait that's charged with `minutes`. That runs from
// when the job was ready for it, or from earlier if the charge covers more.
pub fn Traffic.holders(
  self,
  turn: Turn,
  history: History,
  job: Job,
  reason: ReportedReason,
  minutes: Int,
) -> List<Text> {
  equipment = equipment_for(job) else return []
  if reason != :listed(equipment.lack) { return [] }
  holds = turn.holds.filter(hold => hold.reason == reason)
  ready = history.need_behind_overtaker(job).map(it => history.end(it)) else history.free_at(job)
  var waited = List<Minute>()
  for minute in reverse history.arrival..history.start(job) {
    if minute < ready and waited.size >= minutes { break }
    if is_held(holds, job, minute) { waited.push(minute) }
  }

  waited.retain(minute => @has_all(equipment, minute))
  uses = @uses.filter(use => waited.any(minute => use.covers(equipment, minute)))
  var numbers = List<Text>()
  for use in uses.sorted_by(it => (it.from, it.number[..])) {
    if not numbers.has(use.number) { numbers.push(use.number) }
  }

  numbers
}
