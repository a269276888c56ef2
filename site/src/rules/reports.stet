// The one path from a saved flight to its report.
//
// 1. Its holds are taken as they were entered, and its waits for equipment and for a late "No fuel
//    needed" are added to them (traffic.stet and late_mark.stet). That makes its Turn.
// 2. The overruns that changed nothing are taken out of that (harmless.stet).
// 3. The delay of the turn that's left is divided (blame.stet).
//
// findings.stet then puts a Report into words, and day.stet adds several up.
import ./blame { divide_turn }
import ./flight { Flight, Hold, Reason, delay_of }
import ./harmless { without_harmless_overruns }
import ./history { History }
import ./jobs { Job }
import ./late_mark { waits_for_mark }
import ./ledger { Cause }
import ./log { Minute, Span }
import ./shift { Shift }
import ./traffic { Traffic }
import ./turn { ReportedHold, ReportedReason, Turn, is_held }

pub type Report {
  // As it's saved.
  pub readonly flight: Flight,

  // With its waits, and with its times as they were ticked.
  pub readonly turn: Turn,
  pub readonly history: History,

  // Each cause with its minutes, in the order that they came about.
  pub readonly shares: Map<Cause, Int>,

  // Who had the equipment, and the times without the overruns that changed nothing.
  traffic: Traffic,
  divided: History,
}
  // The minutes add up exactly to the delay, and none is a credit that hides another.
  claim @shares.values().sum() == delay_of(@flight)
  claim every _, minutes in @shares { minutes > 0 }
  // So all that's claimed in blame.stet holds of the turn without those overruns.
  claim is_turn_of(@turn, @flight) and @shares == divide_turn(without_harmless_overruns(@turn))

// There's a report once the aircraft has left.
pub fn Report.of(shift: Shift, flight: Flight) -> Report? {
  claim (result is none) == (flight.departure() is none)
  claim if result is some(report) { report.flight == flight }

  history = try History.of(flight.log)
  traffic = shift.traffic(flight)
  turn = with_waits(flight, traffic)
  divided = without_harmless_overruns(turn)
  Report {
    flight,
    turn,
    history,
    shares: divide_turn(divided),
    traffic,
    divided: history_of(divided),
  }
}

pub fn reports_of(shift: Shift) -> List<Report> {
  claim result.sum(report => delay_of(report.flight))
    == shift.flights.sum(flight => delay_of(flight))

  var reports = List<Report>()
  for at, flight in shift.flights {
    invariant reports.sum(report => delay_of(report.flight))
      == shift.flights[..at].sum(done => delay_of(done))

    reports.push(Report.of(shift, flight) else continue)
  }

  reports
}

fn history_of(turn: Turn) -> History { History.of(turn.log) else panic("it has left") }

// Nothing but the holds differs.
spec fn is_turn_of(turn: Turn, flight: Flight) -> Bool {
  turn.log == flight.log
    and (turn.due_in, turn.due_out) == (flight.due_in, flight.due_out)
    and turn.slot == flight.slot
    and turn.earlier_slots == flight.earlier_slots
}

fn with_waits(flight: Flight, traffic: Traffic) -> Turn {
  claim is_turn_of(result, flight)
  claim every hold in flight.holds { result.holds.has(as_reported(flight, hold)) }

  // So the report can't charge the fuel truck for a flight that needs no fuel.
  claim flight.needs_fuel() or every hold in result.holds { hold.reason != :listed(:no_truck) }

  var turn = as_entered(flight)
  turn.holds.extend(waits_of(flight, traffic))
  turn.holds.sort_by(hold => hold.since)
  turn
}

fn as_entered(flight: Flight) -> Turn {
  // The waits go by these holds, which have just the minutes of those that were entered.
  claim every job: Job, minute: Minute {
    is_held(result.holds, job, minute)
      == any hold in flight.holds { hold.job == job and hold.since <= minute < hold.until }
  }

  Turn {
    due_in: flight.due_in,
    due_out: flight.due_out,
    log: flight.log,
    holds: flight.holds.map(hold => as_reported(flight, hold)),
    slot: flight.slot,
    earlier_slots: flight.earlier_slots,
  }
}

// The fuel company doesn't answer for a flight that it never served, whichever job was on hold.
fn as_reported(flight: Flight, hold: Hold) -> ReportedHold {
  reason = if hold.reason == :no_truck and not flight.needs_fuel() {
    Reason.other
  } else {
    hold.reason
  }

  ReportedHold { job: hold.job, reason: :listed(reason), since: hold.since, until: hold.until }
}

// No minute of a job has two reasons. A hold that was entered comes first, then a wait for
// equipment, and then one for the mark.
fn waits_of(flight: Flight, traffic: Traffic) -> List<ReportedHold> {
  turn = as_entered(flight)
  for_equipment = Job.all.flat_map(job => traffic.waits_of(turn, job))
  holds = turn.holds + for_equipment
  for_equipment + Job.all.flat_map(job => waits_for_mark(flight, job, holds))
}

// "Say why" comes last of all, and only fills the minutes that have no reason yet.
pub fn say_why(edit shift: Shift, id: Int, job: Job, reason: Reason, since: Minute) {
  waits = waits_of(shift.flight(id), shift.traffic(shift.flight(id)))
    .filter(wait => wait.job == job)
    .map(wait => Span { start: wait.since, end: wait.until })
  shift.flight(id).say_why(job, reason, since, waits)
}

// The flights that had a job's equipment, in the wait that's charged with `minutes`.
pub fn Report.holders(self, job: Job, reason: ReportedReason, minutes: Int) -> List<Text> {
  @traffic.holders(@turn, @divided, job, reason, minutes)
}

// What the causes would get if the flight had had no holds and no slot.
pub fn Report.shares_with_no_holds_or_slot(self) -> Map<Cause, Int> {
  divide_turn(without_harmless_overruns(Turn { ..@turn, holds: [], slot: none, earlier_slots: [] }))
}

// The chain that the timeline marks. That draws only the holds that were entered, and goes by them
// too. By custom rules it can differ from the chain of the divided turn, as reports.tests shows.
pub fn Report.drawn_chain(self) -> List<Job> {
  history_of(without_harmless_overruns(as_entered(@flight))).chain()
}
