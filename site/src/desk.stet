// The page's state: the live shift and the practice one, their clocks, and what's being looked at.
import page
import storage
import extra/undo
import widgets/dialog
import widgets/toasts
import ./rules/clock { WallClock }
import ./rules/flight { Flight, Refusal }
import ./rules/holdup { holdup_to_chase }
import ./rules/jobs { Job }
import ./rules/log { Fault, Minute }
import ./rules/plan { Plan }
import ./rules/practice { Practice }
import ./rules/shift { NoSuchFlight, Shift }
import ./wording { explain_fault, explain_refusal }

pub table Mode | label: Str {
  practice     | "Practice"
  real         | "Live"
}

// Undo would erase another tab's work, so it forgets everything when that tab saves.
var history = undo.History<Shift>.new(max_steps: 100)

// The live shift is kept in the area that outlasts a crash. Until its first save there, it's
// whatever an earlier build left in the ordinary one.
live earlier_shift = storage.slot("turnaround.shift", Shift {})

live saved_shift = storage.slot(
  "turnaround.shift",
  @earlier_shift.value,
  area: :unsent,
  on.outside_change: forget_steps(:real),
)

live saved_practice =
  storage.slot("turnaround.practice", Practice(), on.outside_change: forget_steps(:practice))

// Each tab keeps to its own mode, so that practicing in one never takes another off the live shift.
// A new tab opens in the one that was chosen last.
pub var mode = saved_mode(:session) else saved_mode(:local) else :practice

fn saved_mode(area: page.StorageArea) -> Mode? {
  Mode.from_name(try Storage.get(area, "turnaround.mode"))
}

task keep_mode_over_reload {
  restart on @mode

  _ = Storage.set(:session, "turnaround.mode", @mode.name)
}

var real_now = minute_of(Clock.now())
var utc_offset = Window.utc_offset_minutes()

pub live is_practice = @mode == :practice

// No flight is shown or changed without the rules that its airline has declared.
live stored: Shift = if @is_practice { @saved_practice.value.shift } else { @saved_shift.value }
pub live shift = @stored.with_rules_spread()

pub live now: Minute = if @is_practice { @saved_practice.value.now } else { @real_now }
pub live clock = WallClock { offset: if @is_practice { 0 } else { @utc_offset } }
pub live plan = Plan(@shift, @now)

// The flight that was picked. There's none while the whole day is shown.
var picked: Int? = first_still_to_leave(@shift)

pub live flight: Flight? = @shift.flights.first_where(it => it.id == @picked)

// What the banner and the slot advice go by. The other views only show a holdup on the stand.
pub live holdup: Job? = if @flight is some(flight) {
  holdup_to_chase(@plan, @shift, flight)
} else {
  none
}

pub live is_unreadable = if @is_practice {
  @saved_practice.is_unreadable
} else {
  @saved_shift.is_unreadable or (@saved_shift.found is none and @earlier_shift.is_unreadable)
}

pub live can_undo = @history.can_undo()

fn minute_of(moment: Moment) -> Minute { moment.ms().floor_div(60_000) }

task follow_real_time {
  loop {
    await sleep(1s)
    @real_now = minute_of(Clock.now())
    @utc_offset = Window.utc_offset_minutes()
  }
}

fn first_still_to_leave(shift: Shift) -> Int? {
  shift.flights.first_where(it => it.departure() is none)?.id
}

pub fn pick(id: Int?) { @picked = id }

pub fn switch_to(mode: Mode) {
  if mode == @mode { return }
  @mode = mode
  @history.clear()
  _ = Storage.set(:local, "turnaround.mode", mode.name)
  @picked = first_still_to_leave(@shift)
}

// Why a change wasn't made, in words for the coordinator.
pub data Problem { text: Text }

// Changes the shift as one step of Undo, and saves it. It fails with a Problem.
pub fn change(make_change: pure fn(edit Shift) fails Fault | Refusal | NoSuchFlight) {
  before = copy @shift
  save(it => {
    it.spread_rules()
    make_change(edit it)
  }) catch e {
    fail Problem {
      text: match e {
        Fault(fault) => explain_fault(fault)
        Refusal(refusal) => explain_refusal(refusal)
        NoSuchFlight(_) => "That flight has been removed."
      },
    }
  }

  if @shift != before { @history.record(before) }
}

fn save(make_change: pure fn(edit Shift) fails Fault | Refusal | NoSuchFlight) {
  if @is_practice {
    @saved_practice.change(it => make_change(edit it.shift))
  } else {
    @saved_shift.change(it => make_change(edit it))
  }
}

// Something that's noted about a flight at one press, at the time on the clock.
pub type Tick =
  | arrive
  | start(Job)
  | finish(Job)
  | call(Job)
  | lift(Job)
  | drop_fueling
  | restore_fueling
  | depart
  | serve_first(Bool)

pub fn tick(id: Int, ticked: Tick) {
  @real_now = minute_of(Clock.now())
  time = @now
  change(it => match ticked {
    :arrive => it.flight(id).arrive(time)
    :start(job) => it.flight(id).start(job, time)
    :finish(job) => it.flight(id).finish(job, time)
    :call(job) => it.flight(id).call_crew(job)
    :lift(job) => it.flight(id).lift_hold(job, time)
    :drop_fueling => it.flight(id).drop_fueling(time)
    :restore_fueling => it.flight(id).restore_fueling()
    :depart => it.flight(id).depart(time)
    :serve_first(is_first) => it.set_served_first(id, is_first)
  }) catch problem {
    toasts.show(problem.text, kind: :error)
  }
}

pub action remove(ids: List<Int>) {
  skip if running

  question = "Remove {ids.size.with_noun("flight", "flights")} from the shift?"
  if not await dialog.confirm(question, accept: "Remove", is_destructive: true) { return }
  change(it => it.remove(ids)) catch problem { toasts.show(problem.text, kind: :error) }

  @picked = first_still_to_leave(@shift)
}

pub fn undo_last() {
  var earlier = copy @shift
  if not @history.undo(edit earlier) { return }
  if @is_practice {
    @saved_practice.change(it => it.shift = copy earlier)
  } else {
    @saved_shift.set(earlier)
  }
}

fn forget_steps(changed: Mode) {
  if changed == @mode { @history.clear() }
}

pub live is_practice_over = @saved_practice.value.is_over()

// With the stand-in at work, Undo would take back its ticks along with the coordinator's.
pub fn advance_practice(is_automatic: Bool) {
  if is_automatic { @history.clear() }
  @saved_practice.change(it => it.advance(is_automatic: is_automatic)) catch _ {
    panic("the stand-in broke a rule")
  }
}

pub fn restart_practice() {
  @saved_practice.set(Practice())
  @history.clear()
  @picked = first_still_to_leave(@shift)
}
