// The page's state: the live shift and the practice one, their clocks, and what's being looked at.
import storage
import ./rules/clock { WallClock }
import ./rules/flight { Flight }
import ./rules/log { Minute }
import ./rules/practice { Practice }
import ./rules/shift { Shift }

pub table Mode | label: Str {
  practice     | "Practice"
  real         | "Live"
}

const opening = Practice()

live saved_shift = storage.slot("turnaround.shift", Shift {})
live saved_practice = storage.slot("turnaround.practice", opening)

// Each tab keeps to its own mode, so that practicing in one never takes another off the live shift.
pub var mode = Mode.from_name(Storage.get(:local, "turnaround.mode") else "") else :practice

var real_now = minute_of(Clock.now())
var utc_offset = Window.utc_offset_minutes()

pub live is_practice = @mode == :practice
pub live shift: Shift = if @is_practice { @saved_practice.value.shift } else { @saved_shift.value }
pub live now: Minute = if @is_practice { @saved_practice.value.now } else { @real_now }
pub live clock = WallClock { offset: if @is_practice { 0 } else { @utc_offset } }

// The flight that was picked. There's none while the whole day is shown.
var picked: Int? = most_urgent(@shift)

pub live flight: Flight? = @shift.flights.first_where(it => it.id == @picked)

fn minute_of(moment: Moment) -> Minute { moment.ms().floor_div(60_000) }

task follow_real_time {
  loop {
    await sleep(1s)
    @real_now = minute_of(Clock.now())
    @utc_offset = Window.utc_offset_minutes()
  }
}

fn most_urgent(shift: Shift) -> Int? { shift.flights.first_where(it => it.departure() is none)?.id }

pub fn pick(id: Int?) { @picked = id }

pub fn switch_to(mode: Mode) {
  if mode == @mode { return }
  @mode = mode
  _ = Storage.set(:local, "turnaround.mode", mode.name)
  @picked = most_urgent(@shift)
}
