// A made-up Saturday to practice on, and a stand-in coordinator who does as the page says.
import json { Json }
import ./advice { is_due_in, is_due_out, prompts, slot_advice, take_slot }
import ./airline { Rules, hopper, meltemi, nordlys }
import ./equipment { equipment_for }
import ./flight { Flight }
import ./forecast { Forecast }
import ./jobs { Job }
import ./log { Minute }
import ./plan { Plan }
import ./shift { Schedule, Shift }

// Practice times count from that Saturday's midnight.
fn at(hour: Int, minute: Int) -> Minute { hour * 60 + minute }

pub data Practice { shift: Shift, now: Minute }
pub Practice is Json

// How many minutes longer than planned each job takes, by its flight's id.
table extra_minutes(id: Int, job: Job) -> Int {
  1 | :cleaning => 5
  1 | :fueling  => 4
  1 | :bags_off => 6
  1 | :boarding => 2
  2 | :cleaning => 6
  2 | :bags_off => 5
  2 | :boarding => -2
  3 | :bags_on  => 18
  3 | :fueling  => 3
  4 | :fueling  => 9
  4 | :cleaning => 3
  5 | :bags_off => 7
  5 | :cleaning => -1
  _ | _         => 0
}

// The afternoon is already under way, with one flight gone and two on the ground.
pub fn Practice.new() -> Practice {
  var practice = Practice { shift: Shift {}, now: at(11, 40) }
  practice.schedule("MT 412", "Athens", meltemi, at(11, 50), 45, late: 13)
  practice.schedule("NL 287", "Oslo", nordlys, at(12, 30), 55, late: 8)
  practice.schedule("HP 6031", "Bristol", hopper, at(12, 45), 40, late: 2)
  practice.schedule("MT 418", "Thessaloniki", meltemi, at(13, 20), 45, late: 0)
  practice.schedule("HP 7754", "Milan", hopper, at(14, 10), 40, late: -4)
  while practice.now < at(13, 5) {
    practice.advance(is_automatic: true) catch _ { panic("the stand-in broke a rule") }
  }

  practice
}

fn Practice.schedule(
  edit self,
  number: Str,
  destination: Str,
  rules: Rules,
  due_in: Minute,
  turn: Int,
  late: Int = 0,
) {
  @shift.add(
    Schedule { number, destination, due_in, due_out: due_in + turn, expected_in: due_in + late },
    rules,
  )
}

pub fn Practice.is_over(self) -> Bool {
  @shift.flights.all(flight => flight.departure() is not none)
}

// Moves on by a minute. The stand-in follows the prompts as a minute ends, so that each can be
// seen.
pub fn Practice.advance(edit self, is_automatic: Bool = false) {
  if is_automatic {
    @shift.spread_rules()
    for id in @shift.flights.map(flight => flight.id) { review_holds(edit @shift, id, @now) }
    plan = Plan(@shift, @now)
    for edit flight in @shift.flights { follow_prompts(edit flight, plan.forecast(flight.id)) }
  }

  @now += 1
  if is_automatic {
    for edit flight in @shift.flights { note_progress(edit flight, @now) }
  }
}

fn note_progress(edit flight: Flight, now: Minute) {
  if is_due_in(flight, now) { flight.arrive(now) }
  for job in Job.all {
    :running(start) = flight.progress(job) else continue
    usual_end = start + flight.planned(job) + extra_minutes(flight.id, job)
    if (flight.open_hold(job)?.until else usual_end) <= now { flight.finish(job, now) }
  }
}

fn follow_prompts(edit flight: Flight, forecast: Forecast) {
  if flight.departure() is not none { return }
  for prompt in prompts(flight, forecast) {
    match prompt.move {
      :call => flight.call_crew(prompt.job)
      :start => flight.start(prompt.job, forecast.now)
    }
  }

  if slot_advice(flight, forecast) is :request(time) { take_slot(edit flight, time, forecast) }
  if is_due_out(flight, forecast.now) { flight.depart(forecast.now) }
}

// A hold lasts until its estimate, and one for equipment only as long as that's all out.
fn review_holds(edit shift: Shift, id: Int, now: Minute) {
  for job in Job.all {
    if shift.flight(id).progress(job) is not :waiting { continue }
    hold = shift.flight(id).open_hold(job) else continue
    is_all_out = equipment_for(job) is some(equipment) and shift.free(equipment) == 0
    if hold.until <= now or (hold.reason is (:no_stairs | :no_bus) and not is_all_out) {
      shift.flight(id).lift_hold(job, now)
    }
  }
}
