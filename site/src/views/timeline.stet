// The bars beside the checklist. Each row draws its own strip of one shared scale.
import ../desk
import ../rules/advice { call_time }
import ../rules/flight { Flight }
import ../rules/forecast { Forecast }
import ../rules/jobs { Job }
import ../rules/log { Minute }

const most_labels = 8

pub data Scale { from: Minute, to: Minute }

pub fn Scale.new(flight: Flight, forecast: Forecast) -> Scale {
  Scale {
    from: min(forecast.arrival, flight.due_in) - 2,
    to: max(forecast.departure, flight.due_out) + 3,
  }
}

fn Scale.has(self, time: Minute) -> Bool { @from <= time <= @to }
fn Scale.width_of(self, minutes: Int) -> F64 { 100.0 * F64(minutes) / F64(@to - @from) }
fn Scale.place_of(self, time: Minute) -> F64 { @width_of(time - @from) }

// Round times, which thin out if the aircraft stays for long.
fn Scale.labels(self) -> List<Minute> {
  step = 10 * (@to - @from).ceil_div(10 * most_labels)
  first = @from + (-@from).floor_mod(step)
  var times = List<Minute>()
  for time in first..@to by step { times.push(time) }
  times
}

type Stretch = held | worked | over | ahead
data Bar { stretch: Stretch, from: Minute, to: Minute }

fn bars(flight: Flight, forecast: Forecast, job: Job) -> List<Bar> {
  if flight.progress(job) is :not_needed { return [] }
  span = forecast.spans.of(job)
  worked_until = flight.progress(job).end() else forecast.now.clamp(span.start, span.end)
  planned_end = min(span.start + flight.planned(job), worked_until)
  holds = flight.holds.filter(hold => hold.job == job).map(hold => {
    until = if hold.is_open { max(hold.until, forecast.now) } else { hold.until }
    Bar { stretch: :held, from: max(hold.since, forecast.arrival), to: min(until, span.start) }
  })

  all = holds + [
    Bar { stretch: :worked, from: span.start, to: planned_end },
    Bar { stretch: :over, from: planned_end, to: worked_until },
    Bar { stretch: :ahead, from: worked_until, to: span.end },
  ]

  all.filter(bar => bar.from < bar.to)
}

pub view Axis(scale: Scale) {
  <div class="track axis">
    for time in scale.labels() {
      <span style.left="{scale.place_of(time)}%">{desk.clock.show(time)}</span>
    }
  </div>
}

pub view JobTrack(flight: Flight, forecast: Forecast, scale: Scale, job: Job, is_key: Bool) {
  <Track flight={flight} scale={scale}>
    for at, bar in bars(flight, forecast, job) key at {
      <i
        class="bar {bar.stretch.name}"
        class.key={is_key}
        style.left="{scale.place_of(bar.from)}%"
        style.width="{scale.width_of(bar.to - bar.from)}%"
      ></i>
    }
    if call_time(flight, forecast, job) is some(time) and scale.has(time) {
      <i class="call" style.left="{scale.place_of(time)}%"></i>
    }
  </Track>
}

// An arrival or a departure, with a line back to when it was due if it's late.
pub view MilestoneTrack(flight: Flight, scale: Scale, due: Minute, time: Minute, is_past: Bool) {
  <Track flight={flight} scale={scale}>
    if time > due {
      <i
        class="lateness"
        style.left="{scale.place_of(due)}%"
        style.width="{scale.width_of(time - due)}%"
      ></i>
    }
    <i class="diamond" class.past={is_past} style.left="{scale.place_of(time)}%"></i>
  </Track>
}

view Track(flight: Flight, scale: Scale, children: view()) {
  <div class="track" aria-hidden="true">
    for time in scale.labels() { <i class="rule" style.left="{scale.place_of(time)}%"></i> }
    <i class="rule due" style.left="{scale.place_of(flight.due_out)}%"></i>
    children()
    if flight.departure() is none and scale.has(desk.now) {
      <i class="rule now" style.left="{scale.place_of(desk.now)}%"></i>
    }
  </div>
}

pub view Legend(has_left: Bool) {
  <p class="legend" aria-hidden="true">
    <span>
      <i class="bar worked key"></i>
      if has_left { "Departure waited on it" } else { "Departure waits on it" }
    </span>
    <span><i class="bar worked"></i>"Other tasks"</span>
    <span><i class="bar over"></i>"Over plan"</span>
    <span><i class="bar held"></i>"On hold"</span>
    if not has_left {
      <span><i class="bar ahead"></i>"Forecast"</span>
      <span><i class="call"></i>"Call crew"</span>
      <span><i class="rule now"></i>"Now"</span>
    }
    <span><i class="rule due"></i>"Due out"</span>
  </p>
}
