// The checklist, with a row for the arrival, each job and the departure.
import icons { Icon }
import widgets/menus
import ../desk
import ../forms/form
import ../rules/advice { Prompt, call_time, can_start, prompts }
import ../rules/flight { Flight }
import ../rules/forecast { Forecast }
import ../rules/holdup { critical_path, holdup_on_stand }
import ../rules/jobs { Job }
import ../rules/log { Minute }
import ../rules/reports { Report }
import ./tick_button { TickButton }
import ./timeline { Axis, JobTrack, Legend, MilestoneTrack, Scale }

pub view Checklist(flight: Flight, forecast: Forecast, report: Report?) {
  live shown = prompts(flight, forecast)
  live scale = Scale(flight, forecast)

  // The jobs that departure did wait for, or is waiting for.
  live key_jobs = report?.drawn_chain() else critical_path(forecast, flight)

  <section class="panel checklist" aria-label="Checklist">
    <div class="line titles" aria-hidden="true">
      <span class="eyebrow">"Task"</span>
      <span class="eyebrow">"Start"</span>
      <span class="eyebrow">"End"</span>
      <Axis scale={@scale}/>
    </div>
    <ol>
      <li class="line milestone">
        <div class="name"><Icon name={icons.plane_landing}/><b>"On stand"</b></div>
        if flight.arrival() is none {
          <TickButton class="small" flight={flight} tick={:arrive}>"Arrived"</TickButton>
        } else {
          <Ticked time={forecast.arrival}/>
        }
        <MilestoneTrack
          flight={flight}
          scale={@scale}
          due={flight.due_in}
          time={forecast.arrival}
          is_past={flight.arrival() is not none}
        />
      </li>
      for job in Job.all {
        <JobRow
          flight={flight}
          forecast={forecast}
          job={job}
          is_prompted={@shown.has(Prompt { move: :start, job })}
          is_key={@key_jobs.has(job)}
        />
      }
      <li class="line milestone">
        <div class="name"><Icon name={icons.plane_takeoff}/><b>"Off stand"</b></div>
        if flight.departure() is not none {
          <Ticked time={forecast.departure}/>
        } else if flight.progress(:closing).end() is not none {
          <TickButton class="small" flight={flight} tick={:depart}>"Left"</TickButton>
        } else {
          <Expected time={forecast.departure}/>
        }
        <MilestoneTrack
          flight={flight}
          scale={@scale}
          due={flight.due_out}
          time={forecast.departure}
          is_past={flight.departure() is not none}
        />
      </li>
    </ol>
    <Legend has_left={flight.departure() is not none}/>
  </section>
}

// Start and End have a column each, so that pressing one twice never presses the other.
view JobRow(flight: Flight, forecast: Forecast, job: Job, is_prompted: Bool, is_key: Bool) {
  live span = forecast.spans.of(job)
  live progress = flight.progress(job)

  <li class="line job" data-job={job.name} class.holdup={holdup_on_stand(forecast, flight) == job}>
    <div class="name">
      <Icon name={icon_of(job)}/>
      <div><b>{job.label}</b><small>{status(flight, forecast, job)}</small></div>
    </div>
    if is_prompted {
      <TickButton
        class="small primary"
        aria-label="Start {job.label}"
        flight={flight}
        tick={:start(job)}
      >
        "Start"
      </TickButton>
    } else if @progress is :waiting {
      <Expected time={@span.start}/>
    } else if @progress.start() is some(start) {
      <Ticked time={start}/>
    }
    match @progress {
      :waiting => <Expected time={@span.end}/>
      :running(_) => <TickButton
        class="small"
        aria-label="End {job.label}"
        flight={flight}
        tick={:finish(job)}
      >
        "End"
      </TickButton>
      :done(_, end) => <Ticked time={end}/>
      :not_needed => {}
    }
    <JobTrack
      flight={flight}
      forecast={forecast}
      scale={Scale(flight, forecast)}
      job={job}
      is_key={is_key}
    />
    if @progress.is_unfinished()
        or (@progress is :not_needed and flight.progress(:closing) is :waiting) {
      <JobMenu flight={flight} job={job}/>
    }
  </li>
}

// Only a job that's prompted has a button to start it. Any other that the rules allow starts here.
view JobMenu(flight: Flight, job: Job) {
  <div class="more">
    <menus.Menu class="ghost icon small" aria-label="More for {job.label}">
      view label() { <Icon name={icons.ellipsis}/> }

      if flight.progress(job) is :waiting {
        <menus.MenuItem
          disabled={not can_start(flight, job, desk.now)}
          on.click={desk.tick(flight.id, :start(job))}
        >
          "Start it now"
        </menus.MenuItem>
        if job.crew is some(crew) and not flight.called.has(job) {
          <menus.MenuItem on.click={desk.tick(flight.id, :call(job))}>
            "I've called {crew}"
          </menus.MenuItem>
        }
      }
      if flight.progress(job) is :not_needed {
        <menus.MenuItem on.click={desk.tick(flight.id, :restore_fueling)}>
          "Fuel needed after all"
        </menus.MenuItem>
      } else {
        <menus.MenuItem on.click={form.open(:hold(job))}>
          if flight.progress(job) is :waiting {
            "It can't start yet…"
          } else {
            "It's running late…"
          }
        </menus.MenuItem>
      }
      if job == :fueling and flight.progress(job) is :waiting {
        <menus.MenuItem on.click={desk.tick(flight.id, :drop_fueling)}>
          "No fuel needed"
        </menus.MenuItem>
      }
    </menus.Menu>
  </div>
}

view Ticked(time: Minute) {
  <span class="time ticked">{desk.clock.show(time)}</span>
}

view Expected(time: Minute) {
  <span class="time expected">"~{desk.clock.show(time)}"</span>
}

fn status(flight: Flight, forecast: Forecast, job: Job) -> Text {
  if flight.open_hold(job) is some(hold) { return hold.reason.label }
  planned = flight.planned(job)
  match flight.progress(job) {
    :done(start, end) => "Took {end - start} of {planned} min"
    :not_needed => "Not needed"
    :running(start) => {
      left = start + planned - forecast.now
      if left < 0 { "{-left} min over" } else { "{left} min left" }
    }
    :waiting => {
      if flight.called.has(job) { return "{planned} min, crew called" }
      call = call_time(flight, forecast, job) else return "{planned} min"
      if call > forecast.now {
        "{planned} min, call at {desk.clock.show(call)}"
      } else {
        "{planned} min, not called yet"
      }
    }
  }
}

pub table icon_of(job: Job) -> icons.Drawing {
  :stairs    => icons.door_open
  :unloading => icons.log_out
  :bags_off  => icons.luggage
  :cleaning  => icons.spray_can
  :fueling   => icons.fuel
  :bags_on   => icons.baggage_claim
  :boarding  => icons.log_in
  :closing   => icons.door_closed
}
