import ../desk
import ../rules/flight { Flight, Reason }
import ../rules/forecast { Forecast }
import ../rules/jobs { Job }
import ../wording { lower }
import ./form { FormDialog, TimeField }

// A new hold is offered as this many minutes past the forecast.
const usual_hold = 10

table likeliest_reason(job: Job) -> Reason {
  :stairs                 => :no_stairs
  :unloading or :boarding => :no_bus
  :fueling                => :no_truck
  else                    => :no_crew
}

fn first_estimate(flight: Flight, job: Job) -> Text {
  span = Forecast(flight, desk.now).spans.of(job)
  expected = if flight.progress(job) is :waiting { span.start } else { span.end }
  desk.clock.show(max(desk.now, flight.open_hold(job)?.until else (expected + usual_hold)))
}

pub view HoldForm(flight: Flight, job: Job) {
  var reason = flight.open_hold(job)?.reason else likeliest_reason(job)
  var typed = first_estimate(flight, job)
  live is_waiting = flight.progress(job) is :waiting
  live time_label = if @is_waiting { "Expected to start at" } else { "Expected to end at" }

  fn save() {
    (id, held, why, now) = (flight.id, job, @reason, desk.now)
    until =
      desk.clock.read_near(@typed, now) else return form.complain("Give a time, such as 14:35.")
    if until < now {
      return form.complain("That time has passed. It's now {desk.clock.show(now)}.")
    }

    form.save(it => it.flight(id).hold(held, why, until, now))
  }

  <FormDialog
    title={if @is_waiting { "Put {lower(job)} on hold" } else { "{job.label} is running late" }}
    on.save={save()}
  >
    <ReasonField reason={edit @reason}/>
    <label>{@time_label} <TimeField typed={edit @typed}/></label>
  </FormDialog>
}

pub view ReasonField(edit reason: Reason) {
  <label>
    "Why"
    <select value={edit @reason}>
      for choice in Reason.all { <option value={choice.name}>{choice.label}</option> }
    </select>
  </label>
}
