import ../desk
import ../rules/airline { after_edit }
import ../rules/days { date_hold_end, date_hold_start }
import ../rules/flight { Flight, Reason }
import ../rules/history { History }
import ../rules/jobs { Job }
import ../rules/reports { say_why }
import ../wording { lower }
import ./form { FormDialog, TimeField }

// A new hold is offered as this many minutes past the forecast.
const usual_hold = 10

table likeliest_reason(job: Job) -> Reason {
  :stairs                 => :no_stairs
  :unloading or :boarding => :no_bus
  :fueling                => :no_truck
  else                    => :no_crew
}

fn first_estimate(flight: Flight, job: Job) -> Text {
  span = desk.plan.forecast(flight.id).spans.of(job)
  expected = if flight.progress(job) is :waiting { span.start } else { span.end }
  desk.clock.show(max(desk.now, flight.open_hold(job)?.until else (expected + usual_hold)))
}

pub view HoldForm(flight: Flight, job: Job) {
  var reason = flight.open_hold(job)?.reason else likeliest_reason(job)
  var typed = first_estimate(flight, job)
  var is_mistake = false
  var shown = flight.open_hold(job)?.reason
  live standing = flight.open_hold(job)?.reason

  // If only the estimate is changed, a reason that another tab has given since then stays.
  live chosen = after_edit(@standing, @shown, some(@reason)) else @reason
  live is_waiting = flight.progress(job) is :waiting
  live time_label = if @is_waiting { "Expected to start at" } else { "Expected to end at" }

  fn save() {
    (id, held, why, is_correction, now) = (flight.id, job, @chosen, @is_mistake, desk.now)
    time = desk.clock.read(@typed) else return form.complain("Give a time, such as 14:35.")
    until = date_hold_end(time, now)
    if until < now {
      return form.complain("That time has passed. It's now {desk.clock.show(now)}.")
    }

    form.save(it => {
      if is_correction { it.flight(id).correct_reason(held, why) }
      it.flight(id).hold(held, why, until, now)
    })
  }

  <FormDialog
    title={if @is_waiting { "Put {lower(job)} on hold" } else { "{job.label} is running late" }}
    on.save={save()}
  >
    <ReasonField reason={edit @reason}/>
    if @standing is some(earlier) and earlier != @chosen {
      <label>
        <input type="checkbox" checked={edit @is_mistake}/>"“{earlier.label}” was a mistake"
      </label>
      <small class="muted">
        if @is_mistake {
          "The new reason gets the whole wait."
        } else {
          "It keeps the wait so far, and the new reason starts now."
        }
      </small>
    }
    <label>{@time_label} <TimeField typed={edit @typed}/></label>
  </FormDialog>
}

// Gives a reason for a late start once the aircraft has left, when there's time for it.
pub view SayWhyForm(flight: Flight, job: Job) {
  var reason = likeliest_reason(job)
  var typed = desk.clock.show(History.of(flight.log)?.free_at(job) else desk.now)

  fn save() {
    (id, held, why) = (flight.id, job, @reason)
    start = flight.progress(job).start() else return form.close()
    time = desk.clock.read(@typed) else return form.complain("Give a time, such as 14:35.")
    since = date_hold_start(time, start)
    if since >= start {
      return form.complain("That has to be before it started, at {desk.clock.show(start)}.")
    }

    form.save(it => say_why(edit it, id, held, why, since))
  }

  <FormDialog title="Why did {lower(job)} start late?" on.save={save()}>
    <ReasonField reason={edit @reason}/>
    <label>
      "Since"
      <TimeField typed={edit @typed} aria-label="Since"/>
      <small>"If it began earlier, say so. Tasks that overran after that held nothing up."</small>
    </label>
  </FormDialog>
}

view ReasonField(edit reason: Reason) {
  <label>
    "Why"
    <select value={edit @reason}>
      for choice in Reason.all {
        <option value={choice.name}>{choice.label}</option>
      }
    </select>
  </label>
}
