// The banner that names the one thing that departure is waiting for.
import icons { Icon }
import ../desk
import ../rules/flight { Flight }
import ../rules/forecast { Forecast }
import ../rules/holdup { key_wait }
import ../rules/jobs { Job }
import ../wording { describe_wait }
import ./checklist { icon_of }

pub view Holdup(flight: Flight, forecast: Forecast) {
  live in_hand = forecast.departure - forecast.ready
  live wait = key_wait(desk.plan, flight).map(it => describe_wait(it, desk.clock))
  live title = if @in_hand == 0 and forecast.ready > flight.due_out {
    "Holding up departure"
  } else {
    "Setting the pace"
  }

  if desk.holdup is some(job) {
    <Banner icon={icon_of(job)} title={@title} name={job.label}>
      "{situation(flight, forecast, job, @wait)} {margin(@in_hand)}"
    </Banner>
  } else if flight.arrival() is none {
    <Banner icon={icons.plane_landing} title={@title} name="The inbound aircraft">
      "Expected at {desk.clock.show(forecast.arrival)}. {@wait else margin(@in_hand)}"
    </Banner>
  } else {
    <Banner
      icon={icons.plane_takeoff}
      title="Every task is done"
      name="Ready to leave"
      is_clear={true}
    >
      if @in_hand > 0 {
        "It's cleared for {desk.clock.show(forecast.departure)}."
      } else {
        "It can go now."
      }
    </Banner>
  }
}

view Banner(icon: icons.Drawing, title: Str, name: Str, is_clear: Bool = false, children: view()) {
  <section class="panel banner" class.clear={is_clear}>
    <span class="emblem"><Icon name={icon}/></span>
    <div role="status"><p class="eyebrow">{title}</p><h3>{name}</h3></div>
    <p class="situation">children()</p>
  </section>
}

fn situation(flight: Flight, forecast: Forecast, job: Job, wait: Text?) -> Text {
  if flight.open_hold(job) is some(hold) {
    (time, then) = (desk.clock.show(hold.until), wait.map(text => " {text}") else "")
    if hold.until < forecast.now {
      return "{hold.reason.label}, and that was to be over by {time}.{then}"
    }

    return "{hold.reason.label}, until about {time}.{then}"
  }

  start = flight.progress(job).start() else return wait else "It can start now."
  end = start + flight.planned(job)
  if end < forecast.now {
    "It's {forecast.now - end} min over."
  } else {
    "It's due to end at {desk.clock.show(end)}."
  }
}

fn margin(in_hand: Int) -> Text {
  if in_hand > 0 {
    "There's {in_hand} min in hand."
  } else {
    "Every minute lost here delays departure."
  }
}
