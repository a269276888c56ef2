// What the coordinator should do at this minute, and what's coming next.
import icons { Icon }
import ../desk
import ../forms/form
import ../rules/advice { Prompt, call_time, can_start, is_due_in, is_due_out, prompts, slot_advice }
import ../rules/flight { Flight, Hold }
import ../rules/forecast { Forecast }
import ../rules/holdup { key_wait }
import ../rules/jobs { Job }
import ../rules/plan { EquipmentWait }
import ../wording { describe_wait, lower }
import ./tick_button { TickButton }

pub view DoNow(flight: Flight, forecast: Forecast) {
  live advice = slot_advice(flight, forecast)

  <section class="panel do-now">
    <h3 class="eyebrow">"Do now"</h3>
    <ul class="cards">
      if @advice is :request(time) {
        <Card
          icon={icons.radio_tower}
          title="Request a later slot"
          is_urgent={true}
          detail="It can't make {desk.clock.show(flight.slot_time())}. Ask for {desk.clock.show(time)}."
        >
          <button class="primary" on.click={form.open(:slot)}>"Enter slot"</button>
        </Card>
      }
      if is_due_in(flight, forecast.now) {
        <Card
          icon={icons.plane_landing}
          title="Meet the aircraft"
          detail="Tick it when it's on stand."
        >
          <TickButton class="primary" flight={flight} tick={:arrive}>"It's in"</TickButton>
        </Card>
      }
      for prompt in prompts(flight, forecast) key (prompt.move, prompt.job) {
        <PromptCard flight={flight} forecast={forecast} prompt={prompt}/>
      }
      for job in Job.all {
        if desk.plan.wait(flight, job) is some(wait) and wait.has_begun {
          <WaitCard flight={flight} wait={wait}/>
        }
      }
      for hold in flight.holds.filter(it => it.is_open) key hold.job {
        <HoldCard flight={flight} hold={hold}/>
      }
      if is_due_out(flight, forecast.now) {
        <Card
          icon={icons.plane_takeoff}
          title="Send it off"
          detail="Tick it as it leaves the stand."
        >
          <TickButton class="primary" flight={flight} tick={:depart}>"It's left"</TickButton>
        </Card>
      }
    </ul>
    <p class="idle muted">"Nothing to start or call just now."</p>
    if next_call(flight, forecast) is some(text) {
      <p class="coming next-call"><Icon name={icons.phone}/>{text}</p>
    }
    if @advice is :keep(spare) {
      <p class="coming slot">
        <Icon name={icons.radio_tower}/>
        "The {desk.clock.show(flight.slot_time())} slot holds. Request a later one if {last_chance(flight, forecast, spare)}."
      </p>
    }
  </section>
}

view PromptCard(flight: Flight, forecast: Forecast, prompt: Prompt) {
  job = prompt.job
  span = forecast.spans.of(job)

  match prompt.move {
    :start => <Card
      icon={icons.play}
      title="Start {lower(job)}"
      detail="It should end at {desk.clock.show(span.end)}."
    >
      <TickButton
        class="primary"
        aria-label="Started {lower(job)}"
        flight={flight}
        tick={:start(job)}
      >
        "Started"
      </TickButton>
    </Card>
    :call => <Card
      icon={icons.phone}
      title="Call {job.crew else "the crew"}"
      detail="Needed at {desk.clock.show(span.start)}."
    >
      <TickButton aria-label="Called {job.crew else "the crew"}" flight={flight} tick={:call(job)}>
        "Called"
      </TickButton>
    </Card>
  }
}

view WaitCard(flight: Flight, wait: EquipmentWait) {
  <Card
    icon={icons.triangle_alert}
    title={wait.behind.equipment.lack.label}
    detail={describe_wait(wait, desk.clock)}
    is_urgent={true}
  >
    if can_start(flight, wait.job, desk.now) {
      <TickButton flight={flight} tick={:start(wait.job)}>"Started anyway"</TickButton>
    }
  </Card>
}

view HoldCard(flight: Flight, hold: Hold) {
  live job = hold.job
  live until = desk.clock.show(hold.until)
  live is_running = flight.progress(@job) is :running(_)

  <Card
    icon={icons.hourglass}
    title="{if @is_running { "Running late" } else { "On hold" }}: {lower(@job)}"
    detail={
      if hold.until > desk.now {
        "{hold.reason.label}, until about {@until}."
      } else {
        "{hold.reason.label}. Is it over? It was to be by {@until}."
      }
    }
  >
    <button aria-label="Revise the hold on {lower(@job)}" on.click={form.open(:hold(@job))}>
      "Revise"
    </button>
    if not @is_running {
      <TickButton aria-label="Lift the hold on {lower(@job)}" flight={flight} tick={:lift(@job)}>
        "Lift hold"
      </TickButton>
    }
  </Card>
}

view Card(icon: icons.Drawing, title: Str, detail: Str, is_urgent: Bool = false, children: view()) {
  <li class="prompt" class.urgent={is_urgent}>
    <Icon name={icon}/>
    <div class="words"><b>{title}</b><small>{detail}</small></div>
    <div class="answers">children()</div>
  </li>
}

fn next_call(flight: Flight, forecast: Forecast) -> Text? {
  calls = Job.all.filter_map(job => (try call_time(flight, forecast, job), try job.crew))
  (time, crew) = try calls.filter(call => call.0 > forecast.now).min_by(call => call.0)
  "Next, call {crew} at {desk.clock.show(time)}."
}

// What would lose the slot, and when.
fn last_chance(flight: Flight, forecast: Forecast, spare: Int) -> Text {
  (what, expected) = match desk.holdup else key_wait(desk.plan, flight)?.job {
    some(job) if flight.progress(job) is :waiting =>
      ("the start of {lower(job)}", forecast.spans.of(job).start)
    some(job) => ("the end of {lower(job)}", forecast.spans.of(job).end)
    none if flight.arrival() is none => ("the arrival", forecast.arrival)
    none => ("the departure", forecast.ready)
  }

  "{what} slips past {desk.clock.show(expected + spare)}"
}
