// A flight's name, and the times that frame its turn.
import icons { Icon }
import widgets/menus
import ../desk
import ../forms/form
import ../rules/flight { Flight }
import ../rules/forecast { Forecast }
import ../rules/log { Minute }

pub view Heading(flight: Flight, forecast: Forecast) {
  <header class="heading">
    <hgroup>
      <h2>
        {flight.number} if not flight.destination.is_empty() {
          <span>" to {flight.destination}"</span>
        }
      </h2>
      <p>{flight.rules().airline}</p>
    </hgroup>
    <FlightMenu flight={flight}/>
    <dl class="figures">
      <Figure
        label={if flight.arrival() is none { "Expected in" } else { "Arrived" }}
        time={forecast.arrival}
        due={flight.due_in}
      />
      <Figure label="Due out" time={flight.due_out} due={flight.due_out}/>
      <Figure
        label={if flight.departure() is none { "Forecast out" } else { "Left" }}
        time={forecast.departure}
        due={flight.due_out}
      />
      if flight.departure() is none {
        <div class="countdown">
          <dt>"To go"</dt><dd>"{forecast.departure - forecast.now}" <small>" min"</small></dd>
        </div>
      }
    </dl>
  </header>
}

view FlightMenu(flight: Flight) {
  <menus.Menu class="small" aria-label="Change this flight">
    view label() { <Icon name={icons.pencil}/> "Change" }

    <menus.MenuItem on.click={form.open(:times)}>"Correct the times…"</menus.MenuItem>
    <menus.MenuItem on.click={form.open(:flight)}>"Flight and schedule…"</menus.MenuItem>
    <menus.MenuItem on.click={form.open(:slot)}>"Slot…"</menus.MenuItem>
    if flight.departure() is none {
      is_first = desk.shift.served_first == flight.id
      <menus.MenuItem on.click={desk.tick(flight.id, :serve_first(not is_first))}>
        if is_first { "Take off “Serve first”" } else { "Serve first" }
      </menus.MenuItem>
    }
    <menus.MenuItem on.click={desk.remove([flight.id])}>"Remove flight"</menus.MenuItem>
  </menus.Menu>
}

view Figure(label: Str, time: Minute, due: Minute) {
  <div>
    <dt>{label}</dt>
    <dd>
      {desk.clock.show(time)} if time > due { <small class="danger">" +{time - due}"</small> }
    </dd>
  </div>
}
