// A flight's name, and the times that frame its turn.
import ../desk
import ../rules/flight { Flight }
import ../rules/forecast { Forecast }
import ../rules/log { Minute }

pub view Heading(flight: Flight, forecast: Forecast) {
  <header class="heading">
    <hgroup>
      <h2>
        {flight.number} if not flight.destination.is_empty() {
          <span>" to {flight.destination}"</span>
        }
      </h2>
      <p>{flight.rules().airline}</p>
    </hgroup>
    <dl class="figures">
      <Figure
        label={if flight.arrival() is none { "Expected in" } else { "Arrived" }}
        time={forecast.arrival}
        due={flight.due_in}
      />
      <Figure label="Due out" time={flight.due_out} due={flight.due_out}/>
      <Figure
        label={if flight.departure() is none { "Forecast out" } else { "Left" }}
        time={forecast.departure}
        due={flight.due_out}
      />
      if flight.departure() is none {
        <div class="countdown">
          <dt>"To go"</dt><dd>"{forecast.departure - forecast.now}" <small>" min"</small></dd>
        </div>
      }
    </dl>
  </header>
}

view Figure(label: Str, time: Minute, due: Minute) {
  <div>
    <dt>{label}</dt>
    <dd>
      {desk.clock.show(time)} if time > due { <small class="danger">" +{time - due}"</small> }
    </dd>
  </div>
}
