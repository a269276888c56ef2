// A strip for each flight, as on a controller's board.
import icons { Icon }
import widgets/tabs
import ../desk
import ../forms/form
import ../rules/advice { count_to_do }
import ../rules/flight { Flight }
import ../rules/forecast { Forecast }
import ../rules/holdup { holdup_on_stand }

pub view Strips() {
  live ids: List<Int?> = desk.shift.flights.map(flight => some(flight.id)) + [none]

  task keep_in_sight {
    restart on desk.flight?.id

    await next_draw()
    if desk.flight is some(flight) { Window.scroll_into_view("strip-{flight.id}") }
  }

  <div class="board">
    <tabs.Tabs
      id="flights"
      class="strips"
      aria-label="Flights"
      items={@ids}
      selected={desk.flight?.id}
      on.select={desk.pick(value)}
    >
      view label(id) {
        if desk.shift.flights.first_where(it => it.id == id) is some(flight) {
          <Strip flight={flight}/>
        } else {
          <span class="totals-tab">
            <Icon name={icons.chart_bar_decreasing}/><b>"Day's delays"</b>
          </span>
        }
      }
    </tabs.Tabs>
    <button aria-label="Add flight" on.click={form.open(:new_flight)}>
      <Icon name={icons.plus}/><span class="wide-only">"Add flight"</span>
    </button>
  </div>
}

view Strip(flight: Flight) {
  live forecast = desk.plan.forecast(flight.id)
  live to_do = count_to_do(flight, @forecast)

  <span id="strip-{flight.id}" class="strip" class.gone={flight.departure() is not none}>
    <b>{flight.number}</b>
    <Lateness minutes={@forecast.departure - flight.due_out}/>
    <small>{stage(flight, @forecast)}</small>
    if @to_do > 0 { <span class="to-do">"{@to_do} to do"</span> }
    if desk.shift.served_first == flight.id and flight.departure() is none {
      <span class="first"><Icon name={icons.star}/>"Serve first"</span>
    }
  </span>
}

fn stage(flight: Flight, forecast: Forecast) -> Text {
  if flight.departure() is some(left) { return "Left {desk.clock.show(left)}" }
  if flight.arrival() is none { return "Due in {desk.clock.show(forecast.arrival)}" }
  holdup_on_stand(forecast, flight)?.label else "Ready"
}

view Lateness(minutes: Int) {
  if minutes > 0 {
    <span class="badge danger">"+{minutes}"</span>
  } else {
    <span class="badge success">"On time"</span>
  }
}
