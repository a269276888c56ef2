// A ramp coordinator's checklist for turning an aircraft around.
import icons { Icon }
import widgets/dialog
import widgets/tabs
import widgets/toasts
import ./desk
import ./forms/form
import ./forms/forms { OpenForm }
import ./rules/flight { Flight }
import ./rules/reports { Report }
import ./views/apron { Apron }
import ./views/checklist { Checklist }
import ./views/do_now { DoNow }
import ./views/heading { Heading }
import ./views/holdup { Holdup }
import ./views/limits { Limits }
import ./views/practice_bar { PracticeBar }
import ./views/report { Causes, Pardons }
import ./views/strips { Strips }
import ./views/summary { Summary }
import ./views/top_bar { TopBar }

view Page() {
  <div class="app">
    <TopBar/>
    if desk.is_practice { <PracticeBar/> }
    <main>
      if desk.is_unreadable {
        <p class="alert warning" role="alert">
          "What this browser had saved couldn't be read, so the shift has started afresh."
        </p>
      }
      if desk.shift.flights.is_empty() {
        <NoFlights/>
      } else {
        <Strips/>
        <tabs.Panel id="flights">
          if desk.flight is some(flight) {
            <FlightPanel key={flight.id} flight={flight}/>
          } else {
            <Summary/>
          }
        </tabs.Panel>
      }
    </main>
    <OpenForm/>
    <dialog.ConfirmDialog/>
    <toasts.ToastList/>
  </div>
}

view NoFlights() {
  <section class="panel empty">
    <Icon name={icons.plane_landing}/>
    <h2>"No flights on this shift yet"</h2>
    <p>"Add the first one, and tick its tasks as they happen. Everything stays in this browser."</p>
    <button class="primary" on.click={form.open(:new_flight)}>"Add flight"</button>
  </section>
}

view FlightPanel(flight: Flight) {
  live forecast = desk.plan.forecast(flight.id)
  live report = Report.of(desk.shift, flight)

  <div class="turn">
    <Heading flight={flight} forecast={@forecast}/>
    <div class="work">
      if @report is some(report) {
        <Causes report={report}/>
      } else {
        <Holdup flight={flight} forecast={@forecast}/>
      }
      <Checklist flight={flight} forecast={@forecast} report={@report}/>
    </div>
    <div class="aside">
      if @report is some(report) {
        <Pardons report={report}/>
      } else {
        <DoNow flight={flight} forecast={@forecast}/>
      }
      <Apron flight={flight} forecast={@forecast}/>
      <Limits rules={flight.rules()}/>
    </div>
  </div>
}
