// The shift's departures so far, and what their delays come to.
import fields
import extra/data_table
import ../day { Total, total_delay, totals }
import ../desk
import ../rules/flight { Flight }
import ../rules/reports { Report, reports_of }

data Departure { id: Int, number: Text, due: Text, left: Text, delay: Int, main_cause: Text }
Departure is fields.Fields

fn departure_of(report: Report) -> Departure {
  flight = report.flight
  Departure {
    id: flight.id,
    number: flight.number,
    due: desk.clock.show(flight.due_out),
    left: desk.clock.show(report.history.departure),
    delay: flight.delay(),
    main_cause: totals([report]).first()?.title else "None",
  }
}

pub view Summary() {
  live reports = reports_of(desk.shift)
  live departures = @reports.map(report => departure_of(report))
  live causes = totals(@reports)

  if @departures.is_empty() {
    <p class="panel empty">"Nothing has left yet. Each departure's delay will be added up here."</p>
    return
  }

  <div class="summary">
    <header>
      <hgroup>
        <h2>"{total_delay(desk.shift.flights)} min of delay"</h2>
        <p>
          "{@departures.count(it => it.delay == 0)} of {@departures.size.with_noun("departure", "departures")} left on time."
        </p>
      </hgroup>
      <button class="small" on.click={desk.remove(@departures.map(it => it.id))}>
        "Clear departed flights"
      </button>
    </header>
    <Totals causes={@causes}/>
    <Departures departures={@departures}/>
  </div>
}

view Totals(causes: List<Total>) {
  <section class="panel">
    <h3 class="eyebrow">"Where the minutes went"</h3>
    if causes.is_empty() { <p class="muted">"None were lost."</p> }
    <ol class="totals">
      for total in causes {
        <li data-family={total.family.name}>
          <span>{total.title}</span>
          <i style.width="{100 * total.minutes / causes[0].minutes}%"></i>
          <b>"{total.minutes} min"</b>
        </li>
      }
    </ol>
  </section>
}

view Departures(departures: List<Departure>) {
  live columns = [
    data_table.column("number", "Flight", width: 96),
    data_table.column("due", "Due out", width: 96),
    data_table.column("left", "Left", width: 80),
    data_table.column("delay", "Delay", width: 84, numeric: true),
    data_table.column("main_cause", "Main cause"),
  ]
  live table = data_table.table(departures, it => "{it.id}", @columns, is_paged: false)

  <section class="panel">
    <data_table.Table table={@table} label="Departures">
      view cell(departure, field) {
        if field == "number" {
          <button class="link" on.click={desk.pick(departure.id)}>{departure.number}</button>
        } else {
          "{@table.cell_text(departure, field)}"
        }
      }
    </data_table.Table>
  </section>
}
