// Adds a flight to the shift, or changes one.
import unicode
import ../desk { Problem }
import ../rules/airline { Rules, after_edit }
import ../rules/days { date_due_in, expected_lateness, kept_due_in, length_of_stay }
import ../rules/flight { Flight }
import ../rules/shift { Schedule }
import ./form { FormDialog, TimeField, read_time }

const longest_stay = 12 * 60

data Draft {
  number: Text = "",
  destination: Text = "",
  airline: Text,
  due_in: Text = "",
  due_out: Text = "",
  expected_in: Text = "",
}

fn draft_of(existing: Flight?) -> Draft {
  flight = existing else return Draft { airline: desk.shift.airlines.first()?.airline else "" }
  Draft {
    number: flight.number,
    destination: flight.destination,
    airline: flight.rules().airline,
    due_in: desk.clock.show(flight.due_in),
    due_out: desk.clock.show(flight.due_out),
    expected_in: if flight.expected_in == flight.due_in {
      ""
    } else {
      desk.clock.show(flight.expected_in)
    },
  }
}

fn Draft.with_edits(self, shown: Draft, typed: Draft) -> Draft {
  Draft {
    number: after_edit(@number, shown.number, typed.number),
    destination: after_edit(@destination, shown.destination, typed.destination),
    airline: after_edit(@airline, shown.airline, typed.airline),
    due_in: after_edit(@due_in, shown.due_in, typed.due_in),
    due_out: after_edit(@due_out, shown.due_out, typed.due_out),
    expected_in: after_edit(@expected_in, shown.expected_in, typed.expected_in),
  }
}

fn Draft.schedule(self, existing: Flight?, is_retyped: Bool) -> Schedule {
  number = unicode.trim(@number).upper_ascii()
  if number.is_empty() { fail Problem { text: "Give the flight's number." } }
  typed_in = read_time(@due_in, "Due in")
  stay = length_of_stay(typed_in, read_time(@due_out, "Due out"))
  if stay > longest_stay {
    fail Problem { text: "It has to be due out after it's due in, and within 12 hours." }
  }

  expected = if @expected_in.is_blank() { typed_in } else { read_time(@expected_in, "Expected in") }
  late = expected_lateness(typed_in, expected)
  due_in = kept_due_in(existing, is_retyped)
    else date_due_in(typed_in, late, existing?.arrival(), desk.now)
  Schedule {
    number,
    destination: unicode.trim(@destination),
    due_in,
    due_out: due_in + stay,
    expected_in: due_in + late,
  }
}

pub view FlightForm(existing: Flight?) {
  var shown = draft_of(existing)
  var draft = draft_of(existing)

  fn save() {
    edited = draft_of(existing).with_edits(@shown, @draft)
    is_retyped = @draft.due_in != @shown.due_in or @draft.expected_in != @shown.expected_in
    schedule = edited.schedule(existing, is_retyped) catch problem {
      return form.complain(problem.text)
    }

    rules = desk.shift.airlines.first_where(it => it.airline == edited.airline)
      else return form.complain("Choose an airline.")
    if existing is some(flight) { change(flight.id, schedule, rules) } else { add(schedule, rules) }
  }

  <FormDialog
    title={if existing is some(flight) { "Edit {flight.number}" } else { "Add a flight" }}
    on.save={save()}
  >
    <div class="fields">
      <label>
        "Flight number" <input maxlength="10" autocomplete="off" value={edit @draft.number}/>
      </label>
      <label>"Going to" <input maxlength="30" value={edit @draft.destination}/></label>
    </div>
    <label>
      "Airline"
      <select value={edit @draft.airline}>
        for rules in desk.shift.airlines key rules.airline {
          <option value={rules.airline}>{rules.airline}</option>
        }
      </select>
    </label>
    <div class="fields">
      <label>"Due in" <TimeField typed={edit @draft.due_in}/></label>
      <label>"Due out" <TimeField typed={edit @draft.due_out}/></label>
      if existing?.arrival() is none {
        <label>
          "Expected in" <TimeField typed={edit @draft.expected_in} placeholder="on time"/>
        </label>
      }
    </div>
  </FormDialog>
}

fn add(schedule: Schedule, rules: Rules) {
  if form.save(it => it.add(schedule, rules)) { desk.pick(desk.shift.next_id - 1) }
}

fn change(id: Int, schedule: Schedule, rules: Rules) {
  form.save(it => {
    if it.flight(id).rules().airline != rules.airline { it.flight(id).change_rules(rules) }
    it.reschedule(id, schedule)
  })
}
