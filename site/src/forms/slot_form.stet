import ../desk
import ../rules/advice { slot_advice, slot_tolerance }
import ../rules/days { date_slot }
import ../rules/flight { Flight }
import ../rules/log { Minute }
import ../rules/plan { enter_slot }
import ./form { FormDialog, TimeField }

fn offered_time(flight: Flight) -> Minute {
  if flight.departure() is not none { return flight.slot?.time else flight.due_out }
  advice = slot_advice(flight, desk.plan.forecast(flight.id))
  if advice is :request(time) { time } else { flight.slot_time() }
}

pub view SlotForm(flight: Flight) {
  var shown = desk.clock.show(offered_time(flight))
  var typed = @shown

  fn save() {
    // Once it has left, there's no slot to ask for, but only one to correct.
    if flight.departure() is not none and @typed == @shown { return form.close() }
    time_of_day =
      desk.clock.read(@typed) else return form.complain("Give the slot as a time, such as 14:35.")
    time = date_slot(time_of_day, flight, desk.now)
    if time < flight.due_out {
      return form.complain(
        "The slot can't be before the flight is due out, at {desk.clock.show(flight.due_out)}."
      )
    }

    (id, now) = (flight.id, desk.now)
    form.save(it => enter_slot(edit it, id, time, now))
  }

  <FormDialog title="New slot for {flight.number}" on.save={save()}>
    <label>
      "Cleared to leave at"
      <TimeField typed={edit @typed} aria-label="Cleared to leave at"/>
      <small>"It may leave the stand up to {slot_tolerance} minutes after this."</small>
    </label>
  </FormDialog>
}
