import ../desk
import ../rules/advice { slot_advice, slot_tolerance }
import ../rules/flight { Flight }
import ../rules/plan { enter_slot }
import ./form { FormDialog, TimeField }

pub view SlotForm(flight: Flight) {
  var typed = desk.clock.show(
    if slot_advice(flight, desk.plan.forecast(flight.id)) is :request(time) {
      time
    } else {
      flight.slot_time()
    }
  )

  fn save() {
    time = desk.clock.read_near(@typed, max(flight.due_out, flight.departure() else desk.now))
      else return form.complain("Give the slot as a time, such as 14:35.")
    if time < flight.due_out {
      return form.complain(
        "The slot can't be before the flight is due out, at {desk.clock.show(flight.due_out)}."
      )
    }

    (id, now) = (flight.id, desk.now)
    form.save(it => enter_slot(edit it, id, time, now))
  }

  <FormDialog title="New slot for {flight.number}" on.save={save()}>
    <label>
      "Cleared to leave at"
      <TimeField typed={edit @typed} aria-label="Cleared to leave at"/>
      <small>"It may leave the stand up to {slot_tolerance} minutes after this."</small>
    </label>
  </FormDialog>
}
