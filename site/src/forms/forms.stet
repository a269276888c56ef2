import ../desk
import ./form
import ./hold_form { HoldForm }
import ./slot_form { SlotForm }

pub view OpenForm() {
  flight = desk.flight else return
  shown = form.shown else return

  match shown {
    :hold(job) => <HoldForm key={flight.id} flight={flight} job={job}/>
    :slot => <SlotForm key={flight.id} flight={flight}/>
  }
}
