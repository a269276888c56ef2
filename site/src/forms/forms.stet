import ../desk
import ./form
import ./slot_form { SlotForm }

pub view OpenForm() {
  flight = desk.flight else return
  shown = form.shown else return

  match shown {
    :slot => <SlotForm key={flight.id} flight={flight}/>
  }
}
