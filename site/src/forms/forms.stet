import ../desk
import ./equipment_form { EquipmentForm }
import ./flight_form { FlightForm }
import ./form
import ./hold_form { HoldForm, SayWhyForm }
import ./rules_form { RulesForm }
import ./slot_form { SlotForm }
import ./times_form { TimesForm }

pub view OpenForm() {
  shown = form.shown else return

  if shown == :new_flight { <FlightForm key="new" existing={none}/> }

  flight = desk.flight else return

  match shown {
    :new_flight => {}
    :flight => <FlightForm key={flight.id} existing={flight}/>
    :hold(job) => <HoldForm key={flight.id} flight={flight} job={job}/>
    :times => <TimesForm key={flight.id} flight={flight}/>
    :rules => <RulesForm key={flight.id} flight={flight}/>
    :equipment => <EquipmentForm/>
    :say_why(job) => <SayWhyForm key={flight.id} flight={flight} job={job}/>
    :slot => <SlotForm key={flight.id} flight={flight}/>
  }
}
