import ../desk { Tick }
import ../rules/flight { Flight }

// Another button may slide under the pointer as this one goes, so a double click counts once.
pub view TickButton(flight: Flight, tick: Tick, children: view(), ...button) {
  <button type="button" on.click={if event.click_count < 2 { desk.tick(flight.id, tick) }} ...>
    children()
  </button>
}
