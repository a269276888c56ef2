// The one plan for the apron: every flight's forecast, and who has the stairs and buses when.
import ./advice { is_due_to_start }
import ./equipment { Equipment, equipment_for, job_that_frees }
import ./flight { Flight }
import ./forecast { Forecast }
import ./jobs { Job }
import ./log { Minute }
import ./sharing { share_out }
import ./shift { Shift }

// By each flight's id.
pub type Plan { forecasts: Map<Int, Forecast> }

pub fn Plan.new(shift: Shift, now: Minute) -> Plan {
  var forecasts = share_out(shift, now)
  served = Equipment.all.flat_map(equipment => served_now(shift, forecasts, equipment))
  for at in 0..forecasts.size { forecasts[at].is_served = served.has(at) }

  var by_id = Map<Int, Forecast>()
  for at, flight in shift.flights { by_id[flight.id] = forecasts[at] }
  Plan { forecasts: by_id }
}

pub fn Plan.forecast(self, id: Int) -> read Forecast {
  @forecasts.get(id) else panic("a plan has every flight of its shift")
}

// The places on the board of the flights that may take some equipment now. A forecast expects
// what's overdue to be back at any moment, but only what has been ticked free is given out.
fn served_now(shift: Shift, forecasts: [Forecast], equipment: Equipment) -> List<Int> {
  var asking = List<Int>()
  for at, flight in shift.flights {
    if is_asking(flight, forecasts[at], equipment) { asking.push(at) }
  }

  asking.sort_by(at => shift.precedence(at))
  asking.truncate(shift.free(equipment))
  asking
}

// Whether a job would be prompted now, if it had its equipment.
fn is_asking(flight: Flight, forecast: Forecast, equipment: Equipment) -> Bool {
  Job.all.any(job => equipment_for(job) == equipment and is_due_to_start(flight, forecast, job))
}
