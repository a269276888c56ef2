// The stairs and buses that the flights share, and who had them when, by the ticks.
import ./flight { Flight, Reason }
import ./jobs { Job }
import ./log { Minute }

pub type Stock = Int where 1 <= it <= 20, "Give from 1 to 20."

// A bus here is as many as it takes to serve one aircraft.
pub table Equipment | lack: Reason | noun: Str {
  stairs            | :no_stairs   | "the stairs"
  buses             | :no_bus      | "the bus"
}

// One value for each kind of equipment.
pub data PerEquipment<T> { stairs: T, buses: T }

pub fn PerEquipment.of(self, equipment: Equipment) -> edit T {
  match equipment {
    :stairs => @stairs
    :buses => @buses
  }
}

pub fn PerEquipment.map<T, R>(self, convert: fn(T) -> R) -> PerEquipment<R> {
  PerEquipment { stairs: convert(@stairs), buses: convert(@buses) }
}

pub table equipment_for(job: Job) -> Equipment? {
  :stairs                 => :stairs
  :unloading or :boarding => :buses
  else                    => none
}

// Stairs stay at an aircraft until it's closed up. Buses stay while passengers are on the move.
pub fn job_that_frees(job: Job) -> Job {
  if job == :stairs { :closing } else { job }
}

// Whether, by the ticks, a flight has the equipment that it took for this job.
pub fn is_out_for(flight: Flight, job: Job) -> Bool {
  flight.progress(job) is not :waiting and flight.progress(job_that_frees(job)) is not :done(_, _)
}

pub fn has_now(flight: Flight, equipment: Equipment) -> Bool {
  Job.all.any(job => equipment_for(job) == equipment and is_out_for(flight, job))
}

// A time when a flight had some equipment. It has no end while the flight still has it.
pub data Use { equipment: Equipment, number: Text, from: Minute, until: Minute? }

pub fn Use.covers(self, equipment: Equipment, minute: Minute) -> Bool {
  @equipment == equipment and @from <= minute and (@until is not some(end) or minute < end)
}

pub fn uses_of(flight: Flight) -> List<Use> {
  Job.all.filter_map(job => Use {
    equipment: try equipment_for(job),
    number: flight.number,
    from: try flight.progress(job).start(),
    until: flight.progress(job_that_frees(job)).end(),
  })
}

// How much of some equipment there was until a change of stock.
pub data EarlierStock { equipment: Equipment, stock: Stock, until: Minute }
