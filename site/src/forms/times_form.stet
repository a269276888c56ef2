// Corrects ticks that were made late, or missed.
import ../desk { Problem }
import ../rules/days { TimeOfDay, date_arrival, date_tick }
import ../rules/flight { Flight }
import ../rules/jobs { Job, PerJob, job_count }
import ../rules/log { Minute, Progress, Times }
import ../wording { lower }
import ./form { FormDialog, TimeField }

// One field. If it's left as it was shown, the log keeps whatever it has by the time it's saved.
data Entry { shown: Text = "", typed: Text = "" }

fn Entry.new(time: Minute?) -> Entry {
  shown = time.map(it => desk.clock.show(it)) else ""
  Entry { shown, typed: shown }
}

// `date` puts a typed time on its day.
fn Entry.read(self, label: Str, logged: Minute?, date: fn(TimeOfDay) -> Minute) -> Minute? {
  if @typed == @shown { return logged }
  if @typed.is_blank() { return none }
  time = date(form.read_time(@typed, label))
  if time > desk.now {
    fail Problem { text: "“{label}” can't be in the future. It's now {desk.clock.show(desk.now)}." }
  }

  time
}

fn Entry.read_tick(self, label: Str, logged: Minute?, arrival: Minute?) -> Minute? {
  now = desk.now
  @read(label, logged, typed => date_tick(typed, arrival else now, now))
}

data Draft { arrival: Entry, starts: PerJob<Entry>, ends: PerJob<Entry>, departure: Entry }

fn Draft.new(flight: Flight) -> Draft {
  var starts = PerJob([Entry {}; job_count]), ends = PerJob([Entry {}; job_count])
  for job in Job.all {
    starts.of(job) = Entry(flight.progress(job).start())
    ends.of(job) = Entry(flight.progress(job).end())
  }

  Draft { arrival: Entry(flight.arrival()), starts, ends, departure: Entry(flight.departure()) }
}

fn Draft.times(self, flight: Flight) -> Times {
  arrival = @arrival.read("On stand", flight.arrival(), typed => date_arrival(typed, flight.due_in))
  var times = Times { arrival }
  for job in Job.all {
    times.jobs.of(job) = @progress(job, flight.progress(job), arrival)
  }

  times.departure = @departure.read_tick("Off stand", flight.departure(), arrival)
  times
}

fn Draft.progress(self, job: Job, logged: Progress, arrival: Minute?) -> Progress {
  if logged is :not_needed { return logged }
  start = @starts.of(job).read_tick("{job.label} start", logged.start(), arrival)
  end = @ends.of(job).read_tick("{job.label} end", logged.end(), arrival)
  match (start, end) {
    (none, none) => :waiting
    (some(from), none) => :running(from)
    (some(from), some(to)) => :done(from, to)
    (none, some(_)) => fail Problem { text: "There's an end for {lower(job)}, but no start." }
  }
}

pub view TimesForm(flight: Flight) {
  var draft = Draft(flight)

  fn save() {
    id = flight.id
    times = @draft.times(flight) catch problem { return form.complain(problem.text) }
    form.save(it => it.flight(id).correct(times))
  }

  <FormDialog title="Correct {flight.number}'s times" on.save={save()}>
    <div class="form-grid">
      <span class="muted">"Blank means not yet."</span>
      <span class="eyebrow">"Start"</span>
      <span class="eyebrow">"End"</span>
      <span>"On stand"</span>
      <TimeField aria-label="On stand" typed={edit @draft.arrival.typed}/>
      <span></span>
      for job in Job.all {
        <span>{job.label}</span>
        if flight.progress(job) is :not_needed {
          <span class="muted">"Not needed"</span>
          <span></span>
          continue
        }
        // allow(old-index): A job's place never changes.
        <TimeField
          aria-label="{job.label} start"
          typed={edit @draft.starts.values[Int(job)].typed}
        />
        // allow(old-index): A job's place never changes.
        <TimeField aria-label="{job.label} end" typed={edit @draft.ends.values[Int(job)].typed}/>
      }
      <span>"Off stand"</span>
      <TimeField aria-label="Off stand" typed={edit @draft.departure.typed}/>
    </div>
  </FormDialog>
}
