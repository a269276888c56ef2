// Edits the airline's rules: planned lengths, notice for the crews, and what may not overlap.
import unicode
import widgets/toasts
import ../desk
import ../rules/airline { Rules, after_edit }
import ../rules/flight { Flight }
import ../rules/jobs { Job, needs }
import ../rules/standard_turn { standard_turn }
import ../wording { lower }
import ./form { FormDialog }

// The other jobs all happen in the cabin, one after another, so no rule is needed between them.
const ramp_jobs = [Job.fueling, :bags_off, :bags_on]

// The jobs that could overlap this one, leaving out the pairs that an earlier row has.
fn partners(row: Size) -> List<Job> {
  job = ramp_jobs[row]
  Job.all.filter(
    other => not needs(job, other) and not needs(other, job) and not ramp_jobs[..row + 1].has(other)
  )
}

// The warning stays until it's dismissed, since the two jobs may be running side by side right now.
fn warn_if_too_late(airline: Str, a: Job, b: Job) {
  numbers = desk.shift.too_late_for(airline, a, b)
  if numbers.is_empty() { return }
  toasts.show(
    "The rule for {lower(a)} and {lower(b)} came too late for {numbers.join(" and ")}, where both had already started.",
    kind: :warning,
    duration: 0s,
  )
}

pub view RulesForm(flight: Flight) {
  var shown: Rules = copy flight.rules()
  var draft: Rules = copy flight.rules()

  fn save() {
    (id, rules) = (flight.id, Rules { ..@draft, airline: unicode.trim(@draft.airline) })
    if rules.airline.is_empty() { return form.complain("Give the airline's name.") }
    before = copy @shown
    airline = after_edit(flight.rules().airline, before.airline, rules.airline)
    if form.save(it => it.change_rules(id, before, rules)) {
      for (a, b) in rules.apart {
        if not before.forbids(a, b) { warn_if_too_late(airline, a, b) }
      }
    }
  }

  <FormDialog title="Rules for {flight.number}" on.save={save()}>
    <label>
      "Airline"
      <input maxlength="30" aria-label="Airline" value={edit @draft.airline}/>
      <small>
        "Its flights that aren't in yet get your changes too, and those that are in get any new rule about overlap. A new name adds an airline."
      </small>
    </label>
    for row, job in ramp_jobs key job {
      <fieldset>
        <legend>"{job.label} may not overlap"</legend>
        for other in partners(row) {
          <label>
            <input
              type="checkbox"
              aria-label="{job.label} may not overlap {other.label}"
              checked={@draft.forbids(job, other)}
              disabled={flight.has_used_rule(job, other)}
              on.change={@draft.set_forbidden(job, other, checked)}
            />
            {other.label}
          </label>
        }
      </fieldset>
    }
    if flight.arrival() is not none {
      <small class="muted">"A rule is locked once both of its tasks have started."</small>
    }
    <div class="form-grid">
      <b class="turn-length">"The turn takes {standard_turn(@draft).ready} min"</b>
      <span class="eyebrow">"Minutes"</span>
      <span class="eyebrow">"Call ahead"</span>
      for job in Job.all {
        <span>{job.label}</span>
        <input
          inputmode="numeric"
          required
          aria-label="Minutes for {job.label}"
          value={edit @draft.minutes.values[Int(job)]}
        />
        if job.crew is none {
          <span></span>
        } else {
          <input
            inputmode="numeric"
            required
            aria-label="Call ahead for {job.label}"
            value={edit @draft.notice.values[Int(job)]}
          />
        }
      }
    </div>
  </FormDialog>
}
