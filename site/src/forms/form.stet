// What the page's forms share: which one is open, what's wrong with it, and the dialog round it.
import widgets/dialog
import ../desk { Problem }
import ../rules/days { TimeOfDay }
import ../rules/flight { Refusal }
import ../rules/jobs { Job }
import ../rules/log { Fault }
import ../rules/shift { NoSuchFlight, Shift }

pub type Form = new_flight | flight | slot | hold(Job) | times | rules | equipment | say_why(Job)

pub var shown: Form? = none
var problem = ""

// A form belongs to the flight that it was opened on, which another tab may remove.
task close_with_flight {
  restart on desk.flight?.id

  if @shown != :new_flight { close() }
}

pub fn open(form: Form) { (@shown, @problem) = (form, "") }
pub fn close() { @shown = none }
pub fn complain(text: Str) { @problem = text }

// It fails with a Problem that names the field.
pub fn read_time(typed: Str, field: Str) -> TimeOfDay {
  desk.clock.read(typed) else fail Problem { text: "“{field}” needs a time, such as 14:35." }
}

// Makes the change and closes the form, or else says why not and leaves what was typed.
pub fn save(
  make_change: pure fn(edit Shift) fails Fault | Refusal | NoSuchFlight,
) -> ignorable Bool {
  desk.change(make_change) catch refused {
    complain(refused.text)
    return false
  }

  close()
  true
}

pub view FormDialog(title: Str, on.save, children: view()) {
  <dialog.AlertDialog aria-label={title} on.close={close()}>
    <form on.submit={on.save()}>
      <h2>{title}</h2>
      children()
      if not @problem.is_empty() { <p class="alert danger" role="alert">{@problem}</p> }
      <footer>
        <button type="button" on.click={close()}>"Cancel"</button>
        <button class="primary">"Save"</button>
      </footer>
    </form>
  </dialog.AlertDialog>
}

pub view TimeField(edit typed: Text, ...input) {
  <input
    class="time-field"
    inputmode="numeric"
    autocomplete="off"
    placeholder="hh:mm"
    value={edit @typed}
    ...
  />
}
