// What the turn has to work within: the airline's rules, and the equipment that all flights share.
import ../desk
import ../forms/form { Form }
import ../rules/airline { Rules }
import ../rules/jobs { Job }
import ../rules/equipment { Equipment }
import ../wording { lower }

const queue_shown = 5

fn forbidden_pairs(rules: Rules) -> List<(Job, Job)> {
  Job.all.flat_map(
    a => Job.all.filter(b => Int(a) < Int(b) and rules.forbids(a, b)).map(b => (a, b))
  )
}

pub view Limits(rules: Rules) {
  live pairs = forbidden_pairs(rules)

  <section class="panel limits">
    <Title text="Never together" button="Edit rules" opens={:rules}/>
    <p class="pairs">
      for (a, b) in @pairs key (a, b) { <span class="badge">"{a.label} and {lower(b)}"</span> }
      if @pairs.is_empty() {
        <span class="muted">"{rules.airline} has no rules about overlap."</span>
      }
    </p>
    <Title text="Shared equipment" button="Edit stock" opens={:equipment}/>
    <Stock equipment={:stairs} label="Stairs"/>
    <Stock equipment={:buses} label="Buses"/>
  </section>
}

view Title(text: Str, button: Str, opens: Form) {
  <header>
    <h3 class="eyebrow">{text}</h3>
    <button class="link small" on.click={form.open(opens)}>{button}</button>
  </header>
}

view Stock(equipment: Equipment, label: Str) {
  live loans = desk.plan.holders(equipment)
  live free = desk.shift.free(equipment)
  live queue = desk.plan.queue(equipment)

  <p class="stock">
    <b>{label}</b>
    for at, loan in @loans key at {
      <span class="badge">"{loan.number} to {desk.clock.show(loan.until)}"</span>
    }
    if @free > 0 { <span class="badge success">"{@free} free"</span> }
  </p>
  if @queue.is_empty() { return }
  <ol class="queue" aria-label="Next for the {equipment.name}">
    for loan in @queue[..min(queue_shown, @queue.size)] key (loan.id, loan.job) {
      <li>
        <span class="muted">"~{desk.clock.show(loan.from)}"</span>
        <b>{loan.number}</b>
        <span>{lower(loan.job)}</span>
      </li>
    }
  </ol>
  if @queue.size > queue_shown {
    <small class="further muted">"and {@queue.size - queue_shown} more"</small>
  }
}
