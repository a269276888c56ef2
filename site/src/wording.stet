// Sentences that more than one view needs.
import ./rules/clock { WallClock }
import ./rules/flight { Refusal }
import ./rules/jobs { Job }
import ./rules/log { Fault }
import ./rules/plan { EquipmentWait }

// A job's name in the middle of a sentence.
pub fn lower(job: Job) -> Text { job.label.lower_ascii() }

pub fn describe_wait(wait: EquipmentWait, clock: WallClock) -> Text {
  loan = wait.behind
  waits = if wait.has_begun { "is waiting" } else { "will wait" }
  has = if loan.is_out { "has" } else { "is to have" }
  what = "{loan.equipment.noun} that {loan.number} {has} until about {clock.show(loan.until)}"
  turn = if wait.start > loan.until {
    " Its turn comes at about {clock.show(wait.start)}."
  } else {
    ""
  }

  "{if wait.job == :stairs { "The aircraft" } else { wait.job.label }} {waits} for {what}.{turn}"
}

pub fn explain_fault(fault: Fault) -> Text {
  match fault {
    :before_arrival(job) => "{job.label} can't start before the aircraft is in."
    :ends_before_start(job) => "{job.label} can't end before it starts."
    :too_soon(job, needed) => "{job.label} can't start before the end of {lower(needed)}."
    :overlap(a, b) => "The airline doesn't let {lower(a)} overlap {lower(b)}."
    :unfinished(job) => "The aircraft can't leave before the end of {lower(job)}."
    :always_needed(job) => "{job.label} is always needed."
  }
}

pub fn explain_refusal(refusal: Refusal) -> Text {
  match refusal {
    :already_ticked => "That has already been ticked."
    :rule_in_use(a, b) => "{a.label} and {lower(b)} have both started, so their rule can't change."
    :name_taken =>
      "That airline has its own rules. Choose it under Change, in “Flight and schedule”."
  }
}
