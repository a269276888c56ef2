// Sentences that more than one view needs.
import ./rules/flight { Refusal }
import ./rules/jobs { Job }
import ./rules/log { Fault }

// A job's name in the middle of a sentence.
pub fn lower(job: Job) -> Text { job.label.lower_ascii() }

pub fn explain_fault(fault: Fault) -> Text {
  match fault {
    :before_arrival(job) => "{job.label} can't start before the aircraft is in."
    :ends_before_start(job) => "{job.label} can't end before it starts."
    :too_soon(job, needed) => "{job.label} can't start before the end of {lower(needed)}."
    :overlap(a, b) => "The airline doesn't let {lower(a)} overlap {lower(b)}."
    :unfinished(job) => "The aircraft can't leave before the end of {lower(job)}."
  }
}

pub fn explain_refusal(refusal: Refusal) -> Text {
  match refusal {
    :already_ticked => "That has already been ticked."
    :rule_in_use(a, b) => "{a.label} and {lower(b)} have both started, so their rule can't change."
    :name_taken =>
      "That airline has its own rules. Choose it under Change, in “Flight and schedule”."
  }
}
