// After departure: where each minute of the delay went, and who isn't to blame.
import icons { Icon }
import widgets/toasts
import ../desk
import ../findings { family_of, findings, pardons, report_text, title_of, verdict }
import ../forms/form
import ../rules/reports { Report }
import ../wording { lower }

pub view Causes(report: Report) {
  live found = findings(report, desk.clock)

  action copy_report() {
    skip if running

    is_copied = await Clipboard.write(report_text(report, desk.clock))
    toasts.show(if is_copied { "The report is copied." } else { "This browser wouldn't copy it." })
  }

  <section class="panel report">
    <header>
      <h3>{verdict(report.flight)}</h3>
      <button class="ghost small" on.click={copy_report()}>
        <Icon name={icons.copy_icon}/>"Copy report"
      </button>
    </header>
    if @found.is_empty() {
      <p class="muted">"There's no delay to divide."</p>
    } else {
      <div class="minutes" aria-hidden="true">
        for finding in @found {
          <span
            data-family={family_of(finding.cause).name}
            style.flex-grow={finding.minutes}
            style.background-size="{100.0 / F64(finding.minutes)}% 100%"
          ></span>
        }
      </div>
      <ol class="causes">
        for finding in @found {
          <li data-family={family_of(finding.cause).name}>
            <span class="share">"{finding.minutes} min"</span>
            <b>{title_of(finding.cause)}</b>
            <span class="muted">{finding.detail}</span>
            if finding.cause is :late_start(job) {
              <button
                class="link small"
                aria-label="Say why {lower(job)} started late"
                on.click={form.open(:say_why(job))}
              >
                "Say why"
              </button>
            }
          </li>
        }
      </ol>
    }
  </section>
}

pub view Pardons(report: Report) {
  live cleared = pardons(report)

  if @cleared.is_empty() { return }
  <section class="panel pardons">
    <h3 class="eyebrow">"Overran, but not to blame"</h3>
    <ul>
      for pardon in @cleared {
        <li>
          <Icon name={icons.circle_check}/>
          <div>
            <b>"{pardon.job.label}, {pardon.minutes} min over"</b><small>{pardon.why}</small>
          </div>
        </li>
      }
    </ul>
  </section>
}
