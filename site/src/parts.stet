// Small views that several screens use.
import icons { Icon }
import ../../share/statuses { Status }
import ../../src/ledger { Progress, Verdict }

pub table label_of(status: Status) -> Str {
  :failed   => "Failing"
  :reopened => "Needs repeating"
  :untested => "Not tested"
  :passed   => "Pass stands"
}

pub fn count_of(progress: Progress, status: Status) -> Int {
  match status {
    :failed => progress.failed
    :reopened => progress.reopened
    :untested => progress.untested
    :passed => progress.passed
  }
}

// Each status has a shape as well as a color.
pub view StatusIcon(status: Status) {
  shape = match status {
    :failed => icons.x
    :reopened => icons.rotate_ccw
    :untested => icons.minus
    :passed => icons.check
  }

  <span class="mark is-{status.name}"><Icon name={shape}/></span>
}

// Each check is one unit wide, and the passes come first.
pub view ProgressBar(progress: Progress) {
  <svg
    class="progress-bar"
    viewBox="0 0 {max(progress.total, 1)} 1"
    preserveAspectRatio="none"
    role="img"
    aria-label="{progress.passed} of {progress.total} passes stand"
  >
    for status in Status.all.reversed() {
      start = Status.all.filter(it => Int(it) > Int(status)).sum(it => count_of(progress, it))
      <rect class="is-{status.name}" x={start} width={count_of(progress, status)} height="1"/>
    }
  </svg>
}

pub view Tally(progress: Progress) {
  <ul class="tally">
    for status in Status.all.reversed() if count_of(progress, status) > 0 {
      <li class="is-{status.name}">
        "{label_of(status)}: " <strong>"{count_of(progress, status)}"</strong>
      </li>
    }
  </ul>
}

// Says why a check stands as it does.
pub view Reasons(verdict: Verdict) {
  for i, reason in verdict.reasons key i {
    <p class="reason">{reason.text}</p>
    if not reason.note.is_blank() { <p class="typed note">{reason.note}</p> }
  }
}

// `children` are its buttons.
pub view PlatformLine(verdict: Verdict, children: view()) {
  platform = verdict.platform else return

  <li>
    <StatusIcon status={verdict.status}/>
    <div class="check-text">
      <strong>"{platform.name}: {label_of(verdict.status)}"</strong>
      <Reasons verdict={verdict}/>
    </div>
    children()
  </li>
}

pub view AreaBadges(names: List<Text>) {
  <span class="area-badges">
    for name in names { <span class="badge">{name}</span> }
  </span>
}

pub view Steps(text: Str) {
  if text.is_blank() {
    <p class="muted">"No steps have been written down."</p>
  } else {
    <p class="typed">{text}</p>
  }
}
