// One finding, with the reason for it and its ownership path.
import icons { Icon }
import locale
import time { Date }
import ../rules/findings { Finding, Verdict }
import ../state/firm
import ./path_diagram { PathDiagram }
import ./words

// The finding's date is only shown if it's after `day`.
pub view FindingCard(finding: Finding, day: Date, children: view()) {
  <article
    class="finding"
    class.conflict={finding.is_conflict()}
    class.review={not finding.is_conflict()}
  >
    <header>
      <span class="level">{words.level(finding)}</span>
      <h3>{words.headline(finding)}</h3>
      if finding.day > day {
        <span class="badge from">"From {locale.date(finding.day)}"</span>
      }
    </header>
    <p class="reason">{words.reason(firm.register, finding)}</p>
    if finding.issue is :clash(clash) { <PathDiagram clash={clash}/> }
    children()
  </article>
}

pub view VerdictBanner(verdict: Verdict, title: Str, children: view()) {
  <div class="verdict {verdict.name}" role="status">
    match verdict {
      :conflict => <Icon name={icons.octagon_alert}/>
      :review => <Icon name={icons.eye}/>
      :clear => <Icon name={icons.circle_check}/>
    }
    <div><strong>{title}</strong><p>children()</p></div>
  </div>
}
