// One finding, with the reason for it and its ownership path.
import icons { Icon }
import locale
import time { Date }
import ../rules/findings { Finding, Verdict }
import ../rules/pairs
import ../state/desk
import ../state/firm
import ./path_diagram { PathDiagram }
import ./words

// The finding's date is only shown if it's after `day`, or if there's no `day`. A form covers the
// page, so in one there are no buttons to open companies.
pub view FindingCard(finding: Finding, day: Date?, is_in_form: Bool = false, children: view()) {
  <article
    class="finding"
    class.conflict={finding.is_conflict()}
    class.review={not finding.is_conflict()}
  >
    <header>
      <span class="level">{words.level(finding)}</span>
      <h3>{words.headline(finding)}</h3>
      if day is none or (day is some(known) and finding.day > known) {
        <span class="badge from">"From {locale.date(finding.day)}"</span>
      }
    </header>
    <p class="reason">{words.reason(firm.register, finding)}</p>
    match finding.issue {
      :clash(clash) => {
        <PathDiagram clash={clash} path={clash.path}/>
        if clash.closer is some(closer) and closer.guess is some(guess) {
          <p class="reason">{words.closer_tie(firm.register, guess)}</p>
          <PathDiagram clash={clash} path={closer}/>
        }
      }
      :gap(_) if is_in_form => {}
      :gap(gap) => <div class="row">
        for at, (company, _) in gap.untraced key at {
          <button class="small" on.click={desk.show_company(company)}>
            "Open {firm.register.name_of(company)}"
          </button>
        }
      </div>
      :unlisted(name) => <div class="row">
        <button class="small" on.click={desk.open_form(:new_company(name, :untraced))}>
          "Add {name}"
        </button>
      </div>
      :doubtful_name(_, _) => {}
    }
    <PairLinks finding={finding}/>
    children()
  </article>
}

// What a form's change would raise, with the conflicts first. It has no verdict, since no form
// looks for every point for review, and `scope` says what it did look for.
pub view RaisedInForm(raised: [Finding], day: Date?, scope: Str) {
  <div>
    <h3 class="raised" role="status">{words.tally(raised, kind: "new ")}</h3>
    <small class="muted">{scope}</small>
  </div>
  for at, finding in raised.sorted_by(it => not it.is_conflict()) key at {
    <FindingCard finding={finding} day={day} is_in_form={true}/>
  }
}

view PairLinks(finding: Finding) {
  for at, pair in pairs.behind(firm.register, finding) key at {
    <div>
      <button class="small settle" on.click={desk.show_pair(pair)}>
        "Settle {words.pair(firm.register, pair)}"
      </button>
    </div>
  }
}

pub view VerdictBanner(verdict: Verdict, title: Str, children: view()) {
  <div class="verdict {verdict.name}" role="status">
    match verdict {
      :conflict => <Icon name={icons.octagon_alert}/>
      :review => <Icon name={icons.eye}/>
      :clear => <Icon name={icons.circle_check}/>
    }
    <div><strong>{title}</strong><p>children()</p></div>
  </div>
}
