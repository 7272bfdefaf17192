// What one row of the outline shows.
import icons { Icon }
import ../rules/findings { Verdict }
import ../rules/outline { Line }
import ../rules/percent
import ../state/firm
import ./words

pub view CompanyRow(line: Line) {
  <span class="company-row" class.top={line.parent is none}>
    if line.holding is some(holding) {
      <span class="share" class.combined={holding.stakes.size > 1}>
        {percent.show(holding.share())}
      </span>
    }
    <span class="name">{line.name}</span>
    <span class="note">{note(line)}</span>
    if line.is_incomplete { <span class="badge warning">"Owners incomplete"</span> }
    if line.is_client { <span class="badge client">"Client"</span> }
    if line.is_past_client { <span class="badge">"Past client"</span> }
    if line.is_opponent { <span class="badge opponent">"Opponent"</span> }
    <Flag clash={line.clash}/>
  </span>
}

view Flag(clash: Verdict) {
  if clash == :clear {
    <span class="flag"></span>
  } else {
    label = if clash == :conflict { "In conflict" } else { "For review" }
    <span class="flag {clash.name}" role="img" aria-label={label} data-tip={label}>
      <Icon name={if clash == :conflict { icons.octagon_alert } else { icons.eye }}/>
    </span>
  }
}

// The stakes that the nesting doesn't show.
fn note(line: Line) -> Text {
  parts = line.holding?.stakes else []
  stakes = if parts.size > 1 { parts + line.other_stakes } else { line.other_stakes }
  stakes.map(stake => words.stake(firm.register, stake)).join(", ")
}
