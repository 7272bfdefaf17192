// The outline, in which each company is nested under the one that controls it.
import icons { Icon }
import extra/tree_view
import extra/viewers/trees
import ../rules/outline { Line }
import ../rules/percent
import ../state/firm
import ./words

pub view OutlinePane() {
  live lines = outline.lines(firm.register, firm.now, firm.findings)
  live by_id = Map.of(@lines, line => ("{line.company}", line))
  live content = trees.from_records(
    @lines,
    line => trees.Item { id: "{line.company}", label: line.name, starts_open: true },
    line => line.parent.map(id => "{id}"),
  )
  live tree = tree_view.tree(@content, selects_branches: true)

  <section class="outline" aria-label="Ownership">
    <header class="pane-header">
      <h2>"Ownership"</h2>
    </header>
    <tree_view.Rows tree={@tree} label="Companies">
      view row(it) {
        <tree_view.TreeRow tree={@tree} row={it}>
          if @by_id.get(it.id) is some(line) { <CompanyRow line={line}/> }
        </tree_view.TreeRow>
      }
    </tree_view.Rows>
  </section>
}

view CompanyRow(line: Line) {
  <span class="company-row" class.top={line.parent is none}>
    if line.holding is some(holding) {
      <span class="share" class.combined={holding.stakes.size > 1}>
        {percent.show(holding.share())}
      </span>
    }
    <span class="name">{line.name}</span>
    <span class="note">{note(line)}</span>
    if line.is_incomplete { <span class="badge warning">"Owners incomplete"</span> }
    if line.is_client { <span class="badge client">"Client"</span> }
    if line.is_past_client { <span class="badge">"Past client"</span> }
    if line.is_opponent { <span class="badge opponent">"Opponent"</span> }
    match line.clash {
      :conflict => <span
        class="flag conflict"
        role="img"
        aria-label="In conflict"
        data-tip="In conflict"
      >
        <Icon name={icons.octagon_alert}/>
      </span>
      :review => <span class="flag review" role="img" aria-label="For review" data-tip="For review">
        <Icon name={icons.eye}/>
      </span>
      :clear => <span class="flag"></span>
    }
  </span>
}

// The stakes that the nesting doesn't show.
fn note(line: Line) -> Text {
  parts = line.holding?.stakes else []
  shown = if parts.size > 1 { parts + line.other_stakes } else { line.other_stakes }
  shown.map(stake => words.stake(firm.register, stake)).join(", ")
}
