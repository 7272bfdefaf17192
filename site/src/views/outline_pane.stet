// The outline, in which each company is nested under the one that controls it.
import icons { Icon }
import locale
import extra/tree_view
import extra/tree_view/movable
import extra/viewers/trees
import widgets/toasts
import ../rules/ledger { CompanyId, Holder }
import ../rules/outline
import ../rules/screening { screen }
import ../rules/snapshot { Snapshot }
import ../state/desk
import ../state/firm
import ../state/proposed_deal
import ./company_field { CompanyField }
import ./company_row { CompanyRow }

// While a deal is being tried out, the outline shows the register as it would be afterward.
live shown = if proposed_deal.trial is some(trial) {
  Snapshot(trial.after, firm.directory, max(firm.day, trial.day))
} else {
  firm.now
}

live lines =
  Map.of(outline.lines(firm.register, @shown, screen(@shown)), it => (row_id(it.company), it))

fn row_id(company: CompanyId) -> Text { "{company}" }

pub view OutlinePane() {
  live content = trees.from_records(
    @lines.values(),
    line => trees.Item { id: row_id(line.company), label: line.name, starts_open: true },
    line => line.parent.map(row_id),
  )
  live tree = tree_view.tree(
    @content,
    selected: desk.selected.map(row_id),
    selects_branches: true,
    on.select: choose(value),
  )

  <section class="outline" aria-label="Ownership">
    <header class="pane-header">
      <h2>"Ownership"</h2>
      <Finder/>
      <button on.click={desk.open_form(:new_company("", :untraced))}>
        <Icon name={icons.plus}/>"Add company"
      </button>
    </header>
    <Hint/>
    <movable.Movable tree={@tree} label="Companies" into_leaves on.move={propose(value)}>
      view text(row) {
        if @lines.get(row.id) is some(line) { <CompanyRow line={line}/> }
      }
    </movable.Movable>
  </section>
}

view Hint() {
  if @lines.is_empty() {
    <p class="empty">
      "There are no companies yet. Add a parent first, and then its subsidiaries."
    </p>
  } else if proposed_deal.draft is none and firm.is_first_visit {
    <p class="hint">
      "This is a made-up sample. To try a deal, drag Pellam Sprinklers onto Northquay Ports."
    </p>
  } else if proposed_deal.trial is none {
    <p class="hint">"Drag a company onto a buyer to see which conflicts the deal would raise."</p>
  } else {
    <p class="hint trial">
      "As it would be on {locale.date(@shown.day)}, with a deal that isn't recorded yet."
    </p>
  }
}

view Finder() {
  var text = ""

  <div class="finder">
    <CompanyField
      label="Find a company"
      placeholder="Find by name"
      text={@text}
      on.input={@text = value}
      on.pick={
        @text = ""
        desk.show_company(value)
      }
    />
  </div>
}

fn choose(id: Str) { desk.show_company(id.to_int() else return) }

// A move into another row is a sale to that company, and one to the top is a flotation.
fn propose(move: movable.Move) {
  company = move.id.to_int() else return
  buyer = move.parent?.to_int()
  if buyer == @lines.get(move.id)?.parent {
    toasts.show("To propose a deal, drop the company on the middle of its buyer's row.")
  } else if buyer == outline.parent_of(firm.now.families, company) {
    proposed_deal.discard()
  } else {
    proposed_deal.begin(company, buyer.map(id => Holder.company(id)) else Holder.independent)
  }
}
