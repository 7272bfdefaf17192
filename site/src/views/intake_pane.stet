// The conflict check for a proposed matter. The answer follows the names as they're typed.
import icons { Icon }
import ../rules/findings { verdict }
import ../rules/intake { check_matter }
import ../rules/matter { Side }
import ../state/desk
import ../state/firm
import ../state/proposed_matter
import ./company_field { CompanyField }
import ./finding_card { FindingCard, VerdictBanner }
import ./words

pub view IntakePane() {
  <section class="card">
    <h2>"Check a proposed matter"</h2>
    <div class="pair">
      for side in Side.all { <Names side={side}/> }
    </div>
    <footer class="row">
      if proposed_matter.matter is none {
        <small class="muted">"To open it, pick each name from the register."</small>
      }
      <button
        class="primary end"
        disabled={proposed_matter.matter is none}
        on.click={desk.open_form(:checked_matter(proposed_matter.matter else return))}
      >
        "Open the matter…"
      </button>
      <button on.click={proposed_matter.clear()}>"Start over"</button>
    </footer>
  </section>
  if proposed_matter.proposal.clients.is_empty() {
    <p class="muted">
      "Name the client, and any opponents, as you were given them. Former names and near misses are looked for too."
    </p>
  } else {
    <Answer/>
  }
}

view Names(side: Side) {
  entries = proposed_matter.entries.filter(it => it.side == side)

  <div class="labeled">
    <span><span class="badge {side.name}">{side.label}</span></span>
    for at, entry in entries {
      <div class="removable">
        <CompanyField
          label="{side.label} {at + 1}"
          placeholder="Company name"
          text={entry.name}
          on.input={proposed_matter.set_name(entry.id, value)}
          on.pick={proposed_matter.set_name(entry.id, firm.register.name_of(value))}
        />
        if entries.size > 1 {
          <button
            class="ghost icon"
            aria-label="Remove {side.name} {at + 1}"
            on.click={proposed_matter.remove(entry.id)}
          >
            <Icon name={icons.x}/>
          </button>
        }
      </div>
    }
    <div>
      <button class="link" on.click={proposed_matter.add(side)}>"Add another {side.name}"</button>
    </div>
  </div>
}

view Answer() {
  live found = check_matter(firm.register, firm.directory, proposed_matter.proposal, firm.today)

  <VerdictBanner
    verdict={verdict(@found)}
    title={if @found.is_empty() { "Clear" } else { words.tally(@found) }}
  >
    "Checked from today on, with any deals that have yet to complete. {words.thresholds(firm.register.policy)}"
  </VerdictBanner>
  for at, finding in @found key at { <FindingCard finding={finding} day={firm.today}/> }
}
