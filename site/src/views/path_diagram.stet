// An ownership path, drawn from the common owner down to the client and the opponent.
import ../rules/findings { Clash }
import ../rules/guess { Guess }
import ../rules/ledger { CompanyId }
import ../rules/matter { Side }
import ../rules/paths { OwnershipPath, Step }
import ../rules/percent
import ../rules/snapshot { Party }
import ../state/firm
import ./words

pub view PathDiagram(clash: Clash, path: OwnershipPath) {
  <figure class="path" aria-label="Ownership path">
    <Node
      company={path.head}
      clash={clash}
      is_client={path.first.is_empty()}
      is_opponent={path.second.is_empty()}
    />
    <div class="legs" class.fork={not path.first.is_empty() and not path.second.is_empty()}>
      <Leg path={path} steps={path.first} clash={clash} side={:client}/>
      <Leg path={path} steps={path.second} clash={clash} side={:opponent}/>
    </div>
  </figure>
}

view Leg(path: OwnershipPath, steps: [Step], clash: Clash, side: Side) {
  if steps.is_empty() { return }
  <ol class="leg" aria-label="Down to the {side.name}">
    for at, step in steps key at {
      is_end = at == steps.size - 1
      <li>
        if step.is_guess() {
          <div class="edge guess"><b>"may be the same as"</b></div>
        } else {
          <Edge step={step} above={steps[..at].last()?.company else path.head} guess={path.guess}/>
        }
        <Node
          company={step.company}
          clash={clash}
          is_client={is_end and side == :client}
          is_opponent={is_end and side == :opponent}
        />
      </li>
    }
  </ol>
}

view Edge(step: Step, above: CompanyId, guess: Guess?) {
  <div class="edge" class.minority={not step.is_control}>
    <span>
      <b>{percent.show(step.share())}</b>
      if step.stakes.size > 1 { " combined" }
      if not step.is_control { " without control" }
    </span>
    for part, stake in step.itemized(above) key part {
      <small>
        if part > 0 { "+ " } {words.stake(firm.register, stake)}
        if step.guessed.has(stake) and guess is some(it) {
          <b class="guess">
            ", if {firm.register.name_of(it.first)} is {firm.register.name_of(it.second)}"
          </b>
        }
      </small>
    }
  </div>
}

view Node(company: CompanyId, clash: Clash, is_client: Bool, is_opponent: Bool) {
  <div class="node" class.client={is_client} class.opponent={is_opponent}>
    <span class="node-name">{firm.register.name_of(company)}</span>
    if is_client {
      <Role party={clash.client} side={:client} company={company}/>
    }
    if is_opponent {
      <Role party={clash.opponent} side={:opponent} company={company}/>
    }
  </div>
}

view Role(party: Party, side: Side, company: CompanyId) {
  is_sure = party.candidates.any(it => it.company == company and it.is_sure())

  <small class="role {side.name}">
    if not is_sure { "May be “{party.name}”. " }
    <b>
      if party.is_past { "Past client" } else { {side.label} }
    </b>
    " in {words.matters(firm.register, party)}"
  </small>
}
