// Where each company sits in the outline, and what its row says.
import ./families { Families }
import ./findings { Finding, Verdict, verdict }
import ./ledger { CompanyId, Stake }
import ./paths { Step }
import ./register { Register }
import ./snapshot { Snapshot }

pub data Line {
  company: CompanyId,
  name: Text,
  parent: CompanyId?,
  // The stakes by which the parent controls it.
  holding: Step?,
  // The stakes of any other companies.
  other_stakes: List<Stake>,
  is_client: Bool,
  is_past_client: Bool,
  is_opponent: Bool,
  is_incomplete: Bool,
  // The worst of the clashes that it's at one end of.
  clash: Verdict,
}

pub fn lines(register: Register, now: Snapshot, findings: [Finding]) -> List<Line> {
  register.by_name().map(id => line(register, now, findings, id))
}

fn line(register: Register, now: Snapshot, findings: [Finding], company: CompanyId) -> Line {
  families = now.families
  parent = parent_of(families, company)
  holding = parent.map(head => paths.step(families, head, company))
  counted = holding?.stakes else []
  Line {
    company,
    name: register.name_of(company),
    parent,
    holding,
    other_stakes: families.chart.stakes[company].filter(
      it => it.holder is :company(_) and not counted.has(it)
    ),
    is_client: now.clients.any(it => it.is_company(company) and not it.is_past),
    is_past_client: now.clients.any(it => it.is_company(company) and it.is_past),
    is_opponent: now.opponents.any(it => it.is_company(company)),
    is_incomplete: not families.chart.incomplete_lineage(company).is_empty(),
    clash: verdict(findings.filter(it => it.is_clash_of(company))),
  }
}

// The nearest company that controls this one. With a threshold below 50% there can be several, and
// it's then the one with the most shares.
pub fn parent_of(families: Families, company: CompanyId) -> CompanyId? {
  claim if result is some(parent) { parent != company and families.controls(parent, company) }

  above = families.heads_over(company).filter(head => is_above(families, head, company))
  nearest = above.filter(head => not above.any(other => is_above(families, head, other)))
  nearest.max_by(head => paths.step(families, head, company).share())
}

// Of two companies that control each other, the one that was entered first goes on top.
fn is_above(families: Families, head: CompanyId, company: CompanyId) -> Bool {
  families.controls(head, company) and (head < company or not families.controls(company, head))
}
