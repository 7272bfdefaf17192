// Which of the lawyers' decisions stands on each finding.
import ./decision { Decision, Facts }
import ./directory { Directory }
import ./findings { Finding }
import ./register { Register }

pub fn with_decisions(
  register: Register,
  directory: Directory,
  found: [Finding],
) -> List<(Finding, Decision?)> {
  found.map(finding => (finding, decision_on(register, finding)))
}

// Earlier decisions are kept, but the latest is the one that stands.
fn decision_on(register: Register, finding: Finding) -> Decision? {
  :clash(clash) = finding.issue else return none
  facts = Facts(clash)
  register.decisions.last_where(it => it.applies_to(facts))
}
