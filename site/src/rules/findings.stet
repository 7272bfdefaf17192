// What a lawyer has to hear about, and how serious it is.
import time { Date }
import ./directory { Candidate }
import ./families { Tie }
import ./ledger { CompanyId }
import ./paths { OwnershipPath }
import ./percent { Percent }
import ./snapshot { Party }

pub type Verdict = conflict | review | clear

// `client_as` and `opponent_as` are the companies that the two parties' names were taken to mean.
pub data Clash {
  client: Party,
  opponent: Party,
  client_as: Candidate,
  opponent_as: Candidate,
  tie: Tie,
  path: OwnershipPath,
}

// The untraced shares in a party, and in the companies above it.
pub data Gap { party: Text, untraced: List<(CompanyId, Percent)> }

pub type Issue =
  | clash(Clash)
  | gap(Gap)
  | doubtful_name(typed: Text, candidate: Candidate)
  | unlisted(typed: Text)

pub data Finding { day: Date, issue: Issue }

pub fn Clash.is_sure(self) -> Bool { @client_as.is_sure() and @opponent_as.is_sure() }

pub fn Clash.is_conflict(self) -> Bool { @tie.is_control() and @is_sure() and not @client.is_past }

pub fn Finding.is_conflict(self) -> Bool { @issue is :clash(clash) and clash.is_conflict() }

pub fn verdict(findings: [Finding]) -> Verdict {
  claim (result == :clear) == findings.is_empty()
  claim (result == :conflict) == any finding in findings { finding.is_conflict() }

  if findings.is_empty() { return :clear }
  if findings.any(finding => finding.is_conflict()) { :conflict } else { :review }
}
