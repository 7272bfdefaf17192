// All that the firm's matters raise on the day that's being read.
import locale
import ../rules/findings { verdict }
import ../rules/standing { with_decisions }
import ../state/firm
import ./decisions { DecisionLine }
import ./finding_card { FindingCard, VerdictBanner }
import ./words

pub view ConflictsPane() {
  live listed = with_decisions(firm.register, firm.directory, firm.findings)

  clients = firm.now.clients.size.with_noun("client", "clients")
  opponents = firm.now.opponents.size.with_noun("opponent", "opponents")

  <VerdictBanner verdict={verdict(firm.findings)} title={words.tally(firm.findings)}>
    "Among {clients} and {opponents} on {locale.date(firm.day)}."
  </VerdictBanner>
  for at, (finding, decided) in @listed key at {
    <FindingCard finding={finding} day={firm.day}>
      if finding.issue is :clash(clash) { <DecisionLine clash={clash} decided={decided}/> }
    </FindingCard>
  }
}
