// A snapshot's findings are the register's.
import ../directory { Directory }
import ../findings { Finding, names_untraced }
import ../ledger { CompanyId }
import ../meaning { AsOf }
import ../screening {
  are_findings_of, are_in_conflict, has_cause, has_each_gap, is_traced, misses_nothing, stay_apart,
}
import ../snapshot { Party, Snapshot }
import ./snapshot_lemmas { gaps_agree, pairs_agree }

pub proof fn screening_agrees(firm: AsOf, now: Snapshot, directory: Directory, found: [Finding]) {
  require now.shows(firm, directory) and misses_nothing(found, now)
  require every it in found { it.day == now.day and has_cause(it.issue, now) }
  claim are_findings_of(found, firm)

  gaps_agree(firm, now, directory)
  gaps_are_listed(firm, now, directory, found)
  prove every it in found { it.is_true_of(firm) } by { finding_is_true(firm, now, directory, it) }
  prove every client: CompanyId {
    every opponent: CompanyId {
      if firm.is_clash(client, opponent) { found.any(it => it.is_between(client, opponent)) }
    }
  } by {
    clash_is_listed(firm, now, directory, found, client, opponent)
  }
}

proof fn gaps_are_listed(firm: AsOf, now: Snapshot, directory: Directory, found: [Finding]) {
  require now.shows(firm, directory) and has_each_gap(found, now)
  claim names_untraced(found, firm)

  prove every it in now.clients + now.opponents {
    it.company() is some(company)
      and firm.register.is_name_of(company, it.name)
      and is_traced(now.families.chart, it) == firm.is_traced(company)
  }
}

proof fn finding_is_true(firm: AsOf, now: Snapshot, directory: Directory, finding: Finding) {
  require now.shows(firm, directory) and finding.day == now.day and has_cause(finding.issue, now)
  claim finding.is_true_of(firm)

  if finding.issue is :clash(it) {
    parties_agree(firm, now, directory, it.client, it.opponent)
  } else {
    gaps_agree(firm, now, directory)
  }
}

proof fn clash_is_listed(
  firm: AsOf,
  now: Snapshot,
  directory: Directory,
  found: [Finding],
  ours: CompanyId,
  theirs: CompanyId,
) {
  require now.shows(firm, directory) and misses_nothing(found, now) and firm.is_clash(ours, theirs)
  claim found.any(it => it.is_between(ours, theirs))

  client = now.clients.first_where(it => it.company() == ours) else return
  opponent = now.opponents.first_where(it => it.company() == theirs) else return
  parties_agree(firm, now, directory, client, opponent)
}

proof fn parties_agree(
  firm: AsOf,
  now: Snapshot,
  directory: Directory,
  client: Party,
  opponent: Party,
) {
  require now.shows(firm, directory) and now.clients.has(client) and now.opponents.has(opponent)
  claim client.company() is some(ours)
    and opponent.company() is some(theirs)
    and stay_apart(now, client, opponent) == not firm.is_clash(ours, theirs)
    and are_in_conflict(now.families, client, opponent) == firm.is_conflict(ours, theirs)

  prove client.is_from(firm.register, directory, firm.day, :client)
  prove opponent.is_from(firm.register, directory, firm.day, :opponent)

  (some(ours), some(theirs)) = (client.company(), opponent.company()) else return
  pairs_agree(firm, now, directory, client, opponent, ours, theirs)
}
