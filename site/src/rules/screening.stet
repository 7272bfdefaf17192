// Sets clients against opponents, and looks above both for ownership that's incomplete.
import time { Date }
import ./chart { Chart }
import ./directory { Candidate, Directory }
import ./families { Families, Tie }
import ./findings { Clash, Finding, Gap, Issue, has_gap, names_untraced, verdict }
import ./guess { Guesses }
import ./ledger { CompanyId }
import ./meaning { AsOf }
import ./paths
import ./percent { Percent }
import ./proofs/screening_lemmas { screening_agrees }
import ./register { Register }
import ./snapshot { Party, Snapshot }

pub fn findings_on(register: Register, directory: Directory, day: Date) -> List<Finding> {
  claim if directory.is_from(register) { are_findings_of(result, AsOf { register, day }) }

  screen(Snapshot(register, directory, day))
}

// All that the firm's own matters raise on one day, with the conflicts first.
pub fn screen(snapshot: Snapshot) -> List<Finding> {
  claim every firm: AsOf {
    every directory: Directory {
      if snapshot.shows(firm, directory) { are_findings_of(result, firm) }
    }
  }

  claim every it in result { has_cause(it.issue, snapshot) }

  found = unsorted_findings(snapshot).sorted_by(it => not it.is_conflict())
  prove every firm: AsOf {
    every directory: Directory {
      if snapshot.shows(firm, directory) { are_findings_of(found, firm) }
    }
  } by {
    screening_agrees(firm, snapshot, directory, found)
  }

  found
}

fn unsorted_findings(now: Snapshot) -> List<Finding> {
  claim misses_nothing(result, now)
  claim every it in result { it.day == now.day and has_cause(it.issue, now) }

  issues =
    clashes(now, now.clients, now.opponents) + gaps(now.families.chart, now.clients + now.opponents)
  prove every issue in issues { has_cause(issue, now) }
  issues.map(issue => Finding { day: now.day, issue })
}

// Each finding is true, no pair that clashes is missed, and each untraced party has a gap.
pub spec fn are_findings_of(found: [Finding], firm: AsOf) -> Bool {
  opaque

  firm.has_families()
    and (every it in found { it.is_true_of(firm) })
    and (has_gap(found) or not firm.has_untraced_party())
    and names_untraced(found, firm)
    and every client: CompanyId {
      every opponent: CompanyId {
        if firm.is_clash(client, opponent) { found.any(it => it.is_between(client, opponent)) }
      }
    }
}

// So the Conflicts tab's verdict is the one that README.md's table gives.
pub proof fn verdict_follows_the_register(found: [Finding], firm: AsOf) {
  require are_findings_of(found, firm)
  claim (verdict(found) == :conflict) == firm.has_conflict()
  claim (verdict(found) == :clear) == not (firm.has_clash() or firm.has_untraced_party())
}

pub spec fn misses_nothing(found: [Finding], now: Snapshot) -> Bool {
  (every client in now.clients {
    every opponent in now.opponents {
      stay_apart(now, client, opponent) or found.any(it => lists(it.issue, client, opponent))
    }
  })
    and (are_all_traced(now) or has_gap(found))
    and has_each_gap(found, now)
}

pub spec fn has_each_gap(found: [Finding], now: Snapshot) -> Bool {
  opaque

  every party in now.clients + now.opponents {
    is_traced(now.families.chart, party) or found.any(it => it.issue.is_gap_of(party.name))
  }
}

pub spec fn has_cause(issue: Issue, now: Snapshot) -> Bool {
  is_clash_among(issue, now, now.clients, now.opponents)
    or (issue is :gap(_) and not are_all_traced(now))
}

pub spec fn are_all_traced(now: Snapshot) -> Bool {
  opaque

  (every it in now.clients { is_traced(now.families.chart, it) })
    and every it in now.opponents { is_traced(now.families.chart, it) }
}

// It's about two of these parties that may be tied, and has the right level and paths.
pub spec fn is_clash_among(
  issue: Issue,
  now: Snapshot,
  clients: [Party],
  opponents: [Party],
) -> Bool {
  opaque

  issue is :clash(it)
    and clients.has(it.client)
    and opponents.has(it.opponent)
    and not stay_apart(now, it.client, it.opponent)
    and it.is_conflict() == are_in_conflict(now.families, it.client, it.opponent)
    and it.has_true_paths(now)
    and it.hides_nothing(now)
}

// There's no tie between any two companies that these parties might be.
spec fn are_apart(now: Snapshot, families: Families, client: Party, opponent: Party) -> Bool {
  every ours in client.candidates {
    every theirs in opponent.candidates {
      not now.ties(families, client.taken_for(ours), opponent.taken_for(theirs))
    }
  }
}

// Nor is there one under any guess.
pub spec fn stay_apart(now: Snapshot, client: Party, opponent: Party) -> Bool {
  opaque

  every ours in client.candidates {
    every theirs in opponent.candidates {
      not now.may_be_tied(client.taken_for(ours), opponent.taken_for(theirs))
    }
  }
}

pub spec fn are_in_conflict(families: Families, client: Party, opponent: Party) -> Bool {
  opaque

  not client.is_past and any ours in client.candidates {
    any theirs in opponent.candidates {
      ours.is_sure() and theirs.is_sure() and families.are_family(ours.company, theirs.company)
    }
  }
}

pub spec fn any_conflict(now: Snapshot, clients: [Party], opponents: [Party]) -> Bool {
  opaque

  any client in clients {
    any opponent in opponents { are_in_conflict(now.families, client, opponent) }
  }
}

pub spec fn reports(issue: Issue, client: Party, opponent: Party) -> Bool {
  issue is :clash(it) and it.is_conflict() and it.client == client and it.opponent == opponent
}

pub spec fn lists(issue: Issue, client: Party, opponent: Party) -> Bool {
  issue is :clash(it) and it.client == client and it.opponent == opponent
}

pub fn clashes(now: Snapshot, clients: [Party], opponents: [Party]) -> List<Issue> {
  claim result.is_empty() == every client in clients {
    every opponent in opponents { stay_apart(now, client, opponent) }
  }

  // A pair that may be tied is listed, whatever else is.
  claim every client in clients {
    every opponent in opponents {
      stay_apart(now, client, opponent) or result.any(it => lists(it, client, opponent))
    }
  }

  // A client and an opponent in one family are never passed off as a mere point for review.
  claim every client in clients {
    every opponent in opponents {
      not are_in_conflict(now.families, client, opponent)
        or result.any(it => reports(it, client, opponent))
    }
  }

  claim result.any(it => it.is_conflict()) == any_conflict(now, clients, opponents)

  // Each is true. So it's only a conflict if the two are in conflict, and never for a similar name.
  claim every issue in result { is_clash_among(issue, now, clients, opponents) }

  // Few guesses bear on any one party, so each pair is only tried under those that bear on both.
  by_opponent = opponents.map(it => guesses_about(now, it))
  var found = List<Issue>()
  for client in clients {
    ours = guesses_about(now, client).keys()
    for at, opponent in opponents {
      guesses = in_both(ours, by_opponent[at])
      if worst_clash(now, guesses, client, opponent) is some(clash) { found.push(:clash(clash)) }
    }
  }

  found
}

fn in_both(ours: [Int], theirs: Set<Int>) -> List<Int> {
  claim every at: Int { result.has(at) == (ours.has(at) and theirs.has(at)) }

  ours.filter(it => theirs.has(it))
}

// The positions in `now.supposed` of the guesses that bear on a party.
fn guesses_about(now: Snapshot, party: Party) -> Set<Int> {
  claim every at: Int {
    result.has(at) == (0 <= at < now.supposed.size and bears_on(now.supposed[at], party))
  }

  var found = Set<Int>()
  for at, families in now.supposed {
    if bears_on(families, party) { found.add(at) }
  }

  found
}

fn bears_on(supposed: Families, party: Party) -> Bool {
  claim result == any it in party.candidates {
    any head: CompanyId { supposed.controls(head, it.company) }
  }

  party.candidates.any(it => not supposed.heads_over(it.company).is_empty())
}

spec fn bear_on_both(now: Snapshot, guesses: [Int], client: Party, opponent: Party) -> Bool {
  every at: Int {
    guesses.has(at)
      == (0 <= at < now.supposed.size
        and bears_on(now.supposed[at], client)
        and bears_on(now.supposed[at], opponent))
  }
}

fn worst_clash(now: Snapshot, guesses: [Int], client: Party, opponent: Party) -> Clash? {
  proved require bear_on_both(now, guesses, client, opponent)
  claim if result is some(it) { it.client == client and it.opponent == opponent }
  claim if result is some(it) { it.has_true_paths(now) }
  claim if result is some(it) { it.hides_nothing(now) }
  claim (result is none) == stay_apart(now, client, opponent)
  claim (result is some(clash) and clash.is_conflict())
    == are_in_conflict(now.families, client, opponent)

  prove every at in 0..now.supposed.size {
    guesses.has(at) or are_apart(now, now.supposed[at], client, opponent)
  }

  prove stay_apart(now, client, opponent)
    == (are_apart(now, now.families, client, opponent)
      and every at in guesses { are_apart(now, now.supposed[at], client, opponent) })

  // No mark bears on the companies that were named.
  prove every ours in client.candidates {
    every theirs in opponent.candidates {
      if ours.is_sure()
          and theirs.is_sure()
          and now.families.are_family(ours.company, theirs.company) {
        now.ties(now.families, client.taken_for(ours), opponent.taken_for(theirs))
      }
    }
  }

  // A tie that's on the chart comes first, so that no guess can take its place or its decision.
  clash = try (recorded_clash(now, client, opponent)
    else guessed_clash(now, guesses, client, opponent, Search.all))
  if clash.tie.is_control() { return clash }
  closer = guessed_clash(now, guesses, client, opponent, [:sure_control, :any_control])
  Clash { ..clash, closer: closer?.path }
}

// Parties with many lookalikes may be tied in thousands of ways, so each search stops at its first.
// Those that take the parties' own names as they are come first, and then the closest.
table Search   | needs_sure_names: Bool | needs_control: Bool {
  sure_control | true                   | true
  sure_tie     | true                   | false
  any_control  | false                  | true
  any_tie      | false                  | false
}

fn recorded_clash(now: Snapshot, client: Party, opponent: Party) -> Clash? {
  claim (result is none) == are_apart(now, now.families, client, opponent)
  claim if result is some(it) {
    is_plain_clash(it, client, opponent)
      and it.is_shown_in(now, now.families)
      and it.hides_nothing(now)
  }

  loosest = try first_clash(now, now.families, client, opponent, :any_tie)
  first_clash(now, now.families, client, opponent, :sure_control)
    else first_clash(now, now.families, client, opponent, :sure_tie)
    else first_clash(now, now.families, client, opponent, :any_control)
    else loosest
}

fn guessed_clash(
  now: Snapshot,
  guesses: [Int],
  client: Party,
  opponent: Party,
  searches: [Search],
) -> Clash? {
  proved require every at in guesses { 0 <= at < now.supposed.size }
  claim if result is some(it) {
    is_plain_clash(it, client, opponent)
      and it.is_guessed_in(now)
      and it.path.guess is not none
      and (it.tie.is_control() or searches.any(search => not search.needs_control))
  }

  claim if searches.has(:any_tie) {
    (result is none) == every at in guesses { are_apart(now, now.supposed[at], client, opponent) }
  }

  for search in searches {
    for at in guesses {
      supposed = now.supposed[at]
      if search.needs_control and not may_share_a_head(supposed, client, opponent) { continue }
      if first_clash(now, supposed, client, opponent, search) is some(clash) { return clash }
    }
  }

  none
}

// This is far quicker than trying each of one party's candidates with each of the other's.
fn may_share_a_head(families: Families, client: Party, opponent: Party) -> Bool {
  ours = Set.of(client.candidates.flat_map(it => families.heads_over(it.company)))
  opponent.candidates.any(it => families.heads_over(it.company).any(head => ours.has(head)))
}

fn first_clash(
  now: Snapshot,
  families: Families,
  client: Party,
  opponent: Party,
  search: Search,
) -> Clash? {
  claim if result is some(it) {
    is_plain_clash(it, client, opponent)
      and it.is_shown_in(now, families)
      and it.path.guess == families.guess
      and it.tie.is_control() == families.are_family(it.client_as.company, it.opponent_as.company)
      and search.wants(now, families, client, it.client_as, opponent, it.opponent_as)
  }

  claim if result is none and (families.guess is none or not search.needs_control) {
    every ours in client.candidates {
      every theirs in opponent.candidates {
        not search.wants(now, families, client, ours, opponent, theirs)
      }
    }
  }

  for at, client_as in client.candidates {
    invariant if families.guess is none or not search.needs_control {
      every ours in client.candidates[..at] {
        every theirs in opponent.candidates {
          not search.wants(now, families, client, ours, opponent, theirs)
        }
      }
    }

    if not search.allows(client_as) { continue }

    // Marks may rule out every tie, so a search has to be quick even if it finds none.
    if families.guess is not none and families.heads_over(client_as.company).is_empty() {
      prove every other: CompanyId {
        other == client_as.company or not families.are_tied(client_as.company, other)
      }

      prove every theirs in opponent.candidates {
        not search.wants(now, families, client, client_as, opponent, theirs)
      }

      continue
    }

    for opponent_as in opponent.candidates {
      if not search.allows(opponent_as) { continue }
      (ours, theirs) = (client_as.company, opponent_as.company)
      if families.guess is not none and ours == theirs { continue }
      tie = search.tie(now, families, ours, theirs) else continue
      guesses = Guesses {
        client: client.taken_for(client_as),
        opponent: opponent.taken_for(opponent_as),
        other: families.guess,
      }

      if guesses.go_against(now.marked) { continue }
      path = paths.explain(families, tie, ours, theirs)
      return Clash { client, opponent, client_as, opponent_as, tie, path }
    }
  }

  none
}

fn Search.allows(self, candidate: Candidate) -> Bool {
  candidate.is_sure() or not @needs_sure_names
}

fn Search.tie(self, now: Snapshot, families: Families, a: CompanyId, b: CompanyId) -> Tie? {
  claim if result is some(tie) {
    families.is_tie(tie, a, b) and tie.is_control() == families.are_family(a, b)
  }

  claim if result is not none { @finds(families, a, b) }
  claim if result is none and (families.guess is none or not @needs_control) {
    not @finds(families, a, b)
  }

  tie = try families.tie(a, b)
  if not @needs_control { return tie }

  // A guess adds nothing to two companies that are one family without it.
  if families.guess is not none and now.families.tie(a, b)?.is_control() == true { return none }
  if tie.is_control() { tie } else { none }
}

spec fn Search.finds(self, families: Families, a: CompanyId, b: CompanyId) -> Bool {
  if @needs_control { families.are_family(a, b) } else { families.are_tied(a, b) }
}

spec fn Search.wants(
  self,
  now: Snapshot,
  families: Families,
  client: Party,
  ours: Candidate,
  opponent: Party,
  theirs: Candidate,
) -> Bool {
  @allows(ours)
    and @allows(theirs)
    and @finds(families, ours.company, theirs.company)
    and now.ties(families, client.taken_for(ours), opponent.taken_for(theirs))
}

spec fn is_plain_clash(it: Clash, client: Party, opponent: Party) -> Bool {
  it.client == client and it.opponent == opponent and it.closer is none
}

// Every share is accounted for, in the party and in each company above it.
pub spec fn is_traced(chart: Chart, party: Party) -> Bool {
  every candidate in party.candidates {
    not candidate.is_sure() or chart.is_traced(candidate.company)
  }
}

pub fn gaps(chart: Chart, parties: [Party]) -> List<Issue> {
  claim result.is_empty() == every party in parties { is_traced(chart, party) }
  claim every issue in result { issue is :gap(_) }
  claim every party in parties {
    is_traced(chart, party) or result.any(it => it.is_gap_of(party.name))
  }

  var found = List<Issue>()
  for party in parties {
    gap = gap_of(chart, party) else continue

    // A company may be both a client and an opponent.
    if not found.has(gap) { found.push(gap) }
  }

  found
}

pub fn gap_of(chart: Chart, party: Party) -> Issue? {
  claim (result is none) == is_traced(chart, party)
  claim if result is some(issue) { issue.is_gap_of(party.name) }

  var found = List<(CompanyId, Percent)>()
  for candidate in party.candidates {
    if candidate.is_sure() { found.append(chart.incomplete_lineage(candidate.company)) }
  }

  if found.is_empty() { none } else { :gap(Gap { party: party.name, untraced: found }) }
}
