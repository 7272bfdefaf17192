// The conflict check for a matter that the firm has been asked to take on.
import time { Date }
import ./directory { Directory }
import ./findings { Finding, Issue, add_new }
import ./names { Name }
import ./register { Register }
import ./screening { clashes, gaps, is_traced, stay_apart }
import ./snapshot { Party, Snapshot }

// The names are as someone typed them.
pub data Proposal { clients: List<Text>, opponents: List<Text> }

// A matter lasts, so this also looks at each later day on which a recorded deal or matter changes
// things. Each finding has the first day that it applies.
pub fn check_matter(
  register: Register,
  directory: Directory,
  proposal: Proposal,
  start: Date,
) -> List<Finding> {
  claim result.is_empty() == every day in register.days_from(start) {
    check_on(
      Snapshot(register, directory, day),
      parties(directory, proposal.clients),
      parties(directory, proposal.opponents),
    ).is_empty()
  }

  clients = parties(directory, proposal.clients)
  opponents = parties(directory, proposal.opponents)
  var found = List<Finding>()
  for day in register.days_from(start) {
    issues = check_on(Snapshot(register, directory, day), clients, opponents)
    add_new(edit found, issues.map(issue => Finding { day, issue }))
  }

  found.sorted_by(it => not it.is_conflict())
}

fn parties(directory: Directory, typed: [Text]) -> List<Party> {
  typed.map(name => Party { name: names.tidy(name), candidates: directory.look_up(Name(name)) })
}

// The name is a company's current one, and there's no other company that it might mean.
spec fn is_identified(party: Party) -> Bool {
  not party.candidates.is_empty() and every it in party.candidates { it.likeness == :exact }
}

// Untraced shares above either party might belong to the other, so both have to be traced.
spec fn are_clear(now: Snapshot, clients: [Party], opponents: [Party]) -> Bool {
  every client in clients {
    every opponent in opponents {
      stay_apart(now, client, opponent)
        and is_traced(now.families.chart, client)
        and is_traced(now.families.chart, opponent)
    }
  }
}

fn check_on(now: Snapshot, clients: [Party], opponents: [Party]) -> List<Issue> {
  claim result.is_empty()
    == ((every it in clients { is_identified(it) and is_traced(now.families.chart, it) })
      and (every it in opponents { is_identified(it) and is_traced(now.families.chart, it) })
      and are_clear(now, clients, opponents)
      and are_clear(now, clients, now.opponents)
      and are_clear(now, now.clients, opponents))

  chart = now.families.chart
  var issues = clashes(now, clients, opponents)
    + clashes(now, clients, now.opponents)
    + clashes(now, now.clients, opponents)
  issues += name_doubts(clients) + name_doubts(opponents)
  issues += gaps(chart, clients) + gaps(chart, opponents)
  if not clients.is_empty() { issues += gaps(chart, now.opponents) }
  if not opponents.is_empty() { issues += gaps(chart, now.clients) }
  issues
}

fn name_doubts(named: [Party]) -> List<Issue> {
  claim result.is_empty() == every party in named { is_identified(party) }

  var issues = List<Issue>()
  for party in named {
    if party.candidates.is_empty() { issues.push(:unlisted(party.name)) }
    doubtful = party.candidates.filter(it => it.likeness != :exact)
    if not doubtful.is_empty() { issues.push(:doubtful_name(party.name, doubtful)) }
  }

  issues
}
