// How the page words what's in the register, and what it finds there.
import time { Date }
import ../rules/directory { Candidate }
import ../rules/findings { Clash, Finding, Gap }
import ../rules/guess { Guess }
import ../rules/ledger { CompanyId, Holder, Stake, Transfer }
import ../rules/mark { Pair }
import ../rules/percent { Percent }
import ../rules/policy { Policy }
import ../rules/register { Company, Register }
import ../rules/snapshot { Party }

pub fn holder(register: Register, who: Holder) -> Text {
  match who {
    :company(id) => register.name_of(id)
    :independent => "Independent holders"
    :untraced => "Untraced holders"
  }
}

pub fn stake(register: Register, held: Stake) -> Text {
  "{percent.show(held.share)} {holder(register, held.holder)}"
}

// The largest come first.
pub fn holders(register: Register, company: CompanyId, day: Date) -> Text {
  stakes = register.companies.get(company)?.ledger.stakes_on(day) else []
  stakes.sorted_by(it => -it.share).map(it => stake(register, it)).join(", ")
}

pub fn pair(register: Register, both: Pair) -> Text {
  "{register.name_of(both.first)} and {register.name_of(both.second)}"
}

pub fn matters(register: Register, party: Party) -> Text {
  if party.matters.is_empty() { return "the proposed matter" }
  party.matters.filter_map(id => register.matters.get(id)?.title).join(", ")
}

// As in "2 conflicts, 1 point for review". `kind` goes before each noun.
pub fn tally(found: [Finding], kind: Str = "") -> Text {
  conflicts = found.count(it => it.is_conflict())
  points = found.size - conflicts
  var parts = List<Text>()
  if conflicts > 0 {
    parts.push(conflicts.with_noun("{kind}conflict", "{kind}conflicts"))
  }

  if points > 0 {
    parts.push(points.with_noun("{kind}point", "{kind}points") + " for review")
  }

  if parts.is_empty() { "No {kind}conflicts" } else { parts.join(", ") }
}

pub fn thresholds(policy: Policy) -> Text {
  (control, significant) = (percent.show(policy.control), percent.show(policy.significant))
  "Control is over {control}, and stakes count from {significant}."
}

pub fn level(finding: Finding) -> Str {
  if finding.is_conflict() { "Conflict" } else { "Review" }
}

pub fn headline(finding: Finding) -> Text {
  match finding.issue {
    :clash(it) if it.client.name == it.opponent.name => "{it.client.name} is on both sides"
    :clash(it) => "{it.client.name} and {it.opponent.name}"
    :gap(gap) => "The ownership of {gap.party} is incomplete"
    :doubtful_name(typed, _) => "Confirm which company “{typed}” is"
    :unlisted(typed) => "“{typed}” isn't in the register"
  }
}

pub fn reason(register: Register, finding: Finding) -> Text {
  match finding.issue {
    :clash(clash) => clash_reason(register, clash)
    :gap(gap) => gap_reason(register, gap)
    :doubtful_name(typed, candidates) =>
      candidates.filter_map(it => likeness(register, typed, it)).join(" ")
    :unlisted(_) => "Nothing is known of its owners. Add the company and record who holds it."
  }
}

fn clash_reason(register: Register, clash: Clash) -> Text {
  var sentences = List<Text>()
  if likeness(register, clash.client.name, clash.client_as) is some(it) { sentences.push(it) }
  if likeness(register, clash.opponent.name, clash.opponent_as) is some(it) { sentences.push(it) }
  if clash.path.guess is some(guess) {
    sentences.push(
      "{records(register, guess.first, guess.second)} may be the same company, and are taken as one here."
    )
  }

  sentences.push(tie(register, clash))
  if clash.client.is_past {
    sentences.push(
      "The client's work closed within the firm's {register.policy.lookback_months}-month look-back."
    )
  }

  sentences.join(" ")
}

pub fn closer_tie(register: Register, guess: Guess) -> Text {
  "{records(register, guess.first, guess.second)} may be the same company, which could put both sides in one family."
}

// It may be a former name that makes the two look alike.
pub fn records(register: Register, a: CompanyId, b: CompanyId) -> Text {
  "{with_former_names(register, a)} and {with_former_names(register, b)}"
}

pub fn former_names(company: Company) -> Text { company.former_names.map(it => it.name).join(", ") }

fn with_former_names(register: Register, company: CompanyId) -> Text {
  former = if register.companies.get(company) is some(it) { former_names(it) } else { "" }
  register.name_of(company) + if former.is_empty() { "" } else { " (formerly {former})" }
}

fn tie(register: Register, clash: Clash) -> Text {
  client = register.name_of(clash.client_as.company)
  opponent = register.name_of(clash.opponent_as.company)
  match clash.tie {
    :same if clash.is_sure() => "The client and the opponent are the same company."
    :same => "They may be the same company."
    :family(head) if head == clash.client_as.company => "{client} controls {opponent}."
    :family(head) if head == clash.opponent_as.company => "{opponent} controls {client}."
    :family(head) => "{register.name_of(head)} controls both {client} and {opponent}."
    :holds(it) | :held_by(it) => {
      (head, held) = (register.name_of(it.head), register.name_of(it.through))
      threshold = percent.show(register.policy.significant)
      "The family of {head} has a stake in {held} that reaches the firm's {threshold} threshold."
    }
  }
}

fn likeness(register: Register, name: Str, candidate: Candidate) -> Text? {
  company = try register.companies.get(candidate.company)
  former = former_names(company)
  match candidate.likeness {
    :exact => none
    :former => "“{name}” is a former name of {company.name}."
    :similar if former.is_empty() => "“{name}” could be mistaken for {company.name}."
    :similar => "“{name}” could be mistaken for {company.name}, formerly {former}."
  }
}

fn gap_reason(register: Register, gap: Gap) -> Text {
  "No holder is known for {untraced(register, gap.untraced)}, so a tie can't be ruled out."
}

pub fn untraced(register: Register, parts: [(CompanyId, Percent)]) -> Text {
  parts.map(((id, share)) => "{percent.show(share)} of {register.name_of(id)}").join(" or ")
}

// What happened on a day, with the deals first.
pub fn events(register: Register, day: Date) -> List<Text> {
  var found = List<Text>()
  for _, company in register.companies {
    for transfer in company.ledger.transfers {
      if transfer.day == day { found.push(event(register, company.name, transfer)) }
    }
  }

  for _, matter in register.matters {
    if matter.opened == day { found.push("{matter.title} opens") }
    if matter.closed == day { found.push("{matter.title} closes") }
  }

  found
}

fn event(register: Register, company: Str, transfer: Transfer) -> Text {
  shares = "{percent.show(transfer.share)} of {company}"
  match (transfer.buyer, transfer.seller) {
    (:company(buyer), _) => "{register.name_of(buyer)} buys {shares}"
    (_, :company(seller)) => "{register.name_of(seller)} sells {shares}"
    (:independent, _) => "{shares} is traced"
    else => "{shares} becomes untraced"
  }
}
