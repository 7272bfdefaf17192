// The chains of ownership that explain a tie to a lawyer.
import json { Json }
import ./chart { is_held_by, total_held }
import ./families { Families, Interest, Tie, is_full }
import ./guess { Guess }
import ./ledger { CompanyId, Stake }
import ./percent { Percent }

// A company on the way down, with the stakes that the head's group has in it, largest first.
// `guessed` are those of the stakes whose holders are only in the group by a guess.
pub data Step {
  company: CompanyId,
  stakes: List<Stake>,
  is_control: Bool,
  guessed: List<Stake> = [],
}

pub Step is Json

// From `head`, one leg leads down to each of two companies. The head's own leg is empty.
pub data OwnershipPath {
  head: CompanyId,
  first: List<Step>,
  second: List<Step>,
  guess: Guess? = none,
}

pub OwnershipPath is Json

pub fn Step.share(self) -> Percent { @stakes.sum(stake => stake.share) }

// The step from one record to another that may be the same company needs no shares.
pub fn Step.is_guess(self) -> Bool { @stakes.is_empty() }

// The stakes to list under the step's total, each with its holder's name. `above` is the company
// that's drawn just above the step, which any other stake would be taken to belong to.
pub fn Step.itemized(self, above: CompanyId) -> List<Stake> {
  claim every stake in @stakes { result.has(stake) or stake.holder == :company(above) }
  claim result.is_empty() or result == @stakes

  if @stakes.all(stake => stake.holder == :company(above)) { [] } else { @stakes }
}

fn OwnershipPath.is_control(self) -> Bool {
  @first.all(it => it.is_control) and @second.all(it => it.is_control)
}

// This tie is at least as close as the other, and needs no guess that the other doesn't.
pub fn OwnershipPath.covers(self, other: OwnershipPath) -> Bool {
  (@is_control() or not other.is_control()) and (@guess is none or @guess == other.guess)
}

spec fn Step.total(self) -> Percent { @stakes.sum(stake => stake.share) }

// The step has just the stakes that the head's group holds in its company, each of them once.
spec fn Step.is_holding_of(self, families: Families, head: CompanyId) -> Bool {
  opaque

  families.groups.get(head) is some(group)
    and families.chart.stakes.get(@company) is some(all)
    and is_permutation(@stakes, all.filter(stake => is_held_by(stake, group.members)))
    and @total() == total_held(all, group.members)
    and @is_control == group.members.has(@company)
}

// The company above has one of the step's stakes, or else the two are the records of the guess.
spec fn Step.hangs_from(self, families: Families, head: CompanyId, above: CompanyId) -> Bool {
  opaque

  @is_control
    and if @is_guess() {
      families.guess?.other(@company) == above
    } else {
      @is_holding_of(families, head) and any stake in @stakes { stake.holder == :company(above) }
    }
}

spec fn end_of(head: CompanyId, steps: [Step]) -> CompanyId { steps.last()?.company else head }

// The steps are an unbroken chain of control, from the head down to the company.
spec fn is_chain(families: Families, head: CompanyId, steps: [Step], company: CompanyId) -> Bool {
  end_of(head, steps) == company
    and every at, it in steps { it.hangs_from(families, head, end_of(head, steps[..at])) }
}

// They're a significant stake of the head's group, and then such a chain.
spec fn is_stake_and_chain(
  families: Families,
  head: CompanyId,
  steps: [Step],
  company: CompanyId,
) -> Bool {
  opaque

  steps.first() is some(stake)
    and stake.is_holding_of(families, head)
    and not stake.is_control
    and stake.total() >= families.policy.significant
    and is_chain(families, stake.company, steps[1..], company)
}

// The path is made of the chart's own stakes, and reaches both companies in the way that the tie
// says.
pub spec fn OwnershipPath.shows(
  self,
  families: Families,
  tie: Tie,
  a: CompanyId,
  b: CompanyId,
) -> Bool {
  opaque

  @guess == families.guess and match tie {
    :same | :family(_) =>
      is_chain(families, @head, @first, a) and is_chain(families, @head, @second, b)
    :holds(_) =>
      is_chain(families, @head, @first, a) and is_stake_and_chain(families, @head, @second, b)
    :held_by(_) =>
      is_stake_and_chain(families, @head, @first, a) and is_chain(families, @head, @second, b)
  }
}

pub fn explain(families: Families, tie: Tie, a: CompanyId, b: CompanyId) -> OwnershipPath {
  proved require families.is_tie(tie, a, b)
  claim result.guess == families.guess
  claim result.shows(families, tie, a, b)

  path = match tie {
    :same => OwnershipPath { head: a, first: [], second: [] }
    :family(head) => OwnershipPath {
      head,
      first: leg(families, head, a),
      second: leg(families, head, b),
    }
    :holds(it) => OwnershipPath {
      head: it.head,
      first: leg(families, it.head, a),
      second: minority_leg(families, it, b),
    }
    :held_by(it) => OwnershipPath {
      head: it.head,
      first: minority_leg(families, it, a),
      second: leg(families, it.head, b),
    }
  }

  OwnershipPath { ..path, guess: families.guess }
}

pub fn step(families: Families, head: CompanyId, company: CompanyId) -> Step {
  claim result.company == company and result.is_holding_of(families, head)

  group = families.groups[head]
  stakes = families.chart.stakes[company].filter(stake => is_held_by(stake, group.members))
  Step {
    company,
    stakes: stakes.sorted_by(stake => -stake.share),
    is_control: group.members.has(company),
    guessed: stakes.filter(stake => is_held_by(stake, group.guessed)),
  }
}

// Every combined holding of a company and its subsidiaries.
pub fn holdings(families: Families, head: CompanyId) -> List<Step> {
  if not families.groups.has(head) { return [] }
  others = families.chart.stakes.keys().filter(company => company != head)
  others.map(company => step(families, head, company)).filter(it => not it.stakes.is_empty())
}

// Follows the largest stake at each level. It only climbs to a member that joined the group
// earlier, so it reaches the head even where companies hold each other.
fn leg(families: Families, head: CompanyId, company: CompanyId) -> List<Step> {
  claim is_chain(families, head, result, company)

  if company == head { return [] }
  if families.groups[head].guessed.first() == company
      and families.guess?.other(company) is some(other) {
    return leg(families, head, other) + [Step { company, stakes: [], is_control: true }]
  }

  members = families.groups[head].members
  earlier = members[..members.find(company) else panic("the head controls this company")]
  last = step(families, head, company)
  some(:company(holder)) = last.stakes.first_where(stake => is_held_by(stake, earlier))?.holder
    else panic("each member is controlled by earlier ones")
  leg(families, head, holder) + [last]
}

fn minority_leg(families: Families, interest: Interest, company: CompanyId) -> List<Step> {
  proved require families.groups.has(interest.head)
  proved require families.groups[interest.head].minorities.has(interest.through)
  claim is_stake_and_chain(families, interest.head, result, company)

  stake = step(families, interest.head, interest.through)
  prove is_full(families.chart, families.policy, families.groups[interest.head])
  [stake] + leg(families, interest.through, company)
}
