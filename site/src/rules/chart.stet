// Who holds what on one day, and the control that follows from it.
import ./ledger { CompanyId, Stake }
import ./links { Links }
import ./percent { Percent }
import ./policy { ControlThreshold }

// `portfolios` lists the companies that each one has a stake in, so that finding a group doesn't
// mean looking at every company.
pub type Chart { pub readonly stakes: Map<CompanyId, List<Stake>>, portfolios: Links }
  claim every company, held in @stakes { is_indexed(@portfolios, company, held) }
  claim every _, held in @stakes { are_positive(held) }

pub spec fn are_positive(stakes: [Stake]) -> Bool {
  opaque

  every stake in stakes { stake.share > 0 }
}

spec fn is_indexed(portfolios: Links, company: CompanyId, held: [Stake]) -> Bool {
  every stake in held {
    if stake.holder is :company(holder) { portfolios.has(holder, company) }
  }
}

pub fn Chart.new(take stakes: Map<CompanyId, List<Stake>>) -> Chart {
  proved require every _, held in stakes { are_positive(held) }
  claim identical(result.stakes, old stakes)

  var portfolios = Links()
  for company, held in stakes { portfolios.add(holders(held), company) }

  Chart { stakes, portfolios }
}

fn holders(stakes: [Stake]) -> List<CompanyId> {
  claim every stake in stakes {
    if stake.holder is :company(holder) { result.has(holder) }
  }

  var found = List<CompanyId>()
  add_holders(edit found, stakes)
  found
}

// The companies in which any of the members has a stake.
pub fn Chart.held_by(self, members: [CompanyId]) -> List<CompanyId> {
  claim every company, stakes in @stakes { result.has(company) or total_held(stakes, members) == 0 }

  var found = List<CompanyId>()
  for member in members { found.extend(@portfolios.from(member)) }

  prove every company, stakes in @stakes {
    found.has(company) or every stake in stakes { not is_held_by(stake, members) }
  }

  found
}

pub fn is_held_by(stake: Stake, members: [CompanyId]) -> Bool {
  stake.holder is :company(holder) and members.has(holder)
}

// The combined holding of several companies. The sum goes over the stakes, and not over the routes
// that lead to them, so a stake counts once and in full however its holder is controlled.
pub fn combined(stakes: [Stake], members: [CompanyId]) -> Percent {
  claim result == total_held(stakes, members)

  stakes.sum(stake => if is_held_by(stake, members) { stake.share } else { 0 })
}

// The claims have a sum of their own, so a slip in `combined` or `is_held_by` can't change them
// too.
pub spec fn total_held(stakes: [Stake], members: [CompanyId]) -> Percent {
  stakes.sum(it => if it.holder is :company(id) and members.has(id) { it.share } else { 0 })
}

// Each member is there once, and is controlled by those before it. So companies that hold each
// other's shares can't vote each other in.
pub spec fn Chart.is_built_up(
  self,
  head: CompanyId,
  members: [CompanyId],
  threshold: Percent,
) -> Bool {
  members.size > 0 and members[0] == head and every at in 1..members.size {
    not members[..at].has(members[at])
      and @stakes.has(members[at])
      and total_held(@stakes[members[at]], members[..at]) > threshold
  }
}

// The members control nothing else.
pub spec fn Chart.is_closed(self, members: [CompanyId], threshold: Percent) -> Bool {
  every company, stakes in @stakes {
    members.has(company) or total_held(stakes, members) <= threshold
  }
}

// A company, followed by all that it controls. It controls one in which it and those that it
// already controls together hold more than the threshold.
pub fn Chart.group_of(self, head: CompanyId, threshold: ControlThreshold) -> List<CompanyId> {
  claim @is_built_up(head, result, threshold)
  claim @is_closed(result, threshold)

  @with_controlled([head], threshold)
}

// Some companies, followed by all that they control between them.
pub fn Chart.with_controlled(
  self,
  start: [CompanyId],
  threshold: ControlThreshold,
) -> List<CompanyId> {
  claim start.is_prefix_of(result) and every company in start { result.has(company) }
  claim every at in start.size..result.size {
    not result[..at].has(result[at])
      and @stakes.has(result[at])
      and total_held(@stakes[result[at]], result[..at]) > threshold
  }

  claim @is_closed(result, threshold)

  var members: List<CompanyId> = start
  loop {
    known = members.size
    spec before = members
    held = @held_by(members)
    for at, company in held {
      // Until someone joins, each company that was passed over is short of the threshold.
      invariant members.size > known
        or (members == before and every i in 0..at {
          members.has(held[i])
            or not @stakes.has(held[i])
            or total_held(@stakes[held[i]], members) <= threshold
        })

      stakes = @stakes.get(company) else continue
      if combined(stakes, members) > threshold and not members.has(company) {
        members.push(company)
      }
    }

    if members.size == known { return members }
  }
}

// A company, its holders, their holders, and so on up.
pub fn Chart.lineage(self, company: CompanyId) -> List<CompanyId> {
  claim @has_all_above(result, company)
  claim every others: List<CompanyId> {
    if @has_all_above(others, company) {
      every member in result { others.has(member) }
    }
  }

  var found: List<CompanyId> = [company], done: Size = 0
  while done < found.size {
    invariant every others: List<CompanyId> {
      if @has_all_above(others, company) {
        every member in found { others.has(member) }
      }
    }

    if @stakes.get(found[done]) is some(stakes) { add_holders(edit found, stakes) }
    done += 1
  }

  found
}

fn add_holders(edit found: List<CompanyId>, stakes: [Stake]) {
  claim (old found).is_prefix_of(found)
  claim every company in old found { found.has(company) }
  claim every company in found {
    (old found).has(company) or any stake in stakes { stake.holder == :company(company) }
  }

  claim every stake in stakes {
    if stake.holder is :company(holder) { found.has(holder) }
  }

  for stake in stakes {
    if stake.holder is :company(holder) and not found.has(holder) { found.push(holder) }
  }
}

spec fn Chart.has_all_above(self, companies: [CompanyId], company: CompanyId) -> Bool {
  companies.has(company) and every member in companies { @has_every_holder(companies, member) }
}

spec fn Chart.has_every_holder(self, companies: [CompanyId], company: CompanyId) -> Bool {
  stakes = @stakes.get(company) else return true
  every stake in stakes {
    if stake.holder is :company(holder) { companies.has(holder) }
  }
}

// How much of a company has no known holder. That's all of one that isn't on the chart.
pub fn Chart.untraced(self, company: CompanyId) -> Percent? {
  claim (result is none)
    == (@stakes.has(company) and every stake in @stakes[company] { stake.holder != :untraced })

  stakes = @stakes.get(company) else return 100
  stakes.first_where(stake => stake.holder == :untraced)?.share
}

// Every share has a known holder, in the company and in each one that's above it.
pub spec fn Chart.is_traced(self, company: CompanyId) -> Bool {
  opaque

  any above: List<CompanyId> {
    @has_all_above(above, company) and every member in above { @untraced(member) is none }
  }
}

pub proof fn Chart.fewer_holders_stay_traced(self, other: Chart, company: CompanyId) {
  require every id, stakes in @stakes {
    other.stakes.has(id)
      and every stake in other.stakes[id] { stakes.any(it => it.holder == stake.holder) }
  }

  claim if @is_traced(company) { other.is_traced(company) }
}

// Those in a company's lineage that have untraced shares, each with how many.
pub fn Chart.incomplete_lineage(self, company: CompanyId) -> List<(CompanyId, Percent)> {
  claim result.is_empty() == @is_traced(company)

  above = @lineage(company)
  var found = List<(CompanyId, Percent)>()
  for member in above {
    if @untraced(member) is some(share) { found.push((member, share)) }
  }

  // The lineage is the list that `is_traced` asks for.
  prove found.is_empty() == every member in above { @untraced(member) is none }
  found
}

// No share is counted twice: two groups that have no member in common can't hold more between them
// than there is.
pub proof fn no_share_counts_twice(stakes: [Stake], ours: [CompanyId], theirs: [CompanyId]) {
  require every stake in stakes { stake.share > 0 }
  require every member in ours { not theirs.has(member) }
  claim total_held(stakes, ours) + total_held(stakes, theirs) <= stakes.sum(stake => stake.share)

  if stakes.size > 0 {
    no_share_counts_twice(stakes[..stakes.size - 1], ours, theirs)
  }
}

pub proof fn more_members_hold_more(stakes: [Stake], some_members: [CompanyId], all: [CompanyId]) {
  require are_positive(stakes) and every member in some_members { all.has(member) }
  claim total_held(stakes, some_members) <= total_held(stakes, all)

  if stakes.size > 0 {
    more_members_hold_more(stakes[..stakes.size - 1], some_members, all)
  }
}
