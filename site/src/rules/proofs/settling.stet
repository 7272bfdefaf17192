// Neither a mark nor a merge loses a conflict, on any day.
import time { Date }
import ../chart { Chart, are_positive, more_members_hold_more, total_held }
import ../families { Families, is_group }
import ../ledger { CompanyId, Ledger, Stake, balance, pooled_balance }
import ../meaning { AsOf }
import ../percent { Percent }
import ../register { Merge, Register }

pub proof fn marks_change_no_conflict(before: AsOf, after: AsOf) {
  require before.day == after.day and after.register.differs_only_in_marks(before.register)
  require before.has_families() and after.has_families()
  claim every client: CompanyId {
    every opponent: CompanyId {
      after.is_conflict(client, opponent) == before.is_conflict(client, opponent)
    }
  }
}

// `Register.merge` claims all that this requires of the two registers.
pub proof fn merge_loses_no_conflict(
  before: AsOf,
  merge: Merge,
  after: AsOf,
  client: CompanyId,
  opponent: CompanyId,
) {
  require before.register.may_merge(merge) and after.register.is_merged(before.register, merge)
  require before.day == after.day and after.has_families() and before.is_conflict(client, opponent)
  claim after.is_conflict(merge.survivor(client), merge.survivor(opponent))

  (was, now) = (before.register.families_on(before.day), after.register.families_on(after.day))
  prove every id, stakes in was.chart.stakes {
    now.chart.stakes.get(merge.survivor(id)) is some(pooled) and are_kept(stakes, merge, pooled)
  } by {
    stakes_are_kept(before.register, merge, after.register, id, before.day)
  }

  prove every head: CompanyId {
    every company: CompanyId {
      if was.controls(head, company) { now.controls(merge.survivor(head), merge.survivor(company)) }
    }
  } by {
    control_is_kept(was, merge, now, head, was.groups[head].members.size)
  }

  prove after.are_family(merge.survivor(client), merge.survivor(opponent))
  prove after.is_current_client(merge.survivor(client))
  prove after.is_opponent(merge.survivor(opponent))
}

pub spec fn holding(stakes: [Stake], holder: CompanyId) -> Percent { total_held(stakes, [holder]) }

// Nobody holds less, and the kept record holds what the two did.
spec fn are_kept(was: [Stake], merge: Merge, now: [Stake]) -> Bool {
  opaque

  holding(was, merge.kept) + holding(was, merge.other) <= holding(now, merge.kept)
    and every holder: CompanyId {
      holder == merge.other or holding(was, holder) <= holding(now, holder)
    }
}

proof fn stakes_are_kept(
  before: Register,
  merge: Merge,
  after: Register,
  id: CompanyId,
  day: Date,
) {
  require before.may_merge(merge) and after.is_merged(before, merge) and before.companies.has(id)
  require before.companies[id].ledger.stakes_on(day) returns _
  require after.companies[merge.survivor(id)].ledger.stakes_on(day) returns _
  claim are_kept(
    before.companies[id].ledger.stakes_on(day),
    merge,
    after.companies[merge.survivor(id)].ledger.stakes_on(day),
  )

  (was, now) = (before.companies[id].ledger, after.companies[merge.survivor(id)].ledger)
  source = before.companies[merge.survivor(id)].ledger
  prove every holder: CompanyId {
    holding(was.stakes_on(day), holder).units <= balance(source.transfers, :company(holder), day)
      and holding(now.stakes_on(day), holder).units == balance(now.transfers, :company(holder), day)
  } by {
    holding_is_balance(was, holder, day)
    holding_is_balance(now, holder, day)
  }

  pooling_keeps_stakes(was.stakes_on(day), merge, now.stakes_on(day), source, now, day)
}

proof fn pooling_keeps_stakes(
  was: [Stake],
  merge: Merge,
  now: [Stake],
  source: Ledger,
  pooled: Ledger,
  day: Date,
) {
  require merge.kept != merge.other
    and pooled.pools(source, merge.kept, merge.other)
    and are_positive(was)
  require every holder: CompanyId {
    holding(was, holder).units <= balance(source.transfers, :company(holder), day)
      and holding(now, holder).units == balance(pooled.transfers, :company(holder), day)
  }

  claim are_kept(was, merge, now)
}

pub proof fn holding_is_balance(ledger: Ledger, holder: CompanyId, day: Date) {
  require ledger.stakes_on(day) returns _
  claim holding(ledger.stakes_on(day), holder).units
    == balance(ledger.transfers, :company(holder), day)
}

// The head's survivor controls those of the first `count` members of its group.
proof fn control_is_kept(was: Families, merge: Merge, now: Families, head: CompanyId, count: Size) {
  require was.guess is none and now.guess is none and was.policy == now.policy
  require merge.kept != merge.other
  require every id, stakes in was.chart.stakes {
    now.chart.stakes.get(merge.survivor(id)) is some(pooled) and are_kept(stakes, merge, pooled)
  }

  require was.groups.has(head) and count <= was.groups[head].members.size
  claim every member in was.groups[head].members[..count] {
    now.controls(merge.survivor(head), merge.survivor(member))
  }

  prove was.chart.stakes.has(head) and now.groups.has(merge.survivor(head))

  (members, all) = (was.groups[head].members, now.groups[merge.survivor(head)].members)
  prove now.chart.is_closed(all, now.policy.control)
  if count <= 1 { return }
  control_is_kept(was, merge, now, head, count - 1)
  last = members[count - 1]
  survivors_hold_more(
    was.chart.stakes[last],
    merge,
    now.chart.stakes[merge.survivor(last)],
    members[..count - 1],
    all,
  )
}

proof fn survivors_hold_more(
  was: [Stake],
  merge: Merge,
  now: [Stake],
  members: [CompanyId],
  all: [CompanyId],
) {
  require are_positive(was) and are_positive(now) and are_kept(was, merge, now)
  require merge.kept != merge.other and every member in members { all.has(merge.survivor(member)) }
  claim total_held(was, members) <= total_held(now, all)

  rest = members.filter(it => it != merge.kept and it != merge.other)

  each_holds_more(was, now, rest)
  if members.has(merge.kept) or members.has(merge.other) {
    more_members_hold_more(was, members, rest + [merge.kept] + [merge.other])
    one_more_member(was, rest, merge.kept)
    one_more_member(was, rest + [merge.kept], merge.other)
    one_more_member(now, rest, merge.kept)
    more_members_hold_more(now, rest + [merge.kept], all)
  }
}

pub proof fn each_holds_more(was: [Stake], now: [Stake], members: [CompanyId]) {
  require every it in members { holding(was, it) <= holding(now, it) }
  claim total_held(was, members) <= total_held(now, members)

  last = members.last() else return
  earlier = members[..members.size - 1]
  each_holds_more(was, now, earlier)

  // The last member adds its own holding to each side.
  one_more_member(was, earlier, last)
  one_more_member(now, earlier, last)
}

proof fn one_more_member(stakes: [Stake], members: [CompanyId], next: CompanyId) {
  claim total_held(stakes, members + [next])
    == total_held(stakes, members) + if members.has(next) { 0 } else { holding(stakes, next) }

  if stakes.size > 0 { one_more_member(stakes[..stakes.size - 1], members, next) }
}
