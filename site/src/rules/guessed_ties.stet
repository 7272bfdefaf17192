// What it means for a guess to tie two companies, and why `Families.supposing` finds just those
// ties, though it leaves most groups out. The meaning only uses the chart and the thresholds.
import ./chart { more_members_hold_more, total_held }
import ./families { Families, Group, is_founded, is_full }
import ./guess { Guess }
import ./ledger { CompanyId }

pub spec data IfSame { recorded: Families, guess: Guess }

// The members have both records or neither, and control nothing else. A head's group is the
// smallest such list that it's in, so it controls and holds just what all of them do.
spec fn IfSame.is_complete(self, members: [CompanyId]) -> Bool {
  members.has(@guess.first) == members.has(@guess.second)
    and @recorded.chart.is_closed(members, @recorded.policy.control)
}

spec fn IfSame.controls(self, head: CompanyId, company: CompanyId) -> Bool {
  opaque

  every members: List<CompanyId> {
    if members.has(head) and @is_complete(members) { members.has(company) }
  }
}

spec fn IfSame.holds(self, head: CompanyId, company: CompanyId) -> Bool {
  opaque

  @recorded.chart.stakes.has(company) and every members: List<CompanyId> {
    if members.has(head) and @is_complete(members) {
      total_held(@recorded.chart.stakes[company], members) >= @recorded.policy.significant
    }
  }
}

// The head controls `a`, and either is `through` or has a significant stake in it. That controls
// `b`.
spec fn IfSame.links(
  self,
  a: CompanyId,
  head: CompanyId,
  through: CompanyId,
  b: CompanyId,
) -> Bool {
  opaque

  @recorded.chart.stakes.has(head)
    and @controls(head, a)
    and (head == through or @holds(head, through))
    and @controls(through, b)
}

pub spec fn IfSame.ties(self, a: CompanyId, b: CompanyId) -> Bool {
  opaque

  any head: CompanyId {
    any through: CompanyId { @links(a, head, through, b) or @links(b, head, through, a) }
  }
}

pub spec fn IfSame.is_covered_by(self, supposed: Families) -> Bool {
  every a: CompanyId {
    every b: CompanyId {
      if @ties(a, b) { @recorded.are_tied(a, b) or supposed.are_tied(a, b) }
    }
  }
}

pub spec fn IfSame.accounts_for(self, supposed: Families) -> Bool {
  every a: CompanyId {
    every b: CompanyId {
      if supposed.are_tied(a, b) { a == b or @ties(a, b) }
    }
  }
}

pub spec fn IfSame.grows(self, head: CompanyId) -> Bool {
  @recorded.groups.has(head) and @guess.is_split_by(@recorded.groups[head].members)
}

// The head's group has a significant stake in the head of one that grows.
pub spec fn IfSame.invests(self, head: CompanyId) -> Bool {
  @recorded.groups.has(head) and any held in @recorded.groups[head].minorities { @grows(held) }
}

// The guess adds nothing to this group.
pub spec fn IfSame.is_settled(self, group: Group) -> Bool {
  not @guess.is_split_by(group.members) and is_full(@recorded.chart, @recorded.policy, group)
}

pub spec fn IfSame.stays_under(self, top: CompanyId) -> Bool {
  @recorded.groups.has(top) and not @grows(top) and every head: CompanyId {
    if @grows(head) or @invests(head) { @recorded.controls(top, head) }
  }
}

pub spec fn IfSame.is_regrouped_in(self, groups: Map<CompanyId, Group>) -> Bool {
  every head: CompanyId {
    if @grows(head) {
      groups.has(head)
        and @is_settled(groups[head])
        and every held in groups[head].minorities { groups.has(held) }
    } else if groups.has(head) {
      @recorded.groups.has(head) and identical(groups[head], @recorded.groups[head])
    } else {
      not @invests(head)
    }
  }
}

pub proof fn order_is_ignored(recorded: Families, guess: Guess, a: CompanyId, b: CompanyId) {
  spec same = IfSame { recorded, guess }
  spec swapped = IfSame { recorded, guess: Guess { first: guess.second, second: guess.first } }
  claim same.ties(a, b) == swapped.ties(a, b)
}

pub proof fn no_tie_is_missed(same: IfSame, supposed: Families, top: CompanyId) {
  require same.recorded.guess is none
  require same.stays_under(top) or same.is_regrouped_in(supposed.groups)
  claim same.is_covered_by(supposed)

  prove every a: CompanyId {
    every head: CompanyId {
      every through: CompanyId {
        every b: CompanyId {
          if same.links(a, head, through, b) {
            same.recorded.are_tied(a, b) or supposed.are_tied(a, b)
          }
        }
      }
    }
  } by {
    link_was_recorded(same, top, a, head, through, b)
    link_is_found(same, supposed, a, head, through, b)
  }
}

// All that the top's members would control or hold, the top does already.
proof fn link_was_recorded(
  same: IfSame,
  top: CompanyId,
  a: CompanyId,
  head: CompanyId,
  through: CompanyId,
  b: CompanyId,
) {
  require same.recorded.guess is none
  claim if same.stays_under(top) and same.links(a, head, through, b) {
    same.recorded.are_tied(a, b)
  }

  if not (same.stays_under(top) and same.links(a, head, through, b)) { return }
  ours = if same.recorded.controls(top, head) { top } else { head }
  settled_group_has_all(same, same.recorded.groups[ours], a, head, through, b)
  settled_group_has_all(same, same.recorded.groups[through], a, head, through, b)
  prove same.recorded.controls(ours, a)
  prove same.recorded.controls(ours, b)
    or (same.recorded.groups[ours].minorities.has(through) and same.recorded.controls(through, b))
}

proof fn link_is_found(
  same: IfSame,
  supposed: Families,
  a: CompanyId,
  head: CompanyId,
  through: CompanyId,
  b: CompanyId,
) {
  require same.recorded.guess is none
  claim if same.is_regrouped_in(supposed.groups) and same.links(a, head, through, b) {
    same.recorded.are_tied(a, b) or supposed.are_tied(a, b)
  }

  if not (same.is_regrouped_in(supposed.groups) and same.links(a, head, through, b)) { return }
  ours = if same.grows(head) { supposed } else { same.recorded }
  theirs = if same.grows(through) { supposed } else { same.recorded }
  settled_group_has_all(same, ours.groups[head], a, head, through, b)
  settled_group_has_all(same, theirs.groups[through], a, head, through, b)
  prove ours.controls(head, a) and theirs.controls(through, b)
  if ours.controls(head, b) { return }
  both = if same.grows(head) { ours } else { theirs }
  prove both.controls(head, a)
    and both.groups[head].minorities.has(through)
    and both.controls(through, b)
  prove both.has_interest(a, b)
}

proof fn settled_group_has_all(
  same: IfSame,
  group: Group,
  a: CompanyId,
  head: CompanyId,
  through: CompanyId,
  b: CompanyId,
) {
  require same.links(a, head, through, b)
  claim if same.is_settled(group) and group.members.has(head) {
    group.members.has(a) and (group.members.has(through) or group.minorities.has(through))
  }

  claim if same.is_settled(group) and group.members.has(through) { group.members.has(b) }
}

pub spec fn IfSame.is_supposed_in(self, supposed: Families) -> Bool {
  identical(supposed.chart.value, @recorded.chart.value)
    and supposed.policy == @recorded.policy
    and supposed.guess == @guess
}

pub proof fn no_tie_is_invented(same: IfSame, supposed: Families) {
  require same.is_supposed_in(supposed)
  claim same.accounts_for(supposed)

  prove every a: CompanyId {
    every head: CompanyId {
      every through: CompanyId {
        every b: CompanyId {
          if supposed.controls(head, a)
              and (head == through or supposed.groups[head].minorities.has(through))
              and supposed.controls(through, b) {
            same.ties(a, b) and same.ties(b, a)
          }
        }
      }
    }
  } by {
    group_has_no_more(same, supposed, head)
    group_has_no_more(same, supposed, through)
    prove same.links(a, head, through, b)
  }
}

proof fn group_has_no_more(same: IfSame, supposed: Families, head: CompanyId) {
  require same.is_supposed_in(supposed) and supposed.groups.has(head)
  claim same.recorded.chart.stakes.has(head)
  claim every member in supposed.groups[head].members { same.controls(head, member) }
  claim every held in supposed.groups[head].minorities {
    if same.recorded.chart.stakes.has(held) { same.holds(head, held) }
  }

  (chart, group) = (same.recorded.chart.value, supposed.groups[head])
  prove every all: List<CompanyId> {
    if all.has(head) and same.is_complete(all) {
      every member in group.members { all.has(member) }
    }
  } by {
    members_are_forced(same, head, group.members, all, group.members.size)
  }

  prove every all: List<CompanyId> {
    every held in group.minorities {
      if all.has(head) and same.is_complete(all) and chart.stakes.has(held) {
        total_held(chart.stakes[held], all) >= supposed.policy.significant
      }
    }
  } by {
    more_members_hold_more(chart.stakes[held], group.members, all)
  }
}

// Any complete list that has the head has the first `count` members of its group.
proof fn members_are_forced(
  same: IfSame,
  head: CompanyId,
  members: [CompanyId],
  all: [CompanyId],
  count: Size,
) {
  require is_founded(same.recorded.chart, same.recorded.policy, same.guess, head, members)
  require all.has(head) and same.is_complete(all) and count <= members.size
  claim every member in members[..count] { all.has(member) }

  if count <= 1 { return }
  members_are_forced(same, head, members, all, count - 1)
  (last, earlier) = (members[count - 1], members[..count - 1])
  if same.recorded.chart.stakes.get(last) is some(stakes) {
    more_members_hold_more(stakes, earlier, all)
  }
}
