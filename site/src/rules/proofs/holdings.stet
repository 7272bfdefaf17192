// Conflicts, and which parties are traced, follow from what each holder has on the day, however it
// came by that.
import ../chart { more_members_hold_more }
import ../families { Families }
import ../ledger { CompanyId, Holder, balance }
import ../meaning { AsOf }
import ./settling { each_holds_more, holding, holding_is_balance }

pub proof fn same_holdings_keep_conflicts(
  ours: AsOf,
  theirs: AsOf,
  client: CompanyId,
  opponent: CompanyId,
) {
  require ours.day == theirs.day and theirs.has_families()
  require ours.register.policy == theirs.register.policy
    and identical(ours.register.matters, theirs.register.matters)
  require every id, company in ours.register.companies {
    theirs.register.companies.get(id) is some(other) and every holder: Holder {
      balance(company.ledger.transfers, holder, ours.day)
        == balance(other.ledger.transfers, holder, ours.day)
    }
  }

  claim if ours.is_conflict(client, opponent) { theirs.is_conflict(client, opponent) }

  if not ours.has_families() { return }
  (was, now) = (ours.register.families_on(ours.day), theirs.register.families_on(ours.day))
  prove every id, company in ours.register.companies {
    every holder: CompanyId {
      holding(was.chart.stakes[id], holder) == holding(now.chart.stakes[id], holder)
    }
  } by {
    holding_is_balance(company.ledger, holder, ours.day)
    holding_is_balance(theirs.register.companies[id].ledger, holder, ours.day)
  }

  prove every head: CompanyId {
    every company: CompanyId {
      if was.controls(head, company) { now.controls(head, company) }
    }
  } by {
    control_stays(was, now, head, was.groups[head].members.size)
  }
}

pub proof fn same_holdings_keep_tracing(ours: AsOf, theirs: AsOf, party: CompanyId) {
  require ours.day == theirs.day and ours.has_families() and theirs.has_families()
  require every id, company in ours.register.companies {
    theirs.register.companies.get(id) is some(other) and every holder: Holder {
      balance(company.ledger.transfers, holder, ours.day)
        == balance(other.ledger.transfers, holder, ours.day)
    }
  }

  claim if ours.is_traced(party) { theirs.is_traced(party) }

  (was, now) = (ours.register.families_on(ours.day), theirs.register.families_on(ours.day))
  prove every id, stakes in was.chart.stakes {
    now.chart.stakes.has(id)
      and every stake in now.chart.stakes[id] { stakes.any(it => it.holder == stake.holder) }
  }

  was.chart.fewer_holders_stay_traced(now.chart, party)
}

// The head still controls the first `count` members of its group.
proof fn control_stays(was: Families, now: Families, head: CompanyId, count: Size) {
  require was.guess is none and now.guess is none and was.policy == now.policy
  require every id, stakes in was.chart.stakes {
    now.chart.stakes.get(id) is some(same)
      and every holder: CompanyId { holding(stakes, holder) == holding(same, holder) }
  }

  require was.groups.has(head) and count <= was.groups[head].members.size
  claim every member in was.groups[head].members[..count] { now.controls(head, member) }

  prove was.chart.stakes.has(head) and now.groups.has(head)

  (members, all) = (was.groups[head].members, now.groups[head].members)
  prove now.chart.is_closed(all, now.policy.control)
  if count <= 1 { return }
  control_stays(was, now, head, count - 1)
  last = members[count - 1]
  each_holds_more(was.chart.stakes[last], now.chart.stakes[last], members[..count - 1])
  more_members_hold_more(now.chart.stakes[last], members[..count - 1], all)
}
