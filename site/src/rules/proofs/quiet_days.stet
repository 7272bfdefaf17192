// A check only looks at some days. Any other adds nothing to the latest of those before it.
import time { Date }
import ../guess { TakenFor }
import ../matter { Matter, Side }
import ../meaning { AsOf }
import ../policy { Policy }
import ../register { Register }

// Nothing happens after the first of these days, until after the second.
pub spec fn is_quiet(register: Register, from: Date, to: Date) -> Bool {
  opaque

  from <= to and every day: Date {
    if from < day and day <= to { not register.is_eventful(day) }
  }
}

// The latest of the days that isn't after `day`, or else `start`.
pub spec fn latest(days: [Date], start: Date, day: Date) -> Date {
  claim result == start or (days.has(result) and result <= day)
  claim every other in days { other > day or other <= result }

  last = days.last() else return start
  earlier = latest(days[..days.size - 1], start, day)
  if earlier < last and last <= day { last } else { earlier }
}

pub proof fn is_quiet_since_latest(register: Register, days: [Date], start: Date, day: Date) {
  require register.are_days_from(days, start) and start <= day
  claim days.has(latest(days, start, day)) and is_quiet(register, latest(days, start, day), day)
}

pub proof fn quiet_days_add_nothing(register: Register, from: Date, to: Date) {
  spec earlier = AsOf { register, day: from }
  spec later = AsOf { register, day: to }

  require is_quiet(register, from, to) and earlier.has_families() and later.has_families()

  claim later.adds_nothing_to(earlier)

  families_stay(register, from, to)
  prove every a: TakenFor {
    every b: TakenFor { later.has_tie(a, b) == earlier.has_tie(a, b) }
  }

  prove later.has_ownership_of(earlier)
  prove every _, matter in register.matters { stays(matter, register.policy, from, to) } by {
    matter_stays(matter, register.policy, from, to)
  }
}

spec fn stays(matter: Matter, policy: Policy, from: Date, to: Date) -> Bool {
  matter.is_open_on(from) == matter.is_open_on(to)
    and (matter.counts_on(from, policy, :client) or not matter.counts_on(to, policy, :client))
}

proof fn matter_stays(matter: Matter, policy: Policy, from: Date, to: Date) {
  require from <= to and (matter.opened <= from or to < matter.opened)
  require if matter.closed is some(closed) { closed <= from or to < closed }
  claim stays(matter, policy, from, to)
}

proof fn families_stay(register: Register, from: Date, to: Date) {
  require is_quiet(register, from, to)
  require register.families_on(from) returns _ and register.families_on(to) returns _
  claim identical(register.families_on(from), register.families_on(to))

  prove every _, company in register.companies {
    company.ledger.stakes_on(from) == company.ledger.stakes_on(to)
  } by {
    company.ledger.stakes_stay(from, to)
  }

  maps_go_by_entries()
  prove register.stakes_on(from).entry_list() == register.stakes_on(to).entry_list()
  prove identical(register.stakes_on(from), register.stakes_on(to))
}
