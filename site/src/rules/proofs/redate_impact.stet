// Whatever a deal's new date raises begins on an eventful day between its two dates.
part of redate_impact

spec fn Change.is_found_in(self, found: Map<Point, Finding>, day: Date) -> Bool {
  @has_families(day) and every point: Point {
    if @raises(point, day) { found.get(point) is some(it) and it.day <= day }
  }
}

// It's a party on that day, under its own name, and its own record is the only one that it surely
// is.
spec fn is_party_of(party: Party, now: Recorded) -> Bool {
  party.company() is some(id)
    and (now.firm().is_client(id) or now.firm().is_opponent(id))
    and now.register.is_name_of(id, party.name)
    and party.candidates[0].is_sure()
    and every it in party.candidates { it.company == id or not it.is_sure() }
}

proof fn each_is_listed_once(change: Change, found: Map<Point, Finding>) {
  require every point, it in found { change.is_shown_by(it, point) }
  claim change.justifies(found.values())
}

proof fn checked_days_are_enough(
  change: Change,
  deal: RecordedDeal,
  new_day: Date,
  days: [Date],
  found: Map<Point, Finding>,
) {
  require change.after.is_redated(change.before, deal, new_day)
  require are_between(days, change.before, min(deal.day, new_day), max(deal.day, new_day))
  require every day in days { change.is_found_in(found, day) }
  require every point, it in found { change.is_shown_by(it, point) }
  claim change.is_listed_in(found.values())

  prove every point: Point {
    every day: Date {
      if change.raises(point, day) { found.get(point) is some(it) and it.day <= day }
    }
  } by {
    begins_on_a_checked_day(change, deal, new_day, days, point, day)
  }
}

// They have `start` and each eventful day after it, short of `end`.
spec fn are_between(days: [Date], register: Register, start: Date, end: Date) -> Bool {
  every day: Date {
    if start <= day and day < end and (day == start or register.is_eventful(day)) { days.has(day) }
  }
}

proof fn begins_on_a_checked_day(
  change: Change,
  deal: RecordedDeal,
  new_day: Date,
  days: [Date],
  point: Point,
  day: Date,
) {
  spec start = min(deal.day, new_day)
  spec end = max(deal.day, new_day)

  require change.after.is_redated(change.before, deal, new_day) and change.raises(point, day)
  require are_between(days, change.before, start, end)
  require every it in days { change.has_families(it) }

  claim days.any(it => it <= day and change.raises(point, it))

  if day < start or end <= day {
    nothing_is_raised_outside(change, deal, new_day, point, day)
    return
  }

  from = latest(days, start, day)
  prove every it: Date {
    if start < it and it < end and change.after.is_eventful(it) { change.before.is_eventful(it) }
  }

  quiet_days_add_nothing(change.before, from, day)
  quiet_days_add_nothing(change.after, from, day)
  prove change.raises(point, from)
}

// By this day the deal has completed on both of its dates, or on neither.
proof fn nothing_is_raised_outside(
  change: Change,
  deal: RecordedDeal,
  new_day: Date,
  point: Point,
  day: Date,
) {
  require change.after.is_redated(change.before, deal, new_day) and change.has_families(day)
  require (deal.day <= day) == (new_day <= day)
  claim not change.raises(point, day)

  prove every id, company in change.before.companies {
    every holder: Holder {
      balance(change.after.companies[id].ledger.transfers, holder, day)
        == balance(company.ledger.transfers, holder, day)
    }
  } by {
    if id == deal.company {
      balance_stays(
        deal,
        new_day,
        company.ledger.transfers,
        change.after.companies[id].ledger.transfers,
        holder,
        day,
      )
    }
  }

  (was, now) = (AsOf { register: change.before, day }, AsOf { register: change.after, day })
  match point {
    :conflict(it) => same_holdings_keep_conflicts(now, was, it.client, it.opponent)
    :gap(party) => same_holdings_keep_tracing(was, now, party)
  }
}

proof fn balance_stays(
  deal: RecordedDeal,
  new_day: Date,
  was: [Transfer],
  now: [Transfer],
  holder: Holder,
  day: Date,
) {
  require deal.is_moved(was, now, new_day) and (deal.day <= day) == (new_day <= day)
  claim balance(now, holder, day) == balance(was, holder, day)

  if was.size > 0 {
    balance_stays(deal, new_day, was[..was.size - 1], now[..now.size - 1], holder, day)
  }
}
