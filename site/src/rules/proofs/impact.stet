// Comparing findings on the eventful days shows all that a deal does to the register, on any day.
part of impact

spec fn Comparison.shows(self, change: Change) -> Bool {
  are_findings_of(@without_deal, change.without_deal)
    and are_findings_of(@with_deal, change.with_deal)
}

// No clash is missed: each was there without the deal, or is listed.
spec fn Comparison.has_clashes_in(self, raised: [Finding]) -> Bool {
  every it in @with_deal {
    it.issue is not :clash(_)
      or is_covered(it, @without_deal)
      or raised.has(it)
      or is_covered(it, raised)
  }
}

// Nor is any gap, new or not: one that's listed has its party, and at least its untraced shares.
spec fn Comparison.has_gaps_in(self, listed: [Finding]) -> Bool {
  every it in @with_deal {
    it.issue is not :gap(_) or listed.any(known => known.covers(it))
  }
}

// No finding is missed, and a gap among the doubts counts as listed.
spec fn Comparison.is_covered_by(self, raised: [Finding], doubts: [Finding]) -> Bool {
  @has_clashes_in(raised) and @has_gaps_in(raised + doubts)
}

spec fn Comparison.may_raise(self, it: Finding) -> Bool {
  @with_deal.has(it) and not (it.is_conflict() and is_covered(it, @without_deal))
}

spec fn are_compared(before: Register, trial: Trial, dates: [Date], days: [Comparison]) -> Bool {
  trial.after.is_after(before, trial.deal)
    and trial.after.are_days_from(dates, trial.day)
    and days.size == dates.size
    and every at, date in dates { days[at].shows(trial.change(before, date)) }
}

proof fn raised_agrees(
  before: Register,
  trial: Trial,
  dates: [Date],
  days: [Comparison],
  raised: [Finding],
) {
  require are_compared(before, trial, dates, days)
  require every day in days { day.has_clashes_in(raised) }
  require every it in raised { days.any(day => day.may_raise(it)) }
  claim trial.raises(before, raised)

  prove every it in raised {
    every at, day in days {
      if day.may_raise(it) {
        it.day == dates[at] and trial.change(before, dates[at]).justifies(it)
      }
    }
  } by {
    is_justified(day, trial.change(before, dates[at]), trial.deal, it)
  }

  prove every at, date in dates { trial.change(before, date).is_listed_in(raised) } by {
    change_is_listed(days[at], trial.change(before, date), trial.deal, raised)
  }

  prove every day: Date {
    if day >= trial.day { trial.change(before, day).is_listed_in(raised) }
  } by {
    is_quiet_since_latest(trial.after, dates, trial.day, day)
    quiet_day_is_listed(before, trial, latest(dates, trial.day, day), day, raised)
  }
}

spec fn Change.is_by(self, deal: Deal) -> Bool {
  @with_deal.register.is_after(@without_deal.register, deal)
}

proof fn is_justified(day: Comparison, change: Change, deal: Deal, finding: Finding) {
  require day.shows(change) and change.is_by(deal) and day.may_raise(finding)
  claim finding.day == change.with_deal.day and change.justifies(finding)

  prove finding.is_true_of(change.with_deal)

  :clash(clash) = finding.issue else return
  (some(client), some(opponent)) = (clash.client.company(), clash.opponent.company()) else return
  if not clash.is_conflict() { return }
  prove every known in day.without_deal {
    if known.is_between(client, opponent) and known.is_conflict() { known.covers(finding) }
  }

  prove finding.is_between(client, opponent) and change.adds_conflict(client, opponent)
}

proof fn change_is_listed(day: Comparison, change: Change, deal: Deal, raised: [Finding]) {
  require day.shows(change) and change.is_by(deal) and day.has_clashes_in(raised)
  require every it in raised { it.is_true_of(AsOf { ..change.with_deal, day: it.day }) }
  claim change.is_listed_in(raised)

  prove every client: CompanyId {
    every opponent: CompanyId {
      if change.adds_clash(client, opponent) or change.adds_conflict(client, opponent) {
        raised.any(it => stands_for(it, change.with_deal, client, opponent))
      }
    }
  } by {
    pair_is_listed(day, change, deal, raised, client, opponent)
  }
}

// It's about this pair, and is as serious as the pair's tie is.
spec fn stands_for(it: Finding, firm: AsOf, client: CompanyId, opponent: CompanyId) -> Bool {
  it.is_between(client, opponent) and (it.is_conflict() or not firm.is_conflict(client, opponent))
}

proof fn pair_is_listed(
  day: Comparison,
  change: Change,
  deal: Deal,
  raised: [Finding],
  client: CompanyId,
  opponent: CompanyId,
) {
  require day.shows(change) and change.is_by(deal) and day.has_clashes_in(raised)
  require every it in raised { it.is_true_of(AsOf { ..change.with_deal, day: it.day }) }
  require change.adds_clash(client, opponent) or change.adds_conflict(client, opponent)
  claim raised.any(it => stands_for(it, change.with_deal, client, opponent))

  finding = day.with_deal.first_where(it => it.is_between(client, opponent)) else return
  prove finding.is_true_of(change.with_deal)
  prove every known in day.without_deal { not known.covers(finding) } by {
    covers_own_pair(known, change.without_deal, finding, change.with_deal, client, opponent)
  }

  prove every known in raised {
    if known.covers(finding) { stands_for(known, change.with_deal, client, opponent) }
  }
}

// Findings are compared by their parties' names, and no two companies have the same one.
proof fn covers_own_pair(
  known: Finding,
  then: AsOf,
  finding: Finding,
  now: AsOf,
  client: CompanyId,
  opponent: CompanyId,
) {
  require known.is_true_of(then)
    and finding.is_true_of(now)
    and finding.is_between(client, opponent)
  require every id, company in then.register.companies { now.register.is_name_of(id, company.name) }
  claim if known.covers(finding) { known.is_between(client, opponent) }
}

proof fn quiet_day_is_listed(
  before: Register,
  trial: Trial,
  from: Date,
  to: Date,
  raised: [Finding],
) {
  spec earlier = trial.change(before, from)
  spec later = trial.change(before, to)

  require trial.after.is_after(before, trial.deal) and is_quiet(trial.after, from, to)
  require earlier.without_deal.has_families() and earlier.with_deal.has_families()
  require earlier.is_listed_in(raised)

  claim later.is_listed_in(raised)

  if not (later.without_deal.has_families() and later.with_deal.has_families()) { return }

  // A deal only adds eventful days, so these days are quiet without it too.
  prove every day: Date {
    if before.is_eventful(day) { trial.after.is_eventful(day) }
  }

  quiet_days_add_nothing(before, from, to)
  quiet_days_add_nothing(trial.after, from, to)
  prove every company: CompanyId {
    later.without_deal.is_client(company) == later.with_deal.is_client(company)
  }

  prove every client: CompanyId {
    every opponent: CompanyId {
      (earlier.adds_clash(client, opponent) or not later.adds_clash(client, opponent))
        and earlier.adds_conflict(client, opponent) == later.adds_conflict(client, opponent)
    }
  }
}

spec fn Trial.has_gap_among(self, dates: [Date], days: [Comparison]) -> Bool {
  (any day in dates { not @after.chart_on(day).is_traced(@deal.company) })
    or any day in days { has_gap(day.with_deal) }
}

proof fn gaps_agree(
  before: Register,
  trial: Trial,
  dates: [Date],
  days: [Comparison],
  raised: [Finding],
) {
  require are_compared(before, trial, dates, days) and trial.raises(before, raised)
  claim if has_gap(raised) { trial.is_untraced() }
  claim trial.is_untraced() == trial.has_gap_among(dates, days)

  register = trial.after
  prove every at, day in dates {
    has_gap(days[at].with_deal) == AsOf { register, day }.has_untraced_party()
  }

  prove every day: Date {
    if day >= trial.day and trial.is_untraced_on(day) { dates.any(it => trial.is_untraced_on(it)) }
  } by {
    is_quiet_since_latest(register, dates, trial.day, day)
    quiet_days_add_nothing(register, latest(dates, trial.day, day), day)
  }
}

proof fn untraced_are_listed(
  before: Register,
  trial: Trial,
  dates: [Date],
  days: [Comparison],
  raised: [Finding],
  doubts: [Finding],
) {
  require are_compared(before, trial, dates, days)
  require every day in days { day.is_covered_by(raised, doubts) }
  claim trial.lists_untraced(raised + doubts)

  register = trial.after
  prove every at, day in dates { names_untraced(raised + doubts, AsOf { register, day }) } by {
    gaps_are_named(days[at], AsOf { register, day }, raised + doubts)
  }

  prove every day: Date {
    if day >= trial.day { names_untraced(raised + doubts, AsOf { register, day }) }
  } by {
    is_quiet_since_latest(register, dates, trial.day, day)
    quiet_day_is_named(register, latest(dates, trial.day, day), day, raised + doubts)
  }
}

proof fn gaps_are_named(day: Comparison, firm: AsOf, listed: [Finding]) {
  require are_findings_of(day.with_deal, firm) and day.has_gaps_in(listed)
  claim firm.has_families() and names_untraced(listed, firm)
}

proof fn quiet_day_is_named(register: Register, from: Date, to: Date, listed: [Finding]) {
  require is_quiet(register, from, to) and AsOf { register, day: from }.has_families()
  require names_untraced(listed, AsOf { register, day: from })
  claim names_untraced(listed, AsOf { register, day: to })

  if AsOf { register, day: to }.has_families() { quiet_days_add_nothing(register, from, to) }
}
