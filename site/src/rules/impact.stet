// What a deal would do to the firm's conflicts.
import time { Date }
import ./directory { Directory }
import ./findings {
  Finding, Gap, Verdict, add_new, has_conflict, has_gap, is_covered, names_untraced,
}
import ./ledger { CompanyId }
import ./meaning { AsOf }
import ./proofs/quiet_days { is_quiet, is_quiet_since_latest, latest, quiet_days_add_nothing }
import ./register { Deal, Refusal, Register }
import ./screening { are_findings_of, findings_on }

part proofs/impact

// A deal that completes on `day`, and the register as it would be with that deal in it.
pub type Trial { pub readonly deal: Deal, pub readonly day: Date, pub readonly after: Register }
  claim every transfer in @deal.transfers { transfer.day >= @day }

pub fn Trial.new(before: Register, deal: Deal) -> Trial fails Refusal {
  claim if succeeds { result.deal == deal and result.after.is_after(before, deal) }

  first = deal.transfers.min_by(it => it.day) else panic("a deal has a transfer")
  var after = copy before
  after.record(deal)
  Trial { deal, day: first.day, after }
}

// `doubts` are gaps in ownership that aren't new findings, but that could be hiding one.
pub data Impact { raised: List<Finding>, ended: List<Finding>, doubts: List<Finding> }

// The firm on one day, without a deal and with it.
spec data Change { without_deal: AsOf, with_deal: AsOf }

spec fn Trial.change(self, before: Register, day: Date) -> Change {
  Change { without_deal: AsOf { register: before, day }, with_deal: AsOf { register: @after, day } }
}

spec fn Change.adds_conflict(self, client: CompanyId, opponent: CompanyId) -> Bool {
  @without_deal.has_families()
    and @with_deal.is_conflict(client, opponent)
    and not @without_deal.is_conflict(client, opponent)
}

spec fn Change.adds_clash(self, client: CompanyId, opponent: CompanyId) -> Bool {
  @without_deal.has_families()
    and @with_deal.is_clash(client, opponent)
    and not @without_deal.is_clash(client, opponent)
}

// Each pair that's newly tied is listed, and each new conflict is listed as one.
spec fn Change.is_listed_in(self, raised: [Finding]) -> Bool {
  opaque

  every client: CompanyId {
    every opponent: CompanyId {
      (raised.any(it => it.is_between(client, opponent)) or not @adds_clash(client, opponent))
        and (raised.any(it => it.is_between(client, opponent) and it.is_conflict())
          or not @adds_conflict(client, opponent))
    }
  }
}

// The finding is true with the deal, and if it's a conflict, it wouldn't be one without it.
spec fn Change.justifies(self, finding: Finding) -> Bool {
  opaque

  finding.is_true_of(@with_deal)
    and (not finding.is_conflict() or any client: CompanyId {
      any opponent: CompanyId {
        finding.is_between(client, opponent) and @adds_conflict(client, opponent)
      }
    })
}

// This is about every day from the deal's own, and not just those that are looked at.
spec fn Trial.raises(self, before: Register, raised: [Finding]) -> Bool {
  opaque

  (every it in raised { it.day >= @day and @change(before, it.day).justifies(it) })
    and every day: Date {
      if day >= @day { @change(before, day).is_listed_in(raised) }
    }
}

spec fn Trial.is_untraced(self) -> Bool {
  opaque

  any day: Date { day >= @day and @is_untraced_on(day) }
}

spec fn Trial.is_untraced_on(self, day: Date) -> Bool {
  firm = AsOf { register: @after, day }
  not firm.is_traced(@deal.company) or firm.has_untraced_party()
}

// Each party that's untraced on any day from the deal's own has a point, whether or not that's new.
spec fn Trial.lists_untraced(self, listed: [Finding]) -> Bool {
  opaque

  every day: Date {
    if day >= @day { names_untraced(listed, AsOf { register: @after, day }) }
  }
}

spec fn Impact.is_of(self, before: Register, trial: Trial) -> Bool {
  trial.raises(before, @raised)
    and (has_gap(@raised) or has_gap(@doubts)) == trial.is_untraced()
    and trial.lists_untraced(@raised + @doubts)
    and every it in @doubts { it.issue is :gap(_) }
}

// The findings on one day.
data Comparison { without_deal: List<Finding>, with_deal: List<Finding> }

// A deal may only do harm once a later one completes or a matter opens, so those days count too.
pub fn Impact.new(before: Register, directory: Directory, trial: Trial) -> Impact {
  spec is_own = directory.is_from(before) and trial.after.is_after(before, trial.deal)
  claim if is_own { result.is_of(before, trial) }

  dates = trial.after.days_from(trial.day)
  days = dates.map(day => compare(before, directory, trial, day))
  gaps = gaps_over(trial, dates, days)
  raised = raised_over(days, gaps)
  doubts = doubts_among(gaps, raised)
  prove if is_own {
    trial.raises(before, raised) and (has_gap(raised) or has_gap(gaps)) == trial.is_untraced()
  } by {
    raised_agrees(before, trial, dates, days, raised)
    gaps_agree(before, trial, dates, days, raised)
  }

  prove if is_own { trial.lists_untraced(raised + doubts) } by {
    untraced_are_listed(before, trial, dates, days, raised, doubts)
  }

  Impact { raised, doubts, ended: days[0].ended() }
}

pub fn Impact.verdict(self) -> Verdict {
  // It's a conflict exactly when the deal makes one on some day.
  claim every before: Register {
    every trial: Trial {
      if @is_of(before, trial) { (result == :conflict) == trial.adds_conflict(before) }
    }
  }

  // It's never clear if the deal ties a new pair on some day, or if ownership is incomplete.
  claim every before: Register {
    every trial: Trial {
      if @is_of(before, trial) and (trial.adds_clash(before) or trial.is_untraced()) {
        result != :clear
      }
    }
  }

  claim (result == :clear) == (@raised.is_empty() and @doubts.is_empty())

  prove every before: Register {
    every trial: Trial {
      if trial.raises(before, @raised) {
        has_conflict(@raised) == trial.adds_conflict(before)
          and not (@raised.is_empty() and trial.adds_clash(before))
      }
    }
  }

  findings.verdict(@raised + @doubts)
}

spec fn Trial.adds_conflict(self, before: Register) -> Bool {
  opaque

  any day: Date {
    day >= @day and any client: CompanyId {
      any opponent: CompanyId { @change(before, day).adds_conflict(client, opponent) }
    }
  }
}

spec fn Trial.adds_clash(self, before: Register) -> Bool {
  opaque

  any day: Date {
    day >= @day and any client: CompanyId {
      any opponent: CompanyId { @change(before, day).adds_clash(client, opponent) }
    }
  }
}

fn compare(before: Register, directory: Directory, trial: Trial, day: Date) -> Comparison {
  spec is_own = directory.is_from(before) and trial.after.is_after(before, trial.deal)
  claim if is_own { result.shows(trial.change(before, day)) }

  prove if is_own { directory.is_from(trial.after) } by {
    directory.outlasts_deal(before, trial.deal, trial.after)
  }

  Comparison {
    without_deal: findings_on(before, directory, day),
    with_deal: findings_on(trial.after, directory, day),
  }
}

// A gap that has begun on an earlier day is left to the doubts, which show that day.
fn raised_over(days: [Comparison], gaps: [Finding]) -> List<Finding> {
  claim every day in days { day.has_clashes_in(result) }
  claim every it in result { days.any(day => day.may_raise(it)) }

  (days[0].weakened() + newly_raised(days))
    .filter(it => it.issue is :clash(_) or not gaps.any(gap => gap.day < it.day and gap.covers(it)))
    .sorted_by(it => not it.is_conflict())
}

// Each has the first day that it applies.
fn gaps_over(trial: Trial, dates: [Date], days: [Comparison]) -> List<Finding> {
  claim every it in result { it.issue is :gap(_) }
  claim has_gap(result) == trial.has_gap_among(dates, days)
  claim every day in days { day.has_gaps_in(result) }

  own = dates.flat_map(day => own_gap(trial, day))
  of_parties = days.flat_map(day => day.with_deal.filter(it => it.issue is :gap(_)))
  var gaps = List<Finding>()
  all = (own + of_parties).sorted_by(it => it.day)
  prove every day in days {
    every it in day.with_deal { it.issue is not :gap(_) or all.has(it) }
  }

  prove every it in all { it.issue is :gap(_) and it.covers(it) }
  add_new(edit gaps, all)
  gaps
}

fn doubts_among(gaps: [Finding], raised: [Finding]) -> List<Finding> {
  claim every it in result { gaps.has(it) }
  claim (has_gap(raised) or has_gap(result)) == (has_gap(raised) or has_gap(gaps))
  claim every day: Comparison {
    if day.has_gaps_in(gaps) { day.has_gaps_in(raised + result) }
  }

  gaps.filter(gap => not raised.any(it => it.day <= gap.day and it.covers(gap)))
}

fn Comparison.ended(self) -> List<Finding> {
  @changed().filter(it => it.is_conflict() or not @with_deal.any(left => lives_on(it, left)))
}

// A point for review hasn't ended while there's one about the same parties, whatever its reason.
fn lives_on(point: Finding, left: Finding) -> Bool {
  match (point.issue, left.issue) {
    (:clash(before), :clash(after)) => before.has_same_parties(after)
    (:gap(before), :gap(after)) => before.party == after.party
    else => false
  }
}

// What's left of a clash that the deal loosens, as when a seller keeps a significant stake.
fn Comparison.weakened(self) -> List<Finding> {
  claim every it in result { @with_deal.has(it) and not it.is_conflict() }

  changed = @changed()
  @with_deal.filter(it => it.issue is :clash(_) and is_covered(it, changed))
}

fn Comparison.changed(self) -> List<Finding> {
  @without_deal.filter(it => not is_covered(it, @with_deal))
}

fn newly_raised(days: [Comparison]) -> List<Finding> {
  claim every day in days { day.has_clashes_in(result) }
  claim every it in result { days.any(day => day.may_raise(it)) }

  var raised = List<Finding>()
  for day in days {
    add_new(edit raised, day.with_deal.filter(it => not is_covered(it, day.without_deal)))
  }

  raised
}

// The company that's sold is checked even if it's in no matter.
fn own_gap(trial: Trial, day: Date) -> List<Finding> {
  claim every it in result { it.issue is :gap(_) }
  claim result.is_empty() == trial.after.chart_on(day).is_traced(trial.deal.company)

  untraced = trial.after.chart_on(day).incomplete_lineage(trial.deal.company)
  if untraced.is_empty() { return [] }
  gap = Gap { party: trial.after.name_of(trial.deal.company), untraced }
  [Finding { day, issue: :gap(gap) }]
}
