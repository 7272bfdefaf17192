// What a deal would do to the firm's conflicts.
import time { Date }
import ./directory { Directory }
import ./findings { Finding, Gap, Verdict, add_new, is_covered }
import ./register { Deal, Refusal, Register }
import ./screening { findings_on }

// A deal that completes on `day`, and the register as it would be with that deal in it.
pub type Trial { pub readonly deal: Deal, pub readonly day: Date, pub readonly after: Register }
  claim every transfer in @deal.transfers { transfer.day >= @day }

pub fn Trial.new(before: Register, deal: Deal) -> Trial fails Refusal {
  claim if succeeds { result.deal == deal and result.after.is_after(before, deal) }

  first = deal.transfers.min_by(it => it.day) else panic("a deal has a transfer")
  var after = copy before
  after.record(deal)
  Trial { deal, day: first.day, after }
}

// `doubts` are gaps in ownership that aren't new findings, but that could be hiding one.
pub data Impact { raised: List<Finding>, ended: List<Finding>, doubts: List<Finding> }

// The findings on one day.
data Comparison { without_deal: List<Finding>, with_deal: List<Finding> }

// A deal may only do harm once a later one completes or a matter opens, so those days count too.
pub fn Impact.new(before: Register, directory: Directory, trial: Trial) -> Impact {
  days = trial.after.days_from(trial.day).map(day => Comparison {
    without_deal: findings_on(before, directory, day),
    with_deal: findings_on(trial.after, directory, day),
  })

  raised = (days[0].weakened() + newly_raised(days)).sorted_by(it => not it.is_conflict())
  var gaps = own_gap(trial)
  for day in days {
    add_new(edit gaps, day.with_deal.filter(it => it.issue is :gap(_)))
  }

  Impact { doubts: gaps.filter(it => not is_covered(it, raised)), raised, ended: days[0].ended() }
}

pub fn Impact.verdict(self) -> Verdict { findings.verdict(@raised + @doubts) }

fn Comparison.ended(self) -> List<Finding> {
  @changed().filter(it => it.is_conflict() or not @with_deal.any(left => lives_on(it, left)))
}

// A point for review hasn't ended while a weaker form of it remains, or one that rests on a guess.
fn lives_on(point: Finding, left: Finding) -> Bool {
  match (point.issue, left.issue) {
    (:clash(before), :clash(after)) => before.has_same_ends(after)
    else => point.covers(left)
  }
}

// What's left of a clash that the deal loosens, as when a seller keeps a significant stake.
fn Comparison.weakened(self) -> List<Finding> {
  changed = @changed()
  @with_deal.filter(it => it.issue is :clash(_) and is_covered(it, changed))
}

fn Comparison.changed(self) -> List<Finding> {
  @without_deal.filter(it => not is_covered(it, @with_deal))
}

fn newly_raised(days: [Comparison]) -> List<Finding> {
  // No finding is missed: each was there without the deal, or is listed.
  claim every day in days {
    every it in day.with_deal {
      is_covered(it, day.without_deal) or result.has(it) or is_covered(it, result)
    }
  }

  var raised = List<Finding>()
  for day in days {
    add_new(edit raised, day.with_deal.filter(it => not is_covered(it, day.without_deal)))
  }

  raised
}

// The company that's sold is checked even if it's in no matter.
fn own_gap(trial: Trial) -> List<Finding> {
  untraced = trial.after.chart_on(trial.day).incomplete_lineage(trial.deal.company)
  if untraced.is_empty() { return [] }
  gap = Gap { party: trial.after.name_of(trial.deal.company), untraced }
  [Finding { day: trial.day, issue: :gap(gap) }]
}
