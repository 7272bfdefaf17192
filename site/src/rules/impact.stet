// What a deal would do to the firm's conflicts.
import time { Date }
import ./directory { Directory }
import ./findings { Finding, add_new, is_covered }
import ./register { Register }
import ./screening { screen }
import ./snapshot { Snapshot }

pub data Impact { raised: List<Finding>, ended: List<Finding> }

// Compares the register without a deal and with it. A deal may only do harm once a later one
// completes or a matter opens, so those days are compared too.
pub fn Impact.new(
  before: Register,
  after: Register,
  directory: Directory,
  deal_day: Date,
) -> Impact {
  var raised = List<Finding>(), ended = List<Finding>()
  for day in after.days_from(deal_day) {
    without_deal = screen(Snapshot(before, directory, day))
    with_deal = screen(Snapshot(after, directory, day))
    add_new(edit raised, with_deal.filter(it => not is_covered(it, without_deal)))
    if day == deal_day {
      ended = without_deal.filter(it => not is_covered(it, with_deal))
    }
  }

  Impact { raised: raised.sorted_by(it => not it.is_conflict()), ended }
}
