// The firm's own thresholds.
import json { Json }
import ./percent { Percent, Share }

pub type ControlThreshold = Percent where 0 < it < 100, "must be more than 0 and less than 100"
pub type Months = Int where 0 <= it <= 1200, "must be from 0 to 1200"

pub data Policy {
  control: ControlThreshold = 50,  // A combined holding of more than this is control.
  significant: Share = 20,         // A smaller one of at least this needs a lawyer's review.
  lookback_months: Months = 24,    // A client still counts for this long after its matter closes.
}

pub Policy is Json
