// What a lawyer decided about a clash. It's shown beside the finding, and never changes the
// verdict.
import json { Json }
import time { Date }
import ./findings { Clash }
import ./ledger { CompanyId }
import ./matter { MatterId, Side }
import ./paths { OwnershipPath }

part older_decisions

pub table Ruling | label: Str {
  consent        | "Proceed with informed consent"
  barrier        | "Proceed behind an information barrier"
  no_action      | "No action is needed"
  stop_acting    | "Stop acting"
}

pub Ruling is Json

// What the lawyer was shown.
pub data Facts {
  client: CompanyId,
  opponent: CompanyId,
  is_conflict: Bool,
  path: OwnershipPath,
  closer: OwnershipPath?? = none,  // older_decisions.stet says why this is optional twice.
  matters: List<(MatterId, Side)>,
}

pub Facts is Json

pub data Decision {
  facts: Facts,
  ruling: Ruling,
  lawyer: Text,
  note: Text,
  day: Date,
  // older_decisions.stet says why these two are optional.
  read_on: Date? = none,  // The day that was being read.
  // The day on which its own tie begins, which following.stet keeps up to date.
  since: Date? = none,
}

pub Decision is Json

pub fn Facts.new(clash: Clash) -> Facts {
  Facts {
    client: clash.client.own_record().company,
    opponent: clash.opponent.own_record().company,
    is_conflict: clash.is_conflict(),
    path: clash.path,
    closer: some(clash.closer),
    matters: clash.client.matters.map(id => (id, Side.client))
      + clash.opponent.matters.map(id => (id, Side.opponent)),
  }
}

// A decision lapses if a path changes, or if either company gets another matter. standing.stet
// keeps it from coming back.
pub fn Decision.applies_to(self, now: Facts) -> Bool {
  Facts { ..now, closer: @facts.closer, matters: @facts.matters } == @facts
    and @facts.has_closer_of(now)
    and now.matters.all(it => @facts.matters.has(it))
}
