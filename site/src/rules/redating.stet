// Changing the date of a recorded deal.
part of register

// All the transfers of one company's shares to one buyer on one day.
pub data RecordedDeal { company: CompanyId, buyer: Holder, day: Date }

pub fn RecordedDeal.has(self, transfer: Transfer) -> Bool {
  transfer.buyer == @buyer and transfer.day == @day
}

// It's as it was before, but that each of the deal's transfers is on `day`.
pub spec fn Register.is_redated(self, before: Register, deal: RecordedDeal, day: Date) -> Bool {
  opaque

  identical(self, Register { ..before, companies: @companies })
    and (every id, _ in @companies { before.companies.has(id) })
    and every id, was in before.companies {
      @companies.get(id) is some(now)
        and if id == deal.company {
          now == Company { ..was, ledger: now.ledger }
            and deal.is_moved(was.ledger.transfers, now.ledger.transfers, day)
        } else {
          now == was
        }
    }
}

pub spec fn RecordedDeal.is_moved(self, was: [Transfer], now: [Transfer], day: Date) -> Bool {
  now.size == was.size and every at, it in was {
    now[at] == if it.buyer == @buyer and it.day == @day { Transfer { ..it, day } } else { it }
  }
}

// `seen` has the company's deals as the form found them.
pub fn Register.redate(edit self, seen: Ledger, deal: RecordedDeal, day: Date) {
  claim if fails { identical(self, old self) } else { @is_redated(old self, deal, day) }

  // Nobody moves a deal among others that they haven't seen.
  claim if succeeds { (old @companies).get(deal.company)?.ledger == seen }

  ledger = @companies.get(deal.company)?.ledger else fail Refusal.gone
  if ledger != seen { fail Refusal.changed }
  moved = ledger.transfers.map(it => if deal.has(it) { Transfer { ..it, day } } else { it })
  @companies[deal.company].ledger = ledger_of(moved)
}
