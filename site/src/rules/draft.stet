// A deal that someone is still filling in.
import time { Date }
import ./ledger { CompanyId, Holder, Stake, Transfer }
import ./outline { parent_of }
import ./paths
import ./percent { Percent }
import ./register { Deal, Register }

// `typed` is how much each holder sells. Until someone types, that follows the date and the buyer.
pub data DealDraft {
  company: CompanyId,
  buyer: Holder?,
  day: Date?,
  typed: Map<Holder, Text>? = none,
}

// One holder's line in the form.
pub data Lot { seller: Holder, held: Percent, sells: Text }

pub type Unfinished = no_day | no_buyer | no_shares | bad_amount(Holder) | more_than_held(Lot)

pub fn DealDraft.lots(self, register: Register) -> List<Lot> {
  day = @day else return []
  stakes = @stakes(register, day)
  amounts =
    @typed else Map.of(@usual_sale(register, day), it => (it.holder, percent.digits(it.share)))
  var lots = stakes.map(it => Lot {
    seller: it.holder,
    held: it.share,
    sells: amounts.get(it.holder) else "",
  })

  // An amount that was typed stays in sight, even on a date when that seller has nothing.
  for seller, sells in amounts {
    if sells.is_blank() or seller == @buyer or lots.any(it => it.seller == seller) { continue }
    lots.push(Lot { seller, held: 0, sells })
  }

  lots
}

// The stakes that could be sold, largest first.
fn DealDraft.stakes(self, register: Register, day: Date) -> List<Stake> {
  company = register.companies.get(@company) else return []
  company.ledger.stakes_on(day).filter(it => it.holder != @buyer).sorted_by(it => -it.share)
}

// A subsidiary's parent sells all that its group has. A company with no parent is bought from its
// outside holders, or from everyone if that wouldn't give control.
fn DealDraft.usual_sale(self, register: Register, day: Date) -> List<Stake> {
  families = register.families_on(day)
  if parent_of(families, @company) is some(parent) {
    return paths.step(families, parent, @company).stakes
  }

  stakes = @stakes(register, day)
  outside = stakes.filter(it => it.holder is not :company(_))
  if outside.sum(it => it.share) > register.policy.control { outside } else { stakes }
}

pub fn DealDraft.finish(self, lots: [Lot]) -> Deal fails Unfinished {
  day = @day else fail Unfinished.no_day
  buyer = @buyer else fail Unfinished.no_buyer
  var transfers = List<Transfer>()
  for lot in lots {
    if lot.sells.is_blank() or percent.read(lot.sells) == 0 { continue }
    share = percent.read_share(lot.sells) else fail Unfinished.bad_amount(lot.seller)
    if share > lot.held { fail Unfinished.more_than_held(lot) }
    transfers.push(Transfer { day, seller: lot.seller, buyer, share })
  }

  if transfers.is_empty() { fail Unfinished.no_shares }
  Deal { company: @company, transfers }
}
