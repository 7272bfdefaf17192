// Who has held one company's shares, and when.
//
// A company begins with all of its shares untraced, and each transfer moves some from one holder to
// another. No share is ever made, so the stakes stay within 100% as long as nobody sells what they
// don't have on that date. That's the one thing that a Ledger has to keep true.
import json { Json }
import time { Date }
import ./percent { Percent, Share }

pub type CompanyId = Int

// Independent holders are known to have no tie to any company in the register, as with shares that
// the public holds. Nobody knows who has the untraced shares.
pub type Holder = company(CompanyId) | independent | untraced
pub Holder is Json

// A text that tells holders apart.
pub fn Holder.code(self) -> Text {
  match self {
    :company(id) => "{id}"
    :independent => "independent"
    :untraced => "untraced"
  }
}

pub data Transfer { day: Date, seller: Holder, buyer: Holder, share: Share }
pub Transfer is Json

pub data Stake { holder: Holder, share: Percent }
pub Stake is Json

// The seller wouldn't have the shares for this transfer.
pub data Oversold { transfer: Transfer }

pub type Ledger { pub readonly transfers: List<Transfer> = [] }
  // allow(slow-guard): One company has a few dozen transfers at most.
  claim every sale in @transfers { balance(@transfers, sale.seller, sale.day) >= 0 }

pub Ledger is Json

// What a transfer has done to a holder's stake by the end of a day, in hundredths of a percent.
fn Transfer.effect(self, holder: Holder, day: Date) -> Int {
  if @day > day or @buyer == @seller { return 0 }
  if @buyer == holder { @share.units } else if @seller == holder { -@share.units } else { 0 }
}

// What a holder has at the end of a day, in hundredths of a percent.
pub fn balance(transfers: [Transfer], holder: Holder, day: Date) -> Int {
  opening = if holder == :untraced { 10_000 } else { 0 }
  opening + transfers.sum(transfer => transfer.effect(holder, day))
}

// The transfers that give a new company its owner.
pub fn first_holders(
  owner: Holder,
  share: Share,
  day: Date,
  is_rest_independent: Bool,
) -> List<Transfer> {
  owners = Transfer { day, seller: :untraced, buyer: owner, share }
  if is_rest_independent and owner != :independent and Share.of(100 - share) is some(rest) {
    return [owners, Transfer { ..owners, buyer: :independent, share: rest }]
  }

  [owners]
}

pub fn Ledger.new() -> Ledger { Ledger {} }

// The transfers may be in any order. Each is tested on its own date, so a backdated sale is refused
// if it takes away the shares that a later one needs.
pub fn Ledger.of(transfers: [Transfer]) -> Ledger fails Oversold {
  claim succeeds == every sale in transfers { balance(transfers, sale.seller, sale.day) >= 0 }
  claim if succeeds { result.transfers == transfers }

  for transfer in transfers {
    if balance(transfers, transfer.seller, transfer.day) < 0 { fail Oversold { transfer } }
  }

  Ledger { transfers }
}

// The transfers in which a company buys or sells.
pub fn Ledger.dealings_of(self, id: CompanyId) -> List<Transfer> {
  @transfers.filter(it => it.buyer == :company(id) or it.seller == :company(id))
}

// On every day, `kept` has what it and `other` had between them, and nobody else's stake differs.
pub spec fn Ledger.pools(self, before: Ledger, kept: CompanyId, other: CompanyId) -> Bool {
  opaque

  every holder: Holder {
    every day: Date {
      balance(@transfers, holder, day) == pooled_balance(before.transfers, kept, other, holder, day)
    }
  }
}

pub spec fn pooled_balance(
  transfers: [Transfer],
  kept: CompanyId,
  other: CompanyId,
  holder: Holder,
  day: Date,
) -> Int {
  if holder == :company(other) { return 0 }
  gained = if holder == :company(kept) { balance(transfers, :company(other), day) } else { 0 }
  balance(transfers, holder, day) + gained
}

// One company takes another's place in each transfer, and sales between the two disappear.
pub fn Ledger.pooled(self, kept: CompanyId, other: CompanyId) -> Ledger {
  require kept != other
  claim result.pools(self, kept, other)

  var transfers = List<Transfer>()
  for at, transfer in @transfers {
    invariant every holder: Holder {
      every day: Date {
        balance(transfers, holder, day)
          == pooled_balance(@transfers[..at], kept, other, holder, day)
      }
    }

    seller = if transfer.seller == :company(other) { :company(kept) } else { transfer.seller }
    buyer = if transfer.buyer == :company(other) { :company(kept) } else { transfer.buyer }
    if seller != buyer { transfers.push(Transfer { ..transfer, seller, buyer }) }
  }

  prove every sale in transfers { balance(transfers, sale.seller, sale.day) >= 0 } by {
    never_short(@transfers, sale.seller, sale.day)
    never_short(@transfers, :company(other), sale.day)
  }

  Ledger { transfers }
}

// The holder has more of this company than of the other.
pub spec fn Ledger.exceeds(self, other: Ledger, holder: CompanyId, day: Date) -> Bool {
  balance(@transfers, :company(holder), day) > balance(other.transfers, :company(holder), day)
}

// The first day on which any company has more of this one than of the other, and that company.
pub fn Ledger.first_excess(self, other: Ledger) -> (CompanyId, Date)? {
  claim if result is some((holder, day)) { @exceeds(other, holder, day) }
  claim every holder: CompanyId {
    every day: Date {
      if @exceeds(other, holder, day) { result is some((_, first)) and first <= day }
    }
  }

  days = (@transfers + other.transfers).map(it => it.day).sorted()
  prove every holder: CompanyId {
    every day: Date {
      if @exceeds(other, holder, day) {
        any it in days { it <= day and @exceeds(other, holder, it) }
      }
    }
  } by {
    excess_begins_with_a_deal(self, other, days, holder, day)
  }

  for at, day in days {
    invariant every earlier in days[..at] {
      every holder: CompanyId { not @exceeds(other, holder, earlier) }
    }

    if @excess_on(other, day) is some(holder) { return (holder, day) }
  }

  none
}

fn Ledger.excess_on(self, other: Ledger, day: Date) -> CompanyId? {
  claim if result is some(holder) { @exceeds(other, holder, day) }
  claim every holder: CompanyId { result is not none or not @exceeds(other, holder, day) }

  prove every holder: Holder { balance(other.transfers, holder, day) >= 0 } by {
    never_short(other.transfers, holder, day)
  }

  for stake in @stakes_on(day) {
    if stake.holder is :company(holder)
        and stake.share.units > balance(other.transfers, stake.holder, day) {
      return holder
    }
  }

  none
}

proof fn excess_begins_with_a_deal(
  ours: Ledger,
  theirs: Ledger,
  days: [Date],
  holder: CompanyId,
  day: Date,
) {
  require ours.exceeds(theirs, holder, day)
  require (every it in ours.transfers { days.has(it.day) })
    and every it in theirs.transfers { days.has(it.day) }
  claim any it in days { it <= day and ours.exceeds(theirs, holder, it) }

  who = Holder.company(holder)
  if days.filter(it => it <= day).max() is some(latest) {
    sum_le(ours.transfers, it => it.effect(who, day), it => it.effect(who, latest))
    sum_le(theirs.transfers, it => it.effect(who, latest), it => it.effect(who, day))
  } else {
    sum_le(ours.transfers, it => it.effect(who, day), _ => 0)
  }
}

// Everyone who has shares at the end of a day, including the untraced remainder.
pub fn Ledger.stakes_on(self, day: Date) -> List<Stake> {
  claim result.sum(stake => stake.share) == 100
  claim every stake in result { stake.share > 0 }
  claim every stake in result { stake.share.units == balance(@transfers, stake.holder, day) }
  claim every j in 0..result.size {
    every i in 0..j { result[i].holder != result[j].holder }
  }

  claim every holder: Holder {
    balance(@transfers, holder, day) == 0 or result.any(it => it.holder == holder)
  }

  // The day only matters by which transfers it includes.
  claim stakes_after(@done_by(day)) returns _ and result == stakes_after(@done_by(day))

  stakes = stakes_after(@done_by(day))
  prove every holder: Holder {
    0 <= last_balance(@done_by(day), holder)
      and last_balance(@done_by(day), holder) == balance(@transfers, holder, day)
  } by {
    never_short(@transfers, holder, day)
  }

  stakes
}

fn Ledger.done_by(self, day: Date) -> List<Transfer> { @transfers.filter(it => it.day <= day) }

fn stakes_after(transfers: [Transfer]) -> List<Stake> {
  claim result.sum(stake => stake.share) == 100
  claim every stake in result {
    stake.share != 0 and stake.share.units == last_balance(transfers, stake.holder)
  }

  claim every j in 0..result.size {
    every i in 0..j { result[i].holder != result[j].holder }
  }

  claim every holder: Holder {
    last_balance(transfers, holder) == 0 or result.any(it => it.holder == holder)
  }

  var held = Map<Holder, Percent>()
  held[:untraced] = 100
  for at, transfer in transfers {
    invariant held.values().sum() == 100
    invariant every holder: Holder {
      (held.get(holder) else 0).units == last_balance(transfers[..at], holder)
    }

    held.get_or_insert(transfer.seller, 0) -= transfer.share
    held.get_or_insert(transfer.buyer, 0) += transfer.share
  }

  held.map((holder, share) => Stake { holder, share }).filter(stake => stake.share != 0)
}

spec fn last_balance(transfers: [Transfer], holder: Holder) -> Int {
  opening = if holder == :untraced { 10_000 } else { 0 }
  opening + transfers.sum(transfer => transfer.effect(holder, transfer.day))
}

pub proof fn Ledger.stakes_stay(self, from: Date, to: Date) {
  require every it in @transfers { (it.day <= from) == (it.day <= to) }
  claim @stakes_on(from) == @stakes_on(to)

  prove @transfers.filter(it => it.day <= from) == @transfers.filter(it => it.day <= to)
}

// A stake only falls on the day of a sale, so testing those days covers every other.
proof fn never_short(transfers: [Transfer], holder: Holder, day: Date) {
  require every sale in transfers { balance(transfers, sale.seller, sale.day) >= 0 }
  claim balance(transfers, holder, day) >= 0

  if latest_sale(transfers, holder, day) is some(sale) {
    sum_le(transfers, it => it.effect(holder, sale.day), it => it.effect(holder, day))
  } else {
    sum_le(transfers, _ => 0, it => it.effect(holder, day))
  }
}

spec fn latest_sale(transfers: [Transfer], holder: Holder, day: Date) -> Transfer? {
  claim if result is some(sale) {
    transfers.has(sale) and sale.seller == holder and sale.day <= day
  }

  claim every other in transfers {
    if other.seller == holder and other.day <= day {
      result is some(sale) and other.day <= sale.day
    }
  }

  last = transfers.last() else return none
  earlier = latest_sale(transfers[..transfers.size - 1], holder, day)
  if last.seller != holder or last.day > day { return earlier }
  if earlier is some(sale) and sale.day > last.day { earlier } else { last }
}
