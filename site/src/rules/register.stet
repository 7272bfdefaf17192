// All that the firm has recorded, and every way to change it. A refused change changes nothing.
import json { Json }
import text_search
import time { Date }
import unicode
import ./chart { Chart }
import ./decision { Decision }
import ./families { Families }
import ./guess { Guesses }
import ./ledger { CompanyId, Holder, Ledger, Stake, Transfer }
import ./mark { Mark, Pair }
import ./matter { Matter, MatterId, Side }
import ./names { Name }
import ./policy { Policy }

part marking
part merging
part redating

pub data FormerName { name: Text, until: Date }
pub data Company { name: Text, former_names: List<FormerName> = [], ledger: Ledger = Ledger() }

pub data Names { current: Text, former: List<FormerName> }

pub fn Company.all_names(self) -> Names { Names { current: @name, former: @former_names } }

// A matter as it was when its form or dialog opened.
pub data SeenMatter { id: MatterId, matter: Matter }

// This is its current name, or one of its former ones.
pub spec fn Company.is_known_as(self, name: Name) -> Bool {
  opaque

  name.is_written(@name) or any former in @former_names { name.is_written(former.name) }
}

pub spec fn Company.has_name_like(self, name: Name) -> Bool {
  any own: Name { @is_known_as(own) and own.resembles(name) }
}

// Transfers of one company's shares that are recorded together, or not at all.
pub data Deal { company: CompanyId, transfers: List<Transfer> }

pub type Refusal =
  | blank_name
  | name_taken
  | gone
  | changed
  | unreadable
  | repaired
  | own_shares
  | same_holder
  | oversold(Transfer)
  | in_a_matter(MatterId)
  | holds_shares(CompanyId)
  | blank_title
  | no_client
  | on_both_sides
  | closed_before_opened
  | unsigned
  | blank_reason
  | same_record
  | marked_different
  | holds_other(holder: CompanyId, held: CompanyId)
  | opposed(MatterId)
  | stake_lost(merge: Merge, holder: CompanyId, day: Date)
  | unseen_conflict
  | unseen_gap

pub type Register {
  pub readonly companies: Map<CompanyId, Company> = Map(),
  pub readonly matters: Map<MatterId, Matter> = Map(),
  pub readonly decisions: List<Decision> = [],
  pub readonly marks: Map<Pair, Mark> = Map(),
  pub policy: Policy = Policy {},
  next_id: Int = 1,
}
  claim every id, _ in @companies { id < @next_id }
  claim every id, _ in @matters { id < @next_id }
  // Findings tell parties apart by name, so two with one name could hide each other's conflicts.
  // allow(slow-guard): The directory compares every pair of names too, and far more slowly.
  claim every a, ours in @companies {
    every b, theirs in @companies { a == b or ours.name != theirs.name }
  }
  claim every _, matter in @matters {
    (every id in matter.clients { @companies.has(id) })
      and every id in matter.opponents { @companies.has(id) }
  }
  claim every pair, _ in @marks {
    pair.first < pair.second and @companies.has(pair.first) and @companies.has(pair.second)
  }
  claim every _, mark in @marks { not mark.marked_by.is_empty() and not mark.reason.is_empty() }

pub Register is Json

pub fn Register.new() -> Register { Register {} }

// A form that's still open may refer to a company that another tab has removed.
pub fn Register.name_of(self, id: CompanyId) -> Text {
  @companies.get(id)?.name else "Unlisted company {id}"
}

pub spec fn Register.is_name_of(self, id: CompanyId, name: Str) -> Bool {
  @companies.has(id) and @companies[id].name == name
}

pub fn Register.find(self, name: Str) -> CompanyId? {
  wanted = names.identity_of(name)
  for id, company in @companies {
    if names.identity_of(company.name) == wanted { return id }
  }

  none
}

pub fn Register.by_name(self) -> List<CompanyId> {
  @companies.map((id, company) => (text_search.fold(company.name), id)).sorted().map(it => it.1)
}

// The companies that have this text in a current or a former name.
pub fn Register.search(self, typed: Str) -> List<CompanyId> {
  @by_name().filter(id => @companies[id].answers_to(typed.trim()))
}

fn Company.answers_to(self, text: Str) -> Bool {
  text_search.contains(@name, text) or @former_names.any(it => text_search.contains(it.name, text))
}

// Two companies have similar current or former names.
pub spec fn Register.are_namesakes(self, a: CompanyId, b: CompanyId) -> Bool {
  opaque

  a != b and @companies.has(a) and @companies.has(b) and any name: Name {
    @companies[b].is_known_as(name) and @companies[a].has_name_like(name)
  }
}

// They're namesakes, and nobody has marked them as different under the names that they now have.
pub spec fn Register.are_unsettled(self, a: CompanyId, b: CompanyId) -> Bool {
  opaque

  @are_namesakes(a, b) and not @are_marked(a, b)
}

// This is the company's current name, apart from case and spacing.
pub spec fn Register.is_named(self, id: CompanyId, name: Name) -> Bool {
  opaque

  @companies.has(id) and any own: Name { own.is_written(@companies[id].name) and own.is_same(name) }
}

pub spec fn Register.is_or_was_named(self, id: CompanyId, name: Name) -> Bool {
  opaque

  @companies.has(id) and any own: Name { @companies[id].is_known_as(own) and own.is_same(name) }
}

// The company has had this name. Or it has had one like it, or is a namesake of the one that has it
// now, and isn't marked as different from that one.
pub spec fn Register.may_be_named(self, id: CompanyId, name: Name) -> Bool {
  opaque

  @is_or_was_named(id, name)
    or (@companies.has(id) and @companies[id].has_name_like(name) and not @is_ruled_out(id, name))
    or any other: CompanyId { @is_named(other, name) and @are_unsettled(other, id) }
}

pub spec fn Register.is_ruled_out(self, id: CompanyId, name: Name) -> Bool {
  any other: CompanyId { @is_named(other, name) and @are_marked(other, id) }
}

pub proof fn Register.namesakes_are_mutual(self, a: CompanyId, b: CompanyId) {
  claim @are_namesakes(a, b) == @are_namesakes(b, a)

  prove every ours: Name {
    every theirs: Name { ours.resembles(theirs) == theirs.resembles(ours) }
  } by {
    names.resemblance_is_mutual(ours, theirs)
  }
}

pub fn Register.chart_on(self, day: Date) -> Chart {
  claim every id, company in @companies { result.stakes.get(id) == company.ledger.stakes_on(day) }

  // On any day at all, a company's stakes and its untraced remainder come to exactly 100%.
  claim every _, stakes in result.stakes {
    stakes.sum(stake => stake.share) == 100 and every stake in stakes { stake.share > 0 }
  }

  Chart(@stakes_on(day))
}

pub fn Register.stakes_on(self, day: Date) -> Map<CompanyId, List<Stake>> {
  claim result.keys() == @companies.keys()
  claim every id, company in @companies {
    company.ledger.stakes_on(day) returns _ and result.get(id) == company.ledger.stakes_on(day)
  }

  var stakes = Map<CompanyId, List<Stake>>()
  for id, company in @companies { stakes[id] = company.ledger.stakes_on(day) }

  stakes
}

// Names play no part in the recorded stakes, and so none in the control that follows from them.
pub fn Register.families_on(self, day: Date) -> Families {
  claim identical(result.chart.value, @chart_on(day))
  claim result.policy == @policy and result.guess is none

  Families(@chart_on(day), @policy)
}

// The company is on this side of a matter that counts on this day.
pub spec fn Register.is_party(self, company: CompanyId, side: Side, day: Date) -> Bool {
  any _, matter in @matters {
    matter.counts_on(day, @policy, side) and matter.companies_on(side).has(company)
  }
}

// One of those matters is open, so it isn't a past client.
pub spec fn Register.is_current(self, company: CompanyId, side: Side, day: Date) -> Bool {
  any _, matter in @matters {
    matter.is_open_on(day) and matter.companies_on(side).has(company)
  }
}

pub fn Register.add_company(edit self, name: Str) -> CompanyId {
  claim every id, company in old @companies { @companies.get(id) == company }

  company = Company { name: @free_name(name, none) }
  @companies[@next_id] = company
  @next_id += 1
  @next_id - 1
}

// `seen` are the names as their form found them.
pub fn Register.rename(edit self, id: CompanyId, seen: Names, wanted: Names) {
  // Nobody writes over a name that they haven't seen, such as one that another tab has added.
  claim if succeeds {
    (old @companies).get(id) is some(was)
      and was.name == seen.current
      and was.former_names == seen.former
  }

  claim if fails { identical(self, old self) }
  claim identical(self, Register { ..old self, companies: @companies })
  claim every other, was in old @companies {
    @companies.get(other) is some(now) and now.ledger == was.ledger and (other == id or now == was)
  }

  new_name = @free_name(wanted.current, id)
  former = wanted.former.map(it => FormerName { ..it, name: names.tidy(it.name) })
  if former.any(it => it.name.is_empty()) { fail Refusal.blank_name }
  edit company = @companies.get(id) else fail Refusal.gone
  if company.all_names() != seen { fail Refusal.changed }
  company.name = new_name
  company.former_names = former.sorted_by(it => it.until)
}

fn Register.free_name(self, typed: Str, owner: CompanyId?) -> Text {
  claim if succeeds {
    every id, company in @companies { id == owner or company.name != result }
  }

  name = names.tidy(typed)
  if name.is_empty() { fail Refusal.blank_name }
  wanted = names.identity_of(name)
  for id, company in @companies {
    if id != owner and names.identity_of(company.name) == wanted { fail Refusal.name_taken }
  }

  name
}

// Removing a party or an owner could hide a conflict, so its matters and deals have to go first.
pub fn Register.remove_company(edit self, id: CompanyId) {
  claim if succeeds {
    every _, matter in @matters { not matter.names(id) }
  }

  for matter_id, matter in @matters {
    if matter.names(id) { fail Refusal.in_a_matter(matter_id) }
  }

  for held, company in @companies {
    if company.ledger.transfers.any(it => it.buyer == :company(id)) {
      fail Refusal.holds_shares(held)
    }
  }

  @companies.retain((other, _) => other != id)
  @marks.retain((pair, _) => not pair.has(id))
}

// It's as it was before, but for the deal's transfers at the end of one company's ledger.
pub spec fn Register.is_after(self, before: Register, deal: Deal) -> Bool {
  opaque

  identical(@matters, before.matters)
    and @policy == before.policy
    and @decisions == before.decisions
    and identical(@marks, before.marks)
    and @companies.has(deal.company)
    and (every id, _ in @companies { before.companies.has(id) })
    and every id, was in before.companies {
      @companies.get(id) is some(now)
        and now.name == was.name
        and now.former_names == was.former_names
        and now.ledger.transfers
          == was.ledger.transfers + if id == deal.company { deal.transfers } else { [] }
    }
}

pub fn Register.record(edit self, deal: Deal) {
  claim if fails { identical(self, old self) } else { @is_after(old self, deal) }

  for transfer in deal.transfers {
    if transfer.buyer == :company(deal.company) { fail Refusal.own_shares }
    if transfer.buyer == transfer.seller { fail Refusal.same_holder }
    if transfer.buyer is :company(buyer) and not @companies.has(buyer) { fail Refusal.gone }
  }

  company = @companies.get(deal.company) else fail Refusal.gone
  @companies[deal.company].ledger = ledger_of(company.ledger.transfers + deal.transfers)
}

// Takes back a transfer that was recorded by mistake, unless a later one sells the same shares on.
pub fn Register.strike(edit self, id: CompanyId, transfer: Transfer) {
  claim if fails { identical(self, old self) }
  claim every other, was in old @companies { other == id or @companies.get(other) == was }
  claim if succeeds {
    is_permutation(
      @companies[id].ledger.transfers + [transfer],
      (old @companies)[id].ledger.transfers,
    )
  }

  transfers = @companies.get(id)?.ledger.transfers else fail Refusal.gone
  at = transfers.find(transfer) else fail Refusal.gone
  @companies[id].ledger = ledger_of(transfers[..at] + transfers[at + 1..])
}

fn ledger_of(transfers: [Transfer]) -> Ledger {
  Ledger.of(transfers) catch oversold { fail Refusal.oversold(oversold.transfer) }
}

// Adds a matter, or replaces the one that was seen.
pub fn Register.save_matter(edit self, seen: SeenMatter?, matter: Matter) {
  claim if fails {
    identical(self, old self)
  } else {
    @matters.get(seen?.id else old @next_id) is some(it)
      and it == Matter { ..matter, title: it.title }
  }

  // Nobody writes over a matter that they haven't seen, such as one that another tab has changed.
  claim every id, was in old @matters {
    @matters.get(id) == was or seen == SeenMatter { id, matter: was }
  }

  saved = Matter { ..matter, title: names.tidy(matter.title) }
  if saved.title.is_empty() { fail Refusal.blank_title }
  if saved.clients.is_empty() { fail Refusal.no_client }
  if saved.clients.any(client => saved.opponents.has(client)) { fail Refusal.on_both_sides }
  if saved.closed is some(closed) and closed < saved.opened { fail Refusal.closed_before_opened }
  if (saved.clients + saved.opponents).any(party => not @companies.has(party)) { fail Refusal.gone }

  if seen is some(it) {
    @confirm(it)
    @matters[it.id] = saved
  } else {
    @matters[@next_id] = saved
    @next_id += 1
  }
}

pub fn Register.remove_matter(edit self, seen: SeenMatter) {
  claim if succeeds { not @matters.has(seen.id) }
  claim every id, was in old @matters {
    @matters.get(id) == was or seen == SeenMatter { id, matter: was }
  }

  @confirm(seen)
  @matters.retain((other, _) => other != seen.id)
}

fn Register.confirm(self, seen: SeenMatter) {
  matter = @matters.get(seen.id) else fail Refusal.gone
  if matter != seen.matter { fail Refusal.changed }
}

// So nothing that a verdict follows from has changed.
pub spec fn Register.differs_only_in_decisions(self, before: Register) -> Bool {
  identical(self, Register { ..before, decisions: @decisions })
}

pub fn Register.decide(edit self, decision: Decision) {
  claim @differs_only_in_decisions(old self)

  if names.tidy(decision.lawyer).is_empty() { fail Refusal.blank_name }
  @decisions.push(decision)
}

// A decision's tie now begins on another day.
pub fn Register.move_decision(edit self, at: Int, since: Date) {
  require 0 <= at < @decisions.size
  claim @differs_only_in_decisions(old self)
  claim @decisions.size == (old @decisions).size and every i, was in old @decisions {
    @decisions[i] == if i == at { Decision { ..was, since } } else { was }
  }

  @decisions[at].since = since
}

// A deal completes on this day, or a matter opens or closes.
pub spec fn Register.is_eventful(self, day: Date) -> Bool {
  opaque

  (any _, company in @companies { company.ledger.transfers.any(it => it.day == day) })
    or any _, matter in @matters { matter.opened == day or matter.closed == day }
}

// They're in order.
pub fn Register.eventful_days(self) -> List<Date> {
  claim every day: Date {
    if @is_eventful(day) { result.has(day) }
  }

  var days = Set<Date>()
  for _, company in @companies {
    invariant every id, done in @companies {
      _rest.has(id) or every it in done.ledger.transfers { days.has(it.day) }
    }

    add_days(edit days, company.ledger.transfers)
  }

  spec of_deals = days
  for _, matter in @matters {
    invariant every day in of_deals { days.has(day) }
    invariant every id, done in @matters {
      _rest.has(id) or (days.has(done.opened) and days.has(done.closed else done.opened))
    }

    days.add(matter.opened)
    if matter.closed is some(closed) { days.add(closed) }
  }

  prove every _, company in @companies {
    every it in company.ledger.transfers { days.has(it.day) }
  }

  prove every day: Date {
    if @is_eventful(day) { days.has(day) }
  }

  prove every day: Date {
    if days.has(day) { days.keys().has(day) }
  }

  days.keys().sorted()
}

fn add_days(edit days: Set<Date>, transfers: [Transfer]) {
  claim every day in old days { days.has(day) }
  claim every transfer in transfers { days.has(transfer.day) }

  for transfer in transfers { days.add(transfer.day) }
}

pub spec fn Register.are_days_from(self, days: [Date], start: Date) -> Bool {
  days.first() == start and (every day in days { day >= start }) and every day: Date {
    if day > start and @is_eventful(day) { days.has(day) }
  }
}

// The days that a check has to look at. proofs/quiet_days shows that no other day adds anything.
pub fn Register.days_from(self, start: Date) -> List<Date> {
  claim @are_days_from(result, start)
  claim every j in 0..result.size {
    every i in 0..j { result[i] <= result[j] }
  }

  [start] + @eventful_days().filter(day => day > start)
}
