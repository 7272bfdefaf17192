// Generated firms for the plain model, and the registers that say the same. Their stakes are drawn
// at each threshold or half of it, or a hundredth of a percent to either side.
import random { Rng }
import time { Date }
import ./helpers { add_former_name, mark_different, register_of }
import ./ledger { CompanyId, Holder, Transfer }
import ./matter { Matter }
import ./percent { Percent }
import ./plain_firm { Case, Firm, Sale, companies, days_a_month, independent, untraced }
import ./policy { Policy }
import ./register { Deal, Register }

pub const names: [Str; 6] = ["Alder", "Birch", "Cedar", "Damson", "Hazel", "Rowan"]

// The two companies of a pair each get one of these as a former name.
const spellings: [(Str, Str); 5] = [
  ("Walnut LP", "Walnut L.P."), ("Poplar", "Poplarr"), ("Quince Group", "Quince Foods"),
  ("Maple Dairy", "Maple Dairies"), ("Spruce", "Spruce Inc"),
]

const eventful_days = 6

fn one_of(edit rng: Rng, choices: [Int]) -> Int { choices[rng.below(choices.size)] }

fn other_than(edit rng: Rng, company: Int) -> Int {
  one_of(edit rng, companies.filter(it => it != company))
}

pub fn draw_firm(edit rng: Rng) -> Firm {
  var firm = Firm {
    control: one_of(edit rng, [5000, 5000, 3000, 6666]),
    significant: one_of(edit rng, [2000, 2000, 502, 4000]),
    lookback_months: rng.below(3),
    alike: [],
    cases: [],
  }

  for _ in 0..rng.below(3) {
    first = one_of(edit rng, companies)
    firm.alike.push((first, other_than(edit rng, first)))
  }

  // This is on top of those, so that no fewer pairs are unsettled.
  if rng.chance(0.5) {
    ends = rng.sample(companies, 2)
    firm.alike.push((ends[0], ends[1]))
    firm.marked.push((ends[0], ends[1]))

    // Often a third record is like both.
    if rng.chance(0.5) {
      third = one_of(edit rng, companies.filter(it => not ends.has(it)))
      firm.alike += [(ends[0], third), (third, ends[1])]
    }
  }

  for _ in 0..=rng.below(3) { firm.cases.push(draw_case(edit rng)) }

  for _ in 0..rng.below(14) {
    sale = draw_sale(edit rng, firm)
    if firm.accepts(sale) { firm.sales.push(sale) }
  }

  firm
}

fn draw_case(edit rng: Rng) -> Case {
  client = one_of(edit rng, companies)
  var opponents = Set<Int>()
  for _ in 0..one_of(edit rng, [0, 1, 1, 1, 2]) { opponents.add(other_than(edit rng, client)) }

  opened = rng.below(eventful_days)
  closed = if rng.below(2) == 0 { some(opened + rng.below(eventful_days - opened)) } else { none }
  Case { client, opponents: opponents.keys(), opened, closed }
}

// The seller has some shares that day, but maybe too few, or ones that a later sale needs.
pub fn draw_sale(edit rng: Rng, firm: Firm) -> Sale {
  (company, day) = (one_of(edit rng, companies), rng.below(eventful_days))
  holders = (companies + [independent, untraced]).filter(it => firm.held(it, company, day) > 0)
  seller = one_of(edit rng, holders)
  threshold = one_of(edit rng, [firm.control, firm.control, firm.significant])
  near = threshold / one_of(edit rng, [1, 1, 2]) + one_of(edit rng, [-1, 0, 1, 1])
  Sale {
    company,
    seller,
    buyer: one_of(edit rng, companies + companies + [independent, untraced]),
    amount: one_of(edit rng, [near, near, near, near, near, 1, firm.held(seller, company, day)]),
    day,
  }
}

pub fn date_of(day: Int) -> Date {
  Date.of(2025, 1 + day / days_a_month, 14 + day % days_a_month) else panic("it's within the year")
}

pub fn day_for(date: Date) -> Int { (date.month - 1) * days_a_month + date.day - 14 }

pub fn id_for(company: Int) -> CompanyId { company + 1 }

pub fn company_for(id: CompanyId) -> Int { id - 1 }

fn holder_for(holder: Int) -> Holder {
  if holder == independent { return :independent }
  if holder == untraced { :untraced } else { :company(id_for(holder)) }
}

pub fn deal_for(sale: Sale) -> Deal {
  transfer = Transfer {
    day: date_of(sale.day),
    seller: holder_for(sale.seller),
    buyer: holder_for(sale.buyer),
    share: Percent.units(sale.amount),
  }

  Deal { company: id_for(sale.company), transfers: [transfer] }
}

pub fn register_for(firm: Firm) -> Register {
  var register = register_of(names)
  register.policy = Policy {
    control: Percent.units(firm.control),
    significant: Percent.units(firm.significant),
    lookback_months: firm.lookback_months,
  }

  for at, (a, b) in firm.alike {
    add_former_name(edit register, id_for(a), spellings[at].0)
    add_former_name(edit register, id_for(b), spellings[at].1)
  }

  for (a, b) in firm.marked { mark_different(edit register, names[a], names[b]) }

  for case in firm.cases {
    register.save_matter(none, Matter {
      title: "For {names[case.client]}",
      clients: [id_for(case.client)],
      opponents: case.opponents.map(id_for),
      opened: date_of(case.opened),
      closed: case.closed.map(date_of),
    })
  }

  for sale in firm.sales { register.record(deal_for(sale)) }

  register
}
