import time { Date }
import ./chart { Chart }
import ./decision { Decision, Facts }
import ./findings { Clash, Finding }
import ./ledger { CompanyId, Holder, Stake, Transfer }
import ./mark { Pair }
import ./matter { Matter }
import ./percent { Percent, Share }
import ./register { Deal, FormerName, Merge, Names, RecordedDeal, Register }

// Each link is a holder, a company and a whole percentage. Independent holders have the rest.
pub fn chart_of(links: [(Int, Int, Int)]) -> Chart {
  var stakes = Map<CompanyId, List<Stake>>()
  for (holder, company, share) in links {
    _ = stakes.get_or_insert(holder, [])
    stakes.get_or_insert(company, [])
      .push(Stake { holder: :company(holder), share: Percent.units(share * 100) })
  }

  for _, edit held in stakes {
    rest = 100 - held.sum(stake => stake.share)
    if rest > 0 { held.push(Stake { holder: :independent, share: rest }) }
  }

  Chart(stakes)
}

pub fn date(text: Str) -> Date { Date.parse(text) else panic("that isn't a date") }

pub fn id_of(register: Register, name: Str) -> CompanyId {
  register.find(name) else panic("there's no such company")
}

// Independent holders have had all of each company since 2000.
pub fn register_of(names: [Str]) -> Register {
  var register = Register()
  add_independent(edit register, names, "2000-01-01")
  register
}

pub fn add_independent(edit register: Register, names: [Str], since: Str) {
  for name in names {
    _ = register.add_company(name)
    register.record(sale(register, since, "untraced", "independent", 100, name))
  }
}

pub fn add_former_name(edit register: Register, id: CompanyId, name: Str) {
  seen = register.companies[id].all_names()
  former = seen.former + [FormerName { name, until: date("2015-01-01") }]
  register.rename(id, seen, Names { ..seen, former })
}

pub fn mark_different(edit register: Register, a: Str, b: Str) {
  pair = Pair(id_of(register, a), id_of(register, b))
  register.mark(copy register, [pair], "R. Amin", "Other owners", date("2025-01-01"))
}

pub fn merge_into(edit register: Register, other: Str, kept: Str) {
  merge = Merge { kept: id_of(register, kept), other: id_of(register, other) }
  register.merge(copy register, merge, date("2025-01-01"))
}

pub fn sale(
  register: Register,
  day: Str,
  seller: Str,
  buyer: Str,
  share: Share,
  company: Str,
) -> Deal {
  transfer = Transfer {
    day: date(day),
    seller: holder_named(register, seller),
    buyer: holder_named(register, buyer),
    share,
  }

  Deal { company: id_of(register, company), transfers: [transfer] }
}

fn holder_named(register: Register, name: Str) -> Holder {
  match name {
    "untraced" => :untraced
    "independent" => :independent
    else => :company(id_of(register, name))
  }
}

pub fn purchase(register: Register, buyer: Str, company: Str, day: Str) -> RecordedDeal {
  RecordedDeal {
    company: id_of(register, company),
    buyer: holder_named(register, buyer),
    day: date(day),
  }
}

pub fn move_deal(edit register: Register, deal: RecordedDeal, day: Str) {
  register.redate(copy register.companies[deal.company].ledger, deal, date(day))
}

pub fn buy(
  edit register: Register,
  buyer: Str,
  share: Share,
  company: Str,
  day: Str = "2010-01-01",
) {
  register.record(sale(register, day, "independent", buyer, share, company))
}

pub fn dispute(register: Register, client: Str, opponent: Str) -> Matter {
  Matter {
    title: "{client} v {opponent}",
    clients: [id_of(register, client)],
    opponents: [id_of(register, opponent)],
    opened: date("2020-01-01"),
  }
}

pub fn clashes_among(found: [Finding]) -> List<Clash> {
  found.filter_map(it => if it.issue is :clash(clash) { some(clash) } else { none })
}

// Without `read_on`, it's as the first version of the page saved one.
pub fn consent_to(clash: Clash, day: Date, read_on: Date? = none) -> Decision {
  Decision { facts: Facts(clash), ruling: :consent, lawyer: "I. Okafor", note: "", day, read_on }
}

// Alder and Cedar are both clients against Birch. Alder's is the earliest matter, which has closed,
// and Cedar's is the earliest that's open.
pub fn add_closed_and_open_matters(edit register: Register) {
  alders = dispute(register, "Alder", "Birch")
  register.save_matter(none, Matter { ..alders, closed: date("2024-06-01") })
  register.save_matter(none, dispute(register, "Cedar", "Birch"))
  register.save_matter(none, alders)
}

pub fn briefly(register: Register, finding: Finding) -> Text {
  level = if finding.is_conflict() { "conflict" } else { "review" }
  match finding.issue {
    :clash(clash) => "{level} {clash.client.name}/{clash.opponent.name}"
    :gap(gap) => {
      companies = gap.untraced.map(((company, _)) => register.name_of(company))
      "{level} {gap.party} untraced in {companies.join("+")}"
    }
    :doubtful_name(typed, candidates) =>
      "{level} {typed} as {candidates.map(it => register.name_of(it.company)).join("+")}"
    :unlisted(typed) => "{level} {typed} unlisted"
  }
}
