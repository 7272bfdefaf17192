import ./chart { Chart }
import ./ledger { CompanyId, Stake }
import ./percent { Percent }

// Each link is a holder, a company and a whole percentage. Independent holders have the rest.
pub fn chart_of(links: [(Int, Int, Int)]) -> Chart {
  var stakes = Map<CompanyId, List<Stake>>()
  for (holder, company, share) in links {
    _ = stakes.get_or_insert(holder, [])
    stakes.get_or_insert(company, [])
      .push(Stake { holder: :company(holder), share: Percent.units(share * 100) })
  }

  for _, edit held in stakes {
    rest = 100 - held.sum(stake => stake.share)
    if rest > 0 { held.push(Stake { holder: :independent, share: rest }) }
  }

  Chart { stakes }
}
