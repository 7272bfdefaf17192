// One company on the day that's being read: its holders, who controls it, its matters and its
// deals.
import locale
import ../rules/ledger { CompanyId, Holder, Stake }
import ../rules/matter { Side }
import ../rules/paths { Step }
import ../rules/percent
import ../state/desk
import ../state/firm
import ../state/proposed_deal
import ./deals_table { DealsTable }
import ./refusals
import ./words

pub view CompanyPane() {
  if desk.selected is some(id) and firm.register.companies.get(id) is some(company) {
    <header class="company-header">
      <h2 id="company-name">{company.name}</h2>
      for at, former in company.former_names key at {
        <p class="former muted">"Formerly {former.name}, until {locale.date(former.until)}"</p>
      }
      <div class="row">
        <button class="small" on.click={proposed_deal.begin(id, none, typed: Map<Holder, Text>())}>
          "Add a stake or deal"
        </button>
        <button class="small" on.click={desk.open_form(:new_company("", :company(id)))}>
          "Add subsidiary"
        </button>
        <button class="small" on.click={desk.open_form(:names(id))}>"Edit names"</button>
        <button class="small" on.click={desk.open_form(:merge(id, none))}>
          "Merge with another…"
        </button>
        <button class="small ghost" on.click={remove(id)}>"Remove"</button>
      </div>
    </header>
    <Shareholders company={id}/>
    <Controllers company={id}/>
    <Holdings company={id}/>
    <Roles company={id}/>
    <section class="card">
      <h3>"Deals"</h3><DealsTable company={id} transfers={company.ledger.transfers} key={id}/>
    </section>
  } else {
    <p class="empty">"Choose a company in the outline to see who holds it."</p>
  }
}

fn remove(company: CompanyId) {
  firm.change(register => register.remove_company(company)) catch it { refusals.announce(it) }
}

view Shareholders(company: CompanyId) {
  chart = firm.now.families.chart
  stakes = (chart.stakes.get(company) else []).sorted_by(it => -it.share)
  untraced = chart.incomplete_lineage(company)

  <section class="card shareholders">
    <h3>"Shareholders on {locale.date(firm.day)}"</h3>
    <div class="bar" aria-hidden="true">
      for at, stake in stakes key at {
        <span class={fill(stake, at)} style.width="{stake.share}%"></span>
      }
    </div>
    <ul class="figures">
      for at, stake in stakes key at {
        <li>
          <span><i class="swatch {fill(stake, at)}"></i><HolderName holder={stake.holder}/></span>
          <b>{percent.show(stake.share)}</b>
        </li>
      }
    </ul>
    if not untraced.is_empty() {
      <p class="alert warning">
        "For review: no holder is known for {words.untraced(firm.register, untraced)}."
      </p>
    }
    if chart.untraced(company) is some(share) {
      <div>
        <button class="small" on.click={proposed_deal.trace(company, share)}>
          "Say who holds the {percent.show(share)}"
        </button>
      </div>
    }
  </section>
}

fn fill(stake: Stake, position: Int) -> Literal {
  match stake.holder {
    :independent => "fill-independent"
    :untraced => "fill-untraced"
    :company(_) => company_fills[position % company_fills.size]
  }
}

const company_fills: List<Literal> = ["fill-1", "fill-2", "fill-3", "fill-4"]

view Controllers(company: CompanyId) {
  families = firm.now.families
  heads = families.heads_over(company).filter(head => head != company)

  <section class="card controllers">
    <h3>"Controlled by"</h3>
    if heads.is_empty() {
      <p class="muted">
        "No company is known to have more than {percent.show(families.policy.control)}, even with its subsidiaries."
      </p>
    } else {
      <ul class="figures">
        for head in heads {
          <Holding name={head} head={head} step={paths.step(families, head, company)}/>
        }
      </ul>
    }
  </section>
}

view Holdings(company: CompanyId) {
  steps = paths.holdings(firm.now.families, company)

  if steps.is_empty() { return }
  <section class="card holdings">
    <h3>"Holds, with its subsidiaries"</h3>
    <ul class="figures">
      for step in steps key step.company {
        <Holding name={step.company} head={company} step={step}/>
      }
    </ul>
  </section>
}

// A combined holding, with its parts unless the head has it all directly.
view Holding(name: CompanyId, head: CompanyId, step: Step) {
  parts = step.itemized(head)

  <li>
    <span>
      <HolderName holder={:company(name)}/>
      if not parts.is_empty() {
        <small class="muted">{parts.map(it => words.stake(firm.register, it)).join(" + ")}</small>
      }
    </span>
    if not step.is_control { <span class="badge">"No control"</span> }
    <b>{percent.show(step.share())}</b>
  </li>
}

view Roles(company: CompanyId) {
  matters = firm.register.matters_of(company)

  if matters.is_empty() { return }
  <section class="card roles">
    <h3>"Matters"</h3>
    <ul class="figures">
      for at, matter in matters key at {
        side = if matter.clients.has(company) { Side.client } else { Side.opponent }
        <li>
          <span>
            {matter.title}
            <small class="muted">{matter.status(firm.day, firm.register.policy).label}</small>
          </span>
          <span class="badge {side.name}">{side.label}</span>
        </li>
      }
    </ul>
  </section>
}

view HolderName(holder: Holder) {
  name = words.holder(firm.register, holder)

  if holder is :company(id) {
    <button class="link" on.click={desk.show_company(id)}>{name}</button>
  } else {
    {name}
  }
}
