// The deal that's being tried out. Nothing is saved until it's recorded.
import time { Date }
import widgets/toasts
import ../rules/draft { DealDraft, Unfinished }
import ../rules/impact { Trial }
import ../rules/ledger { CompanyId, Holder }
import ../rules/percent { Percent }
import ../rules/register { Refusal }
import ./desk
import ./firm

pub type Outcome = unfinished(Unfinished) | refused(Refusal) | ready(Trial)

pub var draft: DealDraft? = none

pub live lots = @draft?.lots(firm.register) else []
pub live outcome: Outcome? = @draft.map(it => try_out(it))
pub live trial: Trial? = if @outcome is some(:ready(it)) { it } else { none }

fn try_out(tried: DealDraft) -> Outcome {
  deal = tried.finish(@lots) catch reason { return :unfinished(reason) }
  :ready(Trial(firm.register, deal) catch refusal { return :refused(refusal) })
}

// Undo, an import or another tab may take the company away.
task follow_company {
  run while @draft is some(it) and not firm.register.companies.has(it.company)

  discard()
}

pub fn begin(company: CompanyId, buyer: Holder?, typed: Map<Holder, Text>? = none) {
  if @draft is some(earlier) and earlier.company != company {
    toasts.show(
      "The deal for {firm.register.name_of(earlier.company)} was dropped without being recorded."
    )
  }

  @draft = DealDraft { company, buyer, day: firm.day, typed }
  desk.select(company)
  desk.open(:deal)
}

// Begins the deal that says who has a company's untraced shares.
pub fn trace(company: CompanyId, share: Percent) {
  var typed = Map<Holder, Text>()
  typed[:untraced] = percent.digits(share)
  begin(company, none, typed: typed)
}

pub fn set_buyer(buyer: Holder?) {
  if edit @draft is some(it) { it.buyer = buyer }
}

pub fn set_day(day: Date?) {
  if edit @draft is some(it) { it.day = day }
}

pub fn set_amount(seller: Holder, text: Str) {
  var typed = Map.of(@lots, lot => (lot.seller, lot.sells))
  typed[seller] = text
  if edit @draft is some(it) { it.typed = typed }
}

pub fn discard() {
  @draft = none
  if desk.tab == :deal { desk.open(:conflicts) }
}

pub fn record() fails Refusal {
  ready = copy (@trial else return)
  firm.change(register => register.record(ready.deal))
  firm.read_on(max(firm.day, ready.day))
  discard()
}
