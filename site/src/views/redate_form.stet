// The form that changes a deal's date, once it has shown what that would do.
import locale
import time { Date }
import widgets/toasts
import ../rules/findings { Finding }
import ../rules/ledger { Ledger }
import ../rules/percent
import ../rules/redate_impact
import ../rules/register { RecordedDeal, Refusal }
import ../state/desk
import ../state/firm
import ./finding_card { RaisedInForm }
import ./form_dialog { FormDialog, submit }
import ./refusals
import ./words

type Outcome = refused(Text) | ready(day: Date, raised: List<Finding>)

fn try_out(seen: Ledger, deal: RecordedDeal, entered: Date?) -> Outcome {
  day = entered else return :refused(refusals.ask_for(firm.register, :no_day))
  var after = copy firm.register
  after.redate(seen, deal, day) catch it { return :refused(refusals.explain(firm.register, it)) }

  :ready(day, redate_impact.raised(firm.register, firm.directory, deal, day, after))
}

pub view RedateForm(deal: RecordedDeal) {
  var seen = firm.register.companies.get(deal.company)?.ledger else Ledger()
  var entered: Date? = deal.day
  var problem: Text? = none
  live outcome = try_out(@seen, deal, @entered)

  fn save() {
    :ready(day, raised) = @outcome else return
    if day == deal.day { return desk.close_form() }
    (before, chosen, new_day, shown) = (@seen, deal, day, raised)
    @problem =
      submit(register => redate_impact.confirm(edit register, before, chosen, new_day, shown))
    if @problem is none {
      toasts.show("The deal's date is now {locale.date(new_day)}.")
    }
  }

  <FormDialog
    title="Change a deal's date"
    accept="Save"
    problem={if @outcome is :refused(reason) { reason } else { @problem }}
    on.save={save()}
  >
    <Rows deal={deal} seen={@seen}/>
    <label>
      "Completes on"
      <input autofocus type="date" value={edit @entered} on.input={@problem = none}/>
    </label>
    if @outcome is :ready(day, raised) {
      other = RecordedDeal { ..deal, day }
      if other != deal and @seen.transfers.any(it => other.has(it)) {
        <p class="alert warning">
          "This buyer has another deal in this company on that date, and the two will be one."
        </p>
      }
      <RaisedInForm
        raised={raised}
        day={none}
        scope="Conflicts and incomplete ownership, on any day, past days too. Other points for review aren't listed here."
      />
    }
  </FormDialog>
}

view Rows(deal: RecordedDeal, seen: Ledger) {
  buyer = words.holder(firm.register, deal.buyer)

  <div class="redating">
    <p>
      "Sale of shares in {firm.register.name_of(deal.company)} to {buyer}, recorded for {locale.date(deal.day)}:"
    </p>
    <ul>
      for at, row in seen.transfers.filter(it => deal.has(it)) key at {
        <li>"{percent.show(row.share)} from {words.holder(firm.register, row.seller)}"</li>
      }
    </ul>
  </div>
}
