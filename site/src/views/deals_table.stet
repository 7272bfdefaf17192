// Every transfer of one company's shares.
import fields
import icons { Icon }
import locale
import time { Date }
import extra/data_table
import ../rules/ledger { CompanyId, Transfer }
import ../rules/percent { Percent }
import ../rules/register { RecordedDeal }
import ../state/desk
import ../state/firm
import ./removals
import ./words

data DealRow { position: Int, day: Date, seller: Text, buyer: Text, share: Percent }
DealRow is fields.Fields

pub view DealsTable(company: CompanyId, transfers: [Transfer]) {
  live rows = List.filled_by(transfers.size, at => deal_row(at, transfers[at]))
  live columns = [
    data_table.column("day", "Date"),
    data_table.column("seller", "From", cell_class: "wrap"),
    data_table.column("buyer", "To", cell_class: "wrap"),
    data_table.column("share", "Shares"),
    data_table.actions_column("Actions", width: 88),
  ]
  live table = data_table.table(@rows, row => "{row.position}", @columns, default_sort: "-day")

  <data_table.Table table={@table} label="Deals" empty="No holders have been recorded.">
    view cell(row, field) {
      match field {
        "day" => "{locale.date(row.day)}"
        "share" => "{percent.show(row.share)}"
        "actions" => <Actions company={company} transfer={transfers[row.position]}/>
        else => "{@table.cell_text(row, field)}"
      }
    }
  </data_table.Table>
  if @table.page_count > 1 { <data_table.Footer table={@table}/> }
}

view Actions(company: CompanyId, transfer: Transfer) {
  buyer = words.holder(firm.register, transfer.buyer)
  label = "{percent.show(transfer.share)} to {buyer} on {locale.date(transfer.day)}"
  deal = RecordedDeal { company, buyer: transfer.buyer, day: transfer.day }

  <div class="deal-actions">
    <button
      class="ghost icon small"
      data-tip="Change the date"
      aria-label="Change the date of {label}"
      on.click={desk.open_form(:redate(deal))}
    >
      <Icon name={icons.calendar}/>
    </button>
    <button
      class="ghost icon small"
      data-tip="Strike out"
      aria-label="Strike out {label}"
      on.click={removals.ask(:deal(company, transfer))}
    >
      <Icon name={icons.trash_2}/>
    </button>
  </div>
}

fn deal_row(position: Int, transfer: Transfer) -> DealRow {
  DealRow {
    position,
    day: transfer.day,
    seller: words.holder(firm.register, transfer.seller),
    buyer: words.holder(firm.register, transfer.buyer),
    share: transfer.share,
  }
}
