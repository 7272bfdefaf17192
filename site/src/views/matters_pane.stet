// The firm's matters.
import fields
import icons { Icon }
import locale
import extra/data_table
import ../rules/ledger { CompanyId }
import ../rules/matter { Matter, MatterId }
import ../rules/register { SeenMatter }
import ../state/desk
import ../state/firm
import ./removals

data MatterRow { id: MatterId, title: Text, clients: Text, opponents: Text, status: Text }
MatterRow is fields.Fields

pub view MattersPane() {
  live rows = firm.register.matters.map((id, matter) => matter_row(id, matter))
  live columns = [
    data_table.column("title", "Matter", width: 204, cell_class: "wrap", also_shows: ["status"]),
    data_table.column("clients", "For", cell_class: "wrap"),
    data_table.column("opponents", "Against", cell_class: "wrap"),
    data_table.actions_column("Change", width: 84),
  ]
  live table = data_table.table(@rows, row => "{row.id}", @columns, default_sort: "title")

  <div class="row">
    <data_table.Search table={@table}/>
    <button class="end" on.click={add()}><Icon name={icons.plus}/>"Add matter"</button>
  </div>
  <div class="card">
    <data_table.Table table={@table} label="Matters on file" empty="There are no matters yet.">
      view cell(row, field) {
        match field {
          "title" => <div>
            <b>{row.title}</b><div><small class="muted">{row.status}</small></div>
          </div>
          "actions" => <RowButtons row={row}/>
          else => "{@table.cell_text(row, field)}"
        }
      }
    </data_table.Table>
    if @table.page_count > 1 { <data_table.Footer table={@table}/> }
  </div>
}

view RowButtons(row: MatterRow) {
  <span class="row-buttons">
    <button
      class="ghost icon small"
      aria-label="Edit {row.title}"
      data-tip="Edit"
      on.click={open(row.id)}
    >
      <Icon name={icons.pencil}/>
    </button>
    <button
      class="ghost icon small"
      aria-label="Delete {row.title}"
      data-tip="Delete"
      on.click={delete(row.id)}
    >
      <Icon name={icons.trash_2}/>
    </button>
  </span>
}

fn matter_row(id: MatterId, matter: Matter) -> MatterRow {
  MatterRow {
    id,
    title: matter.title,
    clients: listed(matter.clients),
    opponents: listed(matter.opponents),
    status: status(matter),
  }
}

fn listed(companies: [CompanyId]) -> Text {
  companies.map(id => firm.register.name_of(id)).join(", ")
}

fn status(matter: Matter) -> Text {
  if firm.day < matter.opened { return "Opens {locale.date(matter.opened)}" }
  if matter.closed is some(closed) and closed <= firm.day { return "Closed {locale.date(closed)}" }
  "Open since {locale.date(matter.opened)}"
}

fn add() {
  desk.open_form(:matter(none, Matter { title: "", clients: [], opponents: [], opened: firm.day }))
}

fn open(id: MatterId) {
  desk.open_form(:matter(id, firm.register.matters.get(id) else return))
}

fn delete(id: MatterId) {
  removals.ask(:matter(SeenMatter { id, matter: firm.register.matters.get(id) else return }))
}
