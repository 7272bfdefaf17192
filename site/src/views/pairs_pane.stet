// The pairs of records with similar names, and whether each is settled.
import fields
import locale
import extra/data_table
import ../rules/ledger { CompanyId }
import ../rules/mark { Pair }
import ../rules/pairs { ListedPair }
import ../state/desk
import ../state/firm
import ./words

data PairRow { names: Text, first: CompanyId, second: CompanyId }
PairRow is fields.Fields

fn PairRow.pair(self) -> Pair { Pair(@first, @second) }

pub view PairsPane() {
  live all = pairs.listed(firm.register, firm.directory)
  live unsettled = @all.count(it => not it.is_settled)

  <h2 class="unsettled">
    if @unsettled == 0 {
      "No unsettled pairs"
    } else {
      {@unsettled.with_noun("unsettled pair", "unsettled pairs")}
    }
  </h2>
  <p class="muted">
    "Until a pair is settled, every check also tries its two records as one company. Holders are as on {locale.date(firm.day)}."
  </p>
  <PairsTable listed={@all}/>
}

view PairsTable(listed: [ListedPair]) {
  live by_pair = Map.of(listed, it => (it.pair, it))
  live rows = listed.map(it => pair_row(it.pair))
  live columns = [
    data_table.column("names", "Records and their holders", sortable: false, cell_class: "wrap"),
    data_table.column(
      "status",
      "Status",
      sortable: false,
      width: 200,
      cell_class: "wrap",
      has_data: false,
    ),
  ]
  live table = data_table.table(@rows, row => "{row.first} {row.second}", @columns)

  <div class="card pairs">
    <data_table.Table table={@table} label="Pairs" empty="No two records have similar names.">
      view cell(row, field) {
        if field == "names" {
          <div class="records"><Record id={row.first}/><Record id={row.second}/></div>
        } else if @by_pair.get(row.pair()) is some(it) {
          <Status listed={it}/>
        }
      }
    </data_table.Table>
    if @table.page_count > 1 { <data_table.Footer table={@table}/> }
  </div>
}

fn pair_row(pair: Pair) -> PairRow {
  PairRow { names: words.pair(firm.register, pair), first: pair.first, second: pair.second }
}

view Record(id: CompanyId) {
  company = firm.register.companies.get(id) else return

  <div class="record">
    <button class="link" on.click={desk.show_company(id)}>{company.name}</button>
    if not company.former_names.is_empty() {
      <small class="muted">"Formerly {company.former_names.map(it => it.name).join(", ")}"</small>
    }
    <small class="holders">{words.holders(firm.register, id, firm.day)}</small>
  </div>
}

view Status(listed: ListedPair) {
  <div class="settling">
    if listed.is_settled {
      <span class="badge success">"Different companies"</span>
    } else {
      <span class="badge warning">"Unsettled"</span>
    }
    if listed.mark is some(mark) {
      <div class="mark">
        if not listed.is_settled { <small>"A name has been added since this mark."</small> }
        <small class="muted">"{mark.marked_by}, {locale.date(mark.day)}"</small>
        <small class="why">{mark.reason}</small>
      </div>
    }
  </div>
}
