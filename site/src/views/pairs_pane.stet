// The pairs of records with similar names, and whether each is settled.
import fields
import locale
import extra/data_table
import ../rules/ledger { CompanyId }
import ../rules/mark { Mark, Pair }
import ../rules/pairs { ListedPair }
import ../state/desk
import ../state/firm
import ./refusals
import ./words

data PairRow { names: Text, first: CompanyId, second: CompanyId }
PairRow is fields.Fields

fn PairRow.pair(self) -> Pair { Pair(@first, @second) }

pub view PairsPane() {
  live all = pairs.listed(firm.register, firm.directory)
  live unsettled = @all.count(it => not it.is_settled)

  // Undo or another tab may take a record away.
  live compared = desk.compared.filter(id => firm.register.companies.has(id))

  <h2 class="unsettled">
    if @unsettled == 0 {
      "No unsettled pairs"
    } else {
      {@unsettled.with_noun("unsettled pair", "unsettled pairs")}
    }
  </h2>
  <p class="muted">
    "Until a pair is settled, every check also tries its two records as one company. Holders are as on {locale.date(firm.day)}."
  </p>
  if @compared.size == 2 {
    <div><button class="link" on.click={desk.compare([])}>"Show all pairs"</button></div>
  } else {
    <CompanyFilter all={@all} compared={@compared}/>
  }
  <PairsTable all={@all} compared={@compared} key={@compared.map(id => "{id}").join(" ")}/>
}

view CompanyFilter(all: [ListedPair], compared: [CompanyId]) {
  live paired = Set.of(all.flat_map(it => [it.pair.first, it.pair.second]) + compared)

  <select
    aria-label="Pairs of"
    value={if compared is [id] { "{id}" } else { "" }}
    on.change={desk.compare(if value.to_int() is some(id) { [id] } else { [] })}
  >
    <option value="">"All companies"</option>
    for id in firm.register.by_name().filter(id => @paired.has(id)) {
      <option value="{id}">{firm.register.name_of(id)}</option>
    }
  </select>
}

view PairsTable(all: [ListedPair], compared: [CompanyId]) {
  live listed = all.filter(it => compared.all(id => it.pair.has(id)))
  live by_pair = Map.of(@listed, it => (it.pair, it))
  live rows = @listed.map(it => pair_row(it.pair))
  live columns = [
    data_table.column("names", "Records and their holders", sortable: false, cell_class: "wrap"),
    data_table.column(
      "status",
      "Status",
      sortable: false,
      width: 200,
      cell_class: "wrap",
      has_data: false,
    ),
  ]
  live table = data_table.table(@rows, row => row_id(row.pair()), @columns, selectable: true)
  live unsettled = @listed.filter(it => not it.is_settled).map(it => it.pair)
  live ticked = @unsettled.filter(it => @table.selected.has(row_id(it)))

  task untick {
    restart on @unsettled

    @table.clear_selection()
  }

  <div class="row">
    <button class="small" disabled={@ticked.is_empty()} on.click={desk.open_form(:mark(@ticked))}>
      "Mark the selected as different…"
    </button>
    if compared.size == 1 and not @unsettled.is_empty() {
      <button class="small" on.click={desk.open_form(:mark(@unsettled))}>
        "Mark all of its pairs as different…"
      </button>
    }
  </div>
  <div class="card pairs">
    if not @listed.is_empty() {
      <label class="tick-all">
        <data_table.PageCheckbox table={@table}/>"Select all rows shown"
      </label>
    }
    <data_table.Table
      table={@table}
      label="Pairs"
      empty={
        if compared.is_empty() {
          "No two records have similar names."
        } else {
          "There are no such pairs."
        }
      }
    >
      view cell(row, field) {
        if field == "names" {
          <div class="records"><Record id={row.first}/><Record id={row.second}/></div>
        } else if @by_pair.get(row.pair()) is some(it) {
          <Status listed={it}/>
        }
      }
    </data_table.Table>
    if @table.page_count > 1 { <data_table.Footer table={@table}/> }
  </div>
}

fn row_id(pair: Pair) -> Text { "{pair.first} {pair.second}" }

fn pair_row(pair: Pair) -> PairRow {
  PairRow { names: words.pair(firm.register, pair), first: pair.first, second: pair.second }
}

view Record(id: CompanyId) {
  company = firm.register.companies.get(id) else return

  <div class="record">
    <button class="link" on.click={desk.show_company(id)}>{company.name}</button>
    if not company.former_names.is_empty() {
      <small class="muted">"Formerly {words.former_names(company)}"</small>
    }
    <small class="holders">{words.holders(firm.register, id, firm.day)}</small>
  </div>
}

view Status(listed: ListedPair) {
  names = words.pair(firm.register, listed.pair)

  <div class="settling">
    if listed.is_settled {
      <span class="badge success">"Different companies"</span>
    } else {
      <span class="badge warning">"Unsettled"</span>
    }
    if listed.mark is some(mark) {
      <div class="mark">
        if not listed.is_settled { <small>"A name has been added since this mark."</small> }
        <small class="muted">"{mark.marked_by}, {locale.date(mark.day)}"</small>
        <small class="why">{mark.reason}</small>
      </div>
      <button
        class="small"
        aria-label="Withdraw the mark on {names}"
        on.click={withdraw(listed.pair, mark)}
      >
        "Withdraw the mark"
      </button>
    }
    if not listed.is_settled {
      <button
        class="small"
        aria-label="Mark {names} as different"
        on.click={desk.open_form(:mark([listed.pair]))}
      >
        "Mark as different…"
      </button>
      <button
        class="small"
        aria-label="Merge {names}"
        on.click={desk.open_form(:merge(listed.pair.first, listed.pair.second))}
      >
        "Merge…"
      </button>
    }
  </div>
}

fn withdraw(pair: Pair, seen: Mark) {
  firm.change(register => register.withdraw(pair, seen)) catch it { refusals.announce(it) }
}
