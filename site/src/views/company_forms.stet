// The forms for adding a company, and for changing its names.
import icons { Icon }
import time { Date }
import ../rules/ledger { CompanyId, Holder, first_holders }
import ../rules/names { Name }
import ../rules/percent { Share }
import ../rules/register { Deal, FormerName, Names }
import ../state/desk
import ../state/firm
import ./form_dialog { FormDialog, submit }
import ./holder_select { HolderSelect }

pub view NewCompanyForm(first_name: Str, first_owner: Holder) {
  var name: Text = first_name
  var owner = first_owner
  var share: Share? = 100
  var since: Date? = firm.day
  var is_rest_independent = false
  var problem: Text? = none
  live lookalikes = firm.directory.look_up(Name(@name)).map(it => firm.register.name_of(it.company))

  fn save() {
    typed = @name
    transfers = if @owner == :untraced {
      []
    } else {
      first_holders(@owner, @share else return, @since else return, @is_rest_independent)
    }

    @problem = submit(register => {
      company = register.add_company(typed)
      register.record(Deal { company, transfers })
    })

    if @problem is none { desk.select(firm.register.find(typed)) }
  }

  <FormDialog title="New company" accept="Add" problem={@problem} on.save={save()}>
    <label>"Name" <input autofocus autocomplete="off" value={edit @name}/></label>
    if not @lookalikes.is_empty() {
      <p class="alert warning" role="status">
        "The register already has {@lookalikes.join(", ")}."
      </p>
    }
    <HolderSelect label="Held by" chosen={@owner} on.choose={@owner = value else return}/>
    if @owner == :untraced {
      <small class="muted">
        "It will be marked for review until its holders are known. For a company that no other has shares in, choose Independent holders."
      </small>
    } else {
      <div class="pair">
        <label>"Percent held" <input required inputmode="decimal" value={edit @share}/></label>
        <label>"Since" <input required type="date" value={edit @since}/></label>
      </div>
      if @owner != :independent and @share != 100 {
        <label>
          <input type="checkbox" checked={edit @is_rest_independent}/>
          "Independent holders have the rest"
        </label>
      }
    }
  </FormDialog>
}

data NameRow { key id: Int, name: Text, until: Date? }

pub view NamesForm(company: CompanyId) {
  var seen = firm.register.companies.get(company)?.all_names()
    else Names { current: "", former: [] }
  var name = @seen.current
  var rows = name_rows(@seen.former)
  var problem: Text? = none

  fn add_row() {
    @rows.push(NameRow { id: (@rows.last()?.id else 0) + 1, name: "", until: firm.day })
  }

  fn save() {
    (id, before) = (company, @seen)
    var wanted = Names { current: @name, former: [] }
    for row in @rows {
      wanted.former.push(FormerName { name: row.name, until: row.until else return })
    }

    @problem = submit(register => register.rename(id, before, wanted))
  }

  <FormDialog title="Names" accept="Save" problem={@problem} on.save={save()}>
    <label>"Current name" <input autofocus autocomplete="off" value={edit @name}/></label>
    for at, row in @rows {
      <div class="removable">
        <div class="pair">
          <label>
            "Former name {at + 1}"
            <input autofocus={row.name.is_empty()} value={edit @rows[at].name}/>
          </label>
          <label>"Used until" <input required type="date" value={edit @rows[at].until}/></label>
        </div>
        <button
          type="button"
          class="ghost icon"
          aria-label="Remove former name {at + 1}"
          on.click={@rows.retain(it => it.id != row.id)}
        >
          <Icon name={icons.x}/>
        </button>
      </div>
    }
    <div><button type="button" class="small" on.click={add_row()}>"Add a former name"</button></div>
  </FormDialog>
}

fn name_rows(former: [FormerName]) -> List<NameRow> {
  List.filled_by(former.size, id => NameRow { id, name: former[id].name, until: former[id].until })
}
