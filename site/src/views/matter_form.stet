// The form for adding or changing a matter.
import time { Date }
import widgets/combobox { MultiSelect, Option }
import ../rules/ledger { CompanyId }
import ../rules/matter { Matter, MatterId }
import ../rules/register { SeenMatter }
import ../state/firm
import ./form_dialog { FormDialog, submit }

pub view MatterForm(id: MatterId?, start: Matter, on.saved) {
  var title = start.title
  var clients = start.clients
  var opponents = start.opponents
  var opened: Date? = start.opened
  var closed = start.closed
  var client_search = ""
  var opponent_search = ""
  var problem: Text? = none

  fn save() {
    // A party that was typed but never picked would otherwise be left out of every check.
    if [@client_search, @opponent_search].first_where(it => not it.is_blank()) is some(typed) {
      @problem = "Pick “{typed}” from the list, or clear it."
      return
    }

    seen = id.map(it => SeenMatter { id: it, matter: start })
    matter = Matter {
      title: @title,
      clients: @clients,
      opponents: @opponents,
      opened: @opened else return,
      closed: @closed,
    }

    @problem = submit(register => register.save_matter(seen, matter))
    if @problem is none { on.saved() }
  }

  <FormDialog title="Matter details" accept="Save" problem={@problem} on.save={save()}>
    <label>"Title" <input autofocus autocomplete="off" value={edit @title}/></label>
    <Parties label="Clients" chosen={edit @clients} search={edit @client_search}/>
    <Parties label="Opponents" chosen={edit @opponents} search={edit @opponent_search}/>
    <div class="pair">
      <label>"Opened" <input required type="date" value={edit @opened}/></label>
      <label>"Closed" <input type="date" value={edit @closed}/></label>
    </div>
  </FormDialog>
}

view Parties(label: Str, edit chosen: List<CompanyId>, edit search: Text) {
  <div class="labeled">
    <span aria-hidden="true">{label}</span>
    <MultiSelect
      aria-label={label}
      chosen={@chosen.map(id => option(id))}
      options={firm.register.search(@search).map(id => option(id))}
      on.search={@search = value}
      on.change={@chosen = value.filter_map(it => it.value.to_int())}
    />
  </div>
}

fn option(id: CompanyId) -> Option { Option { value: "{id}", label: firm.register.name_of(id) } }
