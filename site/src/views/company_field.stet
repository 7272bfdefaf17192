// A field for any name, which suggests the register's companies by their current and former names.
import widgets/combobox { Combobox }
import ../rules/ledger { CompanyId }
import ../state/firm

const max_suggestions = 8

pub view CompanyField(label: Str, text: Str, placeholder: Str, on.input: Text, on.pick: CompanyId) {
  live found = firm.register.search(text)

  <Combobox
    aria-label={label}
    placeholder={placeholder}
    text={text}
    options={@found[..min(@found.size, max_suggestions)]}
    no_options=""
    on.input={on.input(value)}
    on.pick={on.pick(value)}
  >
    view row(id) {
      <span>
        {firm.register.name_of(id)}
        for at, former in firm.register.companies.get(id)?.former_names else [] key at {
          <br/>
          <small class="muted">"formerly {former.name}"</small>
        }
      </span>
    }
  </Combobox>
}
