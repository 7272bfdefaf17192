// A field for choosing a company, or one of the two kinds of outside holder.
import ../rules/ledger { CompanyId, Holder }
import ../state/firm
import ./words

pub view HolderSelect(label: Str, chosen: Holder?, except: CompanyId? = none, on.choose: Holder?) {
  live companies = firm.register.by_name().filter(id => id != except)
  live choices: List<Holder> =
    [Holder.independent, Holder.untraced] + @companies.map(id => Holder.company(id))

  <label>
    {label}
    <select
      value={chosen.map(it => it.code()) else ""}
      on.change={on.choose(@choices.first_where(it => it.code() == value))}
    >
      if chosen is none { <option value="">"Choose…"</option> }
      for choice in @choices key choice.code() {
        <option value={choice.code()}>{words.holder(firm.register, choice)}</option>
      }
    </select>
  </label>
}
