// The form that merges two records, once it has shown what that would do.
import locale
import widgets/toasts
import ../rules/ledger { CompanyId }
import ../rules/matter { Side }
import ../rules/merge_impact
import ../rules/register { Merge, Refusal, Register }
import ../state/desk
import ../state/firm
import ./finding_card { RaisedInForm }
import ./form_dialog { FormDialog, submit }
import ./refusals
import ./words

type Outcome = refused(Refusal) | ready(Merge, Register)

fn try_out(seen: Register, merge: Merge) -> Outcome {
  var after = copy firm.register
  after.merge(seen, merge, firm.today) catch refusal { return :refused(refusal) }

  :ready(merge, after)
}

pub view MergeForm(first_kept: CompanyId, first_other: CompanyId?) {
  var seen = firm.register
  var kept: CompanyId? = first_kept
  var other = first_other
  var problem: Text? = none
  live chosen: Merge? = if (@kept, @other) is (some(kept), some(other)) {
    Merge { kept, other }
  } else {
    none
  }

  live outcome = @chosen.map(merge => try_out(@seen, merge))
  live objection: Text? = if @outcome is some(:refused(it)) {
    refusals.explain(firm.register, it)
  } else {
    none
  }

  fn choose(stays: CompanyId?, goes: CompanyId?) { (@kept, @other, @problem) = (stays, goes, none) }

  fn save() {
    (before, today) = (@seen, firm.today)
    merge = @chosen else return
    @problem = submit(register => register.merge(before, merge, today))
    if @problem is not none { return }

    toasts.show("{before.name_of(merge.other)} is merged into {before.name_of(merge.kept)}.")
    if desk.selected == merge.other { desk.select(merge.kept) }
  }

  <FormDialog
    title="Merge two records"
    accept="Merge"
    problem={@objection else @problem}
    on.save={save()}
  >
    <div class="pair merging">
      <Record
        label="Record that stays"
        register={@seen}
        chosen={@kept}
        on.choose={choose(value, @other)}
      />
      <Record
        label="Record that goes"
        register={@seen}
        chosen={@other}
        on.choose={choose(@kept, value)}
      />
    </div>
    <div>
      <button type="button" class="small" on.click={choose(@other, @kept)}>"Swap them"</button>
    </div>
    if @outcome is some(:ready(merge, after)) { <Consequences merge={merge} after={after}/> }
  </FormDialog>
}

view Record(label: Str, register: Register, chosen: CompanyId?, on.choose: CompanyId?) {
  <div class="merged-record">
    <label>
      {label}
      <select
        required
        value={chosen.map(id => "{id}") else ""}
        on.change={on.choose(value.to_int())}
      >
        if chosen is none { <option value="">"Choose…"</option> }
        for id in register.by_name() { <option value="{id}">{register.name_of(id)}</option> }
      </select>
    </label>
    if chosen is some(id) {
      <dl>
        <dt>"Holders on {locale.date(firm.today)}"</dt>
        <dd>{words.holders(register, id, firm.today)}</dd>
        <dt>"Matters"</dt>
        matters = register.matters_of(id)
        for at, matter in matters key at {
          side = if matter.clients.has(id) { Side.client } else { Side.opponent }
          <dd>
            "{side.label} in {matter.title} "
            <small class="muted">{matter.status(firm.today, register.policy).label}</small>
          </dd>
        }
        if matters.is_empty() { <dd>"None"</dd> }
      </dl>
    }
  </div>
}

view Consequences(merge: Merge, after: Register) {
  live raised = merge_impact.raised(firm.register, firm.directory, merge, after, firm.today)

  <p class="muted">
    "The record that stays gains the other's names, matters and stakes. The deals in the other's own shares go, as do its marks."
  </p>
  <RaisedInForm
    raised={@raised}
    day={firm.today}
    scope="From today on. Points for review aren't listed here."
  />
}
