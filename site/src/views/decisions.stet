// A lawyer's decision on a clash, and the form that records one.
import icons { Icon }
import locale
import time { Date }
import ../rules/decision { Decision, Facts, Ruling }
import ../rules/findings { Clash }
import ../rules/standing
import ../state/desk
import ../state/firm
import ./form_dialog { FormDialog, submit }

pub view DecisionLine(clash: Clash, decided: Decision?) {
  pair = "{clash.client.name} and {clash.opponent.name}"

  <footer class="decision">
    if decided is some(it) {
      <Icon name={icons.stamp}/>
      <p>
        <b>{it.ruling.label}</b>
        <small class="muted">"{it.lawyer}, {locale.date(it.day)}"</small>
        if not it.note.is_empty() { <span>{it.note}</span> }
      </p>
    } else {
      <p class="muted">"Awaiting a lawyer's review"</p>
    }
    <button
      class="small"
      aria-label="Record a decision on {pair}"
      on.click={desk.open_form(:decision(pair, Facts(clash), firm.day))}
    >
      "Record a decision"
    </button>
  </footer>
}

pub view DecisionForm(pair: Str, facts: Facts, read_on: Date) {
  var seen = firm.register
  var directory = firm.directory
  var lawyer = ""
  var ruling: Ruling? = none
  var note = ""
  var problem: Text? = none

  fn save() {
    made = Decision {
      facts,
      ruling: @ruling else return,
      lawyer: @lawyer.trim(),
      note: @note.trim(),
      day: firm.today,
      read_on,
    }

    (shown, its_directory) = (@seen, @directory)
    @problem = submit(register => standing.record(edit register, shown, its_directory, made))
  }

  <FormDialog title={pair} accept="Save" problem={@problem} on.save={save()}>
    <label>"Lawyer" <input autofocus value={edit @lawyer}/></label>
    <label>
      "Decision"
      <select required value={edit @ruling}>
        <option value="">"Choose…"</option>
        for choice in Ruling.all { <option value={choice.name}>{choice.label}</option> }
      </select>
    </label>
    <label>"Reasons" <textarea value={edit @note}></textarea></label>
    <small class="muted">
      "The finding stays listed. It needs a new decision if a stake on its path changes, even if it later changes back, or if either company joins another matter on the same side."
    </small>
  </FormDialog>
}
