// The form that marks some pairs of records as different companies.
import ../rules/mark { Pair }
import ../state/firm
import ./form_dialog { FormDialog, submit }
import ./words

pub view MarkForm(pairs: [Pair]) {
  var seen = firm.register
  var marked_by = ""
  var reason = ""
  var problem: Text? = none

  fn save() {
    (before, chosen, name, why, today) = (@seen, pairs, @marked_by, @reason, firm.today)
    @problem = submit(register => register.mark(before, chosen, name, why, today))
  }

  <FormDialog
    title="Mark {pairs.size.with_noun("pair", "pairs")} as different"
    accept="Mark"
    problem={@problem}
    on.save={save()}
  >
    <ul class="marking" tabindex="0" aria-label="Pairs to mark">
      for at, pair in pairs key at { <li>{words.records(@seen, pair.first, pair.second)}</li> }
    </ul>
    <label>"Your name" <input autofocus value={edit @marked_by}/></label>
    <label>"Reason" <textarea value={edit @reason}></textarea></label>
    <small class="muted">
      "No check will take a marked pair as one company, unless either record gets another name."
    </small>
  </FormDialog>
}
