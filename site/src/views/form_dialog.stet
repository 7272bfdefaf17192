// A form in a dialog, which closes once it's saved and otherwise says what's wrong.
import widgets/dialog
import ../rules/register { Refusal, Register }
import ../state/desk
import ../state/firm
import ./refusals

// Makes a form's change and closes the form, or else returns why that's refused.
//
// The compiler doesn't let a change read a var or a view's parameter, since the browser's storage
// only takes a pure function. That's why each form first gives those values names of its own.
pub fn submit(make_change: pure fn(edit Register) fails Refusal) -> Text? {
  firm.change(make_change) catch refusal { return refusals.explain(firm.register, refusal) }

  desk.close_form()
  none
}

// A click outside doesn't close it, since that would lose what has been typed.
pub view FormDialog(title: Str, accept: Str, problem: Str?, children: view(), on.save) {
  <dialog.AlertDialog aria-label={title} on.close={desk.close_form()}>
    <form on.submit={on.save()}>
      <h2>{title}</h2>
      children()
      if problem is some(message) { <p class="alert danger" role="alert">{message}</p> }
      <footer>
        <button class="primary">{accept}</button>
        <button type="button" on.click={desk.close_form()}>"Cancel"</button>
      </footer>
    </form>
  </dialog.AlertDialog>
}
