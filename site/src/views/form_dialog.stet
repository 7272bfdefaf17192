// A form in a dialog, which closes once it's saved and otherwise says what's wrong.
import widgets/dialog
import ../state/desk

// A click outside doesn't close it, since that would lose what has been typed.
pub view FormDialog(title: Str, accept: Str, problem: Str?, children: view(), on.save) {
  <dialog.AlertDialog aria-label={title} on.close={desk.close_form()}>
    <form on.submit={on.save()}>
      <h2>{title}</h2>
      children()
      if problem is some(message) { <p class="alert danger" role="alert">{message}</p> }
      <footer>
        <button class="primary">{accept}</button>
        <button type="button" on.click={desk.close_form()}>"Cancel"</button>
      </footer>
    </form>
  </dialog.AlertDialog>
}
