// Saving the register to a file, and putting another in its place.
import browser
import icons { Icon }
import uploads
import widgets/dialog
import widgets/menus { Menu, MenuItem }
import widgets/toasts
import ../rules/backup
import ../rules/register { Refusal, Register }
import ../state/desk
import ../state/firm
import ../state/proposed_deal
import ../state/sample { sample_register }
import ./refusals

pub view RegisterMenu() {
  <Menu class="ghost" aria-label="Register">
    view label() {
      <span class="wide-only">"Register"</span><Icon name={icons.chevron_down}/>
    }
    if not firm.is_unreadable {
      <MenuItem on.click={Window.print()}>"Print the open tab"</MenuItem>
      <MenuItem on.click={download()}>"Save to a file"</MenuItem>
    }
    <MenuItem on.click={desk.open_form(:open_file)}>"Open a file…"</MenuItem>
    <MenuItem on.click={desk.open_form(:start_over("Start an empty register?", Register()))}>
      "Start empty…"
    </MenuItem>
    <MenuItem
      on.click={desk.open_form(:start_over("Go back to the sample?", sample_register(firm.today)))}
    >
      "Load the sample…"
    </MenuItem>
  </Menu>
}

fn download() {
  register = firm.latest() else return
  Files.download(File([backup.write(register)], "client-families-{firm.today}.json"))
}

// Every form that replaces the register shows this first.
view ReplaceWarning() {
  if firm.is_unreadable {
    <p>
      "This replaces the saved register that can't be read. Undo won't bring it back, so download its text first."
    </p>
  } else {
    <p>
      "This replaces the register in this browser. Undo brings it back, but not after you leave or reload this page, after a change in another tab, or after {firm.undo_steps} more changes. To be sure of keeping it, save it to a file first."
    </p>
    <div>
      <button type="button" on.click={download()}>
        <Icon name={icons.download}/>"Save to a file"
      </button>
    </div>
  }
}

// The same ids mean other companies in another register.
fn switch_to(next: Register, was_unreadable: Bool) fails Refusal {
  proposed_deal.discard()
  desk.select(none)
  desk.compare([])
  firm.replace_with(next, was_unreadable)
}

pub view StartOverForm(question: Str, next: Register) {
  fn accept() {
    switch_to(next, firm.is_unreadable) catch it {
      refusals.announce(it)

      // The form now has the warning for a readable register.
      if it == :repaired { return }
    }

    desk.close_form()
  }

  <dialog.AlertDialog aria-label={question} on.close={desk.close_form()}>
    <h2>{question}</h2>
    <ReplaceWarning/>
    <footer>
      <button autofocus on.click={desk.close_form()}>"Cancel"</button>
      <button class="danger" on.click={accept()}>"Replace"</button>
    </footer>
  </dialog.AlertDialog>
}

pub view OpenFileForm() {
  var is_refused = false

  action open(file: File) {
    restart if running

    was_unreadable = firm.is_unreadable
    if backup.read(await Files.read_text(file) else "") is some(next) {
      switch_to(next, was_unreadable) catch it { return refusals.announce(it) }
      toasts.show("Opened a register of {next.companies.size.with_noun("company", "companies")}.")
      desk.close_form()
    } else {
      @is_refused = true
    }
  }

  <dialog.Dialog aria-label="Open a file" on.close={desk.close_form()}>
    <h2>"Open a file"</h2>
    <ReplaceWarning/>
    <uploads.DropZone class="empty" on.files={open(value.first() else return)}>
      <uploads.FileButton
        accept=".json"
        multiple={false}
        on.files={open(value.first() else return)}
      >
        "Choose a file"
      </uploads.FileButton>
      "or drop it here"
    </uploads.DropZone>
    if @is_refused {
      <p class="alert danger" role="alert">
        "That file isn't a valid register, so nothing has changed."
      </p>
    }
    <footer><button on.click={desk.close_form()}>"Cancel"</button></footer>
  </dialog.Dialog>
}
