// Saving the register to a file, and putting another in its place.
import browser
import icons { Icon }
import uploads
import widgets/dialog
import widgets/menus { Menu, MenuItem }
import widgets/toasts
import ../rules/backup
import ../rules/register { Refusal, Register }
import ../state/desk
import ../state/firm
import ../state/proposed_deal
import ../state/sample { sample_register }
import ./refusals

pub view RegisterMenu() {
  <Menu class="ghost" aria-label="Register">
    view label() {
      <span class="wide-only">"Register"</span><Icon name={icons.chevron_down}/>
    }
    if not firm.is_unreadable {
      <MenuItem on.click={Window.print()}>"Print the open tab"</MenuItem>
      <MenuItem on.click={download()}>"Save to a file"</MenuItem>
    }
    <MenuItem on.click={desk.open_form(:open_file)}>"Open a file…"</MenuItem>
    <MenuItem on.click={start_over("Start an empty register?", Register())}>
      "Start empty…"
    </MenuItem>
    <MenuItem on.click={start_over("Go back to the sample?", sample_register(firm.today))}>
      "Load the sample…"
    </MenuItem>
  </Menu>
}

live replace_warning = if firm.is_unreadable {
  "This replaces the saved register that can't be read. Undo won't bring it back, so download its text first."
} else {
  "This replaces the register in this browser. Undo brings it back until you leave the page."
}

fn download() {
  Files.download(File([backup.write(firm.register)], "client-families-{firm.today}.json"))
}

// The question said that Undo would bring the register back.
task drop_question {
  run while firm.is_unreadable

  start_over.stop()
}

action start_over(question: Text, next: Register) {
  skip if running

  if await dialog.confirm(
    question,
    detail: @replace_warning,
    accept: "Replace",
    is_destructive: true,
  ) {
    switch_to(next) catch it { refusals.announce(it) }
  }
}

// The same ids mean other companies in another register.
fn switch_to(next: Register) fails Refusal {
  proposed_deal.discard()
  desk.select(none)
  desk.compare([])
  firm.replace_with(next)
}

pub view OpenFileForm() {
  var is_refused = false

  action open(file: File) {
    restart if running

    if backup.read(await Files.read_text(file) else "") is some(next) {
      switch_to(next) catch it { return refusals.announce(it) }
      toasts.show("Opened a register of {next.companies.size.with_noun("company", "companies")}.")
      desk.close_form()
    } else {
      @is_refused = true
    }
  }

  <dialog.Dialog aria-label="Open a file" on.close={desk.close_form()}>
    <h2>"Open a file"</h2>
    <p>{@replace_warning}</p>
    <uploads.DropZone class="empty" on.files={open(value.first() else return)}>
      <uploads.FileButton
        accept=".json"
        multiple={false}
        on.files={open(value.first() else return)}
      >
        "Choose a file"
      </uploads.FileButton>
      "or drop it here"
    </uploads.DropZone>
    if @is_refused {
      <p class="alert danger" role="alert">
        "That file isn't a valid register, so nothing has changed."
      </p>
    }
    <footer><button on.click={desk.close_form()}>"Cancel"</button></footer>
  </dialog.Dialog>
}
