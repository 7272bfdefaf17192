// What stands in for the whole register while its saved text can't be read.
import browser
import icons { Icon }
import ../state/firm

pub view UnreadableNotice() {
  <main class="flow narrow">
    <p class="alert danger" role="alert">
      "The saved register can't be read, so nothing can be checked or changed."
    </p>
    <p>
      "Its text is still in this browser. Download it, have it repaired, and then choose "
      <b>"Open a file"</b>
      " in the Register menu. That menu can also open an earlier file, start empty or load the sample."
    </p>
    <div class="row">
      <button class="primary" on.click={download()}>
        <Icon name={icons.download}/>"Download the unreadable text"
      </button>
    </div>
  </main>
}

fn download() {
  text = firm.saved_text() else return
  Files.download(File([text], "client-families-unreadable-{firm.today}.json"))
}
